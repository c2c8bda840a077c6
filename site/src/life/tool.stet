// What a tap on the floor can do.
import shading { Vec2 }
import ../rules/mother { PuddleId }
import ./floor
import ./forest { Forest }

pub type Tool = dig | fill | shade | larvae | net

// Why a tap, or a call for rain, did nothing.
pub table Refusal | message: Str {
  no_room         | "There's no room for a puddle there."
  no_puddle       | "There's no puddle there."
  dry             | "A larva can't live in a dry puddle."
  full_of_larvae  | "That puddle has all the larvae that it can hold."
  no_larvae       | "That puddle has no larvae."
  too_few         | "Only ten puddles are left, and the mothers need them."
  left_alone      | "Nothing can touch the forest left alone. Switch back to yours to meddle."
}

// What a tap or a call for rain did.
pub type Meddling =
  | dug
  | deepened
  | filled
  | shaded
  | unshaded
  | dropped_larva
  | netted
  | called_rain

// What a tap did, and to which puddle.
pub data Outcome { meddling: Meddling, puddle: PuddleId }

pub fn Tool.use(self, edit forest: Forest, at: Vec2) -> Outcome {
  claim forest.nursery.ledger.has_only_waited(old forest.nursery.ledger)
    and identical(forest.frogs, old forest.frogs)
  claim self == :fill or identical(forest.nursery, old forest.nursery)

  found = floor.puddle_at(forest.puddles, at)
  if self == :dig and found is none {
    dug = forest.dig(at) else fail Refusal.no_room
    return Outcome { meddling: :dug, puddle: dug }
  }

  puddle = found else fail Refusal.no_puddle
  meddling: Meddling = match self {
    :dig => {
      forest.deepen(puddle)
      :deepened
    }
    :fill => if forest.fill(puddle) { :filled } else { fail Refusal.too_few }
    :shade => {
      forest.toggle_shade(puddle)
      if forest.puddles[puddle].is_shaded { :shaded } else { :unshaded }
    }
    :larvae if forest.puddles[puddle].is_dry() => fail Refusal.dry
    :larvae => if forest.drop_larva(puddle) { :dropped_larva } else { fail Refusal.full_of_larvae }
    :net => if forest.net_larvae(puddle) > 0 { :netted } else { fail Refusal.no_larvae }
  }

  Outcome { meddling, puddle }
}

test "each tool says why it can do nothing" {
  var forest = Forest(1)
  (puddle, nowhere) = (forest.puddles[0].at, shading.vec2(-100.0, 0.0))
  expect Tool.dig.use(edit forest, nowhere) fails Refusal.no_room
  expect Tool.shade.use(edit forest, nowhere) fails Refusal.no_puddle
  expect Tool.fill.use(edit forest, nowhere) fails Refusal.no_puddle
  expect Tool.net.use(edit forest, puddle) fails Refusal.no_larvae
  for _ in 0..6 {
    expect Tool.larvae.use(edit forest, puddle).meddling == :dropped_larva
  }

  expect Tool.larvae.use(edit forest, puddle) fails Refusal.full_of_larvae
}

test "a dry puddle takes no larvae until it's dug deeper" {
  var forest = Forest(1)
  forest.run_for(800)
  dry = forest.puddles.first_where(puddle => puddle.is_dry())?.at else panic("none is dry")
  expect Tool.larvae.use(edit forest, dry) fails Refusal.dry
  expect Tool.dig.use(edit forest, dry).meddling == :deepened
  expect Tool.larvae.use(edit forest, dry).meddling == :dropped_larva
}

test "a dry puddle can be filled in too, and then only Dig works there" {
  var forest = Forest(1)
  forest.run_for(800)
  dry = forest.puddles.first_where(puddle => puddle.is_dry())?.at else panic("none is dry")
  expect Tool.fill.use(edit forest, dry).meddling == :filled
  for tool in [Tool.fill, :shade, :larvae, :net] {
    expect tool.use(edit forest, dry) fails Refusal.no_puddle
  }

  expect Tool.dig.use(edit forest, dry).meddling == :dug
}
