// What a tap on the floor can do.
import shading { Vec2 }
import ./floor
import ./forest { Forest }

pub type Tool = dig | shade | larvae | net

// Why a tap did nothing.
pub table Refusal | message: Str {
  no_room         | "There's no room for a puddle there."
  no_puddle       | "There's no puddle there."
  dry             | "A larva can't live in a dry puddle."
  full_of_larvae  | "That puddle has all the larvae that it can hold."
  no_larvae       | "That puddle has no larvae."
}

pub fn Tool.use(self, edit forest: Forest, at: Vec2) {
  claim identical(forest.nursery, old forest.nursery) and identical(forest.frogs, old forest.frogs)

  found = floor.puddle_at(forest.puddles, at)
  if self == :dig and found is none {
    if forest.dig(at) is none { fail Refusal.no_room }
    return
  }

  puddle = found else fail Refusal.no_puddle
  match self {
    :dig => forest.deepen(puddle)
    :shade => forest.toggle_shade(puddle)
    :larvae if forest.puddles[puddle].is_dry() => fail Refusal.dry
    :larvae => if not forest.drop_larva(puddle) { fail Refusal.full_of_larvae }
    :net => if forest.net_larvae(puddle) == 0 { fail Refusal.no_larvae }
  }
}

test "each tool says why it can do nothing" {
  var forest = Forest(1)
  (puddle, nowhere) = (forest.puddles[0].at, shading.vec2(-100.0, 0.0))
  expect Tool.dig.use(edit forest, nowhere) fails Refusal.no_room
  expect Tool.shade.use(edit forest, nowhere) fails Refusal.no_puddle
  expect Tool.net.use(edit forest, puddle) fails Refusal.no_larvae
  for _ in 0..6 { Tool.larvae.use(edit forest, puddle) }
  expect Tool.larvae.use(edit forest, puddle) fails Refusal.full_of_larvae
}

test "a dry puddle takes no larvae until it's dug deeper" {
  var forest = Forest(1)
  forest.run_for(800)
  dry = forest.puddles.first_where(puddle => puddle.is_dry())?.at else panic("none is dry")
  expect Tool.larvae.use(edit forest, dry) fails Refusal.dry
  Tool.dig.use(edit forest, dry)
  Tool.larvae.use(edit forest, dry)
}
