// Dragonflies, which dart from puddle to puddle by day and leave their larvae in them.
import json { Json }
import random { Rng }
import shading { Vec2, vec2 }
import ../rules/mother { PuddleId }
import ./calendar { Tick }
import ./floor
import ./puddle { Puddle }

const speed: F32 = 15.0
const hovering_ticks = 14
const range: F32 = 380.0

// A larva that's left now will be ready to fly this much later.
pub const larval_life = 3 * calendar.day

// It flies `from` one place `to` another, and then hovers. It's leaving if it has no `puddle`.
pub type Dragonfly {
  pub readonly from: Vec2,
  pub readonly to: Vec2,
  pub readonly began: Tick,
  pub readonly arrives: Tick,
  puddle: PuddleId? = none,
  stops_left: Size,
}

pub Dragonfly is Json

// One that comes in from above or below the floor, and makes a round of its puddles.
pub fn visitor(now: Tick, puddles: [Puddle], edit rng: Rng) -> Dragonfly {
  at = beyond_edge(floor.random_place(edit rng))
  var fly = Dragonfly { from: at, to: at, began: now, arrives: now, stops_left: 7 }
  fly.fly_to(rng.below(puddles.size), puddles, now)
  fly
}

// One that has just climbed out of a puddle. It flies straight out of the forest.
pub fn newborn(now: Tick, at: Vec2) -> Dragonfly {
  var fly = Dragonfly { from: at, to: at, began: now, arrives: now, stops_left: 0 }
  fly.fly_to(none, [], now)
  fly
}

fn beyond_edge(at: Vec2) -> Vec2 {
  vec2(at.x, if at.y < floor.size.y / 2.0 { -500.0 } else { floor.size.y + 500.0 })
}

pub fn Dragonfly.has_left(self, now: Tick) -> Bool { @puddle is none and now >= @arrives }

pub fn Dragonfly.step(edit self, now: Tick, edit puddles: [Puddle], edit rng: Rng) {
  claim before Puddle.add_larva { not calendar.is_night(now) }

  here = @puddle else return
  if now < @arrives + hovering_ticks { return }
  if calendar.is_night(now) { return @fly_to(none, puddles, now) }

  for _ in 0..1 + rng.below(3) { _ = puddles[here].add_larva(now + larval_life) }
  @stops_left -= 1
  is_done = @stops_left == 0
  @fly_to(if is_done { none } else { wet_neighbor(here, puddles, edit rng) }, puddles, now)
}

// Larger puddles catch a dragonfly's eye more often, so the roomiest are seldom the safest.
fn wet_neighbor(here: PuddleId, puddles: [Puddle], edit rng: Rng) -> PuddleId? {
  rng.weighted(List.filled_by(puddles.size, id => {
    is_near = id != here and (puddles[id].at - puddles[here].at).length() < range
    if is_near { F64(puddles[id].water_radius()) } else { 0.0 }
  }))
}

fn Dragonfly.fly_to(edit self, puddle: PuddleId?, puddles: [Puddle], now: Tick) {
  to = if puddle is some(id) { puddles[id].at } else { beyond_edge(@to) }
  ticks = ((to - @to).length() / speed).to_int_clamped(4, 1000)
  (@from, @to, @began, @arrives, @puddle) = (@to, to, now, now + ticks, puddle)
}

test "a visitor leaves larvae in a few puddles, and then goes" {
  var rng = random.new(each(1, 2, 3))
  var puddles = floor.scatter_puddles(edit rng)
  var fly = visitor(calendar.night, puddles, edit rng)
  for now in calendar.night..calendar.day + 100 { fly.step(now, edit puddles, edit rng) }

  expect fly.has_left(calendar.day + 100)
  expect 4 <= puddles.count(puddle => not puddle.larvae.is_empty()) <= 7
}

test "a visitor that gets to a puddle after dusk leaves no larvae, and goes" {
  var rng = random.new(1), puddles: List<Puddle> = [Puddle(vec2(50.0, 50.0), 20.0, 1000)]
  var fly = visitor(calendar.day - 1, puddles, edit rng)
  for now in calendar.day..calendar.day + 300 { fly.step(now, edit puddles, edit rng) }
  expect fly.has_left(calendar.day + 300) and puddles[0].larvae.is_empty()
}

test "a newborn leaves no larvae" {
  var rng = random.new(1), puddles: List<Puddle> = [Puddle(vec2(50.0, 50.0), 20.0, 1000)]
  var fly = newborn(0, puddles[0].at)
  for now in 0..100 { fly.step(now, edit puddles, edit rng) }
  expect fly.has_left(100) and puddles[0].larvae.is_empty()
}
