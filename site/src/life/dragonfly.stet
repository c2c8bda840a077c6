// Dragonflies, which dart from puddle to puddle by day and leave their larvae in them.
import json { Json }
import random { Rng }
import shading { Vec2, vec2 }
import ../rules/mother { PuddleId }
import ./calendar { Tick }
import ./floor
import ./luck { Luck }
import ./puddle { Puddle }

const speed: F32 = 15.0
const hovering_ticks = 14
const range: F32 = 380.0

// A larva that's left now will be ready to fly this much later.
pub const larval_life = 3 * calendar.day

// It flies `from` one place `to` another, and then hovers. It's leaving if it has no `puddle`. A
// visitor's `number` is its place among that day's, from 1.
pub type Dragonfly {
  pub readonly from: Vec2,
  pub readonly to: Vec2,
  pub readonly began: Tick,
  pub readonly arrives: Tick,
  puddle: PuddleId? = none,
  stops_left: Size,
  pub readonly number: Size = 0,
}

pub Dragonfly is Json

// One that comes in from above or below the floor, and makes a round of its puddles.
pub fn visitor(now: Tick, number: Size, puddles: [Puddle], luck: Luck) -> Dragonfly {
  var dice = luck.dice(:first_stop, [calendar.day_number(now), number])
  at = beyond_edge(floor.random_place(edit dice))
  var fly = Dragonfly { from: at, to: at, began: now, arrives: now, stops_left: 7, number }
  weights = puddles.map(puddle => if puddle.is_filled { 0.0 } else { 1.0 })
  fly.fly_to(pick(weights, edit dice), puddles, now)
  fly
}

// One that has just climbed out of a puddle. It flies straight out of the forest.
pub fn newborn(now: Tick, at: Vec2) -> Dragonfly {
  var fly = Dragonfly { from: at, to: at, began: now, arrives: now, stops_left: 0 }
  fly.fly_to(none, [], now)
  fly
}

fn beyond_edge(at: Vec2) -> Vec2 {
  vec2(at.x, if at.y < floor.size.y / 2.0 { -500.0 } else { floor.size.y + 500.0 })
}

pub fn Dragonfly.has_left(self, now: Tick) -> Bool { @puddle is none and now >= @arrives }

pub fn Dragonfly.step(edit self, now: Tick, edit puddles: [Puddle], luck: Luck) {
  claim before Puddle.add_larva { not calendar.is_night(now) }

  here = @puddle else return
  if now < @arrives + hovering_ticks { return }
  if calendar.is_night(now) { return @fly_to(none, puddles, now) }

  var dice = luck.dice(:next_stop, [calendar.day_number(now), @number, @stops_left, here])
  for _ in 0..1 + dice.below(3) { _ = puddles[here].add_larva(now + larval_life) }
  @stops_left -= 1
  is_done = @stops_left == 0
  @fly_to(if is_done { none } else { wet_neighbor(here, puddles, edit dice) }, puddles, now)
}

// Larger puddles catch a dragonfly's eye more often, so the roomiest are seldom the safest.
fn wet_neighbor(here: PuddleId, puddles: [Puddle], edit dice: Rng) -> PuddleId? {
  weights = List.filled_by(puddles.size, id => {
    is_near = id != here and (puddles[id].at - puddles[here].at).length() < range
    if is_near { F64(puddles[id].water_radius()) } else { 0.0 }
  })

  pick(weights, edit dice)
}

// Each puddle is as likely as its share of the weights. They race, each on a roll of its own, so a
// change in one can't send a dragonfly from a second to a third, as it would with Rng.weighted.
fn pick(weights: [F64], edit dice: Rng) -> PuddleId? {
  var winner: PuddleId? = none, soonest = F64.infinity()
  for id, weight in weights {
    roll = dice.float()
    if weight <= 0.0 { continue }
    wait = -(1.0 - roll).ln() / weight
    if wait < soonest { (winner, soonest) = (id, wait) }
  }

  winner
}

fn Dragonfly.fly_to(edit self, puddle: PuddleId?, puddles: [Puddle], now: Tick) {
  to = if puddle is some(id) { puddles[id].at } else { beyond_edge(@to) }
  ticks = ((to - @to).length() / speed).to_int_clamped(4, 1000)
  (@from, @to, @began, @arrives, @puddle) = (@to, to, now, now + ticks, puddle)
}

test "a visitor leaves larvae in a few puddles, and then goes" {
  var rng = random.new(each(1, 2, 3))
  var puddles = floor.scatter_puddles(edit rng)
  luck = Luck(rng.next())
  var fly = visitor(calendar.night, 1, puddles, luck)
  for now in calendar.night..calendar.day + 100 { fly.step(now, edit puddles, luck) }

  expect fly.has_left(calendar.day + 100)
  expect 4 <= puddles.count(puddle => not puddle.larvae.is_empty()) <= 7
}

test "a visitor that gets to a puddle after dusk leaves no larvae, and goes" {
  var puddles: List<Puddle> = [Puddle(vec2(50.0, 50.0), 20.0, 1000)]
  var fly = visitor(calendar.day - 1, 1, puddles, Luck(1))
  for now in calendar.day..calendar.day + 300 { fly.step(now, edit puddles, Luck(1)) }
  expect fly.has_left(calendar.day + 300) and puddles[0].larvae.is_empty()
}

test "a visitor never makes for a puddle that's been filled in" (luck: Luck) {
  var rng = random.new(1)
  var puddles = floor.scatter_puddles(edit rng)
  for id in 0..puddles.size by 2 { puddles[id].fill() }
  var fly = visitor(calendar.night, 1, puddles, luck)
  expect fly.puddle is not none
  for now in calendar.night..calendar.day {
    expect fly.puddle is not some(id) or not puddles[id].is_filled
    fly.step(now, edit puddles, luck)
  }
}

test "a visitor whose puddle is filled in as it comes leaves no larvae there, and goes on" {
  var puddles = List.filled_by(2, k => Puddle(vec2(F32(k) * 100.0, 50.0), 20.0, 1000))
  var fly = visitor(calendar.night, 1, puddles, Luck(1))
  first = try fly.puddle
  puddles[first].fill()
  for now in calendar.night..calendar.day { fly.step(now, edit puddles, Luck(1)) }
  expect puddles[first].larvae.is_empty() and not puddles[1 - first].larvae.is_empty()
  expect fly.has_left(calendar.day)
}

test "a newborn leaves no larvae" {
  var puddles: List<Puddle> = [Puddle(vec2(50.0, 50.0), 20.0, 1000)]
  var fly = newborn(0, puddles[0].at)
  for now in 0..100 { fly.step(now, edit puddles, Luck(1)) }
  expect fly.has_left(100) and puddles[0].larvae.is_empty()
}

test "a puddle is picked as often as its share of the weights, and none if they have none" {
  var dice = random.new(1), counts = [0, 0, 0, 0]
  for _ in 0..10_000 { counts[try pick([1.0, 0.0, 3.0, 6.0], edit dice)] += 1 }
  for id, share in [1000, 0, 3000, 6000] { expect (counts[id] - share).abs() <= share / 12 }
  expect pick([0.0, 0.0], edit dice) is none
}

test "a changed or an added puddle never turns a dragonfly from a second to a third" (
  weights: [u8; 6],
  changed: u8,
  added: u8,
  seed: u8,
) {
  before = weights.map(weight => F64(weight))
  var dice = random.new(seed), same_dice = random.new(seed)
  was = pick(before, edit dice)
  now = pick([F64(changed)] + before[1..] + [F64(added)], edit same_dice)
  expect now == was or was == 0 or now == 0 or now == 6
}
