// The whole forest, which moves on a tick at a time. It knows nothing of how it's drawn.
import json { Json }
import random { Rng }
import shading { Vec2 }
import ../rules/family { Family }
import ../rules/kin
import ../rules/ledger { MotherId, family_count, remembered_nights }
import ../rules/mother { PuddleId }
import ./calendar { Tick }
import ./dragonfly { Dragonfly }
import ./floor
import ./frog { Frog, waiting_spoils_no_errand }
import ./luck { Luck }
import ./nursery { Nursery }
import ./puddle { Puddle }
import ./weather { Weather }

const founders = 400
const daily_dragonflies = 6
const dug_depth = 5500
const fewest_puddles = 10

// Mothers come out of hiding at any time in this much of the early night.
const waking_ticks = 7 * calendar.hour

// `frogs` are the mothers of the latest night, and `history` counts them by family for recent
// nights. `adults` counts each family's living frogs, and a
// puddle's id is its place in `puddles`, which only grows.
pub type Forest {
  pub readonly now: Tick = 0,
  pub readonly weather: Weather,
  pub readonly puddles: List<Puddle>,
  pub readonly nursery: Nursery,
  pub readonly frogs: List<Frog> = [],
  pub readonly dragonflies: List<Dragonfly> = [],
  pub readonly history: List<List<Size>> = [],
  adults: List<Size>,
  grown_by_last_dusk: List<Size>,
  pub readonly luck: Luck = Luck(0),
}
  // Each frog is a different one of the ledger's mothers, on an errand that she's able to finish.
  claim every frog in @frogs { frog.can_finish_errand(@nursery.ledger) }
  // allow(slow-guard): a night has 60 frogs at most.
  claim every k, frog in @frogs { @frogs[..k].all(earlier => earlier.id != frog.id) }
  // Dawn ends every search.
  claim calendar.is_night(@now) or @frogs.all(frog => not frog.is_searching())
  // Nothing that the viewer does tells a mother anything, and only filling in moves an egg.
  claim every pub method except [step, run_for] {
    @nursery.ledger.has_only_waited(old @nursery.ledger)
      and identical(@frogs, old @frogs)
      and @now == old @now
  }
  claim every pub method except [step, run_for, fill] { identical(@nursery, old @nursery) }
  // A puddle that's been filled in stays gone, and no other goes.
  claim every pub method { @has_kept_gone(old self) }
  claim every pub method except [fill] {
    every id, puddle in @puddles { not puddle.is_filled or (old self).has_filled(id) }
  }
  // Nor does it change the forest's luck, or when the next shower is due.
  claim every pub method except [step, run_for] {
    @luck == old @luck and @weather.next == old @weather.next
  }
  claim @weather.began <= @now and @weather.ends <= @now + weather.shower_ticks

// An earlier page drew everything from one generator. Its forests go on with the default luck.
pub Forest is Json { removed = ["rng"] }

pub spec fn Forest.has_filled(self, id: Int) -> Bool {
  0 <= id < @puddles.size and @puddles[id].is_filled
}

pub spec fn Forest.has_kept_gone(self, before: Forest) -> Bool {
  every id, puddle in before.puddles { not puddle.is_filled or @has_filled(id) }
}

pub fn Forest.new(seed: Int) -> Forest {
  var rng = random.new(seed)
  puddles = floor.scatter_puddles(edit rng)
  var forest = Forest {
    weather: Weather(),
    puddles,
    nursery: Nursery(),
    adults: List.filled(family_count, founders),
    grown_by_last_dusk: List.filled(family_count, 0),
    luck: Luck(rng.next()),
  }

  forest.send_out_mothers()
  forest
}

// What a first visit opens on. It's just after dusk on Night 3, so that there are already tadpoles
// in the puddles and rings around some of them.
pub fn Forest.opening(seed: Int = 1) -> Forest {
  var forest = Forest(seed)
  forest.run_for(2 * calendar.day + 3 * calendar.hour)
  forest
}

pub fn Forest.step(edit self) {
  // The puddles, the mothers and the young all go by the forest's clock.
  claim @now == old @now + 1
  claim before Puddle.step(_, now) { now == old @now + 1 }
  claim before Frog.step(_, now) { now == old @now + 1 }
  claim before Nursery.step(_, now) { now == old @now + 1 }

  // The weather goes by nothing else in the forest, and the luck is never used up.
  claim @weather == (old @weather).after(@now, @luck) and @luck == old @luck
  claim @puddles.size == old @puddles.size

  // Only the viewer brings larvae by night.
  claim before Puddle.add_larva { not calendar.is_night(old @now + 1) }

  @now += 1
  if calendar.is_dusk(@now) { @begin_night() }

  @weather.step(@now, @luck)
  for edit puddle in @puddles { puddle.step(@now, @weather.is_raining(@now)) }
  for done, edit frog in @frogs {
    invariant calendar.is_night(@now) or @frogs[..done].all(moved => not moved.is_searching())
    invariant calendar.is_night(@now)
      or calendar.is_dawn(@now)
      or @frogs.all(other => not other.is_searching())

    frog.step(@now, @puddles, edit @nursery, @luck)
  }

  spec earlier = @nursery.ledger
  @nursery.step(@now, @puddles, @luck)
  prove every frog in @frogs { frog.can_finish_errand(@nursery.ledger) } by {
    waiting_spoils_no_errand(frog, earlier, @nursery.ledger)
  }

  @move_dragonflies()
}

fn Forest.move_dragonflies(edit self) {
  if calendar.is_dawn(@now) {
    for number in 1..=daily_dragonflies {
      @dragonflies.push(dragonfly.visitor(@now, number, @puddles, @luck))
    }
  }

  for edit fly in @dragonflies { fly.step(@now, edit @puddles, @luck) }
  @dragonflies.retain(fly => not fly.has_left(@now))
  if calendar.is_night(@now) { return }

  // All the larvae that come of age together are shown as one dragonfly.
  for edit puddle in @puddles {
    if puddle.release_larvae(@now) > 0 { @dragonflies.push(dragonfly.newborn(@now, puddle.at)) }
  }
}

pub fn Forest.run_for(edit self, ticks: Size) {
  for _ in 0..ticks { @step() }
}

// Each day, a third of the adults die or move away, and the new froglets join the rest.
fn Forest.begin_night(edit self) {
  for family in Family.all {
    (k, grown) = (Int(family), @nursery.ledger.tally_of(family).grown)
    @adults[k] = @adults[k] * 2 / 3 + grown - @grown_by_last_dusk[k]
    @grown_by_last_dusk[k] = grown
  }

  @frogs.clear()
  @nursery.retire_mothers()
  @send_out_mothers()
}

fn Forest.send_out_mothers(edit self) {
  tonight = calendar.day_number(@now)
  @nursery.begin_night(tonight)
  for family in Family.all {
    invariant every frog in @frogs { frog.can_finish_errand(@nursery.ledger) }

    adults = @adults[Int(family)]
    for turn in 0..kin.mothers_from(adults, @adults.sum() - adults) {
      id = ledger.id_of(tonight, family, turn)
      var dice = @luck.dice(:waking, [id])
      @nursery.admit(id, family, family.usual_clutch() + dice.between(-10, 10))
      wakes = @now + dice.below(waking_ticks)
      @frogs.push(Frog(id, @hiding_place(edit dice), @now, wakes))
    }
  }

  @history.push(Family.all.map(family => @mothers_of(family)))
  if @history.size > remembered_nights { _ = @history.remove(0) }
}

// A few tries nearly always find dry land, and a frog doesn't mind if they don't.
fn Forest.hiding_place(self, edit dice: Rng) -> Vec2 {
  for _ in 0..10 {
    at = floor.random_place(edit dice)
    if floor.puddle_at(@puddles, at) is none { return at }
  }

  floor.random_place(edit dice)
}

pub fn Forest.has_puddle(self, id: PuddleId) -> Bool {
  id < @puddles.size and not @puddles[id].is_filled
}

pub fn Forest.name_of(self, mother: MotherId) -> Text { @nursery.ledger.mother(mother).name }

pub fn Forest.family_of(self, mother: MotherId) -> Family { @nursery.ledger.mother(mother).family }

pub fn Forest.frog_abroad(self, mother: MotherId) -> Frog? {
  @frogs.first_where(frog => frog.id == mother and frog.is_out())
}

pub fn Forest.mothers_of(self, family: Family) -> Size {
  @frogs.count(frog => @family_of(frog.id) == family)
}

// ## What the viewer can do

// Returns none if there's no room for a puddle near this place.
pub fn Forest.dig(edit self, near: Vec2) -> PuddleId? {
  site = try floor.site_near(@puddles, near)
  @puddles.push(Puddle(site.at, site.radius, dug_depth))
  @puddles.size - 1
}

// Returns false if there are too few puddles left.
pub fn Forest.fill(edit self, id: PuddleId) -> Bool {
  require @has_puddle(id)
  claim result == ((old @puddles).count(puddle => not puddle.is_filled) > 10)
  claim if not result { identical(self, old self) }
  claim if result {
    @has_filled(id) and @nursery.broods.all(brood => brood.puddle != id)
  }

  claim @puddles.size == old @puddles.size
    and every other, puddle in @puddles { other == id or identical(puddle, (old @puddles)[other]) }

  claim before Nursery.dry_out(_, emptied) { emptied == id }

  if @puddles.count(puddle => not puddle.is_filled) <= fewest_puddles { return false }
  @puddles[id].fill()
  @nursery.dry_out(id, @now)
  true
}

pub fn Forest.deepen(edit self, puddle: PuddleId) { @puddles[puddle].deepen() }

pub fn Forest.toggle_shade(edit self, puddle: PuddleId) { @puddles[puddle].toggle_shade() }

// Returns false if the puddle is dry, or has all the larvae that it can hold.
pub fn Forest.drop_larva(edit self, puddle: PuddleId) -> Bool {
  @puddles[puddle].add_larva(@now + dragonfly.larval_life)
}

// Returns how many larvae were caught.
pub fn Forest.net_larvae(edit self, puddle: PuddleId) -> Size { @puddles[puddle].net_larvae() }

pub fn Forest.call_rain(edit self) { @weather.start_shower(@now) }
