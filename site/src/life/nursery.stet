// The young, from foam nest to froglet. How many there are is always read from the ledger.
import json { Json }
import random { Rng }
import shading { Vec2 }
import ../rules/eggs { Fate }
import ../rules/family { Family }
import ../rules/ledger { Ledger, MotherId }
import ../rules/mother { Find, PuddleId }
import ./calendar { Tick }
import ./luck { Luck }
import ./puddle { Puddle }

// Growth is counted in hundredths of a well-fed hour.
const full_hour = 100
pub const foam_hours = 11
pub const maturity = 34 * full_hour

// How many tadpoles a larva catches in an hour.
const appetite = 0.75

// The share of the tadpoles that there's no room for who starve in an hour.
const famine = 0.07

// How long a passing is kept, so that it can be shown.
pub const passing_ticks = 80

// The young of one nest. `side` points from the middle of the puddle to where it was laid.
pub data Brood {
  mother: MotherId,
  nest: Size,
  puddle: PuddleId,
  side: Vec2,
  laid_at: Tick,
  growth: Size = 0,
}

pub fn Brood.has_hatched(self) -> Bool { @growth >= foam_hours * full_hour }

fn Brood.is_from(self, mother: MotherId, nest: Int) -> Bool { @mother == mother and @nest == nest }

// Some of a brood have just met their fate. Their mother may retire while this is still on show.
pub data Passing { brood: Brood, family: Family, fate: Fate, count: Size, at: Tick }

pub type Nursery {
  pub readonly ledger: Ledger,
  pub readonly broods: List<Brood> = [],
  pub readonly passings: List<Passing> = [],
}
  // Each brood is the young of a nest in that same puddle, and no nest has two.
  claim every brood in @broods { is_living(brood, @ledger) }
  // allow(slow-guard): a forest has a few hundred broods at most.
  claim every k, brood in @broods {
    @broods[..k].all(earlier => not earlier.is_from(brood.mother, brood.nest))
  }
  // Every egg that's developing is in a brood, where it's shown and can meet its fate.
  // allow(slow-guard): it has 240 mothers at most, too.
  claim every id, mother in @ledger.mothers {
    every k, nest in mother.nests {
      nest.developing == 0 or @broods.any(brood => brood.is_from(id, k))
    }
  }

pub Nursery is Json

spec fn is_living(brood: Brood, ledger: Ledger) -> Bool {
  ledger.mothers.get(brood.mother) is some(mother)
    and brood.nest < mother.nests.size
    and mother.nests[brood.nest].puddle == brood.puddle
    and mother.nests[brood.nest].developing > 0
}

// A puddle's card has a row for each brood, which it knows by its mother.
pub proof fn no_mother_is_listed_twice(nursery: Nursery, one: Size, other: Size) {
  require one < other < nursery.broods.size
  require nursery.broods[one].puddle == nursery.broods[other].puddle
  claim nursery.broods[one].mother != nursery.broods[other].mother
}

pub fn Nursery.new() -> Nursery { Nursery { ledger: Ledger() } }

pub fn Nursery.size_of(self, brood: Brood) -> Size {
  @ledger.mother(brood.mother).nests[brood.nest].developing
}

// This counts the eggs in foam too, since they'll be tadpoles as soon as any that are laid now.
pub fn Nursery.young_in(self, puddle: PuddleId) -> Size {
  @broods.sum(brood => if brood.puddle == puddle { @size_of(brood) } else { 0 })
}

pub fn Nursery.tadpoles_in(self, puddle: PuddleId) -> Size {
  @broods.sum(brood => if brood.puddle == puddle and brood.has_hatched() {
    @size_of(brood)
  } else {
    0
  })
}

pub fn Nursery.begin_night(edit self, number: Size) { @ledger.begin_night(number) }

pub fn Nursery.admit(edit self, id: MotherId, family: Family, clutch: Size) {
  claim @ledger.changed_only(old @ledger, id)
  claim @ledger.mothers.has(id) and not (old @ledger).mothers.has(id)

  @ledger.admit(id, family, clutch)
}

pub fn Nursery.remember(edit self, mother: MotherId, find: Find) {
  proved require @ledger.mothers.has(mother) and @ledger.mothers[mother].can_taste(find.puddle)

  @ledger.remember(mother, find)
}

pub fn Nursery.find_gone(edit self, mother: MotherId, puddle: PuddleId) {
  @ledger.find_gone(mother, puddle)
}

// Forgets each mother who has no young developing.
pub fn Nursery.retire_mothers(edit self) {
  for id in @ledger.mothers.keys() { @ledger.retire(id) }
}

pub fn Nursery.lay(
  edit self,
  mother: MotherId,
  puddle: PuddleId,
  count: Size,
  side: Vec2,
  now: Tick,
) {
  proved require @ledger.mothers.has(mother) and @ledger.mothers[mother].can_lay(puddle, count)

  nest = @ledger.mother(mother).nests.size
  @ledger.lay(mother, puddle, count)
  @broods.push(Brood { mother, nest, puddle, side, laid_at: now })
}

// All the young in a puddle are lost at once, even those in foam.
pub fn Nursery.dry_out(edit self, puddle: PuddleId, now: Tick) {
  claim @ledger.has_only_waited(old @ledger)
  claim every brood in @broods { brood.puddle != puddle }

  // None of them grows up by it, and no other puddle's young are touched.
  claim before Ledger.settle(_, mother, nest, fate) {
    fate == :dried and (old @ledger).mothers[mother].nests[nest].puddle == puddle
  }

  while @broods.first_where(brood => brood.puddle == puddle) is some(brood) {
    @settle(brood, :dried, @size_of(brood), now)
  }
}

// Each brood is moved on by an hour at a time, counting from when it was laid.
pub fn Nursery.step(edit self, now: Tick, puddles: [Puddle], luck: Luck) {
  claim @ledger.has_only_waited(old @ledger)
  claim before Nursery.live_an_hour(_, brood, puddle) {
    brood.puddle < puddles.size and identical(puddle, puddles[brood.puddle])
  }

  for index in reverse 0..@broods.size {
    invariant @ledger.has_only_waited(old @ledger)

    brood = @broods[index]
    if now == brood.laid_at or (now - brood.laid_at) % calendar.hour != 0 { continue }
    growth = @live_an_hour(brood, puddles[brood.puddle], now, luck)
    if @size_of(brood) > 0 { @broods[index].growth += growth }
  }

  @passings.retain(passing => now - passing.at < passing_ticks)
}

// Returns how much the brood has grown. Foam keeps eggs moist and out of reach until they hatch.
fn Nursery.live_an_hour(edit self, brood: Brood, puddle: Puddle, now: Tick, luck: Luck) -> Size {
  claim @ledger.has_only_waited(old @ledger)

  // However crowded it is, a brood that has water grows by half an hour or more.
  claim puddle.is_dry() or result >= 50

  // Nothing befalls eggs in foam, and nothing befalls tadpoles without its cause.
  claim before Ledger.settle(_, mother, nest, fate) {
    mother == brood.mother and nest == brood.nest and brood.growth >= 1100 and match fate {
      :dried => puddle.is_dry()
      :eaten => not puddle.larvae.is_empty()
      :starved => not puddle.is_dry() and (old self).tadpoles_in(brood.puddle) > puddle.room()
      :grown => not puddle.is_dry() and brood.growth >= 3400
    }
  }

  if not brood.has_hatched() { return full_hour }
  if puddle.is_dry() {
    @settle(brood, :dried, @size_of(brood), now)
    return 0
  }

  // The larvae and the hunger fall on each brood in the puddle by its share of the crowd.
  crowd = @tadpoles_in(brood.puddle)
  share = F64(@size_of(brood)) / F64(crowd)
  hungry = max(crowd - puddle.room(), 0)
  var dice = luck.dice(:toll, [brood.mother, brood.nest, now - brood.laid_at])
  @settle(brood, :eaten, toll(puddle.larvae.size, appetite, share, edit dice), now)
  @settle(brood, :starved, toll(hungry, famine, share, edit dice), now)
  if brood.growth >= maturity { @settle(brood, :grown, @size_of(brood) / 4 + 2, now) }

  (full_hour * puddle.room() / crowd).clamp(full_hour / 2, full_hour)
}

// A fate can't take more young than there are. A brood goes with the last of them.
fn Nursery.settle(edit self, brood: Brood, fate: Fate, at_most: Size, now: Tick) {
  claim @ledger.has_only_waited(old @ledger)
  claim before Ledger.settle(_, mother, nest, met) {
    (mother, nest, met) == (brood.mother, brood.nest, fate) and at_most > 0
  }

  count = min(at_most, @size_of(brood))
  if count == 0 { return }
  if count == @size_of(brood) {
    @broods.retain(other => not other.is_from(brood.mother, brood.nest))
  }

  @ledger.settle(brood.mother, brood.nest, fate, count)
  @passings.push(Passing {
    brood,
    family: @ledger.mother(brood.mother).family,
    fate,
    count,
    at: now,
  })
}

// A brood's share of the young that so many larvae, or hungry mouths, cost in an hour. It's rounded
// by chance, so 2.3 becomes 3 three times in ten, and is otherwise 2.
fn toll(causes: Size, rate: F64, share: F64, edit rng: Rng) -> Size {
  claim if causes == 0 { result == 0 }

  amount = F64(causes) * rate * share
  prove causes > 0 or not (amount > 0.0)
  (amount + rng.float()).floor().to_int_clamped(0, 1_000_000)
}
