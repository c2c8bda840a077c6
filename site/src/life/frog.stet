// A mother's night, as she hops from puddle to puddle and acts on her choices.
import json { Json }
import math { tau }
import shading { Vec2 }
import ../rules/choice { Outlook }
import ../rules/ledger { Ledger, MotherId }
import ../rules/mother { Find, Mother, PuddleId }
import ./calendar { Tick }
import ./luck { Luck }
import ./nursery { Nursery }
import ./puddle { Puddle }

pub const hop_ticks = 5
const hop_length: F32 = 25.0
const tasting_ticks = 18
pub const whipping_ticks = 32

// With less of the night left than this, she makes do with what she has found, if any of it will
// do.
const searching_time = 110

pub type Errand =
  | hiding
  | seeking(PuddleId)
  | tasting(PuddleId)
  | going_back(PuddleId, eggs: Size)
  | whipping(PuddleId, eggs: Size)
  | leaving
  | gone

// Her errand takes her `from` one place `to` another, which is the same place if she's sitting.
pub type Frog {
  pub readonly id: MotherId,
  pub readonly wakes: Tick,
  pub readonly errand: Errand = :hiding,
  pub readonly from: Vec2,
  pub readonly to: Vec2,
  pub readonly facing: Vec2,
  pub readonly began: Tick,
  pub readonly ends: Tick,
}

pub Frog is Json

// All that she can tell of a puddle without tasting it.
data Hollow { at: Vec2, is_filled: Bool }

fn hollows_of(puddles: [Puddle]) -> List<Hollow> {
  puddles.map(puddle => Hollow { at: puddle.at, is_filled: puddle.is_filled })
}

fn has_untried(mother: Mother, hollows: [Hollow]) -> Bool {
  claim result == not has_tried_all(mother, hollows)

  for id, hollow in hollows {
    if not hollow.is_filled and not mother.has_visited(id) { return true }
  }

  false
}

// She stays under the leaves until `wakes`.
pub fn Frog.new(id: MotherId, home: Vec2, now: Tick, wakes: Tick) -> Frog {
  Frog {
    id,
    wakes,
    from: home,
    to: home,
    facing: shading.direction(home.x),
    began: now,
    ends: wakes,
  }
}

pub fn Frog.is_out(self) -> Bool { @errand is not :hiding | :gone }

pub fn Frog.is_searching(self) -> Bool { @errand is :seeking(_) | :tasting(_) | :going_back(_, _) }

// How far she is through her errand, from 0.0 to 1.0. The time may be between two ticks.
pub fn Frog.progress(self, time: F64) -> F32 {
  shading.saturate(F32((time - F64(@began)) / F64(max(@ends - @began, 1))))
}

pub fn Frog.place(self, time: F64) -> Vec2 { @from.mix(@to, @progress(time)) }

pub fn Frog.step(edit self, now: Tick, puddles: [Puddle], edit nursery: Nursery, luck: Luck) {
  spec earlier = (old nursery).ledger.mothers[old @id]
  spec knowing = (old self).after_learning(earlier, now, puddles, old nursery)
  spec hollows = puddles.map(puddle => Hollow { at: puddle.at, is_filled: puddle.is_filled })
  proved require @can_finish_errand(nursery.ledger)
  claim @id == old @id and @can_finish_errand(nursery.ledger)
  claim nursery.ledger.changed_only(old nursery.ledger, @id)
  claim if calendar.is_dawn(now) or (not calendar.is_night(now) and not old @is_searching()) {
    not @is_searching()
  }

  // She does what she chose, knowing nothing of the forest but her finds and where its hollows lie.
  claim @errand == (old self).next_errand(knowing, now, hollows, luck)

  // She lays as she begins to whip up the foam, and nothing else about her changes.
  claim if @errand is :whipping(puddle, eggs) and old @errand is not :whipping(_, _) {
    nursery.ledger.mothers[@id].has_laid(knowing, puddle, eggs)
  } else {
    nursery.ledger.mothers[@id] == knowing
  }

  // If she keeps eggs back from a nest, she'll set off with them when it's made, and not go home.
  claim if @errand is :whipping(_, _) and old @errand is not :whipping(_, _) {
    later = nursery.ledger.mothers[@id]
    next = @next_errand(later, @ends, hollows, luck)
    later.eggs.unlaid == 0 or next is :seeking(_) | :going_back(_, _)
  } by {
    if @errand is :whipping(puddle, _) and old @errand is not :whipping(_, _) {
      sets_off_with_the_rest(self, nursery.ledger.mothers[@id], puddle, hollows, luck)
    }
  }

  // By night, she never turns for home with eggs while there's a puddle that she could still taste.
  claim if calendar.is_night(now) and @is_homeward() and not old @is_homeward() {
    later = nursery.ledger.mothers[@id]
    later.eggs.unlaid == 0 or later.finds.size == 5 or has_tried_all(later, hollows)
  }

  // She never sets off back to a find unless she could get to its very middle before dawn.
  claim if @errand is :going_back(puddle, _) and @errand != old @errand {
    puddle < hollows.size and trip_ticks(old @to, hollows[puddle].at) < calendar.until_dawn(now)
  }

  // Where a puddle has been filled in, she never tastes or lays, and never sets out to search.
  claim if @errand is :tasting(puddle) | :whipping(puddle, _) {
    puddle < puddles.size and not puddles[puddle].is_filled
  }

  claim if @errand is :seeking(puddle) and @errand != old @errand {
    puddle < puddles.size and not puddles[puddle].is_filled
  }

  // Daylight ends her search, whatever she was about to do.
  if calendar.is_dawn(now) and @is_searching() { @leave(now, luck) }

  // Nobody tells her that a puddle has been filled in, so she has to get there to find out.
  if @puddle_reached(now) is some(puddle) and puddles[puddle].is_filled {
    if @errand is :going_back(_, _) { nursery.find_gone(@id, puddle) }
    return @decide(now, puddles, edit nursery, luck)
  }

  if now < @ends { return }
  match @errand {
    :seeking(puddle) => @sit(:tasting(puddle), puddles[puddle], now, tasting_ticks)
    :tasting(puddle) => {
      nursery.remember(@id, puddles[puddle].taste(puddle, nursery.young_in(puddle), now))
      @decide(now, puddles, edit nursery, luck)
    }
    // She trusts her memory, and doesn't taste again.
    :going_back(puddle, eggs) => @lay(puddle, eggs, now, puddles, edit nursery)
    :hiding | :whipping(_, _) => @decide(now, puddles, edit nursery, luck)
    :leaving | :gone => @errand = :gone
  }
}

fn Frog.puddle_reached(self, now: Tick) -> PuddleId? {
  match @errand {
    :tasting(puddle) | :whipping(puddle, _) => puddle
    :seeking(puddle) | :going_back(puddle, _) if now >= @ends => puddle
    else => none
  }
}

fn Frog.decide(edit self, now: Tick, puddles: [Puddle], edit nursery: Nursery, luck: Luck) {
  spec knowing = (old nursery).ledger.mothers[old @id]
  proved require nursery.ledger.mothers.has(@id)

  // `step` claims all this too, but takes too long to prove without it.
  claim @id == old @id and @can_finish_errand(nursery.ledger)
  claim nursery.ledger.changed_only(old nursery.ledger, @id)
  claim @errand == (old self).chosen_errand(knowing, now, hollows_of(puddles), luck)
  claim nursery.ledger.mothers.get(@id) is some(later)
    and if @errand is :whipping(puddle, eggs) {
      later.has_laid(knowing, puddle, eggs)
    } else {
      later == knowing
    }

  if not calendar.is_night(now) { return @leave(now, luck) }

  mother = nursery.ledger.mother(@id)
  hollows = hollows_of(puddles)
  match choice.choose(mother, @outlook(mother, calendar.until_dawn(now), hollows)) {
    :search if has_untried(mother, hollows) => {
      next = @somewhere_new(mother, hollows, luck) else panic("she has tried every puddle")
      @travel(:seeking(next), @shore_of(puddles[next]), now)
    }
    :lay(find, eggs) if @errand == :tasting(find.puddle) => {
      @lay(find.puddle, eggs, now, puddles, edit nursery)
    }
    :lay(find, eggs) =>
      @travel(:going_back(find.puddle, eggs), @shore_of(puddles[find.puddle]), now)
    :search | :keep_eggs => @leave(now, luck)
  }
}

// What's open to her from where she is, with `time_left` until dawn. She counts the way to each
// find's middle, since she doesn't know where its shore is now.
fn Frog.outlook(self, mother: Mother, time_left: Int, hollows: [Hollow]) -> Outlook {
  claim identical(result, @due_outlook(mother, time_left, hollows))

  // The puddle that she's at is always in reach.
  claim every find in mother.finds {
    if @errand == :tasting(find.puddle) {
      not result.too_far.has(find.puddle)
    } else {
      find.puddle < hollows.size
        and result.too_far.has(find.puddle)
          == (trip_ticks(@to, hollows[find.puddle].at) >= time_left)
    }
  }

  here = if @errand is :tasting(puddle) { some(puddle) } else { none }
  Outlook {
    may_explore: time_left > searching_time and has_untried(mother, hollows),
    here,
    too_far: mother.finds
      .map(find => find.puddle)
      .filter(id => here != id and trip_ticks(@to, hollows[id].at) >= time_left),
  }
}

// She heads for a nearby hollow. She's told only where they lie, and nothing of what's in them.
fn Frog.somewhere_new(self, mother: Mother, hollows: [Hollow], luck: Luck) -> PuddleId? {
  claim if result is some(id) {
    id < hollows.size and not hollows[id].is_filled and not mother.has_visited(id)
  }

  var dice = luck.dice(:next_hollow, [@id, mother.finds.size])
  var nearest: PuddleId? = none, least = F32.infinity()
  for id, hollow in hollows {
    // She rolls even for one that's been filled in, so that the rest keep their rolls.
    seems = (hollow.at - @to).length() * F32(1.0 + dice.float())
    if hollow.is_filled { continue }
    if seems < least and not mother.has_visited(id) { (nearest, least) = (id, seems) }
  }

  nearest
}

fn Frog.shore_of(self, puddle: Puddle) -> Vec2 {
  puddle.at + (@to - puddle.at).normalize_or_zero() * (puddle.water_radius() + 5.0)
}

fn Frog.lay(
  edit self,
  puddle: PuddleId,
  eggs: Size,
  now: Tick,
  puddles: [Puddle],
  edit nursery: Nursery,
) {
  proved require nursery.ledger.mothers.has(@id)
    and nursery.ledger.mothers[@id].can_lay(puddle, eggs)
  proved require @errand is not :tasting(tasted) or tasted == puddle
  claim nursery.ledger.mothers.get(@id) is some(later)
    and (later.eggs.unlaid == 0
      or @has_somewhere_else(later, puddle, calendar.until_dawn(@ends), hollows_of(puddles)))

  count = @nest_size(nursery.ledger.mother(@id), puddle, eggs, now, hollows_of(puddles))
  @sit(:whipping(puddle, count), puddles[puddle], now, whipping_ticks)
  nursery.lay(@id, puddle, count, @facing * -1.0, now)
}

// She lays as many as she chose, unless she'd have nowhere to take the rest once this nest is made.
// Then it gets every egg.
fn Frog.nest_size(
  self,
  mother: Mother,
  puddle: PuddleId,
  chosen: Size,
  now: Tick,
  hollows: [Hollow],
) -> Size {
  proved require @errand is not :tasting(tasted) or tasted == puddle
  claim result == chosen or result == mother.eggs.unlaid
  claim result == @due_eggs(mother, puddle, chosen, now, hollows)
  claim if result != mother.eggs.unlaid {
    @has_somewhere_else(mother, puddle, calendar.until_dawn(now) - whipping_ticks, hollows)
  }

  afterward = @outlook(mother, calendar.until_dawn(now) - whipping_ticks, hollows)
  if choice.can_keep_eggs_back(mother, puddle, afterward) { chosen } else { mother.eggs.unlaid }
}

fn Frog.sit(edit self, errand: Errand, puddle: Puddle, now: Tick, ticks: Size) {
  @facing = (puddle.at - @to).normalize() else @facing
  (@errand, @from, @began, @ends) = (errand, @to, now, now + ticks)
}

fn Frog.travel(edit self, errand: Errand, to: Vec2, now: Tick) {
  from = @place(F64(now))
  @facing = (to - from).normalize() else @facing
  (@errand, @from, @to, @began, @ends) = (errand, from, to, now, now + trip_ticks(from, to))
}

fn trip_ticks(from: Vec2, to: Vec2) -> Size {
  ((to - from).length() / hop_length).round().to_int_clamped(1, 1000) * hop_ticks
}

// She turns away from the water, and hops off into the leaves.
fn Frog.leave(edit self, now: Tick, luck: Luck) {
  var dice = luck.dice(:way_home, [@id])
  away = @facing.rotate(shading.direction(F32(tau * (0.35 + dice.float() * 0.3))))
  @travel(:leaving, @place(F64(now)) + away * (hop_length * 3.0), now)
}

// ## What a step has to do
// Only claims use these. They work out her outlook, her next errand and the size of her nest apart
// from the code above, so that one slip there can't change both. They do share `choice.choose`,
// `Puddle.taste` and `somewhere_new` with it, which have claims of their own, and `trip_ticks`,
// which is only tested.

// Her errand is one that the rules for a mother allow.
pub spec fn Frog.can_finish_errand(self, ledger: Ledger) -> Bool {
  ledger.mothers.get(@id) is some(mother) and match @errand {
    :seeking(puddle) | :tasting(puddle) => mother.can_taste(puddle)
    :going_back(puddle, eggs) => mother.can_lay(puddle, eggs)
    else => true
  }
}

pub spec fn Frog.is_homeward(self) -> Bool { @errand is :leaving | :gone }

pub proof fn waiting_spoils_no_errand(frog: Frog, before: Ledger, after: Ledger) {
  require frog.can_finish_errand(before) and after.has_only_waited(before)
  claim frog.can_finish_errand(after)
}

// She learns only as she finishes tasting, and what she learns is what's in that puddle then. Or
// she gets back to a find, and learns that it has been filled in.
spec fn Frog.after_learning(
  self,
  mother: Mother,
  now: Tick,
  puddles: [Puddle],
  nursery: Nursery,
) -> Mother {
  var knowing = mother
  if @errand is :tasting(id)
      and now >= @ends
      and not calendar.is_dawn(now)
      and id < puddles.size
      and not puddles[id].is_filled
      and mother.can_taste(id) {
    find = puddles[id].taste(id, nursery.young_in(id), now)
    knowing.remember(find)
  }

  if @errand is :going_back(id, _)
      and now >= @ends
      and not calendar.is_dawn(now)
      and id < puddles.size
      and puddles[id].is_filled {
    knowing.find_gone(id)
  }

  knowing
}

// This is given the hollows and not the puddles, so it can't depend on what's in them.
spec fn Frog.next_errand(self, mother: Mother, now: Tick, hollows: [Hollow], luck: Luck) -> Errand {
  if calendar.is_dawn(now) and @errand is :seeking(_) | :tasting(_) | :going_back(_, _) {
    return :leaving
  }

  if @errand is :tasting(id) | :whipping(id, _) and is_gone(hollows, id) {
    return @chosen_errand(mother, now, hollows, luck)
  }

  if now < @ends { return @errand }
  match @errand {
    :seeking(id) | :going_back(id, _) if is_gone(hollows, id) =>
      @chosen_errand(mother, now, hollows, luck)
    :seeking(puddle) => :tasting(puddle)
    :going_back(puddle, eggs) => :whipping(puddle, @due_eggs(mother, puddle, eggs, now, hollows))
    :hiding | :tasting(_) | :whipping(_, _) => @chosen_errand(mother, now, hollows, luck)
    :leaving | :gone => :gone
  }
}

// The outlook that she should have with this much of the night left.
spec fn Frog.due_outlook(self, mother: Mother, time: Int, hollows: [Hollow]) -> Outlook {
  opaque
  Outlook {
    may_explore: time > 110 and not has_tried_all(mother, hollows),
    here: if @errand is :tasting(puddle) { some(puddle) } else { none },
    too_far: mother.finds.map(find => find.puddle).filter(id => not @can_reach(id, time, hollows)),
  }
}

spec fn Frog.can_reach(self, id: PuddleId, time: Int, hollows: [Hollow]) -> Bool {
  @errand == :tasting(id) or (id < hollows.size and trip_ticks(@to, hollows[id].at) < time)
}

spec fn is_worth_going_back_to(mother: Mother, find: Find) -> Bool {
  choice.appeal(mother.family, find) > 0
    and not (mother.has_nest_in(find.puddle) or mother.found_gone.has(find.puddle))
}

// How many eggs go in a nest that she begins now, and that takes her 32 ticks.
spec fn Frog.due_eggs(
  self,
  mother: Mother,
  puddle: PuddleId,
  chosen: Size,
  now: Tick,
  hollows: [Hollow],
) -> Size {
  opaque
  time = calendar.until_dawn(now) - 32
  has_a_visit = time > 110 and mother.finds.size < 5 and not has_tried_all(mother, hollows)
  has_a_find = any find in mother.finds {
    find.puddle != puddle and is_worth_going_back_to(mother, find)
  }

  reaches_all = every find in mother.finds {
    find.puddle == puddle
      or not is_worth_going_back_to(mother, find)
      or @can_reach(find.puddle, time, hollows)
  }

  if has_a_visit or (has_a_find and reaches_all) { chosen } else { mother.eggs.unlaid }
}

// With this much of the night left, she could search, or get back to a find in another puddle.
spec fn Frog.has_somewhere_else(
  self,
  mother: Mother,
  puddle: PuddleId,
  time: Int,
  hollows: [Hollow],
) -> Bool {
  has_a_visit = time > 110 and mother.finds.size < 5 and not has_tried_all(mother, hollows)
  has_a_find = any find in mother.finds {
    find.puddle != puddle
      and is_worth_going_back_to(mother, find)
      and find.puddle < hollows.size
      and trip_ticks(@to, hollows[find.puddle].at) < time
  }

  time > 0 and (has_a_visit or has_a_find)
}

proof fn sets_off_with_the_rest(
  frog: Frog,
  mother: Mother,
  puddle: PuddleId,
  hollows: [Hollow],
  luck: Luck,
) {
  require frog.errand is :whipping(_, _)
  require mother.eggs.unlaid == 0
    or frog.has_somewhere_else(mother, puddle, calendar.until_dawn(frog.ends), hollows)
  claim mother.eggs.unlaid == 0
    or frog.next_errand(mother, frog.ends, hollows, luck) is :seeking(_) | :going_back(_, _)
}

spec fn has_tried_all(mother: Mother, hollows: [Hollow]) -> Bool {
  every id, hollow in hollows { hollow.is_filled or mother.has_visited(id) }
}

spec fn is_gone(hollows: [Hollow], id: PuddleId) -> Bool {
  id < hollows.size and hollows[id].is_filled
}

spec fn Frog.chosen_errand(
  self,
  mother: Mother,
  now: Tick,
  hollows: [Hollow],
  luck: Luck,
) -> Errand {
  if not calendar.is_night(now) { return :leaving }
  match choice.choose(mother, @due_outlook(mother, calendar.until_dawn(now), hollows)) {
    :search if has_tried_all(mother, hollows) => :leaving
    :search => :seeking(@somewhere_new(mother, hollows, luck) else 0)
    :lay(find, eggs) if @errand == :tasting(find.puddle) => {
      :whipping(find.puddle, @due_eggs(mother, find.puddle, eggs, now, hollows))
    }
    :lay(find, eggs) => :going_back(find.puddle, eggs)
    :keep_eggs => :leaving
  }
}
