// The viewer's forest, and beside it the same forest left alone.
import json { Json }
import shading { Vec2 }
import ../rules/eggs { Column, Tally }
import ../rules/family { Family }
import ../rules/ledger { remembered_nights }
import ../rules/mother { PuddleId }
import ./calendar
import ./forest { Forest }
import ./tool { Meddling, Tool }

// `alone` was copied from `own` on the night numbered `since`, or on the day after it. `marks`
// counts each kind of meddling, for the latest nights. `counted` has the puddles that the latest
// night to be marked has counted, for each kind that can be done to one puddle again.
pub type Comparison {
  pub readonly own: Forest,
  pub readonly alone: Forest,
  pub readonly since: Size,
  marks: Map<(Size, Meddling), Size> = Map(),
  counted: Set<(Size, Meddling, PuddleId)> = Set(),
}
  // They run in step, with the same luck, and the next shower is due at the same time in both.
  claim @own.now == @alone.now and @own.luck == @alone.luck
  claim @own.weather.next == @alone.weather.next
  // No meddling costs the viewer a moment of a shower that would have come by itself.
  claim @own.weather.ends >= @alone.weather.ends
  claim not @alone.weather.is_raining(@alone.now) or @own.weather.is_raining(@own.now)
  claim @alone.puddles.size <= @own.puddles.size
  // Nothing that the viewer does reaches the forest left alone, short of starting it afresh.
  claim every pub method except [step, run_for, start_afresh] {
    identical(@alone, old @alone) and @since == old @since
  }
  // Nothing brings back a puddle that the viewer has filled in.
  claim every pub method { @own.has_kept_gone(old @own) }

pub Comparison is Json

pub fn Comparison.new(forest: Forest) -> Comparison {
  claim identical(result.own, forest) and identical(result.alone, forest)

  Comparison { own: forest, alone: forest, since: calendar.day_number(forest.now) }
}

spec fn a_tick_later(forest: Forest) -> Forest {
  var later = forest
  later.step()
  later
}

pub fn Comparison.step(edit self) {
  // Each goes on as it would by itself, so two that are the same stay the same.
  claim identical(@own, a_tick_later(old @own)) and identical(@alone, a_tick_later(old @alone))
  claim if identical(old @own, old @alone) { identical(@own, @alone) }
  claim @since == old @since and identical(@marks, old @marks)

  @own.step()
  @alone.step()
}

pub fn Comparison.run_for(edit self, ticks: Size) {
  for _ in 0..ticks { @step() }
}

// ## What the viewer can do

pub fn Comparison.use(edit self, tool: Tool, at: Vec2) {
  // A refused tap leaves no mark, and doesn't part two forests that were the same.
  claim if fails { identical(self, old self) }

  outcome = tool.use(edit @own, at)
  @mark(outcome.meddling, outcome.puddle)
}

pub fn Comparison.call_rain(edit self) {
  @own.call_rain()
  @mark(:called_rain, none)
}

fn Comparison.mark(edit self, meddling: Meddling, tapped: PuddleId?) {
  spec this_night = calendar.day_number(old @own.now)
  spec is_repeat = meddling is :deepened | :shaded | :netted
    and tapped is some(puddle)
    and (old @counted).has((this_night, meddling, puddle))
  claim every night: Size {
    every kind: Meddling {
      is_this = night == this_night and kind == meddling and not is_repeat
      night <= this_night - 60
        or @times(night, kind) == (old self).times(night, kind) + (if is_this { 1 } else { 0 })
    }
  }

  // So a repeat is a puddle that has had this done to it tonight, and no other.
  claim every kind: Meddling {
    every id: PuddleId {
      is_this = kind == meddling and kind is :deepened | :shaded | :netted and tapped == id
      @counted.has((this_night, kind, id))
        == (is_this or (old @counted).has((this_night, kind, id)))
    }
  }

  tonight = calendar.day_number(@own.now)
  @marks.retain(((night, _), _) => night > tonight - remembered_nights)
  @counted.retain(((night, _, _)) => night == tonight)
  if meddling is :deepened | :shaded | :netted and tapped is some(id) {
    if not @counted.add((tonight, meddling, id)) { return }
  }

  @marks.get_or_insert((tonight, meddling), 0) += 1
}

pub fn Comparison.start_afresh(edit self) {
  claim identical(@own, old @own) and identical(@alone, old @own) and identical(@marks, old @marks)

  (@alone, @since) = (@own, calendar.day_number(@own.now))
}

// ## What came of it

// An id is the same puddle in both, but the viewer may have dug it since, or filled it in.
pub fn Comparison.is_in_both(self, puddle: PuddleId) -> Bool {
  @own.has_puddle(puddle) and @alone.has_puddle(puddle)
}

// How often the viewer meddled in this way, on a night or on the day after it.
pub fn Comparison.times(self, night: Size, meddling: Meddling) -> Size {
  @marks.get((night, meddling)) else 0
}

fn Comparison.marks_on(self, night: Size) -> List<(Meddling, Size)> {
  Meddling.all.map(kind => (kind, @times(night, kind))).filter(((_, times)) => times > 0)
}

// What has become so far of the eggs that one night's mothers carried, in each forest.
pub data NightReport { key number: Size, own: Tally, alone: Tally, marks: List<(Meddling, Size)> }

pub fn NightReport.gain(self) -> Int { @own.grown - @alone.grown }

pub fn Comparison.nights(self) -> List<NightReport> {
  claim every night in result {
    every column: Column {
      night.own.under(column) == @own.nursery.ledger.count_on(night.number, column)
        and night.alone.under(column) == @alone.nursery.ledger.count_on(night.number, column)
    }
  }

  @own.nursery.ledger.listed_nights().map(number => NightReport {
    number,
    own: @own.nursery.ledger.tally_on(number),
    alone: @alone.nursery.ledger.tally_on(number),
    marks: @marks_on(number),
  })
}

// How many more frogs have grown than if the forest had been left alone, which may be below zero.
pub fn Comparison.gain(self) -> Int {
  claim result == Family.all.sum(family => @exact_gain(family))
  claim result
    == @own.nursery.ledger.survivors.values().sum() - @alone.nursery.ledger.survivors.values().sum()

  (mine, other) = (@own.nursery.ledger.tally(), @alone.nursery.ledger.tally())
  prove mine.under(:grown) == Family.all.sum(family => @own.nursery.ledger.count_of(family, :grown))
  prove other.under(:grown)
    == Family.all.sum(family => @alone.nursery.ledger.count_of(family, :grown))
  mine.grown - other.grown
}

spec fn Comparison.exact_gain(self, family: Family) -> Int {
  @own.nursery.ledger.count_of(family, :grown) - @alone.nursery.ledger.count_of(family, :grown)
}

pub fn Comparison.gain_of(self, family: Family) -> Int {
  claim result == @exact_gain(family)

  @own.nursery.ledger.tally_of(family).grown - @alone.nursery.ledger.tally_of(family).grown
}
