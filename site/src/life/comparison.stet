// The viewer's forest, and beside it the same forest left alone.
import json { Json }
import shading { Vec2 }
import ../rules/eggs { Tally }
import ../rules/family { Family }
import ../rules/ledger { remembered_nights }
import ../rules/mother { PuddleId }
import ./calendar
import ./forest { Forest }
import ./tool { Meddling, Tool }

// `alone` was copied from `own` on the night numbered `since`, or on the day after it. `marks`
// counts each kind of meddling, for the latest nights.
pub type Comparison {
  pub readonly own: Forest,
  pub readonly alone: Forest,
  pub readonly since: Size,
  marks: Map<(Size, Meddling), Size> = Map(),
}

pub Comparison is Json

pub fn Comparison.new(forest: Forest) -> Comparison {
  Comparison { own: forest, alone: forest, since: calendar.day_number(forest.now) }
}

pub fn Comparison.step(edit self) {
  @own.step()
  @alone.step()
}

pub fn Comparison.run_for(edit self, ticks: Size) {
  for _ in 0..ticks { @step() }
}

// ## What the viewer can do

pub fn Comparison.use(edit self, tool: Tool, at: Vec2) { @mark(tool.use(edit @own, at)) }

pub fn Comparison.call_rain(edit self) {
  @own.call_rain()
  @mark(:called_rain)
}

fn Comparison.mark(edit self, meddling: Meddling) {
  tonight = calendar.day_number(@own.now)
  @marks.retain(((night, _), _) => night > tonight - remembered_nights)
  @marks.get_or_insert((tonight, meddling), 0) += 1
}

pub fn Comparison.start_afresh(edit self) {
  (@alone, @since) = (@own, calendar.day_number(@own.now))
}

// ## What came of it

// The viewer's forest has all the other's puddles, and then any that have been dug since.
pub fn Comparison.is_in_both(self, puddle: PuddleId) -> Bool { puddle < @alone.puddles.size }

// How often the viewer meddled in this way, on a night or on the day after it.
pub fn Comparison.times(self, night: Size, meddling: Meddling) -> Size {
  @marks.get((night, meddling)) else 0
}

fn Comparison.marks_on(self, night: Size) -> List<(Meddling, Size)> {
  Meddling.all.map(kind => (kind, @times(night, kind))).filter(((_, times)) => times > 0)
}

// What has become so far of the eggs that one night's mothers carried, in each forest.
pub data NightReport { key number: Size, own: Tally, alone: Tally, marks: List<(Meddling, Size)> }

pub fn NightReport.gain(self) -> Int { @own.grown - @alone.grown }

pub fn Comparison.nights(self) -> List<NightReport> {
  @own.nursery.ledger.listed_nights().map(number => NightReport {
    number,
    own: @own.nursery.ledger.tally_on(number),
    alone: @alone.nursery.ledger.tally_on(number),
    marks: @marks_on(number),
  })
}

// How many more frogs have grown than if the forest had been left alone, which may be below zero.
pub fn Comparison.gain(self) -> Int {
  @own.nursery.ledger.tally().grown - @alone.nursery.ledger.tally().grown
}

pub fn Comparison.gain_of(self, family: Family) -> Int {
  @own.nursery.ledger.tally_of(family).grown - @alone.nursery.ledger.tally_of(family).grown
}
