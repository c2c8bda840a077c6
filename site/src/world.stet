// The forests that the page runs, and the passing of their time.
import shading { Vec2 }
import ./keeping
import ./life/calendar
import ./life/comparison { Comparison }
import ./life/forest { Forest }
import ./life/snapshot { Snapshot }
import ./life/tool { Refusal, Tool }

pub table Speed | times: Size {
  normal        | 1
  brisk         | 3
  racing        | 10
}

pub var forests = keeping.last_visit?.forests else Comparison(Forest.opening())

// The forest that the picture, the counts and the cards show. Which one that is isn't kept.
pub var is_showing_alone = false
pub live forest = if @is_showing_alone { @forests.alone } else { @forests.own }

// This goes up with each new forest, so that its plants can be drawn again.
pub var generation = 0

pub var speed = Speed.normal
pub var is_paused = keeping.last_visit?.is_paused else false

// How much of the next tick has passed, so that things move smoothly between ticks.
var fraction: F64 = keeping.last_visit?.fraction else 0.0

// Each change that the viewer makes is kept at once. Meddling, starting the comparison afresh and
// starting a new forest also take over from any other tab.
live keeper =
  keeping.keeper(() => Snapshot { forests: @forests, fraction: @fraction, is_paused: @is_paused })

pub fn ticks() -> F64 { F64(@forests.own.now) + @fraction }

pub fn pass(seconds: F64) {
  if @is_paused { return }
  @fraction += seconds * F64(calendar.ticks_per_second * @speed.times)
  while @fraction >= 1.0 {
    @forests.step()
    @fraction -= 1.0
  }
}

pub fn toggle_pause() {
  @is_paused = not @is_paused
  @keeper.keep()
}

pub fn run_at(chosen: Speed) {
  (@speed, @is_paused) = (chosen, false)
  @keeper.keep()
}

pub fn switch_forests() { @is_showing_alone = not @is_showing_alone }

pub fn use(tool: Tool, at: Vec2) {
  if @is_showing_alone { fail Refusal.left_alone }
  @forests.use(tool, at)
  @keeper.take_over()
}

pub fn call_rain() {
  if @is_showing_alone { fail Refusal.left_alone }
  @forests.call_rain()
  @keeper.take_over()
}

pub fn compare_from_now() {
  @forests.start_afresh()
  @keeper.take_over()
}

// A new forest starts at its first dusk, with no eggs laid.
pub fn start_over() {
  @forests = Comparison(Forest(Random.below(1_000_000_000)))
  @is_showing_alone = false
  @generation += 1
  @keeper.take_over()
}
