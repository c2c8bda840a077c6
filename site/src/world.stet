// The forest that the page shows, and the passing of its time.
import shading { Vec2 }
import ./life/calendar
import ./life/forest { Forest }
import ./life/tool { Tool }

// The page opens just after dusk in a forest that has had two days, so that there are already
// tadpoles in the puddles and rings around some of them.
const head_start = 2 * calendar.day + 3 * calendar.hour

pub fn opening_forest() -> Forest {
  var opening = Forest(1)
  opening.run_for(head_start)
  opening
}

pub table Speed | times: Size {
  normal        | 1
  brisk         | 3
  racing        | 10
}

pub var forest = opening_forest()

// This goes up with each new forest, so that its plants can be drawn again.
pub var generation = 0

pub var speed = Speed.normal
pub var is_paused = false

// How much of the next tick has passed, so that things move smoothly between ticks.
var fraction = 0.0

pub fn ticks() -> F64 { F64(@forest.now) + @fraction }

pub fn pass(seconds: F64) {
  if @is_paused { return }
  @fraction += seconds * F64(calendar.ticks_per_second * @speed.times)
  while @fraction >= 1.0 {
    @forest.step()
    @fraction -= 1.0
  }
}

pub fn toggle_pause() { @is_paused = not @is_paused }

pub fn run_at(chosen: Speed) { (@speed, @is_paused) = (chosen, false) }

pub fn use(tool: Tool, at: Vec2) { tool.use(edit @forest, at) }

pub fn call_rain() { @forest.call_rain() }

// A new forest starts at its first dusk, with no eggs laid.
pub fn start_over() {
  @forest = Forest(Random.below(1_000_000_000))
  @generation += 1
}
