// The forest that the page shows, and the passing of its time.
import ./life/calendar
import ./life/forest { Forest }

// The page opens just after dusk in a forest that has had two days, so that there are already
// tadpoles in the puddles and rings around some of them.
const head_start = 2 * calendar.day + 3 * calendar.hour

pub fn opening_forest() -> Forest {
  var opening = Forest(1)
  opening.run_for(head_start)
  opening
}

pub var forest = opening_forest()

// How much of the next tick has passed, so that things move smoothly between ticks.
var fraction = 0.0

pub fn ticks() -> F64 { F64(@forest.now) + @fraction }

pub fn pass(seconds: F64) {
  @fraction += seconds * F64(calendar.ticks_per_second)
  while @fraction >= 1.0 {
    @forest.step()
    @fraction -= 1.0
  }
}
