// The forests that the page runs, and the passing of their time.
import shading { Vec2 }
import widgets/toasts
import ./keeping
import ./life/calendar
import ./life/comparison { Comparison }
import ./life/forest { Forest }
import ./life/snapshot { Snapshot }
import ./life/tool { Refusal, Tool }

pub table Speed | times: Size {
  normal        | 1
  brisk         | 3
  racing        | 10
}

// A reload may lose five seconds of watching, and this leaves room for a late timer.
const keeping_interval = 3s

// What the browser had when the page opened.
var kept = keeping.look()

pub var forests = if @kept is :found(found) { found.forests } else { Comparison(Forest.opening()) }

// The forest that the picture, the counts and the cards show. Which one that is isn't kept.
pub var is_showing_alone = false
pub live forest = if @is_showing_alone { @forests.alone } else { @forests.own }

// This goes up with each new forest, so that its plants can be drawn again.
pub var generation = 0

pub var speed = Speed.normal
pub var is_paused = @kept is :found(found) and found.is_paused

// How much of the next tick has passed, so that things move smoothly between ticks.
var fraction = if @kept is :found(found) { F64(found.fraction) } else { 0.0 }

task keep_while_open {
  if @kept is :unreadable {
    text = "The kept forest couldn't be read, so this one starts again on Night 3."
    toasts.show(text, kind: :warning, duration: 0s)
  }

  keep_this_one()
  loop {
    await sleep(keeping_interval)
    keep()
  }
}

// The notice goes when it's dismissed, or when the task starts again because it's no longer true.
// Only a toast with a button goes with its task, so the one that needs none has a blank button,
// which style.css hides.
task say_if_not_kept {
  restart on keeping.standing

  (text, button) = match keeping.standing {
    :kept => return
    :passed_over => ("This forest isn't being kept. Another tab took over.", "Keep this one")
    :refused =>
      ("This browser can't keep the forest, so a reload will lose what happens from now on.", "")
  }

  while await toasts.show_with_button(text, button, kind: :warning, duration: 0s) {
    keep_this_one()
  }
}

fn keep() {
  keeping.keep(Snapshot { forests: @forests, fraction: @fraction, is_paused: @is_paused })
}

// Of several tabs, the one that's kept is the last to be opened, meddled in or given a new forest.
// Starting the comparison afresh counts as meddling, and so does asking for this one to be kept.
fn keep_this_one() {
  keeping.take_over()
  keep()
}

pub fn ticks() -> F64 { F64(@forests.own.now) + @fraction }

pub fn pass(seconds: F64) {
  if @is_paused { return }
  @fraction += seconds * F64(calendar.ticks_per_second * @speed.times)
  while @fraction >= 1.0 {
    @forests.step()
    @fraction -= 1.0
  }
}

pub fn toggle_pause() {
  @is_paused = not @is_paused
  keep()
}

pub fn run_at(chosen: Speed) {
  (@speed, @is_paused) = (chosen, false)
  keep()
}

pub fn switch_forests() { @is_showing_alone = not @is_showing_alone }

pub fn use(tool: Tool, at: Vec2) {
  if @is_showing_alone { fail Refusal.left_alone }
  @forests.use(tool, at)
  keep_this_one()
}

pub fn call_rain() {
  if @is_showing_alone { fail Refusal.left_alone }
  @forests.call_rain()
  keep_this_one()
}

pub fn compare_from_now() {
  @forests.start_afresh()
  keep_this_one()
}

// A new forest starts at its first dusk, with no eggs laid.
pub fn start_over() {
  @forests = Comparison(Forest(Random.below(1_000_000_000)))
  @is_showing_alone = false
  @generation += 1
  keep_this_one()
}
