// Where the viewer is looking, and what they have in hand.
import shading { Vec2, vec2 }
import extra/gestures { Motion }
import widgets/toasts
import ./life/tool { Refusal, Tool }
import ./scene/camera { Camera }
import ./scene/glows { Glow }
import ./scene/overlay { Splash }
import ./watching { Subject }
import ./world

const close_zoom: F32 = 2.4

pub var camera = Camera()

// With no tool in hand, the viewer is only watching.
pub var tool: Tool? = none

pub var subject: Subject? = none

// Until the viewer chooses a subject, the page goes from one mother to the next by itself.
var is_touring = true

// Whether the camera goes where the subject does, and how closely.
pub var is_following = false
var following_zoom = close_zoom

// The pixel that a mouse is over.
var hover: Vec2? = none
var splashes: List<Splash> = []

pub fn resize(window: Vec2) {
  if window != @camera.window { @camera.resize(window) }
}

pub fn move_view(motion: Motion) {
  @camera.drag(vec2(F32(motion.dx), F32(motion.dy)))
  @camera.zoom_at(vec2(F32(motion.x), F32(motion.y)), F32(motion.scale))
  @following_zoom = @camera.zoom
  if motion.dx != 0.0 or motion.dy != 0.0 { @is_following = false }
}

pub fn zoom_by(factor: F32) {
  @camera.zoom_at(@camera.middle(), factor)
  @following_zoom = @camera.zoom
}

pub fn pick_up(chosen: Tool?) { @tool = chosen }

pub fn hover_over(pixel: Vec2?) { @hover = pixel }

pub fn tap(pixel: Vec2) {
  at = @camera.place_under(pixel)
  if @tool is some(in_hand) {
    world.use(in_hand, at) catch refusal { return explain(refusal) }
    @splashes.push(Splash { at })
    close_card_if_filled()
  } else {
    watch(watching.under(world.forest, at, world.ticks()))
    if @subject is some(:mother(_)) { toggle_following() }
  }
}

pub fn call_rain() {
  world.call_rain() catch refusal { explain(refusal) }
}

fn explain(refusal: Refusal) { toasts.show(refusal.message, duration: 2500ms) }

// Closing a mother's card ends the tour too, or else another would open at once.
pub fn switch_forests() {
  world.switch_forests()
  if @subject is some(watched) and not watched.is_shared(world.forests) { watch(none) }
}

// If it's the forest left alone that's shown, this takes away the puddles that were filled in.
pub fn compare_from_now() {
  world.compare_from_now()
  close_card_if_filled()
}

fn close_card_if_filled() {
  if @subject is some(:puddle(id)) and not world.forest.has_puddle(id) { watch(none) }
}

pub fn watch(chosen: Subject?) {
  (@subject, @is_touring, @is_following) = (chosen, false, false)
}

pub fn start_over() {
  world.start_over()
  (@subject, @is_touring, @is_following) = (none, true, false)
}

pub fn toggle_following() {
  @is_following = not @is_following
  @following_zoom = max(@camera.zoom, close_zoom)
}

pub fn pass(seconds: F64) {
  for edit splash in @splashes { splash.age += seconds }
  @splashes.retain(splash => splash.age < overlay.splash_seconds)

  if @subject is some(watched) and not watched.exists(world.forest) {
    (@subject, @is_touring) = (none, true)
  }

  if @is_touring { move_on_if_done() }
  if @is_following
      and @subject is some(watched)
      and watched.place(world.forest, world.ticks()) is some(place) {
    @camera.glide(place, @following_zoom, F32(1.0 - (seconds * -2.5).exp()))
  }
}

fn move_on_if_done() {
  if @subject is some(:mother(id)) and world.forest.frog_abroad(id) is not none { return }
  if watching.newcomer(world.forest, @camera.center) is some(id) { @subject = :mother(id) }
}

pub fn overlay_glows() -> List<Glow> {
  var all = @splashes.map(splash => splash.glow())
  if @subject is some(watched) { all += overlay.around(watched, world.forest, world.ticks()) }

  // A tool would do nothing in the forest left alone, so it outlines nothing there.
  if @hover is some(pixel)
      and not (world.is_showing_alone and @tool is not none)
      and overlay.aim(world.forest, @tool, @camera.place_under(pixel), world.ticks()) is some(aim) {
    all.push(aim)
  }

  all
}
