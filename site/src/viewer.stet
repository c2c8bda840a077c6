// Where the viewer is looking, and what they have in hand.
import shading { Vec2, vec2 }
import extra/gestures { Motion }
import widgets/toasts
import ./life/tool { Tool }
import ./scene/camera { Camera }
import ./scene/glows { Glow }
import ./scene/marks { Splash }
import ./world

pub var camera = Camera()

// With no tool in hand, the viewer is only watching.
pub var tool: Tool? = none

// The pixel that a mouse is over.
var hover: Vec2? = none
var splashes: List<Splash> = []

pub fn resize(window: Vec2) {
  if window != @camera.window { @camera.resize(window) }
}

pub fn move_view(motion: Motion) {
  @camera.drag(vec2(F32(motion.dx), F32(motion.dy)))
  @camera.zoom_at(vec2(F32(motion.x), F32(motion.y)), F32(motion.scale))
}

pub fn zoom_by(factor: F32) { @camera.zoom_at(@camera.window / 2.0, factor) }

pub fn pick_up(chosen: Tool?) { @tool = chosen }

pub fn hover_over(pixel: Vec2?) { @hover = pixel }

pub fn tap(pixel: Vec2) {
  at = @camera.place_under(pixel)
  in_hand = @tool else return
  world.use(in_hand, at) catch refusal { return toasts.show(refusal.message, duration: 2500ms) }
  @splashes.push(Splash { at })
}

pub fn pass(seconds: F64) {
  for edit splash in @splashes { splash.age += seconds }
  @splashes.retain(splash => splash.age < marks.splash_seconds)
}

pub fn marks_to_draw() -> List<Glow> {
  var all = @splashes.map(splash => splash.glow())
  if @hover is some(pixel)
      and marks.aim(world.forest, @tool, @camera.place_under(pixel)) is some(aim) {
    all.push(aim)
  }

  all
}
