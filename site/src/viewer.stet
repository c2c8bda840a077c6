// Where the viewer is looking.
import shading { Vec2, vec2 }
import extra/gestures { Motion }
import ./scene/camera { Camera }

pub var camera = Camera()

pub fn resize(window: Vec2) {
  if window != @camera.window { @camera.resize(window) }
}

pub fn move_view(motion: Motion) {
  @camera.drag(vec2(F32(motion.dx), F32(motion.dy)))
  @camera.zoom_at(vec2(F32(motion.x), F32(motion.y)), F32(motion.scale))
}

pub fn zoom_by(factor: F32) { @camera.zoom_at(@camera.window / 2.0, factor) }
