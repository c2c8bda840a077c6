// Grown dragonflies, as red as their larvae.
import graphics { Fragment }
import shading { Rgba, Vec2, black, rgb, smoothstep, vec2 }
import ../life/dragonfly { Dragonfly }
import ./larvae { blood }
import ./shapes { Pose, ellipse, limb, mirrored }
import ./sky { Sky, shadow_way }

const size: F32 = 15.0

// It darts off, slows down over its puddle, and bobs there.
pub fn pose_of(fly: Dragonfly, ticks: F64) -> Pose {
  progress = smoothstep(0.0, F32(max(fly.arrives - fly.began, 1)), F32(ticks - F64(fly.began)))
  bob = vec2(F32((ticks * 0.7).sin()), F32((ticks * 0.5).sin())) * 2.0
  facing = (fly.to - fly.from).normalize() else vec2(1.0, 0.0)
  Pose { at: fly.from.mix(fly.to, progress) + bob, facing, size }
}

pub fn color_at(fly: Pose, pixel: Fragment, sky: Sky) -> Rgba {
  at = mirrored(fly.local(pixel.position_2d()))
  body = sky.cover(body_distance(at) * size)
  wing_edge = wing_distance(at, sky.time)
  wings = sky.cover(wing_edge * size) * (0.3 + smoothstep(-0.06, 0.0, wing_edge) * 0.4)
  cast = mirrored(fly.local(pixel.position_2d() - shadow_way * 13.0))
  shadow =
    smoothstep(0.2, -0.1, min(body_distance(cast), wing_distance(cast, sky.time) + 0.08)) * 0.4

  segments = if at.x < -0.2 { 0.8 + (at.x * 34.0).sin() * 0.2 } else { 1.0 }
  color = rgb(0.85, 0.92, 1.0).mix(blood * segments, body)
  own = max(body, wings)
  alpha = max(own, shadow)
  black.mix(color * sky.light(), own / max(alpha, 0.001)).with_alpha(alpha)
}

fn body_distance(at: Vec2) -> F32 {
  tail = limb(at, vec2(0.0, 0.0), vec2(-1.45, 0.0), 0.11, 0.05)
  chest = ellipse(at, vec2(0.08, 0.0), vec2(0.3, 0.17))
  min(min(tail, chest), (at - vec2(0.45, 0.07)).length() - 0.12)
}

// The front and back wings beat out of step.
fn wing_distance(at: Vec2, time: F32) -> F32 {
  beat = (time * 47.0).sin() * 0.1
  front = (at - vec2(0.18, 0.0)).rotate(shading.direction(0.18 + beat))
  back = at.rotate(shading.direction(-0.24 - beat))
  min(
    ellipse(front, vec2(0.0, 0.68), vec2(0.15, 0.64)),
    ellipse(back, vec2(0.0, 0.62), vec2(0.18, 0.58)),
  )
}
