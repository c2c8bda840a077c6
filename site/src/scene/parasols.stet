// The great split leaves that the viewer leans over puddles to shade them.
import graphics { Fragment }
import shading { Rgba, Vec2, black, fract, rgb, smoothstep, vec2 }
import ../life/puddle { Puddle }
import ./shapes { Pose, limb, mirrored }
import ./sky { Sky, shadow_way }

// It leans in from the sunny side, so that its shadow falls on the water and leaves that in view.
pub fn pose_over(puddle: Puddle, time: F32) -> Pose {
  lean = (fract(puddle.at.x * 0.7) - 0.5) * 1.2 + (time * 0.8 + puddle.at.y).sin() * 0.04
  facing = shadow_way.rotate(shading.direction(lean))
  Pose { at: puddle.at - facing * (puddle.radius * 0.95), facing, size: puddle.radius * 0.62 + 9.0 }
}

pub fn color_at(leaf: Pose, pixel: Fragment, sky: Sky) -> Rgba {
  place = pixel.position_2d()
  at = leaf.local(place)
  stalk = limb(at, vec2(-0.55, 0.0), vec2(-1.45, 0.12), 0.04, 0.06)
  cover = sky.cover(min(blade_distance(mirrored(at)), stalk) * leaf.size)

  rib = smoothstep(0.045, 0.015, at.y.abs())
  veins = smoothstep(0.93, 1.0, -fan(mirrored(at)))
  gloss = smoothstep(0.9, 0.0, (at - vec2(-0.1, -0.35)).length())
  color = rgb(0.03, 0.22, 0.05)
    .mix(rgb(0.16, 0.5, 0.1), gloss)
    .mix(rgb(0.4, 0.65, 0.2), max(rib, veins * 0.6))

  cast = (leaf.local(place - shadow_way * (leaf.size * 0.75)) * vec2(0.85, 0.85)).length()
  alpha = max(cover, smoothstep(1.15, 0.7, cast) * (0.35 + sky.day * 0.25))
  black.mix(color * sky.light(), cover / max(alpha, 0.001)).with_alpha(alpha)
}

// A heart, with slits cut in from its edge between the veins.
fn blade_distance(at: Vec2) -> F32 {
  heart = limb(at, vec2(-0.3, 0.34), vec2(1.0, 0.0), 0.56, 0.06)
    - smoothstep(0.8, 0.0, (at.x - 0.25).abs()) * 0.12
  slit = (fan(at) - 0.9) * 0.3 * smoothstep(0.2, 0.45, at.y) - smoothstep(0.4, 0.2, at.y) * 0.1
  max(heart, slit)
}

// This is -1.0 along each vein, and 1.0 halfway between two.
fn fan(at: Vec2) -> F32 { ((at.x - at.y * (0.55 + at.x * 0.7)) * 17.0).cos() }
