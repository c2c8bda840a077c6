// Dragonfly larvae, which lurk on the bottom and lunge now and then.
import graphics { Fragment }
import math { tau }
import shading { Rgba, Vec2, fract, random, rgb, smoothstep, vec2 }
import ../life/forest { Forest }
import ../life/nursery { Passing }
import ./glows { Glow }
import ./shapes { Pose, ellipse, limb, merge, mirrored }
import ./sky { Sky }

pub const blood = rgb(1.0, 0.07, 0.03)
const size: F32 = 5.2

pub fn poses(forest: Forest, time: F32) -> List<Pose> {
  var all = List<Pose>()
  for puddle in forest.puddles {
    for k in 0..puddle.larvae.size { all.push(pose(puddle.at, puddle.water_radius(), k, time)) }
  }

  all
}

// Each goes round its puddle in lunges, with a long wait after each one.
fn pose(center: Vec2, water_radius: F32, number: Int, time: F32) -> Pose {
  seed = center.x.to_int_clamped(0, 100_000) * 8 + number
  beat = time * 0.3 + random(seed)
  lunges = beat.floor() + smoothstep(0.0, 0.15, fract(beat))
  way = shading.direction(F32(number) * 2.4 + center.y + lunges * 0.8)
  distance = max(water_radius - size, 0.0) * (0.35 + random(seed + 500_000) * 0.35)
  Pose { at: center + way * distance, facing: way.perpendicular(), size }
}

pub fn color_at(larva: Pose, pixel: Fragment, sky: Sky) -> Rgba {
  at = mirrored(larva.local(pixel.position_2d()))
  belly = ellipse(at, vec2(-0.55, 0.0), vec2(0.95, 0.44))
  head = ellipse(at, vec2(0.85, 0.0), vec2(0.3, 0.4))
  body = merge(min(belly, head), limb(at, vec2(0.0, 0.0), vec2(0.8, 0.0), 0.3, 0.22), 0.12)
  var legs = limb(at, vec2(1.0, 0.25), vec2(1.45, 0.14), 0.09, 0.03)
  for k in 0..3 {
    (hip, sweep) = (vec2(0.5 - F32(k) * 0.22, 0.2), 0.35 - F32(k) * 0.42)
    knee = hip + vec2(sweep * 0.5, 0.55)
    legs = min(
      legs,
      min(
        limb(at, hip, knee, 0.07, 0.06),
        limb(at, knee, knee + vec2(sweep * 1.3, 0.25), 0.06, 0.03),
      ),
    )
  }

  bands = smoothstep(-0.6, 0.2, (at.x * 3.2 * tau).sin()) * smoothstep(0.0, -0.2, belly)
  eye = sky.cover(((at - vec2(0.9, 0.28)).length() - 0.16) * size)
  shell = rgb(0.1, 0.006, 0.004).mix(blood * 0.62, max(bands, smoothstep(0.0, -0.3, body) * 0.45))
  (shell * sky.light()).mix(rgb(1.0, 0.4, 0.1), eye).with_alpha(sky.cover(min(body, legs) * size))
}

// A red ripple spreads from a larva that has just eaten.
pub fn strike(forest: Forest, passing: Passing, ticks: F64, time: F32) -> Glow? {
  age = F32(ticks - F64(passing.at)) / 9.0
  puddle = forest.puddles[passing.brood.puddle]
  if passing.fate != :eaten or age > 1.0 or puddle.larvae.is_empty() { return none }

  larva = pose(puddle.at, puddle.water_radius(), passing.at % puddle.larvae.size, time)
  jaws = larva.at + larva.facing * (size * 1.3)
  Glow { at: jaws, radius: 1.0 + age * 8.0, color: blood * (1.0 - age), line: 1.3 }
}
