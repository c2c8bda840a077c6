// Mothers, and the froglets that climb out of the puddles.
import graphics { Fragment }
import math { pi }
import shading {
  Quad, Rgb, Rgba, Vec2, black, fract, mix, noise, random, rgb, saturate, smoothstep, vec2, white,
}
import ../life/forest { Forest }
import ../life/frog { Frog, hop_ticks }
import ../life/nursery { Passing, passing_ticks }
import ./colors { color_of }
import ./glows { Glow }
import ./shapes { Pose, ellipse, limb, merge, mirrored }
import ./sky { Sky, shadow_way }

const mother_size: F32 = 12.5
const froglet_size: F32 = 4.2

// `leap` is how high it is in its hop, and `kick` is how far its hind legs are stretched. Both run
// from 0.0 to 1.0.
pub data Figure { pose: Pose, color: Rgb, leap: F32, kick: F32, opacity: F32, markings: F32 }

pub fn mothers(forest: Forest, ticks: F64) -> List<Figure> {
  forest.frogs
    .filter(frog => frog.is_out())
    .map(frog => mother_figure(frog, color_of(forest.family_of(frog.id)), ticks))
}

fn mother_figure(frog: Frog, color: Rgb, ticks: F64) -> Figure {
  progress = frog.progress(ticks)
  hops = F32((frog.ends - frog.began) / hop_ticks)
  var (covered, leap) = hopping(progress, hops)
  var at = frog.from.mix(frog.to, covered), kick = leap, facing = frog.facing
  match frog.errand {
    // She dips her chin in the water twice.
    :tasting(_) => {
      (leap, kick) = (0.0, 0.0)
      at += facing * ((progress * 2.0 * pi).sin().powi(2) * 4.0)
    }
    // She turns her back to the water, and beats the foam with her hind legs.
    :whipping(_, _) => {
      (leap, kick) = (0.0, 0.3 + (progress * 60.0).sin() * 0.3)
      facing = facing.rotate(shading.direction(smoothstep(0.0, 0.12, progress) * pi))
      at -= frog.facing * (smoothstep(0.0, 0.12, progress) * 5.0)
    }
    else => {}
  }

  emerged = smoothstep(0.0, F32(hop_ticks), F32(ticks - F64(frog.wakes)))
  Figure {
    pose: Pose { at, facing, size: mother_size * (1.0 + leap * 0.18) },
    color,
    leap,
    kick,
    opacity: if frog.errand == :leaving { smoothstep(1.0, 0.5, progress) } else { emerged },
    markings: F32(frog.id % 100),
  }
}

// The share of a journey that's covered, and the height of the hop. Each hop ends with a rest.
fn hopping(progress: F32, hops: F32) -> (F32, F32) {
  flight = saturate(fract(progress * hops) / 0.65)
  (((progress * hops).floor() + smoothstep(0.0, 1.0, flight)) / hops, (flight * pi).sin())
}

pub fn froglets(forest: Forest, ticks: F64) -> List<Figure> {
  var figures = List<Figure>()
  for passing in forest.nursery.passings {
    if passing.fate != :grown or not forest.has_puddle(passing.brood.puddle) { continue }
    for k in 0..passing.count { figures.push(froglet_figure(forest, passing, k, ticks)) }
  }

  figures
}

fn froglet_figure(forest: Forest, passing: Passing, number: Int, ticks: F64) -> Figure {
  seed = passing.at * 97 + passing.brood.puddle * 31 + number * 3
  puddle = forest.puddles[passing.brood.puddle]
  facing = shading.direction(random(seed) * 2.0 * pi)
  age = F32(ticks - F64(passing.at)) / F32(passing_ticks)
  progress = saturate((age - random(seed + 1) * 0.35) / 0.65)
  (covered, leap) = hopping(progress, 6.0)
  distance = puddle.water_radius() * 0.8 + covered * (30.0 + random(seed + 2) * 25.0)
  Figure {
    pose: Pose {
      at: puddle.at + facing * distance,
      facing,
      size: froglet_size * (1.0 + leap * 0.25),
    },
    color: color_of(passing.family),
    leap,
    kick: leap,
    opacity: smoothstep(0.0, 0.05, progress) * smoothstep(1.0, 0.75, progress),
    markings: F32(number),
  }
}

// A mother is small, so she carries a little of her color around with her.
pub fn Figure.halo(self) -> Glow {
  Glow { at: @pose.at, radius: 40.0, color: @color * (@opacity * 0.16) }
}

pub fn Figure.quad(self) -> Quad { @pose.quad(2.5, 1.9) }

pub fn Figure.color_at(self, pixel: Fragment, sky: Sky) -> Rgba {
  place = pixel.position_2d()
  at = @pose.local(place)
  (body, legs) = (body_distance(mirrored(at)), @leg_distance(mirrored(at)))
  eye = (mirrored(at) - vec2(0.6, 0.31)).length()
  outside = min(min(body, legs), eye - 0.19) * @pose.size
  cover = sky.cover(outside)

  var color = @color * 0.62 * (0.6 + smoothstep(0.0, -0.12, legs) * 0.4)
  color *= 1.0 - smoothstep(0.1, 0.0, body) * 0.6
  color = color.mix(@skin(at, body), sky.cover(body * @pose.size))
  color = color.mix(rgb(1.0, 0.85, 0.45), sky.cover((eye - 0.18) * @pose.size))
  color = color.mix(
    black,
    sky.cover(ellipse(mirrored(at), vec2(0.62, 0.34), vec2(0.135, 0.1)) * @pose.size),
  )

  cast = @pose.local(place - shadow_way * (@pose.size * (0.15 + @leap * 0.6)))
  shadow = max(
    smoothstep(0.45, -0.2, body_distance(mirrored(cast))),
    smoothstep(@pose.size * 0.2, 0.0, outside),
  ) * 0.7
  alpha = mix(shadow, 1.0, cover)
  (color * sky.light() * (cover / max(alpha, 0.001))).with_alpha(alpha * @opacity)
}

// Her back is round and mottled, with a pale stripe down it.
fn Figure.skin(self, at: Vec2, body: F32) -> Rgb {
  roundness = 0.55 + smoothstep(0.0, -0.3, body) * 0.6
  spots = smoothstep(0.58, 0.68, noise(mirrored(at) * 5.0 + @markings * 7.0))
  stripe = smoothstep(0.07, 0.02, at.y.abs()) * smoothstep(0.85, 0.5, at.x.abs())
  (@color * (1.0 - spots * 0.55)).mix(white, stripe * 0.45) * roundness
}

fn body_distance(at: Vec2) -> F32 {
  merge(
    ellipse(at, vec2(-0.15, 0.0), vec2(0.7, 0.5)),
    ellipse(at, vec2(0.55, 0.0), vec2(0.44, 0.37)),
    0.15,
  )
}

fn Figure.leg_distance(self, at: Vec2) -> F32 {
  knee = vec2(-0.12, 0.8).mix(vec2(-1.1, 0.55), @kick)
  ankle = vec2(-0.88, 0.56).mix(vec2(-1.65, 0.26), @kick)
  toe = vec2(-0.55, 1.05).mix(vec2(-2.15, 0.45), @kick)
  elbow = vec2(0.2, 0.68).mix(vec2(0.05, 0.6), @leap)
  hand = vec2(0.62, 0.74).mix(vec2(0.35, 0.8), @leap)
  hind = min(limb(at, vec2(-0.6, 0.22), knee, 0.22, 0.14), limb(at, knee, ankle, 0.14, 0.08))
  foot = limb(at, ankle, toe, 0.06, 0.11)
  arm = min(limb(at, vec2(0.3, 0.3), elbow, 0.1, 0.08), limb(at, elbow, hand, 0.06, 0.09))
  min(min(hind, foot), arm)
}
