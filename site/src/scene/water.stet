// Puddles, with their muddy banks and the sky in them.
import graphics { Fragment }
import shading { Quad, Rgb, Rgba, Vec2, fract, noise, random, rgb, smoothstep, vec2, white }
import ../life/puddle { Puddle, greatest_depth }
import ./sky { Sky, shadow_way }

// `depth` is how much water there is, from 0.0 to 1.0.
pub data Pool { at: Vec2, radius: F32, water_radius: F32, depth: F32 }

pub fn Pool.of(puddle: Puddle) -> Pool {
  Pool {
    at: puddle.at,
    radius: puddle.radius,
    water_radius: puddle.water_radius(),
    depth: F32(puddle.water) / F32(greatest_depth),
  }
}

// How far the shore of the puddle at `center` is stretched, in the direction of `offset`. Each
// puddle's place gives it its own lobes.
pub fn stretch(center: Vec2, offset: Vec2) -> F32 {
  angle = offset.y.atan2(offset.x + 0.0001)
  (a, b) = (fract(center.x * 0.37) * 6.3, fract(center.y * 0.37) * 6.3)
  1.0
    + (angle * 2.0 + a).sin() * 0.115
    + (angle * 3.0 + b).sin() * 0.06
    + (angle * 5.0 + a - b).sin() * 0.04
}

pub fn Pool.quad(self) -> Quad { Quad.square(@at, (@radius + 9.0) * 1.2) }

pub fn Pool.color_at(self, pixel: Fragment, sky: Sky) -> Rgba? {
  at = pixel.position_2d()
  smooth_distance = (at - @at).length() / stretch(@at, at - @at)
  if smooth_distance > @radius + 9.0 { return none }

  distance = smooth_distance + noise(at * 0.17) * 2.4 - 1.2
  mud = @mud(at, distance) * sky.light_on_ground(at).mix(sky.light(), 0.28)
  wetness = sky.cover(distance - @water_radius) * smoothstep(0.0, 2.0, @water_radius)
  color = if wetness > 0.0 { mud.mix(@water(at, distance, sky), wetness) } else { mud }
  color.with_alpha(smoothstep(@radius + 7.5, @radius - 0.5, distance))
}

// Mud is dark near the water, and pale and cracked where the water left it long ago.
fn Pool.mud(self, at: Vec2, distance: F32) -> Rgb {
  dryness = if @water_radius > 0.0 { smoothstep(1.0, 9.0, distance - @water_radius) } else { 1.0 }
  in_bed = smoothstep(@radius + 1.5, @radius - 2.0, distance)
  warped = at + shading.direction(noise(at * 0.2) * 6.0) * 1.2
  cracks = smoothstep(
    0.0,
    0.06,
    min((noise(warped * 0.11) - 0.5).abs(), (noise(warped.rotate(vec2(0.08, 0.09))) - 0.5).abs()),
  )
  clay = rgb(0.3, 0.2, 0.115) * (0.4 + 0.6 * cracks)
  rgb(0.035, 0.022, 0.014).mix(clay, (0.15 + dryness * 0.85) * in_bed)
}

fn Pool.water(self, at: Vec2, distance: F32, sky: Sky) -> Rgb {
  from_shore = @water_radius - distance
  ripple = raindrop_ripple(at, sky)
  breeze = shading.direction(noise(at * 0.09 + sky.time * 0.45) * 9.0)

  // Shallow water shows the tea color of its bed, and deep water is bluer.
  depth = smoothstep(0.0, 0.5, @depth) * smoothstep(-2.0, @water_radius * 0.7, from_shore)
  bed = rgb(0.16, 0.15, 0.05) * (0.5 + noise(at * 0.22 + breeze * 0.2)) * (sky.ambient + sky.beams)
  body = bed.mix(reflection(at + breeze * 1.1 + ripple * 5.0, sky), 0.4 + depth * 0.6)

  // The bank shades the near side, and the far edge of the water catches the light.
  facing = (at - @at).normalize_or_zero().dot(shadow_way)
  shade = 1.0 - smoothstep(6.0, 0.0, from_shore) * smoothstep(0.5, -0.7, facing) * 0.7
  glint = smoothstep(0.9 + sky.pixel, 0.2, from_shore) * smoothstep(-0.2, 1.0, facing)
  body * shade + sky.shine.mix(white, 0.2) * (glint * 0.75 + max(ripple, 0.0) * 0.5)
}

// The treetops, and the sky between them. They're far away, so they slide across the water as the
// view moves, and the sky is brightest around the sun or the moon.
fn reflection(at: Vec2, sky: Sky) -> Rgb {
  middle = sky.view.top_left + sky.view.size * 0.5
  above = at - middle * 0.3
  boughs = noise(above * 0.017) * 0.62
    + noise(above.rotate(vec2(0.05, 0.04))) * 0.26
    + noise(above.rotate(vec2(0.09, 0.2))) * 0.12
  open = smoothstep(0.34, 0.56, boughs)
  glare = shading.exp(-((at - middle) / sky.view.size.y + vec2(0.12, 0.1)).length_squared() * 3.0)
  clear = (sky.color * 0.85).mix(sky.shine, glare * 0.85 + smoothstep(0.55, 0.75, boughs) * 0.15)
    + stars(above, sky)
  (sky.color * rgb(0.42, 0.56, 0.56)).mix(clear, open)
}

// A number from 0.0 to 1.0 for each square of a grid.
pub fn cell_random(cell: Vec2, salt: F32) -> F32 {
  random(
    (cell.x * 73.0 + cell.y * 1931.0 + salt * 7919.0).to_int_clamped(-1_000_000_000, 1_000_000_000)
  )
}

// The height of the wave from a drop. In a shower drops fall everywhere, and otherwise a few drip
// from the trees.
fn raindrop_ripple(at: Vec2, sky: Sky) -> F32 {
  cell = (at / 24.0).map(shading.floor)
  cycle = sky.time * 0.9 + cell_random(cell, 0.0)
  (drop, age) = (cycle.floor(), fract(cycle))
  if cell_random(cell, drop + 1.0) > 0.03 + sky.rain { return 0.0 }

  center =
    (cell + 0.35 + vec2(cell_random(cell, drop + 2.0), cell_random(cell, drop + 3.0)) * 0.3) * 24.0
  behind_front = (at - center).length() - age * 7.5
  (behind_front * 2.2).cos() * smoothstep(1.2, 0.0, behind_front)
    * smoothstep(-5.0, 0.0, behind_front) * (1.0 - age)
}

fn stars(at: Vec2, sky: Sky) -> F32 {
  cell = (at / 13.0).map(shading.floor)
  (luck, x, y) = (cell_random(cell, 0.0), cell_random(cell, 1.0), cell_random(cell, 2.0))
  distance = (at - (cell + 0.15 + vec2(x, y) * 0.7) * 13.0).length()
  twinkle = 0.6 + 0.4 * (sky.time * 2.0 + x * 40.0).sin()
  smoothstep(0.3 + sky.pixel * 0.6, 0.0, distance) * luck.powi(4) * twinkle * (1.0 - sky.day)
    * (1.0 - sky.rain)
}
