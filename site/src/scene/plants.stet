// Ferns, and the mushrooms that glow at night. They grow in the gaps between the first puddles.
import graphics { Fragment }
import math { tau }
import shading { Quad, Rgb, Rgba, Vec2, black, fract, random, rgb, smoothstep }
import ../life/floor
import ../life/puddle { Puddle }
import ./glows { Glow }
import ./ground
import ./sky { Sky, shadow_way }

const fronds_per_fern = 8
const caps_per_clump = 5
const foxfire = rgb(0.15, 0.55, 1.0)

// Some random places, each with the room that there is around it.
fn gaps(puddles: [Puddle], seed: Int, tries: Size) -> List<(Vec2, F32)> {
  List.filled_by(tries, k => {
    at = ground.random_place(seed + k * 2)
    (at, floor.distance_to_puddles(puddles, at))
  })
}

// `span` reaches from its root to its tip, and `bend` is how far it curves to one side.
pub data Frond { root: Vec2, span: Vec2, bend: F32, color: Rgb }

pub fn ferns(puddles: [Puddle]) -> List<Frond> {
  var fronds = List<Frond>()
  for fern, (at, room) in gaps(puddles, 500_000, 420) {
    if room < 24.0 { continue }
    for k in 0..fronds_per_fern {
      seed = 600_000 + (fern * fronds_per_fern + k) * 4
      angle = F32(fern) + (F32(k) * 3.0 + random(seed) * 0.6) * tau / F32(fronds_per_fern)
      length = min(room + 10.0, 95.0) * (1.05 - F32(k) * 0.04 - random(seed + 1) * 0.15)
      fronds.push(Frond {
        root: at,
        span: shading.direction(angle) * length,
        bend: random(seed + 2) * 0.3 - 0.15,
        color: rgb(0.04, 0.17, 0.04)
          .mix(rgb(0.16, 0.36, 0.06), F32(k) * 0.08 + random(seed + 3) * 0.4),
      })
    }
  }

  fronds
}

pub fn Frond.quad(self, sky: Sky) -> Quad {
  sway = (sky.time * 0.9 + @root.x * 0.02 + @bend * 20.0).sin() * (0.025 + sky.rain * 0.04)
  half = @span.rotate(shading.direction(sway)) * 0.5
  Quad { center: @root + half, across: half, down: half.perpendicular() * 0.7 }
}

pub fn Frond.color_at(self, pixel: Fragment, sky: Sky) -> Rgba {
  (length, along) = (@span.length(), pixel.uv.x)
  across = ((pixel.uv.y - 0.5) * 0.7 - @bend * along * along).abs()
  width = 0.2 * smoothstep(0.02, 0.3, along) * max(1.0 - along, 0.0).pow(0.75)

  // The leaflets slant toward the tip, and each tapers to a point.
  off_leaflet = (fract((along - across * 0.45) * 15.0) - 0.5).abs() * 2.0
  leaflet =
    max(across - width, (off_leaflet - 0.9 + (across / max(width, 0.001)).powi(2) * 0.8) / 30.0)
  cover = sky.cover(min(leaflet, across - 0.007 * (1.0 - along)) * length)
  shadow = smoothstep(0.07, -0.06, across - width) * 0.5 * smoothstep(1.0, 0.8, along)

  alpha = max(cover, shadow)
  color = @color * (0.5 + along * 0.9) * (1.15 - off_leaflet * 0.4)
  black.mix(sky.tone(color).mix(color, 0.3), cover / max(alpha, 0.001)).with_alpha(alpha)
}

pub data Mushroom { at: Vec2, radius: F32 }

pub fn mushrooms(puddles: [Puddle]) -> List<Mushroom> {
  var caps = List<Mushroom>()
  for clump, (at, room) in gaps(puddles, 700_000, 260) {
    if not (10.0 < room < 24.0) { continue }
    for k in 0..caps_per_clump {
      offset = shading.direction(F32(k) * 2.4 + at.x) * (F32(k).sqrt() * 5.2)
      caps.push(Mushroom { at: at + offset, radius: 3.6 - F32(k) * 0.35 - random(clump + k) * 0.8 })
    }
  }

  caps
}

pub fn Mushroom.color_at(self, pixel: Fragment, sky: Sky) -> Rgba {
  offset = (pixel.position_2d() - @at) / @radius
  gills = (offset.y.atan2(offset.x + 0.001) * 14.0).cos() * offset.length() * 0.1
  dome = 0.75 - offset.dot(shadow_way) * 0.25 + gills
  color = (foxfire * 0.5).mix(rgb(0.6, 0.5, 0.33), sky.day) * dome
  color.with_alpha(sky.cover((offset.length() - 1.0) * @radius))
}

pub fn Mushroom.glow(self, sky: Sky) -> Glow {
  pulse = 0.8 + (sky.time * 0.7 + @at.x * 0.02).sin() * 0.2
  Glow { at: @at, radius: @radius * 8.0, color: foxfire * (0.05 * pulse * (1.0 - sky.day)) }
}
