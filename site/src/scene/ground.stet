// The soil, the moss and the dead leaves that lie on them.
import graphics { Fragment }
import math { tau }
import shading { Quad, Rgb, Rgba, Vec2, black, noise, random, rgb, smoothstep, vec2 }
import ../life/floor
import ./camera
import ./sky { Sky, shadow_way }

const leaf_count = 13_000

const leaf_colors: [Rgb; 6] = [
  rgb(0.2, 0.095, 0.035),
  rgb(0.27, 0.15, 0.05),
  rgb(0.14, 0.07, 0.035),
  rgb(0.25, 0.09, 0.035),
  rgb(0.17, 0.15, 0.045),
  rgb(0.36, 0.24, 0.07),
]

// From 0.0 on bare soil to 1.0 on a cushion of moss.
pub fn moss_at(at: Vec2) -> F32 {
  smoothstep(
    0.47,
    0.6,
    noise(at * 0.0036 + 11.0) * 0.7 + noise(at.rotate(vec2(0.013, 0.009))) * 0.3,
  )
}

pub fn soil_color(at: Vec2) -> Rgb {
  (clumps, grain) = (noise(at.rotate(vec2(0.07, 0.05))), noise(at.rotate(vec2(0.3, 0.55))))
  soil = rgb(0.06, 0.035, 0.02) * (0.7 + grain * 0.6)
  moss = rgb(0.035, 0.1, 0.022).mix(rgb(0.14, 0.25, 0.04), clumps * 0.55 + grain * grain * 0.55)
  soil.mix(moss, smoothstep(0.25, 0.6, moss_at(at) + (clumps - 0.5) * 0.4))
}

// Anywhere that the camera can see. Each seed uses up two of `random`'s.
pub fn random_place(seed: Int) -> Vec2 {
  vec2(random(seed), random(seed + 1)) * (floor.size + camera.margin * 2.0) - camera.margin
}

// `span` reaches from its middle to its tip, and `girth` is its width over its length.
pub data Leaf { at: Vec2, span: Vec2, girth: F32, color: Rgb }

// Few leaves lie on the moss. Those that fell first are underneath, and are darker.
pub fn litter() -> List<Leaf> {
  var leaves = List<Leaf>()
  for k in 0..leaf_count {
    seed = k * 8
    at = random_place(seed)
    if random(seed + 2) < moss_at(at) * 0.96 { continue }
    freshness = 0.4 + 0.6 * F32(k) / F32(leaf_count)
    leaves.push(Leaf {
      at,
      span: shading.direction(random(seed + 3) * tau) * (12.0 + random(seed + 4).powi(2) * 17.0),
      girth: 0.3 + random(seed + 5) * 0.22,
      color: leaf_colors[(random(seed + 6).powi(2) * 6.0).to_int_clamped(0, 5)] * freshness,
    })
  }

  leaves
}

// The quad leaves room for the leaf's shadow.
pub fn Leaf.quad(self) -> Quad {
  Quad { center: @at, across: @span * 1.2, down: @span.perpendicular() * (@girth + 0.25) }
}

pub fn Leaf.color_at(self, pixel: Fragment, sky: Sky) -> Rgba {
  length = @span.length()
  offset = pixel.position_2d() - @at
  (along, across) = (offset.dot(@span) / length.powi(2), @span.cross(offset) / length.powi(2))
  bent = across + (along * along - 0.4) * (@girth - 0.41) * 1.2
  outside = (bent.abs() - @girth * (1.0 - along * along) * (1.0 - along * 0.3)) * length

  // A leaf is folded along its rib, so that one half faces the light.
  lit_side = shading.sign(bent) * @span.cross(shadow_way) / length
  rib = smoothstep(0.5 + sky.pixel * 0.5, 0.0, bent.abs() * length)
  veins = smoothstep(0.75, 1.0, ((along - bent.abs() * 1.1) * 24.0).cos())
    * smoothstep(1.6, 0.4, sky.pixel)
  color = @color * (1.0 + lit_side * 0.17 + rib * 0.4 + veins * 0.17 + along * 0.12)

  cover = sky.cover(outside)
  black.mix(sky.tone(color), cover).with_alpha(max(cover, smoothstep(3.0, -1.0, outside) * 0.45))
}

// The ground darkens toward the corners of the window, and the things that live on it don't.
pub fn vignette(uv: Vec2) -> Rgb {
  shading.white.mix(rgb(0.4, 0.48, 0.55), smoothstep(0.35, 0.8, (uv - 0.5).length()))
}
