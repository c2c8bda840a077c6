// What's above the floor: fireflies and rain.
import graphics { Fragment }
import shading { Quad, Rgba, Vec2, fract, noise, random, rgb, smoothstep, vec2 }
import ./glows { Glow }
import ./ground
import ./sky { Sky }

const firefly_count = 130
const raindrop_count = 700

// Fireflies have no state, since the time alone says where each is. They shelter from the rain.
pub fn fireflies(sky: Sky) -> List<Glow> {
  var lights = List<Glow>()
  for k in 0..firefly_count {
    blink = smoothstep(0.3, 0.95, (sky.time * (0.7 + random(k) * 0.5) + F32(k)).sin())
    color = rgb(0.75, 1.0, 0.25) * (blink * (1.0 - sky.day) * (1.0 - sky.rain))
    if color.g == 0.0 { continue }
    wander =
      vec2(noise(vec2(F32(k), sky.time * 0.12)), noise(vec2(sky.time * 0.12, F32(k)))) * 220.0
    at = ground.random_place(900_000 + k * 2) + wander
    lights.push(Glow { at, radius: 17.0, color: color * 0.16 })
    lights.push(Glow { at, radius: 3.6, color: color * 2.0 })
  }

  lights
}

// A drop is seen from above, so it streaks in toward the middle of the view as it falls.
pub data Raindrop { head: Vec2, tail: Vec2, brightness: F32 }

pub fn rain(sky: Sky) -> List<Raindrop> {
  vanishing_point = sky.view.top_left + sky.view.size * vec2(0.56, 0.9)
  List.filled_by((sky.rain * F32(raindrop_count)).to_int_clamped(0, raindrop_count), k => {
    cycle = sky.time * 1.9 + random(k)
    seed = cycle.to_int_clamped(0, 1_000_000) * 2 * raindrop_count + k * 2
    lands = sky.view.top_left + sky.view.size * vec2(random(seed), random(seed + 1))
    (height, outward) =
      (1.0 - fract(cycle), lands - vanishing_point - vec2(0.0, sky.view.size.y * 0.3))
    Raindrop {
      head: lands + outward * (height * 0.16),
      tail: lands + outward * (height * 0.19 + 0.012),
      brightness: smoothstep(1.0, 0.6, height),
    }
  })
}

pub fn Raindrop.quad(self, sky: Sky) -> Quad {
  Quad.stroke(@tail, @head, sky.view.size.y / 800.0 + sky.pixel * 0.3)
}

pub fn Raindrop.color_at(self, pixel: Fragment) -> Rgba {
  rgb(0.6, 0.75, 0.9)
    .with_alpha(@brightness * pixel.uv.x * smoothstep(0.5, 0.0, (pixel.uv.y - 0.5).abs()) * 0.4)
}
