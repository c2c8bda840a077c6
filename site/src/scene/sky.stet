// The light and the weather at one moment. Every shader colors by the same Sky, which makes the
// parts look like one place.
import shading { Camera2d, Rgb, Vec2, noise, rgb, smoothstep, vec2 }
import ../life/calendar
import ../life/weather { Weather }

// The way that the sun and the moon shine across the floor, and so the way that shadows fall.
pub const shadow_way = vec2(0.6, 0.8)

// `time` is in seconds, and only drives the small motions. `pixel` is the size of a pixel in the
// floor's units. `day` and `rain` run from 0.0 to 1.0. The puddles reflect
// `color`, and `shine` where they face the sun or the moon.
pub data Sky {
  time: F32,
  view: Camera2d,
  pixel: F32,
  day: F32,
  rain: F32,
  ambient: Rgb,
  beams: Rgb,
  color: Rgb,
  shine: Rgb,
}

// `ticks` is the forest's time, with the fraction of a tick that has passed.
pub fn Sky.new(ticks: F64, weather: Weather, view: Camera2d, pixel: F32) -> Sky {
  // Hours are counted from the middle of the day, so that dawn and dusk are alike.
  noon = F64(calendar.night + calendar.day) / 2.0
  from_noon =
    (ticks - noon + F64(calendar.day / 2)).floor_mod(F64(calendar.day)) - F64(calendar.day / 2)
  hours = F32(from_noon.abs()) / F32(calendar.hour)
  day = smoothstep(6.0, 3.8, hours)
  glow = smoothstep(1.7, 0.2, (hours - 4.7).abs())
  rain = smoothstep(0.0, 12.0, F32(ticks - F64(weather.began)))
    * smoothstep(15.0, -5.0, F32(ticks - F64(weather.ends)))

  ambient =
    rgb(0.09, 0.27, 0.5).mix(rgb(0.42, 0.5, 0.46), day).mix(rgb(0.2, 0.2, 0.42), glow * 0.75)
  beams = rgb(0.12, 0.33, 0.5).mix(rgb(0.58, 0.48, 0.3), day).mix(rgb(0.5, 0.22, 0.08), glow * 0.8)
  color =
    rgb(0.06, 0.23, 0.46).mix(rgb(0.15, 0.46, 0.62), day).mix(rgb(0.2, 0.16, 0.48), glow * 0.85)
  shine = rgb(0.2, 0.5, 0.78).mix(rgb(0.36, 0.68, 0.8), day).mix(rgb(1.2, 0.56, 0.1), glow)
  Sky {
    time: F32((ticks / F64(calendar.ticks_per_second)).floor_mod(3600.0)),
    view,
    pixel,
    day,
    rain,
    ambient: ambient * (1.0 - rain * 0.15),
    beams: beams * (1.0 - rain * 0.85),
    color: color.mix(rgb(0.13, 0.25, 0.38), rain * 0.6),
    shine: shine.mix(rgb(0.22, 0.36, 0.5), rain * 0.7),
  }
}

// How much of a pixel is inside a shape, given how far outside its edge the pixel's center is.
pub fn Sky.cover(self, distance: F32) -> F32 { smoothstep(@pixel * 0.7, @pixel * -0.7, distance) }

// From 0.0 under the leaves of the canopy to 1.0 in its gaps, which sway.
pub fn Sky.opening(self, at: Vec2) -> F32 {
  sway = vec2((@time * 0.5 + at.y * 0.004).sin(), (@time * 0.37 + at.x * 0.005).cos()) * 7.0
  gaps = noise(at * 0.0042 + 3.0) * 0.62 + noise((at + sway).rotate(vec2(0.016, 0.012))) * 0.38
  smoothstep(0.42, 0.68, gaps)
}

// Colors fade by moonlight.
pub fn Sky.tone(self, color: Rgb) -> Rgb {
  shading.gray(color.r * 0.35 + color.g * 0.55).mix(color, 0.4 + @day * 0.55)
}

pub fn Sky.light_on_ground(self, at: Vec2) -> Rgb { @ambient + @beams * @opening(at) }

// The things that the viewer watches are lit more kindly than the ground, to stand out at night.
pub fn Sky.light(self) -> Rgb { (@ambient + @beams).mix(shading.white, 0.55) }

fn sky_at(ticks: Int) -> Sky {
  Sky(F64(ticks), Weather(), Camera2d { top_left: Vec2.zero(), size: vec2(1.0, 1.0) }, 1.0)
}

test "it's dark while the frogs are out, red at dawn and bright at noon" {
  expect sky_at(calendar.hour).day == 0.0 and sky_at(calendar.night - calendar.hour).day == 0.0
  expect sky_at(calendar.night).shine.r > 2.0 * sky_at(calendar.night).shine.b
  expect sky_at(19 * calendar.hour).day == 1.0
}
