// Soft lights and spreading rings, which are added to whatever is under them.
import graphics { Fragment }
import shading { Quad, Rgb, Rgba, Vec2, smoothstep }
import ./sky { Sky }

// With a `line` of 0.0 it's a disk that fades outward. Otherwise it's a circle, about that thick.
pub data Glow { at: Vec2, radius: F32, color: Rgb, line: F32 = 0.0 }

pub fn Glow.quad(self, sky: Sky) -> Quad { Quad.square(@at, @radius + @line + sky.pixel) }

pub fn Glow.color_at(self, pixel: Fragment, sky: Sky) -> Rgba {
  distance = (pixel.position_2d() - @at).length()
  @color.with_alpha(
    if @line == 0.0 {
      smoothstep(@radius, 0.0, distance).powi(2)
    } else {
      sky.cover((distance - @radius).abs() - @line * 0.5)
    }
  )
}
