// Each of these gives about how far a point is outside a shape, and is negative inside it.
import shading { Quad, Vec2, saturate, vec2 }

pub fn ellipse(at: Vec2, center: Vec2, radii: Vec2) -> F32 {
  (((at - center) / radii).length() - 1.0) * min(radii.x, radii.y)
}

// A line with round ends, which tapers from one radius to the other.
pub fn limb(at: Vec2, from: Vec2, to: Vec2, thick: F32, thin: F32) -> F32 {
  along = saturate((at - from).dot(to - from) / (to - from).length_squared())
  (at - from.mix(to, along)).length() - shading.mix(thick, thin, along)
}

// Joins two shapes, and fills the corner between them to about the width of `blend`.
pub fn merge(a: F32, b: F32, blend: F32) -> F32 {
  min(a, b) - max(blend - (a - b).abs(), 0.0).powi(2) / (4.0 * blend)
}

// A creature's own coordinates have x pointing the way that it faces, and are in units of its size.
pub data Pose { at: Vec2, facing: Vec2, size: F32 }

// The quad that reaches this far from it, in its own coordinates.
pub fn Pose.quad(self, length: F32, width: F32) -> Quad {
  Quad {
    center: @at,
    across: @facing * (@size * length),
    down: @facing.perpendicular() * (@size * width),
  }
}

pub fn Pose.local(self, place: Vec2) -> Vec2 {
  vec2((place - @at).dot(@facing), @facing.cross(place - @at)) / @size
}

// Folds one side of a creature onto the other, so that only half needs describing.
pub fn mirrored(at: Vec2) -> Vec2 { vec2(at.x, at.y.abs()) }
