// Points and distances, for both the town and its shaders. One unit is the width of a spot. A
// shape is given by a point's distance from its edge, which is negative inside it.
import shading { Vec2, saturate, vec2 }
import ./rules/spot { Spot }

pub data Circle { center: Vec2, radius: F32 }

pub fn middle_of(at: Spot) -> Vec2 { vec2(F32(at.x) + 0.5, F32(at.y) + 0.5) }

pub fn nearest_spot(point: Vec2) -> Spot {
  Spot {
    x: point.x.to_int_clamped(0, spot.columns - 1),
    y: point.y.to_int_clamped(0, spot.rows - 1),
  }
}

pub fn disc(point: Vec2, center: Vec2, radius: F32) -> F32 { (point - center).length() - radius }

// A thick line with round ends.
pub fn stroke(point: Vec2, from: Vec2, to: Vec2, radius: F32) -> F32 {
  along = saturate((point - from).dot(to - from) / max((to - from).length_squared(), 0.000001))
  disc(point, from.mix(to, along), radius)
}

// `half` is half of its width and height, and `rounding` is the radius of its corners.
pub fn box(point: Vec2, center: Vec2, half: Vec2, rounding: F32 = 0) -> F32 {
  outside = (point - center).abs() - half + rounding
  outside.max(Vec2.zero()).length() + min(max(outside.x, outside.y), 0) - rounding
}

// This is only close to the true distance near the edge, which is all that painting needs.
pub fn oval(point: Vec2, center: Vec2, radii: Vec2) -> F32 {
  scaled = (point - center) / radii
  (scaled.length() - 1) * (scaled.length() + 0.01) / ((scaled / radii).length() + 0.001)
}
