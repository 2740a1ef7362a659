// The distance from a point to the edge of a shape, which is negative inside it.
import shading { Vec2, mix, saturate }

// This is only close to the distance, but it's exact enough near the edge.
pub fn ellipse(from_center: Vec2, radii: Vec2) -> F32 {
  ((from_center / radii).length() - 1) * min(radii.x, radii.y)
}

pub fn box(from_center: Vec2, half_size: Vec2, rounding: F32) -> F32 {
  beyond = from_center.abs() - half_size + rounding
  beyond.max(Vec2.zero()).length() + min(max(beyond.x, beyond.y), 0) - rounding
}

// A line with round ends, whose thickness changes evenly along it.
pub fn capsule(at: Vec2, from: Vec2, to: Vec2, from_radius: F32, to_radius: F32) -> F32 {
  along = saturate((at - from).dot(to - from) / max((to - from).length_squared(), 0.0001))
  (at - from.mix(to, along)).length() - mix(from_radius, to_radius, along)
}
