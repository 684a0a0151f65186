// Shapes for the shaders. Each is a distance from its edge, which is negative inside.
import shading { Rgb, Vec2, saturate, vec2 }

pub fn circle(at: Vec2, center: Vec2, radius: F32) -> F32 { (at - center).length() - radius }

// This is exact only at the edge, which is enough to cut it out.
pub fn ellipse(at: Vec2, center: Vec2, radii: Vec2) -> F32 {
  (((at - center) / radii).length() - 1) * min(radii.x, radii.y)
}

// A square about the origin, with round corners.
pub fn square(at: Vec2, half_side: F32, corner: F32) -> F32 {
  beyond = at.abs() - (half_side - corner)
  beyond.max(vec2(0, 0)).length() + min(max(beyond.x, beyond.y), 0) - corner
}

// The corners go clockwise on the screen.
pub fn triangle(at: Vec2, a: Vec2, b: Vec2, c: Vec2) -> F32 {
  max(max(left_of(at, a, b), left_of(at, b, c)), left_of(at, c, a))
}

fn left_of(at: Vec2, from: Vec2, to: Vec2) -> F32 {
  (at - from).cross((to - from).normalize_or_zero())
}

// The distance to a line that has ends.
pub fn segment(at: Vec2, from: Vec2, to: Vec2) -> F32 {
  span = to - from
  along = saturate((at - from).dot(span) / max(span.length_squared(), 0.000001))
  (at - from - span * along).length()
}

// The distance to the lines of an X about the origin.
pub fn cross(at: Vec2, half_side: F32) -> F32 {
  segment(at.abs(), vec2(0, 0), vec2(half_side, half_side))
}

// How much of a pixel of this size a shape covers.
pub fn coverage(distance: F32, pixel_size: F32) -> F32 { saturate(0.5 - distance / pixel_size) }

// Paints a shape over a color.
pub fn paint(edit color: Rgb, ink: Rgb, distance: F32, pixel_size: F32 = 0.003) {
  color = color.mix(ink, coverage(distance, pixel_size))
}
