// Formulas that the shaders share. A shape is its distance from a point, which is negative inside.
import shading { Rgb, Rgba, Vec2, Vec3, saturate, srgb, vec2, vec3 }

// The light comes from the top left, so this is the way that shadows fall.
pub const shadow_way = vec2(0.55, 0.8)
const to_light = vec3(-0.38, -0.55, 0.74)
const to_highlight = vec3(-0.204, -0.295, 0.933)

pub const brass = srgb(0xd9a648)
pub const steel = srgb(0xaab6bd)
pub const iron = srgb(0x232a30)
pub const cream = srgb(0xfff3dc)
pub const plum = srgb(0x7a1f3d)

// Gaps, and whatever points at them, have a color that no chocolate has.
pub const gap_color = srgb(0x30ffff)

// The corners of a square from (0, 0) to (1, 1), in the order of a strip of two triangles.
pub fn corner_of(number: Size) -> Vec2 {
  vec2(F32(u32.wrap(number) % 2), F32(u32.wrap(number) / 2))
}

pub fn rounded_box(at: Vec2, half_size: Vec2, radius: F32) -> F32 {
  corner = at.abs() - half_size + radius
  corner.max(Vec2.zero()).length() + min(max(corner.x, corner.y), 0) - radius
}

// How much of a pixel a shape covers.
pub fn coverage(distance: F32, pixel: F32) -> F32 { saturate(0.5 - distance / pixel) }

// Lays a color over a premultiplied one.
pub fn over(under: Rgba, color: Rgb, amount: F32) -> Rgba { under.mix(color.opaque(), amount) }

// A surface that rises by `slope`, under the factory's light. A level one keeps its own color.
pub fn lit(color: Rgb, slope: Vec2, gloss: F32) -> Rgb {
  normal = Vec3.of(slope * -1, 1).normalize_or_zero()
  highlight = saturate(normal.dot(to_highlight)).powi(80)
  color * (0.26 + saturate(normal.dot(to_light))) + (color + 0.35) * (highlight * gloss)
}
