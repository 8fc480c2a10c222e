// A texture with a column for each kind of chocolate, and a row for each way that one is shown.
// It's drawn once, and its mipmaps keep thousands of tiny chocolates from shimmering.
import graphics { Sampler, Texture }
import shading { Rgb, Rgba, Vec2, black, direction, fract, log2, smoothstep, transparent, vec2 }
import ../rules/carton
import ../rules/kinds { Kind, kind_count }
import ./shapes { coverage, over, shadow_way }
import ./sweets

// A sprite is as wide on the floor as a hollow is.
pub const sprite_width = F32(carton.hollow_gap)
const sprite_pixels = 128
const edge: F32 = 2.0 / 128.0

// Loose chocolates lie at this many angles, of which the first is upright.
pub const angle_count = 5

// A gap is a hollow that was still empty at the end of its line. A sketch is of one that's to come,
// and a dab is the viewer's paint or wipe, where its chocolate hasn't yet arrived.
pub type Look = empty | filled | gap | sketch | dab

const row_count = angle_count + Look.all.size
const tray_color = shading.srgb(0x24130f)

// One of the texture's pictures, by its number, counting along the rows.
pub type Sprite = u32

pub fn loose(kind: Kind) -> Sprite { u32(Int(kind)) }

pub fn turned(sprite: Sprite, angle: u32) -> Sprite { sprite +% angle *% u32(kind_count) }

pub fn hollow(kind: Kind, look: Look) -> Sprite {
  u32((angle_count + Int(look)) * kind_count + Int(kind))
}

pub fn is_dab(sprite: Sprite) -> Bool {
  sprite / u32(kind_count) == u32(angle_count + Int(Look.dab))
}

pub fn create() -> Texture {
  (width, height) = (kind_count * sprite_pixels, row_count * sprite_pixels)
  sampler = Sampler { repeats: false, most_mipmaps: 6 }
  graphics.create_texture_by_drawing(width, height, transparent, sampler: sampler, (edit pass) => {
    pass.fill_with_alpha(:replace, pixel => {
      on_grid = pixel.uv * vec2(F32(kind_count), F32(row_count))
      kind = Kind.all[on_grid.x.to_int_clamped(0, kind_count - 1)]
      (at, row) = (on_grid.map(fract) * 2 - 1, on_grid.y.to_int_clamped(0, row_count - 1))
      sweet = chocolate(kind, at, if row < angle_count { F32(row) * 1.3 } else { 0 })
      if row < angle_count { return sweet }
      hollow_color(kind, Look.all[row - angle_count], at, sweet).opaque()
    })
  })
}

// The premultiplied color at `uv` within a sprite, for pixels that are this wide on the floor.
pub fn sample(atlas: Texture, sprite: Sprite, uv: Vec2, pixel: F32) -> Rgba {
  level = shading.clamp(log2(pixel * F32(sprite_pixels) / sprite_width) - 0.3, 0, 6)

  // Staying half a texel inside the sprite keeps its neighbors' colors out.
  margin = min(F32(2).pow(level.ceil()) * 0.5 / F32(sprite_pixels), 0.5)
  inside = uv.map(part => shading.clamp(part, margin, 1 - margin))
  corner = vec2(F32(sprite % u32(kind_count)), F32(sprite / u32(kind_count)))
  atlas.sample((corner + inside) / vec2(F32(kind_count), F32(row_count)), mip_level: level)
}

fn chocolate(kind: Kind, at: Vec2, angle: F32) -> Rgba {
  turn = direction(angle)
  shadow = smoothstep(0.1, -0.1, sweets.outline(kind, (at - shadow_way * 0.13).rotate(turn)))
  body = coverage(sweets.outline(kind, at.rotate(turn)), edge)
  over(black.with_alpha(shadow * 0.7), sweets.color_at(kind, at, turn), body)
}

// Each hollow is molded to its kind's shape, and lined with paper of its kind's color.
fn hollow_color(kind: Kind, look: Look, at: Vec2, sweet: Rgba) -> Rgb {
  (color, from_mold) = (sweets.color_of(kind), sweets.outline(kind, at))
  paper = coverage(shapes.rounded_box(at, vec2(0.97, 0.97), 0.5), edge)
  pleats = 0.45 + shading.cos(at.y.atan2(at.x) * 24) * 0.16
  paper_color = color * pleats * (if kind == :dark { 3 } else { 1 })
  match look {
    :filled => tray_color.mix(paper_color, paper) * (1 - sweet.a) + sweet.rgb()
    :sketch => tray_color.mix(color * 0.16, coverage(from_mold + 0.1, edge)) * 0.8
    :dab => tray_color.mix(color * 0.85 + 0.012, coverage(at.length() - 0.8, edge))
    :gap => tray_color.mix(shapes.gap_color * 2, smoothstep(0.42, 0.04, from_mold.abs()).powi(2))
    :empty => {
      lip = tray_color.mix(color * 0.55 + 0.015, coverage(from_mold - 0.02, edge))
      lit_floor = smoothstep(0, -0.25, sweets.outline(kind, at - shadow_way * 0.3))
      lip.mix((tray_color + color * 0.04) * lit_floor, coverage(from_mold + 0.07, edge))
    }
  }
}
