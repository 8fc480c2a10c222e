// The factory's tiled floor.
import shading { Rgb, Vec2, direction, floor, fract, modulo, noise, smoothstep, srgb, vec2 }
import ./shapes { coverage, rounded_box }

const tile_width: F32 = 620
const dark_tile = srgb(0x143c42)
const light_tile = srgb(0x1a4b50)

pub fn color_at(at: Vec2, pixel: F32) -> Rgb {
  on_grid = at.rotate(direction(0.7854)) / tile_width
  tile = on_grid.map(floor)
  glaze = dark_tile.mix(light_tile, modulo(tile.x + tile.y, 2)) * (0.9 + noise(tile * 7.3) * 0.2)
  from_edge = rounded_box(on_grid.map(fract) - 0.5, vec2(0.488, 0.488), 0.03) * tile_width

  // The lamps hang over the works, so the floor gets darker away from them.
  lamplight =
    smoothstep(14_000, -3000, rounded_box(at - vec2(24_000, 10_500), vec2(27_000, 11_000), 9000))
  glaze * (0.6 + coverage(from_edge, pixel) * 0.4) * (0.25 + lamplight * 0.85)
}
