// The display's measurements. It lies to the right of the lines, and is four square panels.
import ./carton { HollowId, Tile }
import ./floor { Point }

pub const panel_count = 4
pub const tiles_across = 16
pub const tiles_per_panel = tiles_across * tiles_across
pub const panel_width = tiles_across * carton.width

pub const middle = Point { x: 39_400, y: floor.row_y(floor.row_count - 1) / 2 }
pub const panel_spacing = panel_width + 1100
pub const half_width = (panel_spacing + panel_width) / 2

pub fn panel_middle(panel: Int) -> Point {
  Point {
    x: middle.x + (panel % 2 * 2 - 1) * panel_spacing / 2,
    y: middle.y + (panel / 2 * 2 - 1) * panel_spacing / 2,
  }
}

pub fn tile_middle(tile: Tile) -> Point {
  panel = panel_middle(tile / tiles_per_panel)
  (column, row) = (tile % tiles_across, tile / tiles_across % tiles_across)
  Point {
    x: panel.x + (2 * column + 1 - tiles_across) * carton.width / 2,
    y: panel.y + (2 * row + 1 - tiles_across) * carton.width / 2,
  }
}

pub fn place_of(tile: Tile, hollow: HollowId) -> Point {
  carton.hollow_place(tile_middle(tile), hollow)
}

pub fn covers(place: Point) -> Bool {
  (place.x - middle.x).abs() <= half_width and (place.y - middle.y).abs() <= half_width
}
