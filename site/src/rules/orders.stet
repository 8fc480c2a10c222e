// What the display should show, and so which carton to start next and what goes in it.
import shading { vec2 }
import ./carton { HollowId, Order, Tile, hollow_count, tile_count }
import ./display { tiles_per_panel }
import ./floor { Point }
import ./kinds { Kind }
import ./pictures { Picture }

// The panels take turns, and each one grows outward from its middle.
const sweep: List<Tile> = List.filled_by(tile_count, tile => Tile(tile)).sorted_by(tile => {
  panel = tile / tiles_per_panel
  (panel, display.tile_middle(tile).distance_squared(display.panel_middle(panel)))
})

// One hollow of the display. The viewer's paint lies over the house's picture, and outlasts it.
pub data Cell { picture: Kind, paint: Kind? = none }

pub fn Cell.wanted(self) -> Kind { @paint else @picture }

// `rush` has the tiles that have been repainted since they were last ordered, oldest first.
pub type Orders { cells: List<Cell>, pub readonly rush: List<Tile> = [], swept: Int = 0 }

pub fn Orders.new() -> Orders {
  cells = List.filled_by(tile_count * hollow_count, index => Cell {
    picture: picture_at(0, index / hollow_count, index % hollow_count),
  })

  Orders { cells }
}

// Each round of the sweep brings the next four pictures.
fn picture_at(round: Int, tile: Tile, hollow: HollowId) -> Kind {
  panel = tile / tiles_per_panel
  (place, middle) = (display.place_of(tile, hollow), display.panel_middle(panel))
  at = vec2(F32(place.x - middle.x), F32(place.y - middle.y)) / F32(display.panel_width / 2)
  Picture.all[(round * display.panel_count + panel) % Picture.all.size].kind_at(at)
}

// Repainted tiles go first. Otherwise the sweep goes on, and gives its next tile a new picture.
pub fn Orders.next(edit self) -> Order {
  if not @rush.is_empty() {
    tile = @rush.remove(0)
    return Order { tile, assortment: @assortment(tile), is_rush: true }
  }

  (round, tile) = (@swept / tile_count, sweep[@swept % tile_count])
  @swept += 1
  for hollow in 0..hollow_count {
    @cells[tile * hollow_count + hollow].picture = picture_at(round, tile, hollow)
  }

  Order { tile, assortment: @assortment(tile) }
}

pub fn Orders.cells_of(self, tile: Tile) -> [Cell] {
  @cells[tile * hollow_count..(tile + 1) * hollow_count]
}

fn Orders.assortment(self, tile: Tile) -> [Kind; hollow_count] {
  var kinds = [Kind.dark; hollow_count]
  for hollow, cell in @cells_of(tile) { kinds[hollow] = cell.wanted() }
  kinds
}

// Paints the hollows within `radius` of a place. With no kind, it wipes the paint off them.
pub fn Orders.paint(edit self, place: Point, radius: Int, kind: Kind?) {
  for tile in 0..tile_count {
    if not display.tile_middle(tile).is_within(radius + carton.width, place) { continue }
    before = @assortment(tile)
    for hollow in 0..hollow_count {
      if display.place_of(tile, hollow).is_within(radius, place) {
        @cells[tile * hollow_count + hollow].paint = kind
      }
    }

    if @assortment(tile) != before and not @rush.has(tile) { @rush.push(tile) }
  }
}
