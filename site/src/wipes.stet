// The hollows whose paint has been wiped off, for as long as a carton that's meant for another kind
// there is on the tile or on its way to it. Only the picture goes by these. It can't mark every
// hollow that differs from its order, since a painted tile keeps its old carton under a new
// picture.
import ./flights
import ./rules/carton { Carton, HollowId, Tile, hollow_count, tile_count }
import ./rules/display
import ./rules/floor { Point }
import ./rules/world { World }
import ./tools { Brush, BrushSize }

// It has an item for each hollow of each tile, in order.
pub type Wipes { is_wiped: List<Bool> = List.filled(tile_count * hollow_count, false) }

pub fn Wipes.new() -> Wipes { Wipes {} }

pub fn Wipes.has(self, tile: Tile, hollow: HollowId) -> Bool {
  @is_wiped[tile * hollow_count + hollow]
}

fn Wipes.mark(edit self, tile: Tile, hollow: HollowId) {
  @is_wiped[tile * hollow_count + hollow] = true
}

// Wipes along a stroke, and remembers each hollow that this takes paint from.
pub fn Wipes.wipe(edit self, edit world: World, size: BrushSize, from: Point, to: Point) {
  reach = from.distance_squared(to).isqrt() / 2 + size.radius + carton.width
  painted = painted_near(world, from.toward(to, 1, 2), reach)
  Brush { kind: none, size }.stroke(edit world, from, to)
  for (tile, hollow) in painted {
    if world.orders.cells_of(tile)[hollow].paint is none { @mark(tile, hollow) }
  }
}

// The hollows that have paint, on each tile whose middle is within reach of a place.
fn painted_near(world: World, place: Point, reach: Int) -> List<(Tile, HollowId)> {
  var painted = List<(Tile, HollowId)>()
  for tile in 0..tile_count {
    if not display.tile_middle(tile).is_within(reach, place) { continue }
    for hollow, cell in world.orders.cells_of(tile) {
      if cell.paint is not none { painted.push((tile, hollow)) }
    }
  }

  painted
}

// Forgets the hollows that no carton still to be seen has wrong.
pub fn Wipes.settle(edit self, world: World) {
  if not @is_wiped.has(true) { return }
  earlier = replace(edit self, Wipes())
  for place in world.factory.berths {
    if place is some(box) { @carry_over(earlier, world, box) }
  }

  for place in world.factory.display {
    if place is some(box) { @carry_over(earlier, world, box) }
  }

  for shipment in world.shipments {
    if world.factory.now < flights.wrapped_at(shipment) {
      @carry_over(earlier, world, shipment.box)
    }
  }
}

fn Wipes.carry_over(edit self, earlier: Wipes, world: World, box: Carton) {
  for hollow, cell in world.orders.cells_of(box.tile) {
    if earlier.has(box.tile, hollow) and box.hollows[hollow].meant_for != cell.wanted() {
      @mark(box.tile, hollow)
    }
  }
}
