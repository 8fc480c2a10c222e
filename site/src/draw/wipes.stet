// The hollows whose paint has been wiped off, for as long as a carton that's meant for another kind
// there is on the tile or on its way to it. Only the picture goes by these. It can't mark every
// hollow that differs from its order, since a painted tile keeps its old carton under a new
// picture.
import ../rules/carton { Carton, HollowId, Tile, hollow_count, tile_count }
import ../rules/kinds { Kind }
import ../rules/world { World }
import ./cartons

// It has an item for each hollow of each tile, in order.
pub type Wipes { is_wiped: List<Bool> = List.filled(tile_count * hollow_count, false) }

pub fn Wipes.new() -> Wipes { Wipes {} }

pub fn Wipes.has(self, tile: Tile, hollow: HollowId) -> Bool {
  @is_wiped[tile * hollow_count + hollow]
}

// These are all of the display's paint, before and after a stroke.
pub fn Wipes.note(edit self, before: [Kind?], after: [Kind?]) {
  for i, paint in before {
    if paint is not none and after[i] is none { @is_wiped[i] = true }
  }
}

// Forgets the hollows that no carton still to be seen has wrong.
pub fn Wipes.settle(edit self, world: World) {
  if not @is_wiped.has(true) { return }
  earlier = replace(edit self, Wipes())
  for place in world.factory.berths {
    if place is some(box) { @carry_over(earlier, world, box) }
  }

  for place in world.factory.display {
    if place is some(box) { @carry_over(earlier, world, box) }
  }

  for shipment in world.shipments {
    if world.factory.now < cartons.wrapped_at(shipment) {
      @carry_over(earlier, world, shipment.box)
    }
  }
}

fn Wipes.carry_over(edit self, earlier: Wipes, world: World, box: Carton) {
  for hollow, cell in world.orders.cells_of(box.tile) {
    if earlier.has(box.tile, hollow) and box.hollows[hollow].meant_for != cell.wanted() {
      @is_wiped[box.tile * hollow_count + hollow] = true
    }
  }
}
