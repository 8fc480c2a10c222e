// What the display should show, and so which carton to start next and what goes in it.
import shading { vec2 }
import ./carton { Amendment, Berth, Carton, HollowId, Order, Tile, hollow_count, tile_count }
import ./display { tiles_per_panel }
import ./factory { Factory, has_taken }
import ./floor { Point }
import ./kinds { Kind }
import ./pictures { Picture }

part proofs/orders

// The panels take turns, and each one grows outward from its middle.
const sweep: List<Tile> = List.filled_by(tile_count, tile => Tile(tile)).sorted_by(tile => {
  panel = tile / tiles_per_panel
  (panel, display.tile_middle(tile).distance_squared(display.panel_middle(panel)))
})

// One hollow of the display. The viewer's paint lies over the house's picture, and outlasts it.
pub data Cell { picture: Kind, paint: Kind? = none }

pub fn Cell.wanted(self) -> Kind { @paint else @picture }

// `rush` has the repainted tiles that are waiting for a new carton, oldest first.
pub type Orders { cells: List<Cell>, pub readonly rush: List<Tile> = [], swept: Int = 0 }
  claim @cells.size == tile_count * hollow_count
  // No tile waits in the queue twice.
  claim every later in 0..@rush.size {
    every earlier in 0..later { @rush[earlier] != @rush[later] }
  }
  // Paint outlasts the pictures under it.
  claim every pub method except [paint, repaint] {
    every i, cell in @cells { cell.paint == (old @cells)[i].paint }
  }

spec fn Orders.cell_at(self, tile: Tile, hollow: HollowId) -> Cell {
  @cells[tile * hollow_count + hollow]
}

spec fn Orders.kind_at(self, tile: Tile, hollow: HollowId) -> Kind {
  cell = @cell_at(tile, hollow)
  if cell.paint is some(painted) { painted } else { cell.picture }
}

spec fn Orders.is_suited_by(self, tile: Tile, box: Carton) -> Bool {
  every hollow: HollowId { box.hollows[hollow].meant_for == @kind_at(tile, hollow) }
}

// The tile is waiting, or its newest carton has just what's wanted there. That's the one on display
// if it has none on the lines.
pub spec fn Orders.is_met(self, factory: Factory, tile: Tile) -> Bool {
  on_line = every berth: Berth {
    if factory.is_newest(berth, tile) {
      factory.berths[berth] is some(box) and @is_suited_by(tile, box)
    }
  }

  on_display = if factory.display[tile] is some(box) and not factory.is_making(tile) {
    @is_suited_by(tile, box)
  }

  @rush.has(tile) or (on_line and on_display)
}

pub spec fn Orders.are_all_met(self, factory: Factory) -> Bool {
  every tile: Tile { @is_met(factory, tile) }
}

pub fn Orders.new() -> Orders {
  cells = List.filled_by(tile_count * hollow_count, index => Cell {
    picture: picture_at(0, index / hollow_count, index % hollow_count),
  })

  Orders { cells }
}

// Each round of the sweep brings the next four pictures.
fn picture_at(round: Int, tile: Tile, hollow: HollowId) -> Kind {
  panel = tile / tiles_per_panel
  (place, middle) = (display.place_of(tile, hollow), display.panel_middle(panel))
  at = vec2(F32(place.x - middle.x), F32(place.y - middle.y)) / F32(display.panel_width / 2)
  Picture.all[(round * display.panel_count + panel) % Picture.all.size].kind_at(at)
}

// Repainted tiles go first. Otherwise the sweep goes on, and gives its next tile a new picture.
pub fn Orders.next(edit self) -> Order {
  claim result.is_rush == (old @rush.size > 0)

  // The tile that has waited longest goes, and the sweep doesn't lose its place.
  claim if result.is_rush {
    old @rush == [result.tile] + @rush and @swept == old @swept
  } else {
    @rush.is_empty()
  }

  claim every hollow: HollowId { result.assortment[hollow] == @kind_at(result.tile, hollow) }
  claim every tile: Tile { tile == result.tile or not differs(old self, self, tile) }

  if not @rush.is_empty() {
    tile = @rush.remove(0)
    return Order { tile, assortment: @assortment(tile), is_rush: true }
  }

  (round, tile) = (@swept / tile_count, sweep[@swept % tile_count])
  @swept += 1
  for hollow in 0..hollow_count {
    @cells[tile * hollow_count + hollow].picture = picture_at(round, tile, hollow)
  }

  Order { tile, assortment: @assortment(tile) }
}

pub fn Orders.cells_of(self, tile: Tile) -> [Cell] {
  @cells[tile * hollow_count..(tile + 1) * hollow_count]
}

pub fn Orders.has_paint(self, tile: Tile) -> Bool {
  claim result == any hollow: HollowId { @cell_at(tile, hollow).paint is not none }

  @cells_of(tile).any(cell => cell.paint is not none)
}

fn Orders.assortment(self, tile: Tile) -> [Kind; hollow_count] {
  claim every hollow: HollowId { result[hollow] == @kind_at(tile, hollow) }

  var kinds = [Kind.dark; hollow_count]
  for hollow, cell in @cells_of(tile) { kinds[hollow] = cell.wanted() }
  kinds
}

// Paints the hollows within `radius` of a place. With no kind, it wipes the paint off them. A tile
// that this changes is rushed, unless the factory can amend its newest carton to suit.
pub fn Orders.paint(edit self, edit factory: Factory, place: Point, radius: Size, kind: Kind?) {
  claim every tile: Tile { is_painted(old self, self, tile, place, radius, kind) }

  // Tiles that are waiting keep their places, and nothing in the factory changes but cartons that
  // are on the lines, each as its own tile's paint says.
  claim (old @rush).is_prefix_of(@rush)
  claim factory.differs_only_in_berths(old factory) and factory.has_rides_of(old factory)
  claim every tile: Tile { follows_paint(old self, self, old factory, factory, tile) }
  claim every tile: Tile {
    if (old self).is_met(old factory, tile) { @is_met(factory, tile) }
  }

  for tile in 0..tile_count {
    invariant every i in tile * hollow_count..@cells.size { @cells[i] == (old @cells)[i] }
    invariant every done in 0..tile { is_painted(old self, self, done, place, radius, kind) }
    invariant (old @rush).is_prefix_of(@rush)
    invariant factory.differs_only_in_berths(old factory) and factory.has_rides_of(old factory)
    invariant every other: Tile {
      if other < tile {
        follows_paint(old self, self, old factory, factory, other)
      } else {
        is_left_alone(old self, self, old factory, factory, other)
      }
    }

    spec earlier = self
    spec was = factory
    @paint_tile(edit factory, tile, place, radius, kind)
    prove every other: Tile {
      if other <= tile {
        follows_paint(old self, self, old factory, factory, other)
      } else {
        is_left_alone(old self, self, old factory, factory, other)
      }
    } by {
      steps_join(old self, earlier, self, old factory, was, factory, other)
    }
  }

  prove every tile: Tile {
    if (old self).is_met(old factory, tile) { @is_met(factory, tile) }
  } by {
    paint_keeps_it_met(old self, self, old factory, factory, tile)
  }
}

fn Orders.paint_tile(
  edit self,
  edit factory: Factory,
  tile: Tile,
  place: Point,
  radius: Size,
  kind: Kind?,
) {
  claim is_painted(old self, self, tile, place, radius, kind)
  claim every i, was in old @cells {
    0 <= i - tile * hollow_count < hollow_count or @cells[i] == was
  }

  claim (old @rush).is_prefix_of(@rush)
  claim factory.differs_only_in_berths(old factory) and factory.has_rides_of(old factory)
  claim follows_paint(old self, self, old factory, factory, tile)
  claim every other: Tile {
    other == tile or is_left_alone(old self, self, old factory, factory, other)
  }

  change = @paint_cells(tile, place, radius, kind) else return
  is_caught = factory.amend(change)
  if not is_caught and not @rush.has(tile) { @rush.push(tile) }
}

// Returns what it does to the tile's assortment, if anything.
fn Orders.paint_cells(
  edit self,
  tile: Tile,
  place: Point,
  radius: Size,
  kind: Kind?,
) -> Amendment? {
  claim is_painted(old self, self, tile, place, radius, kind)
  claim every i, was in old @cells {
    0 <= i - tile * hollow_count < hollow_count or @cells[i] == was
  }

  claim every other: Tile { other == tile or not differs(old self, self, other) }
  claim @rush == old @rush
  claim (result is not none) == differs(old self, self, tile)
  claim if result is some(change) {
    change.tile == tile and every hollow: HollowId {
      change.from[hollow] == (old self).kind_at(tile, hollow)
        and change.to[hollow] == @kind_at(tile, hollow)
    }
  }

  prove every hollow: HollowId {
    if display.place_of(tile, hollow).is_within(radius, place) {
      display.tile_middle(tile).is_within(radius + carton.width, place)
    }
  } by {
    hollow_is_near_middle(display.tile_middle(tile), hollow, place, radius)
  }

  if not display.tile_middle(tile).is_within(radius + carton.width, place) { return none }
  from = @assortment(tile)
  for hollow in 0..hollow_count {
    invariant every i, was in old @cells {
      @cells[i]
        == if 0 <= i - tile * hollow_count < hollow
            and display.place_of(tile, i - tile * hollow_count).is_within(radius, place) {
              Cell { ..was, paint: kind }
            } else {
              was
            }
    }

    if display.place_of(tile, hollow).is_within(radius, place) {
      @cells[tile * hollow_count + hollow].paint = kind
    }
  }

  to = @assortment(tile)
  if to == from { none } else { Amendment { tile, from, to } }
}

// `paint` has an item for each hollow of each tile, in order, here and below.
pub spec fn Orders.is_painted_as(self, paint: [Kind?]) -> Bool {
  paint.size == @cells.size and every i, cell in @cells { cell.paint == paint[i] }
}

pub fn Orders.all_paint(self) -> List<Kind?> {
  claim @is_painted_as(result)

  @cells.map(cell => cell.paint)
}

// Gives every hollow this paint in place of its own, and rushes every tile that this changes.
pub fn Orders.repaint(edit self, paint: [Kind?]) {
  require paint.size == tile_count * hollow_count
  claim @is_painted_as(paint)
  claim every i, cell in @cells { cell.picture == (old @cells)[i].picture }
  claim (old @rush).is_prefix_of(@rush)
  claim every tile: Tile {
    @rush.has(tile) == ((old @rush).has(tile) or differs(old self, self, tile))
  }

  for tile in 0..tile_count {
    before = @assortment(tile)
    for i in tile * hollow_count..(tile + 1) * hollow_count { @cells[i].paint = paint[i] }
    if @assortment(tile) != before and not @rush.has(tile) { @rush.push(tile) }
  }
}

// Each of the tile's hollows that's under the brush has its paint, and nothing else has changed.
spec fn is_painted(
  before: Orders,
  after: Orders,
  tile: Tile,
  place: Point,
  radius: Size,
  kind: Kind?,
) -> Bool {
  every hollow: HollowId {
    was = before.cell_at(tile, hollow)
    is_under_brush = display.place_of(tile, hollow).is_within(radius, place)
    after.cell_at(tile, hollow) == if is_under_brush { Cell { ..was, paint: kind } } else { was }
  }
}

spec fn differs(before: Orders, after: Orders, tile: Tile) -> Bool {
  any hollow: HollowId { after.kind_at(tile, hollow) != before.kind_at(tile, hollow) }
}

// What becomes of a tile's cartons and its place in the queue, given its assortments before and
// after some paint. Its newest carton takes the change if it can be caught, and no other changes.
// The tile joins the queue unless that carton then suits it.
pub spec fn follows_paint(
  before: Orders,
  after: Orders,
  was: Factory,
  now: Factory,
  tile: Tile,
) -> Bool {
  if not differs(before, after, tile) { return is_left_alone(before, after, was, now, tile) }
  is_caught = any berth: Berth {
    was.can_catch(berth, tile) and now.berths[berth] is some(box) and after.is_suited_by(tile, box)
  }

  after.rush.has(tile) == (before.rush.has(tile) or not is_caught) and every berth: Berth {
    if was.can_catch(berth, tile) {
      has_taken(was, now, berth, before.assortment(tile), after.assortment(tile))
    } else if was.berths[berth]?.tile == tile {
      identical(now.berths[berth], was.berths[berth])
    }
  }
}

spec fn is_left_alone(
  before: Orders,
  after: Orders,
  was: Factory,
  now: Factory,
  tile: Tile,
) -> Bool {
  not differs(before, after, tile)
    and after.rush.has(tile) == before.rush.has(tile)
    and every berth: Berth {
      if was.berths[berth]?.tile == tile { identical(now.berths[berth], was.berths[berth]) }
    }
}

// A tile that's skipped for being far from the brush has no hollow under it.
proof fn hollow_is_near_middle(middle: Point, hollow: HollowId, place: Point, radius: Size) {
  claim if carton.hollow_place(middle, hollow).is_within(radius, place) {
    middle.is_within(radius + carton.width, place)
  }

  at = carton.hollow_place(middle, hollow)
  if at.is_within(radius, place) {
    shifted_square(at.x - place.x, middle.x - place.x, radius)
    shifted_square(at.y - place.y, middle.y - place.y, radius)
  }
}

proof fn shifted_square(side: Int, shifted: Int, radius: Int) {
  require radius >= 0 and side * side <= radius * radius
  require (shifted - side).abs() <= carton.width / 2
  claim shifted * shifted <= side * side + carton.width * (radius + carton.width / 4)

  prove side.abs() <= radius
}
