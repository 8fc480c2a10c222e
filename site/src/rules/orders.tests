import ./helpers { plain_track }

// This tile is beside the middle of the first panel, inside the heart.
const in_heart = 7 * 16 + 7

// Paints while there are no cartons on the lines.
fn paint_bare(edit orders: Orders, place: Point, radius: Size, kind: Kind?) {
  var factory = Factory(plain_track(), [])
  orders.paint(edit factory, place, radius, kind)
}

test "a round orders every tile once, a panel at a time and from the middle" {
  var orders = Orders(), tiles = List<Int>()
  for _ in 0..tile_count { tiles.push(orders.next().tile) }
  expect Set.of(tiles).size == tile_count
  expect tiles[0] == in_heart and tiles[255] == 255 and tiles[256] == 256 + in_heart
}

test "the next round has new pictures" {
  var orders = Orders()
  first = orders.next()
  for _ in 1..tile_count { _ = orders.next() }
  again = orders.next()
  expect first.assortment == [Kind.cherry; 25]
  expect again.tile == first.tile and again.assortment != first.assortment
}

test "a painted tile jumps the queue once, with just the painted hollows changed" {
  var orders = Orders()
  paint_bare(edit orders, display.place_of(in_heart + 17, 3), 60, :blueberry)
  paint_bare(edit orders, display.place_of(in_heart + 17, 20), 60, :white)

  var assortment = [Kind.cherry; 25]
  (assortment[3], assortment[20]) = (:blueberry, :white)
  expect orders.next() == Order { tile: in_heart + 17, assortment, is_rush: true }
  expect orders.next().tile == in_heart
}

test "paint that changes nothing, or misses the display, orders nothing" {
  var orders = Orders()
  paint_bare(edit orders, display.tile_middle(in_heart), 200, :cherry)
  paint_bare(edit orders, Point { x: 0, y: 0 }, 900, :dark)
  expect orders.rush.is_empty()
}

test "paint outlasts the picture under it, until it's wiped off" {
  var orders = Orders()
  paint_bare(edit orders, display.tile_middle(in_heart), 340, :dark)
  for _ in 0..=tile_count { _ = orders.next() }
  expect orders.next() == Order { tile: in_heart, assortment: [Kind.dark; 25] }

  paint_bare(edit orders, display.tile_middle(in_heart), 340, none)
  wiped = orders.next()
  expect wiped.tile == in_heart and not wiped.assortment.has(:dark)
}

test "painted tiles are ordered oldest first, and painting one again doesn't change its place" {
  var orders = Orders()
  for tile in [in_heart + 16, in_heart + 17, in_heart + 1] {
    paint_bare(edit orders, display.tile_middle(tile), 60, :dark)
  }

  paint_bare(edit orders, display.tile_middle(in_heart + 17), 60, :white)
  expect orders.next().tile == in_heart + 16

  // That one has been ordered, and there's no carton to amend, so new paint waits its turn.
  paint_bare(edit orders, display.tile_middle(in_heart + 16), 60, :white)
  for tile in [in_heart + 17, in_heart + 1, in_heart + 16, in_heart] {
    expect orders.next().tile == tile
  }
}
