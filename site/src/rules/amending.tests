// Tests of paint that catches a carton on its way.
import random
import ./carton { Carton, Tile }
import ./display
import ./helpers {
  corner_tile, first_visit, give_all, on_lines, only, restore_dab, second, set_line_arms,
}
import ./kinds { Kind }
import ./ledger { Ledger }
import ./report
import ./world { World }

// The medium brush paints all of a tile's hollows but the corners.
fn dab(edit world: World, tile: Tile, kind: Kind?) {
  world.paint(display.tile_middle(tile), 300, kind)
}

// The tile's cartons that are on the lines, oldest first.
fn riding(world: World, tile: Tile) -> List<Carton> {
  on_lines(world.factory).filter(box => box.tile == tile)
}

// How many hollows each of those has for a kind.
fn hollows_for(world: World, tile: Tile, kind: Kind) -> List<Int> {
  riding(world, tile).map(box => box.hollows.count(hollow => hollow.meant_for == kind))
}

test "a quick correction changes the carton that has just started, and needs no other" {
  set_time_limit(2m)
  var world = first_visit()
  dab(edit world, corner_tile, :white)
  world.run(15)
  figures = Ledger.of(world.factory)
  dab(edit world, corner_tile, :cherry)
  expect hollows_for(world, corner_tile, :cherry) == [21] and Ledger.of(world.factory) == figures

  first = carton.Ride { line: 6, starts_at: 5808 }
  for _ in 0..70 {
    world.run(second)
    expect riding(world, corner_tile).all(box => box.ride == first)
  }

  box = world.factory.display[corner_tile] else panic("it isn't on display")
  expect (box.ride, box.count_of(:cherry), box.gap_count()) == (first, 21, 0)
}

test "a quick wipe gives the carton the picture's assortment, and needs no other" {
  set_time_limit(2m)
  var world = first_visit()
  dab(edit world, corner_tile, :white)
  world.run(15)
  dab(edit world, corner_tile, none)
  expect hollows_for(world, corner_tile, :blueberry) == [21]
    and hollows_for(world, corner_tile, :dark) == [4]
  world.run(10 * second)
  expect riding(world, corner_tile).size == 1
}

test "paint catches a plain carton and the report follows, but a restored design changes none" {
  set_time_limit(2m)
  var world = first_visit()
  tile = 256 + 9 * 16 + 13
  plain = riding(world, tile)
  expect plain.map(box => (box.ride, box.has_pink_rim))
    == [(carton.Ride { line: 4, starts_at: 5776 }, false)]
  give_all(edit world, only(Kind.all.filter(kind => kind != :cherry)))
  expect report.of_lines(world)[4].cut_off.is_empty()

  dab(edit world, tile, :cherry)
  expect hollows_for(world, tile, :cherry) == [21] and world.orders.rush.is_empty()
  expect riding(world, tile).map(box => (box.ride, box.has_pink_rim)) == [(plain[0].ride, true)]
  expect report.of_lines(world)[4].cut_off == [:cherry]

  var reloaded = first_visit()
  expect reloaded.adopt(world.design())
  expect riding(reloaded, tile) == plain and reloaded.orders.rush == [tile]
}

// The corner's carton has been dabbed white, and has 12 chocolates and no arms.
fn half_packed() -> World {
  var world = first_visit()
  dab(edit world, corner_tile, :white)
  world.run(20 * second)
  set_line_arms(edit world, 6, false)
  world.run(5 * second)
  expect riding(world, corner_tile).map(box => box.gap_count()) == [13]
  world
}

test "a half-packed carton takes paint in an empty hollow, and keeps its chocolates" {
  set_time_limit(2m)
  var world = half_packed()
  before = riding(world, corner_tile)[0]
  world.paint(display.tile_middle(corner_tile), 90, :rose)
  for id, hollow in riding(world, corner_tile)[0].hollows {
    expect if id == 12 { hollow.accepts(:rose) } else { hollow == before.hollows[id] }
  }

  expect world.orders.rush.is_empty()
}

test "a half-packed carton takes what it can of paint over its chocolates, and another follows" {
  set_time_limit(2m)
  var world = half_packed()
  before = riding(world, corner_tile)[0]
  world.paint(display.tile_middle(corner_tile), 340, :rose)
  for id, hollow in riding(world, corner_tile)[0].hollows {
    was = before.hollows[id]
    expect if was.holds is none { hollow.accepts(:rose) } else { hollow == was }
  }

  expect world.orders.rush == [corner_tile]
  world.run(carton.ticks_between_cartons)
  expect hollows_for(world, corner_tile, :rose) == [13, 25]
}

// The corner's carton has been dabbed white, and has ridden for this long past no arms.
fn ridden_for(ticks: Int) -> World {
  var world = first_visit()
  set_line_arms(edit world, 6, false)
  dab(edit world, corner_tile, :white)
  world.run(8 + ticks)
  world
}

test "a carton that has ridden for 1,799 ticks takes paint" {
  set_time_limit(2m)
  var world = ridden_for(1799)
  dab(edit world, corner_tile, :blueberry)
  expect riding(world, corner_tile).size == 1 and world.orders.rush.is_empty()

  // Besides the 21 that were dabbed, the picture has blueberries in two of the corners.
  for id, hollow in riding(world, corner_tile)[0].hollows {
    expect hollow.meant_for == if id is 0 | 24 { Kind.dark } else { Kind.blueberry }
  }
}

test "one that has ridden for 1,800 doesn't, and later paint goes to the carton that follows it" {
  set_time_limit(2m)
  var world = ridden_for(1800)
  dab(edit world, corner_tile, :blueberry)
  expect hollows_for(world, corner_tile, :white) == [21]
  world.run(15)
  expect riding(world, corner_tile).map(box => Int(box.ride.line)) == [6, 0]

  dab(edit world, corner_tile, :cherry)
  world.run(10 * second)
  expect hollows_for(world, corner_tile, :white) == [21, 0]
  expect hollows_for(world, corner_tile, :cherry) == [0, 21]
}

test "a tile that's waiting keeps its place, though its newest carton takes the paint" {
  var world = World(1)
  dab(edit world, corner_tile, :white)
  world.run(1)
  dab(edit world, 900, :white)
  restore_dab(edit world, corner_tile, 300, :milk)
  dab(edit world, 901, :white)

  dab(edit world, corner_tile, :rose)
  expect hollows_for(world, corner_tile, :rose) == [21]
    and world.orders.rush == [900, corner_tile, 901]
}

fn wanted_on(world: World, tile: Tile) -> List<Kind> {
  world.orders.cells_of(tile).map(cell => cell.paint else cell.picture)
}

fn kinds_of(box: Carton) -> List<Kind> { box.hollows.map(hollow => hollow.meant_for) }

// Works out from the rule what paint should have done to the cartons and the queue, given what it
// did to the display. It notes which parts of the rule came up.
fn expect_rule_kept(before: World, after: World, edit seen: Set<Text>) {
  var queue = copy before.orders.rush, changed = List<Carton>()
  for tile in 0..carton.tile_count {
    (from, to) = (wanted_on(before, tile), wanted_on(after, tile))
    if from == to { continue }
    var needs_carton = true
    if riding(before, tile).last() is some(was) and before.factory.now - was.ride.starts_at < 1800 {
      var kinds = kinds_of(was)
      for id, hollow in was.hollows {
        is_claimed = before.factory.arms.any(
          picker => picker.plan() is some(plan)
            and plan.hollow == id
            and before.factory.berths[plan.berth] == was
        )
        if from[id] == to[id] { continue }
        if hollow.holds is none and not is_claimed { kinds[id] = to[id] }
        seen.add(
          if is_claimed { "claimed" } else if hollow.holds is none { "free" } else { "full" }
        )
      }

      box = riding(after, tile).last() else panic("the carton has gone")
      expect kinds_of(box) == kinds
        and box.has_pink_rim == (was.has_pink_rim or kinds != kinds_of(was))
      expect box.ride == was.ride
      expect box.hollows.map(hollow => hollow.holds) == was.hollows.map(hollow => hollow.holds)
      changed.push(box)
      needs_carton = kinds != to
      if not needs_carton {
        seen.add(if queue.has(tile) { "waiting" } else { "caught" })
      }

      if riding(before, tile).size > 1 { seen.add("several") }
    } else {
      seen.add(if riding(before, tile).is_empty() { "none" } else { "old" })
    }

    if needs_carton and not queue.has(tile) { queue.push(tile) }
  }

  expect after.orders.rush == queue
  expect after.factory.display == before.factory.display
    and after.factory.arms == before.factory.arms
  for berth, place in after.factory.berths {
    expect place == before.factory.berths[berth] or changed.any(box => place == box)
  }
}

fn expect_newest_cartons_right(world: World) {
  var newest = copy world.factory.display
  for box in on_lines(world.factory) { newest[box.tile] = box }

  for tile, place in newest {
    box = place else continue
    expect kinds_of(box) == wanted_on(world, tile) or world.orders.rush.has(tile)
  }
}

test "through minutes of painting on a busy floor, cartons and the queue go by the rule" {
  set_time_limit(5m)
  var world = first_visit(), rng = random.new(7), seen = Set<Text>()
  for _ in 0..400 {
    box = world.factory.berths[rng.below(carton.berth_count)] else panic("a berth is empty")
    for _ in 0..=rng.below(2) {
      before = copy world
      world.paint(
        display.place_of(box.tile, rng.below(25)),
        rng.below(400),
        Kind.all.get(rng.below(10)),
      )
      expect_rule_kept(before, world, edit seen)
    }

    if rng.below(40) == 0 { world.throw_switch(rng.below(10)) }
    if rng.below(40) == 0 { restore_dab(edit world, box.tile, 200, :dark) }
    expect_newest_cartons_right(world)
    world.run(rng.below(80))
    expect_newest_cartons_right(world)
  }

  for part in ["free", "claimed", "full", "caught", "waiting", "several", "old", "none"] {
    expect seen.has(part)
  }
}
