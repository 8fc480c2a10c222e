import ../rules/display
import ../rules/helpers { on_lines, restore_dab, world_without_arms }
import ../rules/kinds { Kind }
import ../rules/orders { Orders }
import ../rules/world { World, shipments_kept }
import ./shot { vec }

test "a parcel starts on its tile, and is far off before the world forgets it" {
  (is_replaced, wrapped_at) = each((false, 5000), (true, 5130))
  order = carton.Order { tile: 0, assortment: [Kind.rose; 25] }
  box = carton.Carton(order, carton.Ride { line: 0, starts_at: 0 })
  shipments = [Shipment { box, tick: 5000, is_replaced }]
  expect leaving(Time { tick: wrapped_at - 1, fraction: 0.9 }, shipments).is_empty()
  expect leaving(Time { tick: wrapped_at }, shipments)[1].middle == vec(display.tile_middle(0))
  forgotten = Time { tick: 5000 + shipments_kept / 2 * carton.ticks_between_cartons }
  expect leaving(forgotten, shipments).all(part => part.middle.x > 100_000)
}

// Runs the world, and expects each carton that's shipped to become a parcel just where it is: when
// the one that replaces it lands, or at once if none does. Returns how many were in the air then.
fn expect_wrapped_in_place(edit world: World, ticks: Int) -> Int {
  var due = List<(Int, carton.Carton)>(), in_flight = 0
  for _ in 0..ticks {
    (before, time) = (copy world.factory.display, Time { tick: world.factory.now })
    arriving = on_lines(world.factory).filter(box => box.ride.ends_at() == time.tick)
    world.run(1)
    for tile, place in before {
      box = place else continue
      if world.factory.display[tile]?.ride == box.ride { continue }
      is_replaced = arriving.any(next => next.tile == tile)
      due.push((time.tick + (if is_replaced { flights.flight_ticks } else { 0 }), box))
    }

    for (tick, box) in due {
      if tick != time.tick { continue }
      middle = flights.middle_of(time, box.ride, box.tile)
      expect leaving(time, world.shipments).any(part => (part.middle - middle).length() < 1)
      in_flight += Int(tick < box.ride.ends_at() + flights.flight_ticks)
    }
  }

  in_flight
}

test "a carton whose tile is cleared while it's still in the air is wrapped where it is" {
  var world = World(1), sweep = Orders()
  for _ in 0..carton.berth_count + 2 { _ = sweep.next() }
  middle = display.tile_middle(sweep.next().tile)
  for kind in [some(Kind.white), some(Kind.milk), none] { world.paint(middle, 60, kind) }
  world.run(carton.ride_ticks)
  expect expect_wrapped_in_place(edit world, 200) == 1
}

test "no carton leaves the picture except as a parcel, whenever its tile is painted" (
  dabs: [(u8, Kind, u8); 4],
) {
  set_time_limit(2m)
  var world = world_without_arms()

  // The sweep clears one of these tiles at about the time that the first rush cartons land.
  var sweep = Orders()
  for _ in 0..carton.berth_count + 4 { _ = sweep.next() }
  tiles = [sweep.next().tile, 900]
  for (which, kind, ticks) in dabs {
    restore_dab(edit world, tiles[which % 2], 60, kind)
    world.run(ticks % 128)
  }

  world.run(carton.ride_ticks - world.factory.now)
  _ = expect_wrapped_in_place(edit world, 600 + flights.flight_ticks)
}
