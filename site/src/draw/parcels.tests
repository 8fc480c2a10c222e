import ../rules/display
import ../rules/kinds { Kind }
import ../rules/orders { Orders }
import ../rules/sockets
import ../rules/world { World, shipments_kept }
import ./shot { vec }

test "a parcel starts on its tile, and is far off before the world forgets it" {
  shipments = [Shipment { tile: 0, ride: carton.Ride { line: 0, starts_at: 0 }, tick: 5000 }]
  expect leaving(Time { tick: 5000 }, shipments)[1].middle == vec(display.tile_middle(0))
  forgotten = Time { tick: 5000 + shipments_kept / 2 * carton.ticks_between_cartons }
  expect leaving(forgotten, shipments).all(part => part.middle.x > 100_000)
}

// Runs one tick, and returns the number of cartons that were shipped from the air.
fn expect_wrapped_in_place(edit world: World) -> Int {
  (before, time) = (copy world.factory.display, Time { tick: world.factory.now })
  world.run(1)
  var in_flight = 0
  for tile, place in before {
    box = place else continue
    if world.factory.display[tile]?.ride == box.ride { continue }
    middle = cartons.middle_of(time, box.ride, tile)
    expect leaving(time, world.shipments).any(part => (part.middle - middle).length() < 1)
    in_flight += Int(time.tick < box.ride.ends_at() + cartons.flight_ticks)
  }

  in_flight
}

test "a carton that's replaced while it's still in the air is wrapped where it is" {
  var world = World(1)
  world.paint(display.tile_middle(900), 60, :white)
  world.run(60)
  world.paint(display.tile_middle(900), 60, :milk)
  world.run(carton.ride_ticks + 4)
  expect expect_wrapped_in_place(edit world) == 1
}

test "no carton leaves the picture except as a parcel, whenever its tile is painted" (
  dabs: [(u8, Kind, u8); 4],
) {
  set_time_limit(2m)

  // Empty cartons will do, and are quicker.
  var world = World(1)
  for id in 0..sockets.count { world.set_arm(id, false) }

  // The sweep clears one of these tiles at about the time that the first rush cartons land.
  var sweep = Orders()
  for _ in 0..carton.berth_count + 4 { _ = sweep.next() }
  tiles = [sweep.next().tile, 900]
  for (which, kind, ticks) in dabs {
    world.paint(display.tile_middle(tiles[which % 2]), 60, kind)
    world.run(ticks % 128)
  }

  world.run(carton.ride_ticks - world.factory.now)
  for _ in 0..600 { _ = expect_wrapped_in_place(edit world) }
}
