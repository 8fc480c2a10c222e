import ./rules/helpers { restore_dab }
import ./rules/kinds { Kind }

// The kind in the middle of the carton that's seen on tile 900, and how many are flying to it.
fn sight_of_tile(world: World) -> (Kind?, Int) {
  time = Time { tick: world.factory.now }
  staying = staying_cartons(time, world)
  flying = (staying + world.factory.display.filter_map(place => place)).count(
    box => box.tile == 900 and not has_landed(time, box.ride)
  )
  (carton_seen_on(time, world, staying, 900)?.hollows[12].meant_for, flying)
}

test "each carton is seen on its tile until the next has landed, even if that follows it closely" {
  var world = World(1)
  for (kind, ticks) in [(Kind.white, 320), (Kind.milk, 64), (Kind.rose, 1)] {
    restore_dab(edit world, 900, 60, kind)
    world.run(ticks)
  }

  // They come off their lines 0, 320 and 384 ticks after the first does, and fly for 130.
  for (tick, seen, flying) in [
    (129, none, 1),
    (130, some(Kind.white), 0),
    (321, some(Kind.white), 1),
    (449, some(Kind.white), 2),
    (450, some(Kind.milk), 1),
    (513, some(Kind.milk), 1),
    (514, some(Kind.rose), 0),
  ] {
    world.run(carton.ride_ticks + tick - world.factory.now)
    expect sight_of_tile(world) == (seen, flying)
  }
}
