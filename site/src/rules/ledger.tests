import ./carton { Order, ride_ticks }
import ./helpers { lit_lamps, plain_track, run_to }
import ./kinds { Kind }

fn lit_lamps_at(edit factory: Factory, tick: floor.Tick) -> List<Int> {
  run_to(edit factory, tick)
  lit_lamps(factory)
}

test "a line's lamp is lit for ten seconds after a gap, though the gap stays on display" {
  var factory = Factory(plain_track(), [])
  factory.load(0, 4, Order { tile: 7, assortment: [Kind.rose; 25] })
  expect lit_lamps_at(edit factory, ride_ticks) == []

  factory.unload(0)
  expect lit_lamps_at(edit factory, ride_ticks) == [4]
  expect lit_lamps_at(edit factory, ride_ticks + 599) == [4]
  expect lit_lamps_at(edit factory, ride_ticks + 600) == []
  expect Ledger.of(factory).gaps == 25
}
