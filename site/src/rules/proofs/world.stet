// Unloading and packing leave every tile waiting, or with a newest carton that suits it.
part of world

import ../carton { Berth, Tile }
import ../factory { Factory }
import ../orders { Orders }

// The carton that comes off is the oldest, so it's only its tile's newest if there's no other.
proof fn unloading_keeps_it_met(
  wanted: Orders,
  was: Factory,
  now: Factory,
  berth: Berth,
  tile: Tile,
) {
  require is_on_schedule(was, was.now) and wanted.is_met(was, tile)
  require now.berths[berth] is none
    and every other: Berth { other == berth or now.berths[other] == was.berths[other] }
  require if was.berths[berth] is some(done) {
    done.ride.starts_at + carton.ride_ticks == was.now
      and now.display == was.display.with_item_at(done.tile, some(done))
  } else {
    now.display == was.display
  }

  claim wanted.is_met(now, tile)
}

proof fn packing_keeps_them_met(wanted: Orders, was: Factory, now: Factory) {
  require wanted.are_all_met(was)
  require factory.has_same_cartons(was.berths, now.berths) and now.display == was.display
  claim wanted.are_all_met(now) and now.has_rides_of(was)
}
