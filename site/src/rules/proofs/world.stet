// Each step of a tick leaves every tile waiting, or with a newest carton that suits it.
part of world

import ../carton { Berth, HollowId, Order, Tile }
import ../factory { Factory }
import ../orders { Orders }

// The carton that comes off is the oldest, so it's only its tile's newest if there's no other.
proof fn unloading_keeps_it_met(
  wanted: Orders,
  was: Factory,
  now: Factory,
  berth: Berth,
  tile: Tile,
) {
  require is_on_schedule(was, was.now) and wanted.is_met(was, tile)
  require now.berths[berth] is none
    and every other: Berth { other == berth or now.berths[other] == was.berths[other] }
  require if was.berths[berth] is some(done) {
    done.ride.starts_at + carton.ride_ticks == was.now
      and now.display == was.display.with_item_at(done.tile, some(done))
  } else {
    now.display == was.display
  }

  claim wanted.is_met(now, tile)

  prove every other: Berth {
    if now.is_newest(other, tile) { was.is_newest(other, tile) }
  }

  prove if was.berths[berth]?.tile == tile and not now.is_making(tile) {
    was.is_newest(berth, tile)
  }
}

proof fn loading_keeps_it_met(
  before: Orders,
  after: Orders,
  was: Factory,
  now: Factory,
  berth: Berth,
  order: Order,
  tile: Tile,
) {
  require is_on_schedule(was, was.now) and before.is_met(was, tile)
  require was.berths[berth] is none
    and every other: Berth { other == berth or now.berths[other] == was.berths[other] }
  require now.berths[berth] is some(box)
    and box.is_fresh_for(order)
    and box.ride.starts_at == was.now
  require if tile == order.tile {
    every hollow: HollowId { order.assortment[hollow] == after.kind_at(tile, hollow) }
  } else {
    not orders.differs(before, after, tile)
      and after.rush.has(tile) == before.rush.has(tile)
      and now.display[tile] == was.display[tile]
  }

  claim after.is_met(now, tile)

  prove every other: Berth {
    now.is_newest(other, tile)
      == if tile == order.tile { other == berth } else { was.is_newest(other, tile) }
  }

  prove now.is_making(tile) == (tile == order.tile or was.is_making(tile))
}

proof fn packing_keeps_them_met(wanted: Orders, was: Factory, now: Factory) {
  require wanted.are_all_met(was)
  require factory.has_same_cartons(was.berths, now.berths) and now.display == was.display
  claim wanted.are_all_met(now) and now.has_rides_of(was)

  prove now.has_rides_of(was)
  prove every tile: Tile { wanted.is_met(now, tile) } by {
    factory.rides_decide_newest(was, now, tile)
  }
}
