// Paint goes a tile at a time. These join the steps up, and show that each tile stays met.
part of orders

import ../carton { Berth, HollowId, Tile }
import ../factory { Factory, has_taken }

// A step that leaves a tile alone can come before or after the one that paints it.
proof fn steps_join(
  first: Orders,
  second: Orders,
  third: Orders,
  one: Factory,
  two: Factory,
  three: Factory,
  tile: Tile,
) {
  require two.differs_only_in_berths(one) and two.has_rides_of(one)
  claim if is_left_alone(first, second, one, two, tile)
      and is_left_alone(second, third, two, three, tile) {
    is_left_alone(first, third, one, three, tile)
  }

  claim if is_left_alone(first, second, one, two, tile)
      and follows_paint(second, third, two, three, tile) {
    follows_paint(first, third, one, three, tile)
  }

  claim if follows_paint(first, second, one, two, tile)
      and is_left_alone(second, third, two, three, tile) {
    follows_paint(first, third, one, three, tile)
  }

  factory.rides_decide_newest(one, two, tile)
  if not differs(first, second, tile) { prove first.assortment(tile) == second.assortment(tile) }
  if not differs(second, third, tile) { prove second.assortment(tile) == third.assortment(tile) }
}

proof fn paint_keeps_it_met(before: Orders, after: Orders, was: Factory, now: Factory, tile: Tile) {
  require now.differs_only_in_berths(was) and now.has_rides_of(was)
  require follows_paint(before, after, was, now, tile)
  claim if before.is_met(was, tile) { after.is_met(now, tile) }
}
