// What the planner's helpers promise one another.
part of planner

import ../arm { Plan, Waypoint, is_reachable_in_time }
import ../carton { Berth }
import ../factory { Factory }
import ../floor { Point, Tick }
import ../kinds { Kind, kind_count }
import ../sockets { SocketId }
import ../track { Pocket }

// The chocolate is unclaimed, and the hand can meet it.
spec fn can_fetch(
  factory: Factory,
  base: Point,
  start: Waypoint,
  kind: Kind,
  pocket: Pocket,
  pickup: Waypoint,
) -> Bool {
  factory.pockets[pocket] == kind
    and not factory.is_pocket_claimed(pocket)
    and factory.track.place_of(pocket, pickup.tick) == pickup.place
    and is_reachable_in_time(base, start, pickup)
}

// The hollow is unclaimed and wants that kind, and the hand can get there from the pickup.
spec fn can_fill(factory: Factory, base: Point, plan: Plan) -> Bool {
  box = factory.berths[plan.berth] else return false
  box.hollows[plan.hollow].accepts(plan.kind)
    and not factory.is_hollow_claimed(plan.berth, plan.hollow)
    and box.ride.place_of(plan.hollow, plan.drop.tick) == plan.drop.place
    and is_reachable_in_time(base, plan.pickup, plan.drop)
}

spec fn can_keep(
  factory: Factory,
  base: Point,
  start: Waypoint,
  not_before: Tick,
  plan: Plan,
) -> Bool {
  plan.start == start
    and plan.pickup.tick >= not_before
    and can_fetch(factory, base, start, plan.kind, plan.pocket, plan.pickup)
    and can_fill(factory, base, plan)
}

spec fn are_good(
  offers: [Offer?],
  factory: Factory,
  base: Point,
  start: Waypoint,
  not_before: Tick,
) -> Bool {
  offers.size == kind_count and every kind: Kind {
    if offers[Int(kind)] is some(offer) {
      offer.pickup.tick >= not_before
        and can_fetch(factory, base, start, kind, offer.pocket, offer.pickup)
    }
  }
}

const are_sockets_beside_lines: Bool = sockets.all.all(socket => socket.base.x <= carton.line_end_x)

proof fn kept_plan_is_sound(
  factory: Factory,
  id: SocketId,
  start: Waypoint,
  not_before: Tick,
  plan: Plan,
) {
  require id < factory.arms.size and factory.arms[id].base == sockets.all[id].base
  require factory.arms[id].task is :resting(at)
    and start == Waypoint { place: at.place, tick: factory.now }
  require can_keep(factory, sockets.all[id].base, start, not_before, plan)
  claim factory.is_sound(id, plan)

  // A hollow that an arm can reach hasn't come to the end of its line.
  prove are_sockets_beside_lines
  prove sockets.all[id].base.x <= carton.line_end_x
}

spec fn is_option(
  factory: Factory,
  base: Point,
  start: Waypoint,
  approaches: [Approach],
  not_before: Tick,
  plan: Plan,
) -> Bool {
  can_keep(factory, base, start, not_before, plan)
    and is_considered(plan, factory.track, approaches, not_before)
}

spec fn is_hopeless(
  factory: Factory,
  base: Point,
  start: Waypoint,
  approaches: [Approach],
  not_before: Tick,
  berth: Berth,
) -> Bool {
  every plan: Plan {
    not (plan.berth == berth and is_option(factory, base, start, approaches, not_before, plan))
  }
}

// The carton has a gap, and hasn't passed the arm.
spec fn may_need(factory: Factory, base: Point, berth: Berth) -> Bool {
  factory.berths[berth] is some(box)
    and box.gap_count() > 0
    and box.ride.middle(factory.now).x < base.x
}

proof fn crossing_takes_time(base: Point, from: Waypoint, to: Waypoint) {
  require is_reachable_in_time(base, from, to)
  claim (to.place.y - from.place.y).abs() <= (to.tick - from.tick - arm.dip_ticks) * arm.hand_speed
}

proof fn later_is_in_time(base: Point, from: Waypoint, to: Waypoint, tick: Tick) {
  require is_reachable_in_time(base, from, to) and tick >= to.tick
  claim is_reachable_in_time(base, from, Waypoint { place: to.place, tick })
}

// How far the carton has to go before it's level with the arm.
spec fn lead(factory: Factory, socket: sockets.Socket, berth: Berth) -> Int {
  box = factory.berths[berth] else return 0
  socket.base.x - floor.line_start_x - (factory.now - box.ride.starts_at) * carton.speed
}

spec fn is_listed(factory: Factory, socket: sockets.Socket, berth: Berth) -> Bool {
  factory.berths[berth] is some(box)
    and box.ride.line == socket.line
    and box.gap_count() > 0
    and 0 < lead(factory, socket, berth) < arm.reach + carton.width
}
