// How an arm chooses a chocolate and a hollow. It only proposes: the factory decides.
import ./arm { Plan, Waypoint, can_reach, has_time, is_reachable_in_time }
import ./carton { Berth, Carton, HollowId, Ride }
import ./factory { Factory }
import ./floor { Point, Tick }
import ./hoppers
import ./kinds { Kind, kind_count }
import ./routes { Stop }
import ./sockets { Socket, SocketId }
import ./track { Lane, Pocket, Spot, Track }

part proofs/planner

// An arm won't hold a chocolate for longer than this, waiting for a carton to come.
const longest_carry = 70

// A place that chocolates pass through. Its lane is counted as on a slat that isn't flipped.
pub data Approach { spot: Spot, lane: Lane, place: Point }

// These belts really do pass through each place, and an arm at `base` can reach it.
pub spec fn are_usable(approaches: [Approach], belts: Track, base: Point) -> Bool {
  every approach in approaches {
    belts.has_spot(approach.spot)
      and approach.place == track.place_in_lane(belts.stop_at(approach.spot).pose, approach.lane)
      and can_reach(base, approach.place)
  }
}

// The places where an arm can pick: on its own side of the line, with nothing over them.
pub fn approaches(belts: Track, socket: Socket) -> List<Approach> {
  claim are_usable(result, belts, socket.base)

  var found = List<Approach>()
  nearby = belts.spots_where(
    stop => stop.pose.middle.is_within(arm.reach + floor.belt_half_width + 100, socket.base)
  )
  overpass = nearby.map(spot => belts.stop_at(spot)).filter(stop => stop.shape == :overpass)
  for spot in nearby {
    stop = belts.stop_at(spot)
    for lane in 0..floor.lane_count {
      place = track.place_in_lane(stop.pose, lane)
      is_on_its_side = (place.y - socket.base.y) * socket.side >= 0
      if not is_on_its_side or not can_reach(socket.base, place) { continue }
      if not is_covered(place, stop, socket, overpass) {
        found.push(Approach { spot, lane, place })
      }
    }
  }

  found
}

fn is_covered(place: Point, stop: Stop, socket: Socket, overpass: [Stop]) -> Bool {
  neighbor = Point { x: socket.base.x - arm.reach, y: socket.base.y }
  is_under_belt = stop.shape == :underpass
    and overpass.any(above => above.pose.middle.is_within(floor.belt_half_width + 100, place))
  is_under_belt or hoppers.covers(place) or neighbor.is_within(sockets.radius, place)
}

// A chocolate that the arm could fetch. Its cost is roughly the tick when it could be over the
// line.
data Offer { pocket: Pocket, pickup: Waypoint, cost: Int }

// The plans that an arm weighs. It picks at one of its approaches when the slats are at their
// stops, and doesn't carry for long.
spec fn is_considered(plan: Plan, belts: Track, approaches: [Approach], not_before: Tick) -> Bool {
  plan.pickup.tick >= not_before
    and plan.pickup.tick % track.ticks_per_stop == 0
    and plan.drop.tick - plan.pickup.tick <= longest_carry
    and any approach in approaches { picks_at(plan, belts, approach) }
}

spec fn picks_at(plan: Plan, belts: Track, approach: Approach) -> Bool {
  belts.has_spot(approach.spot)
    and plan.pickup.place == approach.place
    and plan.pocket == belts.pocket_at(approach.spot, approach.lane, plan.pickup.tick)
}

// The first carton is ahead of the second on the same line.
spec fn is_ahead(factory: Factory, first: Berth, second: Berth) -> Bool {
  factory.berths[first] is some(one)
    and factory.berths[second] is some(other)
    and one.ride.line == other.ride.line
    and one.ride.starts_at < other.ride.starts_at
}

// A plan for the carton that will be first to leave the arm's range, of those that it can help.
// The pickup is at `not_before` or later.
pub fn choose(factory: Factory, id: SocketId, approaches: [Approach], not_before: Tick) -> Plan? {
  proved require factory.arms.get(id) is some(picker)
    and picker.base == sockets.all[id].base
    and picker.task is :resting(_)
  proved require are_usable(approaches, factory.track, sockets.all[id].base)

  // The factory will accept whatever this proposes.
  claim if result is some(plan) {
    factory.is_sound(id, plan) and plan.pickup.tick >= not_before
  }

  // It never passes over a more urgent carton that it could serve.
  claim every rival: Plan {
    if result is some(plan)
        and factory.is_sound(id, rival)
        and is_considered(rival, factory.track, approaches, not_before) {
      not is_ahead(factory, rival.berth, plan.berth)
    }
  }

  socket = sockets.all[id]
  berths = berths_in_range(factory, socket)
  if berths.is_empty() { return none }

  start = Waypoint { place: factory.arms[id].hand_at(factory.now), tick: factory.now }
  offers =
    best_offers(factory, socket, approaches, start, not_before, kinds_wanted(factory, berths))
  prove every plan: Plan {
    if can_keep(factory, socket.base, start, not_before, plan) { factory.is_sound(id, plan) }
  } by {
    kept_plan_is_sound(factory, id, start, not_before, plan)
  }

  // It goes the other way too, so a carton that `any_plan` can't help has no sound plan.
  prove every rival: Plan {
    if factory.is_sound(id, rival) and rival.pickup.tick >= not_before {
      can_keep(factory, socket.base, start, not_before, rival)
        and may_need(factory, socket.base, rival.berth)
    }
  }

  for rank, berth in berths {
    plan = quickest_plan(factory, socket, berth, start, offers) else continue
    prove can_keep(factory, socket.base, start, not_before, plan)

    // The handiest chocolates aren't the only ones, so look harder before passing a carton over.
    for tried, urgent in berths[..rank] {
      invariant every i in 0..tried {
        is_hopeless(factory, socket.base, start, approaches, not_before, berths[i])
      }

      if any_plan(factory, socket, urgent, start, approaches, not_before) is some(rescue) {
        return rescue
      }
    }

    return plan
  }

  none
}

// The cartons with gaps that are in range or about to be, with the farthest along first.
fn berths_in_range(factory: Factory, socket: Socket) -> List<Berth> {
  claim every rank, berth in result {
    every other: Berth {
      if is_ahead(factory, other, berth) and may_need(factory, socket.base, other) {
        any i in 0..rank { result[i] == other }
      }
    }
  }

  var found = List<(Int, Berth)>()
  for berth, place in factory.berths {
    invariant every (ahead, listed) in found {
      is_listed(factory, socket, listed) and ahead == lead(factory, socket, listed)
    }

    invariant every done in 0..berth {
      if is_listed(factory, socket, done) {
        any item in found { item.1 == done }
      }
    }

    box = place else continue
    if box.ride.line != socket.line { continue }
    ahead = socket.base.x - box.ride.middle(factory.now).x
    if 0 < ahead < arm.reach + carton.width and box.gap_count() > 0 { found.push((ahead, berth)) }
  }

  found.sort()
  prove every item in found {
    is_listed(factory, socket, item.1) and item.0 == lead(factory, socket, item.1)
  }

  prove every berth: Berth {
    if is_listed(factory, socket, berth) {
      any item in found { item.1 == berth }
    }
  }

  prove every j in 0..found.size {
    every i in 0..j { found[i].0 <= found[j].0 }
  }

  found.map(((_, berth)) => berth)
}

// For each kind, whether any of these cartons has a gap for it.
fn kinds_wanted(factory: Factory, berths: [Berth]) -> [Bool; kind_count] {
  var is_wanted = [false; kind_count]
  for berth in berths {
    box = factory.berths[berth] else continue
    for hollow in box.hollows {
      if hollow.holds is none { is_wanted[Int(hollow.meant_for)] = true }
    }
  }

  is_wanted
}

// The handiest unclaimed chocolate of each kind that's wanted.
fn best_offers(
  factory: Factory,
  socket: Socket,
  approaches: [Approach],
  start: Waypoint,
  not_before: Tick,
  is_wanted: [Bool; kind_count],
) -> List<Offer?> {
  proved require are_usable(approaches, factory.track, socket.base)
  claim are_good(result, factory, socket.base, start, not_before)

  var offers: List<Offer?> = List.filled(kind_count, none)
  for approach in approaches {
    // A slat is exactly at a stop on every fifth tick.
    arrival = max(start.tick + arm.ticks_to_move(start.place, approach.place), not_before)
    tick = arrival.round_up(track.ticks_per_stop)
    pocket = factory.track.pocket_at(approach.spot, approach.lane, tick)
    kind = factory.pockets[pocket] else continue
    if not is_wanted[Int(kind)] { continue }
    cost = tick + (approach.place.y - floor.line_y(socket.line)).abs() / arm.hand_speed
    if offers[Int(kind)] is some(best) and best.cost <= cost { continue }
    if factory.is_pocket_claimed(pocket) { continue }
    prove is_reachable_in_time(socket.base, start, Waypoint { place: approach.place, tick })
    offers[Int(kind)] = Offer { pocket, pickup: Waypoint { place: approach.place, tick }, cost }
  }

  offers
}

fn quickest_plan(
  factory: Factory,
  socket: Socket,
  berth: Berth,
  start: Waypoint,
  offers: [Offer?],
) -> Plan? {
  claim if result is some(plan) {
    (plan.berth, plan.start) == (berth, start)
      and offers.get(Int(plan.kind)) is some(some(offer))
      and (plan.pocket, plan.pickup) == (offer.pocket, offer.pickup)
      and can_fill(factory, socket.base, plan)
  }

  box = try factory.berths[berth]
  var quickest: Plan? = none
  for hollow, wanted in box.hollows {
    if wanted.holds is not none { continue }
    offer = offers[Int(wanted.meant_for)] else continue
    drop = earliest_drop(socket.base, offer.pickup, box.ride, hollow) else continue
    if quickest is some(best) and best.drop.tick <= drop.tick { continue }
    if factory.is_hollow_claimed(berth, hollow) { continue }
    quickest = Plan {
      kind: wanted.meant_for,
      pocket: offer.pocket,
      berth,
      hollow,
      start,
      pickup: offer.pickup,
      drop,
    }
  }

  quickest
}

// For each hollow, tries every chocolate that will come by before that hollow is out of range.
fn any_plan(
  factory: Factory,
  socket: Socket,
  berth: Berth,
  start: Waypoint,
  approaches: [Approach],
  not_before: Tick,
) -> Plan? {
  proved require are_usable(approaches, factory.track, socket.base)
  claim if result is some(plan) {
    plan.berth == berth and can_keep(factory, socket.base, start, not_before, plan)
  }

  claim if result is none {
    is_hopeless(factory, socket.base, start, approaches, not_before, berth)
  }

  box = try factory.berths[berth]
  first_tick = max(start.tick, not_before).round_up(track.ticks_per_stop)
  for hollow, wanted in box.hollows {
    invariant every rival: Plan {
      if rival.berth == berth
          and is_option(factory, socket.base, start, approaches, not_before, rival) {
        rival.hollow >= hollow
      }
    }

    if wanted.holds is not none { continue }
    target = box.ride.place_of(hollow, start.tick)
    last_drop = start.tick + (socket.base.x - arm.clearance - target.x) / carton.speed
    if last_drop < start.tick + 2 * arm.dip_ticks { continue }
    for tried, approach in approaches {
      invariant every rival: Plan {
        if (rival.berth, rival.hollow) == (berth, hollow)
            and is_option(factory, socket.base, start, approaches, not_before, rival) {
          every i in 0..tried { not picks_at(rival, factory.track, approaches[i]) }
        }
      }

      last_pickup = last_drop - arm.dip_ticks - (target.y - approach.place.y).abs() / arm.hand_speed
      prove every rival: Plan {
        if (rival.berth, rival.hollow) == (berth, hollow)
            and is_option(factory, socket.base, start, approaches, not_before, rival)
            and picks_at(rival, factory.track, approach) {
          rival.pickup.tick <= last_pickup and is_reachable_in_time(socket.base, start, Waypoint {
            place: approach.place,
            tick: last_pickup,
          })
        }
      } by {
        crossing_takes_time(socket.base, rival.pickup, rival.drop)
        later_is_in_time(socket.base, start, rival.pickup, last_pickup)
      }

      if not has_time(start, Waypoint { place: approach.place, tick: last_pickup }) { continue }
      if factory.is_hollow_claimed(berth, hollow) { break }
      for tick in first_tick..=last_pickup by track.ticks_per_stop {
        invariant tick % track.ticks_per_stop == 0
        invariant every rival: Plan {
          if (rival.berth, rival.hollow) == (berth, hollow)
              and is_option(factory, socket.base, start, approaches, not_before, rival)
              and picks_at(rival, factory.track, approach) {
            rival.pickup.tick >= tick
          }
        }

        pickup = Waypoint { place: approach.place, tick }
        if not has_time(start, pickup) { continue }
        pocket = factory.track.pocket_at(approach.spot, approach.lane, tick)
        prove factory.track.place_of(pocket, tick) == approach.place
        if factory.pockets[pocket] != wanted.meant_for { continue }
        drop = earliest_drop(socket.base, pickup, box.ride, hollow) else continue
        if factory.is_pocket_claimed(pocket) { continue }
        return Plan { kind: wanted.meant_for, pocket, berth, hollow, start, pickup, drop }
      }
    }
  }

  none
}

fn earliest_drop(base: Point, pickup: Waypoint, ride: Ride, hollow: HollowId) -> Waypoint? {
  claim if result is some(drop) {
    drop.place == ride.place_of(hollow, drop.tick) and is_reachable_in_time(base, pickup, drop)
  }

  claim every drop: Waypoint {
    if drop.tick - pickup.tick <= longest_carry
        and is_reachable_in_time(base, pickup, drop)
        and drop.place == ride.place_of(hollow, drop.tick) {
      result is not none
    }
  }

  to_line = (ride.place_of(hollow, pickup.tick).y - pickup.place.y).abs()
  prove every drop: Waypoint {
    if is_reachable_in_time(base, pickup, drop) and drop.place == ride.place_of(hollow, drop.tick) {
      drop.tick - pickup.tick >= arm.dip_ticks + to_line / arm.hand_speed
    }
  } by {
    crossing_takes_time(base, pickup, drop)
  }

  for ticks in arm.dip_ticks + to_line / arm.hand_speed..longest_carry + 1 {
    invariant every drop: Waypoint {
      if is_reachable_in_time(base, pickup, drop)
          and drop.place == ride.place_of(hollow, drop.tick) {
        drop.tick >= pickup.tick + ticks
      }
    }

    tick = pickup.tick + ticks
    drop = Waypoint { place: ride.place_of(hollow, tick), tick }
    if drop.place.x > base.x - arm.clearance { break }
    if can_reach(base, drop.place) and has_time(pickup, drop) { return drop }
    prove not is_reachable_in_time(base, pickup, drop)
  }

  none
}
