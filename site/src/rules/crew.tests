// Checks each choice on a busy floor against a slow search, which calls nothing in the planner.
import ./arm { Plan, Waypoint, can_reach, has_time }
import ./carton { Berth, Carton }
import ./floor
import ./helpers { busiest_world }
import ./hoppers
import ./layout
import ./sockets { Socket }
import ./track { Pocket, Slat, Spot }
import ./world { World }

// What an arm had before it when it chose. `rivals` has the plans that other arms had made by then.
data Choice { socket: Socket, start: Waypoint, not_before: Tick, rivals: List<Plan> }

// An arm picks no nearer to the line than it stands, and from under no machinery.
fn may_pick(belts: Track, socket: Socket, slat: Slat, pickup: Waypoint) -> Bool {
  (place, line_y) = (pickup.place, floor.line_y(socket.line))
  is_outside = if socket.base.y < line_y {
    place.y <= socket.base.y
  } else {
    place.y >= socket.base.y
  }

  if not is_outside or hoppers.covers(place) { return false }
  if sockets.all.any(other => other.base.is_within(sockets.radius, place)) { return false }
  belts.stop_of(slat, pickup.tick).shape != :underpass
    or belts
      .spots_where(stop => stop.shape == :overpass and stop.pose.middle.is_within(800, place))
      .is_empty()
}

// Each unclaimed pocket that the hand could meet at one of its stops, up to a tick.
fn Choice.pickups(self, belts: Track, until: Tick) -> List<(Pocket, Waypoint)> {
  var found = List<(Pocket, Waypoint)>()
  for slat in 0..layout.slat_count {
    // No slat moves 40 in a tick.
    farthest = arm.reach + floor.belt_half_width + 40 * (until - @start.tick)
    if not belts.stop_of(slat, @start.tick).pose.middle.is_within(farthest, @socket.base) {
      continue
    }

    for tick in max(@start.tick, @not_before).round_up(5)..until by 5 {
      for lane in 0..floor.lane_count {
        pocket = track.pocket_of(slat, lane)
        pickup = Waypoint { place: belts.place_of(pocket, tick), tick }
        if can_reach(@socket.base, pickup.place)
            and has_time(@start, pickup)
            and may_pick(belts, @socket, slat, pickup)
            and not @rivals.any(rival => rival.pocket == pocket) {
          found.push((pocket, pickup))
        }
      }
    }
  }

  found
}

fn Choice.could_serve(self, factory: Factory, berth: Berth, box: Carton) -> Bool {
  var gone_at = @start.tick
  while box.ride.middle(gone_at).x < @socket.base.x { gone_at += 1 }
  if gone_at == @start.tick or box.gap_count() == 0 { return false }

  for (pocket, pickup) in @pickups(factory.track, gone_at) {
    for id, hollow in box.hollows {
      if hollow.holds is not none or factory.pockets[pocket] != hollow.meant_for { continue }
      if @rivals.any(rival => rival.berth == berth and rival.hollow == id) { continue }
      for tick in pickup.tick..=pickup.tick + 70 {
        drop = Waypoint { place: box.ride.place_of(id, tick), tick }
        if can_reach(@socket.base, drop.place) and has_time(pickup, drop) { return true }
      }
    }
  }

  false
}

// Runs the world, and returns the number of times that an arm passed over a carton with gaps.
fn expect_urgent_first(edit world: World, ticks: Tick, not_before: Tick = 0) -> Int {
  var passed_over = 0
  for _ in 0..ticks {
    now = world.factory.now
    world.run(1)
    for id, picker in world.factory.arms {
      :fetching(plan) = picker.task else continue
      if plan.start.tick != now { continue }

      // The arms choose in the order of their sockets.
      rivals = world.factory.arms[..id].filter_map(other => other.plan())
        + world.factory.arms[id..]
          .filter_map(other => other.plan())
          .filter(rival => rival.start.tick < now)
      choice = Choice { socket: sockets.all[id], start: plan.start, not_before, rivals }
      passed_over += choice.expect_best(world.factory, plan)
    }
  }

  passed_over
}

fn Choice.expect_best(self, factory: Factory, plan: Plan) -> Int {
  served = factory.berths[plan.berth] else panic("the plan has no carton")
  expect plan.pickup.tick >= @not_before and served.ride.line == @socket.line

  // A search that found nothing would pass the rest. It's slow, so it's only tried now and then.
  if plan.start.tick % 16 == 0 { expect @could_serve(factory, plan.berth, served) }

  var passed_over = 0
  for berth, place in factory.berths {
    box = place else continue
    if box.ride.line != served.ride.line or box.ride.starts_at >= served.ride.starts_at { continue }
    expect not @could_serve(factory, berth, box)
    passed_over += Int(box.gap_count() > 0 and box.ride.middle(factory.now).x < @socket.base.x)
  }

  passed_over
}

test "on the opening floor, no arm passes over a more urgent carton that it could serve" {
  set_time_limit(2m)
  var world = World(1)
  world.run(4000)
  expect expect_urgent_first(edit world, 600) > 500
}

test "nor does any arm of a full crew, while the belts are switched and reversed" {
  set_time_limit(2m)
  var world = busiest_world(2)
  for switch in 0..10 {
    world.throw_switch(switch)
    if switch % 3 == 0 { world.reverse_loop(Spot { ring: 0, stop: 0 }) }
    settled_at = world.factory.now + 30
    expect expect_urgent_first(edit world, 47, not_before: settled_at) > 50
  }
}
