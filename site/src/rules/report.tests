import random
import ./carton
import ./display
import ./floor { Tick }
import ./helpers {
  first_visit, give_all, minute, on_lines, only, paint_all, restore_dab, world_without_arms,
}
import ./hoppers
import ./layout { Setting }
import ./planner
import ./track { Spot }

test "on a first visit, only the third line is short of arms and has left gaps" {
  for line, row in of_lines(first_visit()) {
    expect row.line == line and row.arms == if line == 2 { 15 } else { 20 }
    expect row.gaps == if line == 2 { [0, 4, 0, 3, 4, 31, 0, 2] } else { [0; 8] }
    expect row.cut_off.is_empty()
  }
}

test "a carton's gaps are reported for just a minute, though it's replaced at once" {
  var world = world_without_arms()
  world.paint(display.tile_middle(900), 340, :blueberry)
  world.run(1)
  restore_dab(edit world, 900, 340, :milk)
  world.run(carton.ride_ticks - 1)

  // The pictures' first blueberries come down the first line later than this.
  for (ticks, gaps) in [(0, 0), (1, 25), (100, 25)] {
    world.run(ticks)
    expect of_lines(world)[0].gaps[Int(Kind.blueberry)] == gaps
  }

  expect world.factory.display[900]?.ride.line == 1

  // The first line has a carton come off every 112 ticks, so 33 do in a minute that starts with
  // one.
  world.run(minute - 101)
  expect of_lines(world)[0].gaps.sum() == 33 * 25
  world.run(1)
  expect of_lines(world)[0].gaps.sum() == 32 * 25
}

test "the gaps are those that someone at the end of each line would have counted in the last minute" {
  set_time_limit(2m)
  var world = World(1), seen = List<(Tick, Line, Kind)>()
  give_all(edit world, only([:dark, :cherry, :white], is_melting: true))
  for now in 0..3 * minute {
    if now % 200 == 0 { restore_dab(edit world, 900, 340, Kind.all[now / 200 % 8]) }

    for place in world.factory.berths {
      box = place else continue
      if box.ride.middle(now).x != carton.line_end_x { continue }
      for hollow in box.hollows {
        if hollow.holds is none { seen.push((now, box.ride.line, hollow.meant_for)) }
      }
    }

    world.run(1)
    if now % 31 != 0 { continue }
    var expected = [[0; 8]; 7]
    for (tick, line, kind) in seen {
      if tick > now - minute { expected[line][Int(kind)] += 1 }
    }

    expect of_lines(world).map(row => row.gaps) == expected
  }

  expect seen.size > 3000
}

fn hollows_on(world: World, line: Line) -> List<carton.Hollow> {
  on_lines(world.factory).filter(box => box.ride.line == line).flat_map(box => box.hollows)
}

fn wants(world: World, line: Line, kind: Kind) -> Bool {
  hollows_on(world, line).any(hollow => hollow.holds is none and hollow.meant_for == kind)
}

test "with every recipe empty, each line is cut off at once from just the kinds that it wants" {
  var world = first_visit()
  give_all(edit world, only([]))
  for line, row in of_lines(world) {
    expect row.cut_off == Kind.all.filter(kind => wants(world, line, kind))
    expect 0 < row.cut_off.size
  }

  expect of_lines(world).any(row => row.cut_off.size < 8)
}

fn set_switch(edit world: World, switch: Size, setting: Setting) {
  while world.factory.track.routes.settings[switch] != setting { world.throw_switch(switch) }
}

// Only the top one of four loops has had cherries for three minutes, and no box wants anything
// else.
fn cherries_on_top_loop() -> World {
  var world = first_visit()
  paint_all(edit world, :cherry)
  for switch in 0..10 { set_switch(edit world, switch, :through) }
  expect world.factory.track.loops.size == 4
  give_all(edit world, only([], is_melting: true))
  for id in 0..2 { world.set_recipe(id, only([:cherry], is_melting: true)) }
  world.run(3 * minute)
  world
}

fn cut_off_kinds(world: World) -> List<List<Kind>> { of_lines(world).map(row => row.cut_off) }

fn has_cherries(world: World, line: Line) -> Bool {
  hollows_on(world, line).any(hollow => hollow.holds == :cherry)
}

fn is_bare(world: World, line: Line) -> Bool {
  hollows_on(world, line).all(hollow => hollow.holds is none)
}

test "lines beside loops with no cherries are cut off, until the loops are joined" {
  set_time_limit(2m)
  var world = cherries_on_top_loop()
  for line in 0..floor.line_count {
    expect cut_off_kinds(world)[line] == if line < 2 { [] } else { [Kind.cherry] }
    expect is_bare(world, line) == (line >= 2)
  }

  for id in 2..8 { world.set_recipe(id, only([])) }
  for switch in 0..3 { set_switch(edit world, switch, :cross) }
  expect world.factory.track.loops.size == 1 and cut_off_kinds(world).all(kinds => kinds.is_empty())
  world.run(2 * minute)
  for line in 0..floor.line_count { expect has_cherries(world, line) }
}

test "an arm that's past a melting hopper is cut off, until the loop is reversed" {
  set_time_limit(2m)
  var world = cherries_on_top_loop()
  world.set_recipe(1, only([], is_melting: true))
  for along in 0..sockets.per_line { world.set_arm(sockets.per_line + along, along == 18) }
  top = world.factory.track.nearest_spot(floor.Point { x: 7000, y: 0 }, 100) else panic("no belt")
  if world.factory.track.stop_at(top).is_backward { world.reverse_loop(top) }
  expect cut_off_kinds(world)[1] == [:cherry]
  world.run(2 * minute)
  expect is_bare(world, 1)

  world.reverse_loop(top)
  expect cut_off_kinds(world)[1] == []
  world.run(2 * minute)
  expect has_cherries(world, 1)
}

// Sends a chocolate from each hopper that makes this kind, a stop at a time, for one lap or until
// it's melted. It finds the hoppers by their housings.
fn spots_reached(world: World, kind: Kind) -> Set<Spot> {
  var reached = Set<Spot>()
  for ring, stops in world.factory.track.loops {
    over = stops.map(stop => hoppers.places.find_where(at => at.is_within(480, stop.pose.middle)))
    for start, maker in over {
      if not (maker is some(id) and world.hoppers.recipes[id].kinds[Int(kind)]) { continue }
      for step in 0..stops.size {
        stop = (start + step) % stops.size
        if over[stop] is some(id)
            and world.hoppers.recipes[id].is_melting
            and not world.hoppers.recipes[id].kinds[Int(kind)] {
          break
        }

        reached.add(Spot { ring, stop })
      }
    }
  }

  reached
}

test "the kinds that are cut off are those that a slow walk of the belts can't bring to an arm" (
  seed: u16,
) {
  set_time_limit(2m)
  var world = world_without_arms(), rng = random.new(Int(seed))
  world.run(1500)

  // A few arms and a few kinds leave some kinds cut off, and others not.
  for _ in 0..20 { world.set_arm(rng.below(sockets.count), true) }
  for id in 0..hoppers.count {
    world.set_recipe(
      id,
      only(Kind.all.filter(_ => rng.below(3) == 0), is_melting: rng.below(2) == 0),
    )
  }

  for _ in 0..4 { world.throw_switch(rng.below(10)) }
  world.reverse_loop(Spot { ring: rng.below(world.factory.track.loops.size), stop: 0 })

  reported = cut_off_kinds(world)
  for kind in Kind.all {
    reached = spots_reached(world, kind)
    var is_served = [false; floor.line_count]
    for id, socket in sockets.all {
      if world.crew.posts[id].is_staffed
          and planner.approaches(world.factory.track, socket).any(at => reached.has(at.spot)) {
        is_served[socket.line] = true
      }
    }

    for line in 0..floor.line_count {
      expect reported[line].has(kind) == (wants(world, line, kind) and not is_served[line])
    }
  }
}
