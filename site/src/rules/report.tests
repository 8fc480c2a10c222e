import ./carton
import ./display
import ./floor { Tick }
import ./recipe { only }
import ./world { first_visit, give_all }

const minute = 3600

test "on a first visit, only the third line is short of arms and has left gaps" {
  for line, row in of_lines(first_visit()) {
    expect row.line == line and row.arms == if line == 2 { 15 } else { 20 }
    expect row.gaps == if line == 2 { [0, 4, 0, 3, 4, 31, 0, 2] } else { [0; 8] }
  }
}

test "a carton's gaps are reported for just a minute, though it's replaced at once" {
  var world = World(1)
  for id in 0..sockets.count { world.set_arm(id, false) }
  world.paint(display.tile_middle(900), 340, :blueberry)
  world.run(1)
  world.paint(display.tile_middle(900), 340, :milk)
  world.run(carton.ride_ticks - 1)

  // The pictures' first blueberries come down the first line later than this.
  for (ticks, gaps) in [(0, 0), (1, 25), (100, 25)] {
    world.run(ticks)
    expect of_lines(world)[0].gaps[Int(Kind.blueberry)] == gaps
  }

  expect world.factory.display[900]?.ride.line == 1

  // The first line has a carton come off every 112 ticks, so 33 do in a minute that starts with
  // one.
  world.run(minute - 101)
  expect of_lines(world)[0].gaps.sum() == 33 * 25
  world.run(1)
  expect of_lines(world)[0].gaps.sum() == 32 * 25
}

test "the gaps are those that someone at the end of each line would have counted in the last minute" {
  set_time_limit(2m)
  var world = World(1), seen = List<(Tick, Line, Kind)>()
  give_all(edit world, only([:dark, :cherry, :white], is_melting: true))
  for now in 0..3 * minute {
    if now % 200 == 0 {
      world.paint(display.tile_middle(900), 340, Kind.all[now / 200 % 8])
    }

    for place in world.factory.berths {
      box = place else continue
      if box.ride.middle(now).x != carton.line_end_x { continue }
      for hollow in box.hollows {
        if hollow.holds is none { seen.push((now, box.ride.line, hollow.meant_for)) }
      }
    }

    world.run(1)
    if now % 31 != 0 { continue }
    var expected = [[0; 8]; 7]
    for (tick, line, kind) in seen {
      if tick > now - minute { expected[line][Int(kind)] += 1 }
    }

    expect of_lines(world).map(row => row.gaps) == expected
  }

  expect seen.size > 3000
}
