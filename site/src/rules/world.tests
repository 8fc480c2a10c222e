import ./display
import ./helpers {
  Change, busiest_world, first_visit, give_all, lit_lamps, make, minute, only, paint_all,
  restore_dab, second, set_line_arms, world_without_arms,
}
import ./ledger { Ledger }
import ./report

// The gaps in the cartons on display that started down this line at `since` or later.
fn gaps_from(world: World, line: Line, since: Tick = 0) -> Int {
  world.factory.display
    .filter_map(place => place)
    .filter(box => box.ride.line == line and box.ride.starts_at >= since)
    .sum(box => box.gap_count())
}

fn arm_count(world: World) -> Int { world.crew.posts.count(post => post.is_staffed) }

test "only the line that's short of arms leaves gaps, and more arms put it right" {
  var world = World(1)
  world.run(5000)
  for line in 0..floor.line_count { expect (gaps_from(world, line) > 0) == (line == 2) }

  for along in 20..30 { world.set_arm(2 * sockets.per_line + along, true) }
  world.run(5000)
  expect gaps_from(world, 2, since: 5000) == 0
}

test "once the third line is full of arms, its lamp goes out, and then its gaps leave the report" {
  set_time_limit(2m)
  var world = first_visit()
  expect (arm_count(world), Ledger.of(world.factory).gaps, lit_lamps(world.factory))
    == (135, 44, [2])
  set_line_arms(edit world, 2, true)
  expect arm_count(world) == 135 + 23

  world.run(10 * second)
  expect Ledger.of(world.factory).gaps == 50 and lit_lamps(world.factory) == [2]
  world.run(10 * second)
  expect lit_lamps(world.factory) == []
  world.run(40 * second)
  expect report.of_lines(world)[2].gaps.sum() == 6
  world.run(10 * second)
  expect report.of_lines(world).all(row => row.gaps.sum() == 0)
  world.run(50 * second)
  expect Ledger.of(world.factory).gaps == 50
}

test "a socket that has no picking place gets one when a switch is thrown" {
  set_time_limit(2m)
  (is_thrown, expected) = each((false, 0), (true, 101))

  // It's the fifth from the left on the seventh line's upper side.
  id = 6 * sockets.per_line + 8
  var world = first_visit(), pickups = 0
  set_line_arms(edit world, 6, false)
  world.set_arm(id, true)

  // This is the left switch of the sixth line.
  if is_thrown { world.throw_switch(2) }
  for _ in 0..2 * minute {
    was_empty = world.factory.arms[id].held() is none
    world.run(1)
    pickups += Int(was_empty and world.factory.arms[id].held() is not none)
  }

  expect pickups == expected
}

test "a painted tile comes off the line as it was painted" {
  var world = World(1)
  world.run(1000)
  world.paint(display.tile_middle(900), 340, :blueberry)
  world.run(carton.ride_ticks + 20)
  expect world.factory.display[900]?.count_of(:blueberry) == 25
}

test "with no arms, the same chocolates come around again and the cartons stay empty" {
  var world = world_without_arms()
  world.run(carton.ride_ticks + 10 * ticks_between_cartons)
  expect Ledger.of(world.factory) == Ledger { made: 24_960, on_belts: 24_960, gaps: 250 }
}

test "a line's lamp stays lit though the carton that it left empty is replaced at once" {
  var world = world_without_arms()
  world.paint(display.tile_middle(900), 60, :white)
  world.run(1)
  restore_dab(edit world, 900, 60, :milk)
  world.run(carton.ride_ticks)
  expect ledger.lines_leaving_gaps(world.factory)[0]
  world.run(ticks_between_cartons)
  expect world.factory.display[900]?.ride.line == 1
  expect ledger.lines_leaving_gaps(world.factory)[0]
}

test "once every tile has been ordered, the oldest cartons are shipped to make room" {
  set_time_limit(2m)
  var world = World(1)
  world.run((carton.tile_count + 2) * ticks_between_cartons)
  ledger = Ledger.of(world.factory)
  expect world.shipments.map(shipment => Int(shipment.box.tile)) == [119, 120]
  expect ledger.shipped == 50 and ledger.on_belts > 20_000
  expect_balanced(ledger)
}

fn cartons_on_display(world: World) -> Int {
  world.factory.display.count(place => place is not none)
}

test "a tile with any paint at its turn keeps its carton till the next comes, and others are cleared" {
  set_time_limit(2m)
  var world = world_without_arms()
  world.run(carton.tile_count * ticks_between_cartons - 100)

  // The sweep is about to come back to these. They're all cherries, so this paint rushes nothing.
  (painted, wiped_early, wiped_late, plain) = (119, 120, 135, 136)
  for tile in [painted, wiped_early, wiped_late] {
    world.paint(display.place_of(tile, 24), 10, :cherry)
  }

  world.paint(display.place_of(wiped_early, 24), 10, none)
  world.run(100 + 4 * ticks_between_cartons)
  world.paint(display.place_of(wiped_late, 24), 10, none)
  expect world.shipments.map(shipment => Int(shipment.box.tile)) == [wiped_early, plain]
  expect world.factory.display[wiped_early] is none and world.factory.display[plain] is none

  world.run(carton.ride_ticks - 4 * ticks_between_cartons)
  expect world.factory.display[painted]?.ride.starts_at == 0
  expect world.factory.display[wiped_late]?.ride.starts_at == 2 * ticks_between_cartons
  world.run(1)
  expect world.factory.display[painted]?.ride.starts_at == carton.tile_count * ticks_between_cartons
  expect world.shipments.any(
    shipment => shipment.box.tile == painted and shipment.box.ride.starts_at == 0
  )
}

test "a display that's painted all over is whole in ten minutes, and stays so as shipping goes on" {
  set_time_limit(10m)
  var world = first_visit()
  world.paint(display.middle, 2 * display.half_width, :cherry)
  world.run(10 * minute)
  for _ in 0..5 {
    shipped = world.factory.shipped.sum()
    for _ in 0..minute / ticks_between_cartons {
      expect world.factory.display.all(
        place => place is some(box) and box.hollows.all(hollow => hollow.meant_for == :cherry)
      )
      world.run(ticks_between_cartons)
    }

    expect world.factory.shipped.sum() > shipped
  }

  expect_balanced(Ledger.of(world.factory))
}

test "with no paint, the display holds at most 793 cartons" {
  set_time_limit(2m)
  var world = world_without_arms(), most = 0
  for _ in 0..17 * minute / ticks_between_cartons {
    world.run(ticks_between_cartons)
    most = max(most, cartons_on_display(world))
  }

  expect most == 793
}

fn expect_balanced(ledger: Ledger) {
  expect ledger.made
    == ledger.on_belts
      + ledger.in_hands
      + ledger.on_lines
      + ledger.on_display
      + ledger.shipped
      + ledger.melted
}

// Watches the hands for one tick, as someone on the floor would.
fn expect_honest_tick(edit world: World) {
  (before, now) = (copy world.factory.arms, world.factory.now)
  world.run(1)
  for id, after in world.factory.arms {
    hand = before[id].hand_at(now)

    // Easing makes a hand's top speed half as much again as its average of 30.
    expect after.hand_at(now + 1).is_within(46, hand) and hand.is_within(1402, after.base)
    if before[id].task is :fetching(plan) and after.held() is not none {
      expect world.factory.track.place_of(plan.pocket, now) == hand
    }
  }
}

test "hands never jump or grab at thin air, however the viewer meddles" (steps: [(Change, u8); 4]) {
  set_time_limit(2m)
  var world = World(1)
  for id in 0..sockets.count { world.set_arm(id, id % sockets.per_line < 6) }
  world.run(300)
  for (change, ticks) in steps {
    make(edit world, change)
    for _ in 0..ticks % 64 { expect_honest_tick(edit world) }
    expect_balanced(Ledger.of(world.factory))
  }
}

test "with an arm in every socket, every plan is kept while every switch is thrown in turn" {
  set_time_limit(2m)
  var world = busiest_world(1)
  for turn in 0..30 {
    make(edit world, :throw(u8(turn)))
    if turn % 4 == 0 { make(edit world, :reverse(u8(turn))) }
    for _ in 0..67 { expect_honest_tick(edit world) }
  }

  ledger = Ledger.of(world.factory)
  expect ledger.on_lines > 3000
  expect_balanced(ledger)
}

test "an untouched shift runs just as it did before hoppers had recipes" {
  set_time_limit(2m)
  var world = first_visit()
  expect world.factory.made == [3466, 3838, 3830, 3701, 3719, 4683, 3750, 3672]
  world.run(14_200)
  expect world.factory.made == [5317, 4759, 6835, 6092, 6717, 7059, 6652, 9045]
  expect Ledger.of(world.factory) == Ledger {
    made: 52_476,
    on_belts: 23_936,
    in_hands: 56,
    on_lines: 3380,
    on_display: 19_528,
    shipped: 5576,
    gaps: 297,
  }
}

test "with every recipe empty, nothing more is made, and the belts run down" {
  set_time_limit(2m)
  var world = first_visit()
  before = copy world.factory
  give_all(edit world, only([]))
  expect world.factory == before

  world.run(minute)
  ledger = Ledger.of(world.factory)
  expect ledger.made == 30_659 and ledger.melted == 0 and ledger.on_belts < 20_000
}

test "with empty recipes and Melt, the belts are cleared, and every claimed chocolate is picked up" {
  set_time_limit(2m)
  var world = first_visit()
  before = copy world.factory
  give_all(edit world, only([], is_melting: true))
  expect world.factory == before

  for _ in 0..minute {
    arms = copy world.factory.arms
    world.run(1)
    expect_balanced(Ledger.of(world.factory))
    for id, was in arms {
      if was.task is :fetching(plan) { expect world.factory.arms[id].plan() == plan }
    }
  }

  ledger = Ledger.of(world.factory)
  expect (ledger.made, ledger.on_belts, ledger.in_hands) == (30_659, 0, 0)
    and ledger.melted > 22_000
}

test "hoppers that make only cherries and melt the rest close the gaps in a painting of cherries" {
  set_time_limit(5m)
  var world = first_visit()
  paint_all(edit world, :cherry)
  world.run(minute)
  give_all(edit world, only([:cherry], is_melting: true))
  world.run(minute)
  expect world.factory.pockets.all(held => held is none or held == :cherry)
  world.run(8 * minute)
  expect Ledger.of(world.factory).gaps < 150
  expect arm_count(world) == 135
}

// Watches the belts for one tick. It goes by where each pocket is on the floor.
fn expect_hoppers_obey(edit world: World) {
  (before, arms, now) = (copy world.factory.pockets, copy world.factory.arms, world.factory.now)
  var melted = copy world.factory.melted
  world.run(1)
  for pocket, was in before {
    held = world.factory.pockets[pocket]
    if held == was { continue }
    is_claimed = arms.any(picker => picker.has_claimed_pocket(pocket))
    if is_claimed and held is none {
      expect world.factory.arms.any(
        picker => picker.task is :carrying(plan) and plan.pocket == pocket
      )
      continue
    }

    place = world.factory.track.place_of(pocket, now)
    id = hoppers.places.find_where(
      at => (at.x - place.x).abs() <= 60 and (at.y - place.y).abs() < 700
    ) else panic("a pocket changed away from the hoppers")
    told = world.hoppers.recipes[id]
    if held is some(kind) { expect told.kinds[Int(kind)] }
    if was is some(kind) {
      expect told.is_melting and not told.kinds[Int(kind)] and not is_claimed
      melted[Int(kind)] += 1
    }
  }

  expect world.factory.melted == melted
}

test "hoppers make and melt only what they're told to, however the viewer meddles" (
  recipes: [Recipe; hoppers.count],
  steps: [(Change, u8); 4],
) {
  set_time_limit(2m)
  var world = World(1)
  world.run(500)
  for id, chosen in recipes { world.set_recipe(id, chosen) }
  for (change, ticks) in steps {
    make(edit world, change)
    for _ in 0..ticks % 32 { expect_hoppers_obey(edit world) }
  }
}
