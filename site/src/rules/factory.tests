import ./helpers { plain_track, run_to }

const bases = [Point { x: 2000, y: 940 }, Point { x: 2100, y: 940 }]

// At tick 480, two arms are beside a carton for roses, and two roses and a cherry are coming.
fn small_factory() -> Factory {
  var factory = Factory(plain_track(), bases)
  factory.load(0, 0, Order { tile: 7, assortment: [Kind.rose; 25] })
  run_to(edit factory, 480)
  factory.deposit(coming(factory, 13), :rose)
  factory.deposit(coming(factory, 12), :rose)
  factory.deposit(coming(factory, 11), :cherry)
  factory
}

// The pocket that passes the arms at tick 530, with lanes counted from the top.
fn coming(factory: Factory, lane: track.Lane) -> Pocket {
  factory.track.pocket_at(track.Spot { ring: 0, stop: 13 }, lane, 530)
}

fn plan_for(
  factory: Factory,
  index: Size = 0,
  lane: track.Lane = 13,
  hollow: carton.HollowId = 0,
  pickup: Tick = 530,
  drop: Tick = 565,
) -> Plan {
  pocket = coming(factory, lane)
  Plan {
    kind: factory.pockets[pocket] else Kind.rose,
    pocket,
    berth: 0,
    hollow,
    start: Waypoint { place: factory.arms[index].hand_at(factory.now), tick: factory.now },
    pickup: Waypoint { place: factory.track.place_of(pocket, pickup), tick: pickup },
    drop: Waypoint { place: Ride { line: 0, starts_at: 0 }.place_of(hollow, drop), tick: drop },
  }
}

test "a chocolate goes from the belt to a hand, a carton, the display and away" {
  var factory = small_factory()
  plan = plan_for(factory)
  expect factory.commit(0, plan)

  run_to(edit factory, 530)
  expect factory.pockets[plan.pocket] == :rose
  expect factory.arms[0].hand_at(530) == factory.track.place_of(plan.pocket, 530)
  run_to(edit factory, 565)
  expect factory.pockets[plan.pocket] is none and factory.arms[0].held() == :rose
  run_to(edit factory, 566)
  expect factory.arms[0].held() is none and factory.berths[0]?.count_of(:rose) == 1

  factory.unload(0)
  expect factory.display[7] is none
  run_to(edit factory, carton.ride_ticks)
  factory.unload(0)
  expect factory.berths[0] is none and factory.display[7]?.gap_count() == 24

  factory.ship(7)
  expect factory.display[7] is none
  expect factory.shipped == [0, 0, 0, 0, 1, 0, 0, 0] and factory.made == [0, 0, 0, 0, 2, 1, 0, 0]
}

test "a second arm can't claim the same chocolate or the same hollow, but can work alongside" {
  var factory = small_factory()
  expect factory.commit(0, plan_for(factory))
  expect not factory.commit(1, plan_for(factory, index: 1, hollow: 1))
  expect not factory.commit(1, plan_for(factory, index: 1, lane: 12))
  expect factory.commit(1, plan_for(factory, index: 1, lane: 12, hollow: 1))
  run_to(edit factory, 566)
  expect factory.berths[0]?.count_of(:rose) == 2
}

test "a plan is refused for the wrong kind, an empty pocket, too little time or too long a reach" {
  var factory = small_factory()
  expect not factory.commit(0, plan_for(factory, lane: 11))
  expect not factory.commit(0, plan_for(factory, lane: 10))
  expect not factory.commit(0, plan_for(factory, pickup: 495))
  expect not factory.commit(0, plan_for(factory, drop: 545))
  expect not factory.commit(0, plan_for(factory, drop: 600))
}

test "reversing a belt calls off a pickup from it, and reversing another belt doesn't" {
  (piece, is_called_off) = each((0, true), (30, false))
  var factory = small_factory()
  expect factory.commit(0, plan_for(factory))
  run_to(edit factory, 500)
  hand = factory.arms[0].hand_at(500)
  factory.set_track(factory.track.rerouted(factory.track.routes.with_loop_reversed(piece), 500))
  expect (factory.arms[0].plan() is none) == is_called_off
  expect factory.arms[0].hand_at(500) == hand
}

test "a claimed chocolate can't be melted, and its arm still picks it up" {
  var factory = small_factory()
  expect factory.commit(0, plan_for(factory))
  for lane in 10..14 { factory.melt(coming(factory, lane)) }
  expect factory.melted == [0, 0, 0, 0, 1, 1, 0, 0]
  run_to(edit factory, 531)
  expect factory.arms[0].held() == :rose
}

const roses_to_milk = Amendment { tile: 7, from: [Kind.rose; 25], to: [Kind.milk; 25] }

fn kinds_in(factory: Factory, berth: Berth) -> List<Kind> {
  (factory.berths[berth] else panic("no carton")).hollows.map(hollow => hollow.meant_for)
}

test "a hollow isn't amended while its rose is being fetched or carried, or once it's in" {
  var factory = small_factory()
  expect factory.commit(0, plan_for(factory))
  run_to(edit factory, each(500, 540, 565, 566))
  expect not factory.amend(roses_to_milk)
  expect kinds_in(factory, 0) == [Kind.rose] + List.filled(24, Kind.milk)

  run_to(edit factory, 600)
  expect factory.berths[0]?.count_of(:rose) == 1 and factory.berths[0]?.has_pink_rim == true
}

test "a carton takes just the hollows that a change changes, and is only marked if it takes any" {
  var factory = small_factory(), to = [Kind.milk; 25]
  before = copy factory

  // The carton is behind its tile's milk truffles, so this change is one that it already has.
  to[3] = :rose
  expect not factory.amend(Amendment { tile: 7, from: [Kind.milk; 25], to }) and factory == before

  to[3] = :dark
  expect not factory.amend(Amendment { tile: 7, from: [Kind.milk; 25], to })
  expect kinds_in(factory, 0)
    == List.filled_by(25, id => if id == 3 { Kind.dark } else { Kind.rose })
}

test "just the tile's newest carton is amended, whichever berth it has" {
  var factory = small_factory()
  for (berth, tile) in [(9, 7), (4, 7), (5, 8)] {
    factory.load(berth, 0, Order { tile, assortment: [Kind.rose; 25] })
    factory.advance()
  }

  before = copy factory
  expect not factory.amend(Amendment { ..roses_to_milk, tile: 6 }) and factory == before
  expect factory.amend(roses_to_milk) and kinds_in(factory, 4) == List.filled(25, Kind.milk)
  for berth in [0, 9, 5] { expect factory.berths[berth] == before.berths[berth] }
}
