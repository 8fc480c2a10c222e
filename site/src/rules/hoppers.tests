import ./helpers { only, plain_track }
import ./layout { Setting }
import ./routes { Routes }

fn poured(
  settings: [Setting],
  ticks: Int,
  recipes: [Recipe; count] = [recipe.opening; count],
) -> Factory {
  var factory = Factory(Track(Routes(settings)), [])
  var hoppers = Hoppers(factory.track, 1)
  hoppers.recipes = recipes
  for _ in 0..ticks {
    hoppers.pour(edit factory)
    factory.advance()
  }

  factory
}

test "hoppers fill empty belts with an even mix, and then make no more" {
  factory = poured([Setting.through; 10], 3000)
  expect factory.made.sum() == 1920 * 13
  expect factory.made.all(count => 2950 < count < 3300)
}

test "a loop that's cut off from the hoppers gets nothing" {
  // Turning back at both ends of rows 1 and 2 leaves a loop between the two switches.
  var settings = [Setting.through; 10]
  (settings[0], settings[7]) = (:turn_back, :turn_back)
  factory = poured(settings, 3000)
  spot = factory.track.nearest_spot(Point { x: 12_000, y: 3000 }, 100) else panic("no belt")
  for stop in 0..factory.track.loops[spot.ring].size {
    slat = factory.track.slat_at(Spot { ring: spot.ring, stop }, 0)
    for lane in 0..lane_count { expect factory.pockets[track.pocket_of(slat, lane)] is none }
  }

  expect factory.made.sum() > 20_000
}

test "each loop gets an even mix of its own hoppers' kinds, and an empty recipe makes nothing" {
  // With every switch straight, each pair of hoppers has a loop of 480 slats.
  var recipes = [only([]); count]
  (recipes[0], recipes[5]) = (only([:dark, :rose]), only([:cherry]))
  factory = poured([Setting.through; 10], 3000, recipes: recipes)
  expect factory.made == [3120, 0, 0, 0, 3120, 6240, 0, 0]
  for pocket, held in factory.pockets {
    kind = held else continue
    loop_number = (factory.track.place_of(pocket, 0).y + 1500) / 6000
    expect loop_number == if kind == :cherry { 2 } else { 0 }
  }
}

test "a hopper melts what its recipe lacks and tops up the same slat, from the next one on" {
  var factory = Factory(plain_track(), [])
  var hoppers = Hoppers(factory.track, 1)
  hoppers.recipes = [only([]); count]
  (passing, next) =
    (factory.track.slat_at(hoppers.spots[0], 0), factory.track.slat_at(hoppers.spots[0], 5))
  for slat in [passing, next] {
    for lane in 0..lane_count {
      factory.deposit(track.pocket_of(slat, lane), if lane < 4 { :rose } else { :milk })
    }
  }

  for tick in 0..6 {
    hoppers.pour(edit factory)
    factory.advance()
    hoppers.recipes[0] = only([:rose, :dark], is_melting: true)
    expect factory.melted.sum() == if tick < 5 { 0 } else { 10 }
  }

  held = factory.pockets[next * lane_count..(next + 1) * lane_count]
  expect held[..4].all(kind => kind == :rose) and held.count(kind => kind == :dark) == 9
  expect factory.melted[Int(Kind.milk)] == 10 and factory.pockets.count(kind => kind == :milk) == 10
}
