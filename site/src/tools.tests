import ./playback { Playback }
import ./rules/helpers { first_visit, only }
import ./rules/ledger { Ledger }

test "each tool finds the nearest thing of its own sort, and nothing out on the bare floor" {
  world = World(1)
  place = Point { x: 4500, y: 3500 }
  expect Tool.arms.target_at(world, place) == :socket(38 + 6)
  expect Tool.reroute.target_at(world, place) == :switch(0)
  expect Tool.reverse.target_at(world, Point { x: 60, y: -500 }) == :belt(Spot { ring: 0, stop: 0 })
  expect Tool.all.all(tool => tool.target_at(world, Point { x: 5000, y: -3000 }) is none)
}

test "a tap on a socket adds an arm, and another takes it away" {
  var playback = Playback(0)
  id = playback.world.crew.posts.find_where(post => not post.is_staffed)
    else panic("no free socket")
  playback.tap(:socket(id), Brush {})
  expect playback.world.crew.posts[id].is_staffed
  playback.tap(:socket(id), Brush {})
  expect not playback.world.crew.posts[id].is_staffed
}

test "a quick stroke of the fine brush leaves one unbroken row of paint" {
  var world = World(1)
  brush = Brush { kind: :dark, size: :fine }
  brush.stroke(edit world, display.tile_middle(0), display.tile_middle(15))
  for tile in 1..15 {
    for hollow, cell in world.orders.cells_of(tile) {
      expect (cell.paint == :dark) == (10 <= hollow < 15)
    }
  }
}

test "a stroke paints the hollow that it starts on" {
  var world = World(1)
  hollow = display.place_of(17, 12)
  start = Point { x: hollow.x + 55, y: hollow.y }
  Brush { kind: :dark, size: :fine }.stroke(edit world, start, Point { ..start, x: start.x + 44 })
  expect world.orders.cells_of(17)[12].paint == :dark
}

test "a stroke paints what the brush's ring passes over, from end to end, and nothing else" (
  size: BrushSize,
  start: (i8, i8),
  moved: (i8, i8),
) {
  set_time_limit(2m)
  middle = display.panel_middle(0)
  from = Point { x: middle.x + Int(start.0), y: middle.y + Int(start.1) }
  to = Point { x: from.x + Int(moved.0) * 8, y: from.y + Int(moved.1) * 8 }
  var world = World(1)
  Brush { kind: :dark, size }.stroke(edit world, from, to)

  path = List.filled_by(257, step => from.toward(to, step, 256))
  for tile in 0..display.tiles_per_panel {
    for hollow, cell in world.orders.cells_of(tile) {
      place = display.place_of(tile, hollow)
      if cell.paint is not none {
        expect path.any(at => at.is_within(size.radius + 5, place))
      } else if place.is_within(2500, from) {
        // A stroke is a row of dabs, so between its ends its edge is a little scalloped.
        expect not from.is_within(size.radius, place) and not to.is_within(size.radius, place)
        expect not path.any(at => at.is_within(size.radius * 95 / 100, place))
      }
    }
  }
}

fn loop_tapped(world: World, place: Point) -> Size? {
  :belt(spot) = try Tool.reverse.target_at(world, place) else return none
  spot.ring
}

test "a tap on an overpass finds its loop, and not the one that runs under it" {
  world = World(1)
  (overpass, underpass) = (Point { x: 10_200, y: 6000 }, Point { x: 10_200, y: 9000 })
  expect loop_tapped(world, overpass) != loop_tapped(world, underpass)
  expect loop_tapped(world, Point { x: 11_950, y: 8400 }) == loop_tapped(world, overpass)
}

test "a tap on any chocolate that can be seen finds the loop that carries it" (throws: [u8; 6]) {
  set_time_limit(2m)
  var world = World(1)
  for switch in throws { world.throw_switch(switch % 10) }

  // An overpass hides what's under it, out to its rails.
  belts = world.factory.track
  overpasses = belts.spots_where(stop => stop.shape == :overpass).map(spot => belts.stop_at(spot))
  for spot in belts.spots_where(stop => stop.shape != :straight or stop.station % 20 == 0) {
    stop = belts.stop_at(spot)
    place = track.place_in_lane(stop.pose, (stop.station * 5 + throws[0]) % floor.lane_count)
    is_hidden =
      stop.shape != :overpass and overpasses.any(above => above.pose.middle.is_within(760, place))
    if not is_hidden { expect loop_tapped(world, place) == spot.ring }
  }
}

// Whether the belt under each hopper runs to the right.
fn ways_under_hoppers(world: World) -> List<Bool> {
  belts = world.factory.track
  hoppers.places.map(place => {
    belts.stop_at(belts.nearest_spot(place, 100) else panic("no belt")).pose.across.y > 0
  })
}

test "three taps put a switch back as it was, but can leave a loop running the other way" {
  var playback = Playback()
  before = first_visit()

  // This is the middle switch of the third line.
  target =
    Tool.reroute.target_at(before, Point { x: 12_000, y: floor.line_y(2) }) else panic("it missed")
  for _ in 0..3 { playback.tap(target, Brush {}) }
  world = playback.world
  expect world.design().settings == before.design().settings
  expect Ledger.of(world.factory) == Ledger.of(before.factory)
  for id, way in ways_under_hoppers(world) {
    expect (way != ways_under_hoppers(before)[id]) == (id == 2)
  }
}

test "a tap near a hopper finds it, and changes nothing" {
  var playback = Playback(0)
  for id, place in hoppers.places {
    expect Tool.hoppers.target_at(playback.world, Point { x: place.x + 900, y: place.y - 2000 })
      == :hopper(id)
  }

  playback.tap(:hopper(2), Brush {})
  expect playback.world.design() == World(1).design()
}

test "an adjustment changes just the chosen hopper, until that's given to all" {
  var world = World(1)
  for adjustment in [
    Adjustment.set_every_kind(false), :toggle(:dark), :toggle(:milk), :toggle_melt, :toggle(:milk),
  ] {
    adjustment.apply(edit world, 5)
  }

  dark = only([:dark], is_melting: true)
  for id, told in world.hoppers.recipes {
    expect told == if id == 5 { dark } else { only(Kind.all) }
  }

  Adjustment.give_to_all.apply(edit world, 5)
  expect world.hoppers.recipes.all(told => told == dark)
}
