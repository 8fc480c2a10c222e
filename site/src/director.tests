import ./camera { pixel_in }
import ./draw/shot { vec }
import ./rules/display
import ./rules/hoppers
import ./rules/world { World }

const window = vec2(800, 600)

fn film(edit director: Director, edit world: World, seconds: Int) {
  for _ in 0..seconds {
    world.run(60)
    director.step(1, world.factory, Time { tick: world.factory.now }, window)
  }
}

test "the tour rides along with a carton, and then shows everything" {
  var world = World(1), director = Director(true)
  film(edit director, edit world, 20)
  before = director.framing.middle
  film(edit director, edit world, 1)
  expect director.framing.middle - before == vec2(480, 0)
  film(edit director, edit world, 14)
  expect director.framing == camera.everything
}

test "a gesture ends the tour" {
  var world = World(1), director = Director(true)
  director.move_by(Motion { x: 0, y: 0, dx: 10 }, window)
  left_at = director.framing
  film(edit director, edit world, 20)
  expect director.framing == left_at and not director.is_touring()
}

test "a carton is followed all the way to its tile" {
  var world = World(1), director = Director(false)
  director.cut_to(:carton(Ride { line: 0, starts_at: 0 }, 119))
  film(edit director, edit world, 65)
  expect director.framing.middle == vec(display.tile_middle(119))
}

// Drags a place to the middle of the window, and zooms there.
fn steer(edit director: Director, place: Vec2, zoom: F64) {
  for scale in [zoom, 1.0] {
    pixels = ((director.framing.middle - place) * director.framing.scale(window)).to_f64()
    director.move_by(Motion { x: 400, y: 300, dx: pixels.x, dy: pixels.y }, window)
    director.move_by(Motion { x: 400, y: 300, scale }, window)
  }
}

test "only the viewer's own gestures count as having gone to a part of the display" {
  var world = World(1), director = Director(false)
  director.cut_to(:carton(Ride { line: 0, starts_at: -carton.ride_ticks }, 119))
  film(edit director, edit world, 5)
  director.hold()
  expect not director.is_steered_to(:display, window)

  steer(edit director, vec(display.tile_middle(900)), 1)
  director.hold()
  expect director.is_steered_to(:display, window)
  director.cut_to(:still(camera.belts))
  expect not director.is_steered_to(:display, window)
}

test "a close look at the display's edge counts, but not one at the belts or a nudge from afar" {
  (x, zoom, counts) =
    each((28_300, 8.0, true), (28_300, 1.0, false), (20_000, 8.0, false), (33_000, 1.0, true))
  var director = Director(false)
  steer(edit director, vec2(F32(x), 5300), zoom)
  expect director.is_steered_to(:display, window) == counts
}

const windows = [vec2(320, 454), vec2(568, 320), vec2(1000, 800), vec2(1366, 650), vec2(2560, 600)]

// Zooms in on a place from one of the camera's views, and then slides a little, as the last finger
// of a pinch may. It's none if the place wasn't in view.
fn zoomed_on(place: Vec2, view: Framing, zoom: F64, size: Vec2) -> Director? {
  var director = Director { framing: view.kept_inside(size) }
  pixel = pixel_in(director.framing, size, place).to_f64()
  if not (10 < pixel.x < F64(size.x) - 10 and 0 < pixel.y < F64(size.y)) { return none }
  director.move_by(Motion { x: pixel.x, y: pixel.y, scale: zoom }, size)
  director.move_by(Motion { x: pixel.x, y: pixel.y, dx: 5 }, size)
  director
}

test "no zoom on the belts counts as having gone to a part of the display" {
  (size, zoom) = (windows[each(0..5)], each(1.1, 1.5, 3.0, 40.0))
  for view in [camera.opening, camera.belts, camera.display, camera.everything] {
    for x in 0..=26_000 by 2000 {
      director = zoomed_on(vec2(F32(x), 6000), view, zoom, size) else continue
      expect not director.is_steered_to(:display, size)
    }
  }
}

test "no zoom on the display counts as having gone to a part of the belts" {
  (size, zoom) = (windows[each(0..5)], each(1.1, 1.5, 3.0, 40.0))
  for view in [camera.opening, camera.belts, camera.display, camera.everything] {
    for x in 28_700..=50_000 by 1500 {
      director = zoomed_on(vec2(F32(x), 6000), view, zoom, size) else continue
      expect not director.is_steered_to(:belts, size)
    }
  }
}

test "a close look at any hopper counts as a part of the belts, but a nudge from afar doesn't" {
  (size, place) = (windows[each(0..5)], vec(hoppers.places[each(0..8)]))
  expect zoomed_on(place, camera.belts, 20, size)?.is_steered_to(:belts, size) == true
  expect zoomed_on(place, camera.belts, 1, size)?.is_steered_to(:belts, size) == false
}

test "a drag from a zoom on one half of the floor to the other counts as having gone there" {
  var director = Director(false)
  steer(edit director, vec(display.tile_middle(900)), 3)
  steer(edit director, vec(hoppers.places[2]), 1)
  expect director.is_steered_to(:belts, window) and not director.is_steered_to(:display, window)
  steer(edit director, vec(hoppers.places[3]), 1.5)
  steer(edit director, vec(display.tile_middle(900)), 1)
  expect director.is_steered_to(:display, window) and not director.is_steered_to(:belts, window)
}

test "a fitted camera follows its framing at once, until the viewer moves it or asks for a view" {
  var world = World(1), director = Director(false)
  director.fit_to(camera.display)
  film(edit director, edit world, 2)
  director.refit(camera.everything)
  director.step(0.01, world.factory, Time { tick: world.factory.now }, window)
  expect director.framing == camera.everything

  if each(true, false) {
    director.move_by(Motion { x: 400, y: 300, scale: 3 }, window)
  } else {
    director.cut_to(:still(camera.belts))
  }

  film(edit director, edit world, 2)
  left_at = director.framing
  director.refit(camera.display)
  film(edit director, edit world, 2)
  expect director.framing == left_at
}

test "each tool has its cue, by who has the camera and where it is" {
  (to_belts, to_display) = (Cue.show(:still(camera.belts)), Cue.fit(:display))
  var on_belts = Director(false), on_display = Director(false)
  steer(edit on_belts, vec(hoppers.places[2]), 8)
  steer(edit on_display, vec(display.tile_middle(900)), 8)

  // These are the cues for Arms, Reverse and Reroute, for Paint, and for Hoppers.
  for (director, for_others, for_paint, for_hoppers) in [
    (Director(true), to_belts, to_display, Cue.fit(:belts)),
    (Director(false), Cue.hold, to_display, Cue.fit(:belts)),
    (Director { framing: camera.everything }, Cue.hold, to_display, Cue.fit(:belts)),
    (Director { framing: camera.display }, to_belts, to_display, Cue.fit(:belts)),
    (on_belts, Cue.hold, to_display, Cue.carry_on),
    (on_display, to_belts, Cue.carry_on, Cue.fit(:belts)),
  ] {
    expect Tool.all.map(tool => director.cue_for(tool, window))
      == [:carry_on, for_others, for_others, for_others, for_paint, for_hoppers]
  }
}
