// Where the page's camera goes, for a gesture, a key or a tool.
import shading { vec2 }
import test_tabs { wait }
import ./camera
import ./rules/factory { Factory }
import ./rules/floor { Point }
import ./rules/helpers { first_visit, on_lines }
import ./rules/hoppers
import ./rules/sockets
import ./rules/world { World }
import ./viewer { Viewer, canvas, open_paused, open_undrawn }

with test_tabs

// No arm is over the far side of the first belt here.
const quiet_belt = Point { x: 18_700, y: -350 }

// The chocolates only match if the camera is where the viewer supposes.
fn expect_quiet_belt(viewer: Viewer, factory: Factory) {
  var checked = 0
  for pocket, held in factory.pockets {
    place = factory.track.place_of(pocket, factory.now)
    if not place.is_within(320, quiet_belt) { continue }
    expect viewer.kind_at(place) == held
    checked += 1
  }

  expect checked > 20
}

test "a pinch zooms by as much as the fingers close or spread" {
  set_time_limit(15m)
  factory = first_visit().factory
  var viewer = open_paused()
  viewer.zoom_in_on(quiet_belt)

  viewer.pinch(400, 200)
  viewer.suppose_camera(quiet_belt, 0.45)
  expect_quiet_belt(viewer, factory)

  viewer.pinch(200, 300)
  viewer.suppose_camera(quiet_belt, 0.675)
  expect_quiet_belt(viewer, factory)
}

test "the keys zoom about the middle of the window, and the arrows move by a tenth of it" {
  set_time_limit(15m)
  factory = first_visit().factory
  var viewer = open_paused()
  viewer.zoom_in_on(quiet_belt)

  viewer.tab.press_in(canvas, "-")
  viewer.suppose_camera(quiet_belt, 0.45)
  expect_quiet_belt(viewer, factory)

  viewer.tab.press_in(canvas, "+")
  viewer.tab.press_in(canvas, "right")
  viewer.suppose_camera(Point { ..quiet_belt, x: quiet_belt.x + 100 }, 0.9)
  expect_quiet_belt(viewer, factory)
}

test "a tap on a carton rides along with it, through the air and onto the display" {
  set_time_limit(15m)
  factory = first_visit().factory
  box = on_lines(factory).filter(box => box.ride.line == 1).min_by(box => box.ride.starts_at)
    else panic("there are no cartons")
  var viewer = open_paused()
  viewer.tap(box.ride.middle(factory.now))
  wait(2s)

  // The camera keeps the carton in the middle of the window, wherever it is.
  viewer.framing = camera.Framing { middle: vec2(0, 0), size: vec2(3600, 3000) }
  for _ in 0..3 {
    viewer.play_for(1500ms)
    expect viewer.kind_at(Point { x: 0, y: 0 }) == box.hollows[12].holds
  }
}

test "after a small zoom on the display in a wide window, Hoppers shows all the belts" {
  set_time_limit(15m)
  var viewer = open_undrawn(width: 1366, height: 650)
  viewer.choose_paint()
  viewer.tab.finger_down(canvas, 960, 300, finger: 1)
  viewer.tab.finger_down(canvas, 1160, 300, finger: 2)
  viewer.tab.finger_move(canvas, 930, 300, finger: 1)
  viewer.tab.finger_move(canvas, 1190, 300, finger: 2)
  for finger in [1, 2] { viewer.tab.finger_up(finger: finger) }
  viewer.choose_hoppers()
  for id in 0..hoppers.count { expect viewer.finds_hopper(id) }

  // A close look at one of them holds the camera.
  viewer.spread_on(hoppers.places[2], 5)
  viewer.click_all(["Look", "Hoppers"])
  wait(1500ms)
  expect viewer.finds_hopper(2)
}

test "Hoppers shows all the belts after any zoom on the display, in any wide window" {
  set_time_limit(15m)
  (width, height) = each((1280, 800), (1920, 600))
  var viewer = open_undrawn(width: width, height: height)
  viewer.choose_hoppers()
  for (x, scale) in [(28_700, 1.3), (28_700, 2.0), (28_700, 8.0), (34_000, 1.3), (40_000, 1.7)] {
    viewer.spread_on(Point { x, y: 9000 }, scale)
    viewer.choose_hoppers()
    expect (x, scale, viewer.finds_hopper(0), viewer.finds_hopper(7)) == (x, scale, true, true)
  }
}

// With Arms in hand, whether the first and last sockets are just where the viewer supposes.
fn finds_sockets(viewer: Viewer) -> Bool {
  var expected = (viewer.kept() else World(1).design()).has_arm
  for id in [0, sockets.count - 1] {
    viewer.tap(sockets.all[id].base)
    expected[id] = not expected[id]
  }

  viewer.kept()?.has_arm == expected
}

test "Arms leaves the camera wherever it's over the belts, and otherwise goes to the Belts view" {
  set_time_limit(15m)
  var viewer = open_undrawn(width: 1280, height: 800)
  viewer.go_to("All", camera.everything)
  viewer.go_to("Arms", camera.everything)
  expect finds_sockets(viewer)
  viewer.choose_hoppers()
  expect viewer.finds_hopper(0) and viewer.finds_hopper(7)

  viewer.tab.click("Look")
  viewer.go_to("Display", camera.display)
  for button in ["Arms", "Belts"] {
    viewer.go_to(button, camera.belts)
    expect finds_sockets(viewer)
  }
}
