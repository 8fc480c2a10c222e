// Which gestures and keys paint or tap, and which don't.
import random { Rng }
import test_tabs { css, wait }
import ./camera
import ./rules/carton
import ./rules/display
import ./rules/floor { Point }
import ./rules/helpers { first_visit }
import ./rules/kinds { Kind }
import ./rules/sockets
import ./viewer { Viewer, canvas, open_paused, open_undrawn }

with test_tabs

fn swipe(viewer: Viewer, from: (F64, F64), to: (F64, F64)) {
  viewer.tab.finger_down(canvas, from.0, from.1)
  viewer.tab.finger_move(canvas, to.0, to.1)
  viewer.tab.finger_up()
}

test "a drag from the belts paints nothing, though a second finger touches the display" {
  set_time_limit(15m)
  var viewer = open_undrawn(width: 1280, height: 800, has_touch: true)
  viewer.choose_paint()
  viewer.tab.click("Cherry heart")
  swipe(viewer, (700, 500), (900, 500))
  expect viewer.painted([:cherry]) == 312

  viewer.tab.click("White swirl")
  viewer.tab.finger_down(canvas, 300, 500)
  viewer.tab.finger_move(canvas, 330, 500)
  viewer.tab.finger_down(canvas, 1000, 300, finger: 2)
  viewer.tab.finger_up(finger: 2)
  viewer.tab.finger_move(canvas, 900, 500)
  viewer.tab.finger_up()
  expect (viewer.painted([:cherry]), viewer.painted([:white])) == (312, 0)

  // The camera has moved, so the display is no longer under the first stroke's start.
  swipe(viewer, (700, 500), (700, 500))
  expect viewer.painted([:white]) == 0
  swipe(viewer, (1100, 500), (1200, 500))
  expect viewer.painted([:white]) > 100
}

test "a pinch with a brush in hand leaves no paint, even as its last finger slides" {
  set_time_limit(15m)
  var viewer = open_paused()
  middle = display.tile_middle(17)
  viewer.zoom_in_on(middle)
  viewer.tab.click("Paint")

  viewer.tab.finger_down(canvas, 250, 320, finger: 1)
  viewer.tab.finger_down(canvas, 650, 320, finger: 2)
  viewer.tab.finger_move(canvas, 450, 320, finger: 2)
  viewer.tab.finger_up(finger: 2)
  viewer.tab.finger_move(canvas, 350, 320, finger: 1)
  viewer.tab.finger_up(finger: 1)
  viewer.suppose_camera(middle, 0.45)
  for hollow in 10..15 {
    expect viewer.kind_at(display.place_of(17, hollow)) != :white
  }

  // One finger does paint.
  viewer.tab.finger_down(canvas, 350, 320)
  viewer.tab.finger_move(canvas, 550, 320)
  viewer.tab.finger_up()
  viewer.draw()
  for hollow in 10..15 {
    expect viewer.kind_at(display.place_of(17, hollow)) == :white
  }
}

type Place = display | belts | control
type Interruption = finger(Place) | wheel | key

// These are in the Display view.
fn land(viewer: Viewer, finger: Int, place: Place) {
  match place {
    :display => viewer.tab.finger_down(canvas, 500 + F64(finger) * 60, 200, finger: finger)
    :belts => viewer.tab.finger_down(canvas, 100 + F64(finger) * 60, 200, finger: finger)
    :control => viewer.tab.finger_down(css("h1"), F64(finger) * 30, 10, finger: finger)
  }
}

// Fingers lift, land on the display and slide over it at random, until none is left.
fn fumble(viewer: Viewer, take fingers: List<(Int, Place)>, edit rng: Rng) {
  var down = fingers, next_finger = 3
  while not down.is_empty() {
    index = rng.below(down.size)
    (finger, place) = copy down[index]
    match rng.below(5) {
      0 if next_finger < 5 => {
        land(viewer, next_finger, :display)
        down.push((next_finger, :display))
        next_finger += 1
      }
      1 | 2 if place != :control => {
        viewer.tab.finger_move(canvas, F64(600 + rng.below(200)), 350, finger: finger)
      }
      else => {
        viewer.tab.finger_up(finger: finger)
        _ = down.remove(index)
      }
    }
  }
}

test "whatever a gesture does once it's interrupted, it leaves just the stroke that it began with" {
  set_time_limit(15m)
  var viewer = open_undrawn(), rng = random.new(26), kind = Kind.white
  viewer.tab.click("Paint")
  viewer.go_to("Display", camera.display)
  swipe(viewer, (560, 200), (560, 240))
  stroke = viewer.painted([kind])
  expect stroke > 50

  for start in Place.all {
    for slides in [false, true] {
      for interruption in [
        Interruption.finger(:display), :finger(:belts), :finger(:control), :wheel, :key,
      ] {
        if start == :control and (slides or interruption is not :finger(_)) { continue }
        if viewer.painted([kind]) > 0 {
          kind = if kind == :white { :rose } else { :white }
          viewer.tab.click(kind.label)
        }

        viewer.go_to("Display", camera.display)
        var down: List<(Int, Place)> = [(1, start)]
        land(viewer, 1, start)
        if slides { viewer.tab.finger_move(canvas, 560, 240) }
        match interruption {
          :finger(place) => {
            land(viewer, 2, place)
            down.push((2, place))
          }
          :wheel => viewer.tab.scroll_by(canvas, 0, -100)
          :key => viewer.tab.press_in(canvas, "up")
        }

        fumble(viewer, down, edit rng)
        expect (start, slides, interruption, viewer.painted([kind]))
          == (start, slides, interruption, if start == :display and slides { stroke } else { 0 })
      }
    }
  }
}

test "a touch that lands just off the display paints nothing, though it lifts on it" {
  set_time_limit(15m)
  var viewer = open_undrawn()
  viewer.choose_paint()
  corner = display.tile_middle(0)
  edge = viewer.pixel_of(Point { ..corner, x: corner.x - carton.width / 2 }).to_f64()
  swipe(viewer, (edge.x - 3, edge.y), (edge.x + 3, edge.y))
  expect viewer.painted([:white]) == 0
  swipe(viewer, (edge.x + 3, edge.y), (edge.x + 3, edge.y))
  expect viewer.painted([:white]) > 0
}

test "with keys alone, a tool is used at the middle of the window" {
  set_time_limit(15m)
  var viewer = open_paused()

  // The picture opens with its middle at (28,300, 5,300), and each press moves that by 2,250.
  socket = sockets.nearest(Point { x: 23_800, y: 5300 }) else panic("no socket")
  change = if first_visit().crew.posts[socket].is_staffed { -1 } else { 1 }
  for key in ["2", "left", "left", "enter"] { viewer.tab.press_in(canvas, key) }
  wait(1s)
  expect viewer.figures()[7] == 135 + change

  // This hollow is at the edge of the heart, which has no blueberries in it.
  for key in ["right", "right", "right", "5"] { viewer.tab.press_in(canvas, key) }
  viewer.tab.press_in("Blueberry gem", "enter")
  for key in ["+", "+", "+", "+", "+", "enter"] { viewer.tab.press_in(canvas, key) }
  viewer.suppose_camera(Point { x: 30_550, y: 5300 }, 0.9)
  expect viewer.kind_at(display.place_of(8 * 16 + 3, 15)) == :blueberry
}

test "Enter doesn't tap while the mouse's button is down" {
  set_time_limit(15m)
  viewer = open_undrawn()
  for key in ["2", "left", "left"] { viewer.tab.press_in(canvas, key) }
  viewer.tab.point_at(canvas, 300, 300)
  viewer.tab.pointer_down()
  viewer.tab.press("enter")
  wait(500ms)
  expect viewer.figures()[7] == 135

  for x in [340.0, 300.0] { viewer.tab.point_at(canvas, x, 300) }
  viewer.tab.pointer_up()
  viewer.tab.press("enter")
  wait(500ms)
  expect viewer.figures()[7] == 136
}
