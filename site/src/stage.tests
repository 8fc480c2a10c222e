// What fingers and the wheel do to the paint and the camera.
import test_tabs { css, wait }
import ./rules/kinds { Kind }
import ./viewer { Viewer, canvas, open_undrawn }

with test_tabs

fn painted(viewer: Viewer, kind: Kind) -> Int {
  wait(200ms)
  text = viewer.tab.stored(:local, keeper.key) else return 0
  (Design.read(text) else panic("it can't be read")).paint.count(paint => paint == kind)
}

fn swipe(viewer: Viewer, from: (F64, F64), to: (F64, F64)) {
  viewer.tab.finger_down(canvas, from.0, from.1)
  viewer.tab.finger_move(canvas, to.0, to.1)
  viewer.tab.finger_up()
}

test "a drag from the belts paints nothing, though a second finger touches the display" {
  set_time_limit(15m)
  var viewer = open_undrawn(width: 1280, height: 800, has_touch: true)
  viewer.choose_paint()
  viewer.tab.click("Cherry heart")
  swipe(viewer, (700, 500), (900, 500))
  expect painted(viewer, :cherry) == 312

  viewer.tab.click("White swirl")
  viewer.tab.finger_down(canvas, 300, 500)
  viewer.tab.finger_move(canvas, 330, 500)
  viewer.tab.finger_down(canvas, 1000, 300, finger: 2)
  viewer.tab.finger_up(finger: 2)
  viewer.tab.finger_move(canvas, 900, 500)
  viewer.tab.finger_up()
  expect (painted(viewer, :cherry), painted(viewer, :white)) == (312, 0)

  // The camera has moved, so the display is no longer under the first stroke's start.
  swipe(viewer, (700, 500), (700, 500))
  expect painted(viewer, :white) == 0
  swipe(viewer, (1100, 400), (1200, 400))
  expect painted(viewer, :white) > 100
}
