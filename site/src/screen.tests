import test_tabs { open_tab, wait }
import ./rules/display
import ./viewer { open_paused, open_undrawn }

with test_tabs

test "without WebGPU, the page says what it needs" {
  expect open_tab("/").is_visible("This page needs a browser with WebGPU.")
}

test "the same world is drawn again after the GPU is lost" {
  set_time_limit(15m)
  viewer = open_paused()
  viewer.tab.click("Play")
  wait(1s)
  viewer.tab.click("Pause")
  wait(1s)
  before = viewer.figures()

  // The chocolates' texture is drawn as soon as the GPU is back, so drawing has to be on by then.
  viewer.tab.set_gpu_drawing(true)
  viewer.tab.lose_gpu(missing_for: 1s)
  wait(2s)
  viewer.draw()
  expect viewer.figures() == before
  expect viewer.color_at(display.tile_middle(11 * 16 + 8)).r > 150
}

test "a dab that's made while the GPU is away takes effect when it's back" {
  set_time_limit(15m)
  var viewer = open_undrawn()
  viewer.choose_paint()
  viewer.tab.lose_gpu(missing_for: 5s)
  viewer.dab_cherries()
  expect viewer.painted() == 0
  wait(5s)
  expect viewer.painted([:cherry]) == 21
}
