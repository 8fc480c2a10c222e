import test_tabs { css, wait }
import ./camera
import ./rules/display
import ./rules/helpers { corner_tile, empty_on_third_line }
import ./viewer { Viewer, open }

with test_tabs

// Cartons fly over the lamp on their way to the display, so this waits up to a second to see it.
fn is_third_lamp_lit(viewer: Viewer) -> Bool? {
  for _ in 0..3 {
    if viewer.is_lamp_lit(2) is not none { break }
    viewer.play_for(300ms)
  }

  viewer.is_lamp_lit(2)
}

test "the first visit in README.md runs as it's shown, whether or not the page opens paused" {
  set_time_limit(15m)
  is_paused = each(true, false)
  var viewer = open(1280, 800, is_paused: is_paused)
  viewer.draw()
  if not is_paused {
    wait(3s)
    viewer.tab.click("Pause")
  }

  viewer.tab.click("Arms")
  viewer.go_to("Belts", camera.belts)
  for place in empty_on_third_line() { viewer.tap(place) }
  wait(500ms)
  viewer.draw()
  expect viewer.figures()[7] == 158 and is_third_lamp_lit(viewer) == true

  viewer.play_for(4700ms, speed: "4×")
  expect is_third_lamp_lit(viewer) == false
  viewer.click_all(["Report", "4×"])
  expect viewer.tab.count(css(".report li")) > 0
  wait(12_600ms)
  expect viewer.tab.count(css(".report li")) == 0
  if is_paused { expect viewer.figures()[8] == 50 }

  middle = display.tile_middle(corner_tile)
  viewer.tab.click("1×")
  viewer.dab_cherries()
  viewer.draw()
  expect viewer.is_striped(middle) and viewer.kind_around(middle) == :cherry
  viewer.play_for(17s, speed: "4×")
  expect not viewer.is_striped(middle) and viewer.kind_around(middle) == :cherry
}
