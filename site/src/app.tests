// These tests look at the page's picture. A tab that asks for less motion opens paused, so a test
// can run a world of its own to the same tick, and know what should be where.
import shading { Rgb, Vec2, vec2 }
import test_tabs { BrowserTab, TestColor, css, open_blank_tab, open_tab, wait }
import ./camera { Framing }
import ./draw/shot { vec }
import ./rules/carton
import ./rules/display
import ./rules/floor { Point }
import ./rules/hoppers
import ./rules/world { World }

with test_tabs

const window = vec2(900, 640)
const canvas = css("canvas")

// A tab, and what its camera should be showing.
data Viewer { tab: BrowserTab, framing: Framing = camera.opening }

fn open_paused() -> Viewer {
  tab = open_blank_tab()
  tab.add_gpu()
  tab.set_reduced_motion(true)
  tab.resize(900, 640)
  tab.visit("/")
  tab.set_frame_rate(10)
  viewer = Viewer { tab }
  viewer.draw()
  viewer
}

fn opening_world() -> World {
  var world = World(1)
  world.run(stage.opening_ticks)
  world
}

// Drawing is slow, so it's off except when a test is about to look.
fn Viewer.draw(self) {
  @tab.set_gpu_drawing(true)
  wait(200ms)
  @tab.set_gpu_drawing(false)
}

fn Viewer.pixel_of(self, place: Point) -> Vec2 {
  (vec(place) - @framing.middle) * @framing.scale(window) + window / 2
}

fn Viewer.point_at(self, place: Point) {
  @tab.point_at(canvas, F64(@pixel_of(place).x), F64(@pixel_of(place).y))
}

// Zooms as far in as it goes, about the whole pixel that's nearest to this place.
fn Viewer.zoom_in_on(edit self, place: Point) {
  pixel = @pixel_of(place).map(shading.round).to_f64()
  @tab.point_at(canvas, pixel.x, pixel.y)
  for _ in 0..12 { @tab.scroll_by(canvas, 0.0, -900.0) }
  @framing = @framing.moved_by(gestures.Motion { x: pixel.x, y: pixel.y, scale: 1000 }, window)
  @draw()
}

fn Viewer.shows(self, place: Point) -> Bool {
  2 < @pixel_of(place).x < window.x - 2 and 2 < @pixel_of(place).y < window.y - 2
}

fn Viewer.color_at(self, place: Point) -> TestColor {
  @tab.color_at(canvas, F64(@pixel_of(place).x), F64(@pixel_of(place).y))
}

test "without WebGPU, the page says what it needs" {
  expect open_tab("/").is_visible("This page needs a browser with WebGPU.")
}

test "the first screen shows the floor, a line, a hopper, and a picture that's partly made" {
  set_time_limit(3m)
  viewer = open_paused()
  floor_tile = viewer.color_at(Point { x: 27_000, y: 3000 })
  expect floor_tile.r < 40 and floor_tile.g > 40 and floor_tile.b > 40
  line = viewer.color_at(Point { x: carton.line_end_x + 400, y: floor.line_y(1) })
  expect line.r > 190 and line.g > 170 and line.b > 140
  hopper = viewer.color_at(Point { x: hoppers.places[1].x + 330, y: hoppers.places[1].y + 420 })
  expect hopper.r > 100 and hopper.g < 50

  made = viewer.color_at(display.tile_middle(7 * 16 + 7))
  expect made.r > 170 and made.g < 100
  sketched = viewer.color_at(display.tile_middle(0))
  expect max(sketched.r, max(sketched.g, sketched.b)) < 110
}
