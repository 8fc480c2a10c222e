// These tests look at the page's picture. A tab that asks for less motion opens paused, so a test
// can run a world of its own to the same tick, and know what should be where.
import shading { Rgb, Vec2, vec2 }
import test_tabs { BrowserTab, TestColor, css, open_blank_tab, open_tab, wait }
import extra/gestures { Motion }
import ./camera { Framing }
import ./draw/shot { Shot, vec }
import ./draw/cartons
import ./rules/arm { Arm }
import ./rules/factory { Factory }
import ./rules/carton
import ./rules/display
import ./rules/floor { Point }
import ./rules/hoppers
import ./rules/kinds { Kind }
import ./rules/world { World }

with test_tabs

const window = vec2(900, 640)
const canvas = css("canvas")

// A tab, and what its camera should be showing.
data Viewer { tab: BrowserTab, framing: Framing = camera.opening }

fn open_paused() -> Viewer {
  tab = open_blank_tab()
  tab.add_gpu()
  tab.set_reduced_motion(true)
  tab.resize(900, 640)
  tab.visit("/")
  tab.set_frame_rate(10)
  viewer = Viewer { tab }
  viewer.draw()
  viewer
}

fn opening_world() -> World {
  var world = World(1)
  world.run(stage.opening_ticks)
  world
}

// Drawing is slow, so it's off except when a test is about to look.
fn Viewer.draw(self) {
  @tab.set_gpu_drawing(true)
  wait(200ms)
  @tab.set_gpu_drawing(false)
}

fn Viewer.pixel_of(self, place: Point) -> Vec2 {
  (vec(place) - @framing.middle) * @framing.scale(window) + window / 2
}

fn Viewer.point_at(self, place: Point) {
  @tab.point_at(canvas, F64(@pixel_of(place).x), F64(@pixel_of(place).y))
}

// Drags a place to the middle of the window, and zooms in as far as it goes.
fn Viewer.zoom_in_on(edit self, place: Point) {
  while (window / 2 - @pixel_of(place)).length() > 1 {
    @drag_by((window / 2 - @pixel_of(place)).map(part => shading.clamp(part, -200, 200).round()))
  }

  for _ in 0..12 { @tab.scroll_by(canvas, 0.0, -900.0) }
  @framing = @framing.moved_by(Motion { x: 450, y: 320, scale: 1000 }, window)
  @draw()
}

// It goes by way of a far point, so that a short drag isn't taken for a tap.
fn Viewer.drag_by(edit self, pixels: Vec2) {
  (dx, dy) = (F64(pixels.x), F64(pixels.y))
  @tab.point_at(canvas, 450, 320)
  @tab.pointer_down()
  @tab.point_at(canvas, 480, 320)
  @tab.point_at(canvas, 450 + dx, 320 + dy)
  @tab.pointer_up()
  @framing = @framing.moved_by(Motion { x: 450, y: 320, dx, dy }, window)
}

// Whether no hand, and no carton in flight, is near enough to hide a carton here or to shade it.
fn is_in_the_clear(factory: Factory, place: Point) -> Bool {
  shot = Shot { camera: camera.opening.camera(window), pixel: 1, now: factory.now, fraction: 0 }
  factory.arms.all(
    picker => picker.hand_at(factory.now) == Arm(picker.base).hand_at(0)
      or not picker.hand_at(factory.now).is_within(700, place)
  )
    and factory.display.filter_map(tile => tile).all(box => {
      factory.now > box.ride.ends_at() + cartons.flight_ticks
        or (cartons.middle_of(shot, box.ride, box.tile) - vec(place)).length() > 1500
    })
}

fn Viewer.shows(self, place: Point) -> Bool {
  20 < @pixel_of(place).x < window.x - 20 and 20 < @pixel_of(place).y < window.y - 20
}

fn Viewer.color_at(self, place: Point) -> TestColor {
  @tab.color_at(canvas, F64(@pixel_of(place).x), F64(@pixel_of(place).y))
}

// Roughly how each kind should look, as a person would name its color.
table usual_color(kind: Kind) -> (Int, Int, Int) {
  :dark      => (65, 35, 25)
  :milk      => (125, 70, 40)
  :caramel   => (240, 175, 50)
  :white     => (250, 235, 205)
  :rose      => (245, 145, 180)
  :cherry    => (220, 35, 55)
  :pistachio => (125, 185, 80)
  :blueberry => (60, 110, 220)
}

// The kind of chocolate that's drawn at a place, or none if that's bare belt. It goes by the mean
// of a few points, since any one may be on drizzle or a highlight.
fn Viewer.kind_at(self, place: Point) -> Kind? {
  samples = [(-16, -6), (13, -9), (-5, 18), (10, 12), (-1, -16)].map(((x, y)) => @color_at(Point {
    x: place.x + x,
    y: place.y + y,
  }))

  kind = try Kind.all.min_by(kind => difference(samples, usual_color(kind)))
  is_bare = difference(samples, (77, 85, 96)) < difference(samples, usual_color(kind))
  if is_bare { none } else { kind }
}

fn difference(samples: [TestColor], color: (Int, Int, Int)) -> Int {
  samples.sum(seen => seen.r - color.0).abs()
    + samples.sum(seen => seen.g - color.1).abs()
    + samples.sum(seen => seen.b - color.2).abs()
}

test "without WebGPU, the page says what it needs" {
  expect open_tab("/").is_visible("This page needs a browser with WebGPU.")
}

test "the first screen shows the floor, a line, a hopper, and a picture that's partly made" {
  set_time_limit(3m)
  viewer = open_paused()
  floor_tile = viewer.color_at(Point { x: 27_000, y: 3000 })
  expect floor_tile.r < 40 and floor_tile.g > 40 and floor_tile.b > 40
  line = viewer.color_at(Point { x: carton.line_end_x + 400, y: floor.line_y(1) })
  expect line.r > 190 and line.g > 170 and line.b > 140
  hopper = viewer.color_at(Point { x: hoppers.places[1].x + 330, y: hoppers.places[1].y - 420 })
  expect hopper.r > 100 and hopper.g < 50

  made = viewer.color_at(display.tile_middle(7 * 16 + 7))
  expect made.r > 170 and made.g < 100
  sketched = viewer.color_at(display.tile_middle(0))
  expect max(sketched.r, max(sketched.g, sketched.b)) < 110
}

test "a belt shows the right chocolate in each pocket, and its empty pockets" {
  set_time_limit(3m)
  factory = opening_world().factory
  var viewer = open_paused()
  viewer.zoom_in_on(Point { x: 19_000, y: -400 })

  // No elbow reaches as far as these lanes.
  var seen = Set<Kind?>()
  for pocket, held in factory.pockets {
    place = factory.track.place_of(pocket, factory.now)
    if place.y > -100 or not viewer.shows(place) { continue }
    expect viewer.kind_at(place) == held
    seen.add(held)
  }

  expect seen.size == 9
}

test "an arm shows its chocolate in its hand, and that kind on its lamp" {
  set_time_limit(3m)
  factory = opening_world().factory
  var viewer = open_paused()
  picker = factory.arms.first_where(picker => {
    hand = picker.hand_at(factory.now)
    picker.held() is not none
      and (hand.y - picker.base.y).abs() < 300
      and hand.is_within(930, picker.base)
  }) else panic("no arm is between a belt and a line")

  hand = picker.hand_at(factory.now)
  viewer.zoom_in_on(hand.toward(picker.base, 1, 2))
  expect viewer.kind_at(hand) == picker.held() and viewer.kind_at(picker.base) == picker.held()
  shoulder = viewer.color_at(Point { x: picker.base.x - 85, y: picker.base.y })
  expect min(shoulder.r, shoulder.b) > 220
}

test "a carton on a line shows which of its hollows are filled" {
  set_time_limit(3m)
  factory = opening_world().factory
  box = factory.berths
      .filter_map(place => place)
      .filter(box => box.gap_count() > 0 and is_in_the_clear(factory, box.ride.middle(factory.now)))
      .min_by(box => box.ride.starts_at)
    else panic("every carton is full")

  var viewer = open_paused()
  viewer.zoom_in_on(box.ride.middle(factory.now))
  for id, hollow in box.hollows {
    place = box.ride.place_of(id, factory.now)
    if hollow.holds is none {
      expect viewer.color_at(place).r < 75 and viewer.color_at(place).b < 75
    } else {
      expect viewer.kind_at(place) == hollow.holds
    }
  }
}

test "a carton on display shows its chocolates, and a bright ring for each gap" {
  set_time_limit(3m)
  factory = opening_world().factory
  box = factory.display
      .filter_map(place => place)
      .filter(
        box => box.gap_count() > 0 and is_in_the_clear(factory, display.tile_middle(box.tile))
      )
      .min_by(box => box.ride.starts_at)
    else panic("there are no gaps")

  var viewer = open_paused()
  viewer.zoom_in_on(display.tile_middle(box.tile))
  for id, hollow in box.hollows {
    place = display.place_of(box.tile, id)
    ring = viewer.color_at(Point { x: place.x - 42, y: place.y })
    expect (ring.r < 100 and ring.g > 220 and ring.b > 220) == (hollow.holds is none)
    if hollow.holds is not none { expect viewer.kind_at(place) == hollow.holds }
  }
}
