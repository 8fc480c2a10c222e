// Helpers for tests of the page. A tab that asks for less motion opens paused, so a test can run a
// world of its own to the same tick, and know what should be where.
import shading { Vec2, vec2 }
import test_tabs { BoundingBox, BrowserTab, TestColor, css, open_blank_tab, open_tab, role, wait }
import extra/gestures { Motion }
import ./camera { Framing, pixel_in }
import ./draw/shot { Time, vec }
import ./flights
import ./halves { Half }
import ./keeper
import ./rules/arm { Arm }
import ./rules/carton
import ./rules/design { Design }
import ./rules/display
import ./rules/factory { Factory }
import ./rules/floor { Point }
import ./rules/helpers { corner_tile }
import ./rules/hoppers { HopperId }
import ./rules/kinds { Kind }

pub const canvas = css("canvas")

// A tab, its window's size, and what its camera should be showing.
pub data Viewer { tab: BrowserTab, size: Vec2, framing: Framing = camera.opening }

pub fn open_paused(width: Int = 900, height: Int = 640, has_touch: Bool = false) -> Viewer {
  viewer = open(width, height, has_touch: has_touch, is_drawn: true)
  viewer.draw()
  viewer
}

// This is quicker, for a test that doesn't look at the picture.
pub fn open_undrawn(width: Int = 900, height: Int = 640, has_touch: Bool = false) -> Viewer {
  open(width, height, has_touch: has_touch, is_drawn: false)
}

// This is quicker still, for a test that needs only the controls. It opens on the tour.
pub fn open_without_gpu(width: Int = 1280, height: Int = 800) -> Viewer {
  var viewer = Viewer { tab: open_tab("/"), size: Vec2.zero() }
  viewer.resize(width, height)
  viewer
}

pub fn open(
  width: Int,
  height: Int,
  has_touch: Bool = false,
  is_drawn: Bool = true,
  is_paused: Bool = true,
) -> Viewer {
  tab = open_blank_tab()
  if has_touch { tab.add_touch_screen() }
  tab.add_gpu()
  tab.set_gpu_drawing(is_drawn)
  tab.set_reduced_motion(is_paused)
  tab.resize(width, height)
  tab.visit("/")
  tab.set_frame_rate(10)
  Viewer { tab, size: vec2(F32(width), F32(height)) }
}

pub fn Viewer.reload(edit self) {
  @tab.reload()
  @framing = camera.opening
}

// The chocolates' texture is drawn as the page opens, so drawing has to be on by then.
pub fn Viewer.reload_drawn(edit self) {
  @tab.set_gpu_drawing(true)
  @reload()
  @draw()
}

// Changes what's kept, as another tab might.
pub fn Viewer.store(self, text: Text?) { @tab.store(:local, keeper.key, text) }

pub fn Viewer.kept_text(self) -> Text? { @tab.stored(:local, keeper.key) }

// The design that's kept once the latest touch has taken effect, if there's one that can be read.
pub fn Viewer.kept(self) -> Design? {
  wait(200ms)
  Design.read(try @kept_text())
}

// How many hollows are kept with paint of these kinds.
pub fn Viewer.painted(self, kinds: [Kind] = Kind.all) -> Int {
  if @kept() is some(design) {
    return design.paint.count(paint => paint is some(kind) and kinds.has(kind))
  }

  expect @kept_text() is none
  0
}

pub fn Viewer.notices(self) -> List<Text> { @tab.texts(role(:alert)) }

// The labels of the buttons that are down.
pub fn Viewer.pressed(self) -> List<Text> { @tab.texts(css("[aria-pressed=true]")) }

// The inner box may stick out by `slack` pixels.
pub fn holds(outer: BoundingBox, inner: BoundingBox, slack: F64 = 0.0) -> Bool {
  outer.x - slack <= inner.x
    and inner.x + inner.width <= outer.x + outer.width + slack
    and outer.y - slack <= inner.y
    and inner.y + inner.height <= outer.y + outer.height + slack
}

pub fn Viewer.window(self) -> BoundingBox {
  BoundingBox { x: 0, y: 0, width: F64(@size.x), height: F64(@size.y) }
}

pub fn Viewer.has_in_window(self, target: Str) -> Bool {
  holds(@window(), @tab.bounding_box(target))
}

// The heights in the window where the header ends and the footer begins.
pub fn Viewer.clear_band(self) -> (Int, Int) {
  (header, footer) = (@tab.bounding_box(css("header.bar")), @tab.bounding_box(css("footer.bar")))
  ((header.y + header.height).ceil().to_int_clamped(), footer.y.to_int_clamped())
}

pub fn Viewer.resize(edit self, width: Int, height: Int) {
  @tab.resize(width, height)
  @size = vec2(F32(width), F32(height))
}

// This viewer, supposing that the camera has fitted a half of the floor between the controls.
pub fn Viewer.fitted(self, half: Half) -> Viewer {
  (header, footer) = (@tab.bounding_box(css("header.bar")), @tab.bounding_box(css("footer.bar")))
  framing =
    camera.between(half, F32(header.y + header.height), F32(footer.y), @size).kept_inside(@size)
  Viewer { ..self, framing }
}

// Chooses Paint, and waits for the camera to bring the whole display into view.
pub fn Viewer.choose_paint(edit self) {
  @tab.click("Paint")
  wait(1500ms)
  self = @fitted(:display)
}

// Chooses Hoppers, and waits for the camera to bring all the belts into view.
pub fn Viewer.choose_hoppers(edit self) {
  @tab.click("Hoppers")
  wait(1500ms)
  self = @fitted(:belts)
}

pub fn Viewer.dab_cherries(edit self) {
  @choose_paint()
  @tab.click("Cherry heart")
  @tap(display.tile_middle(corner_tile))
  wait(200ms)
}

// Presses these buttons, all before the next frame.
pub fn Viewer.click_all(self, labels: [Str]) {
  for label in labels { @tab.click(label) }
  wait(200ms)
}

// The hopper that's in the panel, and then its Melt and its kinds.
pub fn Viewer.hopper_panel(self) -> List<Text> {
  labels: List<Text> = ["Melt"] + Kind.all.map(kind => "{kind.label}")
  @tab.texts(css(".hopper strong"))
    + labels.filter(label => @tab.attribute(label, "aria-pressed") == "true")
}

// With Hoppers in hand, whether a hopper is just where the viewer supposes. A tap chooses it from
// 3,000 away, so this tries either side of that.
pub fn Viewer.finds_hopper(self, id: HopperId) -> Bool {
  (place, name) = (hoppers.places[id], "Hopper {id + 1}")
  if @tab.texts(css(".hopper strong")) == [name] { @tab.click("Next hopper") }
  for (distance, is_chosen) in [(3150, false), (2850, true)] {
    @tap(Point { ..place, x: place.x + distance })
    wait(100ms)
    if (@tab.texts(css(".hopper strong")) == [name]) != is_chosen { return false }
  }

  true
}

// Presses one of the camera's buttons, and waits for it to get there.
pub fn Viewer.go_to(edit self, button: Str, framing: Framing) {
  @tab.click(button)
  wait(1500ms)
  @framing = framing.kept_inside(@size)
}

// Drawing is slow, so it's off except when a test is about to look.
pub fn Viewer.draw(self) {
  @tab.set_gpu_drawing(true)
  wait(200ms)
  @tab.set_gpu_drawing(false)
}

pub fn Viewer.pixel_of(self, place: Point) -> Vec2 { pixel_in(@framing, @size, vec(place)) }

pub fn Viewer.point_at(self, place: Point) {
  @tab.point_at(canvas, F64(@pixel_of(place).x), F64(@pixel_of(place).y))
}

// Zooms in with one finger on a place, and another that slides down and away from it.
pub fn Viewer.spread_on(edit self, place: Point, scale: F64) {
  (x, y) = (F64(@pixel_of(place).x), F64(@pixel_of(place).y))
  @tab.finger_down(canvas, x, y, finger: 1)
  @tab.finger_down(canvas, x, y + 30, finger: 2)
  @tab.finger_move(canvas, x, y + 30 * scale, finger: 2)
  for finger in [1, 2] { @tab.finger_up(finger: finger) }

  // The finger gets there in eight moves, and the camera is kept inside the floor after each.
  step = (scale - 1) / 8
  for move in 0..8 {
    @framing = @framing.moved_by(Motion { x, y, scale: 1 + step / (1 + step * F64(move)) }, @size)
  }
}

// Drags a place as near to the middle of the window as it goes, and zooms all the way in.
pub fn Viewer.zoom_in_on(edit self, place: Point) {
  middle = (@size / 2).to_f64()
  @center_on(place)
  for _ in 0..15 { @tab.scroll_by(canvas, 0.0, -900.0) }
  @framing = @framing.moved_by(Motion { x: middle.x, y: middle.y, scale: 1000 }, @size)
  @center_on(place)
  @draw()
}

fn Viewer.center_on(edit self, place: Point) {
  loop {
    before = @pixel_of(place)
    @drag_by((@size / 2 - before).map(part => shading.clamp(part, -200, 200).round()))
    if (@pixel_of(place) - before).length() < 1 { return }
  }
}

// It goes by way of a far point, so that a short drag isn't taken for a tap.
pub fn Viewer.drag_by(edit self, pixels: Vec2) {
  (dx, dy) = (F64(pixels.x), F64(pixels.y))
  @tab.point_at(canvas, 450, 320)
  @tab.pointer_down()
  @tab.point_at(canvas, 480, 320)
  @tab.point_at(canvas, 450 + dx, 320 + dy)
  @tab.pointer_up()
  @framing = @framing.moved_by(Motion { x: 450, y: 320, dx, dy }, @size)
}

// Whether no hand, and no carton in flight, is near enough to hide a carton here or to shade it.
pub fn is_in_the_clear(factory: Factory, place: Point) -> Bool {
  factory.arms.all(
    picker => picker.hand_at(factory.now) == Arm(picker.base).hand_at(0)
      or not picker.hand_at(factory.now).is_within(700, place)
  )
    and factory.display.filter_map(tile => tile).all(box => {
      factory.now > box.ride.ends_at() + flights.flight_ticks
        or (flights.middle_of(Time { tick: factory.now }, box.ride, box.tile) - vec(place)).length()
          > 1500
    })
}

pub fn Viewer.shows(self, place: Point) -> Bool {
  20 < @pixel_of(place).x < @size.x - 20 and 20 < @pixel_of(place).y < @size.y - 20
}

pub fn Viewer.color_at(self, place: Point) -> TestColor {
  @tab.color_at(canvas, F64(@pixel_of(place).x), F64(@pixel_of(place).y))
}

// Roughly how each kind should look, as a person would name its color.
table usual_color(kind: Kind) -> (Int, Int, Int) {
  :dark      => (65, 35, 25)
  :milk      => (125, 70, 40)
  :caramel   => (240, 175, 50)
  :white     => (250, 235, 205)
  :rose      => (245, 145, 180)
  :cherry    => (220, 35, 55)
  :pistachio => (125, 185, 80)
  :blueberry => (60, 110, 220)
}

// The kind of chocolate that's drawn at a place, or none if that's bare belt. It goes by the mean
// of a few points, since any one may be on drizzle or a highlight.
pub fn Viewer.kind_at(self, place: Point) -> Kind? {
  samples = [(-16, -6), (13, -9), (-5, 18), (10, 12), (-1, -16)].map(((x, y)) => @color_at(Point {
    x: place.x + x,
    y: place.y + y,
  }))

  kind = try Kind.all.min_by(kind => difference(samples, usual_color(kind)))
  is_bare = difference(samples, (77, 85, 96)) < difference(samples, usual_color(kind))
  if is_bare { none } else { kind }
}

fn difference(samples: [TestColor], color: (Int, Int, Int)) -> Int {
  samples.sum(seen => seen.r - color.0).abs()
    + samples.sum(seen => seen.g - color.1).abs()
    + samples.sum(seen => seen.b - color.2).abs()
}

// From afar, a row of chocolates is all much the same brightness. This looks along most of a tile.
pub fn Viewer.is_striped(self, place: Point) -> Bool {
  row = List.filled_by(11, i => @color_at(Point { ..place, x: place.x + (i - 5) * 45 }))
  lights = row.map(color => color.r + color.g + color.b).sorted()
  lights[9] * 10 > lights[1] * 17
}

// The kind that's seen from afar around a tile's middle or corner, along the gap between two
// stripes.
pub fn Viewer.kind_around(self, place: Point) -> Kind? {
  samples =
    [-116, -88, 88, 116].map(step => @color_at(Point { x: place.x + step, y: place.y - step }))

  // At that distance, the dark tray between the hollows dims every color by an eighth.
  Kind.all.min_by(kind => {
    (r, g, b) = usual_color(kind)
    difference(samples, (r * 7 / 8, g * 7 / 8, b * 7 / 8))
  })
}

pub fn Viewer.figures(self) -> List<Int> {
  @tab.texts(css(".ledger dd"))
    .map(text => text.replace(",", "").to_int() else panic("not a number"))
}

pub fn Viewer.tap(self, place: Point) {
  @point_at(place)
  @tab.pointer_down()
  @tab.pointer_up()
}

pub fn Viewer.stroke(self, from: Point, to: Point) {
  @point_at(from)
  @tab.pointer_down()
  @point_at(to)
  @tab.pointer_up()
  @draw()
}

// Lets the world run for a while, and then pauses it and draws it.
pub fn Viewer.play_for(self, time: Duration, speed: Str = "1×") {
  @tab.click(speed)
  wait(time)
  @tab.click("Pause")
  @draw()
}

pub fn Viewer.is_bare_floor(self, place: Point) -> Bool {
  color = @color_at(place)
  color.r < 35 and 30 < color.g < 90 and (color.b - color.g).abs() < 12
}

pub fn Viewer.is_white(self, place: Point) -> Bool {
  color = @color_at(place)
  min(color.r, min(color.g, color.b)) > 215
}

pub fn Viewer.is_yellow(self, place: Point) -> Bool {
  color = @color_at(place)
  color.r > 225 and color.g > 185 and color.b < 110
}

pub fn Viewer.is_pink(self, place: Point) -> Bool {
  color = @color_at(place)
  color.r > 220 and color.g < 120 and color.b > 180
}

// It's none if the lamp is neither lit nor dark, as when a carton is flying over it.
pub fn Viewer.is_lamp_lit(self, line: floor.Line) -> Bool? {
  color = @color_at(Point { x: carton.line_end_x + 760, y: floor.line_y(line) })
  if color.r < 120 and color.g > 200 and color.b > 200 { return true }
  if max(color.r, max(color.g, color.b)) < 80 { false } else { none }
}

// Two fingers either side of the window's middle go from one distance apart to another.
pub fn Viewer.pinch(self, from: F64, to: F64) {
  @tab.finger_down(canvas, 450 - from / 2, 320, finger: 1)
  @tab.finger_down(canvas, 450 + from / 2, 320, finger: 2)
  @tab.finger_move(canvas, 450 - to / 2, 320, finger: 1)
  @tab.finger_move(canvas, 450 + to / 2, 320, finger: 2)
  @tab.finger_up(finger: 1)
  @tab.finger_up(finger: 2)
}

// Draws, and supposes that `place` is now in the middle, with `scale` pixels to a unit of the
// floor.
pub fn Viewer.suppose_camera(edit self, place: Point, scale: F32) {
  @framing = Framing { middle: vec(place), size: @size / scale }
  @draw()
}
