import math
import shading { vec2 }
import test_tabs { css, open_tab, wait }
import ./camera
import ./rules/arm { Arm }
import ./rules/carton
import ./rules/display
import ./rules/factory { Factory }
import ./rules/floor { Point }
import ./rules/helpers { first_visit, give_all, on_lines, only }
import ./rules/hoppers
import ./rules/kinds { Kind }
import ./rules/layout
import ./rules/ledger { Ledger }
import ./rules/sockets
import ./rules/world { World }
import ./tools { BrushSize, Tool }
import ./viewer { Viewer, canvas, is_in_the_clear, open_paused, open_undrawn, open_without_gpu }

with test_tabs

test "without WebGPU, the page says what it needs" {
  expect open_tab("/").is_visible("This page needs a browser with WebGPU.")
}

test "the first screen shows the floor, a line, a hopper, and a picture that's partly made" {
  set_time_limit(15m)
  viewer = open_paused()
  expect viewer.is_bare_floor(Point { x: 27_000, y: 3000 })
  line = viewer.color_at(Point { x: carton.line_end_x + 400, y: floor.line_y(1) })
  expect line.r > 190 and line.g > 170 and line.b > 140
  hopper = viewer.color_at(Point { x: hoppers.places[1].x + 330, y: hoppers.places[1].y - 420 })
  expect hopper.r > 100 and hopper.g < 50

  for number in 0..4 {
    lamp = viewer.color_at(Point { x: carton.line_end_x + 760, y: floor.line_y(number) })
    expect (lamp.r < 120 and lamp.b > 200) == (number == 2)
  }

  made = viewer.color_at(display.tile_middle(7 * 16 + 7))
  expect made.r > 170 and made.g < 100
  sketched = viewer.color_at(display.tile_middle(0))
  expect max(sketched.r, max(sketched.g, sketched.b)) < 110
}

test "a belt shows the right chocolate in each pocket, and its empty pockets" {
  set_time_limit(15m)
  factory = first_visit().factory
  var viewer = open_paused()

  // No arm is over this stretch of the first belt, which takes three views to see across.
  var kinds_seen = Set<Kind?>(), lanes_seen = Set<Int>()
  for y in [-450, 0, 450] {
    viewer.zoom_in_on(Point { x: 18_700, y })
    for pocket, held in factory.pockets {
      place = factory.track.place_of(pocket, factory.now)
      if not viewer.shows(place) { continue }
      expect viewer.kind_at(place) == held
      kinds_seen.add(held)
      lanes_seen.add(pocket % floor.lane_count)
    }
  }

  expect kinds_seen.size == 9 and lanes_seen.size == 14
}

test "an arm shows its chocolate in its hand, and that kind on its lamp" {
  set_time_limit(15m)
  factory = first_visit().factory
  var viewer = open_paused()
  picker = factory.arms.first_where(picker => {
    hand = picker.hand_at(factory.now)
    picker.held() is not none
      and (hand.y - picker.base.y).abs() < 300
      and hand.is_within(930, picker.base)
  }) else panic("no arm is between a belt and a line")

  hand = picker.hand_at(factory.now)
  viewer.zoom_in_on(hand.toward(picker.base, 1, 2))
  expect viewer.kind_at(hand) == picker.held() and viewer.kind_at(picker.base) == picker.held()
  expect viewer.is_white(Point { x: picker.base.x - 85, y: picker.base.y })
}

// Where an arm's chocolate and hollow are, if they're clear of the machinery and upstream of its
// hand.
fn claims_in_view(factory: Factory, picker: Arm) -> (Point, Point)? {
  :fetching(plan) = picker.task else return none
  chocolate = factory.track.place_of(plan.pocket, factory.now)
  hollow = (try factory.berths[plan.berth]).ride.place_of(plan.hollow, factory.now)
  is_hidden = max(chocolate.x, hollow.x) > picker.hand_at(factory.now).x - 200
    or sockets.all.any(socket => socket.base.is_within(300, chocolate))
    or hoppers.covers(chocolate)
    or factory.arms.any(other => other.hand_at(factory.now).is_within(300, hollow))
    or (chocolate.y - hollow.y).abs() < 800
  if is_hidden { none } else { (chocolate, hollow) }
}

test "a ring marks the chocolate and the hollow that an arm has claimed" {
  set_time_limit(15m)
  factory = first_visit().factory
  (chocolate, hollow) = factory.arms.filter_map(picker => claims_in_view(factory, picker)).first()
    else panic("every claim is hidden")

  var viewer = open_paused()
  for place in [chocolate, hollow] {
    viewer.zoom_in_on(place)
    expect viewer.is_white(Point { x: place.x - 60, y: place.y })
    expect viewer.is_white(Point { x: place.x + 60, y: place.y })
  }
}

test "a carton on a line shows which of its hollows are filled" {
  set_time_limit(15m)
  factory = first_visit().factory
  box = on_lines(factory)
      .filter(box => box.gap_count() > 0 and is_in_the_clear(factory, box.ride.middle(factory.now)))
      .min_by(box => box.ride.starts_at)
    else panic("every carton is full")

  var viewer = open_paused()
  viewer.zoom_in_on(box.ride.middle(factory.now))
  for id, hollow in box.hollows {
    place = box.ride.place_of(id, factory.now)
    if hollow.holds is none {
      expect viewer.color_at(place).r < 75 and viewer.color_at(place).b < 75
    } else {
      expect viewer.kind_at(place) == hollow.holds
    }
  }
}

test "a carton on display shows its chocolates, and a bright ring for each gap" {
  set_time_limit(15m)
  factory = first_visit().factory
  box = factory.display
      .filter_map(place => place)
      .filter(
        box => box.gap_count() > 0 and is_in_the_clear(factory, display.tile_middle(box.tile))
      )
      .min_by(box => box.ride.starts_at)
    else panic("there are no gaps")

  var viewer = open_paused()
  viewer.zoom_in_on(display.tile_middle(box.tile))
  for id, hollow in box.hollows {
    place = display.place_of(box.tile, id)
    ring = viewer.color_at(Point { x: place.x - 42, y: place.y })
    expect (ring.r < 100 and ring.g > 220 and ring.b > 220) == (hollow.holds is none)
    if hollow.holds is not none { expect viewer.kind_at(place) == hollow.holds }
  }
}

test "the ledger shows where every chocolate is, and grows as fast as the chosen speed" {
  set_time_limit(15m)
  viewer = open_paused()
  counted = Ledger.of(first_visit().factory)
  expect viewer.tab.texts(css("h1")) == ["The Assortment Line"]
  expect viewer.tab.texts(css(".ledger dt")) == [
    "made", "on belts", "in hand", "in boxes", "on display", "shipped", "melted", "arms", "gaps",
  ]
  opening = viewer.figures()
  expect opening == [
    counted.made,
    counted.on_belts,
    counted.in_hands,
    counted.on_lines,
    counted.on_display,
    0,
    0,
    6 * 20 + 15,
    counted.gaps,
  ]

  // 132 cartons have finished by the opening, and 15 more finish in each second at this speed.
  expect opening[4] + opening[8] == 132 * 25
  viewer.tab.click("4×")
  wait(2s)
  viewer.tab.click("Pause")
  wait(2s)
  later = viewer.figures()
  expect later[4] + later[8] == 162 * 25 and later[0] == later[1..7].sum()
}

test "the same world is drawn again after the GPU is lost" {
  set_time_limit(15m)
  viewer = open_paused()
  viewer.tab.click("Play")
  wait(1s)
  viewer.tab.click("Pause")
  wait(1s)
  before = viewer.figures()

  // The chocolates' texture is drawn as soon as the GPU is back, so drawing has to be on by then.
  viewer.tab.set_gpu_drawing(true)
  viewer.tab.lose_gpu(missing_for: 1s)
  wait(2s)
  viewer.draw()
  expect viewer.figures() == before
  expect viewer.color_at(display.tile_middle(11 * 16 + 8)).r > 150
}

test "a tap on a socket puts an arm there, and another takes it away" {
  set_time_limit(15m)
  var viewer = open_paused()
  base = sockets.all[sockets.per_line - 2].base
  shoulder = Point { x: base.x - 88, y: base.y - 30 }
  viewer.tab.click("Arms")
  expect viewer.tab.has_text(css(".hint"), "Tap a socket")
  viewer.zoom_in_on(base)
  expect viewer.is_yellow(shoulder)

  viewer.tap(base)
  viewer.play_for(1s)
  expect viewer.is_white(shoulder) and viewer.figures()[7] == 136
  viewer.tap(base)
  viewer.play_for(3s)
  expect viewer.is_yellow(shoulder)
}

test "a tap on a switch straightens belts that were turning back" {
  set_time_limit(15m)
  viewer = open_paused()
  between_bends = Point { x: layout.switches[7].center().x, y: floor.row_y(1) - 100 }
  expect viewer.is_bare_floor(between_bends)

  viewer.tab.click("Reroute")
  viewer.tap(between_bends)
  viewer.play_for(1s)
  expect not viewer.is_bare_floor(between_bends)
}

test "a tap on a belt turns its arrows around, and its chocolates go back the way they came" {
  set_time_limit(15m)
  factory = first_visit().factory
  var viewer = open_paused()
  viewer.tab.click("Reverse")
  joint = Point { x: 21_600, y: -150 }
  viewer.zoom_in_on(joint)

  // An arrow's dark tip is on the side that the belt runs toward.
  (left, right) = (Point { x: joint.x - 210, y: 0 }, Point { x: joint.x + 210, y: 0 })
  expect viewer.is_yellow(left) and viewer.color_at(right).r < 70

  viewer.tap(joint)
  viewer.play_for(1s)
  expect viewer.is_white(right) and viewer.color_at(left).r < 70
  viewer.tab.click("Look")
  viewer.draw()
  for pocket, held in factory.pockets {
    place = factory.track.place_of(pocket, factory.now - 60)
    if place.y < -100 and viewer.shows(place) { expect viewer.kind_at(place) == held }
  }
}

test "a drag on the display leaves paint of the chosen kind, which can be wiped off" {
  set_time_limit(15m)
  var viewer = open_paused()
  (start, end) = (display.place_of(17, 10), display.place_of(17, 14))
  (on_stroke, off_stroke) = (display.place_of(17, 12), display.place_of(17, 7))
  viewer.zoom_in_on(on_stroke)
  (was_on, was_off) = (viewer.color_at(on_stroke), viewer.color_at(off_stroke))

  viewer.tab.click("Paint")
  viewer.tab.click("Rose cream")
  viewer.tab.click("Fine brush")
  viewer.stroke(start, end)
  expect viewer.kind_at(on_stroke) == :rose and viewer.color_at(off_stroke) == was_off

  viewer.tab.click("Wipe paint off")
  viewer.stroke(start, end)
  expect viewer.color_at(on_stroke) == was_on
}

test "a stroke that wipes paint which has landed shows the picture's kind at once, in stripes" {
  set_time_limit(15m)
  middle = display.panel_middle(3)
  (row, start, end) = (
    Point { ..middle, y: middle.y - 88 },
    Point { ..middle, x: middle.x - 600 },
    Point { ..middle, x: middle.x + 600 },
  )
  var world = World(1), viewer = open_undrawn()
  world.paint(middle, 600, :blueberry)
  viewer.store(world.design().written())
  viewer.reload_drawn()
  viewer.click_all(["Paint", "Wipe paint off", "Broad brush"])
  viewer.go_to("Display", camera.display)
  viewer.play_for(17s, speed: "4×")
  expect not viewer.is_striped(row) and viewer.kind_around(middle) == :blueberry

  figures = viewer.figures()
  viewer.stroke(start, end)
  expect viewer.is_striped(row) and viewer.kind_around(middle) != :blueberry
  wait(300ms)
  expect viewer.figures() == figures
}

test "a tap on a carton rides along with it, through the air and onto the display" {
  set_time_limit(15m)
  factory = first_visit().factory
  box = on_lines(factory).filter(box => box.ride.line == 1).min_by(box => box.ride.starts_at)
    else panic("there are no cartons")
  var viewer = open_paused()
  viewer.tap(box.ride.middle(factory.now))
  wait(2s)

  // The camera keeps the carton in the middle of the window, wherever it is.
  viewer.framing = camera.Framing { middle: vec2(0, 0), size: vec2(3600, 3000) }
  for _ in 0..3 {
    viewer.play_for(1500ms)
    expect viewer.kind_at(Point { x: 0, y: 0 }) == box.hollows[12].holds
  }
}

test "the keys choose tools, pause and tour, and the help explains them" {
  set_time_limit(15m)
  viewer = open_without_gpu()
  expect viewer.pressed() == ["Look", "Tour", "1×"]
  viewer.tab.press("4")
  expect viewer.pressed() == ["Reroute", "1×"]
  expect viewer.tab.has_text(css(".hint"), "Tap a switch")
  viewer.tab.press("p")
  expect viewer.tab.is_visible("Play")
  viewer.tab.press("t")
  expect viewer.tab.is_visible("Pause") and viewer.pressed() == ["Look", "Tour", "1×"]

  viewer.tab.click("Help")
  expect viewer.tab.has_text(css("dialog"), "Missed sweets come around again.")
    and viewer.tab.is_visible("Place arms")
  for words in [
    "takes the change at once",
    "While Melt is on",
    "A kind is cut off",
    "Set the hoppers",
    "the line report",
  ] {
    expect viewer.tab.has_text(css("dialog"), words)
  }

  viewer.tab.click("Close")
  expect not viewer.tab.is_visible("Place arms")
}

test "a painted tile's carton has a pink rim, and the one that it replaces leaves as a parcel" {
  set_time_limit(15m)
  var viewer = open_paused()
  tile = display.tile_middle(9 * 16 + 7)
  viewer.choose_paint()
  viewer.tab.click("Fine brush")
  viewer.tab.click("Blueberry gem")
  viewer.tap(tile)
  viewer.tab.click("Look")

  // The page opens at tick 5,800, and the next carton to start is on the last line.
  ride = carton.Ride { line: 6, starts_at: 5808 }
  viewer.play_for(2s)
  middle = ride.middle(5920)
  viewer.zoom_in_on(middle)
  expect viewer.is_pink(Point { x: middle.x, y: middle.y - 306 })

  viewer.tab.click("Display")
  wait(2s)
  viewer.framing = camera.display.kept_inside(viewer.size)
  viewer.zoom_in_on(tile)
  viewer.play_for(15s, speed: "4×")

  // The new carton left its line at tick 9,504, so the old one counts as shipped, but is still
  // seen.
  expect viewer.figures()[5] > 20 and viewer.kind_at(display.place_of(9 * 16 + 7, 4)) == :cherry

  // It lands at tick 9,634, and the parcel is half out from under it 18 ticks later.
  viewer.play_for(2200ms)
  lid = viewer.color_at(Point { x: tile.x + 480, y: tile.y - 220 })
  expect 120 < lid.r < 180 and lid.g < 60 and lid.b > 60 and viewer.kind_at(tile) == :blueberry

  viewer.play_for(1s)
  expect viewer.kind_at(tile) == :blueberry
    and viewer.kind_at(display.place_of(9 * 16 + 8, 0)) == :cherry
}

// No arm is over the far side of the first belt here.
const quiet_belt = Point { x: 18_700, y: -350 }

// The chocolates only match if the camera is where the viewer supposes.
fn expect_quiet_belt(viewer: Viewer, factory: Factory) {
  var checked = 0
  for pocket, held in factory.pockets {
    place = factory.track.place_of(pocket, factory.now)
    if not place.is_within(320, quiet_belt) { continue }
    expect viewer.kind_at(place) == held
    checked += 1
  }

  expect checked > 20
}

test "a pinch zooms by as much as the fingers close or spread" {
  set_time_limit(15m)
  factory = first_visit().factory
  var viewer = open_paused()
  viewer.zoom_in_on(quiet_belt)

  viewer.pinch(400, 200)
  viewer.suppose_camera(quiet_belt, 0.45)
  expect_quiet_belt(viewer, factory)

  viewer.pinch(200, 300)
  viewer.suppose_camera(quiet_belt, 0.675)
  expect_quiet_belt(viewer, factory)
}

test "a pinch with a brush in hand leaves no paint, even as its last finger slides" {
  set_time_limit(15m)
  var viewer = open_paused()
  middle = display.tile_middle(17)
  viewer.zoom_in_on(middle)
  viewer.tab.click("Paint")

  viewer.tab.finger_down(canvas, 250, 320, finger: 1)
  viewer.tab.finger_down(canvas, 650, 320, finger: 2)
  viewer.tab.finger_move(canvas, 450, 320, finger: 2)
  viewer.tab.finger_up(finger: 2)
  viewer.tab.finger_move(canvas, 350, 320, finger: 1)
  viewer.tab.finger_up(finger: 1)
  viewer.suppose_camera(middle, 0.45)
  for hollow in 10..15 {
    expect viewer.kind_at(display.place_of(17, hollow)) != :white
  }

  // One finger does paint.
  viewer.tab.finger_down(canvas, 350, 320)
  viewer.tab.finger_move(canvas, 550, 320)
  viewer.tab.finger_up()
  viewer.draw()
  for hollow in 10..15 {
    expect viewer.kind_at(display.place_of(17, hollow)) == :white
  }
}

test "the keys zoom about the middle of the window, and the arrows move by a tenth of it" {
  set_time_limit(15m)
  factory = first_visit().factory
  var viewer = open_paused()
  viewer.zoom_in_on(quiet_belt)

  viewer.tab.press_in(canvas, "-")
  viewer.suppose_camera(quiet_belt, 0.45)
  expect_quiet_belt(viewer, factory)

  viewer.tab.press_in(canvas, "+")
  viewer.tab.press_in(canvas, "right")
  viewer.suppose_camera(Point { ..quiet_belt, x: quiet_belt.x + 100 }, 0.9)
  expect_quiet_belt(viewer, factory)
}

test "the first and last brushes are on a narrow phone's screen" {
  set_time_limit(15m)
  viewer = open_without_gpu(width: 320, height: 640)
  viewer.tab.click("Paint")
  for label in ["Dark square", "Broad brush"] { expect viewer.has_in_window(label) }
}

test "every control and figure is in the window, whatever its size" {
  set_time_limit(15m)
  var viewer = open_without_gpu()
  at_hand: List<Text> = ["Report", "Wipe paint off"]
    + Tool.all.map(tool => "{tool.label}")
    + Kind.all.map(kind => "{kind.label}")
    + BrushSize.all.map(size => "{size.label}")
  may_fold: List<Text> = ["Start over", "Help", "Tour", "All", "Pause", "4×"]
    + [css(".hint p"), css(".ledger .total"), css(".ledger .gaps")]
  for (width, height) in [(1280, 800), (801, 600), (568, 320), (390, 800), (360, 640), (280, 650)] {
    viewer.resize(width, height)
    viewer.tab.click("Paint")
    for target in at_hand { expect viewer.has_in_window(target) }
    if height < 800 { viewer.tab.click("More") }
    for target in may_fold { expect viewer.has_in_window(target) }
  }
}

test "with keys alone, a tool is used at the middle of the window" {
  set_time_limit(15m)
  var viewer = open_paused()

  // The picture opens with its middle at (28,300, 5,300), and each press moves that by 2,250.
  socket = sockets.nearest(Point { x: 23_800, y: 5300 }) else panic("no socket")
  change = if first_visit().crew.posts[socket].is_staffed { -1 } else { 1 }
  for key in ["2", "left", "left", "enter"] { viewer.tab.press_in(canvas, key) }
  wait(1s)
  expect viewer.figures()[7] == 135 + change

  // This hollow is at the edge of the heart, which has no blueberries in it.
  for key in ["right", "right", "right", "5"] { viewer.tab.press_in(canvas, key) }
  viewer.tab.press_in("Blueberry gem", "enter")
  for key in ["+", "+", "+", "+", "+", "enter"] { viewer.tab.press_in(canvas, key) }
  viewer.suppose_camera(Point { x: 30_550, y: 5300 }, 0.9)
  expect viewer.kind_at(display.place_of(8 * 16 + 3, 15)) == :blueberry
}

test "Start over and its question fit a narrow phone" {
  set_time_limit(15m)
  viewer = open_without_gpu(width: 320, height: 640)
  viewer.tab.click("More")
  expect viewer.has_in_window("Start over")
  viewer.tab.click("Start over")
  for target in [css("dialog"), "Yes, start over", "No"] { expect viewer.has_in_window(target) }
}

// The steps along a path of pixels at which it comes to something of brass.
fn brass_along(viewer: Viewer, steps: Int, pixel: fn(Int) -> (Int, Int)) -> List<Int> {
  var found = List<Int>(), was_brass = false
  for step in 0..steps by 2 {
    (x, y) = pixel(step)
    color = viewer.tab.color_at(canvas, F64(x), F64(y))
    is_brass = color.r > 150 and color.g > 110 and color.b < 120
    if is_brass and not was_brass { found.push(step) }
    was_brass = is_brass
  }

  found
}

test "on a phone, choosing Paint shows all four panels, and no control covers them" {
  set_time_limit(15m)
  (width, height) = each((390, 760), (320, 640))
  viewer = open_paused(width: width, height: height)
  viewer.tab.click("Paint")
  wait(2s)
  viewer.draw()

  // The lower and right panels have no boxes yet, so only their frames are bright. There are four
  // of those on the way down, and four that are as far apart on the way in from the right.
  (top, bottom) = viewer.clear_band()
  down = brass_along(viewer, bottom - top, step => (width * 7 / 10, top + step))
  expect down.size == 4 and down[3] - down[0] > width * 2 / 3
  across = brass_along(viewer, width, step => (width - 1 - step, top + down[3] - 40))
  expect across.size >= 4 and ((across[3] - across[0]) - (down[3] - down[0])).abs() <= 4
}

test "from the Display view, waiting paint of each kind is striped, and chocolates aren't" {
  set_time_limit(15m)
  patches = Kind.all.map(kind => display.tile_middle(800 + Int(kind) * 2))
  (over_cherries, already_made) = (display.tile_middle(9 * 16 + 7), display.tile_middle(7 * 16 + 8))
  var world = World(1)
  for kind in Kind.all { world.paint(patches[Int(kind)], 500, kind) }
  world.paint(over_cherries, 400, :rose)
  world.paint(already_made, 400, :cherry)

  var viewer = open_undrawn()
  viewer.store(world.design().written())
  viewer.reload_drawn()
  viewer.go_to("Display", camera.display)
  viewer.draw()
  for kind in Kind.all {
    expect viewer.is_striped(patches[Int(kind)]) and viewer.kind_around(patches[Int(kind)]) == kind
  }

  expect viewer.is_striped(over_cherries) and viewer.kind_around(over_cherries) == :rose
  expect not viewer.is_striped(already_made) and viewer.kind_around(already_made) == :cherry
}

test "paint that's reloaded shows as waiting, is rushed, and then shows as chocolates" {
  set_time_limit(15m)
  var viewer = open_undrawn()
  (middle, tiles) = (display.panel_middle(3), [887, 888, 903, 904])
  viewer.zoom_in_on(middle)
  viewer.tab.click("Paint")
  viewer.tab.click("Blueberry gem")
  viewer.tap(middle)
  wait(200ms)
  viewer.tab.click("Wipe paint off")
  viewer.tab.click("Fine brush")
  viewer.tap(display.place_of(887, 18))
  wait(200ms)

  // The medium brush covers four hollows of each of these tiles, and the fine one just one.
  viewer.reload_drawn()
  viewer.zoom_in_on(middle)
  for tile in tiles {
    for hollow in 0..carton.hollow_count {
      place = display.place_of(tile, hollow)
      if not viewer.shows(place) { continue }
      is_painted = place.is_within(300, middle) and (tile, hollow) != (887, 18)
      expect (viewer.kind_at(place) == :blueberry) == is_painted
    }
  }

  // This row of hollows is painted from end to end.
  row = Point { ..middle, y: middle.y - 88 }
  viewer.go_to("Display", camera.display)
  viewer.draw()
  expect viewer.is_striped(row) and viewer.kind_around(middle) == :blueberry

  // The page opens at tick 5,800. The next carton to start is on the last line.
  viewer.play_for(3s)
  box = carton.Ride { line: 6, starts_at: 5808 }.middle(5980)
  viewer.zoom_in_on(box)
  expect viewer.is_pink(Point { ..box, y: box.y - 306 })

  viewer.go_to("Display", camera.display)
  viewer.play_for(16s, speed: "4×")
  expect not viewer.is_striped(row) and viewer.kind_around(middle) == :blueberry
}

test "with keys alone, every hopper is told to melt everything, and the sum counts what's melted" {
  set_time_limit(15m)
  viewer = open_undrawn()
  opening = viewer.figures()
  viewer.tab.press("6")
  for label in ["Previous hopper", "No kinds", "Melt", "Give to all", "Previous hopper"] {
    viewer.tab.press_in(label, "enter")
  }

  wait(500ms)
  expect viewer.hopper_panel() == ["Hopper 7", "Melt"] and viewer.figures() == opening

  var world = first_visit()
  give_all(edit world, only([], is_melting: true))
  world.run(480)
  viewer.tab.click("4×")
  wait(2s)
  viewer.tab.click("Pause")
  wait(500ms)
  later = viewer.figures()
  expect later[0] == 30_659 and later[1..7].sum() == 30_659
  expect later[6] == Ledger.of(world.factory).melted and later[6] > 9000
}

// The kind in each place of a hopper's carousel at tick 5,800, or none where the bare iron shows.
fn vats(viewer: Viewer, id: hoppers.HopperId) -> List<Kind?> {
  Kind.all.map(kind => {
    way = shading.direction((F32(5800 % 420) / 420 + F32(Int(kind)) / 8) * math.tau) * 300
    middle = hoppers.places[id]
    place = Point { x: middle.x + way.x.to_int_clamped(), y: middle.y + way.y.to_int_clamped() }
    color = viewer.color_at(place)
    if color.r < color.b < 70 { none } else { viewer.kind_at(place) }
  })
}

fn is_hot(viewer: Viewer, id: hoppers.HopperId) -> Bool {
  color = viewer.color_at(Point { ..hoppers.places[id], x: hoppers.places[id].x - 495 })
  color.r > 220 and 70 < color.g < 140 and color.b < 70
}

test "a hopper shows a vat for each kind of its recipe, and glows while Melt is on" {
  set_time_limit(15m)
  var viewer = open_paused()
  viewer.zoom_in_on(hoppers.places[7])
  expect vats(viewer, 7) == Kind.all.map(kind => some(kind)) and not is_hot(viewer, 7)

  // The camera stays where the viewer has taken it.
  viewer.tab.click("Hoppers")
  wait(1500ms)
  viewer.tap(hoppers.places[7])
  wait(200ms)
  viewer.click_all(["No kinds", "Dark square", "Rose cream", "Melt"])
  viewer.tab.click("Look")
  viewer.draw()
  expect vats(viewer, 7) == [:dark, none, none, none, :rose, none, none, none] and is_hot(viewer, 7)
}

test "the hopper's panel is in the window, whatever its size" {
  set_time_limit(15m)
  var viewer = open_without_gpu()
  viewer.tab.click("Hoppers")
  targets: List<Text> = [
    "Previous hopper", "Next hopper", "Melt", "Give to all", "No kinds", "Every kind",
  ] + Kind.all.map(kind => "{kind.label}")
  for (width, height) in [(1280, 800), (801, 600), (568, 320), (390, 800), (320, 640), (280, 650)] {
    viewer.resize(width, height)
    for target in targets { expect viewer.has_in_window(target) }
  }
}

test "on a phone, choosing Hoppers shows the top and bottom ones clear of the controls" {
  set_time_limit(15m)
  var viewer = open_paused(width: 320, height: 640)
  viewer.choose_hoppers()
  (top, bottom) = viewer.clear_band()
  for id in [7, 0] {
    pixel = viewer.pixel_of(hoppers.places[id])
    expect F32(top + 5) < pixel.y < F32(bottom - 5)
    viewer.tab.finger_down(canvas, F64(pixel.x), F64(pixel.y))
    viewer.tab.finger_up()
    wait(200ms)
    expect viewer.hopper_panel()[0] == "Hopper {id + 1}"
  }
}

// Whether the belt is blue or pink along half of the run that has this middle, or none if it's
// neither. An arm may be over a part of it.
fn hue_of_run(viewer: Viewer, middle: Point) -> Text? {
  samples = List.filled_by(9, i => viewer.color_at(Point { ..middle, x: middle.x + (i - 4) * 130 }))
  if samples.count(color => color.b > 200 and color.b > color.r + 60) > 5 { return "blue" }
  if samples.count(color => color.r > 200 and color.b > color.g + 15) > 5 { return "pink" }
  none
}

test "from the Belts view, three of the tools show two loops by color, and which way they run" {
  set_time_limit(15m)
  belts = first_visit().factory.track
  expect belts.loops.size == 2 and belts.loops[1].size < belts.loops[0].size
  expect hoppers.places.map(at => belts.nearest_spot(at, 100)?.ring == 1)
    == List.filled_by(8, id => id == 2)

  var viewer = open_paused()
  viewer.go_to("Belts", camera.belts)
  viewer.draw()
  expect hue_of_run(viewer, Point { x: 8400, y: 0 }) is none
  for tool in [Tool.reverse, :reroute, :hoppers] {
    if tool == :hoppers { viewer.choose_hoppers() } else { viewer.tab.click(tool.label) }
    viewer.draw()
    for row in 0..floor.row_count {
      for x in [8400, 15_600] {
        middle = Point { x, y: floor.row_y(row) }
        spot = belts.nearest_spot(middle, 100) else panic("no belt")
        expect hue_of_run(viewer, middle) == if spot.ring == 0 { "blue" } else { "pink" }

        // There's an arrow at the start of the run, whose dark tip points along it. Any one pixel
        // of that may be on its highlight.
        way = if belts.stop_at(spot).pose.across.y > 0 { 1 } else { -1 }
        arrow = x - way * 1140
        expect [130, 190, 250].any(
          ahead => viewer.color_at(Point { ..middle, x: arrow + way * ahead }).r < 70
        )
        expect viewer.is_white(Point { ..middle, x: arrow - way * 190 })
      }
    }
  }
}

test "in a window 900 wide, the title and the figures share a row, and so do all the buttons" {
  set_time_limit(15m)
  tab = open_undrawn().tab
  expect tab.bounding_box(css("header.bar")).height < 60
  expect tab.bounding_box("Look").y == tab.bounding_box("4×").y
}

test "on a narrow phone, the help opens at its top" {
  set_time_limit(15m)
  viewer = open_without_gpu(width: 320, height: 640)
  viewer.tab.click("More")
  viewer.tab.click("Help")
  for target in [css("dialog"), css("dialog h2")] { expect viewer.has_in_window(target) }
}

// For each numeral, some points that it passes through and no other passes through all of. They're
// in tenths of the way from its middle to its top.
const telltales: List<List<(F32, F32)>> = [
  [(1, -4), (1, 2), (1, 7), (-3, -7)],
  [(6, -5), (-5, 10), (5, 10)],
  [(2, -6), (6, 4), (-5, 8)],
  [(-6, 4), (0, 4), (6, 4)],
  [(-4, -10), (-4.5, -5), (6, 4)],
  [(-6, 4), (0, 10), (0, -1)],
  [(-5, -10), (6, -10), (2, 0), (-1, 8)],
]

// The numerals that the sign at the start of a line could be taken for.
fn read_sign(viewer: Viewer, line: floor.Line) -> List<Int> {
  sign = Point { x: floor.line_start_x - 1060, y: floor.line_y(line) }
  var found = List<Int>()
  for index, points in telltales {
    is_inked = points.all(((x, y)) => {
      (right, down) = ((x * 32).to_int_clamped(), (y * 32).to_int_clamped())
      viewer.color_at(Point { x: sign.x + right, y: sign.y + down }).r < 110
    })

    if is_inked { found.push(index + 1) }
  }

  found
}

test "from the Belts view in a window 1280 by 800, each line's number is at its start" {
  set_time_limit(15m)
  viewer = open_paused(width: 1280, height: 800)

  // The belts are smallest with Hoppers in hand.
  viewer.click_all(["Hoppers", "Belts"])
  wait(1500ms)
  viewer.draw()
  fitted = viewer.fitted(:belts)
  for line in 0..floor.line_count { expect read_sign(fitted, line) == [line + 1] }
}
