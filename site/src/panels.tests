// How the controls share the window with each other and with the floor.
import test_tabs { BoundingBox, css, wait }
import ./rules/display
import ./rules/floor { Point }
import ./rules/hoppers
import ./rules/world { World }
import ./tools { BrushSize, Tool }
import ./viewer { Viewer, canvas, holds, open_paused, open_undrawn, open_without_gpu }

with test_tabs

// Less than this much of a pixel can't be seen.
const rounding = 0.5

// Each panel is in the window and clear of the others, and each button is inside one.
fn are_controls_apart(viewer: Viewer) -> Bool {
  panels = viewer.tab.bounding_boxes(css(".bar .panel, .report"))
  panels.all(
    panel => holds(viewer.window(), panel, slack: rounding)
      and panels.count(other => other.overlaps(panel)) == 1
  )
    and viewer.tab.bounding_boxes(css(".bar button"))
      .all(button => panels.any(panel => holds(panel, button, slack: rounding)))
}

// The corners of the display's panels, and of the belts.
const display_corners = (Point { x: 28_610, y: -290 }, Point { x: 50_190, y: 21_290 })
const belts_corners = (Point { x: -2200, y: -700 }, Point { x: 26_200, y: 21_700 })

// Whether this much of the floor is in the window, clear of the controls, and at least half as tall
// as the window's shorter side.
fn has_room_for(viewer: Viewer, corners: (Point, Point)) -> Bool {
  (first, last) = (viewer.pixel_of(corners.0).to_f64(), viewer.pixel_of(corners.1).to_f64())
  box = BoundingBox { x: first.x, y: first.y, width: last.x - first.x, height: last.y - first.y }
  holds(viewer.window(), box, slack: rounding)
    and box.height >= F64(min(viewer.size.x, viewer.size.y)) / 2
    and not viewer.tab.bounding_boxes(css(".bar .panel")).any(panel => panel.overlaps(box))
}

// With Paint in hand, whether the display is just where the viewer supposes.
fn finds_display(viewer: Viewer) -> Bool {
  viewer.click_all(["Rose cream", "Fine brush"])
  for corner in [display.place_of(0, 0), display.place_of(1023, 24)] { viewer.tap(corner) }
  paint = (viewer.kept() else return false).paint
  paint.count(kind => kind is not none) == 2
    and paint.first() == some(some(Kind.rose))
    and paint.last() == some(some(Kind.rose))
}

test "on a phone, Paint shows the whole display and Hoppers all the belts, clear of the controls" {
  set_time_limit(15m)
  (width, height) = each((844, 390), (844, 340), (667, 375), (568, 320), (375, 553), (320, 454))
  var viewer = open_undrawn(width: width, height: height, has_touch: true)
  viewer.choose_paint()
  expect are_controls_apart(viewer) and has_room_for(viewer, display_corners)
  expect finds_display(viewer)

  viewer.choose_hoppers()
  expect are_controls_apart(viewer) and has_room_for(viewer, belts_corners)
  for id in 0..hoppers.count { expect viewer.finds_hopper(id) }
}

// The steps along a path of pixels at which it comes to something of brass.
fn brass_along(viewer: Viewer, steps: Int, pixel: fn(Int) -> (Int, Int)) -> List<Int> {
  var found = List<Int>(), was_brass = false
  for step in 0..steps by 2 {
    (x, y) = pixel(step)
    color = viewer.tab.color_at(canvas, F64(x), F64(y))
    is_brass = color.r > 150 and color.g > 110 and color.b < 120
    if is_brass and not was_brass { found.push(step) }
    was_brass = is_brass
  }

  found
}

test "on a phone, choosing Paint shows all four panels, and no control covers them" {
  set_time_limit(15m)
  (width, height) = each((390, 760), (320, 640))
  viewer = open_paused(width: width, height: height)
  viewer.tab.click("Paint")
  wait(2s)
  viewer.draw()

  // The lower and right panels have no boxes yet, so only their frames are bright. There are four
  // of those on the way down, and four that are as far apart on the way in from the right.
  (top, bottom) = viewer.clear_band()
  down = brass_along(viewer, bottom - top, step => (width * 7 / 10, top + step))
  expect down.size == 4 and down[3] - down[0] > width * 2 / 3
  across = brass_along(viewer, width, step => (width - 1 - step, top + down[3] - 40))
  expect across.size >= 4 and ((across[3] - across[0]) - (down[3] - down[0])).abs() <= 4
}

test "on a phone, choosing Hoppers shows the top and bottom ones clear of the controls" {
  set_time_limit(15m)
  var viewer = open_paused(width: 320, height: 640)
  viewer.choose_hoppers()
  (top, bottom) = viewer.clear_band()
  for id in [7, 0] {
    pixel = viewer.pixel_of(hoppers.places[id])
    expect F32(top + 5) < pixel.y < F32(bottom - 5)
    viewer.tab.finger_down(canvas, F64(pixel.x), F64(pixel.y))
    viewer.tab.finger_up()
    wait(200ms)
    expect viewer.hopper_panel()[0] == "Hopper {id + 1}"
  }
}

test "on the smallest phone held sideways, fingers alone read the report and set a hopper" {
  set_time_limit(15m)
  viewer = open_undrawn(width: 568, height: 320, has_touch: true)
  (tab, pane) = (viewer.tab, css(".report > div"))
  for label in ["Hoppers", "Report"] { tab.tap(label) }
  expect are_controls_apart(viewer)

  var read = Set<Int>()
  for _ in 0..3 {
    for line, row in tab.bounding_boxes(css(".report tbody tr")) {
      if holds(tab.bounding_box(pane), row, slack: rounding) { read.add(line) }
    }

    tab.finger_down(pane, 100, 140)
    tab.finger_move(pane, 100, 60)
    tab.finger_up()
    wait(200ms)
  }

  expect read.size == 7
  for label in ["Cherry heart", "Melt"] { tab.tap(label) }
  recipe = viewer.kept()?.recipes[0] else panic("nothing is kept")
  expect recipe.is_melting and Kind.all.filter(kind => not recipe.has(kind)) == [:cherry]
  expect tab.is_visible("31 Cherry")
  tab.tap("Report")
  expect not tab.is_visible("31 Cherry")
}

// The smallest windows that README.md promises, some common ones, and the worst on each side of
// each size at which the layout changes.
const widths = [
  320, 375, 400, 413, 430, 480, 567, 568, 667, 750, 800, 801, 899, 900, 1000, 1061, 1199, 1200,
  1920,
]

const heights = [320, 454, 560, 630, 760, 920]

// It has the longest notice and the open report. With the GPU away, no time goes on frames.
fn open_crowded(has_touch: Bool) -> Viewer {
  viewer = open_undrawn(width: 1280, height: 800, has_touch: has_touch)
  viewer.store(World(1).design().written())
  viewer.click_all(["Hoppers", "Melt", "Report"])
  expect viewer.tab.is_visible("Keep this design")
  viewer.tab.lose_gpu(missing_for: 1h)
  viewer
}

fn in_every_window(edit viewer: Viewer, is_right: fn(Viewer) -> Bool) {
  var wrong = List<(Int, Int)>()
  for width in widths {
    for height in heights {
      if width < 568 and height < 454 { continue }
      viewer.resize(width, height)
      if not is_right(viewer) { wrong.push((width, height)) }
    }
  }

  expect wrong == []
}

// A finger gets 44 pixels and a mouse 32, except across the narrow buttons of a narrow window. The
// Report button that's among the figures is lower there too.
fn are_buttons_full_size(viewer: Viewer, has_touch: Bool) -> Bool {
  least = if has_touch { 44.0 } else { 32.0 }
  viewer.tab.bounding_boxes(css(".bar button:not(.ledger *)"))
    .all(box => box.height >= least and box.width >= if viewer.size.x > 800 { least } else { 28.0 })
}

test "in any window and with any tool, no control covers another, and the floor has room" {
  set_time_limit(15m)
  has_touch = each(true, false)
  var viewer = open_crowded(has_touch)

  // The other tools differ from Arms only in having shorter hints.
  for (key, tool) in [("2", Tool.arms), ("5", :paint), ("6", :hoppers)] {
    viewer.tab.press(key)
    in_every_window(edit viewer, sized => {
      are_controls_apart(sized) and are_buttons_full_size(sized, has_touch) and match tool {
        :paint => has_room_for(sized.fitted(:display), display_corners)
        :hoppers => has_room_for(sized.fitted(:belts), belts_corners)
        else => true
      }
    })
  }
}

test "a window 1280 by 800 has all of its controls out, in rows that don't move" {
  set_time_limit(15m)
  (has_touch, rows) = each(
    (false, [(12, 48), (12, 48), (711, 25), (692, 44), (744, 44), (744, 44), (744, 44)]),
    (true, [(12, 56), (12, 56), (699, 25), (668, 56), (732, 56), (732, 56), (732, 56)]),
  )
  tab = open_undrawn(width: 1280, height: 800, has_touch: has_touch).tab
  tab.click("Paint")
  expect tab.bounding_boxes(css(".bar .panel"))
      .map(box => (box.y.round().to_int_clamped(), box.height.round().to_int_clamped()))
    == rows
}

test "in a window 900 wide, the title and the figures share a row, and so do all the buttons" {
  set_time_limit(15m)
  tab = open_undrawn().tab
  expect tab.bounding_box(css("header.bar")).height < 60
  expect tab.bounding_box("Look").y == tab.bounding_box("4×").y
}

test "in any window, one tap brings out whatever is folded away, and it covers nothing" {
  set_time_limit(15m)
  has_touch = each(true, false)
  var viewer = open_crowded(has_touch)
  viewer.tab.press("5")
  viewer.resize(320, 454)
  viewer.tab.click("More")

  // That's all but the brushes, or else all but More itself.
  in_every_window(edit viewer, sized => {
    are_controls_apart(sized)
      and are_buttons_full_size(sized, has_touch)
      and sized.tab.bounding_boxes(css(".bar .panel")).size == 8
      and sized.tab.bounding_boxes(css(".ledger dd")).size == 9
  })
}

test "the controls fold away again for the report, a tool or a view, but not for a speed" {
  set_time_limit(15m)
  var viewer = open_undrawn(width: 568, height: 320, has_touch: true)
  tab = viewer.tab
  viewer.click_all(["Paint", "Report"])
  for label in ["Report", "Tour", "Paint", "All", "Hoppers", "Belts", "More"] {
    expect not tab.is_visible("Start over")
    viewer.click_all(["More", "¼×", "Pause"])
    expect tab.is_visible("Start over") and not tab.is_visible(css(".report"))
    tab.click(label)
  }

  wait(1500ms)
  viewer = viewer.fitted(:belts)
  expect has_room_for(viewer, belts_corners) and viewer.finds_hopper(7)
}

test "the display is fitted again when a phone is turned or a notice comes" {
  set_time_limit(15m)
  var viewer = open_undrawn(width: 375, height: 553, has_touch: true)
  viewer.choose_paint()
  viewer.resize(568, 320)
  wait(300ms)
  viewer = viewer.fitted(:display)
  expect has_room_for(viewer, display_corners) and finds_display(viewer)

  viewer.store("nonsense")
  viewer.tab.click("Wipe paint off")
  viewer.tap(display.place_of(0, 0))
  wait(300ms)
  expect viewer.tab.is_visible("Keep this design")
  viewer = viewer.fitted(:display)
  expect has_room_for(viewer, display_corners)

  // With nothing in its way, the next dab is kept.
  viewer.store(none)
  viewer.tab.click("Cherry heart")
  viewer.tap(display.place_of(0, 0))
  expect viewer.kept()?.paint[0] == :cherry
}

test "every control and figure is in the window, whatever its size" {
  set_time_limit(15m)
  var viewer = open_without_gpu()
  at_hand: List<Text> = ["Report", "Wipe paint off"]
    + Tool.all.map(tool => "{tool.label}")
    + Kind.all.map(kind => "{kind.label}")
    + BrushSize.all.map(size => "{size.label}")
  may_fold: List<Text> = ["Start over", "Help", "Tour", "All", "Pause", "4×"]
    + [css(".hint"), css(".ledger .total"), css(".ledger .gaps")]
  for (width, height) in [(1280, 800), (801, 600), (568, 320), (390, 800), (360, 640), (280, 650)] {
    viewer.resize(width, height)
    viewer.tab.click("Paint")
    for target in at_hand { expect viewer.has_in_window(target) }
    if height < 800 { viewer.tab.click("More") }
    for target in may_fold { expect viewer.has_in_window(target) }
  }
}

test "the first and last brushes are on a narrow phone's screen" {
  set_time_limit(15m)
  viewer = open_without_gpu(width: 320, height: 640)
  viewer.tab.click("Paint")
  for label in ["Dark square", "Broad brush"] { expect viewer.has_in_window(label) }
}

test "the hopper's panel is in the window, whatever its size" {
  set_time_limit(15m)
  var viewer = open_without_gpu()
  viewer.tab.click("Hoppers")
  targets: List<Text> = [
    "Previous hopper", "Next hopper", "Melt", "Give to all", "No kinds", "Every kind",
  ] + Kind.all.map(kind => "{kind.label}")
  for (width, height) in [(1280, 800), (801, 600), (568, 320), (390, 800), (320, 640), (280, 650)] {
    viewer.resize(width, height)
    for target in targets { expect viewer.has_in_window(target) }
  }
}

test "Start over and its question fit a narrow phone" {
  set_time_limit(15m)
  viewer = open_without_gpu(width: 320, height: 640)
  viewer.tab.click("More")
  expect viewer.has_in_window("Start over")
  viewer.tab.click("Start over")
  for target in [css("dialog"), "Yes, start over", "No"] { expect viewer.has_in_window(target) }
}

test "on a narrow phone, the help opens at its top" {
  set_time_limit(15m)
  viewer = open_without_gpu(width: 320, height: 640)
  viewer.tab.click("More")
  viewer.tab.click("Help")
  for target in [css("dialog"), css("dialog h2")] { expect viewer.has_in_window(target) }
}
