import test_tabs { css, wait }
import ./camera
import ./rules/carton
import ./rules/display
import ./rules/floor
import ./rules/helpers { first_visit, on_lines, world_without_arms }
import ./rules/sockets
import ./rules/world { World }
import ./tools { Tool }
import ./viewer { Viewer, open_paused, open_undrawn }

with test_tabs

// What's in one column, from the top line down. A cell's items are joined by commas.
fn column_of(viewer: Viewer, number: Int) -> List<Text> {
  var cells = List<Text>()
  for line in 1..=7 {
    cell = ".report tbody tr:nth-child({line}) > :nth-child({number})"
    items = viewer.tab.texts(css("{cell} li"))
    cells.push((if items.is_empty() { viewer.tab.texts(css(cell)) } else { items }).join(", "))
  }

  cells
}

const nothing: List<Text> = List.filled(7, "None")

test "the report opens with any tool in hand, and gives the third line's gaps by kind" {
  set_time_limit(15m)
  viewer = open_undrawn()
  for tool in Tool.all {
    viewer.tab.click(tool.label)
    viewer.tab.press("r")
    expect viewer.tab.is_visible("31 Cherry")
    viewer.tab.press_in("Report", "enter")
    expect not viewer.tab.is_visible("31 Cherry")
  }

  viewer.tab.click("Report")
  var gaps = copy nothing
  gaps[2] = "31 Cherry, 4 Milk, 4 Rose, 3 White, 2 Blueberry"
  expect column_of(viewer, 1) == ["1", "2", "3", "4", "5", "6", "7"]
  expect column_of(viewer, 2) == ["20", "20", "15", "20", "20", "20", "20"]
  expect column_of(viewer, 3) == gaps and column_of(viewer, 4) == nothing

  viewer.click_all(["Start over", "Yes, start over"])
  expect not viewer.tab.is_visible("31 Cherry")
}

fn kinds_wanted(world: World, line: Int) -> Text {
  boxes = on_lines(world.factory).filter(box => box.ride.line == line)
  Kind.all
    .filter(kind => boxes.any(box => box.gaps_of(kind) > 0))
    .map(kind => short_name(kind))
    .join(", ")
}

test "the report follows changes that are made while paused, and the factory as it runs" {
  set_time_limit(15m)
  var viewer = open_undrawn()
  (opening, world) = (viewer.figures(), first_visit())
  viewer.click_all(["Report", "Hoppers", "No kinds", "Give to all"])
  expect column_of(viewer, 4) == List.filled_by(7, line => kinds_wanted(world, line))
  expect viewer.figures() == opening

  viewer.click_all(["Every kind", "Give to all", "Arms"])
  viewer.go_to("Belts", camera.belts)
  viewer.tap(sockets.all[3].base)
  wait(500ms)
  expect column_of(viewer, 2)[0] == "21" and column_of(viewer, 4) == nothing

  before = column_of(viewer, 3)
  viewer.tab.click("4×")
  wait(3s)
  expect column_of(viewer, 3)[2] != before[2]
}

test "paint that catches a carton shows at once on its rim and in the report, but not after a reload" {
  set_time_limit(15m)
  var viewer = open_paused()
  (opening, tile) = (viewer.figures(), display.tile_middle(256 + 9 * 16 + 13))
  viewer.click_all(["Hoppers", "Cherry heart", "Give to all", "Report"])
  expect column_of(viewer, 4)[4] == "None"

  viewer.tab.click("Report")
  viewer.choose_paint()
  viewer.tab.click("Cherry heart")
  viewer.tap(tile)
  viewer.click_all(["Look", "Report"])
  wait(300ms)
  expect column_of(viewer, 4)[4] == "Cherry" and viewer.figures() == opening
  expect is_newest_on_fifth_line_pink(edit viewer)

  viewer.reload_drawn()
  viewer.tab.click("Report")
  expect column_of(viewer, 4)[4] == "None" and not is_newest_on_fifth_line_pink(edit viewer)
}

// Just the front of it is out from under the press.
fn is_newest_on_fifth_line_pink(edit viewer: Viewer) -> Bool {
  middle = carton.Ride { line: 4, starts_at: 5776 }.middle(5800)
  viewer.go_to("All", camera.everything)
  viewer.zoom_in_on(middle)
  rim = viewer.color_at(floor.Point { ..middle, x: middle.x + 306 })
  rim.r > 2 * rim.g and rim.b > rim.g + 40
}

// With no arms, every kind is soon both missing and cut off.
fn open_without_arms() -> Viewer {
  var viewer = open_undrawn()
  viewer.store(world_without_arms().design().written())
  viewer.reload()
  viewer
}

test "the longest report fits a narrow phone between the controls, and can take the keys to scroll" {
  set_time_limit(15m)

  viewer = open_without_arms()
  tab = viewer.tab
  viewer.click_all(["Hoppers", "Report", "4×"])
  wait(15s)
  tab.click("Pause")
  tab.resize(320, 640)
  expect tab.count(css(".report li")) > 90

  (box, (top, bottom)) = (tab.bounding_box(css(".report")), viewer.clear_band())
  expect box.x >= 0 and box.x + box.width <= 320
  expect box.y >= F64(top) and box.y + box.height <= F64(bottom) and box.height > 200
  expect not tab.overflows_horizontally(css(".report > div"))
  expect tab.attribute(css(".report > div"), "tabindex") == "0"
}

fn expect_seen_whole(viewer: Viewer) {
  (top, bottom) = viewer.clear_band()
  pane = viewer.tab.bounding_box(css(".report > div"))
  expect pane.y >= F64(top) and pane.y + pane.height <= F64(bottom)
  expect not viewer.tab.overflows_horizontally(css(".report > div"))
  for line in 1..=7 {
    row = viewer.tab.bounding_box(css(".report tbody tr:nth-child({line})"))
    expect row.y >= pane.y and row.y + row.height <= pane.y + pane.height
  }
}

test "in a window 1280 by 800, all seven lines are seen whole with six kinds cut off" {
  set_time_limit(15m)
  viewer = open_undrawn()
  viewer.tab.resize(1280, 800)
  viewer.click_all([
    "Hoppers", "No kinds", "Rose cream", "Cherry heart", "Give to all", "Belts", "Report",
  ])
  expect column_of(viewer, 4) == List.filled(7, "Dark, Milk, Caramel, White, Pistachio, Blueberry")
  expect_seen_whole(viewer)
}

test "in that window, so is the longest report, with any tool in hand" {
  set_time_limit(15m)
  viewer = open_without_arms()
  viewer.tab.resize(1280, 800)
  viewer.click_all(["Report", "4×"])
  wait(25s)
  viewer.tab.click("Pause")
  expect viewer.tab.count(css(".report li")) > 100
  for tool in Tool.all {
    viewer.tab.click(tool.label)
    expect_seen_whole(viewer)
  }
}

test "with Paint in hand, the report keeps off the display, or off the numbers in the Belts view" {
  set_time_limit(15m)
  viewer = open_undrawn()
  viewer.tab.resize(1280, 800)
  viewer.tab.click("Report")
  for button in ["Paint", "Belts", "All", "Display"] {
    viewer.tab.click(button)
    wait(1500ms)
    expect (viewer.tab.bounding_box(css(".report")).x > 640) == (button == "Belts")
  }
}
