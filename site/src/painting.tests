// How paint and wipes look on the page, from the stroke until their cartons land.
import test_tabs { wait }
import ./camera
import ./rules/carton
import ./rules/display
import ./rules/floor { Point }
import ./rules/kinds { Kind }
import ./rules/world { World }
import ./viewer { open_paused, open_undrawn }

with test_tabs

test "a drag on the display leaves paint of the chosen kind, which can be wiped off" {
  set_time_limit(15m)
  var viewer = open_paused()
  (start, end) = (display.place_of(17, 10), display.place_of(17, 14))
  (on_stroke, off_stroke) = (display.place_of(17, 12), display.place_of(17, 7))
  viewer.zoom_in_on(on_stroke)
  (was_on, was_off) = (viewer.color_at(on_stroke), viewer.color_at(off_stroke))

  viewer.tab.click("Paint")
  viewer.tab.click("Rose cream")
  viewer.tab.click("Fine brush")
  viewer.stroke(start, end)
  expect viewer.kind_at(on_stroke) == :rose and viewer.color_at(off_stroke) == was_off

  viewer.tab.click("Wipe paint off")
  viewer.stroke(start, end)
  expect viewer.color_at(on_stroke) == was_on
}

test "from the Display view, waiting paint of each kind is striped, and chocolates aren't" {
  set_time_limit(15m)
  patches = Kind.all.map(kind => display.tile_middle(800 + Int(kind) * 2))
  (over_cherries, already_made) = (display.tile_middle(9 * 16 + 7), display.tile_middle(7 * 16 + 8))
  var world = World(1)
  for kind in Kind.all { world.paint(patches[Int(kind)], 500, kind) }
  world.paint(over_cherries, 400, :rose)
  world.paint(already_made, 400, :cherry)

  var viewer = open_undrawn()
  viewer.store(world.design().written())
  viewer.reload_drawn()
  viewer.go_to("Display", camera.display)
  viewer.draw()
  for kind in Kind.all {
    expect viewer.is_striped(patches[Int(kind)]) and viewer.kind_around(patches[Int(kind)]) == kind
  }

  expect viewer.is_striped(over_cherries) and viewer.kind_around(over_cherries) == :rose
  expect not viewer.is_striped(already_made) and viewer.kind_around(already_made) == :cherry
}

test "a painted tile's carton has a pink rim, and the one that it replaces leaves as a parcel" {
  set_time_limit(15m)
  var viewer = open_paused()
  tile = display.tile_middle(9 * 16 + 7)
  viewer.choose_paint()
  viewer.tab.click("Fine brush")
  viewer.tab.click("Blueberry gem")
  viewer.tap(tile)
  viewer.tab.click("Look")

  // The page opens at tick 5,800, and the next carton to start is on the last line.
  ride = carton.Ride { line: 6, starts_at: 5808 }
  viewer.play_for(2s)
  middle = ride.middle(5920)
  viewer.zoom_in_on(middle)
  expect viewer.is_pink(Point { x: middle.x, y: middle.y - 306 })

  viewer.tab.click("Display")
  wait(2s)
  viewer.framing = camera.display.kept_inside(viewer.size)
  viewer.zoom_in_on(tile)
  viewer.play_for(15s, speed: "4×")

  // The new carton left its line at tick 9,504, so the old one counts as shipped, but is still
  // seen.
  expect viewer.figures()[5] > 20 and viewer.kind_at(display.place_of(9 * 16 + 7, 4)) == :cherry

  // It lands at tick 9,634, and the parcel is half out from under it 18 ticks later.
  viewer.play_for(2200ms)
  lid = viewer.color_at(Point { x: tile.x + 480, y: tile.y - 220 })
  expect 120 < lid.r < 180 and lid.g < 60 and lid.b > 60 and viewer.kind_at(tile) == :blueberry

  viewer.play_for(1s)
  expect viewer.kind_at(tile) == :blueberry
    and viewer.kind_at(display.place_of(9 * 16 + 8, 0)) == :cherry
}

test "paint that's reloaded shows as waiting, is rushed, and then shows as chocolates" {
  set_time_limit(15m)
  var viewer = open_undrawn()
  (middle, tiles) = (display.panel_middle(3), [887, 888, 903, 904])
  viewer.zoom_in_on(middle)
  viewer.tab.click("Paint")
  viewer.tab.click("Blueberry gem")
  viewer.tap(middle)
  wait(200ms)
  viewer.tab.click("Wipe paint off")
  viewer.tab.click("Fine brush")
  viewer.tap(display.place_of(887, 18))
  wait(200ms)

  // The medium brush covers four hollows of each of these tiles, and the fine one just one.
  viewer.reload_drawn()
  viewer.zoom_in_on(middle)
  for tile in tiles {
    for hollow in 0..carton.hollow_count {
      place = display.place_of(tile, hollow)
      if not viewer.shows(place) { continue }
      is_painted = place.is_within(300, middle) and (tile, hollow) != (887, 18)
      expect (viewer.kind_at(place) == :blueberry) == is_painted
    }
  }

  // This row of hollows is painted from end to end.
  row = Point { ..middle, y: middle.y - 88 }
  viewer.go_to("Display", camera.display)
  viewer.draw()
  expect viewer.is_striped(row) and viewer.kind_around(middle) == :blueberry

  // The page opens at tick 5,800. The next carton to start is on the last line.
  viewer.play_for(3s)
  box = carton.Ride { line: 6, starts_at: 5808 }.middle(5980)
  viewer.zoom_in_on(box)
  expect viewer.is_pink(Point { ..box, y: box.y - 306 })

  viewer.go_to("Display", camera.display)
  viewer.play_for(16s, speed: "4×")
  expect not viewer.is_striped(row) and viewer.kind_around(middle) == :blueberry
}

test "a stroke that wipes paint which has landed shows the picture's kind at once, in stripes" {
  set_time_limit(15m)
  middle = display.panel_middle(3)
  (row, start, end) = (
    Point { ..middle, y: middle.y - 88 },
    Point { ..middle, x: middle.x - 600 },
    Point { ..middle, x: middle.x + 600 },
  )
  var world = World(1), viewer = open_undrawn()
  world.paint(middle, 600, :blueberry)
  viewer.store(world.design().written())
  viewer.reload_drawn()
  viewer.click_all(["Paint", "Wipe paint off", "Broad brush"])
  viewer.go_to("Display", camera.display)
  viewer.play_for(17s, speed: "4×")
  expect not viewer.is_striped(row) and viewer.kind_around(middle) == :blueberry

  figures = viewer.figures()
  viewer.stroke(start, end)
  expect viewer.is_striped(row) and viewer.kind_around(middle) != :blueberry
  wait(300ms)
  expect viewer.figures() == figures
}
