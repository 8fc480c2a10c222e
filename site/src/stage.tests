// That a tap or a press on the page reaches the world.
import test_tabs { css, wait }
import ./rules/floor { Point }
import ./rules/helpers { first_visit, give_all, only }
import ./rules/layout
import ./rules/ledger { Ledger }
import ./rules/sockets
import ./viewer { open_paused, open_undrawn }

with test_tabs

test "a tap on a socket puts an arm there, and another takes it away" {
  set_time_limit(15m)
  var viewer = open_paused()
  base = sockets.all[sockets.per_line - 2].base
  shoulder = Point { x: base.x - 88, y: base.y - 30 }
  viewer.tab.click("Arms")
  expect viewer.tab.has_text(css(".hint"), "Tap a socket")
  viewer.zoom_in_on(base)
  expect viewer.is_yellow(shoulder)

  viewer.tap(base)
  viewer.play_for(1s)
  expect viewer.is_white(shoulder) and viewer.figures()[7] == 136
  viewer.tap(base)
  viewer.play_for(3s)
  expect viewer.is_yellow(shoulder)
}

test "a tap on a switch straightens belts that were turning back" {
  set_time_limit(15m)
  viewer = open_paused()
  between_bends = Point { x: layout.switches[7].center().x, y: floor.row_y(1) - 100 }
  expect viewer.is_bare_floor(between_bends)

  viewer.tab.click("Reroute")
  viewer.tap(between_bends)
  viewer.play_for(1s)
  expect not viewer.is_bare_floor(between_bends)
}

test "a tap on a belt turns its arrows around, and its chocolates go back the way they came" {
  set_time_limit(15m)
  factory = first_visit().factory
  var viewer = open_paused()
  viewer.tab.click("Reverse")
  joint = Point { x: 21_600, y: -150 }
  viewer.zoom_in_on(joint)

  // An arrow's dark tip is on the side that the belt runs toward.
  (left, right) = (Point { x: joint.x - 210, y: 0 }, Point { x: joint.x + 210, y: 0 })
  expect viewer.is_yellow(left) and viewer.color_at(right).r < 70

  viewer.tap(joint)
  viewer.play_for(1s)
  expect viewer.is_white(right) and viewer.color_at(left).r < 70
  viewer.tab.click("Look")
  viewer.draw()
  for pocket, held in factory.pockets {
    place = factory.track.place_of(pocket, factory.now - 60)
    if place.y < -100 and viewer.shows(place) { expect viewer.kind_at(place) == held }
  }
}

test "with keys alone, every hopper is told to melt everything, and the sum counts what's melted" {
  set_time_limit(15m)
  viewer = open_undrawn()
  opening = viewer.figures()
  viewer.tab.press("6")
  for label in ["Previous hopper", "No kinds", "Melt", "Give to all", "Previous hopper"] {
    viewer.tab.press_in(label, "enter")
  }

  wait(500ms)
  expect viewer.hopper_panel() == ["Hopper 7", "Melt"] and viewer.figures() == opening

  var world = first_visit()
  give_all(edit world, only([], is_melting: true))
  world.run(480)
  viewer.tab.click("4×")
  wait(2s)
  viewer.tab.click("Pause")
  wait(500ms)
  later = viewer.figures()
  expect later[0] == 30_659 and later[1..7].sum() == 30_659
  expect later[6] == Ledger.of(world.factory).melted and later[6] > 9000
}
