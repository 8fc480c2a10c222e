import random
import shading
import test_tabs { css, wait }
import ./camera
import ./playback { Playback }
import ./rules/design { kept_without_recipes, made_without_recipes, with_nine_hoppers }
import ./rules/display
import ./rules/floor { Point }
import ./rules/helpers { empty_on_third_line }
import ./rules/hoppers
import ./rules/kinds { Kind }
import ./rules/layout
import ./rules/sockets
import ./tools { Brush, Tool }
import ./viewer { Viewer, canvas, open_undrawn }

with test_tabs

const free_socket = sockets.all[sockets.per_line - 2].base
const keep_anyway: [Str] = ["Keep this design", "Yes, keep this one"]

// A tap takes effect on the next frame, and the figures are counted a little later.
fn use_tool(edit viewer: Viewer, tool: Tool, places: [Point]) {
  viewer.tab.click(tool.label)
  viewer.go_to("All", camera.everything)
  for place in places { viewer.tap(place) }
  wait(500ms)
}

fn made_arms_and_gaps(viewer: Viewer) -> List<Int> { [0, 7, 8].map(i => viewer.figures()[i]) }

fn fill_third_line(edit viewer: Viewer) { use_tool(edit viewer, :arms, empty_on_third_line()) }

test "arms that are added while paused are there after a reload, on the same shift" {
  set_time_limit(15m)
  var viewer = open_undrawn()
  fill_third_line(edit viewer)
  viewer.reload()
  expect made_arms_and_gaps(viewer) == [30_659, 158, 44] and viewer.notices().is_empty()
  design = viewer.kept() else panic("nothing was kept")
  expect design.has_arm[2 * 38..3 * 38].all(is_there => is_there)
  expect viewer.pressed() == ["Look", "1×"]
}

test "switches and directions are the same after one reload, and after another" {
  set_time_limit(15m)
  var viewer = open_undrawn(), playback = Playback(0)
  for (tool, place) in [
    (Tool.reroute, layout.switches[0].center()),
    (Tool.reroute, layout.switches[4].center()),
    (Tool.reroute, layout.switches[4].center()),
    (Tool.reverse, Point { x: 21_600, y: 0 }),
    (Tool.reroute, layout.switches[7].center()),
  ] {
    use_tool(edit viewer, tool, [place])
    playback.tap(tool.target_at(playback.world, place) else panic("it missed"), Brush {})
    expect viewer.kept() == playback.world.design()
  }

  // Each change keeps the whole design, so it shows what the page has restored.
  for _ in 0..2 {
    viewer.reload()
    use_tool(edit viewer, :arms, [free_socket, free_socket])
    expect viewer.kept() == playback.world.design()
  }
}

test "a stroke is kept when it ends, however that happens" {
  set_time_limit(15m)
  var viewer = open_undrawn()
  use_tool(edit viewer, :paint, [])
  for ending, tile in [100, 356, 612] {
    (from, before) = (viewer.pixel_of(display.tile_middle(tile)).to_f64(), viewer.painted())
    viewer.tab.finger_down(canvas, from.x, from.y)
    viewer.tab.finger_move(canvas, from.x + 40, from.y)
    wait(500ms)
    expect viewer.painted() == before

    match ending {
      0 => viewer.tab.finger_up()
      1 => viewer.tab.cancel_touch()
      else => {
        viewer.tab.finger_move(css(".tools"), 20, 20)
        viewer.tab.finger_up()
      }
    }

    wait(200ms)
    expect viewer.painted() > before + 50
  }
}

test "if what's kept is nonsense, or has eleven switches or nine hoppers, the page says so and uses none of it" {
  set_time_limit(15m)
  var world = World(1)
  world.set_arm(3, true)
  world.paint(display.middle, 5000, :rose)
  var eleven = world.design()
  eleven.settings.push(:cross)

  var viewer = open_undrawn()
  for text in ["nonsense", eleven.written(), with_nine_hoppers(world.design().written())] {
    viewer.store(text)
    viewer.reload()
    expect made_arms_and_gaps(viewer) == [30_659, 135, 44]
    expect viewer.notices() == ["Your design couldn't be restored."]
    expect viewer.kept_text() == text

    use_tool(edit viewer, :arms, [free_socket, free_socket])
    expect viewer.kept_text() == text
    viewer.click_all(keep_anyway)
    expect viewer.kept() == World(1).design() and viewer.notices().is_empty()
  }
}

test "while storage is full the factory goes on, and the page says that changes aren't kept" {
  set_time_limit(15m)
  var viewer = open_undrawn()
  viewer.tab.set_storage_full(true)
  use_tool(edit viewer, :arms, [free_socket])
  expect viewer.figures()[7] == 136 and viewer.notices() == ["Your changes aren't being kept."]

  // The next change that's kept brings the earlier one with it.
  viewer.tab.set_storage_full(false)
  use_tool(edit viewer, :arms, [sockets.all[3].base])
  expect viewer.notices().is_empty()
  viewer.reload()
  expect viewer.figures()[7] == 137
}

test "two tabs have their own floors, and a new one gets the whole design that was kept last" {
  set_time_limit(15m)
  var first = open_undrawn(), second = open_undrawn()
  expect first.tab.stored_keys(:local).is_empty()
  use_tool(edit first, :arms, [free_socket])
  expect first.figures()[7] == 136 and second.figures()[7] == 135
  use_tool(edit second, :reroute, [layout.switches[3].center()])
  second.click_all(keep_anyway)

  // None of this changes the first tab's design.
  first.tab.click("Paint")
  first.tab.click("Wipe paint off")
  use_tool(edit first, :paint, [display.middle])
  first.drag_by(shading.vec2(-40, 0))
  first.tab.click("Play")
  wait(1s)
  expect first.notices().is_empty()
  first.tab.close()

  var third = open_undrawn(), world = World(1)
  world.throw_switch(3)
  expect third.figures()[7] == 135 and third.kept() == world.design()
  use_tool(edit third, :arms, [free_socket, free_socket])
  expect third.kept() == world.design()
}

test "Start over changes nothing on no, and on yes forgets the design for good" {
  set_time_limit(15m)
  var viewer = open_undrawn()
  fill_third_line(edit viewer)
  viewer.tab.click("Start over")
  viewer.tab.click("No")
  wait(500ms)
  expect viewer.figures()[7] == 158 and viewer.pressed() == ["Arms", "1×"]
  viewer.reload()
  expect viewer.figures()[7] == 158

  viewer.tab.click("Start over")
  viewer.tab.click("Yes, start over")
  wait(500ms)
  expect made_arms_and_gaps(viewer) == [30_659, 135, 44]
    and viewer.tab.stored_keys(:local).is_empty()
  viewer.reload()
  expect made_arms_and_gaps(viewer) == [30_659, 135, 44]
}

test "with keys alone, Start over begins a new shift as on a first visit" {
  set_time_limit(15m)
  var viewer = open_undrawn()
  opening = viewer.figures()
  use_tool(edit viewer, :paint, [display.tile_middle(900)])
  viewer.tab.click("4×")
  wait(1s)

  // A stray second Enter, like Escape, says no.
  for answer in ["enter", "escape"] {
    viewer.tab.press_in("Start over", "enter")
    viewer.tab.press(answer)
    expect viewer.painted() > 0 and viewer.tab.is_focused("Start over")
  }

  expect viewer.figures() != opening
  for key_name in ["enter", "tab", "enter"] { viewer.tab.press(key_name) }
  wait(1s)
  expect viewer.figures() == opening and viewer.kept() is none
  expect viewer.pressed() == ["Look", "1×"]

  // None of the old design is kept with the next change.
  var world = World(1)
  world.set_arm(sockets.per_line - 2, true)
  use_tool(edit viewer, :arms, [free_socket])
  expect viewer.kept() == world.design()
}

test "a design that was kept without recipes is restored whole, with no notice" {
  set_time_limit(15m)
  var viewer = open_undrawn()
  viewer.store(kept_without_recipes())
  viewer.reload()
  expect made_arms_and_gaps(viewer) == [30_659, 158, 44] and viewer.notices().is_empty()

  use_tool(edit viewer, :arms, [free_socket, free_socket])
  expect viewer.kept() == made_without_recipes().design()
}

// Steps through the hoppers from the first, and reads each one's panel.
fn hopper_panels(viewer: Viewer) -> List<Text> {
  viewer.tab.click("Hoppers")
  var panels = List<Text>()
  for _ in 0..hoppers.count {
    panels.push(viewer.hopper_panel().join(", "))
    viewer.tab.click("Next hopper")
  }

  panels
}

test "a hopper's recipe and Melt are there after a reload, until Start over" {
  set_time_limit(15m)
  every_kind = Kind.all.map(kind => kind.label).join(", ")
  opening = List.filled_by(8, id => "Hopper {id + 1}, {every_kind}")
  var viewer = open_undrawn(), changed = copy opening
  changed[2] = "Hopper 3, Melt, Dark square, Rose cream"
  use_tool(edit viewer, :hoppers, [hoppers.places[2]])
  expect viewer.kept() is none
  viewer.click_all(["No kinds", "Dark square", "Rose cream", "Melt"])

  viewer.reload()
  expect hopper_panels(viewer) == changed
  expect (viewer.figures()[0], viewer.figures()[6]) == (30_659, 0)

  viewer.click_all(["Next hopper", "Start over", "Yes, start over"])
  expect hopper_panels(viewer) == opening
  viewer.reload()
  expect hopper_panels(viewer) == opening
}

fn cherries_and_melt(viewer: Viewer) -> (Int, Bool)? {
  design = try viewer.kept()
  (design.paint.count(kind => kind == :cherry), design.recipes[0].is_melting)
}

const blames_other_tab =
  "Your changes aren't being kept, because another tab has changed the design."

const blames_unrestored =
  "Your changes aren't being kept, because your design couldn't be restored."

test "a second tab leaves the first one's painting alone, until it's told to keep its own" {
  set_time_limit(15m)
  var first = open_undrawn(width: 1280, height: 800)
  second = open_undrawn(width: 1280, height: 800)
  first.dab_cherries()
  second.click_all(["Hoppers", "Melt"])
  expect cherries_and_melt(first) == (21, false)
  expect second.hopper_panel().has("Melt") and second.notices() == [blames_other_tab]

  var third = open_undrawn(width: 1280, height: 800)
  third.tab.click("Hoppers")
  expect not third.hopper_panel().has("Melt") and third.notices().is_empty()
  use_tool(edit first, :arms, [free_socket])
  third.reload()
  expect first.notices().is_empty() and third.figures()[7] == 136
  expect cherries_and_melt(first) == (21, false)

  before = first.kept()
  second.click_all(["Keep this design", "No"])
  expect first.kept() == before and second.notices() == [blames_other_tab]
  second.click_all(keep_anyway)
  expect second.notices().is_empty() and not second.tab.is_visible("Keep this design")
  third.reload()
  third.tab.click("Hoppers")
  expect third.hopper_panel().has("Melt") and third.figures()[7] == 135
  expect cherries_and_melt(third) == (0, true)

  second.click_all(["Melt"])
  expect cherries_and_melt(second) == (0, false) and second.notices().is_empty()
  first.click_all(["Hoppers", "Melt"])
  expect cherries_and_melt(first) == (0, false) and first.notices() == [blames_other_tab]
}

test "Keep this design keeps all of a tab's changes, and not just the first that was held back" {
  set_time_limit(15m)
  var first = open_undrawn(width: 1280, height: 800)
  var second = open_undrawn(width: 1280, height: 800)
  first.dab_cherries()
  for label in ["Hoppers", "Melt", "No kinds", "Rose cream"] { second.click_all([label]) }
  expect cherries_and_melt(second) == (21, false)

  second.click_all(keep_anyway)
  second.reload()
  second.click_all(["Hoppers"])
  expect second.painted() == 0 and second.hopper_panel() == ["Hopper 1", "Melt", "Rose cream"]
}

test "Start over in one tab forgets another's design, which that tab keeps again at its next change" {
  set_time_limit(15m)
  var first = open_undrawn(width: 1280, height: 800)
  second = open_undrawn(width: 1280, height: 800)
  first.dab_cherries()
  second.click_all(["Hoppers", "Melt"])
  expect second.notices() == [blames_other_tab] and second.tab.is_visible("Keep this design")

  second.click_all(["Start over", "Yes, start over"])
  expect second.kept_text() is none and second.notices().is_empty()
  expect not second.tab.is_visible("Keep this design")

  first.click_all(["Hoppers", "Melt"])
  expect cherries_and_melt(first) == (21, true) and first.notices().is_empty()
}

test "a change leaves a design that couldn't be restored as it is, until a yes" {
  set_time_limit(15m)
  var viewer = open_undrawn(width: 1280, height: 800)
  viewer.dab_cherries()
  whole = viewer.kept_text() else panic("nothing was kept")
  cut = whole.first_bytes(whole.size - 5)
  viewer.store(cut)
  viewer.reload()
  expect viewer.notices() == ["Your design couldn't be restored."]

  viewer.click_all(["Hoppers", "Melt"])
  is_intact = viewer.kept_text() == cut
  expect is_intact and viewer.notices() == [blames_unrestored]

  // A yes that the browser refuses doesn't let the next change through.
  viewer.tab.set_storage_full(true)
  viewer.click_all(keep_anyway)
  expect viewer.notices() == ["Your changes aren't being kept."]
  viewer.tab.set_storage_full(false)
  viewer.click_all(["No kinds"])
  expect viewer.kept() is none and viewer.notices() == [blames_unrestored]

  viewer.click_all(keep_anyway)
  viewer.reload()
  viewer.tab.click("Hoppers")
  expect viewer.hopper_panel() == ["Hopper 1", "Melt"] and viewer.notices().is_empty()
}

// `own` has the text that each tab last restored or kept.
test "whatever three tabs do in turn, each keeps a change just when what's kept is its own" {
  set_time_limit(15m)
  var viewers = [open_undrawn(), open_undrawn(), open_undrawn()]
  var own: List<Text?> = [none, none, none]
  var rng = random.new(26), outcomes = Set<Text>()
  for step in 0..48 {
    index = rng.below(3)
    edit viewer = viewers[index]
    before = viewer.kept_text()
    is_readable = viewer.kept() is not none
    match rng.below(12) {
      0 => {
        viewer.click_all(["Start over", "Yes, start over"])
        own[index] = none
      }
      1 => viewer.store("nonsense {step}")
      2 | 3 => {
        viewer.reload()
        own[index] = if is_readable { before } else { none }
      }
      4 => if viewer.tab.is_visible(keep_anyway[0]) {
        viewer.click_all(keep_anyway)
        own[index] = viewer.kept_text()
        expect viewer.kept() is not none and viewer.notices().is_empty()
      }
      else => {
        viewer.click_all(["Hoppers", Kind.all[rng.below(8)].label])
        after = viewer.kept_text()
        (may_keep, is_replaced) = (before is none or before == own[index], after != before)
        expect (step, is_replaced, viewer.notices().is_empty()) == (step, may_keep, may_keep)
        if may_keep { own[index] = after }
        outcomes.add("{before is none} {is_readable} {may_keep}")
      }
    }
  }

  // What's kept was by turns nothing, the tab's own, another's and unreadable.
  expect outcomes.size == 4
}
