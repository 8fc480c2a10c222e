// What the page draws, read back pixel by pixel. painting.tests has how paint looks.
import math
import shading
import test_tabs { wait }
import ../camera
import ../rules/arm { Arm }
import ../rules/carton
import ../rules/display
import ../rules/factory { Factory }
import ../rules/floor { Point }
import ../rules/helpers { first_visit, on_lines }
import ../rules/hoppers
import ../rules/kinds { Kind }
import ../rules/sockets
import ../tools { Tool }
import ../viewer { Viewer, is_in_the_clear, open_paused }

with test_tabs

test "the first screen shows the floor, a line, a hopper, and a picture that's partly made" {
  set_time_limit(15m)
  viewer = open_paused()
  expect viewer.is_bare_floor(Point { x: 27_000, y: 3000 })
  line = viewer.color_at(Point { x: carton.line_end_x + 400, y: floor.line_y(1) })
  expect line.r > 190 and line.g > 170 and line.b > 140
  hopper = viewer.color_at(Point { x: hoppers.places[1].x + 330, y: hoppers.places[1].y - 420 })
  expect hopper.r > 100 and hopper.g < 50

  for number in 0..4 { expect viewer.is_lamp_lit(number) == (number == 2) }

  made = viewer.color_at(display.tile_middle(7 * 16 + 7))
  expect made.r > 170 and made.g < 100
  sketched = viewer.color_at(display.tile_middle(0))
  expect max(sketched.r, max(sketched.g, sketched.b)) < 110
}

test "a belt shows the right chocolate in each pocket, and its empty pockets" {
  set_time_limit(15m)
  factory = first_visit().factory
  var viewer = open_paused()

  // No arm is over this stretch of the first belt, which takes three views to see across.
  var kinds_seen = Set<Kind?>(), lanes_seen = Set<Int>()
  for y in [-450, 0, 450] {
    viewer.zoom_in_on(Point { x: 18_700, y })
    for pocket, held in factory.pockets {
      place = factory.track.place_of(pocket, factory.now)
      if not viewer.shows(place) { continue }
      expect viewer.kind_at(place) == held
      kinds_seen.add(held)
      lanes_seen.add(pocket % floor.lane_count)
    }
  }

  expect kinds_seen.size == 9 and lanes_seen.size == 14
}

test "an arm shows its chocolate in its hand, and that kind on its lamp" {
  set_time_limit(15m)
  factory = first_visit().factory
  var viewer = open_paused()
  picker = factory.arms.first_where(picker => {
    hand = picker.hand_at(factory.now)
    picker.held() is not none
      and (hand.y - picker.base.y).abs() < 300
      and hand.is_within(930, picker.base)
  }) else panic("no arm is between a belt and a line")

  hand = picker.hand_at(factory.now)
  viewer.zoom_in_on(hand.toward(picker.base, 1, 2))
  expect viewer.kind_at(hand) == picker.held() and viewer.kind_at(picker.base) == picker.held()
  expect viewer.is_white(Point { x: picker.base.x - 85, y: picker.base.y })
}

// Where an arm's chocolate and hollow are, if they're clear of the machinery and upstream of its
// hand.
fn claims_in_view(factory: Factory, picker: Arm) -> (Point, Point)? {
  :fetching(plan) = picker.task else return none
  chocolate = factory.track.place_of(plan.pocket, factory.now)
  hollow = (try factory.berths[plan.berth]).ride.place_of(plan.hollow, factory.now)
  is_hidden = max(chocolate.x, hollow.x) > picker.hand_at(factory.now).x - 200
    or sockets.all.any(socket => socket.base.is_within(300, chocolate))
    or hoppers.covers(chocolate)
    or factory.arms.any(other => other.hand_at(factory.now).is_within(300, hollow))
    or (chocolate.y - hollow.y).abs() < 800
  if is_hidden { none } else { (chocolate, hollow) }
}

test "a ring marks the chocolate and the hollow that an arm has claimed" {
  set_time_limit(15m)
  factory = first_visit().factory
  (chocolate, hollow) = factory.arms.filter_map(picker => claims_in_view(factory, picker)).first()
    else panic("every claim is hidden")

  var viewer = open_paused()
  for place in [chocolate, hollow] {
    viewer.zoom_in_on(place)
    expect viewer.is_white(Point { x: place.x - 60, y: place.y })
    expect viewer.is_white(Point { x: place.x + 60, y: place.y })
  }
}

test "a carton on a line shows which of its hollows are filled" {
  set_time_limit(15m)
  factory = first_visit().factory
  box = on_lines(factory)
      .filter(box => box.gap_count() > 0 and is_in_the_clear(factory, box.ride.middle(factory.now)))
      .min_by(box => box.ride.starts_at)
    else panic("every carton is full")

  var viewer = open_paused()
  viewer.zoom_in_on(box.ride.middle(factory.now))
  for id, hollow in box.hollows {
    place = box.ride.place_of(id, factory.now)
    if hollow.holds is none {
      expect viewer.color_at(place).r < 75 and viewer.color_at(place).b < 75
    } else {
      expect viewer.kind_at(place) == hollow.holds
    }
  }
}

test "a carton on display shows its chocolates, and a bright ring for each gap" {
  set_time_limit(15m)
  factory = first_visit().factory
  box = factory.display
      .filter_map(place => place)
      .filter(
        box => box.gap_count() > 0 and is_in_the_clear(factory, display.tile_middle(box.tile))
      )
      .min_by(box => box.ride.starts_at)
    else panic("there are no gaps")

  var viewer = open_paused()
  viewer.zoom_in_on(display.tile_middle(box.tile))
  for id, hollow in box.hollows {
    place = display.place_of(box.tile, id)
    ring = viewer.color_at(Point { x: place.x - 42, y: place.y })
    expect (ring.r < 100 and ring.g > 220 and ring.b > 220) == (hollow.holds is none)
    if hollow.holds is not none { expect viewer.kind_at(place) == hollow.holds }
  }
}

// The kind in each place of a hopper's carousel at tick 5,800, or none where the bare iron shows.
fn vats(viewer: Viewer, id: hoppers.HopperId) -> List<Kind?> {
  Kind.all.map(kind => {
    way = shading.direction((F32(5800 % 420) / 420 + F32(Int(kind)) / 8) * math.tau) * 300
    middle = hoppers.places[id]
    place = Point { x: middle.x + way.x.to_int_clamped(), y: middle.y + way.y.to_int_clamped() }
    color = viewer.color_at(place)
    if color.r < color.b < 70 { none } else { viewer.kind_at(place) }
  })
}

fn is_hot(viewer: Viewer, id: hoppers.HopperId) -> Bool {
  color = viewer.color_at(Point { ..hoppers.places[id], x: hoppers.places[id].x - 495 })
  color.r > 220 and 70 < color.g < 140 and color.b < 70
}

test "a hopper shows a vat for each kind of its recipe, and glows while Melt is on" {
  set_time_limit(15m)
  var viewer = open_paused()
  viewer.zoom_in_on(hoppers.places[7])
  expect vats(viewer, 7) == Kind.all.map(kind => some(kind)) and not is_hot(viewer, 7)

  // The camera stays where the viewer has taken it.
  viewer.tab.click("Hoppers")
  wait(1500ms)
  viewer.tap(hoppers.places[7])
  wait(200ms)
  viewer.click_all(["No kinds", "Dark square", "Rose cream", "Melt"])
  viewer.tab.click("Look")
  viewer.draw()
  expect vats(viewer, 7) == [:dark, none, none, none, :rose, none, none, none] and is_hot(viewer, 7)
}

// Whether the belt is blue or pink along half of the run that has this middle, or none if it's
// neither. An arm may be over a part of it.
fn hue_of_run(viewer: Viewer, middle: Point) -> Text? {
  samples = List.filled_by(9, i => viewer.color_at(Point { ..middle, x: middle.x + (i - 4) * 130 }))
  if samples.count(color => color.b > 200 and color.b > color.r + 60) > 5 { return "blue" }
  if samples.count(color => color.r > 200 and color.b > color.g + 15) > 5 { return "pink" }
  none
}

test "from the Belts view, three of the tools show two loops by color, and which way they run" {
  set_time_limit(15m)
  belts = first_visit().factory.track
  expect belts.loops.size == 2 and belts.loops[1].size < belts.loops[0].size
  expect hoppers.places.map(at => belts.nearest_spot(at, 100)?.ring == 1)
    == List.filled_by(8, id => id == 2)

  var viewer = open_paused()
  viewer.go_to("Belts", camera.belts)
  viewer.draw()
  expect hue_of_run(viewer, Point { x: 8400, y: 0 }) is none
  for tool in [Tool.reverse, :reroute, :hoppers] {
    if tool == :hoppers { viewer.choose_hoppers() } else { viewer.tab.click(tool.label) }
    viewer.draw()
    for row in 0..floor.row_count {
      for x in [8400, 15_600] {
        middle = Point { x, y: floor.row_y(row) }
        spot = belts.nearest_spot(middle, 100) else panic("no belt")
        expect hue_of_run(viewer, middle) == if spot.ring == 0 { "blue" } else { "pink" }

        // There's an arrow at the start of the run, whose dark tip points along it. Any one pixel
        // of that may be on its highlight.
        way = if belts.stop_at(spot).pose.across.y > 0 { 1 } else { -1 }
        arrow = x - way * 1140
        expect [130, 190, 250].any(
          ahead => viewer.color_at(Point { ..middle, x: arrow + way * ahead }).r < 70
        )
        expect viewer.is_white(Point { ..middle, x: arrow - way * 190 })
      }
    }
  }
}

// For each numeral, some points that it passes through and no other passes through all of. They're
// in tenths of the way from its middle to its top.
const telltales: List<List<(F32, F32)>> = [
  [(1, -4), (1, 2), (1, 7), (-3, -7)],
  [(6, -5), (-5, 10), (5, 10)],
  [(2, -6), (6, 4), (-5, 8)],
  [(-6, 4), (0, 4), (6, 4)],
  [(-4, -10), (-4.5, -5), (6, 4)],
  [(-6, 4), (0, 10), (0, -1)],
  [(-5, -10), (6, -10), (2, 0), (-1, 8)],
]

// The numerals that the sign at the start of a line could be taken for.
fn read_sign(viewer: Viewer, line: floor.Line) -> List<Int> {
  sign = Point { x: floor.line_start_x - 1060, y: floor.line_y(line) }
  var found = List<Int>()
  for index, points in telltales {
    is_inked = points.all(((x, y)) => {
      (right, down) = ((x * 32).to_int_clamped(), (y * 32).to_int_clamped())
      viewer.color_at(Point { x: sign.x + right, y: sign.y + down }).r < 110
    })

    if is_inked { found.push(index + 1) }
  }

  found
}

test "from the Belts view in a window 1280 by 800, each line's number is at its start" {
  set_time_limit(15m)
  viewer = open_paused(width: 1280, height: 800)

  // The belts are smallest with Hoppers in hand.
  viewer.click_all(["Hoppers", "Belts"])
  wait(1500ms)
  viewer.draw()
  fitted = viewer.fitted(:belts)
  for line in 0..floor.line_count { expect read_sign(fitted, line) == [line + 1] }
}
