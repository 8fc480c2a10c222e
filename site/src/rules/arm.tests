const origin = Point { x: 0, y: 0 }

test "an arm reaches in front of it, as far as it's long" {
  expect can_reach(origin, Point { x: -1400, y: 0 })
    and not can_reach(origin, Point { x: -1401, y: 0 })
  expect can_reach(origin, Point { x: -840, y: 1120 })
    and not can_reach(origin, Point { x: -840, y: 1121 })
  expect can_reach(origin, Point { x: -250, y: 0 })
    and not can_reach(origin, Point { x: -249, y: 0 })
}

test "a move takes time for the distance, and then for the dip" {
  (start, far) = (Waypoint { place: origin, tick: 100 }, Point { x: 180, y: 240 })
  expect has_time(start, Waypoint { place: far, tick: 118 })
  expect not has_time(start, Waypoint { place: far, tick: 117 })
  expect not has_time(start, Waypoint { place: origin, tick: 107 })
  expect not has_time(start, Waypoint { place: far, tick: 0 })
}
