type Change = throw(u8) | reverse(u8)

fn plain_track() -> Track { Track(Routes([Setting.through; 10])) }

fn changed(track: Track, change: Change, now: Tick) -> Track {
  routes = match change {
    :throw(switch) => track.routes.with_switch_thrown(switch % 10)
    :reverse(piece) => track.routes.with_loop_reversed(piece % 64)
  }

  track.rerouted(routes, now)
}

test "with every switch straight through, each pair of rows is a loop" {
  expect plain_track().loops.map(stops => stops.size) == [480, 480, 480, 480]
}

test "a pocket moves along its lane, and comes around again" {
  track = plain_track()
  expect track.place_of(0, 0) == Point { x: 60, y: -650 }
  expect track.place_of(13, 0) == Point { x: 60, y: 650 }
  expect track.place_of(0, 7) == Point { x: 60 + 7 * 24, y: -650 }
  expect track.place_of(0, 240 * 5) == Point { x: 23_940, y: 3650 }
  expect track.place_of(0, 480 * 5) == track.place_of(0, 0)
}

test "a crossing joins two loops, and turning back inside a loop cuts it in two" {
  joined = changed(plain_track(), :throw(0), 0)
  expect joined.loops.map(stops => stops.size) == [960, 480, 480]

  cut = changed(changed(plain_track(), :throw(3), 0), :throw(3), 0)
  expect cut.loops.map(stops => stops.size) == [240, 240, 480, 480, 480]
}

test "a reversed loop goes back the way it came, and the others carry on" {
  before = plain_track()
  after = changed(before, :reverse(0), 1000)
  first_loop = before.riders[0].map(rider => rider.slat)
  for pocket in 0..pocket_count by 5 {
    same_as = if first_loop.has(pocket / lane_count) { 900 } else { 1100 }
    expect after.place_of(pocket, 1100) == before.place_of(pocket, same_as)
  }
}

test "when opposed loops are joined, the longer one keeps its direction" {
  var track = changed(changed(plain_track(), :throw(1), 0), :throw(1), 0)
  before = track
  track = changed(track, :throw(0), 0)
  pocket = pocket_of(before.slat_at(Spot { ring: 1, stop: 0 }, 0), 0)
  expect track.loops.size == 2
  expect track.place_of(pocket, 10) == before.place_of(pocket, 10)
  expect track.place_of(0, 10) == before.place_of(0, -10)
}

test "after any changes, each slat has a stop of its own and moves smoothly" (
  changes: [Change; 6],
) {
  var track = plain_track(), now = 0
  for change in changes {
    now += 333
    track = changed(track, change, now)
  }

  expect Set.of(List.filled_by(slat_count, slat => track.stop_of(slat, now).station)).size
    == slat_count
  for slat in 0..slat_count {
    edge = pocket_of(slat, 0)
    expect track.place_of(edge, now).is_within(200, track.place_of(edge, now + ticks_per_stop))
  }
}

test "throwing a switch moves no pocket that's outside it" {
  switch = each(0..10)
  before = changed(plain_track(), :reverse(20), 50)
  after = changed(before, :throw(u8(switch)), 700)
  for pocket in 0..pocket_count by 3 {
    place = before.place_of(pocket, 700)
    expect after.place_of(pocket, 700) == place
      or place.is_within(3300, layout.switches[switch].center())
  }
}
