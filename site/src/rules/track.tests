import ./helpers { plain_track }

type RouteChange = throw(u8) | reverse(u8)

fn changed(track: Track, change: RouteChange, now: Tick) -> Track {
  routes = match change {
    :throw(switch) => track.routes.with_switch_thrown(switch % 10)
    :reverse(piece) => track.routes.with_loop_reversed(piece % 64)
  }

  track.rerouted(routes, now)
}

test "with every switch straight through, each pair of rows is a loop" {
  expect plain_track().loops.map(stops => stops.size) == [480, 480, 480, 480]
}

test "a pocket moves along its lane, and comes around again" {
  track = plain_track()
  expect track.place_of(0, 0) == Point { x: 60, y: -650 }
  expect track.place_of(13, 0) == Point { x: 60, y: 650 }
  expect track.place_of(0, 7) == Point { x: 60 + 7 * 24, y: -650 }
  expect track.place_of(0, 240 * 5) == Point { x: 23_940, y: 3650 }
  expect track.place_of(0, 480 * 5) == track.place_of(0, 0)
}

test "a crossing joins two loops, and turning back inside a loop cuts it in two" {
  joined = changed(plain_track(), :throw(0), 0)
  expect joined.loops.map(stops => stops.size) == [960, 480, 480]

  cut = changed(changed(plain_track(), :throw(3), 0), :throw(3), 0)
  expect cut.loops.map(stops => stops.size) == [240, 240, 480, 480, 480]
}

test "a reversed loop goes back the way it came, and the others carry on" {
  before = plain_track()
  after = changed(before, :reverse(0), 1000)
  first_loop = before.riders[0].map(rider => rider.slat)
  for pocket in 0..pocket_count by 5 {
    same_as = if first_loop.has(pocket / lane_count) { 900 } else { 1100 }
    expect after.place_of(pocket, 1100) == before.place_of(pocket, same_as)
  }
}

test "when opposed loops are joined, the longer one keeps its direction" {
  var track = changed(changed(plain_track(), :throw(1), 0), :throw(1), 0)
  before = track
  track = changed(track, :throw(0), 0)
  pocket = pocket_of(before.slat_at(Spot { ring: 1, stop: 0 }, 0), 0)
  expect track.loops.size == 2
  expect track.place_of(pocket, 10) == before.place_of(pocket, 10)
  expect track.place_of(0, 10) == before.place_of(0, -10)
}

test "after any changes, each slat has a stop of its own and moves smoothly" (
  changes: [RouteChange; 6],
) {
  var track = plain_track(), now = 0
  for change in changes {
    now += 333
    track = changed(track, change, now)
  }

  expect Set.of(List.filled_by(slat_count, slat => track.stop_of(slat, now).station)).size
    == slat_count
  for slat in 0..slat_count {
    edge = pocket_of(slat, 0)
    expect track.place_of(edge, now).is_within(200, track.place_of(edge, now + ticks_per_stop))
  }
}

test "throwing a switch moves no pocket that's outside it" {
  switch = each(0..10)
  before = changed(plain_track(), :reverse(20), 50)
  after = changed(before, :throw(u8(switch)), 700)
  for pocket in 0..pocket_count by 3 {
    place = before.place_of(pocket, 700)
    expect after.place_of(pocket, 700) == place
      or place.is_within(3300, layout.switches[switch].center())
  }
}

// Any switches, with one loop running backward since some earlier tick.
fn any_track(settings: [Setting], piece: u8) -> Track {
  changed(Track(Routes(settings)), :reverse(piece), 1234)
}

// A slat that's turned around goes back as if it had turned at its latest stop. A pocket covers at
// most 40 in a tick, so it slips by up to 80 for each tick since then. Rounding accounts for 3.
fn expect_turned_back(before: Track, after: Track, pocket: Pocket, now: Tick) {
  since_stop = now % 5
  expect after.place_of(pocket, now).is_within(80 * since_stop, before.place_of(pocket, now))
  for later in [0, 1, 7] {
    mirrored = before.place_of(pocket, now - 2 * since_stop - later)
    expect after.place_of(pocket, now + later).is_within(3, mirrored)
  }
}

fn carries_on(before: Track, after: Track, pocket: Pocket, now: Tick) -> Bool {
  [now, now + 1, now + 7].all(tick => after.place_of(pocket, tick) == before.place_of(pocket, tick))
}

test "a reversal between stops slips its own loop back a little, and no other" (
  settings: [Setting; 10],
  first: u8,
  piece: u8,
) {
  set_time_limit(2m)
  before = any_track(settings, first)
  stops = before.loops.first_where(stops => stops.any(stop => stop.piece == piece % 64))
    else panic("a piece has no loop")
  stations = Set.of(stops.map(stop => stop.station))
  for now in 5800..5805 {
    after = changed(before, :reverse(piece), now)
    for pocket in 0..pocket_count by 13 {
      if stations.has(before.stop_of(pocket / lane_count, now).station) {
        expect_turned_back(before, after, pocket, now)
      } else {
        expect carries_on(before, after, pocket, now)
      }
    }
  }
}

test "a switch thrown between stops keeps its own slats, and the rest carry on or turn back" (
  settings: [Setting; 10],
  piece: u8,
  switch: u8,
) {
  set_time_limit(2m)
  (before, thrown) = (any_track(settings, piece), layout.switches[switch % 10])
  for now in 5800..5805 {
    after = changed(before, :throw(switch), now)
    for pocket in 0..pocket_count by 13 {
      slat = pocket / lane_count
      if thrown.covers(before.stop_of(slat, now).pose.middle) {
        expect thrown.covers(after.stop_of(slat, now).pose.middle)
      } else if [-15, 15].any(
        ticks => thrown.covers(before.stop_of(slat, now + ticks).pose.middle)
      ) {
        // It's at the switch's mouth, and may be about to go in.
        expect after.place_of(pocket, now).is_within(80 * (now % 5), before.place_of(pocket, now))
      } else if not carries_on(before, after, pocket, now) {
        expect_turned_back(before, after, pocket, now)
      }
    }
  }
}

test "on every tick, a pocket moves on by a small step and keeps clear of its neighbor" (
  settings: [Setting; 10],
  piece: u8,
) {
  set_time_limit(2m)
  track = any_track(settings, piece)
  for slat in 0..slat_count {
    lane = slat % (lane_count - 1)
    for tick in 5800..5805 {
      (place, beside) = (
        track.place_of(pocket_of(slat, lane), tick),
        track.place_of(pocket_of(slat, lane + 1), tick),
      )
      expect 10 * 10
        <= place.distance_squared(track.place_of(pocket_of(slat, lane), tick + 1))
        <= 40 * 40
      expect 97 * 97 <= place.distance_squared(beside) <= 103 * 103
    }
  }
}
