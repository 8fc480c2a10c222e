import ../playback { Playback }
import ../rules/world { World }
import ../tools { Brush, Target }
import ./claims

test "each pocket is drawn where the track says it is, to within a twentieth of a chocolate" {
  (factory, now) = (World(1).factory, each(0, 3, 1234))
  for slat in 0..layout.slat_count {
    seen = slat_view(Time { tick: now }, factory, [], slat)
    for lane in [0, 9] {
      place = factory.track.place_of(track.pocket_of(slat, lane), now)
      expect (seen.center.place_in_lane(u32(lane)) - vec(place)).length() < 5
    }
  }
}

fn drawn_pockets(playback: Playback) -> List<Vec2> {
  List.filled_by(
    layout.slat_count,
    slat => slat_view(playback.time(), playback.world.factory, playback.swings, slat).center
      .place_in_lane(0),
  )
}

test "no chocolate is seen to jump when a belt is changed, on whichever tick" {
  set_time_limit(2m)
  target = each(Target.belt(track.Spot { ring: 0, stop: 0 }), Target.switch(0), Target.switch(2))
  var playback = Playback()
  playback.world.run(each(0..5))
  var seen = drawn_pockets(playback)
  playback.tap(target, Brush {})
  expect drawn_pockets(playback) == seen

  // While it's paused, only the swing moves them. That takes 30 frames, and is half as fast again
  // in the middle. A reversal slips by up to 320, and a switch's belts are 6,500 corner to corner.
  farthest: F32 = if target is :belt(_) { 320 } else { 6500 }
  longest_step = farthest / 30 * 1.5
  while not playback.swings.is_empty() {
    playback.advance(1.0 / 60.0, 0.0)
    before = replace(edit seen, drawn_pockets(playback))
    for slat, place in seen { expect (place - before[slat]).length() < longest_step }
  }

  factory = playback.world.factory
  for slat, place in seen {
    expect (place - vec(factory.track.place_of(track.pocket_of(slat, 0), factory.now))).length() < 5
  }
}

test "a second tap on a switch carries on from where its belts have swung to" {
  var playback = Playback()
  playback.tap(:switch(0), Brush {})
  playback.advance(0.2, 1.0)
  seen = drawn_pockets(playback)
  playback.tap(:switch(0), Brush {})
  for slat, place in drawn_pockets(playback) { expect (place - seen[slat]).length() < 1 }
}

// Each slat that's handed to the GPU for this camera.
fn slats_drawn(playback: Playback, camera: shading.Camera2d) -> List<u32> {
  shot = Shot { camera, pixel: 1, time: playback.time() }
  slats_in_view(shot, playback.world.factory, playback.swings).map(seen => seen.id)
}

test "a belt doesn't vanish from a close view as it starts to swing out of it" {
  var playback = Playback()

  // This shows the upper belt of a switch that's about to cross.
  camera = shading.Camera2d { top_left: vec2(11_500, -900), size: vec2(1000, 700) }
  before = slats_drawn(playback, camera)
  playback.tap(:switch(3), Brush {})
  after = slats_drawn(playback, camera)
  expect before.size > 20 and before.all(slat => after.has(slat))
}

fn expect_rings_on_chocolates(playback: Playback) {
  (time, factory) = (playback.time(), playback.world.factory)
  pockets = factory.arms.filter_map(picker => {
    :fetching(plan) = picker.task else return none
    plan.pocket
  })

  rings = claims.on_chocolates(time, factory, playback.swings)
  expect rings.size == pockets.size
  for i, pocket in pockets {
    seen = slat_view(time, factory, playback.swings, pocket / lane_count)
    expect (rings[i].middle - seen.center.place_in_lane(u32(pocket % lane_count))).length() < 5
  }
}

test "a ring stays on its chocolate while a switch swings" {
  var playback = Playback()
  playback.tap(:switch(3), Brush {})
  playback.advance(0.1, 1.0)
  expect_rings_on_chocolates(playback)
}

// A tap on a switch or a belt, and the frames that follow it.
data BeltTap { is_reversal: Bool, which: u8, frames: u8, is_paused: Bool }

fn expect_whole_picture(playback: Playback, camera: shading.Camera2d) {
  (time, factory) = (playback.time(), playback.world.factory)
  (shot, drawn) = (Shot { camera, pixel: 1, time }, slats_drawn(playback, camera))
  for slat, place in drawn_pockets(playback) {
    if shot.shows(place, 100) { expect drawn.has(u32(slat)) }
  }

  expect_rings_on_chocolates(playback)
  for picker in factory.arms {
    :fetching(plan) = picker.task else continue
    if plan.pickup.tick != factory.now { continue }
    seen = slat_view(time, factory, playback.swings, plan.pocket / lane_count)
    expect (
      seen.center.place_in_lane(u32(plan.pocket % lane_count)) - vec(plan.pickup.place)
    ).length() < 5
  }
}

test "however fast the belts are changed, chocolates stay in view and with their rings and hands" (
  changes: [BeltTap; 3],
) {
  set_time_limit(5m)

  // By this tick, arms are at work beside the first three switches.
  var playback = Playback(ticks: 1100)
  camera = shading.Camera2d { top_left: vec2(4300, 2100), size: vec2(1000, 700) }
  for change in changes {
    seen = drawn_pockets(playback)
    target = if change.is_reversal {
      Target.belt(track.Spot {
        ring: Int(change.which) % playback.world.factory.track.loops.size,
        stop: 0,
      })
    } else {
      Target.switch(change.which % 3)
    }

    playback.tap(target, Brush {})
    for slat, place in drawn_pockets(playback) { expect (place - seen[slat]).length() < 1 }
    for _ in 0..change.frames % 12 {
      playback.advance(0.05, if change.is_paused { 0.0 } else { 1.0 })
      expect_whole_picture(playback, camera)
    }
  }
}
