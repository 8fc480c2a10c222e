import ../playback { Playback }
import ../rules/world { World }
import ../tools { Brush, Target }

test "each pocket is drawn where the track says it is, to within a twentieth of a chocolate" {
  (factory, now) = (World(1).factory, each(0, 3, 1234))
  for slat in 0..layout.slat_count {
    seen = slat_view(Time { tick: now }, factory, none, slat)
    for lane in [0, 9] {
      place = factory.track.place_of(track.pocket_of(slat, lane), now)
      expect (seen.place_in_lane(u32(lane)) - vec(place)).length() < 5
    }
  }
}

fn drawn_pockets(playback: Playback) -> List<Vec2> {
  List.filled_by(
    layout.slat_count,
    slat => slat_view(playback.time(), playback.world.factory, playback.swing, slat)
      .place_in_lane(0),
  )
}

test "no chocolate is seen to jump when a belt is changed, on whichever tick" {
  set_time_limit(2m)
  target = each(Target.belt(track.Spot { ring: 0, stop: 0 }), Target.switch(0), Target.switch(2))
  var playback = Playback()
  playback.world.run(each(0..5))
  var seen = drawn_pockets(playback)
  playback.tap(target, Brush {})
  expect drawn_pockets(playback) == seen

  // While it's paused, only the swing moves them. That takes 30 frames, and is half as fast again
  // in the middle. A reversal slips by up to 320, and a switch's belts are 6,500 corner to corner.
  farthest: F32 = if target is :belt(_) { 320 } else { 6500 }
  longest_step = farthest / 30 * 1.5
  while playback.swing is not none {
    playback.advance(1.0 / 60.0, 0.0)
    before = replace(edit seen, drawn_pockets(playback))
    for slat, place in seen { expect (place - before[slat]).length() < longest_step }
  }

  factory = playback.world.factory
  for slat, place in seen {
    expect (place - vec(factory.track.place_of(track.pocket_of(slat, 0), factory.now))).length() < 5
  }
}
