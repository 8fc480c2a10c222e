import ../rules/world { World }

test "each pocket is drawn where the track says it is, to within a twentieth of a chocolate" {
  (factory, now) = (World(1).factory, each(0, 3, 1234))
  for slat in 0..layout.slat_count {
    seen = slat_view(Time { tick: now }, factory, none, slat)
    for lane in [0, 9] {
      place = factory.track.place_of(track.pocket_of(slat, lane), now)
      expect (seen.place_in_lane(u32(lane)) - vec(place)).length() < 5
    }
  }
}
