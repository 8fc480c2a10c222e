import ./rules/helpers { first_visit }

test "the page opens on the world that the tests call a first visit" {
  (opened, expected) = (Playback().world, first_visit())
  expect opened.factory == expected.factory and opened.design() == expected.design()
}

test "parts of a tick are saved up" {
  var playback = Playback { world: World(1) }
  for _ in 0..3 { playback.advance(0.5, 0.25) }
  expect playback.time() == Time { tick: 22, fraction: 0.5 }
}

test "a switch swings for half a second, or less if the world is running fast" {
  (rate, seconds) = each((0.0, 0.5), (1.0, 0.5), (4.0, 0.125))
  var playback = Playback { world: World(1) }
  playback.tap(:switch(0), Brush {})
  playback.advance(seconds * 0.9, rate)
  expect playback.swings.size == 1
  playback.advance(seconds * 0.11, rate)
  expect playback.swings.is_empty()
}
