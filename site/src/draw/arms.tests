// An arm's size is 0.0 if it isn't drawn.
fn drawn_size(world: World, id: sockets.SocketId) -> F32 {
  time = Time { tick: world.factory.now }
  posture_of(time, sockets.all[id], world.factory.arms[id], world.crew.posts[id])?.size else 0
}

test "an arm that's added and taken away while the world is paused isn't left standing" {
  var world = World(1)
  world.run(100)
  id = sockets.per_line - 2
  expect drawn_size(world, id) == 0
  world.set_arm(id, true)
  expect drawn_size(world, id) > 0
  world.set_arm(id, false)
  expect drawn_size(world, id) == 0
}

test "an arm only grows while it's wanted and shrinks while it isn't, and never jumps" (
  waits: [u8; 6],
) {
  set_time_limit(2m)

  // The first socket has an arm, and cartons have come to it by this tick.
  var world = World(1)
  world.run(300)
  for turn, wait in waits {
    is_wanted = turn % 2 == 1
    var size = drawn_size(world, 0)
    world.set_arm(0, is_wanted)
    for ticks in 0..=wait {
      if ticks > 0 { world.run(1) }
      before = replace(edit size, drawn_size(world, 0))
      growth = if is_wanted { size - before } else { before - size }

      // A tap shows or hides a stub at once, so that it does something while the world is paused.
      expect 0 <= growth < (if ticks == 0 { 0.16 } else { 0.06 })
      if world.factory.arms[0].plan() is not none or (is_wanted and ticks >= 30) {
        expect size == 1
      }

      // No plan takes as long as three seconds.
      if not is_wanted and ticks >= 180 + 30 { expect size == 0 }
    }
  }
}
