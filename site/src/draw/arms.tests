// An arm's size is 0.0 if it isn't drawn.
fn drawn_size(world: World, id: sockets.SocketId) -> F32 {
  time = Time { tick: world.factory.now }
  posture_of(time, sockets.all[id], world.factory.arms[id], world.crew.posts[id])?.size else 0
}

test "an arm that's added and taken away while the world is paused isn't left standing" {
  var world = World(1)
  world.run(100)
  id = sockets.per_line - 2
  expect drawn_size(world, id) == 0
  world.set_arm(id, true)
  expect drawn_size(world, id) > 0
  world.set_arm(id, false)
  expect drawn_size(world, id) == 0
}
