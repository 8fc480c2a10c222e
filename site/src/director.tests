import ./draw/shot { vec }
import ./rules/display
import ./rules/world { World }

const window = vec2(800, 600)

fn film(edit director: Director, edit world: World, seconds: Int) {
  for _ in 0..seconds {
    world.run(60)
    director.step(1, world.factory, Time { tick: world.factory.now }, window)
  }
}

test "the tour rides along with a carton, and then shows everything" {
  var world = World(1), director = Director(true)
  film(edit director, edit world, 20)
  before = director.framing.middle
  film(edit director, edit world, 1)
  expect director.framing.middle - before == vec2(480, 0)
  film(edit director, edit world, 14)
  expect director.framing == camera.everything
}

test "a gesture ends the tour" {
  var world = World(1), director = Director(true)
  director.move_by(Motion { x: 0, y: 0, dx: 10 }, window)
  left_at = director.framing
  film(edit director, edit world, 20)
  expect director.framing == left_at and not director.is_touring()
}

test "a carton is followed all the way to its tile" {
  var world = World(1), director = Director(false)
  director.cut_to(:carton(Ride { line: 0, starts_at: 0 }, 119))
  film(edit director, edit world, 65)
  expect director.framing.middle == vec(display.tile_middle(119))
}
