// Worlds and changes to them, for any test to use. viewer.tests has the helpers that need a page.
import ./carton { Carton, Tile }
import ./display
import ./factory { Factory }
import ./floor { Point, Tick }
import ./hoppers { HopperId }
import ./kinds { Kind, kind_count }
import ./layout { Setting }
import ./ledger
import ./recipe { Recipe }
import ./routes { Routes }
import ./sockets { SocketId }
import ./track { Spot, Track }
import ./world { World }

pub const second = 60
pub const minute = 60 * second

// The top left tile of the lower right panel, which has no carton on a first visit.
pub const corner_tile = 768

// The world as the page opens it.
pub fn first_visit() -> World {
  var world = World(1)
  world.run(5800)
  world
}

// Which cartons go where doesn't depend on what's in them, and empty ones are quicker.
pub fn world_without_arms() -> World {
  var world = World(1)
  set_every_arm(edit world, false)
  world
}

// The cartons are left empty until every socket gets an arm, so there's work all along each line.
pub fn busiest_world(seed: Int) -> World {
  var world = World(seed)
  set_every_arm(edit world, false)
  world.run(carton.ride_ticks)
  set_every_arm(edit world, true)
  world
}

pub fn plain_track() -> Track { Track(Routes([Setting.through; 10])) }

// Where the third line's empty sockets are on a first visit.
pub fn empty_on_third_line() -> List<Point> {
  posts = World(1).crew.posts
  var empty = List<Point>()
  for id, socket in sockets.all {
    if socket.line == 2 and not posts[id].is_staffed { empty.push(socket.base) }
  }

  expect empty.size == 23
  empty
}

pub fn run_to(edit factory: Factory, tick: Tick) {
  while factory.now < tick { factory.advance() }
}

// The cartons that are on the lines, oldest first.
pub fn on_lines(factory: Factory) -> List<Carton> {
  factory.berths.filter_map(place => place).sorted_by(box => box.ride.starts_at)
}

pub fn lit_lamps(factory: Factory) -> List<Int> {
  lamps = ledger.lines_leaving_gaps(factory)
  List.filled_by(floor.line_count, line => Int(line)).filter(line => lamps[line])
}

pub fn set_every_arm(edit world: World, is_there: Bool) {
  for id in 0..sockets.count { world.set_arm(id, is_there) }
}

pub fn set_line_arms(edit world: World, line: floor.Line, is_there: Bool) {
  for id in line * sockets.per_line..(line + 1) * sockets.per_line { world.set_arm(id, is_there) }
}

pub fn give_all(edit world: World, chosen: Recipe) {
  for id in 0..hoppers.count { world.set_recipe(id, chosen) }
}

pub fn paint_all(edit world: World, kind: Kind) {
  world.paint(display.middle, 2 * display.half_width, kind)
}

// Paint that comes with a design changes no carton, so it gets a new one however soon that follows.
pub fn restore_dab(edit world: World, tile: Tile, radius: Int, kind: Kind?) {
  var painted = copy world
  painted.paint(display.tile_middle(tile), radius, kind)
  expect world.adopt(painted.design())
}

// Anything that the viewer can do to the floor.
pub type Change =
  | throw(u8)
  | reverse(u8)
  | set_arm(SocketId, Bool)
  | paint(Tile, Kind?)
  | set_recipe(HopperId, Recipe)

pub fn make(edit world: World, change: Change) {
  match change {
    :throw(switch) => world.throw_switch(switch % 10)
    :reverse(ring) =>
      world.reverse_loop(Spot { ring: Int(ring) % world.factory.track.loops.size, stop: 0 })
    :set_arm(id, is_there) => world.set_arm(id, is_there)
    :paint(tile, kind) => world.paint(display.tile_middle(tile), 500, kind)
    :set_recipe(id, chosen) => world.set_recipe(id, chosen)
  }
}

pub fn only(wanted: [Kind], is_melting: Bool = false) -> Recipe {
  var kinds = [false; kind_count]
  for kind in wanted { kinds[Int(kind)] = true }
  Recipe { kinds, is_melting }
}
