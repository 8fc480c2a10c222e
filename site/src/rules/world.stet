// The whole floor at work, and the changes that the viewer can make to it.
import ./carton { Berth, Tile, ticks_between_cartons }
import ./crew { Crew }
import ./design { Design }
import ./display
import ./factory { Factory, writes_nothing_off }
import ./floor { Line, Point, Tick }
import ./hoppers { HopperId, Hoppers }
import ./kinds { Kind }
import ./layout { Setting }
import ./orders { Orders }
import ./recipe { Recipe }
import ./routes { Routes }
import ./sockets { SocketId }
import ./track { Slat, Spot, Track }

part proofs/world

const opening_settings: [Setting; 10] = [
  :cross, :through, :turn_back, :through, :cross, :through, :cross, :turn_back, :cross, :through,
]

// The third line opens short of arms, so that there's something to put right.
const opening_arms: [Int; floor.line_count] = [20, 20, 15, 20, 20, 20, 20]

// A carton `is_replaced` if another came off a line for its tile, and otherwise that was cleared.
pub data Shipment { box: carton.Carton, tick: Tick, is_replaced: Bool }

// The latest shipments are kept, so that they can be seen leaving. There are at most two a turn.
pub const shipments_kept = 56

pub type World {
  pub readonly factory: Factory,
  pub readonly crew: Crew,
  pub readonly orders: Orders,
  pub readonly shipments: List<Shipment> = [],
  pub readonly hoppers: Hoppers,
}
  // The arms never plan from an old map of the belts.
  claim @crew.knows(@factory)
  claim @hoppers.has_surveyed(@factory.track)
  // A tile's newest carton has just the assortment that's wanted there, unless the tile is waiting.
  claim @orders.are_all_met(@factory)
  claim is_on_schedule(@factory, @factory.now)
  // Only the viewer changes a recipe, and the hoppers keep to them.
  claim every method except [set_recipe, adopt] { @hoppers.recipes == old @hoppers.recipes }
  claim every method {
    hoppers.keeps_to_recipes(old @hoppers.recipes, old @factory, @factory)
  }
  // The factory's claims are about its own methods, so these rule out swapping it for another.
  claim every method { writes_nothing_off(old @factory, @factory) }
  // A tile that has a carton and any paint is never left bare.
  claim every method {
    every tile: Tile {
      if (old @factory.display)[tile] is not none and @orders.has_paint(tile) {
        @factory.display[tile] is not none
      }
    }
  }
  // Nothing that the viewer does makes, moves, ships or melts a chocolate, or changes a carton that
  // has left its line.
  claim every pub method except [run] {
    identical(@factory.pockets, old @factory.pockets)
      and holds_the_same(@factory, old @factory)
      and identical(@factory.display, old @factory.display)
      and (@factory.made, @factory.shipped) == (old @factory.made, old @factory.shipped)
      and @factory.melted == old @factory.melted
      and every i, was in old @factory.arms { @factory.arms.get(i)?.held() == was.held() }
  }
  // Only paint changes one that's on a line.
  claim every pub method except [run, paint] { identical(@factory.berths, old @factory.berths) }
  // Nothing that the viewer does sends a slat to another part of the belts.
  claim every pub method except [run] {
    every slat: Slat {
      @factory.track.stop_of(slat, @factory.now).station
        == (old @factory.track).stop_of(slat, old @factory.now).station
    }
  }

// Each carton started on its berth's turn before this tick, and hasn't overstayed its ride.
spec fn is_on_schedule(factory: Factory, tick: Tick) -> Bool {
  every berth: Berth {
    if factory.berths[berth] is some(box) {
      0 <= box.ride.starts_at < tick <= box.ride.starts_at + carton.ride_ticks
        and box.ride.starts_at % carton.ride_ticks == berth * ticks_between_cartons
    }
  }
}

// The lines have the same cartons in the same places, with the same chocolates in them.
spec fn holds_the_same(now: Factory, was: Factory) -> Bool {
  now.has_rides_of(was) and every berth: Berth {
    if now.berths[berth] is some(box) and was.berths[berth] is some(earlier) {
      every id: carton.HollowId { box.hollows[id].holds == earlier.hollows[id].holds }
    }
  }
}

// The belts are full, and the first carton is about to start.
pub fn World.new(seed: Int) -> World {
  belts = Track(Routes(opening_settings))
  var world = World {
    crew: Crew(belts),
    hoppers: Hoppers(belts, seed),
    orders: Orders(),
    factory: Factory(belts, sockets.all.map(socket => socket.base)),
  }

  world.hoppers.prime(edit world.factory)

  // Without these, the search gets lost in the list of sockets.
  prove every id, socket in sockets.all { world.factory.arms[id].base == socket.base }
  prove world.crew.knows(world.factory)
  for line, count in opening_arms {
    for k in 0..count {
      pair = k * (sockets.per_line / 2) / count
      world.set_arm(line * sockets.per_line + pair * 2 + k % 2, true)
    }
  }

  world
}

pub fn World.run(edit self, ticks: Tick) {
  // Nothing but the hoppers makes or melts a chocolate.
  claim never uses Factory.deposit except [Hoppers.pour]
  claim never uses Factory.melt except [Hoppers.pour]

  for _ in 0..ticks {
    if @factory.now % ticks_between_cartons == 0 {
      change_cartons(edit @factory, edit @orders, edit @shipments)
    }

    spec unpacked = @factory
    @hoppers.pour(edit @factory)
    @crew.assign(edit @factory)
    @factory.advance()
    proof packing_keeps_them_met(@orders, unpacked, @factory)
  }
}

// The oldest carton goes on display, and a new one takes its berth.
fn change_cartons(edit factory: Factory, edit orders: Orders, edit shipments: List<Shipment>) {
  proved require factory.now % ticks_between_cartons == 0 and is_on_schedule(factory, factory.now)
  proved require orders.are_all_met(factory)
  claim is_on_schedule(factory, factory.now + 1) and orders.are_all_met(factory)

  turn = factory.now / ticks_between_cartons
  berth = turn % carton.berth_count
  if factory.berths[berth] is some(box) {
    note_shipment(edit shipments, factory, box.tile, is_replaced: true)
  }

  spec loaded = factory
  factory.unload(berth)

  // The schedule means that the berth is now free, so the order below is never lost.
  prove factory.berths[berth] is none
  prove every tile: Tile { orders.is_met(factory, tile) } by {
    unloading_keeps_it_met(orders, loaded, factory, berth, tile)
  }

  // A tile that's due for a new picture is cleared, unless it has paint. Its carton then stays till
  // it's replaced, as a repainted tile's does.
  order = orders.next()
  if not order.is_rush and not orders.has_paint(order.tile) {
    note_shipment(edit shipments, factory, order.tile)
    factory.ship(order.tile)
  }

  factory.load(berth, turn % floor.line_count, order)
  prove every tile: Tile { orders.is_met(factory, tile) }
}

// Call this just before the factory ships what's on a tile, or puts another carton there.
fn note_shipment(
  edit shipments: List<Shipment>,
  factory: Factory,
  tile: Tile,
  is_replaced: Bool = false,
) {
  box = factory.display[tile] else return
  shipments.push(Shipment { box, tick: factory.now, is_replaced })
  if shipments.size > shipments_kept { _ = shipments.remove(0) }
}

pub fn World.set_arm(edit self, id: SocketId, is_there: Bool) {
  @crew.set_staffed(id, is_there, @factory)
}

pub fn World.paint(edit self, place: Point, radius: Int, kind: Kind?) {
  claim every tile: Tile {
    orders.follows_paint(old @orders, @orders, old @factory, @factory, tile)
  }

  // Paint changes no carton of another tile, and none that has left its line.
  claim every berth, place_was in old @factory.berths {
    if place_was is some(box) and every id: carton.HollowId {
      not display.place_of(box.tile, id).is_within(radius, place)
    } {
      identical(@factory.berths[berth], place_was)
    }
  }

  claim @factory.differs_only_in_berths(old @factory) and identical(@shipments, old @shipments)

  @orders.paint(edit @factory, place, radius, kind)
}

pub fn World.set_recipe(edit self, id: HopperId, chosen: Recipe) {
  claim @hoppers.recipes == (old @hoppers.recipes).with_item_at(id, chosen)

  @hoppers.recipes[id] = chosen
}

pub fn World.throw_switch(edit self, switch: Size) {
  @reroute(@factory.track.routes.with_switch_thrown(switch))
}

pub fn World.reverse_loop(edit self, spot: Spot) {
  @reroute(@factory.track.routes.with_loop_reversed(@factory.track.stop_at(spot).piece))
}

pub fn World.design(self) -> Design {
  claim @is_made_to(result)

  routes = @factory.track.routes
  Design {
    paint: @orders.all_paint(),
    has_arm: @crew.posts.map(post => post.is_staffed),
    settings: routes.settings,
    is_backward: routes.is_backward,
    recipes: @hoppers.recipes,
  }
}

// The floor has just this paint, these arms, these routes and these recipes.
spec fn World.is_made_to(self, design: Design) -> Bool {
  @orders.is_painted_as(design.paint)
    and (every id, post in @crew.posts { post.is_staffed == design.has_arm[id] })
    and @factory.track.routes.settings == design.settings
    and @factory.track.routes.is_backward == design.is_backward
    and @hoppers.recipes == design.recipes
}

// Makes a whole design, as the viewer might have. If its belts can't exist, it makes none of it.
pub fn World.adopt(edit self, design: Design) -> Bool {
  claim if result { @is_made_to(design) } else { identical(self, old self) }

  routes = Routes.of(design.settings, design.is_backward) else return false
  for id, is_there in design.has_arm {
    invariant every done in 0..id { @crew.posts[done].is_staffed == design.has_arm[done] }

    @set_arm(id, is_there)
  }

  @orders.repaint(design.paint)
  @hoppers.recipes = design.recipes

  // Arms wait for the belts to settle after a change, so this doesn't make one for nothing.
  if routes != @factory.track.routes { @reroute(routes) }
  true
}

fn World.reroute(edit self, take routes: Routes) {
  claim @factory.track.routes == routes

  @factory.set_track(@factory.track.rerouted(routes, @factory.now))
  @crew.survey(@factory.track, @factory.now)
  @hoppers.survey(@factory.track)
}
