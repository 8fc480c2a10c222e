// Runs the world by the viewer's clock, which doesn't fall on whole ticks.
import ./draw/belts { Swing }
import ./draw/shot { Time }
import ./rules/crew
import ./rules/floor { Point }
import ./rules/world { World }
import ./tools { Brush, Target }
import ./wipes { Wipes }

// The page opens on a shift that's under way, with the first picture half made.
const opening_ticks = 5800

pub type Playback {
  pub world: World,
  pub readonly swings: List<Swing> = [],
  pub readonly wipes: Wipes = Wipes(),
  unspent_ticks: F64 = 0.0,
}

pub fn Playback.new(ticks: floor.Tick = opening_ticks) -> Playback {
  var world = World(1)
  world.run(ticks)
  Playback { world }
}

pub fn Playback.time(self) -> Time {
  Time { tick: @world.factory.now, fraction: F32(@unspent_ticks) }
}

// `rate` is 1.0 at the normal speed, and 0.0 while it's paused.
pub fn Playback.advance(edit self, seconds: F64, rate: F64) {
  ticks = seconds * F64(floor.ticks_per_second)
  @unspent_ticks += ticks * rate
  @world.run(@unspent_ticks.floor().to_int_clamped())
  @unspent_ticks -= @unspent_ticks.floor()
  @wipes.settle(@world)

  // A swing goes on even while the world is paused, and is over before any arm picks from it.
  for edit swing in @swings {
    swing.progress += F32(ticks * max(rate, 1.0)) / F32(crew.settling_ticks)
  }

  @swings.retain(swing => swing.progress < 1)
}

// A tap on a carton only moves the camera, and one on a hopper only chooses it.
pub fn Playback.tap(edit self, target: Target, brush: Brush) {
  if target is :belt(_) | :switch(_) { @swings.push(Swing { from: @world.factory.track }) }
  match target {
    :carton(_, _) | :hopper(_) => {}
    :socket(id) => @world.set_arm(id, not @world.crew.posts[id].is_staffed)
    :belt(spot) => @world.reverse_loop(spot)
    :switch(index) => @world.throw_switch(index)
    :picture(place) => @stroke(brush, place, place)
  }
}

pub fn Playback.stroke(edit self, brush: Brush, from: Point, to: Point) {
  if brush.kind is none {
    @wipes.wipe(edit @world, brush.size, from, to)
  } else {
    brush.stroke(edit @world, from, to)
  }
}
