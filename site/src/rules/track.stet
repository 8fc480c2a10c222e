// The belts in motion. They're made of slats, and each slat has a row of pockets, one to a lane. A
// chocolate stays in its pocket until it's picked, so moving a belt never touches the chocolates.
// A Track doesn't change as time passes: it says where each pocket is at any tick.
import ./floor { Point, Tick, lane_count }
import ./layout { Pose, Setting, slat_count }
import ./routes { Routes, Stop }

// A slat takes this long to get from one stop to the next.
pub const ticks_per_stop = 5
pub const pocket_count = slat_count * lane_count

pub type Slat = Int where 0 <= it < slat_count
pub type Lane = Int where 0 <= it < lane_count
pub type Pocket = Int where 0 <= it < pocket_count

pub fn pocket_of(slat: Slat, lane: Lane) -> Pocket { slat * lane_count + lane }

// One stop of one loop.
pub data Spot { ring: Size, stop: Size }

// A slat's last lane is on its right, unless it's flipped. Reversing a belt flips its slats, so
// that their chocolates stay on the same side.
data Rider { slat: Slat, is_flipped: Bool = false }

// `riders` has the slat that's at each spot at tick 0, and `starts` has the spot of each slat.
pub type Track {
  pub readonly routes: Routes,
  pub readonly loops: List<List<Stop>>,
  riders: List<List<Rider>>,
  starts: List<Spot>,
}

pub fn Track.new(take routes: Routes) -> Track {
  Track.seated(routes, List.filled_by(slat_count, slat => Rider { slat }), 0)
}

// Puts each rider at its station at this tick. `by_station` says how it lies on that station's
// piece.
fn Track.seated(take routes: Routes, by_station: [Rider], now: Tick) -> Track {
  loops = routes.loops()
  var riders = List<List<Rider>>(), starts = List.filled(slat_count, Spot { ring: 0, stop: 0 })
  for ring, stops in loops {
    riders.push(List.filled_by(stops.size, start => {
      stop = stops[(start + stops_passed(now)).floor_mod(stops.size)]
      by_station[stop.station].flipped_if(stop.is_backward)
    }))

    for stop, rider in riders[ring] { starts[rider.slat] = Spot { ring, stop } }
  }

  Track { routes, loops, riders, starts }
}

fn Rider.flipped_if(self, flips: Bool) -> Rider {
  Rider { slat: @slat, is_flipped: @is_flipped != flips }
}

fn stops_passed(tick: Tick) -> Int { tick.floor_div(ticks_per_stop) }

// The same slats on other routes. Each one goes on from the station that it has reached by now.
pub fn Track.rerouted(self, take routes: Routes, now: Tick) -> Track {
  var by_station = List.filled(slat_count, Rider { slat: 0 })
  for ring, stops in @loops {
    for index, stop in stops {
      rider = @rider_at(Spot { ring, stop: index }, now)
      by_station[stop.station] = rider.flipped_if(stop.is_backward)
    }
  }

  Track.seated(routes, by_station, now)
}

fn Track.rider_at(self, spot: Spot, tick: Tick) -> Rider {
  riders = @riders[spot.ring]
  riders[(spot.stop - stops_passed(tick)).floor_mod(riders.size)]
}

// The slat that was the latest to reach this spot.
pub fn Track.slat_at(self, spot: Spot, tick: Tick) -> Slat { @rider_at(spot, tick).slat }

// The pocket of that slat that's in this lane, counting from the left of the way that the belt
// runs.
pub fn Track.pocket_at(self, spot: Spot, lane: Lane, tick: Tick) -> Pocket {
  rider = @rider_at(spot, tick)
  pocket_of(rider.slat, if rider.is_flipped { lane_count - 1 - lane } else { lane })
}

// The latest stop that this slat has reached.
pub fn Track.stop_of(self, slat: Slat, tick: Tick) -> read Stop {
  start = @starts[slat]
  stops = @loops[start.ring]
  stops[(start.stop + stops_passed(tick)).floor_mod(stops.size)]
}

pub fn Track.is_flipped(self, slat: Slat) -> Bool { @rider_at(@starts[slat], 0).is_flipped }

// The slat's pose, with `across` pointing to its last lane.
pub fn Track.pose_of(self, slat: Slat, tick: Tick) -> Pose {
  (behind, ahead) = (@stop_of(slat, tick).pose, @stop_of(slat, tick + ticks_per_stop).pose)
  ticks = tick.floor_mod(ticks_per_stop)
  pose = Pose {
    middle: behind.middle.toward(ahead.middle, ticks, ticks_per_stop),
    across: behind.across.toward(ahead.across, ticks, ticks_per_stop),
  }

  if @is_flipped(slat) { pose.turned_around() } else { pose }
}

pub fn Track.place_of(self, pocket: Pocket, tick: Tick) -> Point {
  place_in_lane(@pose_of(pocket / lane_count, tick), pocket % lane_count)
}

pub fn place_in_lane(pose: Pose, lane: Lane) -> Point {
  offset = 2 * lane + 1 - lane_count
  Point {
    x: pose.middle.x + pose.across.x * offset / lane_count,
    y: pose.middle.y + pose.across.y * offset / lane_count,
  }
}

pub fn Track.spots_where(self, is_wanted: fn(Stop) -> Bool) -> List<Spot> {
  var found = List<Spot>()
  for ring, stops in @loops {
    for index, stop in stops {
      if is_wanted(stop) { found.push(Spot { ring, stop: index }) }
    }
  }

  found
}

pub fn Track.stop_at(self, spot: Spot) -> read Stop { @loops[spot.ring][spot.stop] }

pub fn Track.nearest_spot(self, place: Point, within: Int) -> Spot? {
  @spots_where(stop => stop.pose.middle.is_within(within, place))
    .min_by(spot => @stop_at(spot).pose.middle.distance_squared(place))
}
