// The belts in motion. They're made of slats, and each slat has a row of pockets, one to a lane. A
// chocolate stays in its pocket until it's picked, so moving a belt never touches the chocolates.
// A Track doesn't change as time passes: it says where each pocket is at any tick.
import ./floor { Point, Tick, lane_count }
import ./layout { Pose, Setting, slat_count }
import ./routes { Routes, Stop }

// A slat takes this long to get from one stop to the next.
pub const ticks_per_stop = 5
pub const pocket_count = slat_count * lane_count

pub type Slat = Int where 0 <= it < slat_count
pub type Lane = Int where 0 <= it < lane_count
pub type Pocket = Int where 0 <= it < pocket_count

pub fn pocket_of(slat: Slat, lane: Lane) -> Pocket { slat * lane_count + lane }

// One stop of one loop.
pub data Spot { ring: Size, stop: Size }

// A slat's last lane is on its right, unless it's flipped. Reversing a belt flips its slats, so
// that their chocolates stay on the same side.
data Rider { slat: Slat, is_flipped: Bool = false }

// `riders` has the slat that's at each spot at tick 0, and `starts` has the spot of each slat.
// `stations` has the spot of each station.
pub type Track {
  pub readonly routes: Routes,
  pub readonly loops: List<List<Stop>>,
  stations: List<Spot>,
  riders: List<List<Rider>>,
  starts: List<Spot>,
}
  // Each spot has a station of its own, and each station a spot.
  claim locates_stations(@stations, @loops)
  // The same goes for slats.
  claim @riders.size == @loops.size
    and every ring, stops in @loops { @riders[ring].size == stops.size }
  claim locates_slats(@starts, @riders)

spec fn locates_stations(spots: [Spot], loops: [List<Stop>]) -> Bool {
  spots.size == slat_count
    and (every station, spot in spots {
      spot.ring < loops.size
        and spot.stop < loops[spot.ring].size
        and loops[spot.ring][spot.stop].station == station
    })
    and every ring, stops in loops {
      every stop, at in stops { spots.get(at.station) == Spot { ring, stop } }
    }
}

spec fn locates_slats(spots: [Spot], loops: [List<Rider>]) -> Bool {
  spots.size == slat_count
    and (every slat, spot in spots {
      spot.ring < loops.size
        and spot.stop < loops[spot.ring].size
        and loops[spot.ring][spot.stop].slat == slat
    })
    and every ring, riders in loops {
      every stop, rider in riders { spots[rider.slat] == Spot { ring, stop } }
    }
}

pub spec fn Track.has_spot(self, spot: Spot) -> Bool {
  spot.ring < @loops.size and spot.stop < @loops[spot.ring].size
}

pub fn Track.new(take routes: Routes) -> Track {
  Track.seated(
    routes,
    List.filled_by(slat_count, slat => Rider { slat }),
    0,
    proof_only(List.filled_by(slat_count, slat => Size(slat))),
  )
}

// Puts each rider at its station at this tick. `by_station` says how it lies on that station's
// piece, and `homes` has the station of each slat.
fn Track.seated(
  take routes: Routes,
  by_station: [Rider],
  now: Tick,
  homes: ProofOnly<List<Size>>,
) -> Track {
  proved require by_station.size == slat_count and homes.size == slat_count
  proved require every station, rider in by_station { homes[rider.slat] == station }
  proved require every slat, station in homes {
    by_station.get(station) is some(rider) and rider.slat == slat
  }

  claim every slat: Slat { result.stop_of(slat, now).station == homes[slat] }

  loops = routes.loops()
  stations = spots_of_stations(loops)
  riders = loops.map(stops => riders_on(stops, by_station, now))
  var starts = List.filled(slat_count, Spot { ring: 0, stop: 0 })
  for station, spot in stations {
    invariant every done in 0..station {
      at = stations[done]
      starts[by_station[done].slat]
        == Spot { ..at, stop: turned(at.stop, -stops_passed(now), loops[at.ring].size) }
    }

    starts[by_station[station].slat] = Spot {
      ..spot,
      stop: turned(spot.stop, -stops_passed(now), loops[spot.ring].size),
    }
  }

  Track { routes, loops, stations, riders, starts }
}

// That the loops come to each station just once is checked here, and tested for every setting.
fn spots_of_stations(loops: [List<Stop>]) -> List<Spot> {
  claim locates_stations(result, loops)

  var spots: List<Spot?> = List.filled(slat_count, none)
  for ring, stops in loops {
    for stop, at in stops {
      invariant has_located(spots, loops, ring, stop)

      if spots[at.station] is not none { panic("a station is on the loops twice") }
      spots[at.station] = Spot { ring, stop }
    }
  }

  spots.map(spot => spot else panic("a station is on no loop"))
}

// Each spot that has been found is right, and all those before this one have been.
spec fn has_located(spots: [Spot?], loops: [List<Stop>], next_ring: Int, next_stop: Int) -> Bool {
  spots.size == slat_count
    and (every station, found in spots {
      if found is some(spot) {
        spot.ring < loops.size
          and spot.stop < loops[spot.ring].size
          and loops[spot.ring][spot.stop].station == station
      }
    })
    and every ring, stops in loops {
      every stop, at in stops {
        if ring < next_ring or (ring == next_ring and stop < next_stop) {
          at.station < slat_count and spots[at.station] == Spot { ring, stop }
        }
      }
    }
}

fn riders_on(stops: [Stop], by_station: [Rider], now: Tick) -> List<Rider> {
  List.filled_by(stops.size, start => {
    stop = stops[turned(start, stops_passed(now), stops.size)]
    by_station[stop.station].flipped_if(stop.is_backward)
  })
}

// The stop that's `steps` farther round a loop.
fn turned(stop: Size, steps: Int, loop_size: Size) -> Size { (stop + steps).floor_mod(loop_size) }

fn Rider.flipped_if(self, flips: Bool) -> Rider {
  Rider { slat: @slat, is_flipped: @is_flipped != flips }
}

fn stops_passed(tick: Tick) -> Int { tick.floor_div(ticks_per_stop) }

// The same slats on other routes. Each one goes on from the station that it has reached by now.
pub fn Track.rerouted(self, take routes: Routes, now: Tick) -> Track {
  claim every slat: Slat {
    result.stop_of(slat, now).station == @stop_of(slat, now).station
  }

  by_station = @stations.map(spot => @rider_at(spot, now).flipped_if(@stop_at(spot).is_backward))
  Track.seated(
    routes,
    by_station,
    now,
    proof_only(List.filled_by(slat_count, slat => @stop_of(slat, now).station)),
  )
}

fn Track.rider_at(self, spot: Spot, tick: Tick) -> Rider {
  riders = @riders[spot.ring]
  riders[turned(spot.stop, -stops_passed(tick), riders.size)]
}

proof fn rider_is_at_its_spot(belts: Track, spot: Spot, tick: Tick, rider: Rider) {
  claim if belts.has_spot(spot) and rider == belts.rider_at(spot, tick) {
    belts.stop_of(rider.slat, tick) == belts.stop_at(spot)
      and belts.is_flipped(rider.slat) == rider.is_flipped
  }
}

// The slat that was the latest to reach this spot.
pub fn Track.slat_at(self, spot: Spot, tick: Tick) -> Slat {
  claim if @has_spot(spot) { @stop_of(result, tick) == @stop_at(spot) }

  @rider_at(spot, tick).slat
}

// The pocket of that slat that's in this lane, counting from the left of the way that the belt
// runs.
pub fn Track.pocket_at(self, spot: Spot, lane: Lane, tick: Tick) -> Pocket {
  // When the slats are at their stops, that pocket is exactly in this lane of this spot.
  claim if @has_spot(spot) and tick % ticks_per_stop == 0 {
    @place_of(result, tick) == place_in_lane(@stop_at(spot).pose, lane)
  }

  rider = @rider_at(spot, tick)
  proof rider_is_at_its_spot(self, spot, tick, rider)
  pocket_of(rider.slat, if rider.is_flipped { lane_count - 1 - lane } else { lane })
}

// The latest stop that this slat has reached.
pub fn Track.stop_of(self, slat: Slat, tick: Tick) -> read Stop {
  @stop_after(slat, stops_passed(tick))
}

fn Track.stop_after(self, slat: Slat, steps: Int) -> read Stop {
  start = @starts[slat]
  stops = @loops[start.ring]
  stops[turned(start.stop, steps, stops.size)]
}

// The loop that this slat is on.
pub fn Track.ring_of(self, slat: Slat) -> Size { @starts[slat].ring }

pub fn Track.is_flipped(self, slat: Slat) -> Bool { @rider_at(@starts[slat], 0).is_flipped }

// The slat's pose, with `across` pointing to its last lane.
pub fn Track.pose_of(self, slat: Slat, tick: Tick) -> Pose {
  spec at_stop = @stop_of(slat, tick).pose
  claim if tick % ticks_per_stop == 0 {
    result == if @is_flipped(slat) { at_stop.turned_around() } else { at_stop }
  }

  (behind, ahead) = (@stop_of(slat, tick).pose, @stop_after(slat, stops_passed(tick) + 1).pose)
  ticks = tick.floor_mod(ticks_per_stop)
  pose = Pose {
    middle: behind.middle.toward(ahead.middle, ticks, ticks_per_stop),
    across: behind.across.toward(ahead.across, ticks, ticks_per_stop),
  }

  if @is_flipped(slat) { pose.turned_around() } else { pose }
}

pub fn Track.place_of(self, pocket: Pocket, tick: Tick) -> Point {
  claim never panics

  place_in_lane(@pose_of(pocket / lane_count, tick), pocket % lane_count)
}

// A slat is back at the same stop after one lap of its loop.
pub proof fn comes_around(belts: Track, slat: Slat, tick: Tick, later: Tick) {
  require later - tick == belts.loops[belts.starts[slat].ring].size * ticks_per_stop
  claim belts.stop_of(slat, later) == belts.stop_of(slat, tick)
}

pub fn place_in_lane(pose: Pose, lane: Lane) -> Point {
  offset = 2 * lane + 1 - lane_count
  Point {
    x: pose.middle.x + pose.across.x * offset / lane_count,
    y: pose.middle.y + pose.across.y * offset / lane_count,
  }
}

pub fn Track.spots_where(self, is_wanted: fn(Stop) -> Bool) -> List<Spot> {
  var found = List<Spot>()
  for ring, stops in @loops {
    for index, stop in stops {
      if is_wanted(stop) { found.push(Spot { ring, stop: index }) }
    }
  }

  found
}

pub fn Track.stop_at(self, spot: Spot) -> read Stop { @loops[spot.ring][spot.stop] }

// How far a slat rides from one spot to another on the same loop.
pub fn Track.stops_between(self, from: Spot, to: Spot) -> Size {
  claim if @has_spot(from) and @has_spot(to) and from.ring == to.ring {
    result < @loops[from.ring].size and turned(from.stop, result, @loops[from.ring].size) == to.stop
  }

  (to.stop - from.stop).floor_mod(@loops[from.ring].size)
}

pub fn Track.nearest_spot(self, place: Point, within: Int) -> Spot? {
  claim if result is some(spot) {
    @has_spot(spot) and @stop_at(spot).pose.middle.is_within(within, place)
  }

  @spots_where(stop => stop.pose.middle.is_within(within, place))
    .min_by(spot => @stop_at(spot).pose.middle.distance_squared(place))
}
