// The hoppers, which stand over the belts and serve each slat that passes under them. One melts
// what its recipe says to, and then tops the slat up.
import random { Rng }
import ./factory { Factory, writes_nothing_off }
import ./floor { Point, lane_count }
import ./kinds { Kind, kind_count }
import ./layout
import ./recipe { Recipe }
import ./track { Pocket, Slat, Spot, Track }

pub const count = floor.row_count

pub type HopperId = Int where 0 <= it < count

pub const half_length = 480
pub const half_width = floor.belt_half_width + 40

// Each row has one, on its first run. A loop that's cut off from them all slowly runs out.
pub const places: List<Point> = List.filled_by(count, row => Point {
  x: if row % 2 == 0 { layout.run_length / 2 } else { layout.row_length - layout.run_length / 2 },
  y: floor.row_y(row),
})

// A hopper leaves a pocket of each slat empty, so that the chocolates look strewn.
const chocolates_per_slat = lane_count - 1

// It judges what's scarce by this many of the slats that it has just filled.
const slats_in_view = 10

pub fn covers(place: Point) -> Bool {
  places.any(at => (place.x - at.x).abs() <= half_length and (place.y - at.y).abs() <= half_width)
}

pub type Hoppers {
  pub recipes: [Recipe; count] = [recipe.opening; count],
  spots: List<Spot> = [],
  rng: Rng,
}

// Each hopper serves a stop of these belts that's under its housing.
pub spec fn Hoppers.has_surveyed(self, belts: Track) -> Bool {
  @spots.size == count and every id, spot in @spots {
    belts.has_spot(spot) and belts.stop_at(spot).pose.middle.is_within(half_length, places[id])
  }
}

pub fn Hoppers.new(belts: Track, seed: Int) -> Hoppers {
  claim result.has_surveyed(belts)

  var hoppers = Hoppers { rng: random.new(seed) }
  hoppers.survey(belts)
  hoppers
}

// Call this whenever the track changes.
pub fn Hoppers.survey(edit self, belts: Track) {
  claim @has_surveyed(belts)

  @spots = places.map(at => belts.nearest_spot(at, half_length) else panic("a hopper has no belt"))
}

// Fills all the belts, as if the hoppers had been running for a while.
pub fn Hoppers.prime(edit self, edit factory: Factory) {
  claim identical(factory.track, old factory.track) and factory.arms == old factory.arms

  for slat in 0..layout.slat_count {
    for pocket in @pockets_to_fill(factory, slat) {
      factory.deposit(pocket, Kind.all[@rng.below(kind_count)])
    }
  }
}

pub fn Hoppers.pour(edit self, edit factory: Factory) {
  proved require @has_surveyed(factory.track)

  // A chocolate only appears under a hopper whose recipe has its kind.
  claim every pocket: Pocket {
    if factory.pockets[pocket] is some(kind) and (old factory.pockets)[pocket] != kind {
      any id: HopperId {
        is_under(old factory, pocket, id) and @recipes[id].kinds[Int(kind)]
      }
    }
  }

  // One only goes if it's unclaimed, and under a hopper whose Melt is on and whose recipe lacks it.
  claim every pocket: Pocket {
    if (old factory.pockets)[pocket] is some(kind) and factory.pockets[pocket] != kind {
      not (old factory).is_pocket_claimed(pocket) and any id: HopperId {
        is_under(old factory, pocket, id)
          and @recipes[id].is_melting
          and not @recipes[id].kinds[Int(kind)]
      }
    }
  }

  claim keeps_to_recipes(@recipes, old factory, factory)
  claim writes_nothing_off(old factory, factory)

  if factory.now % track.ticks_per_stop != 0 { return }
  for id in 0..count {
    @melt(edit factory, id)
    @top_up(edit factory, id)
  }
}

spec fn is_under(factory: Factory, pocket: Pocket, id: HopperId) -> Bool {
  factory.track.stop_of(pocket / lane_count, factory.now).pose.middle
    .is_within(half_length, places[id])
}

// No kind is made unless some recipe has it, or melted unless one that has Melt on lacks it.
pub spec fn keeps_to_recipes(recipes: [Recipe], before: Factory, after: Factory) -> Bool {
  every kind in 0..kind_count {
    (after.made[kind] == before.made[kind] or any told in recipes { told.kinds[kind] })
      and (after.melted[kind] == before.melted[kind]
        or any told in recipes { told.is_melting and not told.kinds[kind] })
  }
}

fn Hoppers.melt(self, edit factory: Factory, id: HopperId) {
  // It melts every chocolate of the slat that it should, and no other.
  spec passing = (old factory.track).slat_at(@spots[id], old factory.now)
  claim every pocket: Pocket {
    was = (old factory.pockets)[pocket]
    is_melted = pocket / lane_count == passing
      and was is some(kind)
      and @recipes[id].melts(kind)
      and not (old factory).is_pocket_claimed(pocket)
    factory.pockets[pocket] == if is_melted { none } else { was }
  }

  claim every kind: Kind {
    factory.melted[Int(kind)] == (old factory.melted)[Int(kind)] or @recipes[id].melts(kind)
  }

  claim writes_nothing_off(old factory, factory)

  slat = factory.track.slat_at(@spots[id], factory.now)
  for lane in 0..lane_count {
    pocket = track.pocket_of(slat, lane)
    if factory.pockets[pocket] is some(kind) and @recipes[id].melts(kind) { factory.melt(pocket) }
  }
}

// Making whichever kind is scarcest keeps the belts from clogging with those that nobody wants.
fn Hoppers.top_up(edit self, edit factory: Factory, id: HopperId) {
  spec passing = (old factory.track).slat_at((old @spots)[id], old factory.now)
  claim every pocket: Pocket {
    was = (old factory.pockets)[pocket]
    factory.pockets[pocket] == was
      or (was is none
        and pocket / lane_count == passing
        and factory.pockets[pocket] is some(kind)
        and @recipes[id].has(kind))
  }

  claim every kind: Kind {
    factory.made[Int(kind)] == (old factory.made)[Int(kind)] or @recipes[id].has(kind)
  }

  claim writes_nothing_off(old factory, factory)

  pockets = @pockets_to_fill(factory, factory.track.slat_at(@spots[id], factory.now))
  if pockets.is_empty() { return }
  choices = Kind.all.filter(kind => @recipes[id].has(kind))
  var counts = count_in_view(factory, @spots[id])
  for pocket in pockets {
    scarcest = choices.min_by(kind => counts[Int(kind)]) else return
    factory.deposit(pocket, scarcest)
    counts[Int(scarcest)] += 1
  }
}

fn Hoppers.pockets_to_fill(edit self, factory: Factory, slat: Slat) -> List<Pocket> {
  claim every pocket in result { pocket / lane_count == slat }

  var empty = List<Pocket>()
  for lane in 0..lane_count {
    pocket = track.pocket_of(slat, lane)
    if factory.pockets[pocket] is none { empty.push(pocket) }
  }

  for _ in 0..min(empty.size, lane_count - chocolates_per_slat) {
    _ = empty.swap_remove(@rng.below(empty.size))
  }

  empty
}

fn count_in_view(factory: Factory, spot: Spot) -> [Int; kind_count] {
  var counts = [0; kind_count]
  for ago in 0..slats_in_view {
    slat = factory.track.slat_at(spot, factory.now - ago * track.ticks_per_stop)
    for lane in 0..lane_count {
      if factory.pockets[track.pocket_of(slat, lane)] is some(kind) { counts[Int(kind)] += 1 }
    }
  }

  counts
}

// ## Where new chocolates can get to

// The first `stops` stops of a loop, counting from a hopper's.
pub data Stretch { from: Spot, stops: Int }

pub fn Stretch.has(self, belts: Track, spot: Spot) -> Bool {
  spot.ring == @from.ring and belts.stops_between(@from, spot) < @stops
}

// A new chocolate of this kind could ride to this spot from a hopper that makes it.
pub spec fn Hoppers.supplies(self, belts: Track, kind: Kind, spot: Spot) -> Bool {
  any maker, from in @spots {
    @recipes[maker].kinds[Int(kind)] and @survives(belts, kind, from, spot)
  }
}

// The belt goes from one spot to the other, and under no hopper that melts this kind on the way.
spec fn Hoppers.survives(self, belts: Track, kind: Kind, from: Spot, to: Spot) -> Bool {
  from.ring == to.ring and every melter, at in @spots {
    if at.ring == from.ring and belts.stops_between(from, at) <= belts.stops_between(from, to) {
      @recipes[melter].kinds[Int(kind)] or not @recipes[melter].is_melting
    }
  }
}

// Each hopper that makes this kind supplies its loop as far as the first one that melts it.
pub fn Hoppers.stretches_with(self, belts: Track, kind: Kind) -> List<Stretch> {
  proved require @has_surveyed(belts)
  claim every spot: Spot {
    result.any(stretch => stretch.has(belts, spot)) == @supplies(belts, kind, spot)
  }

  var stretches = List<Stretch>()
  for maker, from in @spots {
    invariant every spot: Spot {
      stretches.any(stretch => stretch.has(belts, spot)) == any done in 0..maker {
        @recipes[done].has(kind) and @survives(belts, kind, @spots[done], spot)
      }
    }

    if @recipes[maker].has(kind) { stretches.push(@stretch_from(belts, kind, from)) }
  }

  stretches
}

fn Hoppers.stretch_from(self, belts: Track, kind: Kind, from: Spot) -> Stretch {
  proved require @has_surveyed(belts) and belts.has_spot(from)
  claim every spot: Spot {
    result.has(belts, spot) == @survives(belts, kind, from, spot)
  }

  var stops: Int = belts.loops[from.ring].size
  for melter, at in @spots {
    invariant every ridden in 0..belts.loops[from.ring].size {
      (ridden < stops) == every done in 0..melter {
        @spots[done].ring != from.ring
          or not @recipes[done].melts(kind)
          or belts.stops_between(from, @spots[done]) > ridden
      }
    }

    if at.ring == from.ring and @recipes[melter].melts(kind) {
      stops = min(stops, belts.stops_between(from, at))
    }
  }

  Stretch { from, stops }
}
