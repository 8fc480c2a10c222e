// The hoppers, which stand over the belts and serve each slat that passes under them. One melts
// what its recipe says to, and then tops the slat up.
import random { Rng }
import ./factory { Factory }
import ./floor { Point, lane_count }
import ./kinds { Kind, kind_count }
import ./layout
import ./recipe { Recipe }
import ./track { Slat, Spot, Track }

pub const count = floor.row_count

pub type HopperId = Int where 0 <= it < count

pub const half_length = 480
pub const half_width = floor.belt_half_width + 40

// Each row has one, on its first run. A loop that's cut off from them all slowly runs out.
pub const places: List<Point> = List.filled_by(count, row => Point {
  x: if row % 2 == 0 { layout.run_length / 2 } else { layout.row_length - layout.run_length / 2 },
  y: floor.row_y(row),
})

// A hopper leaves a pocket of each slat empty, so that the chocolates look strewn.
const chocolates_per_slat = lane_count - 1

// It judges what's scarce by this many of the slats that it has just filled.
const slats_in_view = 10

pub fn covers(place: Point) -> Bool {
  places.any(at => (place.x - at.x).abs() <= half_length and (place.y - at.y).abs() <= half_width)
}

pub type Hoppers {
  pub recipes: [Recipe; count] = [recipe.opening; count],
  spots: List<Spot> = [],
  rng: Rng,
}

pub fn Hoppers.new(belts: Track, seed: Int) -> Hoppers {
  var hoppers = Hoppers { rng: random.new(seed) }
  hoppers.survey(belts)
  hoppers
}

// Call this whenever the track changes.
pub fn Hoppers.survey(edit self, belts: Track) {
  @spots = places.map(at => belts.nearest_spot(at, half_length) else panic("a hopper has no belt"))
}

// Fills all the belts, as if the hoppers had been running for a while.
pub fn Hoppers.prime(edit self, edit factory: Factory) {
  claim identical(factory.track, old factory.track) and factory.arms == old factory.arms

  for slat in 0..layout.slat_count {
    for pocket in @pockets_to_fill(factory, slat) {
      factory.deposit(pocket, Kind.all[@rng.below(kind_count)])
    }
  }
}

pub fn Hoppers.pour(edit self, edit factory: Factory) {
  if factory.now % track.ticks_per_stop != 0 { return }
  for id in 0..count {
    @melt(edit factory, id)
    @top_up(edit factory, id)
  }
}

fn Hoppers.melt(self, edit factory: Factory, id: HopperId) {
  slat = factory.track.slat_at(@spots[id], factory.now)
  for lane in 0..lane_count {
    pocket = track.pocket_of(slat, lane)
    if factory.pockets[pocket] is some(kind) and @recipes[id].melts(kind) { factory.melt(pocket) }
  }
}

// Making whichever kind is scarcest keeps the belts from clogging with those that nobody wants.
fn Hoppers.top_up(edit self, edit factory: Factory, id: HopperId) {
  pockets = @pockets_to_fill(factory, factory.track.slat_at(@spots[id], factory.now))
  if pockets.is_empty() { return }
  choices = Kind.all.filter(kind => @recipes[id].has(kind))
  var counts = count_in_view(factory, @spots[id])
  for pocket in pockets {
    scarcest = choices.min_by(kind => counts[Int(kind)]) else return
    factory.deposit(pocket, scarcest)
    counts[Int(scarcest)] += 1
  }
}

fn Hoppers.pockets_to_fill(edit self, factory: Factory, slat: Slat) -> List<track.Pocket> {
  var empty = List<track.Pocket>()
  for lane in 0..lane_count {
    pocket = track.pocket_of(slat, lane)
    if factory.pockets[pocket] is none { empty.push(pocket) }
  }

  for _ in 0..min(empty.size, lane_count - chocolates_per_slat) {
    _ = empty.swap_remove(@rng.below(empty.size))
  }

  empty
}

fn count_in_view(factory: Factory, spot: Spot) -> [Int; kind_count] {
  var counts = [0; kind_count]
  for ago in 0..slats_in_view {
    slat = factory.track.slat_at(spot, factory.now - ago * track.ticks_per_stop)
    for lane in 0..lane_count {
      if factory.pockets[track.pocket_of(slat, lane)] is some(kind) { counts[Int(kind)] += 1 }
    }
  }

  counts
}

// ## Where new chocolates can get to

// The first `stops` stops of a loop, counting from a hopper's.
pub data Stretch { from: Spot, stops: Int }

pub fn Stretch.has(self, belts: Track, spot: Spot) -> Bool {
  spot.ring == @from.ring and belts.stops_between(@from, spot) < @stops
}

// Each hopper that makes this kind supplies its loop as far as the first one that melts it.
pub fn Hoppers.stretches_with(self, belts: Track, kind: Kind) -> List<Stretch> {
  var stretches = List<Stretch>()
  for maker, from in @spots {
    if not @recipes[maker].has(kind) { continue }
    var stops: Int = belts.loops[from.ring].size
    for melter, to in @spots {
      if to.ring == from.ring and @recipes[melter].melts(kind) {
        stops = min(stops, belts.stops_between(from, to))
      }
    }

    stretches.push(Stretch { from, stops })
  }

  stretches
}
