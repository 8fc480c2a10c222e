// A box of chocolates, which rides one line from left to right and then becomes a tile of the
// display. It's called a carton because Stet has a Box of its own.
import ./floor { Line, Point, Tick }
import ./kinds { Kind }

pub const hollows_across = 5
pub const hollow_count = hollows_across * hollows_across
pub const hollow_gap = 116
pub const width = 640

// The lines move this far in a tick, which is a third of the belts' speed.
pub const speed = 8

// The lines take turns to start a carton. Each has a berth for its ride, which is free again just
// as its turn comes round.
pub const ticks_between_cartons = 16
pub const berth_count = 33 * floor.line_count
pub const ride_ticks = berth_count * ticks_between_cartons
pub const line_end_x = floor.line_start_x + ride_ticks * speed

pub const tile_count = 1024

pub type HollowId = Int where 0 <= it < hollow_count
pub type Berth = Int where 0 <= it < berth_count
pub type Tile = Int where 0 <= it < tile_count

pub type Hollow { pub readonly meant_for: Kind, pub readonly holds: Kind? = none }
  // No chocolate is ever in a hollow that's meant for another kind.
  claim @holds is none or @holds == @meant_for

pub fn Hollow.accepts(self, kind: Kind) -> Bool { @holds is none and @meant_for == kind }

// A hollow keeps what it holds. It takes a change of kind just when it's empty and unclaimed.
pub spec fn is_amended(
  before: Hollow,
  after: Hollow,
  from: Kind,
  to: Kind,
  is_claimed: Bool,
) -> Bool {
  takes_it = to != from and before.holds is none and not is_claimed
  after.holds == before.holds and after.meant_for == if takes_it { to } else { before.meant_for }
}

// A rush order is one for a tile that the viewer has just painted.
pub data Order { tile: Tile, assortment: [Kind; hollow_count], is_rush: Bool = false }

// What was wanted on a tile before some paint or a wipe, and what's wanted there now.
pub data Amendment { tile: Tile, from: [Kind; hollow_count], to: [Kind; hollow_count] }

pub data Ride { line: Line, starts_at: Tick }

pub fn Ride.ends_at(self) -> Tick { @starts_at + ride_ticks }

pub fn Ride.middle(self, tick: Tick) -> Point {
  Point { x: floor.line_start_x + (tick - @starts_at) * speed, y: floor.line_y(@line) }
}

pub fn Ride.place_of(self, hollow: HollowId, tick: Tick) -> Point {
  hollow_place(@middle(tick), hollow)
}

// The hollows come in rows from the top left.
pub fn hollow_place(middle: Point, hollow: HollowId) -> Point {
  Point {
    x: middle.x + (hollow % hollows_across - hollows_across / 2) * hollow_gap,
    y: middle.y + (hollow / hollows_across - hollows_across / 2) * hollow_gap,
  }
}

// It has a pink rim if it was a rush order or has been amended.
pub type Carton {
  pub readonly tile: Tile,
  pub readonly has_pink_rim: Bool,
  pub readonly ride: Ride,
  pub readonly hollows: List<Hollow>,
} where hollows.size == hollow_count
  claim every method except [amend] { @is_later_state_of(old self) }

// It has kept its tile, its ride, its assortment and each chocolate that has been put in it.
pub spec fn Carton.is_later_state_of(self, earlier: Carton) -> Bool {
  (@tile, @has_pink_rim, @ride) == (earlier.tile, earlier.has_pink_rim, earlier.ride)
    and every i, was in earlier.hollows {
      @hollows[i].meant_for == was.meant_for
        and (was.holds is none or @hollows[i].holds == was.holds)
    }
}

// It's empty, and has the tile and the assortment that were ordered.
pub spec fn Carton.is_fresh_for(self, order: Order) -> Bool {
  (@tile, @has_pink_rim) == (order.tile, order.is_rush) and every i, hollow in @hollows {
    hollow.holds is none and hollow.meant_for == order.assortment[i]
  }
}

pub fn Carton.new(order: Order, ride: Ride) -> Carton {
  claim every i, hollow in result.hollows { hollow.accepts(order.assortment[i]) }
  claim result.is_fresh_for(order) and result.ride == ride

  hollows = order.assortment.map(kind => Hollow { meant_for: kind })
  Carton { tile: order.tile, has_pink_rim: order.is_rush, ride, hollows }
}

pub fn Carton.count_of(self, kind: Kind) -> Int { @hollows.count(hollow => hollow.holds == kind) }

pub fn Carton.gap_count(self) -> Int { @hollows.count(hollow => hollow.holds is none) }

pub fn Carton.gaps_of(self, kind: Kind) -> Int {
  claim result == @hollows.count(hollow => hollow.meant_for == kind and hollow.holds is none)

  @hollows.count(hollow => hollow.accepts(kind))
}

pub fn Carton.is_meant_for(self, assortment: [Kind; hollow_count]) -> Bool {
  claim result == every id: HollowId { @hollows[id].meant_for == assortment[id] }

  @hollows.map(hollow => hollow.meant_for) == assortment
}

// Makes the change in each hollow that's empty and unclaimed.
pub fn Carton.amend(edit self, change: Amendment, is_claimed: [Bool]) {
  proved require is_claimed.size == hollow_count
  claim (@tile, @ride) == (old @tile, old @ride)
  claim every id: HollowId {
    is_amended((old @hollows)[id], @hollows[id], change.from[id], change.to[id], is_claimed[id])
  }

  claim @has_pink_rim
    == (old @has_pink_rim or any id: HollowId { @hollows[id] != (old @hollows)[id] })
  claim every kind: Kind { @count_of(kind) == (old self).count_of(kind) }

  for id, kind in change.to {
    if kind == change.from[id] or kind == @hollows[id].meant_for { continue }
    if @hollows[id].holds is not none or is_claimed[id] { continue }
    @hollows[id] = Hollow { meant_for: kind }
    @has_pink_rim = true
  }
}

pub fn Carton.put(edit self, hollow: HollowId, kind: Kind) {
  proved require @hollows[hollow].accepts(kind)
  claim every i, was in old @hollows {
    @hollows[i].holds == if i == hollow { some(kind) } else { was.holds }
  }

  claim every counted: Kind {
    @count_of(counted) == (old self).count_of(counted) + Int(counted == kind)
  }

  @hollows[hollow] = Hollow { meant_for: @hollows[hollow].meant_for, holds: kind }
}
