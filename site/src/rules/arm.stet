// A picking arm, and what it can reach in time.
import ./carton { Berth, HollowId }
import ./floor { Point, Tick }
import ./kinds { Kind }
import ./track { Pocket }

pub const reach = 1400

// An arm faces the oncoming cartons, and its hand stays at least this far to the left of its base.
// So a straight move between two places that it can reach never folds it through its own shoulder.
pub const clearance = 250

// The most that a hand covers in a tick, on average over a move.
pub const hand_speed = 30

// Each move takes this much longer, for the hand to dip and then grip or let go.
pub const dip_ticks = 8

pub data Waypoint { place: Point, tick: Tick }

// One chocolate's way from a pocket of the belt to a hollow of a carton.
pub data Plan {
  kind: Kind,
  pocket: Pocket,
  berth: Berth,
  hollow: HollowId,
  start: Waypoint,
  pickup: Waypoint,
  drop: Waypoint,
}

// An arm is resting where it made its last drop.
pub type Task = resting(Waypoint) | fetching(Plan) | carrying(Plan)

pub data Arm { base: Point, task: Task }

pub fn Arm.new(base: Point) -> Arm {
  Arm { base, task: :resting(Waypoint { place: Point { x: base.x - 600, y: base.y }, tick: 0 }) }
}

pub fn Arm.plan(self) -> read Plan? {
  match @task {
    :resting(_) => none
    :fetching(plan) | :carrying(plan) => plan
  }
}

pub fn Arm.held(self) -> Kind? {
  if @task is :carrying(plan) { plan.kind } else { none }
}

// The move that the hand is making. A resting hand's goes nowhere.
pub fn Arm.move(self) -> (Waypoint, Waypoint) {
  match @task {
    :resting(at) => (at, at)
    :fetching(plan) => (plan.start, plan.pickup)
    :carrying(plan) => (plan.pickup, plan.drop)
  }
}

// The hand goes in a straight line, and eases in and out.
pub fn Arm.hand_at(self, tick: Tick) -> Point {
  (from, to) = @move()
  if tick >= to.tick { return to.place }
  (spent, ticks) = (tick - from.tick, to.tick - from.tick)
  from.place.toward(to.place, spent * spent * (3 * ticks - 2 * spent), ticks * ticks * ticks)
}

pub fn Arm.has_claimed_pocket(self, pocket: Pocket) -> Bool {
  @task is :fetching(plan) and plan.pocket == pocket
}

pub fn Arm.has_claimed_hollow(self, berth: Berth, hollow: HollowId) -> Bool {
  @plan() is some(plan) and plan.berth == berth and plan.hollow == hollow
}

pub fn can_reach(base: Point, place: Point) -> Bool {
  place.x <= base.x - clearance and place.is_within(reach, base)
}

pub fn has_time(from: Waypoint, to: Waypoint) -> Bool {
  ticks = to.tick - from.tick - dip_ticks
  ticks >= 0 and from.place.is_within(ticks * hand_speed, to.place)
}

// Enough ticks for a move, and at most one more than it needs.
pub fn ticks_to_move(from: Point, to: Point) -> Int {
  spec range = (result - dip_ticks) * hand_speed
  claim range > 0 and from.distance_squared(to) <= range * range

  dip_ticks + from.distance_squared(to).isqrt() / hand_speed + 1
}

// What "reachable in time" means, written without the helpers that the code uses.
pub spec fn is_reachable_in_time(base: Point, from: Waypoint, to: Waypoint) -> Bool {
  (out_x, out_y) = (base.x - to.place.x, base.y - to.place.y)
  (move_x, move_y) = (to.place.x - from.place.x, to.place.y - from.place.y)
  range = (to.tick - from.tick - dip_ticks) * hand_speed
  out_x >= clearance
    and out_x * out_x + out_y * out_y <= reach * reach
    and range >= 0
    and move_x * move_x + move_y * move_y <= range * range
}

pub fn Plan.is_feasible(self, base: Point) -> Bool {
  claim result
    == (is_reachable_in_time(base, @start, @pickup) and is_reachable_in_time(base, @pickup, @drop))

  can_reach(base, @pickup.place)
    and can_reach(base, @drop.place)
    and has_time(@start, @pickup)
    and has_time(@pickup, @drop)
}
