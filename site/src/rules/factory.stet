// Every chocolate in the factory, and the only ways that one can move. Other modules decide what to
// make and what to pick, but they can't write these fields, so the rules hold whatever they decide.
import ./arm { Arm, Plan, Waypoint, is_reachable_in_time }
import ./carton { Amendment, Berth, Carton, HollowId, Order, Ride, Tile }
import ./floor { Line, Point, Tick }
import ./kinds { Kind, kind_count }
import ./ledger
import ./track { Pocket, Track }

// A carton can be amended until it has ridden for this long.
const amending_ticks = 30 * floor.ticks_per_second

// A carton as it was when it came off its line.
pub data Departure { box: Carton, tick: Tick }

// The last minute is the latest 3,600 ticks that have run.
pub fn Departure.is_in_last_minute(self, now: Tick) -> Bool {
  claim result == (@tick + 3600 >= now)

  now - @tick <= 60 * floor.ticks_per_second
}

// `made`, `shipped` and `melted` have a count for each kind. `last_gaps` has the latest tick when a
// carton came off each line with a gap. `departures` goes back for at least a minute.
pub type Factory {
  pub readonly now: Tick = 0,
  pub readonly track: Track,
  pub readonly pockets: List<Kind?>,
  pub readonly arms: List<Arm>,
  pub readonly berths: List<Carton?>,
  pub readonly display: List<Carton?>,
  pub readonly made: [Int; kind_count] = [0; kind_count],
  pub readonly shipped: [Int; kind_count] = [0; kind_count],
  pub readonly melted: [Int; kind_count] = [0; kind_count],
  pub readonly last_gaps: [Tick?; floor.line_count] = [none; floor.line_count],
  pub readonly departures: List<Departure> = [],
}
  claim @pockets.size == track.pocket_count
  claim @berths.size == carton.berth_count and @display.size == carton.tile_count
  // Every chocolate that was made is on a belt, in a hand, on a line, on display, shipped or
  // melted.
  claim every kind: Kind {
    @made[Int(kind)]
      == @pockets.count(held => held == kind)
        + @arms.count(picker => picker.held() == kind)
        + @berths.sum(place => count_in(place, kind))
        + @display.sum(place => count_in(place, kind))
        + @shipped[Int(kind)]
        + @melted[Int(kind)]
  }
  // No two arms have claimed the same chocolate, or the same hollow.
  claim every i, one in @arms {
    every j, other in @arms { i == j or are_apart(one, other) }
  }
  // Each arm can keep the plan that it has committed to.
  claim every picker in @arms { will_meet_chocolate(picker, @track, @pockets, @now) }
  claim every picker in @arms { will_meet_hollow(picker, @berths, @now) }
  claim @now >= 0 and every picker in @arms {
    if picker.task is :resting(since) { since.tick <= @now }
  }
  // The books can't be balanced by writing chocolates off, or by making them up.
  claim every method { writes_nothing_off(old self, self) }
  claim every method except [deposit] { @made == old @made }
  claim every method except [ship, unload] { @shipped == old @shipped }
  claim every method except [melt] { @melted == old @melted }
  // Only these methods move a chocolate into or out of a pocket or a hand, and each says how.
  claim every pub method except [deposit, melt, advance] { @pockets == old @pockets }
  claim every pub method except [commit, set_track, advance] { @arms == old @arms }
  claim every method { has_same_bases(old @arms, @arms) }
  claim every method except [set_track] { identical(@track, old @track) }
  claim every method except [advance] { @now == old @now }
  // Unless it's amended, a carton keeps the assortment that it started with, on its line and on
  // display.
  claim every method except [load, amend, unload] { has_same_cartons(old @berths, @berths) }
  claim every pub method except [load, amend, unload, advance] { identical(@berths, old @berths) }
  claim every method except [unload, ship] { identical(@display, old @display) }
  claim every method except [unload] { @last_gaps == old @last_gaps }
  claim every method except [unload] { identical(@departures, old @departures) }
  // Nothing but the passing of time puts out a line's lamp.
  claim every method except [advance] {
    every line: Line {
      if ledger.lines_leaving_gaps(old self)[line] { ledger.lines_leaving_gaps(self)[line] }
    }
  }

pub spec fn writes_nothing_off(before: Factory, after: Factory) -> Bool {
  every kind in 0..kind_count {
    after.made[kind] >= before.made[kind]
      and after.shipped[kind] >= before.shipped[kind]
      and after.melted[kind] >= before.melted[kind]
  }
}

spec fn has_same_bases(before: [Arm], after: [Arm]) -> Bool {
  after.size == before.size and every i, picker in after { picker.base == before[i].base }
}

pub spec fn has_same_cartons(before: [Carton?], after: [Carton?]) -> Bool {
  after.size == before.size and every berth, place in before {
    if place is some(was) {
      after[berth] is some(box) and box.is_later_state_of(was)
    } else {
      after[berth] is none
    }
  }
}

pub spec fn count_in(place: Carton?, kind: Kind) -> Int {
  if place is some(box) { box.count_of(kind) } else { 0 }
}

spec fn are_apart(one: Arm, other: Arm) -> Bool {
  share_pocket = one.task is :fetching(a) and other.task is :fetching(b) and a.pocket == b.pocket
  share_hollow = one.plan() is some(a)
    and other.plan() is some(b)
    and a.berth == b.berth
    and a.hollow == b.hollow
  not share_pocket and not share_hollow
}

// The chocolate is still in its pocket, and the belt will bring it to the hand's place on time.
spec fn will_meet_chocolate(picker: Arm, belts: Track, pockets: [Kind?], now: Tick) -> Bool {
  :fetching(plan) = picker.task else return true
  pockets[plan.pocket] == plan.kind
    and belts.place_of(plan.pocket, plan.pickup.tick) == plan.pickup.place
    and plan.start.tick <= now <= plan.pickup.tick
    and is_reachable_in_time(picker.base, plan.start, plan.pickup)
}

// The hollow is empty and of the right kind, and its carton will be at the hand's place on time.
spec fn will_meet_hollow(picker: Arm, berths: [Carton?], now: Tick) -> Bool {
  plan = picker.plan() else return true
  box = berths[plan.berth] else return false
  box.hollows[plan.hollow].accepts(plan.kind)
    and box.ride.place_of(plan.hollow, plan.drop.tick) == plan.drop.place
    and now <= plan.drop.tick < box.ride.ends_at()
    and is_reachable_in_time(picker.base, plan.pickup, plan.drop)
}

pub fn Factory.new(take belts: Track, bases: [Point]) -> Factory {
  claim every kind in 0..kind_count {
    result.made[kind] == 0 and result.shipped[kind] == 0 and result.melted[kind] == 0
  }

  claim identical(result.track, belts) and every tick in result.last_gaps { tick is none }
  claim result.departures.is_empty()
  claim result.arms.size == bases.size and every i, base in bases { result.arms[i].base == base }

  Factory {
    track: belts,
    pockets: List.filled(track.pocket_count, none),
    arms: bases.map(base => Arm(base)),
    berths: List.filled(carton.berth_count, none),
    display: List.filled(carton.tile_count, none),
  }
}

// ## Chocolates and cartons

// Makes a chocolate in a pocket, if that's empty.
pub fn Factory.deposit(edit self, pocket: Pocket, kind: Kind) {
  claim @pockets == (old @pockets).with_item_at(pocket, some((old @pockets)[pocket] else kind))

  if @pockets[pocket] is not none { return }
  @pockets[pocket] = kind
  @made[Int(kind)] += 1
}

// Melts the chocolate in a pocket, unless an arm has claimed it.
pub fn Factory.melt(edit self, pocket: Pocket) {
  claim @pockets
    == if (old self).is_pocket_claimed(pocket) {
      old @pockets
    } else {
      (old @pockets).with_item_at(pocket, none)
    }

  kind = @pockets[pocket] else return
  if @is_pocket_claimed(pocket) { return }
  @pockets[pocket] = none
  @melted[Int(kind)] += 1
}

// Starts an empty carton down a line, if the berth is free.
pub fn Factory.load(edit self, berth: Berth, line: Line, order: Order) {
  claim every other, place in old @berths {
    if other != berth or place is not none { identical(@berths[other], place) }
  }

  claim if (old @berths)[berth] is none {
    @berths[berth] is some(box)
      and box.is_fresh_for(order)
      and box.ride == Ride { line, starts_at: @now }
  }

  if @berths[berth] is not none { return }
  @berths[berth] = Carton(order, Ride { line, starts_at: @now })
}

// Has a tile's newest carton take a change as far as it can, if it hasn't ridden for too long.
// Returns whether there's such a carton, and it then has just the tile's new assortment.
pub fn Factory.amend(edit self, change: Amendment) -> Bool {
  claim @differs_only_in_berths(old self) and @has_rides_of(old self)
  claim every berth: Berth {
    if (old self).can_catch(berth, change.tile) {
      has_taken(old self, self, berth, change.from, change.to)
    } else {
      identical(@berths[berth], (old @berths)[berth])
    }
  }

  claim result == any berth: Berth {
    (old self).can_catch(berth, change.tile)
      and @berths[berth] is some(box)
      and box.is_meant_for(change.to)
  }

  berth = @newest_berth(change.tile) else return false
  ride = (@berths[berth] else never).ride
  if @now - ride.starts_at >= amending_ticks { return false }
  is_claimed = List.filled_by(carton.hollow_count, hollow => @is_hollow_claimed(berth, hollow))
  edit box = @berths[berth] else never
  box.amend(change, is_claimed)
  box.is_meant_for(change.to)
}

pub spec fn Factory.differs_only_in_berths(self, other: Factory) -> Bool {
  identical(self, Factory { ..other, berths: @berths })
}

// Each berth has a carton for the same tile on the same ride, or has none in either.
pub spec fn Factory.has_rides_of(self, other: Factory) -> Bool {
  every berth: Berth {
    @berths[berth]?.tile == other.berths[berth]?.tile
      and @berths[berth]?.ride == other.berths[berth]?.ride
  }
}

pub proof fn rides_decide_newest(was: Factory, now: Factory, tile: Tile) {
  require now.has_rides_of(was)
  claim every berth: Berth { now.is_newest(berth, tile) == was.is_newest(berth, tile) }
  claim now.is_making(tile) == was.is_making(tile)
}

// This berth has the tile's newest carton, which has ridden for less than 30 seconds.
pub spec fn Factory.can_catch(self, berth: Berth, tile: Tile) -> Bool {
  @is_newest(berth, tile) and @berths[berth] is some(box) and @now < box.ride.starts_at + 1800
}

// Of the tile's cartons on the lines, this berth's was the last to start. A tie goes to the last
// berth.
pub spec fn Factory.is_newest(self, berth: Berth, tile: Tile) -> Bool {
  box = @berths[berth] else return false
  box.tile == tile and every rival: Berth {
    if @berths[rival] is some(other) and other.tile == tile {
      other.ride.starts_at < box.ride.starts_at
        or (other.ride.starts_at == box.ride.starts_at and rival <= berth)
    }
  }
}

pub spec fn Factory.is_making(self, tile: Tile) -> Bool {
  any berth: Berth { @berths[berth] is some(box) and box.tile == tile }
}

// The carton has kept its place and taken what it can of a change, and is marked if it took any.
pub spec fn has_taken(
  before: Factory,
  after: Factory,
  berth: Berth,
  from: [Kind],
  to: [Kind],
) -> Bool {
  was = before.berths[berth] else return false
  box = after.berths[berth] else return false
  (box.tile, box.ride) == (was.tile, was.ride)
    and box.has_pink_rim
      == (was.has_pink_rim or any id: HollowId { box.hollows[id] != was.hollows[id] })
    and every id: HollowId {
      carton.is_amended(
        was.hollows[id],
        box.hollows[id],
        from[id],
        to[id],
        before.is_hollow_claimed(berth, id),
      )
    }
}

// The berth of the last carton to have started for a tile, of those that are on the lines.
fn Factory.newest_berth(self, tile: Tile) -> Berth? {
  claim every berth: Berth { @is_newest(berth, tile) == (result == berth) }

  var newest: Berth? = none, latest = 0
  for berth, place in @berths {
    invariant if newest is some(found) {
      found < berth
        and @berths[found] is some(box)
        and box.tile == tile
        and box.ride.starts_at == latest
    }

    invariant every done in 0..berth {
      if @berths[done] is some(other) and other.tile == tile {
        newest is some(found)
          and (other.ride.starts_at < latest or (other.ride.starts_at == latest and done <= found))
      }
    }

    box = place else continue
    if box.tile == tile and (newest is none or box.ride.starts_at >= latest) {
      (newest, latest) = (berth, box.ride.starts_at)
    }
  }

  newest
}

// Moves a carton to its tile of the display, if it has reached the end of its line.
pub fn Factory.unload(edit self, berth: Berth) {
  claim if (old @berths)[berth] is some(done) and @now >= done.ride.ends_at() {
    @berths == (old @berths).with_item_at(berth, none)
      and @display == (old @display).with_item_at(done.tile, some(done))
  } else {
    identical(self, old self)
  }

  claim every line: Line {
    leaves_gap = (old @berths)[berth] is some(done)
      and done.ride.line == line
      and @now >= done.ride.ends_at()
      and any hollow in done.hollows { hollow.holds is none }
    @last_gaps[line] == if leaves_gap { some(@now) } else { (old @last_gaps)[line] }
  }

  // Each carton that comes off is noted once, and only those from over a minute ago are forgotten.
  claim if (old @berths)[berth] is some(done) and @now >= done.ride.ends_at() {
    @departures
      == (old @departures).filter(earlier => earlier.is_in_last_minute(@now))
        + [Departure { box: done, tick: @now }]
  }

  box = @berths[berth] else return
  if @now < box.ride.ends_at() { return }
  if box.gap_count() > 0 { @last_gaps[box.ride.line] = @now }
  now = @now
  @departures.retain(earlier => earlier.is_in_last_minute(now))
  @departures.push(Departure { box, tick: now })
  @ship(box.tile)
  @display[box.tile] = @berths[berth].take()
}

// Sends away the carton that's on a tile, if there is one.
pub fn Factory.ship(edit self, tile: Tile) {
  claim @display == (old @display).with_item_at(tile, none)
  claim every kind: Kind {
    @shipped[Int(kind)] == (old @shipped)[Int(kind)] + count_in((old @display)[tile], kind)
  }

  claim identical(self, Factory { ..old self, display: @display, shipped: @shipped })

  box = @display[tile].take() else return
  for kind in Kind.all { @shipped[Int(kind)] += box.count_of(kind) }
}

// ## Arms

// The arm is free, can keep this plan from where it is, and would clash with no other.
pub spec fn Factory.is_sound(self, index: Size, plan: Plan) -> Bool {
  picker = @arms.get(index) else return false
  wanted = Arm { base: picker.base, task: :fetching(plan) }
  picker.task is :resting(at)
    and plan.start == Waypoint { place: at.place, tick: @now }
    and will_meet_chocolate(wanted, @track, @pockets, @now)
    and will_meet_hollow(wanted, @berths, @now)
    and every other in @arms { are_apart(wanted, other) }
}

// Commits an arm to a plan, unless anything is wrong with it.
pub fn Factory.commit(edit self, index: Size, plan: Plan) -> Bool {
  require index < @arms.size
  spec wanted = Arm { base: (old @arms)[index].base, task: :fetching(plan) }

  // A sound plan is never refused.
  claim result == (old self).is_sound(index, plan)
  claim if result {
    @arms == (old @arms).with_item_at(index, wanted)
  } else {
    identical(self, old self)
  }

  if not (@can_start(@arms[index], plan) and @can_pick(plan) and @can_drop(plan)) { return false }
  @arms[index].task = :fetching(plan)
  true
}

fn Factory.can_start(self, picker: Arm, plan: Plan) -> Bool {
  :resting(at) = picker.task else return false
  plan.start == Waypoint { place: at.place, tick: @now } and plan.is_feasible(picker.base)
}

fn Factory.can_pick(self, plan: Plan) -> Bool {
  @pockets[plan.pocket] == plan.kind
    and @track.place_of(plan.pocket, plan.pickup.tick) == plan.pickup.place
    and not @is_pocket_claimed(plan.pocket)
}

fn Factory.can_drop(self, plan: Plan) -> Bool {
  box = @berths[plan.berth] else return false
  box.hollows[plan.hollow].accepts(plan.kind)
    and box.ride.place_of(plan.hollow, plan.drop.tick) == plan.drop.place
    and plan.drop.tick < box.ride.ends_at()
    and not @is_hollow_claimed(plan.berth, plan.hollow)
}

pub fn Factory.is_pocket_claimed(self, pocket: Pocket) -> Bool {
  @arms.any(picker => picker.has_claimed_pocket(pocket))
}

pub fn Factory.is_hollow_claimed(self, berth: Berth, hollow: HollowId) -> Bool {
  @arms.any(picker => picker.has_claimed_hollow(berth, hollow))
}

// Changes the belts. An arm whose chocolate will no longer come gives up its claim, and stops.
pub fn Factory.set_track(edit self, take belts: Track) {
  // Every chocolate stays in its pocket, its hand or its hollow.
  claim identical(self, Factory { ..old self, track: belts, arms: @arms })
  claim every i, was in old @arms { @arms[i].held() == was.held() }

  // No other arm is disturbed.
  claim every i, was in old @arms {
    if will_meet_chocolate(was, belts, @pockets, @now) {
      @arms[i] == was
    } else {
      @arms[i].task == :resting(Waypoint { place: was.hand_at(@now), tick: @now })
    }
  }

  for edit picker in @arms {
    :fetching(plan) = picker.task else continue
    if belts.place_of(plan.pocket, plan.pickup.tick) != plan.pickup.place {
      picker.task = :resting(Waypoint { place: picker.hand_at(@now), tick: @now })
    }
  }

  @track = belts
}

// Makes every pickup and drop that's due, and then lets one tick pass.
pub fn Factory.advance(edit self) {
  claim @now == old @now + 1
  claim every i, was in old @arms { @arms[i].task == task_after(was, old @now) }

  // A chocolate only leaves its pocket for the hand that claimed it, so a missed one rides on.
  claim every pocket, held in old @pockets {
    @pockets[pocket] == held
      or (@pockets[pocket] is none
        and any was in old @arms { was.has_claimed_pocket(pocket) and is_due(was, old @now) })
  }

  // A chocolate that's let go lands in the hollow that was claimed for it.
  claim every was in old @arms {
    if was.task is :carrying(plan) and plan.drop.tick == old @now {
      @berths[plan.berth] is some(box) and box.hollows[plan.hollow].holds == plan.kind
    }
  }

  for index in 0..@arms.size {
    invariant every done in 0..index { not is_due(@arms[done], @now) }

    match @arms[index].task {
      :fetching(plan) if plan.pickup.tick == @now => @pick_up(index, plan)
      :carrying(plan) if plan.drop.tick == @now => @drop(index, plan)
      else => {}
    }
  }

  @now += 1
}

spec fn is_due(picker: Arm, now: Tick) -> Bool {
  match picker.task {
    :resting(_) => false
    :fetching(plan) => plan.pickup.tick == now
    :carrying(plan) => plan.drop.tick == now
  }
}

spec fn task_after(picker: Arm, now: Tick) -> arm.Task {
  match picker.task {
    :fetching(plan) if plan.pickup.tick == now => :carrying(plan)
    :carrying(plan) if plan.drop.tick == now => :resting(plan.drop)
    else => picker.task
  }
}

fn Factory.pick_up(edit self, index: Size, plan: Plan) {
  proved require index < @arms.size and @arms[index].task == :fetching(plan)

  // A chocolate is only picked up at the moment when it's under the hand.
  proved require @now == plan.pickup.tick

  @pockets[plan.pocket] = none
  @arms[index].task = :carrying(plan)
}

fn Factory.drop(edit self, index: Size, plan: Plan) {
  proved require index < @arms.size and @arms[index].task == :carrying(plan)

  // A chocolate is only let go at the moment when its hollow is under the hand.
  proved require @now == plan.drop.tick

  edit box = @berths[plan.berth] else never
  box.put(plan.hollow, plan.kind)
  @arms[index].task = :resting(plan.drop)
}
