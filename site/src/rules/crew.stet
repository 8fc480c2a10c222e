// Which sockets have an arm, and the work of giving each idle one a plan.
import ./arm { Arm }
import ./factory { Factory }
import ./floor { Tick }
import ./planner { Approach }
import ./sockets { SocketId }
import ./track { Track }

// An arm that found nothing to do looks again after this long.
const ticks_between_looks = 8

// An arm takes this long to unfold from its socket, and a belt to settle after a change.
pub const settling_ticks = 30

// `was_unfolded` is how far its arm had unfolded at `changed_at`.
pub data Post { is_staffed: Bool = false, changed_at: Tick = 0, was_unfolded: Tick = 0 }

// How far the arm has unfolded, from 0 to `settling_ticks`. One that's taken away finishes its plan
// before it folds up, so its chocolate is never left in the air.
pub fn Post.unfolded(self, picker: Arm, now: Tick) -> Tick {
  :resting(since) = picker.task else return settling_ticks
  if @is_staffed {
    return min(@was_unfolded + now - @changed_at, settling_ticks)
  }

  max(@was_unfolded - (now - max(@changed_at, since.tick)), 0)
}

pub type Crew {
  pub readonly posts: List<Post>,
  pub readonly approaches: List<List<Approach>> = [],
  belts_settle_at: Tick = 0,
}

// The factory has an arm for each socket, and its belts are the ones that were last surveyed.
pub spec fn Crew.knows(self, factory: Factory) -> Bool {
  @posts.size == sockets.count
    and @has_surveyed(factory.track)
    and factory.arms.size == sockets.count
    and every id, socket in sockets.all { factory.arms[id].base == socket.base }
}

pub spec fn Crew.has_surveyed(self, belts: Track) -> Bool { are_all_usable(@approaches, belts) }

spec fn are_all_usable(by_socket: [List<Approach>], belts: Track) -> Bool {
  opaque
  by_socket.size == sockets.count
    and every id, socket in sockets.all { planner.are_usable(by_socket[id], belts, socket.base) }
}

pub fn Crew.new(belts: Track) -> Crew {
  claim result.posts.size == sockets.count and result.has_surveyed(belts)

  var crew = Crew { posts: List.filled(sockets.count, Post {}) }
  crew.survey(belts, 0)
  crew
}

// Call this whenever the track changes.
pub fn Crew.survey(edit self, belts: Track, now: Tick) {
  claim @has_surveyed(belts)

  @approaches = sockets.all.map(socket => planner.approaches(belts, socket))
  @belts_settle_at = now + settling_ticks
}

pub fn Crew.set_staffed(edit self, id: SocketId, is_staffed: Bool, factory: Factory) {
  if @posts[id].is_staffed == is_staffed { return }
  was_unfolded = @posts[id].unfolded(factory.arms[id], factory.now)
  @posts[id] = Post { is_staffed, changed_at: factory.now, was_unfolded }
}

pub fn Crew.assign(self, edit factory: Factory) {
  proved require @knows(factory)
  claim @knows(factory)

  // This holds even of a call that goes on to panic, so the `never` below can't be reached.
  claim Factory.commit never returned false

  // An arm that's busy keeps its plan, and one that has been taken away gets no other.
  claim every id, was in old factory.arms {
    if was.plan() is not none or not @posts[id].is_staffed { factory.arms.get(id) == was }
  }

  for id, post in @posts {
    if not post.is_staffed or factory.now < post.changed_at + settling_ticks { continue }
    :resting(since) = factory.arms[id].task else continue
    if (factory.now - since.tick) % ticks_between_looks != 1 { continue }
    plan = planner.choose(factory, id, @approaches[id], @belts_settle_at) else continue
    if not factory.commit(id, plan) { never }
  }
}
