// What each line is short of. It's only a warning, so no rule of the floor depends on it.
import fields
import ./factory { Factory }
import ./floor { Line }
import ./kinds { Kind, kind_count }
import ./sockets { SocketId }
import ./world { World }

// `gaps` has a count for each kind.
pub data LineReport { line: Line, arms: Int, gaps: [Int; kind_count], cut_off: List<Kind> }

pub LineReport is fields.Fields

pub fn of_lines(world: World) -> List<LineReport> {
  claim result.size == floor.line_count and every line: Line { result[line].describes(world, line) }

  List.filled_by(floor.line_count, line => LineReport.of(world, line))
}

spec fn LineReport.describes(self, world: World, line: Line) -> Bool {
  @line == line and every kind: Kind {
    @gaps[Int(kind)] == gaps_left(world.factory, line, kind)
      and @cut_off.has(kind) == is_cut_off(world, line, kind)
  }
}

// The empty hollows for this kind in the cartons that came off this line in the last minute.
spec fn gaps_left(factory: Factory, line: Line, kind: Kind) -> Int {
  factory.departures.sum(left => {
    if left.box.ride.line != line or left.tick + 3600 < factory.now { return 0 }
    left.box.hollows.count(hollow => hollow.meant_for == kind and hollow.holds is none)
  })
}

spec fn is_cut_off(world: World, line: Line, kind: Kind) -> Bool {
  has_empty_hollow(world.factory, line, kind) and every id: SocketId {
    id / sockets.per_line != line or not can_be_fed(world, id, kind)
  }
}

spec fn has_empty_hollow(factory: Factory, line: Line, kind: Kind) -> Bool {
  any place in factory.berths {
    place is some(box)
      and box.ride.line == line
      and any hollow in box.hollows { hollow.meant_for == kind and hollow.holds is none }
  }
}

// This socket has an arm, and a new chocolate of this kind could ride to a place where it can pick.
spec fn can_be_fed(world: World, id: SocketId, kind: Kind) -> Bool {
  world.crew.posts[id].is_staffed and any approach in world.crew.approaches[id] {
    world.hoppers.supplies(world.factory.track, kind, approach.spot)
  }
}

fn LineReport.of(world: World, line: Line) -> LineReport {
  claim result.describes(world, line)

  prove every kind: Kind { Kind.all[Int(kind)] == kind }
  posts = world.crew.posts[line * sockets.per_line..(line + 1) * sockets.per_line]
  LineReport {
    line,
    arms: posts.count(post => post.is_staffed),
    gaps: recent_gaps(world.factory, line),
    cut_off: Kind.all.filter(
      kind => is_wanted(world.factory, line, kind) and not is_supplied(world, line, kind)
    ),
  }
}

fn recent_gaps(factory: Factory, line: Line) -> [Int; kind_count] {
  claim every kind: Kind { result[Int(kind)] == gaps_left(factory, line, kind) }

  var gaps = [0; kind_count]
  for kind in Kind.all {
    gaps[Int(kind)] = factory.departures.sum(left => {
      if left.box.ride.line == line and left.is_in_last_minute(factory.now) {
        left.box.gaps_of(kind)
      } else {
        0
      }
    })
  }

  gaps
}

fn is_wanted(factory: Factory, line: Line, kind: Kind) -> Bool {
  claim result == has_empty_hollow(factory, line, kind)

  factory.berths.any(
    place => place is some(box) and box.ride.line == line and box.gaps_of(kind) > 0
  )
}

fn is_supplied(world: World, line: Line, kind: Kind) -> Bool {
  claim result == any id: SocketId {
    id / sockets.per_line == line and can_be_fed(world, id, kind)
  }

  belts = world.factory.track
  stretches = world.hoppers.stretches_with(belts, kind)
  for id in line * sockets.per_line..(line + 1) * sockets.per_line {
    if not world.crew.posts[id].is_staffed { continue }
    if world.crew.approaches[id].any(at => stretches.any(stretch => stretch.has(belts, at.spot))) {
      return true
    }
  }

  false
}
