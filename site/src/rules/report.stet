// What each line is short of. It's only a warning, so no rule of the floor depends on it.
import fields
import ./factory { Factory }
import ./floor { Line }
import ./kinds { Kind, kind_count }
import ./sockets
import ./world { World }

// `gaps` has a count for each kind.
pub data LineReport { line: Line, arms: Int, gaps: [Int; kind_count], cut_off: List<Kind> }

pub LineReport is fields.Fields

pub fn of_lines(world: World) -> List<LineReport> {
  List.filled_by(floor.line_count, line => LineReport.of(world, line))
}

fn LineReport.of(world: World, line: Line) -> LineReport {
  posts = world.crew.posts[line * sockets.per_line..(line + 1) * sockets.per_line]
  LineReport {
    line,
    arms: posts.count(post => post.is_staffed),
    gaps: recent_gaps(world.factory, line),
    cut_off: Kind.all.filter(
      kind => is_wanted(world.factory, line, kind) and not is_supplied(world, line, kind)
    ),
  }
}

fn recent_gaps(factory: Factory, line: Line) -> [Int; kind_count] {
  var gaps = [0; kind_count]
  for kind in Kind.all {
    gaps[Int(kind)] = factory.departures.sum(left => {
      if left.box.ride.line == line and left.is_in_last_minute(factory.now) {
        left.box.gaps_of(kind)
      } else {
        0
      }
    })
  }

  gaps
}

fn is_wanted(factory: Factory, line: Line, kind: Kind) -> Bool {
  factory.berths.any(
    place => place is some(box) and box.ride.line == line and box.gaps_of(kind) > 0
  )
}

// Whether a new chocolate of this kind could ride to a place where one of the line's arms can pick.
fn is_supplied(world: World, line: Line, kind: Kind) -> Bool {
  belts = world.factory.track
  stretches = world.hoppers.stretches_with(belts, kind)
  for id in line * sockets.per_line..(line + 1) * sockets.per_line {
    if not world.crew.posts[id].is_staffed { continue }
    for stretch in stretches {
      if world.crew.approaches[id].any(approach => stretch.has(belts, approach.spot)) {
        return true
      }
    }
  }

  false
}
