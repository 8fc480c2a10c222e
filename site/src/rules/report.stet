// What each line is short of. It's only a warning, so no rule of the floor depends on it.
import ./factory { Factory }
import ./floor { Line }
import ./kinds { Kind, kind_count }
import ./sockets
import ./world { World }

// `gaps` has a count for each kind.
pub data LineReport { line: Line, arms: Int, gaps: [Int; kind_count] }

pub fn of_lines(world: World) -> List<LineReport> {
  List.filled_by(floor.line_count, line => LineReport.of(world, line))
}

fn LineReport.of(world: World, line: Line) -> LineReport {
  posts = world.crew.posts[line * sockets.per_line..(line + 1) * sockets.per_line]
  LineReport {
    line,
    arms: posts.count(post => post.is_staffed),
    gaps: recent_gaps(world.factory, line),
  }
}

fn recent_gaps(factory: Factory, line: Line) -> [Int; kind_count] {
  var gaps = [0; kind_count]
  for kind in Kind.all {
    gaps[Int(kind)] = factory.departures.sum(left => {
      if left.box.ride.line == line and left.is_in_last_minute(factory.now) {
        left.box.gaps_of(kind)
      } else {
        0
      }
    })
  }

  gaps
}
