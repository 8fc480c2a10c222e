// The places where an arm can stand, along both sides of each line.
import ./arm
import ./floor { Line, Point }

pub const per_line = 38
pub const count = per_line * floor.line_count
pub const radius = 200
const offset_from_line = 580

pub type SocketId = Int where 0 <= it < count

// `side` is -1 above the line, and 1 below it.
pub data Socket { base: Point, line: Line, side: Int }

// They alternate from side to side, and two on the same side are an arm's length apart.
pub const all: List<Socket> = List.filled_by(count, id => {
  (line, along) = (id / per_line, id % per_line)
  side = along % 2 * 2 - 1
  base = Point { x: -300 + along * arm.reach / 2, y: floor.line_y(line) + side * offset_from_line }
  Socket { base, line, side }
})

pub fn nearest(place: Point) -> SocketId? {
  socket = try all.min_by(socket => socket.base.distance_squared(place))
  if not socket.base.is_within(arm.reach, place) { return none }
  SocketId.of(try all.find(socket))
}
