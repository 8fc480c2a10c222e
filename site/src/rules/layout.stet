// The pieces that the belts are made of. Each row is four straight runs with three gaps between
// them, and a switch joins the gaps of two neighboring rows. However the switches are set, every
// end of a piece meets just one other, so the belts are always closed loops.
import math { pi }
import vectors { Vec2, vec2 }
import ./floor { Point, row_count, row_gap, row_y }

pub const run_length = 2400
pub const gap_length = 4800
pub const switch_half_height = row_gap / 2 + floor.belt_half_width + 200
const gap_count = 3
pub const row_length = run_length + gap_count * (gap_length + run_length)

// Every piece but a run is about as long as a gap, so a switch holds the same slats however it's
// set.
const run_slats = 20
const gap_slats = 40
pub const slat_count = row_count * (gap_count + 1) * (run_slats + gap_slats)

pub type Setting = through | cross | turn_back

pub table Setting.next(self) -> Setting {
  :through   => :cross
  :cross     => :turn_back
  :turn_back => :through
}

// A switch joins `row` and the one below it.
pub data Switch { gap: Int, row: Int }

pub const switches: List<Switch> = staggered_switches()

// The switches are laid like bricks, so that a chocolate can be sent to any row.
fn staggered_switches() -> List<Switch> {
  var all = List<Switch>()
  for gap in 0..gap_count {
    for row in (gap + 1) % 2..row_count - 1 by 2 { all.push(Switch { gap, row }) }
  }

  all
}

pub fn Switch.center(self) -> Point {
  Point { x: gap_x(@gap) + gap_length / 2, y: row_y(@row) + row_gap / 2 }
}

pub fn Switch.covers(self, place: Point) -> Bool {
  (place.x - @center().x).abs() <= gap_length / 2
    and (place.y - @center().y).abs() <= switch_half_height
}

fn gap_x(gap: Int) -> Int { run_length + gap * (gap_length + run_length) }

// A bend is half a circle, which turns clockwise. Where two pieces cross, one is an overpass.
pub type Shape = straight | bend | overpass | underpass

pub data Piece { from: Point, to: Point, shape: Shape, slats: Int = gap_slats }

// A piece has the same position in the list for any settings.
pub fn pieces(settings: [Setting]) -> List<Piece> {
  var all = List<Piece>()
  for row in 0..row_count { all.append(fixed_pieces(row)) }
  for i, switch in switches { all.extend(switch.pieces(settings[i])) }
  all
}

// The runs of a row, its gaps that have no switch, and the bend that it leads to. Even rows point
// right, and odd rows left.
fn fixed_pieces(row: Int) -> List<Piece> {
  var all = List<Piece>()
  for gap in 0..=gap_count {
    all.push(straight(row, gap_x(gap) - run_length, gap_x(gap), run_slats))
    has_switch = switches.any(switch => switch.gap == gap and row - switch.row is 0 | 1)
    if gap < gap_count and not has_switch {
      all.push(straight(row, gap_x(gap), gap_x(gap) + gap_length, gap_slats))
    }
  }

  (x, next_row) = if row % 2 == 0 { (row_length, row + 1) } else { (0, row - 1) }
  all.push(Piece { from: joint(x, row), to: joint(x, next_row), shape: :bend })
  all
}

fn straight(row: Int, left: Int, right: Int, slats: Int) -> Piece {
  (from, to) = if row % 2 == 0 { (left, right) } else { (right, left) }
  Piece { from: joint(from, row), to: joint(to, row), shape: :straight, slats }
}

fn joint(x: Int, row: Int) -> Point { Point { x, y: row_y(row) } }

fn Switch.pieces(self, setting: Setting) -> [Piece; 2] {
  (left, right) = (gap_x(@gap), gap_x(@gap) + gap_length)
  (top_left, top_right) = (joint(left, @row), joint(right, @row))
  (bottom_left, bottom_right) = (joint(left, @row + 1), joint(right, @row + 1))
  match setting {
    :through => [
      Piece { from: top_left, to: top_right, shape: :straight },
      Piece { from: bottom_right, to: bottom_left, shape: :straight },
    ]
    :cross => [
      Piece { from: top_left, to: bottom_right, shape: :overpass },
      Piece { from: top_right, to: bottom_left, shape: :underpass },
    ]
    :turn_back => [
      Piece { from: top_left, to: bottom_left, shape: :bend },
      Piece { from: bottom_right, to: top_right, shape: :bend },
    ]
  }
}

// Where a slat lies. `across` reaches from its middle to the belt's edge.
pub data Pose { middle: Point, across: Point }

pub fn Pose.turned_around(self) -> Pose {
  Pose { middle: @middle, across: Point { x: -@across.x, y: -@across.y } }
}

// The pose of one of the piece's slats, with `across` to the right of the way that the piece
// points.
pub fn Piece.pose(self, slat: Int) -> Pose {
  along = (F64(slat) + 0.5) / F64(@slats)
  heading = (@point_at(along + 0.001) - @point_at(along - 0.001)).normalize_or_zero()
  across = vec2(-heading.y, heading.x) * F64(floor.belt_half_width)
  Pose { middle: rounded(@point_at(along)), across: rounded(across) }
}

// `along` runs from 0.0 at the piece's start to 1.0 at its end.
fn Piece.point_at(self, along: F64) -> Vec2<F64> {
  (from, to) = (vec2(F64(@from.x), F64(@from.y)), vec2(F64(@to.x), F64(@to.y)))
  half = (to - from) / 2.0
  match @shape {
    :straight => from.mix(to, along)
    :bend => from + half - half.rotate(vec2((along * pi).cos(), (along * pi).sin()))
    :overpass | :underpass if along < 0.5 => from + arc(half, along * 2.0)
    :overpass | :underpass => to - arc(half, (1.0 - along) * 2.0)
  }
}

// A point on the arc that leaves the origin level, and ends at `end`.
fn arc(end: Vec2<F64>, along: F64) -> Vec2<F64> {
  radius = end.length_squared() / (2.0 * end.y)
  angle = 2.0 * (end.y / end.x).atan() * along
  vec2(angle.sin(), 1.0 - angle.cos()) * radius
}

fn rounded(point: Vec2<F64>) -> Point {
  Point { x: point.x.round().to_int_clamped(), y: point.y.round().to_int_clamped() }
}
