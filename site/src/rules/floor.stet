// The floor's measurements. Places are whole numbers, with x running right and y down, and a
// chocolate is a little under 100 across. Rows of belts alternate with lines of boxes.

pub const ticks_per_second = 60

pub const row_count = 8
pub const row_gap = 3000
pub const lane_count = 14
pub const lane_width = 100
pub const belt_half_width = lane_count * lane_width / 2

pub const line_count = row_count - 1
pub const line_half_width = 400
pub const line_start_x = -2700

pub type Tick = Int
pub type Line = Int where 0 <= it < line_count

pub data Point { x: Int, y: Int }

pub fn Point.distance_squared(self, other: Point) -> Int {
  (@x - other.x) * (@x - other.x) + (@y - other.y) * (@y - other.y)
}

pub fn Point.is_within(self, distance: Int, other: Point) -> Bool {
  @distance_squared(other) <= distance * distance
}

// The point that's `part` out of `whole` of the way to `other`.
pub fn Point.toward(self, other: Point, part: Int, whole: Int) -> Point {
  Point { x: @x + (other.x - @x) * part / whole, y: @y + (other.y - @y) * part / whole }
}

pub fn row_y(row: Int) -> Int { row * row_gap }

pub fn line_y(line: Line) -> Int { row_y(line) + row_gap / 2 }
