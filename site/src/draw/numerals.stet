// The lines' numbers. The picture has no font, so each is one stroke of a round pen.
import shading { Rgb, Vec2, vec2 }
import ../rules/floor { Line }
import ./parts { Part, rod }

// The points that the pen goes through, for 1 to 7. A numeral runs from -10 at its top to 10.
const strokes: List<List<(F32, F32)>> = [
  [(-4, -6), (1, -10), (1, 10)],
  [(-6, -6), (-4, -9), (0, -10), (4, -9), (6, -5), (4, -1), (-6, 10), (6, 10)],
  [(-5, -10), (5, -10), (-1, -2), (4, -1), (6, 4), (4, 9), (-1, 10), (-6, 8)],
  [(3, 10), (3, -10), (-7, 4), (7, 4)],
  [(5, -10), (-4, -10), (-5, -1), (0, -2), (4, -1), (6, 4), (4, 9), (-1, 10), (-6, 8)],
  [(3, -10), (-2, -7), (-6, 1), (-6, 6), (-3, 10), (3, 10), (6, 6), (6, 2), (2, -1), (-5, 0)],
  [(-6, -10), (6, -10), (-2, 10)],
]

// Lines are numbered from 1 at the top, as they are in the report.
pub fn of_line(line: Line, middle: Vec2, height: F32, color: Rgb) -> List<Part> {
  points = strokes[line].map(((x, y)) => middle + vec2(x, y) * (height / 20))

  // With next to no bevel, the joints don't show.
  List.filled_by(points.size - 1, i => Part {
    ..rod(points[i], points[i + 1], height / 11, color),
    edge: 1,
  })
}
