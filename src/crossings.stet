// Where measurements cross. Whole numbers decide whether two meet, so a touch is never missed.
import ./ground { Point }
import ./measuring { Measure }

// The way from one place to another.
type Arrow { from: Point, to: Point }

fn Arrow.east(self) -> Int { @to.x - @from.x }

fn Arrow.south(self) -> Int { @to.y - @from.y }

fn Arrow.dot(self, other: Arrow) -> Int { @east() * other.east() + @south() * other.south() }

fn Arrow.cross(self, other: Arrow) -> Int { @east() * other.south() - @south() * other.east() }

// The nearest whole pace to the place that's `along / parts` of the way down the arrow, and
// `aside / parts` of its length to one side. Dividing last keeps an exact half exact.
fn Arrow.place(self, along: F64, aside: F64, parts: Int) -> Point {
  (east, south) = (F64(@east()), F64(@south()))
  Point.nearest(
    F64(@from.x) + (east * along - south * aside) / F64(parts),
    F64(@from.y) + (south * along + east * aside) / F64(parts),
  )
}

fn arrow_of(line: Measure) -> Arrow { Arrow { from: line.from, to: line.to } }

fn of_lines(one: Arrow, other: Arrow) -> List<Point> {
  turn = one.cross(other)
  if turn == 0 { return [] }

  // They meet this many `parts` of the way down each line.
  (gap, parts) = (Arrow { from: one.from, to: other.from }, turn.abs())
  along_one = gap.cross(other) * turn.sign()
  along_other = gap.cross(one) * turn.sign()
  if not (0 <= along_one <= parts and 0 <= along_other <= parts) { return [] }
  [one.place(F64(along_one), 0.0, parts)]
}

fn of_line_and_circle(line: Arrow, circle: Measure) -> List<Point> {
  // The circle cuts a chord from the line. Its middle and its length are in `parts` of the line.
  (to_center, parts) = (Arrow { from: line.from, to: circle.from }, line.dot(line))
  half_chord_squared = parts * circle.paces().pow(2) - line.cross(to_center).pow(2)
  if half_chord_squared < 0 { return [] }

  (middle, half_chord) = (F64(line.dot(to_center)), F64(half_chord_squared).sqrt())
  [middle - half_chord, middle + half_chord]
    .filter(along => 0.0 <= along <= F64(parts))
    .map(along => line.place(along, 0.0, parts))
}

fn of_circles(one: Measure, other: Measure) -> List<Point> {
  if one.from == other.from { return [] }

  // The chord that they share is square to the line between their centers, and in `parts` of it.
  centers = Arrow { from: one.from, to: other.from }
  parts = 2 * centers.dot(centers)
  middle = centers.dot(centers) + one.paces().pow(2) - other.paces().pow(2)
  half_chord_squared = 2 * parts * one.paces().pow(2) - middle.pow(2)
  if half_chord_squared < 0 { return [] }

  half_chord = F64(half_chord_squared).sqrt()
  [-half_chord, half_chord].map(aside => centers.place(F64(middle), aside, parts))
}

fn of_pair(one: Measure, other: Measure) -> List<Point> {
  match (one.tool, other.tool) {
    (:line, :line) => of_lines(arrow_of(one), arrow_of(other))
    (:line, :circle) => of_line_and_circle(arrow_of(one), other)
    (:circle, :line) => of_line_and_circle(arrow_of(other), one)
    (:circle, :circle) => of_circles(one, other)
  }
}

// Each spot on the sheet where two of these cross, the nearest to `start` first. Ties go north and
// then west, and `start` itself comes last.
pub fn around(start: Point, measures: [Measure]) -> List<Point> {
  var spots = Set<Point>()
  for i, one in measures {
    for other in measures[..i] {
      spots.extend(of_pair(one, other).filter(spot => spot.is_on_sheet()))
    }
  }

  spots.keys().sorted_by(spot => (spot == start, start.squared_distance(spot), spot.y, spot.x))
}
