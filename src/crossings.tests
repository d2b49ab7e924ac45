import ./measuring { Tool }
import ./player { Player, first_find, give_up }

fn at(x: Int, y: Int) -> Point { Point { x, y } }

fn line(from: Point, to: Point) -> Measure { Measure { tool: :line, from, to } }

fn circle(center: Point, radius: Int) -> Measure {
  Measure { tool: :circle, from: center, to: at(center.x + radius, center.y) }
}

fn meetings(one: Measure, other: Measure) -> List<Point> { around(at(0, 0), [one, other]) }

const level = line(at(100, 100), at(200, 100))

test "a line reaches only to its ends, and touching counts" {
  expect meetings(level, line(at(150, 50), at(150, 150))) == [at(150, 100)]
  expect meetings(level, line(at(150, 50), at(150, 100))) == [at(150, 100)]
  expect meetings(level, line(at(150, 50), at(150, 99))) == []
  expect meetings(level, line(at(100, 100), at(90, 10))) == [at(100, 100)]
  expect meetings(level, circle(at(150, 130), 30)) == [at(150, 100)]
  expect meetings(level, circle(at(150, 130), 29)) == []
  expect meetings(level, circle(at(150, 100), 50)) == [at(100, 100), at(200, 100)]
  expect meetings(level, circle(at(150, 100), 51)) == []
}

test "circles touch from outside and from inside" {
  expect meetings(circle(at(100, 100), 20), circle(at(130, 140), 30)) == [at(112, 116)]
  expect meetings(circle(at(100, 100), 20), circle(at(130, 140), 70)) == [at(88, 84)]
  expect meetings(circle(at(100, 100), 20), circle(at(130, 140), each(29, 71))) == []
}

test "parallel lines never cross, nor do circles with one center" {
  expect meetings(level, line(at(each(50, 150, 200), 100), at(300, 100))) == []
  expect meetings(circle(at(100, 100), 50), Measure { ..level, tool: :circle, to: at(130, 140) })
    == []
}

test "a circle's radius is its reading" {
  by_eye = Measure { tool: :circle, from: at(150, 130), to: at(171, 151) }  // 29.7 paces
  expect meetings(level, by_eye) == [at(150, 100)]
}

test "crossings are rounded before they're counted, and a half goes east or south" {
  steep = [line(at(150, 99), at(151, 101)), line(at(151, 50), at(151, 100))]
  expect around(at(0, 0), [level] + steep) == [at(151, 100)]
  expect meetings(line(at(9, 9), at(9, 20)), line(at(8, 10), at(10, 11))) == [at(9, 11)]
}

test "a crossing counts if it rounds to a spot on the map" {
  edge = line(at(630, 10), at(650, 10))
  expect meetings(edge, line(at(639, 9), at(640, 12))) == [at(639, 10)]
  expect meetings(edge, line(at(639, 8), at(640, 11))) == []
}

test "the nearest comes first, ties go north and then west, and the start comes last" {
  cross = [
    level,
    line(at(150, 50), at(150, 150)),
    circle(at(150, 100), 10),
    circle(at(190, 100), 60),
  ]
  expect around(at(150, 100), cross).map(spot => (spot.x - 150, spot.y - 100))
    == [(0, -10), (-10, 0), (10, 0), (0, 10), (-20, 0), (0, -45), (0, 45), (0, 0)]
}

// A plain model, which goes by angles and floats. It allows this much for their rounding errors.
const slop = 0.000_000_000_01

type Exact = (F64, F64)

fn exact(place: Point) -> Exact { (F64(place.x), F64(place.y)) }

fn apart(one: Exact, other: Exact) -> F64 { (other.0 - one.0).hypot(other.1 - one.1) }

fn angle(from: Point, to: Point) -> F64 { F64(to.y - from.y).atan2(F64(to.x - from.x)) }

fn walk(from: Point, heading: F64, paces: F64) -> Exact {
  (F64(from.x) + paces * heading.cos(), F64(from.y) + paces * heading.sin())
}

fn length(measure: Measure) -> F64 {
  paces = apart(exact(measure.from), exact(measure.to))
  if measure.tool is :circle { paces.round() } else { paces }
}

// How far a place is from the nearest part of a measurement.
fn paces_off(place: Exact, measure: Measure) -> F64 {
  if measure.tool is :circle {
    return (apart(exact(measure.from), place) - length(measure)).abs()
  }

  heading = angle(measure.from, measure.to)
  along = (place.0 - F64(measure.from.x)) * heading.cos()
    + (place.1 - F64(measure.from.y)) * heading.sin()
  apart(place, walk(measure.from, heading, along.clamp(0.0, length(measure))))
}

// The places on a circle that are at an angle with this cosine to either side of a heading.
fn on_rim(ring: Measure, heading: F64, cosine: F64) -> List<Exact> {
  if cosine.abs() > 1.0 + slop / 100.0 { return [] }
  turn = cosine.clamp(-1.0, 1.0).acos()
  [heading - turn, heading + turn].map(way => walk(ring.from, way, length(ring)))
}

fn model(one: Measure, other: Measure) -> List<Exact> {
  if one.tool is :line and other.tool is :circle { return model(other, one) }
  (gap, toward) = (apart(exact(one.from), exact(other.from)), angle(one.from, other.from))
  square = angle(other.from, other.to) + 90.0.to_radians()
  places = if other.tool is :circle {
    if gap == 0.0 { return [] }
    cosine = (length(one).powi(2) + gap.powi(2) - length(other).powi(2)) / (2.0 * length(one) * gap)
    on_rim(one, toward, cosine)
  } else if one.tool is :circle {
    on_rim(one, square, gap * (toward - square).cos() / length(one))
  } else {
    heading = angle(one.from, one.to)
    if (heading - square).cos().abs() < slop { return [] }
    [walk(one.from, heading, gap * (toward - square).cos() / (heading - square).cos())]
  }

  places.filter(place => paces_off(place, one) + paces_off(place, other) < 0.000_1)
}

fn rounds_to(place: Exact, spot: Point) -> Bool {
  (place.0 - F64(spot.x)).abs() < 0.501 and (place.1 - F64(spot.y)).abs() < 0.501
}

fn expect_model_agrees(one: Measure, other: Measure) {
  if one.paces() == 0 or other.paces() == 0 { return }  // These are never laid.

  (spots, places) = (of_pair(one, other), model(one, other))
  expect spots.all(spot => places.any(place => rounds_to(place, spot)))
  expect places.all(place => spots.any(spot => rounds_to(place, spot)))
  expect Set.of(spots) == Set.of(of_pair(other, one))
  for spot in spots {
    expect paces_off(exact(spot), one) < 1.0 and paces_off(exact(spot), other) < 1.0
  }
}

test "every two small measurements cross as the model says, within a pace of both" {
  set_time_limit(120s)
  (first, second) = (each(Tool.all), each(Tool.all))
  grid = List.filled_by(36, i => at(100 + i % 6, 100 + i / 6))
  for end in grid {
    for from in grid {
      for to in grid {
        expect_model_agrees(
          Measure { tool: first, from: at(101, 102), to: end },
          Measure { tool: second, from, to },
        )
      }
    }
  }
}

// Any measurement that can be typed.
data Typed { tool: Tool, x: u16, y: u16, bearing: u16, paces: u16 }

fn Typed.measure(self) -> Measure {
  from = at(@x % 640, @y % 480)
  Measure { tool: @tool, from, to: from.toward(@bearing % 360, @paces % 1000) }
}

test "any two measurements cross as the model says, within a pace of both" (all: List<Typed>) {
  measures = all.map(typed => typed.measure())
  for one in measures {
    for other in measures { expect_model_agrees(one, other) }
  }
}

// The rest of these tests play by the keys.
const nothing_crosses = "No measurements cross on the map."

// Two circles and the line between their centers. The cursor ends 80 paces east of the first barn.
const two_circles = "\tc50\rm80,90\rc50\r"

// Where the cursor is after each run of keys, in paces east and north of season 0's schoolhouse.
fn Player.stops(edit self, runs: [Str]) -> List<(Int, Int)> {
  barn = @barns()[0]
  runs.map(keys => {
    _ = @press(keys)
    (@game.desk.cursor.x - barn.x, barn.y - @game.desk.cursor.y)
  })
}

test "g goes round the crossings from where it was first pressed, at any zoom" {
  var player = Player(0)
  _ = player.press(two_circles)
  keys = each("g", "g+", "++g-")
  expect player.stops([keys; 5]) == [(50, 0), (40, 30), (30, 0), (40, -30), (50, 0)]
}

test "any other key starts a new round, in which the crossing under the cursor comes last" {
  var player = Player(0)
  _ = player.press("{two_circles}g{each("e", "??", "++++kj")}")
  expect player.stops(["g"; 5]) == [(30, 0), (40, 30), (40, -30), (50, 0), (30, 0)]
}

test "a stray point doesn't end the round, but a stray comma or digit does" {
  (keys, stop) = each(("gg", (40, 30)), ("g.g", (40, 30)), ("g,g", (30, 0)), ("g5g", (30, 0)))
  var player = Player(0)
  expect player.stops(["{two_circles}{keys}"]) == [stop]
}

test "g says so when nothing crosses, and stretches a line to where another touches a circle" {
  var player = Player(0)
  expect player.stops(["\tc30\rc50\rg"]) == [(0, 0)] and player.ruler() == nothing_crosses
  expect player.press("+-").contains(nothing_crosses)
  _ = player.press("m30,0\r\x1b[Z\tmg")
  expect player.ruler().starts_with("line: 30 paces at 0° (back 180°)")
}

test "a measurement that's being made crosses nothing, and is kept when g says so" {
  var player = Player(0)
  _ = player.press("\tc30\rm50,0g")
  expect player.ruler() == nothing_crosses
  expect player.press("\r").contains("line: 50 paces at 0°")
}

test "g passes over measurements that are put away" {
  var player = Player(0)
  expect player.stops(["{two_circles}\x1b[Z\tsg"]) == [(0, 0)] and player.ruler() == nothing_crosses
  expect player.stops(["eg"]) == [(30, 0)]
}

test "after a find, g goes by the measurements on the map in view" {
  var player = Player(0)
  _ = player.press("{first_find}\tc50\rg")
  expect player.ruler() == nothing_crosses
  expect player.stops(["og", "o\tm60,0\rg", "g"]) == [(50, 0), (0, 50), (0, 50)]
}

test "season 3's last disk is found by nine measurements, three guesses and two crossings" {
  var player = Player(3)
  _ = player.press("{give_up.repeat(4)}\tc88\r\tr\tr\tm,1\r\tr\tr\tm,273\r\tr\tr")
  all_nine = copy player.game.desk.showing()
  _ = player.press("\ty\ty\ty")
  expect all_nine.size == 9
  expect player.game.desk.showing().map(measure => measure.tool) == [:circle, :line, :line]
  expect player.notebook().guide().count(entry => entry.ends_with(", chosen")) == 3

  expect player.under_cursor(after: "g").starts_with("ruin: 7 paces away")
  expect player.press("gp").contains("Brass!")
  expect player.notebook().guide().count(entry => entry.ends_with(", right")) == 3

  player.finish_peeling()
  for name in ["signal post", "schoolhouse", "lime kiln", "chapel"] {
    expect player.under_cursor(after: "\t").starts_with("{name}: ")
  }

  _ = player.press("o")
  player.finish_peeling()
  expect player.game.desk.showing() == all_nine
  ends = measuring.line_ends(all_nine)
  expect not ends.is_empty() and ends.all(end => player.symbol_at(end) == '•')
}
