// These tests read each survey as a player would, from its printed words. They do their own
// geometry, and call nothing that the game's checks use.

type Spot = (F64, F64)

// A landmark's name, with its place or its path.
type Feature { name: Text, shape: List<Spot> }

fn spot_of(place: Point) -> Spot { (F64(place.x), F64(place.y)) }

fn apart(a: Spot, b: Spot) -> F64 { (a.0 - b.0).hypot(a.1 - b.1) }

fn off_path(spot: Spot, path: [Spot]) -> F64 {
  var nearest = F64.infinity()
  for i in 1..path.size {
    (a, b) = (path[i - 1], path[i])
    (dx, dy) = (b.0 - a.0, b.1 - a.1)
    part =
      (((spot.0 - a.0) * dx + (spot.1 - a.1) * dy) / max(dx * dx + dy * dy, 1.0)).clamp(0.0, 1.0)
    nearest = min(nearest, apart(spot, (a.0 + part * dx, a.1 + part * dy)))
  }

  nearest
}

// The angle between a bearing and the way from one spot to another.
fn off_bearing(from: Spot, to: Spot, bearing: F64) -> F64 {
  (east, north) = (bearing.to_radians().sin(), bearing.to_radians().cos())
  cosine = ((to.0 - from.0) * east + (from.1 - to.1) * north) / apart(from, to)
  cosine.clamp(-1.0, 1.0).acos().to_degrees()
}

fn numbers_in(text: Str) -> List<F64> {
  text.replace("±", " ").replace("°", " ").words().filter_map(word => word.to_float())
}

// A direction as it was read, with the shapes of all that each landmark in it might be.
type Reading {
  manner: Manner,
  figures: List<F64>,
  limits: List<F64>,
  named: List<List<List<Spot>>>,
}

type Manner = paced(F64) | distant | sighted | between | beside

const winds = ["north", "northeast", "east", "southeast", "south", "southwest", "west", "northwest"]

fn read_words(direction: Direction, features: [Feature]) -> Reading {
  words = direction.wording()
  manner: Manner = match words.words().list() {
    [_, "paces", "from", ..] => :distant
    [_, "paces", wind, "of", ..] => :paced(45.0 * F64(winds.find(wind) else panic("no such wind")))
    ["where", ..] => :sighted
    ["in", "line", "between", ..] => :between
    ["beside", ..] => :beside
    else => panic("can't read {words}")
  }

  Reading {
    manner,
    figures: numbers_in(words),
    limits: numbers_in(direction.precision()),
    named: words.split_text("the ").list()[1..].map(rest => {
      features.filter(feature => rest.starts_with(feature.name)).map(feature => feature.shape)
    }),
  }
}

fn Reading.describes(self, spot: Spot, rounding: F64) -> Bool {
  limit = @limits[0] + rounding
  @named[0].any(shape => match @manner {
    :distant => (apart(spot, shape[0]) - @figures[0]).abs() <= limit
    :paced(bearing) => {
      (apart(spot, shape[0]) - @figures[0]).abs() <= limit
        and off_bearing(shape[0], spot, bearing) <= @limits[1] + rounding
    }
    :sighted => off_bearing(spot, shape[0], @figures[0]) <= limit
    :between => @named[1].any(other => off_path(spot, [shape[0], other[0]]) <= limit)
    :beside => off_path(spot, shape) <= limit
  })
}

fn old_features(composed: Survey) -> List<Feature> {
  composed.old_map.sites.map(site => Feature {
    name: site.kind.title,
    shape: [spot_of(site.place)],
  })
    + composed.old_map.routes.map(route => Feature {
      name: route.kind.title,
      shape: route.path.map(spot_of),
    })
}

// The field guide, written out again.
table may_have_been(seen: Str) -> List<Text> {
  "barn"               => ["schoolhouse"]
  "cottage"            => ["inn", "smithy"]
  "ruin"               => ["chapel", "watermill"]
  "mound"              => ["windmill", "lime kiln"]
  "hollow"             => ["well"]
  "stump"              => ["great oak"]
  "hedge"              => ["railway"]
  "road" or "footpath" => ["turnpike"]
  "stream" or "reeds"  => ["brook"]
  else                 => []
}

fn candidate_features(modern: ModernMap) -> List<Feature> {
  seen = modern.traces.map(trace => Feature {
    name: trace.remains.title,
    shape: [spot_of(trace.place)],
  }) + modern.lines.map(line => Feature { name: line.kind.title, shape: line.path.map(spot_of) })

  seen.flat_map(thing => may_have_been(thing.name)
    .map(name => Feature { name, shape: thing.shape }))
}

fn expect_true_and_fair(composed: Survey) {
  disk = spot_of(composed.disk)
  for direction in composed.directions {
    expect read_words(direction, old_features(composed)).describes(disk, 0.000_001)
  }

  candidates = candidate_features(composed.modern)
  usable = composed.directions
    .map(direction => read_words(direction, candidates))
    .filter(reading => reading.named.all(shapes => not shapes.is_empty()))
  expect usable.all(reading => reading.describes(disk, 0.000_001))

  var fitting = List<Spot>()
  for y in 0..480 {
    for x in 0..640 {
      spot = (F64(x), F64(y))
      if usable.all(reading => reading.describes(spot, 0.5)) { fitting.push(spot) }
    }
  }

  expect fitting.has(disk) and fitting.all(spot => apart(spot, disk) <= 10.0)
}

test "the printed directions were true, and lead only to the disk" {
  set_time_limit(120s)
  expect_true_and_fair(compose(u64(each(0..20)), each(1..=5)))
}

// These once put the disk by a gap in the hedges, more than 10 paces from what was left of them.
test "the directions still fit where a hedge has been grubbed up" {
  expect_true_and_fair(compose(each(181, 206, 256), 1))
}

test "any seed gives a survey that's true and fair" (seed: u64, number: DiskNumber) {
  set_time_limit(120s)
  expect_true_and_fair(compose(seed, number))
}

// This one does call the game's check, to compare the two along the edges of each direction.
test "the game and the printed words agree on which spots fit, with and without slack" {
  composed = compose(u64(each(0..6)), each(1..=5))
  for direction in survey.surviving(composed.directions) {
    reading = read_words(direction, candidate_features(composed.modern))
    candidates = composed.modern.candidates()
    for y in composed.disk.y - 15..=composed.disk.y + 15 {
      for x in composed.disk.x - 15..=composed.disk.x + 15 {
        for slack in u8(0)..=1 {
          // A spot that's on the very edge may go either way in floats.
          if direction.fits(Point { x, y }, candidates, slack) {
            expect reading.describes((F64(x), F64(y)), F64(slack) + 0.000_001)
          } else {
            expect not reading.describes((F64(x), F64(y)), F64(slack) - 0.000_001)
          }
        }
      }
    }
  }
}

test "the first disk is paced from the schoolhouse, beside the railway" {
  expect compose(u64(each(0..5)), 1).directions is [:paced(:schoolhouse, _, _), :beside(:railway)]
}

test "a seed repeats its surveys, and each disk has a valley of its own" {
  expect compose(3, 2) == compose(3, 2)
  expect compose(3, 2).old_map != compose(3, 1).old_map
  expect compose(3, 2).old_map != compose(4, 2).old_map
}
