import ./chart { Route, Site }

const village = Chart {
  sites: [
    Site { kind: :schoolhouse, place: Point { x: 100, y: 200 } },
    Site { kind: :chapel, place: Point { x: 300, y: 200 } },
  ],
  routes: [Route { kind: :railway, path: [Point { x: 0, y: 150 }, Point { x: 400, y: 150 }] }],
}

fn holds(direction: Direction, x: i16, y: i16) -> Bool {
  direction.fits(Point { x, y }, village, 0)
}

fn in_full(direction: Direction) -> Text { "{direction.wording()} ({direction.precision()})" }

test "forty paces north of the schoolhouse" {
  north = Direction.paced(:schoolhouse, 40, :north)
  expect in_full(north) == "40 paces north of the schoolhouse (±2 paces, ±3°)"
  expect holds(north, 100, 158) and holds(north, 100, 162) and holds(north, 98, 160)
  expect not holds(north, 100, 157) and not holds(north, 100, 163) and not holds(north, 97, 160)
  expect not holds(north, 100, 240) and not holds(north, 300, 160)
}

test "a long distance is less precise" {
  far = Direction.distant(:chapel, 150)
  expect in_full(far) == "150 paces from the chapel (±3 paces)"
  expect holds(far, 453, 200) and holds(far, 300, 53)
  expect not holds(far, 454, 200) and not holds(far, 300, 54)
}

expect Direction.distant(:chapel, 119).precision() == "±2 paces"
expect Direction.distant(:chapel, 120).precision() == "±3 paces"

test "a sighting is taken from the disk toward the landmark" {
  east = Direction.sighted(:chapel, 90)
  expect in_full(east) == "where the chapel bears 90° (±1°)"
  expect holds(east, 200, 201) and not holds(east, 200, 202) and not holds(east, 400, 200)
}

test "between doesn't reach past either landmark" {
  line = Direction.between(:schoolhouse, :chapel)
  expect in_full(line) == "in line between the schoolhouse and the chapel (±2 paces)"
  expect holds(line, 150, 202) and not holds(line, 150, 203) and not holds(line, 310, 200)
}

test "beside the railway" {
  expect in_full(:beside(:railway)) == "beside the railway (within 10 paces)"
  expect holds(:beside(:railway), 100, 160) and not holds(:beside(:railway), 100, 161)
  expect not holds(:beside(:brook), 100, 150)
}

test "slack allows one more pace" {
  expect Direction.beside(:railway).fits(Point { x: 100, y: 161 }, village, 1)
  expect not Direction.beside(:railway).fits(Point { x: 100, y: 162 }, village, 1)
}
