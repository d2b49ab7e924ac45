import ./example { modern, other_barn, school }

const marks: List<Point> = modern().traces.map(trace => trace.place)

fn zoomed(times: Size) -> Desk {
  var desk = Desk()
  desk.resize(47, 20)
  for _ in 0..times { desk.zoom_in() }
  desk
}

// Steps a cell at a time, as a player does, until the cursor is in the same cell as `goal`.
fn Desk.walk_to(edit self, goal: Point) {
  for _ in 0..1000 {
    (here, there) = (@camera.cell_of(@cursor), @camera.cell_of(goal))
    if here == there { return }
    @step(i8((there.0 - here.0).sign()), i8((there.1 - here.1).sign()), marks)
  }

  panic("the cursor never arrived")
}

test "the cursor lands exactly on a trace at every zoom, and can leave it" {
  var desk = zoomed(each(0..5))
  desk.walk_to(school)
  expect desk.cursor == school
  desk.step(1, 0, marks)
  expect desk.cursor == Point { x: school.x + desk.camera.scale(), y: school.y }
}

test "panning moves the map under the cursor, and stops at the sheet's edge" {
  var desk = zoomed(3)
  cell = desk.camera.cell_of(desk.cursor)
  desk.pan(10, 0, [])
  expect desk.cursor.x == 340 and desk.camera.cell_of(desk.cursor) == cell
  for _ in 0..100 { desk.pan(10, -5, []) }
  expect desk.cursor == Point { x: 639, y: 0 } and desk.camera.shows(desk.cursor)
}

test "the distance between two traces is the same at any two zooms" {
  var desk = zoomed(each(0..5))
  desk.walk_to(school)
  desk.use_tool(:line)
  for _ in 0..each(0..3) { desk.zoom_out() }
  desk.walk_to(other_barn)
  desk.use_tool(:line)
  expect desk.laid.map(measure => (measure.paces(), measure.bearing())) == [(209, 107)]
}

test "a measurement can be repeated from somewhere else, but isn't laid twice" {
  var desk = zoomed(0)
  desk.use_tool(:circle)
  desk.edit_draft((edit draft) => draft.type_digit(9))
  desk.lay_draft()
  desk.go_to(school)
  desk.repeat_last()
  desk.repeat_last()
  expect desk.laid.map(measure => (measure.from, measure.paces()))
    == [(sheet_center, 9), (school, 9)]
  desk.take_up(desk.laid[1])
  expect desk.laid.size == 1
}

test "a line that ends off the sheet leaves the cursor where it was" {
  var desk = zoomed(0)
  desk.use_tool(:line)
  for _ in 0..3 { desk.edit_draft((edit draft) => draft.type_digit(9)) }
  desk.lay_draft()
  expect desk.laid.size == 1 and desk.cursor == sheet_center
}
