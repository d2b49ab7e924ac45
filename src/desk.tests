import ./example { modern, school }

fn zoomed(times: Size) -> Desk {
  var desk = Desk()
  desk.resize(47, 20)
  for _ in 0..times { desk.zoom_in() }
  desk
}

// Steps a cell at a time, as a player does, until the cursor is in the same cell as `goal`.
fn Desk.walk_to(edit self, goal: Point) {
  for _ in 0..1000 {
    (here, there) = (@camera.cell_of(@cursor), @camera.cell_of(goal))
    if here == there { return }
    @step(i8((there.0 - here.0).sign()), i8((there.1 - here.1).sign()), modern().traces)
  }

  panic("the cursor never arrived")
}

test "the cursor lands exactly on a trace at every zoom, and can leave it" {
  var desk = zoomed(each(0..5))
  desk.walk_to(school)
  expect desk.cursor == school
  desk.step(1, 0, modern().traces)
  expect desk.cursor == Point { x: school.x + desk.camera.scale(), y: school.y }
}

test "panning moves the map under the cursor, and stops at the sheet's edge" {
  var desk = zoomed(3)
  cell = desk.camera.cell_of(desk.cursor)
  desk.pan(10, 0, [])
  expect desk.cursor.x == 340 and desk.camera.cell_of(desk.cursor) == cell
  for _ in 0..100 { desk.pan(10, -5, []) }
  expect desk.cursor == Point { x: 639, y: 0 } and desk.camera.shows(desk.cursor)
}
