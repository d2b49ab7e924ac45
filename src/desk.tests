import ./example { school }

fn zoomed(times: Size) -> Desk {
  var desk = Desk()
  desk.resize(47, 20)
  for _ in 0..times { desk.zoom_in() }
  desk
}

test "panning moves the map under the cursor, and stops at the sheet's edge" {
  var desk = zoomed(3)
  cell = desk.camera.cell_of(desk.cursor)
  desk.pan(10, 0, [])
  expect desk.cursor.x == 340 and desk.camera.cell_of(desk.cursor) == cell
  for _ in 0..100 { desk.pan(10, -5, []) }
  expect desk.cursor == Point { x: 639, y: 0 } and desk.camera.shows(desk.cursor)
}

test "a measurement can be repeated from somewhere else, but isn't laid twice" {
  var desk = zoomed(0)
  desk.use_tool(:circle)
  desk.edit_draft((edit draft) => draft.type_digit(9))
  desk.lay_draft()
  desk.go_to(school)
  desk.repeat_last()
  desk.repeat_last()
  expect desk.laid.map(measure => (measure.from, measure.paces()))
    == [(sheet_center, 9), (school, 9)]
  desk.take_up(desk.laid[1])
  expect desk.laid.size == 1
}

test "a line that ends off the sheet leaves the cursor where it was" {
  var desk = zoomed(0)
  desk.use_tool(:line)
  for _ in 0..3 { desk.edit_draft((edit draft) => draft.type_digit(9)) }
  desk.lay_draft()
  expect desk.laid.size == 1 and desk.cursor == sheet_center
}
