fn sized(columns: Size, rows: Size) -> Camera {
  var camera = Camera.new()
  camera.resize(columns, rows)
  camera
}

test "it starts with the whole sheet in view" {
  (columns, rows) = each((47, 20), (87, 32), (200, 20), (700, 300))
  camera = sized(columns, rows)
  expect camera.shows(Point { x: 0, y: 0 })
  expect camera.shows(Point { x: sheet_width - 1, y: sheet_height - 1 })
}

test "zooming in stops at a pace to the column, and zooming out retraces its steps" {
  var camera = sized(47, 20), scales = List<Int>()
  for step in 0..10 {
    if step < 5 { camera.zoom_in(sheet_center) } else { camera.zoom_out(sheet_center) }
    scales.push(camera.scale())
  }

  expect scales == [7, 4, 2, 1, 1, 2, 4, 7, 14, 14]
}

test "zooming out still works at once after the window has grown" {
  var camera = sized(47, 20)
  for _ in 0..4 { camera.zoom_in(sheet_center) }
  camera.resize(160, 60)
  camera.zoom_out(sheet_center)
  expect camera.scale() == 2
}

test "the cursor that it follows is always in view" (
  columns: u8,
  rows: u8,
  zooms: u8,
  x: u16,
  y: u16,
) {
  var camera = sized(Int(columns) + 1, Int(rows) + 1)
  for _ in 0..zooms % 5 { camera.zoom_in(sheet_center) }
  cursor = Point { x: Int(x) % sheet_width, y: Int(y) % sheet_height }
  camera.follow(cursor)
  expect camera.shows(cursor)
}
