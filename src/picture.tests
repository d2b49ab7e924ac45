import ./ground { sheet_center }

pub fn blank(zooms: Size) -> Picture {
  var camera = Camera.new()
  camera.resize(160, 60)
  for _ in 0..zooms { camera.zoom_in(sheet_center) }
  Picture(camera, _ => :black)
}

// Returns where on the ground the middle of each dot is, measured from the sheet's center.
pub fn inked(picture: Picture) -> List<(F64, F64)> {
  var places = List<(F64, F64)>()
  for index, cell in picture.cells {
    for down in 0..4 {
      for across in 0..2 {
        if (cell.dots & dot_bits[down][across]) == 0 { continue }
        x = picture.left
          + (F64(index % picture.camera.columns * 2 + across) + 0.5) * picture.paces_per_dot
        y = picture.top
          + (F64(index / picture.camera.columns * 4 + down) + 0.5) * picture.paces_per_dot
        places.push((x - 320.5, y - 240.5))
      }
    }
  }

  places
}

test "a circle covers the same ground at every zoom" {
  var picture = blank(each(0..3))
  picture.draw_circle(sheet_center, 50, Pen { color: :red })
  dots = inked(picture)
  expect dots.all(((x, y)) => (x.hypot(y) - 50.0).abs() < picture.paces_per_dot)
  expect dots.any(((x, _)) => x < -48.0) and dots.any(((_, y)) => y > 48.0)
}

test "a line covers the same ground at every zoom" {
  var picture = blank(each(0..3))
  picture.draw_path([sheet_center, Point { x: 360, y: 200 }], Pen { color: :red })
  dots = inked(picture)
  expect dots.all(((x, y)) => (x + y).abs() <= picture.paces_per_dot and -2.0 < x < 42.0)
  expect dots.any(((x, _)) => x < 2.0) and dots.any(((x, _)) => x > 38.0)
}

test "what's outside the window or off the sheet is left out" {
  var picture = blank(each(0..3))
  picture.draw_circle(sheet_center, 999, Pen { color: :red })
  picture.draw_path([Point { x: -50, y: -9 }, Point { x: 900, y: -9 }], Pen { color: :red })
  picture.stamp(Point { x: -900, y: 0 }, 'x', :red)
  expect picture.cells.all(cell => cell.shown() == ' ')
}

test "measurements that cross keep all of their dots" {
  var picture = blank(0)
  picture.draw_circle(sheet_center, 50, Pen { color: :red, mixes: true })
  circle = inked(picture)
  picture.draw_path([sheet_center, Point { x: 400, y: 200 }], Pen { color: :blue, mixes: true })
  expect circle.all(dot => inked(picture).has(dot))
}
