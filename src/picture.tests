import ./ground { sheet_center }

fn blank(zooms: Size) -> Picture {
  var camera = Camera.new()
  camera.resize(160, 60)
  for _ in 0..zooms { camera.zoom_in(sheet_center) }
  Picture(camera, _ => :black)
}

// Returns where on the ground the middle of each dot is, measured from the sheet's center.
fn Picture.inked(self) -> List<(F64, F64)> {
  var places = List<(F64, F64)>()
  for index, cell in @cells {
    for down in 0..4 {
      for across in 0..2 {
        if (cell.dots & dot_bits[down][across]) == 0 { continue }
        x = @left + (F64(index % @camera.columns * 2 + across) + 0.5) * @paces_per_dot
        y = @top + (F64(index / @camera.columns * 4 + down) + 0.5) * @paces_per_dot
        places.push((x - 320.5, y - 240.5))
      }
    }
  }

  places
}

test "a circle covers the same ground at every zoom" {
  var picture = blank(each(0..3))
  picture.draw_circle(sheet_center, 50, Pen { color: :red })
  dots = picture.inked()
  expect dots.all(((x, y)) => (x.hypot(y) - 50.0).abs() < picture.paces_per_dot)
  expect dots.any(((x, _)) => x < -48.0) and dots.any(((_, y)) => y > 48.0)
}

test "a line covers the same ground at every zoom" {
  var picture = blank(each(0..3))
  picture.draw_path([sheet_center, Point { x: 360, y: 200 }], Pen { color: :red })
  dots = picture.inked()
  expect dots.all(((x, y)) => (x + y).abs() <= picture.paces_per_dot and -2.0 < x < 42.0)
  expect dots.any(((x, _)) => x < 2.0) and dots.any(((x, _)) => x > 38.0)
}

test "what's outside the window or off the sheet is left out" {
  var picture = blank(each(0..3))
  picture.draw_circle(sheet_center, 999, Pen { color: :red })
  picture.draw_path([Point { x: -50, y: -9 }, Point { x: 900, y: -9 }], Pen { color: :red })
  picture.stamp(Point { x: -900, y: 0 }, 'x', :red)
  expect picture.cells.all(cell => cell.shown() == ' ')
}

fn Picture.text(self) -> Text {
  var frame = Frame.new((@camera.columns, @camera.rows))
  @paint(edit frame)
  frame.text()
}

test "a label steps aside for a symbol" {
  var picture = blank(0)
  neighbor = Point { x: sheet_center.x + 12, y: sheet_center.y }
  picture.stamp(sheet_center, 'a', :red)
  picture.stamp(neighbor, 'b', :red)
  picture.label(Name { place: sheet_center, text: "barn" }, :red)
  expect picture.text().contains("barn a  b")
}

test "a name that mustn't be left out covers a line only if it has no clear room" {
  var picture = blank(0)

  // These lines fill the symbol's row and the one below it, and then the one above too.
  rows = [240, 248, 232].first_items(each(2, 3))
  for y in rows {
    picture.draw_path([Point { x: 0, y }, Point { x: 639, y }], Pen { color: :red })
  }

  picture.stamp(sheet_center, 'a', :red)
  dots = picture.inked()
  picture.label_over_lines([Name { place: sheet_center, text: "well" }], :red)
  expect picture.text().contains("well") and picture.text().contains("a")
  expect (picture.inked() == dots) == (rows.size == 2)
}

test "a landmark's name covers a line if its only clear room is beside a look-alike" {
  var picture = blank(0)
  for y in [232, 248] {
    picture.draw_path([Point { x: 0, y }, Point { x: 639, y }], Pen { color: :red })
  }

  // The name just fits between its own symbol and the one on either side.
  neighbor = each('■', '▲')
  picture.stamp(sheet_center, '■', :red)
  for x in [296, 344] { picture.stamp(Point { x, y: 240 }, neighbor, :red) }
  dots = picture.inked()
  picture.label(Name { place: sheet_center, text: "inn", subject: :landmark('■') }, :red)
  expect picture.text().contains("inn")
  expect picture.text().contains("■ inn {neighbor}") == (neighbor == '▲')
  expect (picture.inked() == dots) == (neighbor == '▲')
}

test "measurements that cross keep all of their dots" {
  var picture = blank(0)
  picture.draw_circle(sheet_center, 50, Pen { color: :red, mixes: true })
  circle = picture.inked()
  picture.draw_path([sheet_center, Point { x: 400, y: 200 }], Pen { color: :blue, mixes: true })
  expect circle.all(dot => picture.inked().has(dot))
}

test "a faint line gives way to a name" {
  var picture = blank(0)
  picture.label(Name { place: sheet_center, text: "well" }, :red)
  picture.draw_path([sheet_center, Point { x: 400, y: 240 }], Pen { color: :blue, is_faint: true })
  expect picture.text().contains(" well ") and not picture.inked().is_empty()
}
