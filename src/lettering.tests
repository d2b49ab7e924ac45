import extra/tui { Frame }
import ./ground { sheet_center }
import ./picture { Pen, blank, inked }

fn Picture.text(self) -> Text {
  var frame = Frame.new((@camera.columns, @camera.rows))
  @paint(edit frame)
  frame.text()
}

test "a label steps aside for a symbol" {
  var drawing = blank(0)
  neighbor = Point { x: sheet_center.x + 12, y: sheet_center.y }
  drawing.stamp(sheet_center, 'a', :red)
  drawing.stamp(neighbor, 'b', :red)
  var names = Lettering(drawing, [], :red)
  names.add(Name { place: sheet_center, text: "barn" }, :red)
  expect names.drawing.text().contains("barn a  b")
}

test "a name that mustn't be left out covers a line only if it has no clear room" {
  var drawing = blank(0)

  // These lines fill the symbol's row and the one below it, and then the one above too.
  rows = [240, 248, 232].first_items(each(2, 3))
  for y in rows {
    drawing.draw_path([Point { x: 0, y }, Point { x: 639, y }], Pen { color: :red })
  }

  drawing.stamp(sheet_center, 'a', :red)
  dots = inked(drawing)
  names = Lettering(drawing, [Name { place: sheet_center, text: "well" }], :red)
  expect names.drawing.text().contains("well") and names.drawing.text().contains("a")
  expect (inked(names.drawing) == dots) == (rows.size == 2)
}

test "a landmark's name covers a line if its only clear room is beside a look-alike" {
  var drawing = blank(0)
  for y in [232, 248] {
    drawing.draw_path([Point { x: 0, y }, Point { x: 639, y }], Pen { color: :red })
  }

  // The name just fits between its own symbol and the one on either side.
  neighbor = each('■', '▲')
  drawing.stamp(sheet_center, '■', :red)
  for x in [296, 344] { drawing.stamp(Point { x, y: 240 }, neighbor, :red) }
  dots = inked(drawing)
  var names = Lettering(drawing, [], :red)
  names.add(Name { place: sheet_center, text: "inn", subject: :landmark('■') }, :red)
  expect names.drawing.text().contains("inn")
  expect names.drawing.text().contains("■ inn {neighbor}") == (neighbor == '▲')
  expect (inked(names.drawing) == dots) == (neighbor == '▲')
}

test "a faint line gives way to a name" {
  var names = Lettering(blank(0), [], :red)
  names.add(Name { place: sheet_center, text: "well" }, :red)
  names.drawing.draw_path([sheet_center, Point { x: 400, y: 240 }], Pen {
    color: :blue,
    is_faint: true,
  })

  expect names.drawing.text().contains(" well ") and not inked(names.drawing).is_empty()
}
