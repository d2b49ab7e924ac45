// These tests read the names off the map, to see which symbol each seems to belong to.
import ./ground { Point }
import ./player { Glyph, Player, text_of }

// The cells that a name takes, from `first` to `last`.
type Span { row: Int, first: Int, last: Int }

fn spans_of(cells: [List<Glyph>], name: Str) -> List<Span> {
  var spans = List<Span>()
  for row, line in cells {
    if not text_of(line).contains(name) { continue }
    for first in 0..=line.size - name.size {
      last = first + name.size - 1
      if text_of(line[first..=last]) == name { spans.push(Span { row, first, last }) }
    }
  }

  spans
}

// No more than a space or a row from the cell.
fn Span.is_near(self, cell: (Int, Int)) -> Bool {
  (@row - cell.1).abs() <= 1 and @first - 2 <= cell.0 <= @last + 2
}

fn Span.is_beside(self, cell: (Int, Int)) -> Bool { @row == cell.1 and @is_near(cell) }

// The name is on the map once, by this barn and beside no other, and `barn` isn't beside this one.
fn Player.expect_barn_named(edit self, barn: Point, name: Str) {
  (cells, lens) = (@map_cells(), @game.desk.camera)
  [span] = spans_of(cells, name) else panic("{name} isn't on the map just once")
  expect span.is_near(lens.cell_of(barn))
  for other in @game.search.modern().guesses().places_of(:schoolhouse) {
    expect other == barn or not span.is_beside(lens.cell_of(other))
  }

  expect not spans_of(cells, "barn").any(plain => plain.is_beside(lens.cell_of(barn)))
}

test "a lost search names the barn that was the schoolhouse, and no other" {
  seed: u64 = each(216, 392, 544, 687)
  var player = Player(seed)
  expect player.press("hhphhphhp").contains("That was your last probe")
  school = player.game.search.known_sites()[0]
  player.expect_barn_named(school.place, "schoolhouse")
}

test "a chosen barn's name isn't beside one that's struck" {
  var player = Player(335)
  _ = player.press("\ty")
  player.expect_barn_named(player.game.desk.cursor, "schoolhouse?")
}
