// These tests read the map off the screen, after every layer has been drawn over the others.
import ./chart { RouteKind, SiteKind }
import ./player { Glyph, Player, first_find }
import ./surveyor
import ./traces { Remains }

fn text_of(row: [Glyph]) -> Text { row.map(cell => "{cell.letter}").join("") }

// The rows of the map that have writing left over, once every whole name is taken out.
fn Player.garbled_rows(edit self) -> List<Text> {
  suffix = if @game.search.status is :searching { "?" } else { "" }
  names = SiteKind.all.map(kind => "{kind.title}{suffix}")
    + RouteKind.all.map(kind => "{kind.title}")
    + Remains.all.map(remains => "{remains.title}")
    + @game.desk.laid.map(measure => "{measure.paces()}")
    + ["the disk"]
  longest_first = names.sorted_by(name => -name.size)
  @map_cells().map(row => text_of(row)).filter(row => {
    var rest = copy row
    for name in longest_first { rest = rest.replace(name, " ") }
    rest.bytes.any(byte => byte is 'a'..='z' | '0'..='9' | '?')
  })
}

fn Player.symbol_at(edit self, place: Point) -> Char {
  (column, row) = @game.desk.camera.cell_of(place)
  @map_cells()[row][column].letter
}

// Skips the animation.
fn Player.finish_peeling(edit self) {
  while @game.is_peeling() { @game.peel() }
}

test "README.md's example ends with the disk named on the old map" {
  var player = Player(0)
  _ = player.press(first_find)
  expect player.wait().contains(" the disk") and player.garbled_rows() == []
}

test "no name is overwritten, and the disk shows, on either map at any zoom" {
  set_time_limit(120s)
  seed = u64(each(0..20))
  var player = Player(seed, if seed % 5 == 1 { (120, 36) } else { (80, 24) })
  for number in 1..=5 {
    _ = player.press("\tc60\r\tm45,200\r")
    expect player.garbled_rows() == []

    _ = if number == 3 { player.press("\tp\tp\tp") } else { player.dig_up() }
    disk = surveyor.compose(player.game.seed, number).disk
    for keys in ["", "+", "+", "o", "-", "-"] {
      _ = player.press(keys)
      player.finish_peeling()
      expect player.garbled_rows() == [] and player.symbol_at(disk) == '◉'
    }

    _ = player.press("n")
  }
}

test "the cursor passes over a name without spoiling it" {
  var player = Player(0)
  _ = player.press(each("", first_find))
  player.finish_peeling()
  for key in "kk{"h".repeat(23)}j{"l".repeat(45)}j{"h".repeat(45)}".chars {
    _ = player.press("{key}")
    expect player.garbled_rows() == []
    expect player.map_cells().sum(row => row.count(cell => cell.style.reverse)) == 1
  }
}
