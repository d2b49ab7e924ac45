// These tests read the names off the map, to see which symbol each seems to belong to.
import ./camera { Camera }
import ./chart { Site, SiteKind }
import ./ground { Point }
import ./modern_art
import ./player { Glyph, Player, give_up, text_of }
import ./traces { remains_of }

// The cells that a name takes, from `first` to `last`.
type Span { row: Int, first: Int, last: Int }

fn spans_of(cells: [List<Glyph>], name: Str) -> List<Span> {
  var spans = List<Span>()
  for row, line in cells {
    if not text_of(line).contains(name) { continue }
    for first in 0..=line.size - name.size {
      last = first + name.size - 1
      if text_of(line[first..=last]) == name { spans.push(Span { row, first, last }) }
    }
  }

  spans
}

// No more than a space or a row from the cell.
fn Span.is_near(self, cell: (Int, Int)) -> Bool {
  (@row - cell.1).abs() <= 1 and @first - 2 <= cell.0 <= @last + 2
}

fn Span.is_beside(self, cell: (Int, Int)) -> Bool { @row == cell.1 and @is_near(cell) }

// The name is on the map once, by this barn and beside no other, and `barn` isn't beside this one.
fn Player.expect_barn_named(edit self, barn: Point, name: Str) {
  (cells, lens) = (@map_cells(), @game.desk.camera)
  [span] = spans_of(cells, name) else panic("{name} isn't on the map just once")
  expect span.is_near(lens.cell_of(barn))
  for other in @game.search.modern().guesses().places_of(:schoolhouse) {
    expect other == barn or not span.is_beside(lens.cell_of(other))
  }

  expect not spans_of(cells, "barn").any(plain => plain.is_beside(lens.cell_of(barn)))
}

test "a lost search names the barn that was the schoolhouse, and no other" {
  seed: u64 = each(216, 392, 544, 687)
  var player = Player(seed)
  expect player.press("hhphhphhp").contains("That was your last probe")
  school = player.game.search.known_sites()[0]
  player.expect_barn_named(school.place, "schoolhouse")
}

test "a chosen barn's name isn't beside one that's struck" {
  var player = Player(335)
  _ = player.press("\ty")
  player.expect_barn_named(player.game.desk.cursor, "schoolhouse?")
}

test "on the old map, the schoolhouse's name isn't beside the inn or the smithy" {
  (seed, earlier) = each((u64(596), 1), (u64(226), 2))
  var player = Player(seed)
  _ = player.press(give_up.repeat(earlier))
  expect player.dig_up().contains("Brass!")
  player.expect_no_mix_up()

  // Season 226 has no other place for it.
  expect player.count_on_map("schoolhouse") == if seed == 226 { 0 } else { 1 }
}

// A landmark's name that a map may show, the symbol that it names, and that symbol's plain name.
pub data Naming { place: Point, text: Text, symbol: Char, plain: Text? }

pub fn old_names(sites: [Site]) -> List<Naming> {
  sites.map(site => {
    symbol = "■†☼■■X▲○♣¶¶".char_list()[Int(site.kind)]
    Naming { place: site.place, text: site.kind.title, symbol, plain: none }
  })
}

pub fn modern_names(sites: [Site], suffix: Str) -> List<Naming> {
  sites.filter_map(site => {
    remains = try remains_of(site.kind)
    (text, symbol) = ("{site.kind.title}{suffix}", modern_art.symbol_of(remains))
    Naming { place: site.place, text, symbol, plain: remains.title }
  })
}

// A map as the player sees it.
pub data Reading { cells: List<List<Glyph>>, lens: Camera }

// Whether the span is by the name's own symbol, and beside nothing else that looks like it.
fn Reading.is_fit_for(self, span: Span, name: Naming) -> Bool {
  own = @lens.cell_of(name.place)
  @lens.shows(name.place) and span.is_near(own) and every column, cell in @cells[span.row] {
    cell.letter != name.symbol
      or (column, span.row) == own
      or not span.is_beside((column, span.row))
  }
}

// Each landmark's name that's written fits a symbol of its own, which has no plain name beside it.
pub fn Reading.expect_no_mix_up(self, names: [Naming]) {
  for text in Set.of(names.map(name => name.text)) {
    spans = spans_of(@cells, text)
    var named = Set<Point>()
    for span in spans {
      owners = names.filter(name => name.text == text and @is_fit_for(span, name))
      expect not owners.is_empty()
      named.extend(owners.map(owner => owner.place))
      if owners is [owner] and owner.plain is some(plain) {
        expect not spans_of(@cells, plain).any(other => other.is_beside(@lens.cell_of(owner.place)))
      }
    }

    expect named.size >= spans.size
  }
}

// Each of these names is written, unless every place for it has a symbol or another of them.
pub fn Reading.expect_none_left_out(self, names: [Naming]) {
  taken = names.flat_map(name => spans_of(@cells, name.text))
  for name in names {
    if spans_of(@cells, name.text).any(span => @is_fit_for(span, name)) { continue }
    for row, line in @cells {
      for first in 0..=line.size - name.text.size {
        span = Span { row, first, last: first + name.text.size - 1 }
        if not @is_fit_for(span, name) { continue }
        expect line[first..=span.last].any(
          cell => cell.style.bold or cell.style.background is :usual
        )
          or taken.any(
            other => other.row == row and other.first <= span.last + 1 and first <= other.last + 1
          )
      }
    }
  }
}

fn Player.expect_no_mix_up(edit self) {
  @finish_peeling()
  names = if @game.search.status is :searching {
    modern_names(Set.of(@game.suspects() + @game.favorites()).keys(), "?")
  } else if @game.peeled > 0 {
    old_names(@game.search.known_sites())
  } else {
    modern_names(@game.search.known_sites(), "")
  }

  Reading { cells: @map_cells(), lens: @game.desk.camera }.expect_no_mix_up(names)
}

test "no name is beside the wrong look-alike in any season, on either map, in any window" (
  seed: u64,
  wins: [Bool; 3],
  columns: u8,
  rows: u8,
) {
  set_time_limit(120s)
  var player = Player(seed, (70 + columns % 40, 18 + rows % 16))
  for is_won in wins {
    for key in "\t\ty\ts+-".chars {
      _ = player.press("{key}")
      player.expect_no_mix_up()
    }

    if is_won { _ = player.dig_up() }
    while player.game.search.status is :searching { _ = player.press("++++jplp") }
    for keys in ["", "+", "o", "-"] {
      _ = player.press(keys)
      player.expect_no_mix_up()
    }

    _ = player.press("n")
  }
}
