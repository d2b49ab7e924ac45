// How every test reads the names off a map: which symbol a name belongs to, and whether one that's
// missing had room. It does its own geometry, and calls nothing that lays out names.
import ./camera { Camera }
import ./chart { Site, SiteKind }
import ./ground { Point }
import ./modern_art
import ./player { Glyph, Player, text_of }
import ./traces { remains_of }

// A name that a map may show, the symbol that it names, and that symbol's plain name.
pub data Naming { place: Point, text: Text, symbol: Char, plain: Text? = none }

pub fn disk_name(disk: Point) -> Naming { Naming { place: disk, text: "the disk", symbol: '◉' } }

pub fn old_names(sites: [Site]) -> List<Naming> {
  sites.map(site => {
    symbol = "■†☼■■X▲○♣¶¶".char_list()[Int(site.kind)]
    Naming { place: site.place, text: site.kind.title, symbol }
  })
}

pub fn modern_names(sites: [Site], suffix: Str) -> List<Naming> {
  sites.filter_map(site => {
    remains = try remains_of(site.kind)
    (text, symbol) = ("{site.kind.title}{suffix}", modern_art.symbol_of(remains))
    Naming { place: site.place, text, symbol, plain: remains.title }
  })
}

// What a trace that could be this landmark is called during a search.
pub fn queried_name(kind: SiteKind, place: Point) -> Naming {
  modern_names([Site { kind, place }], "?")[0]
}

// The cells that a name takes, from `first` to `last`.
pub type Span { row: Int, first: Int, last: Int }

// No more than a space or a row from the cell.
pub fn Span.is_near(self, cell: (Int, Int)) -> Bool {
  (@row - cell.1).abs() <= 1 and @first - 2 <= cell.0 <= @last + 2
}

pub fn Span.is_beside(self, cell: (Int, Int)) -> Bool { @row == cell.1 and @is_near(cell) }

// Two names in a row need a space between them.
fn Span.crowds(self, other: Span) -> Bool {
  @row == other.row and other.first <= @last + 1 and @first <= other.last + 1
}

// Whether each name can have one of its spans, with none crowding another.
fn can_all_fit(rooms: [List<Span>]) -> Bool {
  rooms.is_empty() or rooms[0].any(span => {
    can_all_fit(rooms[1..].map(room => room.filter(other => not other.crowds(span))))
  })
}

// A map as the player sees it.
pub data Reading { cells: List<List<Glyph>>, lens: Camera }

pub fn Reading.of(edit player: Player) -> Reading {
  Reading { cells: player.map_cells(), lens: player.game.desk.camera }
}

// Everywhere that this text is written.
pub fn Reading.spans_of(self, text: Str) -> List<Span> {
  var spans = List<Span>()
  for row, line in @cells {
    if not text_of(line).contains(text) { continue }
    for first in 0..=line.size - text.size {
      last = first + text.size - 1
      if text_of(line[first..=last]) == text { spans.push(Span { row, first, last }) }
    }
  }

  spans
}

// The cells beside a span that look like the name's symbol, apart from its own.
fn Reading.look_alikes_beside(self, span: Span, name: Naming) -> List<Glyph> {
  own = @lens.cell_of(name.place)
  var found = List<Glyph>()
  for column, glyph in @cells[span.row] {
    cell = (column, span.row)
    if glyph.letter == name.symbol and cell != own and span.is_beside(cell) { found.push(glyph) }
  }

  found
}

// Whether the name is whole, near its own symbol and beside nothing else that looks like it.
fn Reading.is_fit_for(self, span: Span, name: Naming) -> Bool {
  @lens.shows(name.place)
    and span.is_near(@lens.cell_of(name.place))
    and @look_alikes_beside(span, name).is_empty()
}

pub fn Reading.shows(self, name: Naming) -> Bool {
  @spans_of(name.text).any(span => @is_fit_for(span, name))
}

// Trees and the cursor's brackets aren't symbols, and have to give way to a name.
fn is_symbol(glyph: Glyph) -> Bool { glyph.style.bold and glyph.letter is not ('[' | ']') }

// Every span that a name could take by going over lines: near its symbol, on the sheet, between the
// other symbols and beside no look-alike.
fn Reading.room_for(self, name: Naming) -> List<Span> {
  if not @lens.shows(name.place) { return [] }

  own = @lens.cell_of(name.place)
  var room = List<Span>()
  for row, line in @cells {
    for first in 0..=line.size - name.text.size {
      span = Span { row, first, last: first + name.text.size - 1 }
      if not span.is_near(own) { continue }

      is_barred = line[first..=span.last].any(
        glyph => is_symbol(glyph) or glyph.style.background is :usual
      ) or @look_alikes_beside(span, name).any(is_symbol)
      if not is_barred { room.push(span) }
    }
  }

  room
}

// Each of these names is written, unless it has no room however the written ones are arranged.
pub fn Reading.expect_none_left_out(self, names: [Naming]) {
  written = names.filter(name => @shows(name))
  for missing in names.filter(name => not written.has(name)) {
    expect not can_all_fit([@room_for(missing)] + written.map(name => @room_for(name)))
  }
}

// Each landmark's name that's written fits a symbol of its own, which has no plain name beside it.
pub fn Reading.expect_no_mix_up(self, names: [Naming]) {
  for text in Set.of(names.map(name => name.text)) {
    spans = @spans_of(text)
    var named = Set<Point>()
    for span in spans {
      owners = names.filter(name => name.text == text and @is_fit_for(span, name))
      expect not owners.is_empty()
      named.extend(owners.map(owner => owner.place))
      if owners is [owner] and owner.plain is some(plain) {
        expect not @spans_of(plain).any(other => other.is_beside(@lens.cell_of(owner.place)))
      }
    }

    expect named.size >= spans.size
  }
}

fn Reading.expect_no_symbol_hidden(self, placed: [(Point, Text)]) {
  for (place, _) in placed {
    (column, row) = @lens.cell_of(place)
    if not @lens.shows(place) { continue }
    expect placed.any(((other, letters)) => {
      @lens.cell_of(other) == (column, row) and letters.contains("{@cells[row][column].letter}")
    })
  }
}

// `placed` is what `Player.symbols` returns for the map that's showing.
pub fn Reading.expect_names_and_symbols(self, names: [Naming], placed: [(Point, Text)]) {
  @expect_none_left_out(names)
  @expect_no_symbol_hidden(placed)
}
