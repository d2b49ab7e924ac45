// Plays the game by its keys. A Session runs the view with no terminal.
import extra/term_ui as ui
import extra/tui { Color, Frame, Run, Style }
import ./app { App }
import ./chart { SiteKind }
import ./ground { Point, sheet_center }
import ./modern_art
import ./picture { Picture }
import ./surveyor
import ./traces { LineKind, Remains, Trace }
import ./view

// Season 0's first disk is 97 paces east of the westernmost barn.
pub const first_find = "\tm97,90\rp"

// Loses a search by three probes, two cells apart, going west. Where those could find the disk or
// run into the sheet's edge, as in a random season, use `lose_search`.
pub const three_misses = "hhphhphhp"

// Loses a search, and moves on to the next disk.
pub const give_up = "{three_misses}n"

pub data Player { game: App, session: ui.Session }

pub fn Player.new(seed: u64, size: (Int, Int) = (80, 24)) -> Player { Player.of(App(seed), size) }

pub fn Player.of(take game: App, size: (Int, Int) = (80, 24)) -> Player {
  var player = Player { game, session: ui.Session.new(size) }
  _ = player.press("")
  player
}

// Returns the screen after these keys are typed.
pub fn Player.look(edit self, typed: Str) -> Frame {
  @session.send_keys(typed)
  @session.render((edit provider) => with ui.View = edit provider { view.show(edit @game) })
}

pub fn Player.press(edit self, typed: Str) -> Text { @look(typed).text() }

// Lets the timers run for two seconds.
pub fn Player.wait(edit self) -> Text {
  for _ in 0..50 {
    @session.advance(40ms)
    _ = @press("")
  }

  @press("")
}

// Walks to the disk at the closest zoom, with the test's knowledge of where it is, and probes.
pub fn Player.dig_up(edit self) -> Text {
  disk = surveyor.compose(@game.seed, @game.number).disk
  (east, south) = (disk.x - @game.desk.cursor.x, (disk.y - @game.desk.cursor.y) / 2)
  across = if east > 0 { "L".repeat(east / 10) } else { "H".repeat(-east / 10) }
  down = if south > 0 { "j".repeat(south) } else { "k".repeat(-south) }
  @press("++++{across}{down}p")
}

// Loses any search. It probes as `three_misses` does, but heads away from the nearer edge, and
// passes over any spot that would find the disk.
pub fn Player.lose_search(edit self) {
  stride = if @game.desk.cursor.x < sheet_center.x { "ll" } else { "hh" }
  for _ in 0..100 {
    if @game.search.status is not :searching { return }

    _ = @press(stride)
    var trial = copy @game
    trial.perform(:probe)
    if trial.search.status is not :found { _ = @press("p") }
  }

  panic("the search never ended")
}

pub fn Player.end_search(edit self, is_won: Bool) {
  if is_won { _ = @dig_up() } else { @lose_search() }
  expect @game.search.status == if is_won { :found } else { :lost }
}

// Does what `give_up` does, in any season.
pub fn Player.skip_disk(edit self) {
  @lose_search()
  _ = @press("n")
}

// Steps a cell at a time, until the cursor is in the same cell as `goal`.
pub fn Player.walk_to(edit self, goal: Point) {
  for _ in 0..1000 {
    lens = @game.desk.camera
    (here, there) = (lens.cell_of(@game.desk.cursor), lens.cell_of(goal))
    if here == there { return }
    @game.perform(:step(i8((there.0 - here.0).sign()), i8((there.1 - here.1).sign())))
  }

  panic("the cursor never arrived")
}

// The traces of one kind, in Tab's order.
pub fn Player.traces_of(self, remains: Remains) -> List<Trace> {
  @game.search.modern().traces.filter(trace => trace.remains == remains)
}

// Where the traces that could be this landmark are, in Tab's order.
pub fn Player.candidates_for(self, kind: SiteKind) -> List<Point> {
  @game.search.modern().candidates().places_of(kind)
}

// In season 0 these are the one with the coat pegs, the steel one and the one for hay.
pub fn Player.barns(self) -> List<Point> { @traces_of(:barn).map(barn => barn.place) }

pub data Glyph { letter: Char, style: Style }

pub fn Glyph.is_line(self) -> Bool { @letter is '⠁'..='⣿' }

pub fn glyphs_of(runs: [Run]) -> List<Glyph> {
  runs.flat_map(run => run.text.char_list().map(letter => Glyph { letter, style: run.style }))
}

pub fn text_of(row: [Glyph]) -> Text { row.map(cell => "{cell.letter}").join("") }

// The row that says what's at the cursor, in a window of 24 rows, straight `after` these keys.
pub fn Player.under_cursor(edit self, after: Str = "") -> Text {
  "{@press(after).lines()[21].trim_end()}"
}

// The row below that, with the ruler's reading or the latest news.
pub fn Player.ruler(edit self, after: Str = "") -> Text { "{@press(after).lines()[22].trim_end()}" }

// The panel beside the map, row by row and without its margin.
pub type Notebook { rows: List<List<Glyph>> }

pub fn Player.notebook(edit self) -> Notebook {
  rows = @look("").runs().map(runs => glyphs_of(runs))
  lens = @game.desk.camera
  Notebook { rows: rows[1..1 + lens.rows].map(row => copy row[min(lens.columns + 1, row.size)..]) }
}

// All that it says, with the line breaks taken out.
pub fn Notebook.words(self) -> Text {
  @rows.map(row => text_of(row)).join(" ").replace("\u{a0}", " ").words().list().join(" ")
}

fn Notebook.guide_rows(self) -> List<List<Glyph>> {
  heading = @rows.find_where(row => text_of(row).trim() == "What to look for today")
    else panic("there's no field guide")
  @rows[heading + 1..].filter(row => not text_of(row).is_blank())
}

// The lines of the field guide.
pub fn Notebook.guide(self) -> List<Text> { @guide_rows().map(row => "{text_of(row).trim()}") }

// What the field guide shows after a landmark's title, with its colors.
pub fn Notebook.entry_for(self, title: Str) -> List<Glyph> {
  rows = @guide_rows()
  entry = rows.first_where(row => text_of(row).starts_with("{title} "))
    else panic("the field guide leaves out the {title}")
  copy entry[12..]
}

pub fn Player.count_on_map(edit self, text: Str) -> Int {
  @map_cells().sum(row => text_of(row).count(text))
}

// The cells of the screen that show the map, row by row.
pub fn Player.map_cells(edit self) -> List<List<Glyph>> {
  rows = @look("").runs()
  lens = @game.desk.camera
  rows[1..1 + lens.rows].map(runs => {
    var cells = glyphs_of(runs)
    cells.truncate(lens.columns)
    cells.grow_to(lens.columns, Glyph { letter: ' ', style: Style {} })
    cells
  })
}

pub fn Player.symbol_at(edit self, place: Point) -> Char {
  (column, row) = @game.desk.camera.cell_of(place)
  @map_cells()[row][column].letter
}

// Each place that has a symbol, with the symbols that it could be.
pub fn Player.symbols(self) -> List<(Point, Text)> {
  hidden = surveyor.compose(@game.seed, @game.number)
  var placed: List<(Point, Text)> = @game.search.probes.map(hole => {
    is_near_miss = 10 * 10 < hole.squared_distance(hidden.disk) <= 25 * 25
    (hole, if is_near_miss { "*" } else { "×" })
  })

  if @game.search.status is not :searching { placed.push((hidden.disk, "◉")) }
  if @game.peeled > 0 {
    for site in hidden.old_map.sites { placed.push((site.place, "■†☼X▲○♣¶")) }
    for line in @game.desk.laid_since_search() { placed.push((line.to, "•")) }
  } else {
    for trace in hidden.modern.traces { placed.push((trace.place, "■⌂#▲○¤")) }
    for line in @game.desk.showing() {
      if line.tool is :line { placed.push((line.to, "•")) }
    }
  }

  placed.filter(((place, _)) => place.is_on_sheet())
}

// The map's cells in which these strokes would leave a dot, if nothing else were drawn.
pub fn Player.cells_along(edit self, strokes: fn(edit Picture)) -> List<Glyph> {
  lens = @game.desk.camera
  var alone = Picture(lens, _ => :black), frame = Frame.new((lens.columns, lens.rows))
  strokes(edit alone)
  alone.paint(edit frame)

  cells = @map_cells()
  var along = List<Glyph>()
  for row, runs in frame.runs() {
    for column, cell in glyphs_of(runs) {
      if cell.is_line() { along.push(cells[row][column]) }
    }
  }

  along
}

// The cells of the map that have a measurement's dots, or the end of a line.
pub fn Player.measured_cells(edit self) -> List<(Int, Int, Glyph)> {
  routes = LineKind.all.map(kind => modern_art.pen_for(kind).color)
  var found = List<(Int, Int, Glyph)>()
  for row, line in @map_cells() {
    for column, cell in line {
      is_measured = cell.letter == '•' or (cell.is_line() and not routes.has(cell.style.color))
      if is_measured { found.push((column, row, cell)) }
    }
  }

  found
}

// The map has to show just the measurements that these keys lay in a new game, in any colors.
pub fn Player.expect_measures_of(edit self, keys: Str) {
  var plain = Player(@game.seed)
  _ = plain.press(keys)
  expect @game.desk.showing() == plain.game.desk.laid

  // Names could cover different dots, so this takes the dots that are on both screens.
  (cells, wanted) = (@map_cells(), plain.map_cells())
  for (column, row, cell) in @measured_cells() + plain.measured_cells() {
    letters = [cells[row][column].letter, wanted[row][column].letter]
    expect letters[0] == letters[1]
      or (cell.is_line() and letters.any(letter => letter is 'a'..='z' | '?'))
  }
}

// Skips the animation.
pub fn Player.finish_peeling(edit self) {
  while @game.is_peeling() { @game.peel() }
}

// The column and row within a cell of each of a braille pattern's bits.
const braille_dots = [(0, 0), (0, 1), (0, 2), (1, 0), (1, 1), (1, 2), (0, 3), (1, 3)]

// How many paces it is from a place to the nearest dot on the map that has one of these colors.
pub fn Player.paces_to_ink(edit self, place: Point, colors: [Color]) -> F64 {
  cells = @map_cells()
  (left, top) = @game.desk.camera.corner()
  dot_size = F64(@game.desk.camera.scale()) / 2.0
  var nearest = F64.infinity()
  for row, line in cells {
    for column, cell in line {
      pattern = u8.of(Int(cell.letter) - 0x2800) else continue
      if not colors.has(cell.style.color) { continue }
      for bit, (across, down) in braille_dots {
        if ((pattern >> bit) & 1) == 0 { continue }
        east = F64(left - place.x) + (F64(2 * column + across) + 0.5) * dot_size - 0.5
        south = F64(top - place.y) + (F64(4 * row + down) + 0.5) * dot_size - 0.5
        nearest = min(nearest, east.hypot(south))
      }
    }
  }

  nearest
}

// Every key but q, and a few runs of keys that reach the extremes.
const key_runs = [
  "h",
  "j",
  "k",
  "l",
  "HHHHHHHH",
  "JJJJJJJJ",
  "KKKKKKKK",
  "LLLLLLLL",
  "+",
  "++++",
  "-",
  "\t",
  "\x1b[Z",
  "g",
  "s",
  "y",
  "e",
  "\ts",
  "\ty",
  "m",
  "c",
  "0",
  "7",
  "999",
  ",",
  ".",
  "\x7f",
  "\r",
  "\x1b",
  "r",
  "u",
  "x",
  "z",
  "p",
  three_misses,
  "o",
  "n",
  "?",
  first_find,
]

pub type Action = press(u8) | resize(u8, u8)

pub fn Player.act(edit self, action: Action) -> Frame {
  if action is :resize(columns, rows) { @session.resize((columns % 128, rows % 48)) }
  @look(if action is :press(run) { key_runs[Int(run) % key_runs.size] } else { "" })
}
