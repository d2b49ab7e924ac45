// Plays the game by its keys. A Session runs the view with no terminal.
import extra/term_ui as ui
import extra/tui { Frame, Run, Style }
import ./app { App }
import ./surveyor
import ./view

pub data Player { game: App, session: ui.Session }

pub fn Player.new(seed: u64, size: (Int, Int) = (80, 24)) -> Player { Player.of(App(seed), size) }

pub fn Player.of(take game: App, size: (Int, Int) = (80, 24)) -> Player {
  var player = Player { game, session: ui.Session.new(size) }
  _ = player.press("")
  player
}

// Returns the screen after these keys are typed.
pub fn Player.look(edit self, typed: Str) -> Frame {
  @session.send_keys(typed)
  @session.render((edit provider) => with ui.View = edit provider { view.show(edit @game) })
}

pub fn Player.press(edit self, typed: Str) -> Text { @look(typed).text() }

// Lets the timers run for two seconds.
pub fn Player.wait(edit self) -> Text {
  for _ in 0..50 {
    @session.advance(40ms)
    _ = @press("")
  }

  @press("")
}

// Walks to the disk at the closest zoom, with the test's knowledge of where it is, and probes.
pub fn Player.dig_up(edit self) -> Text {
  disk = surveyor.compose(@game.seed, @game.number).disk
  (east, south) = (disk.x - @game.desk.cursor.x, (disk.y - @game.desk.cursor.y) / 2)
  across = if east > 0 { "L".repeat(east / 10) } else { "H".repeat(-east / 10) }
  down = if south > 0 { "j".repeat(south) } else { "k".repeat(-south) }
  @press("++++{across}{down}p")
}

pub data Glyph { letter: Char, style: Style }

fn glyphs_of(runs: [Run]) -> List<Glyph> {
  runs.flat_map(run => run.text.char_list().map(letter => Glyph { letter, style: run.style }))
}

pub fn text_of(row: [Glyph]) -> Text { row.map(cell => "{cell.letter}").join("") }

// The rows of the notebook, without its margin.
pub fn Player.notebook_cells(edit self) -> List<List<Glyph>> {
  rows = @look("").runs().map(runs => glyphs_of(runs))
  lens = @game.desk.camera
  rows[1..1 + lens.rows].map(row => copy row[min(lens.columns + 1, row.size)..])
}

// The cells of the screen that show the map, row by row.
pub fn Player.map_cells(edit self) -> List<List<Glyph>> {
  rows = @look("").runs()
  lens = @game.desk.camera
  rows[1..1 + lens.rows].map(runs => {
    var cells = glyphs_of(runs)
    cells.truncate(lens.columns)
    cells.grow_to(lens.columns, Glyph { letter: ' ', style: Style {} })
    cells
  })
}

// The notebook's words, with its line breaks taken out.
pub fn notebook_in(screen: Str) -> Text {
  panel = screen.lines().map(line => line.char_list().filter_map(letter => "{letter}"))
  panel
    .map(cells => cells[min(46, cells.size)..].join(""))
    .join(" ")
    .replace("\u{a0}", " ")
    .words()
    .list()
    .join(" ")
}

// Season 0's first disk is 97 paces east of the westernmost barn.
pub const first_find = "\tm97,90\rp"

// Every key but q, and a few runs of keys that reach the extremes.
const key_runs = [
  "h",
  "j",
  "k",
  "l",
  "HHHHHHHH",
  "JJJJJJJJ",
  "KKKKKKKK",
  "LLLLLLLL",
  "+",
  "++++",
  "-",
  "\t",
  "\x1b[Z",
  "m",
  "c",
  "0",
  "7",
  "999",
  ",",
  "\x7f",
  "\r",
  "\x1b",
  "r",
  "u",
  "x",
  "p",
  "lplplp",
  "o",
  "n",
  "?",
  first_find,
]

pub type Action = press(u8) | resize(u8, u8)

pub fn Player.act(edit self, action: Action) -> Frame {
  if action is :resize(columns, rows) { @session.resize((columns % 128, rows % 48)) }
  @look(if action is :press(run) { key_runs[Int(run) % key_runs.size] } else { "" })
}
