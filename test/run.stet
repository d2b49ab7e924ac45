// Plays README.md's example in the built program, PROGRAM, on a small terminal and a huge one. It
// guesses and corrects slips on the way, and lays the largest measurements on the old map and goes
// to where they cross. On the next disk it makes a long run of changes, and takes them all back.
import exec
import net
import settings
import tasks
import extra/tui

// The keys to type, and what the screen should then show.
const steps = [
  ("", "97 paces east of the"),
  ("\t", "coat pegs"),
  ("s", "barn, 2 left"),
  ("ys", "It has to be one of them."),
  ("ezz", "barn, 2 left"),
  ("g", "No measurements cross on the map."),
  ("m97,\x7f,900", "too large: 360° at most"),
  ("\x7f.5\r", "whole numbers only"),
  ("\x08\x08\r", "line: 97 paces at 90°"),
  ("++++p", "Brass!"),
  ("", "X windmill"),
  ("uz", "Nothing to take back."),
  ("c999\rm999,90\r", "(back 270°), ends off the map"),
  ("\t", "schoolhouse: now a barn"),
  ("m999,0\rm4,270\rmg", "line: 4 paces at 90°"),
  ("\rn", "disk 2 of 5"),
  ("z", "Nothing to take back."),
]

// Plays the program's output on `screen`, which is a terminal emulator, until that shows `text`.
fn wait_for(terminal: net.Conn, edit screen: tui.Pane, text: Str) {
  while not screen.frame(0).text().contains(text) {
    output = tasks.limit_waits(10s, () => terminal.next()) catch _ { none }
    _ = screen.push(output else panic("it didn't show {text}, but {screen.frame(0).text()}"))
  }
}

// Lays a circle, makes 21 more changes in each round, and takes back just those.
fn take_back_many(terminal: net.Conn, edit screen: tui.Pane, rounds: Size) {
  terminal.add("c7\r".bytes)
  for radius in 10..10 + rounds {
    terminal.add("{"c8\ru".repeat(10)}c{radius}\r".bytes)
    wait_for(terminal, edit screen, "radius {radius} paces")
  }

  for radius in reverse 10..10 + rounds {
    wait_for(terminal, edit screen, "radius {radius} paces")
    terminal.add("z".repeat(21).bytes)
  }

  wait_for(terminal, edit screen, "radius 7 paces")
}

fn play(columns: u16, rows: u16, rounds: Size) {
  program = settings.program("PROGRAM") else panic("PROGRAM isn't set")
  options = exec.Start {
    input: :terminal,
    output: :terminal,
    rows,
    columns,
    input_permit: exec.any_input(),
  }

  :started(child) = exec.start("{program} 0", options) else panic("it didn't start")
  terminal = Exec.stream(child, :input) else panic("it has no terminal")
  var screen = tui.Pane.new(columns, rows, 0)
  for (keys, expected) in steps {
    terminal.add(keys.bytes)
    wait_for(terminal, edit screen, expected)
  }

  take_back_many(terminal, edit screen, rounds)
  terminal.add("qy".bytes)

  // Read to the end, since it can't end while the terminal's buffer is full.
  while tasks.limit_waits(10s, () => terminal.next()) is not none {}
  if not exec.wait_for_end(child) is :exited(0) { panic("it didn't end cleanly") }
}

fn main() {
  play(80, 24, rounds: 100)
  play(400, 120, rounds: 2)
}
