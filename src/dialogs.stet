// The boxes that open over the map.
import extra/term_ui as ui
import ./app { App }
import ./season

const rules = """
  The directions were true a century ago. Work out what their landmarks have become, measure from those, and probe. You have three probes, and one within 10 paces finds the disk. Look closely at a trace by standing on it.
  """

const key_list = [
  ("arrows, hjkl", "move the cursor, or with shift pan the map"),
  ("+  -", "zoom in and out"),
  ("tab", "visit the next trace that could be a landmark"),
  ("s  y", "strike out or restore the trace you're on, or choose it"),
  ("e", "erase those guesses, and bring back their measurements"),
  ("m  c", "measure a line or a circle from the cursor, then move"),
  ("", "or type its size: m 40,90 enter goes 40 paces east"),
  ("r  u  x", "repeat the last measurement here, take it up, or take up all"),
  ("z", "take back your last change to the measurements or guesses"),
  ("g", "go to the nearest crossing of measurements, then the next"),
  ("p", "probe at the cursor. The hole is drawn as * if the detector"),
  ("", "murmured (the disk is within 25 paces), and otherwise as ×"),
  ("o  n", "after a search: old or new map, next disk"),
]

const bearings = """
  N 0°  NE 45°  E 90°  SE 135°  S 180°  SW 225°  W 270°  NW 315°
  If a landmark bears 300° from the disk, measure 120° from the landmark.
  """

pub fn show(edit game: App) {
  dialog = game.dialog else return
  match dialog {
    :help => help(edit game)
    :quit => confirm_quit(edit game)
    :report => report(edit game)
  }
}

fn help(edit game: App) {
  ui.dialog("help", "How to play (season {game.seed})", width: :fixed(78), gap: 1, () => {
    ui.text(rules)
    ui.column(() => for (keys, action) in key_list { ui.label("{keys.pad_end(14)}{action}") })
    ui.text(bearings)
    if ui.is_pressed(:escape, help: "back")
        or ui.is_pressed(:char('?'))
        or ui.is_pressed(:char('q')) {
      game.perform(:close_dialog)
    }

    ui.key_help()
  })
}

// q is next to Tab, and a season isn't saved.
fn confirm_quit(edit game: App) {
  ui.dialog("quit", "Pack up and go home?", width: :fixed(34), () => {
    if ui.is_pressed(:char('y'), help: "quit") { ui.quit() }
    if ui.is_pressed(:char('n'), help: "keep looking") or ui.is_pressed(:escape) {
      game.perform(:close_dialog)
    }

    ui.key_help()
  })
}

fn report(edit game: App) {
  outcomes = game.outcomes()
  ui.dialog("report", "Report to the Survey Office", gap: 1, () => {
    ui.text(season.tally(game.seed, outcomes))
    ui.column(() => for i, outcome in outcomes { ui.label("  Disk {i + 1}  {outcome.wording()}") })
    ui.text(season.verdict(outcomes))
    if ui.is_pressed(:enter, help: "new season") { game.perform(:start_new_season) }
    if ui.is_pressed(:escape, help: "back") { game.perform(:close_dialog) }
    if ui.is_pressed(:char('q'), help: "quit") { ui.quit() }
    ui.key_help()
  })
}
