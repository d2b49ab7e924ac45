// The boxes that open over the map.
import extra/term_ui as ui
import ./app { App }
import ./season

pub fn show(edit game: App) {
  dialog = game.dialog else return
  match dialog {
    :report => report(edit game)
  }
}

fn report(edit game: App) {
  outcomes = game.outcomes()
  ui.dialog("report", "Report to the Survey Office", gap: 1, () => {
    ui.text(season.tally(game.seed, outcomes))
    ui.column(() => for i, outcome in outcomes { ui.label("  Disk {i + 1}  {outcome.wording()}") })
    ui.text(season.verdict(outcomes))
    if ui.is_pressed(:enter, help: "new season") { game.perform(:start_new_season) }
    if ui.is_pressed(:escape, help: "back") { game.perform(:close_dialog) }
    if ui.is_pressed(:char('q'), help: "quit") { ui.quit() }
    ui.key_help()
  })
}
