// A Session runs the view with no terminal.

import ./ground

type Player { game: App, session: ui.Session }

fn Player.new(seed: app.Seed, size: (Int, Int) = (80, 24)) -> Player {
  var player = Player { game: App(seed), session: ui.Session.new(size) }
  _ = player.press("")
  player
}

// Returns the text on the screen after these keys are typed.
fn Player.press(edit self, typed: Str) -> Text {
  @session.send_keys(typed)
  @session.render((edit provider) => with ui.View = edit provider { show(edit @game) }).text()
}

test "the whole map shows at first, with all of its traces" {
  var player = Player(each(0..4))
  screen = player.press("")
  for symbol in ["■", "⌂", "#", "▲", "○", "¤"] { expect screen.count(symbol) >= 3 }
}

test "zooming changes the scale bar, and leaves the cursor where it is" {
  var player = Player(1)
  expect player.press("llk").contains("├─────────┤ 120 paces")
  cursor = player.game.desk.cursor
  expect player.press("+").contains("├─────────┤ 60 paces")
  expect player.press("+++--").contains("30 paces") and player.game.desk.cursor == cursor
}

test "arrows and letters move the cursor alike, and shift pans" {
  var arrows = Player(1), letters = Player(1)
  expect arrows.press("++\x1b[A\x1b[C\x1b[1;2B") == letters.press("++klJ")
  expect arrows.game.desk.cursor != ground.sheet_center
}
