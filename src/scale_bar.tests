// These tests read the scale bar, which has to fit the map that's drawn.
import ./player { Action, Player, give_up }

test "zooming changes the scale bar, and leaves the cursor where it is" {
  var player = Player(1)
  expect player.press("llk").contains("├─────────┤ 140 paces")
  cursor = player.game.desk.cursor
  expect player.press("+").contains("├─────────┤ 70 paces")
  expect player.press("+++--").contains("40 paces") and player.game.desk.cursor == cursor
}

test "the scale bar is right as soon as the window is resized" {
  var player = Player(0)
  player.session.resize((200, 60))
  expect player.press("").contains("┤ 50 paces")
  _ = player.press("l")
  player.session.resize((80, 24))
  expect player.press("").contains("┤ 140 paces")
}

test "the scale bar is right as soon as a new season opens" {
  (size, paces) = each(((80, 24), 140), ((200, 60), 50))
  var player = Player(0, size)
  expect player.press(give_up.repeat(5)).contains("Report to the Survey Office")
  expect player.press("\r").contains("┤ {paces} paces") and player.game.seed == 1
}

test "the first screen after any key or resize is up to date, and its scale bar fits its map" (
  is_on_report: Bool,
  actions: List<Action>,
) {
  set_time_limit(120s)
  var player = Player(0)
  if is_on_report { _ = player.press(give_up.repeat(5)) }
  for action in actions.first_items(20) {
    first = player.act(action)

    // A narrow window cuts off the bar's number, and the help can cover the bar.
    if first.text().lines().first() is some(title)
        and title.contains("┤")
        and title.contains("paces") {
      expect title.contains("┤ {10 * player.game.desk.camera.scale()} paces")
    }

    expect first.runs() == player.look("").runs()
  }
}
