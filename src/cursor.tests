// These tests move the cursor by the keys, and read the row that says what's under it.
import ./player { Player }

type Stage = searching | lost | on_old_map | on_new_map

// Plays a first disk as far as this, leaving two holes and some lines behind, and two more lines
// after it.
fn played_to(seed: u64, stage: Stage) -> Player {
  var player = Player(seed)
  _ = player.press("\tm33,20\rpm45,250\r\trm7,100\rpr")
  if stage is :lost { _ = player.press("\tp") }
  if stage is :on_old_map | :on_new_map { _ = player.dig_up() }
  if stage is not :searching { _ = player.press("m50,0\rm41,130\r") }
  if stage is :on_new_map { _ = player.press("o") }
  player.finish_peeling()
  player
}

test "stepping onto any symbol puts the cursor exactly where that is, at any zoom" (
  seed: u64,
  zooms: u8,
) {
  set_time_limit(120s)
  var player = played_to(seed, each(Stage.all))
  _ = player.press("+".repeat(zooms % 5))
  placed = player.symbols()
  for (goal, _) in placed {
    // The cursor may be in that cell already, so take at least one step.
    player.game.perform(:step(1, 0))
    player.walk_to(goal)
    (cursor, shown) = (player.game.desk.cursor, player.symbol_at(goal))
    expect placed.any(((place, letters)) => place == cursor and letters.contains("{shown}"))
  }
}

test "on the old map, the cursor doesn't land on the end of a line from the search" {
  var player = Player(0)
  _ = player.press("\tm60,0\r\t\t\tm97,90\rp")
  end = player.game.desk.laid[0].to
  player.walk_to(end)
  expect player.game.desk.cursor != end
}
