// These tests move the cursor, by steps, by panning and by Tab.
import ./ground
import ./player { Player }
import ./surveyor

test "arrows and letters move the cursor alike, and shift pans" {
  var arrows = Player(1), letters = Player(1)
  expect arrows.press("++\x1b[A\x1b[C\x1b[1;2B") == letters.press("++klJ")
  expect arrows.game.desk.cursor != ground.sheet_center
}

// The cells of the map that show a trace.
fn Player.trace_cells(edit self) -> List<(Int, Int, Char)> {
  var found = List<(Int, Int, Char)>()
  for row, line in @map_cells() {
    for column, cell in line {
      if "■⌂#▲○¤".contains("{cell.letter}") { found.push((column, row, cell.letter)) }
    }
  }

  found
}

test "near the sheet's edge, the first presses of a pan move only the cursor" {
  var player = Player(0, (200, 60))
  _ = player.press("\t\t\t+")
  before = player.trace_cells()
  for presses in 1..=6 {
    _ = player.press("H")
    expect (player.trace_cells() == before) == (presses < 6)
  }
}

test "a line that ends just off the sheet doesn't keep the cursor out of the last column" {
  var player = Player(0)
  _ = player.press("m321,90\r{"l".repeat(30)}")
  expect player.game.desk.cursor.x == 639
}

type Stage = searching | lost | on_old_map | on_new_map

// Plays a first disk as far as this, leaving two holes and some lines behind, and two more lines
// after it.
fn played_to(seed: u64, stage: Stage) -> Player {
  var player = Player(seed)
  _ = player.press("\tm33,20\rpm45,250\r\trm7,100\rpr")
  if stage is :lost { player.lose_search() }
  if stage is :on_old_map | :on_new_map { _ = player.dig_up() }
  if stage is not :searching { _ = player.press("m50,0\rm41,130\r") }
  if stage is :on_new_map { _ = player.press("o") }
  player.finish_peeling()
  player
}

test "stepping onto any symbol puts the cursor exactly where that is, at any zoom" (
  seed: u64,
  zooms: u8,
) {
  set_time_limit(120s)
  var player = played_to(seed, each(Stage.all))
  _ = player.press("+".repeat(zooms % 5))
  placed = player.symbols()
  for (goal, _) in placed {
    // The cursor may be in that cell already, so take at least one step.
    player.game.perform(:step(1, 0))
    player.walk_to(goal)
    (cursor, shown) = (player.game.desk.cursor, player.symbol_at(goal))
    expect placed.any(((place, letters)) => place == cursor and letters.contains("{shown}"))
  }
}

test "on the old map, the cursor doesn't land on the end of a line from the search" {
  var player = Player(0)
  _ = player.press("\tm60,0\r\t\t\tm97,90\rp")
  end = player.game.desk.laid[0].to
  player.walk_to(end)
  expect player.game.desk.cursor != end
}

test "tab visits each barn that could be the schoolhouse, and shows its note" {
  var player = Player(0)
  barns = player.traces_of(:barn)
  for barn in barns + barns {
    expect player.press("\t").contains("barn: {barn.note}")
      and player.game.desk.cursor == barn.place
  }

  expect player.press("\x1b[Z").contains(barns[1].note)
}

test "after any search, tab visits the true landmarks that the map in view shows, in order" (
  seed: u64,
  wins: [Bool; 5],
  tabs: u8,
) {
  set_time_limit(120s)
  var player = Player(seed)
  for is_won in wins {
    hidden = surveyor.compose(seed, player.game.number)
    _ = player.press("\t".repeat(tabs % 4))
    player.end_search(is_won)

    // Each round ends on the last landmark, so the next begins with the first.
    for is_old_map in [player.game.search.status is :found, false] {
      stops = hidden.directions
        .flat_map(direction => direction.sites())
        .filter(kind => is_old_map or kind is not (:flagstaff | :signal_post))
      for kind in stops + stops {
        expect player.under_cursor(after: "\t").starts_with("{kind.title}: ")
        expect [player.game.desk.cursor] == hidden.old_map.places_of(kind)
      }

      for kind in stops.reversed()[1..] + [stops[stops.size - 1]] {
        expect player.under_cursor(after: "\x1b[Z").starts_with("{kind.title}: ")
      }

      _ = player.press("o")
    }

    _ = player.press("n")
  }
}
