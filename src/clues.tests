// These tests look on the screen for all that the directions depend on.
import ./ground { Point }
import ./modern_art
import ./player { Player, text_of }
import ./survey { Survey }
import ./surveyor

test "the notebook gives the directions, their precision and the field guide" {
  var player = Player(0)
  page = player.notebook().words()
  expect page.contains("97 paces east of the schoolhouse ±2 paces, ±3°")
  expect page.contains("beside the railway within 10 paces")
  expect page.contains("schoolhouse ■ barn railway ⠒⠒ hedge")
}

test "every disk's directions and field guide fit on an 80 by 24 screen" {
  var player = Player(u64(each(0..12)))
  for _ in 0..5 {
    page = player.notebook().words()
    for direction in player.game.search.directions() {
      expect page.contains("{direction.wording()} {direction.precision()}")
    }

    expect not player.press("").contains("…")
    player.skip_disk()
  }
}

// Puts the cursor exactly on a place, at the closest zoom.
fn Player.stand_on(edit self, place: Point) {
  _ = @press("++++")
  for _ in 0..1000 {
    (east, south) = (place.x - @game.desk.cursor.x, place.y - @game.desk.cursor.y)
    if east == 0 and south.abs() <= 1 { break }
    @game.perform(:step(i8(east.clamp(-9, 9)), i8((south / 2).clamp(-9, 9))))
  }

  // A row is two paces, so the last one has to be paced out.
  if place.y < @game.desk.cursor.y { _ = @press("m1,0\rx") }
  if place.y > @game.desk.cursor.y { _ = @press("m1,180\rx") }

  // Zooming centers the map on the cursor.
  _ = @press("-+")
  expect @game.desk.cursor == place
}

// Each landmark's trace has the symbol that the field guide gives it, and Tab stops there.
fn Player.expect_landmarks_show(edit self, hidden: Survey) {
  named = hidden.directions.flat_map(direction => direction.sites())
  var stops = List<Point>()
  for _ in 0..3 * named.size {
    @game.perform(:next_stop)
    stops.push(@game.desk.cursor)
  }

  for kind in named {
    entry = @notebook().entry_for(kind.title)
    place = hidden.old_map.places_of(kind)[0]
    if kind is :flagstaff | :signal_post {
      expect text_of(entry).starts_with("gone without trace")
    } else {
      expect @symbol_at(place) == entry[0].letter and stops.has(place)
    }
  }
}

// A line that the field guide gives for the route is drawn by the disk, and named from there.
fn Player.expect_routes_show(edit self, hidden: Survey) {
  for direction in hidden.directions {
    :beside(kind) = direction else continue
    @stand_on(hidden.disk)
    entry = @notebook().entry_for(kind.title)
    colors = entry.filter(cell => cell.letter != ' ').map(cell => cell.style.color)

    // Past the ten, the survey's check allows a pace, and so do a line's dots and dashes.
    expect @paces_to_ink(hidden.disk, colors) <= 12.0

    screen = @press("")
    expect text_of(entry)
      .words()
      .any(word => any paces in 1..=10 { screen.contains("{word}: within {paces} pace") })
  }
}

fn expect_clues_show(seed: u64, disks: Size) {
  var player = Player(seed)
  for number in 1..=disks {
    hidden = surveyor.compose(seed, number)
    player.expect_landmarks_show(hidden)
    player.expect_routes_show(hidden)
    player.skip_disk()
  }
}

test "all that the directions depend on can be seen on the screen" {
  set_time_limit(120s)
  expect_clues_show(u64(each(0..12)), 5)
}

test "the clues can be seen in any season" (seed: u64) {
  set_time_limit(120s)
  expect_clues_show(seed, 2)
}

// These once ran a road over the hedge by the first disk, or left a gap in it there.
test "the hedge by the disk isn't lost under another line" {
  expect_clues_show(each(230, 644, 1276), 1)
}

test "the opening map shows the hedge by season 20's first disk" {
  var player = Player(20)
  (column, row) = player.game.desk.camera.cell_of(surveyor.compose(20, 1).disk)
  hedge = modern_art.pen_for(:hedge).color
  expect player.map_cells()[row - 1..=row + 1].any(cells => {
    cells[column - 2..=column + 2].any(cell => cell.style.color == hedge)
  })
}
