// These tests probe by the keys, and read what the screen says of a find or a miss.
import ./player { Player, first_find, three_misses }
import ./surveyor

test "following the directions finds the disk" {
  var player = Player(0)
  expect not player.press("").contains("◉")
  screen = player.press(first_find)
  expect screen.contains("Brass!") and screen.contains("probes ●●○") and screen.contains("◉")
}

test "typing a first disk's directions, from the right barn, always finds it" (seed: u64) {
  var player = Player(seed)
  [:paced(_, paces, compass), ..] = player.game.search.directions() else panic("it isn't paced")
  keys = "m{paces},{compass.degrees}\rp"
  school = surveyor.compose(seed, 1).old_map.places_of(:schoolhouse)[0]
  for _ in 0..3 {
    if player.game.desk.cursor != school { _ = player.press("\t") }
  }

  expect player.press(keys).contains("Brass!")
}

test "walking back to the end of the right line, and probing there, finds the disk" {
  var player = Player(16)
  [:paced(_, paces, compass), ..] = player.game.search.directions() else panic("it isn't paced")

  // She measures from all three barns before she decides.
  _ = player.press("\tm{paces},{compass.degrees}\r\tr\tr")
  school = surveyor.compose(16, 1).old_map.places_of(:schoolhouse)[0]
  end = player.game.desk.laid.first_where(line => line.from == school)?.to else panic("no line")
  player.walk_to(end)
  expect player.symbol_at(player.game.desk.cursor) == '•'
  expect player.press("p").contains("Brass!")
}

test "measuring from the barn that the cursor starts on finds the disk" {
  var player = Player(538)
  expect player.press("").contains("[■]")
  expect player.press("m92,225\rp").contains("Brass!")
}

test "a near miss murmurs, and three misses show where the disk lay" {
  var player = Player(0)
  expect player.press("p").contains("Nothing but earth")
  expect player.press("p").contains("already probed")
  screen = player.press("\tm80,90\rp")
  expect screen.contains("within 25 paces") and screen.contains("probes ●○○")
  expect not screen.contains("◉")
  expect player.press("\tp").contains("last probe") and player.press("").contains("◉")

  // The cursor is now on the disk, but it's too late.
  expect player.press("p").contains("last probe") and player.game.search.probes.size == 3
  expect player.press("\x1b[Z").contains("schoolhouse: now a barn")
}

test "the detector's news outlasts a zoom, but not a step" {
  var player = Player(0)
  expect player.press("\tm80,90\rp++-").contains("the detector murmurs")
  expect not player.press("l").contains("the detector murmurs")
}

test "the map remembers which holes murmured, and probing one again says so" {
  var player = Player(0)
  _ = player.press("\tm80,90\rp\x1b[Z\tm40,90\rp")
  holes = copy player.game.search.probes
  expect holes.map(hole => player.symbol_at(hole)) == ['*', '×']
  expect player.press("p")
    .contains("You have already probed this very spot. The detector was silent.")
  screen = player.press("llp")
  expect screen.contains("You have already probed this very spot. The detector murmured.")
  expect screen.contains("probes ●○○")

  // The probe that finds the disk gets no murmur. It needs a closer zoom to show beside the disk.
  expect player.press("m10,90\rp++").contains("Brass!")
  for _ in 0..2 {
    player.finish_peeling()
    expect (copy player.game.search.probes).map(hole => player.symbol_at(hole)) == ['*', '×', '×']
    _ = player.press("o")
  }
}

test "no probe is spent while a line is still being typed" {
  var player = Player(0)
  expect player.press("\tm97,90p").contains("probes ●●●")
}

test "a find peels back the new map, and o switches between the two" {
  var player = Player(0, (120, 36))
  expect not player.press(first_find).contains("†")
  screen = player.wait()
  expect screen.contains("†") and screen.contains("brook") and not screen.contains("stump")
  expect player.session.next_timeout() is none

  _ = player.press("o")
  expect player.wait().contains("stump") and not player.press("o").contains("†")
  expect player.wait().contains("†")
  expect player.press("\t\x1b[Z").contains("schoolhouse: now a barn")
}

test "the old map stays hidden during a search, and after three misses" {
  var player = Player(0, (120, 36))
  _ = player.press(each("o", "oo", three_misses, "{three_misses}o"))
  expect not player.wait().contains("†")
}
