// These tests play by the keys, and read the names off the map.
import ./ground { Point }
import ./map_reading { Reading, modern_names, old_names }
import ./player { Player, give_up }

// The name is on the map once, by this barn and beside no other, and `barn` isn't beside this one.
fn Player.expect_barn_named(edit self, barn: Point, name: Str) {
  map = Reading.of(edit self)
  lens = map.lens
  [span] = map.spans_of(name) else panic("{name} isn't on the map just once")
  expect span.is_near(lens.cell_of(barn))
  for other in @game.search.modern().guesses().places_of(:schoolhouse) {
    expect other == barn or not span.is_beside(lens.cell_of(other))
  }

  expect not map.spans_of("barn").any(plain => plain.is_beside(lens.cell_of(barn)))
}

test "a lost search names the barn that was the schoolhouse, and no other" {
  seed: u64 = each(216, 392, 544, 687)
  var player = Player(seed)
  expect player.press("hhphhphhp").contains("That was your last probe")
  school = player.game.search.known_sites()[0]
  player.expect_barn_named(school.place, "schoolhouse")
}

test "a chosen barn's name isn't beside one that's struck" {
  var player = Player(335)
  _ = player.press("\ty")
  player.expect_barn_named(player.game.desk.cursor, "schoolhouse?")
}

test "on the old map, the schoolhouse's name isn't beside the inn or the smithy" {
  (seed, earlier) = each((u64(596), 1), (u64(226), 2))
  var player = Player(seed)
  _ = player.press(give_up.repeat(earlier))
  expect player.dig_up().contains("Brass!")
  player.expect_no_mix_up()

  // Season 226 has no other place for it.
  expect player.count_on_map("schoolhouse") == if seed == 226 { 0 } else { 1 }
}

fn Player.expect_no_mix_up(edit self) {
  @finish_peeling()
  names = if @game.search.status is :searching {
    modern_names(Set.of(@game.suspects() + @game.favorites()).keys(), "?")
  } else if @game.peeled > 0 {
    old_names(@game.search.known_sites())
  } else {
    modern_names(@game.search.known_sites(), "")
  }

  Reading.of(edit self).expect_no_mix_up(names)
}

test "no name is beside the wrong look-alike in any season, on either map, in any window" (
  seed: u64,
  wins: [Bool; 3],
  columns: u8,
  rows: u8,
) {
  set_time_limit(120s)
  var player = Player(seed, (70 + columns % 40, 18 + rows % 16))
  for is_won in wins {
    for key in "\t\ty\ts+-".chars {
      _ = player.press("{key}")
      player.expect_no_mix_up()
    }

    if is_won { _ = player.dig_up() }
    while player.game.search.status is :searching { _ = player.press("++++jplp") }
    for keys in ["", "+", "o", "-"] {
      _ = player.press(keys)
      player.expect_no_mix_up()
    }

    _ = player.press("n")
  }
}
