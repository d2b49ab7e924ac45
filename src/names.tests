// These tests play by the keys, and read the names off the map.
import ./chart { RouteKind, SiteKind }
import ./ground { Point }
import ./map_reading { Naming, Reading, disk_name, modern_names, old_names, queried_name }
import ./player { Player, first_find, give_up, text_of, three_misses }
import ./surveyor
import ./traces { Remains }

// The rows of the map that have writing left over, once every whole name is taken out.
fn Player.garbled_rows(edit self) -> List<Text> {
  suffix = if @game.search.status is :searching { "?" } else { "" }
  names = SiteKind.all.map(kind => "{kind.title}{suffix}")
    + RouteKind.all.map(kind => "{kind.title}")
    + Remains.all.map(remains => "{remains.title}")
    + @game.desk.laid.map(measure => "{measure.paces()}")
    + ["the disk"]
  longest_first = names.sorted_by(name => -name.size)
  @map_cells().map(row => text_of(row)).filter(row => {
    var rest = copy row
    for name in longest_first { rest = rest.replace(name, " ") }
    rest.bytes.any(byte => byte is 'a'..='z' | '0'..='9' | '?')
  })
}

test "README.md's example ends with the disk named on the old map" {
  var player = Player(0)
  _ = player.press(first_find)
  expect player.wait().contains(" the disk") and player.garbled_rows() == []
}

test "no name is overwritten, and the disk shows, on either map at any zoom" {
  set_time_limit(120s)
  seed = u64(each(0..20))
  var player = Player(seed, if seed % 5 == 1 { (120, 36) } else { (80, 24) })
  for number in 1..=5 {
    _ = player.press("\tc60\r\tm45,200\r")
    expect player.garbled_rows() == []

    player.end_search(is_won: number != 3)
    disk = surveyor.compose(player.game.seed, number).disk
    for keys in ["", "+", "+", "o", "-", "-"] {
      _ = player.press(keys)
      player.finish_peeling()
      expect player.garbled_rows() == [] and player.symbol_at(disk) == '◉'
    }

    _ = player.press("n")
  }
}

test "the cursor passes over a name without spoiling it" {
  var player = Player(0)
  _ = player.press(each("", first_find))
  player.finish_peeling()
  for key in "kk{"h".repeat(23)}j{"l".repeat(45)}j{"h".repeat(45)}".chars {
    _ = player.press("{key}")
    expect player.garbled_rows() == []
    expect player.map_cells().sum(row => row.count(cell => cell.style.reverse)) == 1
  }
}

test "losing season 8's first disk names it and the schoolhouse, and hides no symbol" {
  var player = Player(8)
  expect player.press(three_misses).contains("That was your last probe")
  map = player.map_cells().map(row => text_of(row)).join("\n")
  expect map.contains("the disk") and map.contains("schoolhouse")
  for symbol in "■⌂#▲○¤×".chars { expect map.count("{symbol}") == 3 }
  expect map.contains("◉")
}

// The names of the disk and its landmarks, on the map that's showing.
fn Player.answer_names(self) -> List<Naming> {
  answer = @game.search.answer() else panic("the search is still on")
  [disk_name(answer.disk)]
    + if @game.peeled > 0 {
      old_names(answer.landmarks)
    } else {
      modern_names(answer.landmarks, "")
    }
}

test "the end of any search names the disk and its landmarks, and hides no symbol" (
  seed: u64,
  wins: [Bool; 5],
) {
  set_time_limit(120s)
  var player = Player(seed)
  for is_won in wins {
    _ = player.press("\tc60\r\tm45,200\r")
    player.end_search(is_won)

    // After a find, this sees one map and then the other.
    for _ in 0..if player.game.search.status is :found { 2 } else { 1 } {
      player.finish_peeling()
      placed = player.symbols()
      for keys in ["", "+", "H", "+", "\t", "----"] {
        _ = player.press(keys)
        Reading.of(edit player).expect_names_and_symbols(player.answer_names(), placed)
      }

      _ = player.press("o")
    }

    _ = player.press("n")
  }
}

test "the disk's name doesn't take the only room that the schoolhouse has" {
  var player = Player(77)
  _ = player.dig_up()
  player.finish_peeling()
  map = player.map_cells().map(row => text_of(row)).join("\n")
  expect map.contains("the disk") and map.contains("schoolhouse")
}

test "a name that's hemmed in by symbols is left out, and the others still show" {
  var player = Player(226)
  _ = player.press("{give_up.repeat(2)}\tm45,200\r")
  player.lose_search()
  map = player.map_cells().map(row => text_of(row)).join("\n")
  expect ["the disk", "inn", "lime kiln"].all(name => map.contains(name))
  expect not map.contains("school")
  Reading.of(edit player).expect_names_and_symbols(player.answer_names(), player.symbols())
}

test "season 0's first barn is named when tab visits it" {
  var player = Player(0)
  _ = player.press("\t")
  name = queried_name(:schoolhouse, player.game.desk.cursor)
  expect Reading.of(edit player).shows(name)
}

test "the trace that tab visits is named wherever there's room, and no symbol is hidden" (
  seed: u64,
  zooms: u8,
) {
  set_time_limit(120s)
  var player = Player(seed)
  for _ in 0..3 {
    _ = player.press("c60\rm45,200\r{"+".repeat(zooms % 5)}")
    placed = player.symbols()
    for kind in player.game.search.directions().flat_map(direction => direction.sites()) {
      for place in player.candidates_for(kind) {
        _ = player.press("\t")
        Reading.of(edit player).expect_names_and_symbols([queried_name(kind, place)], placed)
      }
    }

    player.skip_disk()
  }
}

// The name is on the map once, by this barn and beside no other, and `barn` isn't beside this one.
fn Player.expect_barn_named(edit self, barn: Point, name: Str) {
  map = Reading.of(edit self)
  lens = map.lens
  [span] = map.spans_of(name) else panic("{name} isn't on the map just once")
  expect span.is_near(lens.cell_of(barn))
  for other in @barns() {
    expect other == barn or not span.is_beside(lens.cell_of(other))
  }

  expect not map.spans_of("barn").any(plain => plain.is_beside(lens.cell_of(barn)))
}

test "a lost search names the barn that was the schoolhouse, and no other" {
  seed: u64 = each(216, 392, 544, 687)
  var player = Player(seed)
  expect player.press(three_misses).contains("That was your last probe")
  school = player.game.search.known_sites()[0]
  player.expect_barn_named(school.place, "schoolhouse")
}

test "a chosen barn's name isn't beside one that's struck" {
  var player = Player(335)
  _ = player.press("\ty")
  player.expect_barn_named(player.game.desk.cursor, "schoolhouse?")
}

test "on the old map, the schoolhouse's name isn't beside the inn or the smithy" {
  (seed, earlier) = each((u64(596), 1), (u64(226), 2))
  var player = Player(seed)
  _ = player.press(give_up.repeat(earlier))
  expect player.dig_up().contains("Brass!")
  player.expect_no_mix_up()

  // Season 226 has no other place for it.
  expect player.count_on_map("schoolhouse") == if seed == 226 { 0 } else { 1 }
}

fn Player.expect_no_mix_up(edit self) {
  @finish_peeling()
  names = if @game.search.status is :searching {
    modern_names(Set.of(@game.remaining_for_visited() + @game.chosen_or_visited()).keys(), "?")
  } else if @game.peeled > 0 {
    old_names(@game.search.known_sites())
  } else {
    modern_names(@game.search.known_sites(), "")
  }

  Reading.of(edit self).expect_no_mix_up(names)
}

test "no name is beside the wrong look-alike in any season, on either map, in any window" (
  seed: u64,
  wins: [Bool; 3],
  columns: u8,
  rows: u8,
) {
  set_time_limit(120s)
  var player = Player(seed, (70 + columns % 40, 18 + rows % 16))
  for is_won in wins {
    for key in "\t\ty\ts+-".chars {
      _ = player.press("{key}")
      player.expect_no_mix_up()
    }

    player.end_search(is_won)
    for keys in ["", "+", "o", "-"] {
      _ = player.press(keys)
      player.expect_no_mix_up()
    }

    _ = player.press("n")
  }
}
