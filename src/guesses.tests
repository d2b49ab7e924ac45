// These tests guess by the keys, and read the screen.
import ./player { Player, first_find, give_up }

test "striking out two barns chooses the third, which can't be struck" {
  var player = Player(0)
  expect player.press("\ts").lines()[21].contains("coat pegs")
  expect player.guide()[0] == "schoolhouse ■ barn, 2 left"
  for note in ["Steel", "Built for hay", "Steel"] {
    expect player.press("\t").contains("barn: {note}")
  }

  _ = player.press("s")
  expect player.guide()[0] == "schoolhouse ■ barn, chosen"

  before = copy player.game.desk.guesses
  expect player.press("\ts").lines()[22].trim() == "It has to be one of them."
  expect player.game.desk.guesses == before
  expect player.press("+-").contains("It has to be one of them.")

  screen = player.press("e")
  expect player.guide()[0] == "schoolhouse ■ barn" and not screen.contains("It has to be")
  expect screen.contains("probes ●●●")
}

test "the cursor still lands on a struck trace, where s restores it and y chooses it" {
  (key, entry) = each(("s", "schoolhouse ■ barn"), ("y", "schoolhouse ■ barn, chosen"))
  var player = Player(0)
  expect player.press("\tsllhh{key}").contains("coat pegs") and player.guide()[0] == entry
  expect player.press("\t\x1b[Z").contains("coat pegs")
}

test "s and y do nothing a pace from a trace, or on one that's no landmark in the directions" {
  var player = Player(0)
  _ = player.press("\tm1,90\r")
  if each(false, true) {
    player.walk_to(player.game.search.modern().guesses().places_of(:well)[0])
  }

  expect player.look("").runs() == player.look(each("s", "y")).runs()
  expect player.game.desk.guesses.struck.is_empty()
}

test "no key guesses while measuring, or after the search" {
  var player = Player(0)
  _ = player.press("\ts\t{each("m", "c4", "e\ts{first_find}\t", "hhphhphhp\t")}")
  before = copy player.game.desk
  expect player.look("").runs() == player.look(each("s", "y", "e")).runs()
  expect player.game.desk == before
}

test "a mound is struck for the landmark that tab last visited, or else for the first" {
  var player = Player(65)
  _ = player.press(give_up)
  mound = player.game.search.modern().guesses().places_of(:windmill)[0]
  player.walk_to(mound)
  _ = player.press("s")
  expect player.guide()[..2] == ["lime kiln   ▲ mound, 2 left", "windmill    ▲ mound"]

  _ = player.press("e\t\t\t\t\t")
  player.walk_to(mound)
  _ = player.press("y")
  expect player.guide()[..2] == ["lime kiln   ▲ mound", "windmill    ▲ mound, chosen"]
}

test "a wrong choice is marked after the search, and forgotten on the next disk" {
  var player = Player(0)
  expect player.press("\t\tyhhphhphhp").contains("That was your last probe")
  for keys in ["", "e"] {
    _ = player.press(keys)
    expect player.guide()[0] == "schoolhouse ■ barn, wrong"
  }

  for _ in 0..4 {
    expect player.press("\t").contains("schoolhouse: now a barn")
  }

  _ = player.press("n")
  expect player.guide().all(line => not line.contains(","))
}

test "after the search a right choice is marked, and a count of what's left is dropped" {
  (keys, entry) = each(("\ty", "schoolhouse ■ barn, right"), ("\t\ts\t\t", "schoolhouse ■ barn"))
  var player = Player(0)
  expect player.press("{keys}m97,90\rp").contains("Brass!") and player.guide()[0] == entry
}

// The map has to show just the measurements that these keys lay in a new game, in any colors.
fn Player.expect_measures_of(edit self, keys: Str) {
  var plain = Player(@game.seed)
  _ = plain.press(keys)
  expect @game.desk.showing() == plain.game.desk.laid

  // Names could cover different dots, so this takes the dots that are on both screens.
  (cells, wanted) = (@map_cells(), plain.map_cells())
  for (column, row, cell) in @measured_cells() + plain.measured_cells() {
    letters = [cells[row][column].letter, wanted[row][column].letter]
    expect letters[0] == letters[1]
      or (cell.is_line() and letters.any(letter => letter is 'a'..='z' | '?'))
  }
}

test "a circle is put away with its barn, u and the ruler pass over it, and it comes back" {
  var player = Player(0)
  _ = player.press("\tc30\r\tc40\rs")
  player.expect_measures_of("\tc30\r")
  expect player.ruler() == "circle: radius 30 paces" and player.count_on_map("40") == 0
  _ = player.press("uu")
  player.expect_measures_of("")
  _ = player.press("s")
  player.expect_measures_of("\t\tc40\r")
  expect player.ruler() == "circle: radius 40 paces"
}

test "r repeats a circle that's put away, and laying one on a barn that's out restores the barn" {
  var player = Player(0)
  _ = player.press("\tc50\rs\tr")
  player.expect_measures_of("\t\tc50\r")
  _ = player.press("sc20\r")
  player.expect_measures_of("\t\tc50\rc20\r")
  expect player.guide()[0] == "schoolhouse ■ barn, 2 left"
  _ = player.press("xe")
  player.expect_measures_of("")
}

test "a circle is put away only when its mound is struck for both landmarks" {
  var player = Player(65)
  _ = player.press("{give_up}\tc50\rs")
  mound = player.game.desk.cursor
  expect player.guide()[..2] == ["lime kiln   ▲ mound, 2 left", "windmill    ▲ mound"]
  player.expect_measures_of("{give_up}\tc50\r")

  _ = player.press("\t\t\ts")
  expect player.game.desk.cursor == mound
  expect player.guide()[..2] == ["lime kiln   ▲ mound, 2 left", "windmill    ▲ mound, 2 left"]
  player.expect_measures_of(give_up)

  _ = player.press("r")
  expect player.guide()[..2] == ["lime kiln   ▲ mound", "windmill    ▲ mound"]
}

test "a line is put away while either of its ends is out, and a circle's rim doesn't count" {
  var player = Player(0)
  _ = player.press("\tc\t\r\x1b[Zm\t\rs")
  player.expect_measures_of("\tc\t\r")
  steel = player.game.desk.cursor
  _ = player.press("\x1b[Zs")
  player.walk_to(steel)
  _ = player.press("s")
  player.expect_measures_of("")
  _ = player.press("e")
  player.expect_measures_of("\tc\t\r\x1b[Zm\t\r")
}

test "the cursor doesn't land on the end of a line that's put away" {
  var player = Player(0)
  _ = player.press("\tm60,0\r")
  end = player.game.desk.cursor
  _ = player.press("\t\x1b[Zs")
  player.walk_to(end)
  expect player.game.desk.cursor != end
}

test "putting a circle away doesn't change the color of another" {
  var player = Player(0), other = Player(0)
  _ = (player.press("\tc30\r\tc40\r\x1b[Zs"), other.press("\tc30\r\tc40\r"))
  colors = Set.of(player.measured_cells().map(cell => cell.2.style.color))
  barn = player.game.search.modern().guesses().places_of(:schoolhouse)[1]
  expect (other.paces_to_ink(barn, colors.keys()) - 40.0).abs() <= 7.0
}

test "after the search everything returns, and measuring from a struck barn changes no guess" {
  var player = Player(0)
  _ = player.press("\tc30\r\tyhhphhphhp")
  player.expect_measures_of("\tc30\r\thhphhphhp")
  _ = player.press("\tc40\r")
  player.expect_measures_of("\tc30\r\thhphhphhp\tc40\r")
  expect player.guide()[0] == "schoolhouse ■ barn, wrong"
}
