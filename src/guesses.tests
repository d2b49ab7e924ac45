// These tests guess by the keys, and read the screen.
import ./player { Player, first_find, give_up }

test "striking out two barns chooses the third, which can't be struck" {
  var player = Player(0)
  expect player.press("\ts").lines()[21].contains("coat pegs")
  expect player.guide()[0] == "schoolhouse ■ barn, 2 left"
  for note in ["Steel", "Built for hay", "Steel"] {
    expect player.press("\t").contains("barn: {note}")
  }

  _ = player.press("s")
  expect player.guide()[0] == "schoolhouse ■ barn, chosen"

  before = copy player.game.desk.guesses
  expect player.press("\ts").lines()[22].trim() == "It has to be one of them."
  expect player.game.desk.guesses == before
  expect player.press("+-").contains("It has to be one of them.")

  screen = player.press("e")
  expect player.guide()[0] == "schoolhouse ■ barn" and not screen.contains("It has to be")
  expect screen.contains("probes ●●●")
}

test "the cursor still lands on a struck trace, where s restores it and y chooses it" {
  (key, entry) = each(("s", "schoolhouse ■ barn"), ("y", "schoolhouse ■ barn, chosen"))
  var player = Player(0)
  expect player.press("\tsllhh{key}").contains("coat pegs") and player.guide()[0] == entry
  expect player.press("\t\x1b[Z").contains("coat pegs")
}

test "s and y do nothing a pace from a trace, or on one that's no landmark in the directions" {
  var player = Player(0)
  _ = player.press("\tm1,90\r")
  if each(false, true) {
    player.walk_to(player.game.search.modern().guesses().places_of(:well)[0])
  }

  expect player.look("").runs() == player.look(each("s", "y")).runs()
  expect player.game.desk.guesses.struck.is_empty()
}

test "no key guesses while measuring, or after the search" {
  var player = Player(0)
  _ = player.press("\ts\t{each("m", "c4", "e\ts{first_find}\t", "hhphhphhp\t")}")
  before = copy player.game.desk
  expect player.look("").runs() == player.look(each("s", "y", "e")).runs()
  expect player.game.desk == before
}

test "a mound is struck for the landmark that tab last visited, or else for the first" {
  var player = Player(65)
  _ = player.press(give_up)
  mound = player.game.search.modern().guesses().places_of(:windmill)[0]
  player.walk_to(mound)
  _ = player.press("s")
  expect player.guide()[..2] == ["lime kiln   ▲ mound, 2 left", "windmill    ▲ mound"]

  _ = player.press("e\t\t\t\t\t")
  player.walk_to(mound)
  _ = player.press("y")
  expect player.guide()[..2] == ["lime kiln   ▲ mound", "windmill    ▲ mound, chosen"]
}

test "a wrong choice is marked after the search, and forgotten on the next disk" {
  var player = Player(0)
  expect player.press("\t\tyhhphhphhp").contains("That was your last probe")
  for keys in ["", "e"] {
    _ = player.press(keys)
    expect player.guide()[0] == "schoolhouse ■ barn, wrong"
  }

  for _ in 0..4 {
    expect player.press("\t").contains("schoolhouse: now a barn")
  }

  _ = player.press("n")
  expect player.guide().all(line => not line.contains(","))
}

test "after the search a right choice is marked, and a count of what's left is dropped" {
  (keys, entry) = each(("\ty", "schoolhouse ■ barn, right"), ("\t\ts\t\t", "schoolhouse ■ barn"))
  var player = Player(0)
  expect player.press("{keys}m97,90\rp").contains("Brass!") and player.guide()[0] == entry
}
