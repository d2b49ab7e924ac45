// These tests take changes back by the keys, and read the screen.
import random
import ./app { App, Command }
import ./desk { Desk }
import ./ground { Point }
import ./player { Player, first_find, give_up, three_misses }

const nothing = "Nothing to take back."

fn Player.is_on_barn(self, index: Size) -> Bool { @game.desk.cursor == @barns()[index] }

test "z brings back all that x took up, and then takes back each circle" {
  var player = Player(0)
  _ = player.press("\tc30\r\tc40\rx\tz")
  player.expect_measures_of("\tc30\r\tc40\r")
  expect player.is_on_barn(1) and player.ruler() == "circle: radius 40 paces"
  _ = player.press("z")
  player.expect_measures_of("\tc30\r")
  expect player.is_on_barn(1)
  _ = player.press("z")
  player.expect_measures_of("")
  expect player.is_on_barn(0) and player.ruler() != nothing
  _ = player.press("z")
  expect player.is_on_barn(0) and player.ruler() == nothing
}

test "z goes to a line's start, and keeps the zoom and tab's place" {
  var player = Player(0)
  expect player.press("\tm97,90\r+").contains("┤ 70 paces")
  expect player.press("jjz").contains("┤ 70 paces")
  expect player.measured_cells().is_empty() and player.is_on_barn(0)
  expect player.press("\t").contains("barn: Steel")
}

test "z brings back erased guesses, and then takes back each guess" {
  var player = Player(0)
  for (keys, entry, gray, barn) in [
    ("\ts\tyez", "schoolhouse ■ barn, chosen", [true, false, true], 1),
    ("z", "schoolhouse ■ barn, 2 left", [true, false, false], 1),
    ("z", "schoolhouse ■ barn", [false, false, false], 0),
  ] {
    _ = player.press(keys)
    expect player.notebook().guide()[0] == entry and player.is_on_barn(barn)
    expect player.barns().map(place => player.game.desk.is_out(place)) == gray
  }
}

test "a circle and the barn that it restored are one change" {
  var player = Player(0)
  _ = player.press("\tc50\rsc20\r")
  player.expect_measures_of("\tc50\rc20\r")
  _ = player.press("z")
  player.expect_measures_of("")
  expect player.notebook().guide()[0] == "schoolhouse ■ barn, 2 left"
  _ = player.press("xzz")
  player.expect_measures_of("\tc50\r")
  expect player.notebook().guide()[0] == "schoolhouse ■ barn"
}

test "taking back a circle's second laying puts it back in its place in the order" {
  var player = Player(0)
  _ = player.press("\tc30\rc40\rc30\rz")
  player.expect_measures_of("\tc30\rc40\r")
  expect player.ruler() == "circle: radius 40 paces"
  _ = player.press("u")
  expect player.ruler() == "circle: radius 30 paces"
  _ = player.press("z\tr")
  player.expect_measures_of("\tc30\rc40\r\tc40\r")
}

test "z does nothing while measuring, and passes over keys that changed nothing" {
  var player = Player(0)
  expect player.look("\tc30\reyysc4").runs() == player.look("z").runs()
  expect player.ruler() == "circle: radius 4 paces   type the paces: 4_"
  expect player.notebook().guide()[0] == "schoolhouse ■ barn, chosen"
  _ = (player.press("\x1b"), player.press("z"))
  expect player.notebook().guide()[0] == "schoolhouse ■ barn"
  player.expect_measures_of("\tc30\r")
  _ = player.press("z")
  player.expect_measures_of("")
}

test "after a find z keeps the map in view, and the next disk has nothing to take back" {
  var player = Player(0)
  _ = player.press("{first_find}c30\roz")
  expect player.game.era is :now and player.ruler().starts_with("Brass!")
  player.expect_measures_of(first_find)
  expect player.press("c30\rnz").contains("disk 2 of 5") and player.ruler() == nothing
}

test "with nothing to take back the cursor stays, and the message outlasts only a zoom" {
  var player = Player(0)
  _ = player.press(each("", "uxre", "c\rm0\r", "lJ+\tgo", "??", "qn", "c30\x1b"))
  cursor = player.game.desk.cursor
  _ = player.press("z+-")
  expect player.ruler() == nothing and player.game.desk.cursor == cursor
  expect not player.press("l").contains(nothing)
}

test "during a search z passes over probes, and never gives one back" {
  var player = Player(0)
  _ = player.press("\ty{each("m80,90\rp", "c30\rplp")}")
  before = copy player.game.search
  _ = player.press("z")
  expect player.game.desk.laid.is_empty() and player.notebook().guide()[0] != "schoolhouse ■ barn"
  _ = player.press("z")
  expect player.notebook().guide()[0] == "schoolhouse ■ barn"
  expect player.press("z").contains(nothing) and player.game.search == before
}

test "z never reopens a search, or takes back anything that was done in it" {
  var player = Player(0)
  _ = player.press("\ty{each("m97,90\rp", "m97,90\rxp", "m97,90\rup", "c30\r{three_misses}")}")
  before = copy player.game
  expect player.press("z").contains(nothing)
  expect player.game.search == before.search and player.game.desk == before.desk
}

test "z stops at the end of the search, and leaves the verdict alone" {
  var player = Player(0)
  _ = player.press("\tye\ty{three_misses}zz")
  expect player.notebook().guide()[0] == "schoolhouse ■ barn, wrong" and player.ruler() == nothing
  expect player.game.desk.cursor == player.game.search.answer()?.disk

  expect player.press("c20\r").contains("circle: radius 20 paces")
  _ = player.press("z")
  expect player.measured_cells().is_empty()
    and player.notebook().guide()[0] == "schoolhouse ■ barn, wrong"
  expect player.press("z").contains(nothing)
}

test "what z brings back from the search stays off the old map" {
  var player = Player(0)
  _ = player.press("\tc30\rm97,90\r{each("pouo", "px", "p\tc30\r", "p\tm97,90\r")}z")
  player.finish_peeling()
  expect player.game.desk.laid.map(measure => measure.paces()) == [30, 97]
  expect player.game.desk.laid_since_search().is_empty() and player.ruler().starts_with("Brass!")

  drawn = player.map_cells()
  _ = player.press("x")
  expect player.map_cells() == drawn
}

test "what was laid after a find comes back on the old map" {
  var player = Player(0)
  _ = player.press("{first_find}{each("c30\r", "\tm97,90\r")}")
  player.finish_peeling()
  before = player.look("").runs()
  expect player.look(each("u", "x")).runs() != before and player.look("z").runs() == before
}

test "on the old map u takes up only what shows there, and otherwise isn't a change" {
  var player = Player(0)
  _ = player.press("\tc30\rm97,90\rp")
  if each(false, true) { player.finish_peeling() }
  expect player.press("uuuz").contains(nothing)

  for (keys, left) in [("c20\ruuo", 2), ("u", 1), ("z", 2)] {
    _ = player.press(keys)
    expect player.game.desk.showing().map(measure => measure.paces()) == [30, 97].first_items(left)
  }
}

test "on the old map u reaches outside the window, and x takes up everything" {
  var player = Player(0)
  _ = player.press("{first_find}c5\r++++\t")
  expect not player.game.desk.camera.shows(player.game.desk.laid[1].from)
  _ = player.press("u")
  expect player.game.desk.laid.map(measure => measure.paces()) == [97]
  _ = player.press("x")
  expect player.game.desk.laid.is_empty()
}

test "laying the very last measurement again is a change only if it restores a trace" {
  var player = Player(0)
  _ = player.press("\tc30\r{each("r", "c30\r")}srz")
  expect player.notebook().guide()[0] == "schoolhouse ■ barn, 2 left"
  _ = player.press("zz")
  expect player.game.desk.laid.is_empty()
}

test "a slip onto x while measuring can be taken back afterward" {
  var player = Player(0)
  _ = (player.press("\tc30\rc\tx{each("\x1b", "\rz")}"), player.press("\tz"))
  player.expect_measures_of("\tc30\r")
  expect player.is_on_barn(1)
}

test "z scrolls to a change that's outside the window" {
  var player = Player(0)
  _ = player.press("++++\ts\t\t")
  expect not player.game.desk.camera.shows(player.barns()[0])
  _ = player.press("z")
  expect player.symbol_at(player.barns()[0]) == '■' and player.game.desk.camera.scale() == 1
}

// Every kind of command that stays on the disk, apart from a probe and taking back.
const commands: List<Command> = [
  :step(1, 0),
  :pan(0, -5),
  :zoom_in,
  :zoom_out,
  :next_stop,
  :previous_stop,
  :next_crossing,
  :guess(:strike_or_restore),
  :guess(:choose),
  :guess(:erase_all),
  :use_tool(:line),
  :use_tool(:circle),
  :type_digit(5),
  :backspace,
  :type_point,
  :type_comma,
  :lay_draft,
  :drop_draft,
  :repeat_last,
  :take_up_last,
  :take_up_all,
  :switch_era,
  :open(:help),
  :close_dialog,
]

// Whether the measurements on either map, their order or the guesses are different.
fn is_changed(before: Desk, after: Desk) -> Bool {
  after.laid != before.laid
    or after.laid_since_search() != before.laid_since_search()
    or Set.of(after.guesses.struck) != Set.of(before.guesses.struck)
}

// `past` has the desk before each change, and where the cursor should go when that's taken back.
fn expect_taken_back(edit game: App, edit past: List<(Desk, Point)>) {
  before = copy game
  game.perform(:take_back)
  if before.desk.draft is not none {
    expect game.desk == before.desk and game.refusal is none
    return
  }

  expect (game.refusal is some(:no_change)) == past.is_empty()
  (earlier, place) = past.pop() else (before.desk, before.desk.cursor)
  expect not is_changed(earlier, game.desk) and game.desk.cursor == place
  expect game.search == before.search and game.visited() == before.visited()
  expect game.era == before.era and game.desk.camera.scale() == before.desk.camera.scale()
}

test "z retraces any play, as far back as the end of the search" (seed: u64, is_won: Bool?) {
  set_time_limit(120s)
  var player = Player(65), rng = random.new(seed), past = List<(Desk, Point)>()
  _ = player.press(give_up)
  var earliest = copy player.game.desk
  for turn in 0..600 {
    if turn == 400 and is_won is some(is_find) {
      player.game.perform(:close_dialog)
      player.game.perform(:drop_draft)
      player.end_search(is_find)
      (past, earliest) = ([], player.game.desk)
    }

    if rng.below(6) == 0 {
      expect_taken_back(edit player.game, edit past)
      continue
    }

    (before, command) = (copy player.game.desk, commands[rng.below(commands.size)])
    player.game.perform(command)
    start = if command is :lay_draft | :use_tool(_) { before.draft?.anchor } else { none }
    if is_changed(before, player.game.desk) { past.push((before, start else before.cursor)) }
  }

  player.game.perform(:drop_draft)
  for _ in 0..=past.size { expect_taken_back(edit player.game, edit past) }
  expect not is_changed(earliest, player.game.desk)
}
