// These tests guess by the keys, and read the screen.
import random
import ./measuring { Measure, Tool }
import ./player { Player, first_find, give_up, three_misses }

test "striking out two barns chooses the third, which can't be struck" {
  var player = Player(0)
  expect player.under_cursor(after: "\ts").contains("coat pegs")
  expect player.notebook().guide()[0] == "schoolhouse ■ barn, 2 left"
  for note in ["Steel", "Built for hay", "Steel"] {
    expect player.press("\t").contains("barn: {note}")
  }

  _ = player.press("s")
  expect player.notebook().guide()[0] == "schoolhouse ■ barn, chosen"

  before = copy player.game.desk.guesses
  expect player.ruler(after: "\ts") == "It has to be one of them."
  expect player.game.desk.guesses == before
  expect player.press("+-").contains("It has to be one of them.")

  screen = player.press("e")
  expect player.notebook().guide()[0] == "schoolhouse ■ barn"
    and not screen.contains("It has to be")
  expect screen.contains("probes ●●●")
}

test "the cursor still lands on a struck trace, where s restores it and y chooses it" {
  (key, entry) = each(("s", "schoolhouse ■ barn"), ("y", "schoolhouse ■ barn, chosen"))
  var player = Player(0)
  expect player.press("\tsllhh{key}").contains("coat pegs")
    and player.notebook().guide()[0] == entry
  expect player.press("\t\x1b[Z").contains("coat pegs")
}

test "y on a chosen trace leaves the desk as it was, in whatever order the others were struck" {
  var player = Player(0)
  _ = player.press(each("\ts\ts\t", "\x1b[Zs\x1b[Zs\t"))
  before = copy player.game.desk
  _ = player.press("y")
  expect player.notebook().guide()[0] == "schoolhouse ■ barn, chosen" and player.game.desk == before
}

test "s and y do nothing a pace from a trace, or on one that's no landmark in the directions" {
  var player = Player(0)
  _ = player.press("\tm1,90\r")
  if each(false, true) { player.walk_to(player.candidates_for(:well)[0]) }

  expect player.look("").runs() == player.look(each("s", "y")).runs()
  expect player.game.desk.guesses.struck.is_empty()
}

test "no key guesses while measuring, or after the search" {
  var player = Player(0)
  _ = player.press("\ts\t{each("m", "c4", "e\ts{first_find}\t", "{three_misses}\t")}")
  before = copy player.game.desk
  expect player.look("").runs() == player.look(each("s", "y", "e")).runs()
  expect player.game.desk == before
}

test "a mound is struck for the landmark that tab last visited, or else for the first" {
  var player = Player(65)
  _ = player.press(give_up)
  mound = player.candidates_for(:windmill)[0]
  player.walk_to(mound)
  _ = player.press("s")
  expect player.notebook().guide()[..2] == ["lime kiln   ▲ mound, 2 left", "windmill    ▲ mound"]

  _ = player.press("e\t\t\t\t\t")
  player.walk_to(mound)
  _ = player.press("y")
  expect player.notebook().guide()[..2] == ["lime kiln   ▲ mound", "windmill    ▲ mound, chosen"]
}

test "a wrong choice is marked after the search, and forgotten on the next disk" {
  var player = Player(0)
  expect player.press("\t\ty{three_misses}").contains("That was your last probe")
  for keys in ["", "e"] {
    _ = player.press(keys)
    expect player.notebook().guide()[0] == "schoolhouse ■ barn, wrong"
  }

  for _ in 0..4 {
    expect player.press("\t").contains("schoolhouse: now a barn")
  }

  _ = player.press("n")
  expect player.notebook().guide().all(line => not line.contains(","))
}

test "after the search a right choice is marked, and a count of what's left is dropped" {
  (keys, entry) = each(("\ty", "schoolhouse ■ barn, right"), ("\t\ts\t\t", "schoolhouse ■ barn"))
  var player = Player(0)
  expect player.press("{keys}m97,90\rp").contains("Brass!")
    and player.notebook().guide()[0] == entry
}

test "a circle is put away with its barn, u and the ruler pass over it, and it comes back" {
  var player = Player(0)
  _ = player.press("\tc30\r\tc40\rs")
  player.expect_measures_of("\tc30\r")
  expect player.ruler() == "circle: radius 30 paces" and player.count_on_map("40") == 0
  _ = player.press("uu")
  player.expect_measures_of("")
  _ = player.press("s")
  player.expect_measures_of("\t\tc40\r")
  expect player.ruler() == "circle: radius 40 paces"
}

test "r repeats a circle that's put away, and laying one on a barn that's out restores the barn" {
  var player = Player(0)
  _ = player.press("\tc50\rs\tr")
  player.expect_measures_of("\t\tc50\r")
  _ = player.press("sc20\r")
  player.expect_measures_of("\t\tc50\rc20\r")
  expect player.notebook().guide()[0] == "schoolhouse ■ barn, 2 left"
  _ = player.press("xe")
  player.expect_measures_of("")
}

test "a circle is put away only when its mound is struck for both landmarks" {
  var player = Player(65)
  _ = player.press("{give_up}\tc50\rs")
  mound = player.game.desk.cursor
  expect player.notebook().guide()[..2] == ["lime kiln   ▲ mound, 2 left", "windmill    ▲ mound"]
  player.expect_measures_of("{give_up}\tc50\r")

  _ = player.press("\t\t\ts")
  expect player.game.desk.cursor == mound
  expect player.notebook().guide()[..2]
    == ["lime kiln   ▲ mound, 2 left", "windmill    ▲ mound, 2 left"]
  player.expect_measures_of(give_up)

  _ = player.press("r")
  expect player.notebook().guide()[..2] == ["lime kiln   ▲ mound", "windmill    ▲ mound"]
}

test "a line is put away while either of its ends is out, and a circle's rim doesn't count" {
  var player = Player(0)
  _ = player.press("\tc\t\r\x1b[Zm\t\rs")
  player.expect_measures_of("\tc\t\r")
  steel = player.game.desk.cursor
  _ = player.press("\x1b[Zs")
  player.walk_to(steel)
  _ = player.press("s")
  player.expect_measures_of("")
  _ = player.press("e")
  player.expect_measures_of("\tc\t\r\x1b[Zm\t\r")
}

test "the cursor doesn't land on the end of a line that's put away" {
  var player = Player(0)
  _ = player.press("\tm60,0\r")
  end = player.game.desk.cursor
  _ = player.press("\t\x1b[Zs")
  player.walk_to(end)
  expect player.game.desk.cursor != end
}

test "putting a circle away doesn't change the color of another" {
  var player = Player(0), other = Player(0)
  _ = (player.press("\tc30\r\tc40\r\x1b[Zs"), other.press("\tc30\r\tc40\r"))
  colors = Set.of(player.measured_cells().map(cell => cell.2.style.color))
  barn = player.barns()[1]
  expect (other.paces_to_ink(barn, colors.keys()) - 40.0).abs() <= 7.0
}

test "after the search everything returns, and measuring from a struck barn changes no guess" {
  var player = Player(0)
  _ = player.press("\tc30\r\ty{three_misses}")
  player.expect_measures_of("\tc30\r\t{three_misses}")
  _ = player.press("\tc40\r")
  player.expect_measures_of("\tc30\r\t{three_misses}\tc40\r")
  expect player.notebook().guide()[0] == "schoolhouse ■ barn, wrong"
}

// A plain model of season 65's second disk, whose two landmarks could each be any of three mounds.
type Model {
  mounds: List<Point>,
  // Tab's stops are the three mounds as the lime kiln, and then as the windmill.
  is_struck: [Bool; 6] = [false; 6],
  last_stop: Int? = none,
  cursor: Point,
  laid: List<Measure> = [],
  // The cursor, the measurements and the guesses before each change.
  past: List<(Point, List<Measure>, [Bool; 6])> = [],
}

type Step =
  | tab
  | back_tab
  | strike
  | choose
  | erase
  | circle
  | line
  | repeat
  | take_up
  | clear
  | take_back

fn Model.left(self, landmark: Int) -> Int {
  @is_struck[3 * landmark..3 * landmark + 3].count(is_struck => not is_struck)
}

fn Model.out_mounds(self, measure: Measure) -> List<Int> {
  [0, 1, 2].filter(i => {
    is_touched = measure.from == @mounds[i] or (measure.tool is :line and measure.to == @mounds[i])
    is_touched and @is_struck[i] and @is_struck[3 + i]
  })
}

fn Model.showing(self) -> List<Measure> { @laid.filter(measure => @out_mounds(measure).is_empty()) }

fn Model.tab(edit self, by: Int) {
  var stop = ((@last_stop else if by == 1 { -1 } else { 0 }) + by).floor_mod(6)
  while @is_struck[stop] { stop = (stop + by).floor_mod(6) }
  (@last_stop, @cursor) = (stop, @mounds[stop % 3])
}

fn Model.lay(edit self, tool: Tool, from: Point, to: Point) {
  if from == to { return }
  measure = Measure { tool, from, to }
  @laid = @laid.filter(other => other != measure) + [measure]
  for i in @out_mounds(measure) { (@is_struck[i], @is_struck[3 + i]) = (false, false) }
  if tool is :line and to.is_on_sheet() { @cursor = to }
}

// Returns the keys that take this step in the game.
fn Model.follow(edit self, step: Step) -> Text {
  (start, landmark) = (@cursor, (@last_stop else 0) / 3)
  before = (start, copy @laid, @is_struck)
  match step {
    :tab | :back_tab => @tab(if step is :tab { 1 } else { -1 })
    :strike => if @mounds.find(start) is some(i) {
      @is_struck[3 * landmark + i] = not @is_struck[3 * landmark + i] and @left(landmark) > 1
    }
    :choose => if @mounds.find(start) is some(i) {
      for other in 0..3 { @is_struck[3 * landmark + other] = other != i }
    }
    :erase => @is_struck = [false; 6]
    :circle | :line => {
      @tab(1)
      @lay(if step is :line { :line } else { :circle }, start, @cursor)
    }
    :repeat => if @laid.last() is some(last) { @lay(last.tool, start, last.moved_to(start).to) }
    :take_up => if @showing().last() is some(last) { @laid.retain(other => other != last) }
    :clear => @laid.clear()
    :take_back => if @past.pop() is some(earlier) { (@cursor, @laid, @is_struck) = earlier }
  }

  if step is not :take_back and (start, @laid, @is_struck) != before { @past.push(before) }
  ["\t", "\x1b[Z", "s", "y", "e", "c\t\r", "m\t\r", "r", "u", "x", "z"][Int(step)]
}

test "guesses and measurements agree with a plain model" (seed: u64) {
  set_time_limit(120s)
  var player = Player(65), rng = random.new(seed)
  _ = player.press(give_up)
  mounds = player.candidates_for(:windmill)
  var model = Model { mounds, cursor: player.game.desk.cursor }

  // Erasing and clearing are rare, so that guesses and measurements pile up.
  steps = Step.all.flat_map(step => List.filled(if step is :erase | :clear { 1 } else { 4 }, step))
  for _ in 0..60 {
    _ = player.press(model.follow(steps[rng.below(steps.size)]))
    work = copy player.game.desk
    expect work.cursor == model.cursor and work.laid == model.laid
    expect work.showing() == model.showing()
    for landmark, entry in player.notebook().guide()[..2] {
      expect entry.ends_with(
        ["▲ mound, chosen", "▲ mound, 2 left", "▲ mound"][model.left(landmark) - 1]
      )
    }
  }
}
