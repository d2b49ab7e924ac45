import ./ground
import ./player { Action, Player, first_find, give_up, notebook_in }

test "the whole map shows at first, with all of its traces" {
  var player = Player(u64(each(0..4)))
  screen = player.press("")
  for symbol in ["■", "⌂", "#", "▲", "○", "¤"] { expect screen.count(symbol) >= 3 }
}

test "zooming changes the scale bar, and leaves the cursor where it is" {
  var player = Player(1)
  expect player.press("llk").contains("├─────────┤ 140 paces")
  cursor = player.game.desk.cursor
  expect player.press("+").contains("├─────────┤ 70 paces")
  expect player.press("+++--").contains("40 paces") and player.game.desk.cursor == cursor
}

test "the scale bar is right as soon as the window is resized" {
  var player = Player(0)
  player.session.resize((200, 60))
  expect player.press("").contains("┤ 50 paces")
  _ = player.press("l")
  player.session.resize((80, 24))
  expect player.press("").contains("┤ 140 paces")
}

test "the scale bar is right as soon as a new season opens" {
  (size, paces) = each(((80, 24), 140), ((200, 60), 50))
  var player = Player(0, size)
  expect player.press(give_up.repeat(5)).contains("Report to the Survey Office")
  expect player.press("\r").contains("┤ {paces} paces") and player.game.seed == 1
}

test "the map takes just the room that the notebook and the rows of text leave" {
  var player = Player(0, each((80, 24), (133, 31), (60, 9)))
  (lines, lens) = (player.press("").lines().map(line => "{line}"), player.game.desk.camera)
  expect lines[1].cut_text(" The disk lies").0.char_count() == lens.columns
  expect lines[1 + lens.rows].trim() == "road: within 16 paces"
}

test "arrows and letters move the cursor alike, and shift pans" {
  var arrows = Player(1), letters = Player(1)
  expect arrows.press("++\x1b[A\x1b[C\x1b[1;2B") == letters.press("++klJ")
  expect arrows.game.desk.cursor != ground.sheet_center
}

// The cells of the map that show a trace.
fn Player.trace_cells(edit self) -> List<(Int, Int, Char)> {
  var found = List<(Int, Int, Char)>()
  for row, line in @map_cells() {
    for column, cell in line {
      if "■⌂#▲○¤".contains("{cell.letter}") { found.push((column, row, cell.letter)) }
    }
  }

  found
}

test "near the sheet's edge, the first presses of a pan move only the cursor" {
  var player = Player(0, (200, 60))
  _ = player.press("\t\t\t+")
  before = player.trace_cells()
  for presses in 1..=6 {
    _ = player.press("H")
    expect (player.trace_cells() == before) == (presses < 6)
  }
}

test "the notebook gives the directions, their precision and the field guide" {
  var player = Player(0)
  page = notebook_in(player.press(""))
  expect page.contains("97 paces east of the schoolhouse ±2 paces, ±3°")
  expect page.contains("beside the railway within 10 paces")
  expect page.contains("schoolhouse ■ barn railway ⠒⠒ hedge")
}

test "tab visits each barn that could be the schoolhouse, and shows its note" {
  var player = Player(0)
  barns = player.game.search.modern().traces.filter(trace => trace.remains is :barn)
  for barn in barns + barns {
    expect player.press("\t").contains("barn: {barn.note}")
      and player.game.desk.cursor == barn.place
  }

  expect player.press("\x1b[Z").contains(barns[1].note)
}

test "a line between two barns reads the same at every zoom" {
  var player = Player(0)
  barns = player.game.search.modern().traces.filter(trace => trace.remains is :barn)
  (from, to) = (barns[0].place, barns[1].place)
  paces = F64(to.x - from.x).hypot(F64(to.y - from.y)).round()
  _ = player.press("\tm\t")
  for zoom in "++++----".chars {
    expect player.press("{zoom}").contains("line: {paces} paces at")
  }

  expect player.press("\r+").contains("line: {paces} paces at")
}

test "sizes can be typed, and measurements repeated and taken up" {
  var player = Player(0)
  expect player.press("m40,9").contains("type the bearing: 9_")
  expect player.press("0\r").contains("line: 40 paces at 90° (back 270°)")
  expect player.game.desk.cursor == Point { x: 360, y: 240 }
  expect player.press("c86\x7f5\r\tr").contains("circle: radius 85 paces")
  expect player.game.desk.laid.size == 3
  expect player.press("uu").contains("line: 40 paces")
  expect not player.press("rx").contains("line: ")
}

test "a typed circle and a stretched one of the same size can count as two" {
  var player = Player(0)
  _ = player.press("\tc28\rcll\ru")
  expect player.ruler() == "circle: radius 28 paces"
  _ = player.press("u")
  expect player.game.desk.laid.is_empty()
}

test "backspace after the comma takes back only the comma" {
  var player = Player(0)
  expect player.press("\tm97,\x7f,90").contains("line: 97 paces at 90° (back 270°)")
  expect player.press("\rp").contains("Brass!")
}

test "Ctrl-H takes back a digit, and doesn't move the cursor as h does" {
  var player = Player(0)
  _ = player.press("\tm977\x08,90\r")
  expect player.ruler() == "line: 97 paces at 90° (back 270°)"
  cursor = player.game.desk.cursor
  _ = player.press("\x08")
  expect player.game.desk.cursor == cursor
}

test "a number that's too large shows as typed, and can't be laid until it's corrected" {
  var player = Player(0)
  _ = player.press("\tm")
  undrawn = player.map_cells()
  for keys in ["40,370", "5", "\r", "m"] {
    ruler = player.press(keys).lines()[22]
    expect ruler.starts_with("too large: 360° at most") and ruler.contains("bearing: 370_")
    expect player.game.desk.laid.is_empty() and player.map_cells() == undrawn
  }

  expect player.press("\x7f").contains("line: 40 paces at 37° (back 217°)")

  player = Player(0)
  expect player.press("c1000").contains("too large: 999 paces at most")
  expect not player.press("\x1b").contains("too large") and player.game.desk.draft is none
}

test "a bearing with a point shows as typed, and can't be laid until the point is taken back" {
  var player = Player(0)
  for (keys, shown) in [("\tm97,22.5", "22.5"), ("\r", "22.5"), ("\x7f", "22.")] {
    _ = player.press(keys)
    expect player.ruler() == "whole numbers only   type the bearing: {shown}_"
    expect player.game.desk.laid.is_empty()
  }

  _ = player.press("\x7f\r")
  expect player.ruler() == "line: 97 paces at 22° (back 202°)"
}

test "a measurement with a point in either number isn't drawn or laid, and escape cancels it" {
  (tool, keys, shown) = each(
    ("c", "12.5", "type the paces: 12.5_"),
    ("c", "12,5", "type the paces: 12,5_"),
    ("c", ".", "type the paces: ._"),
    ("c", "1.2.,345", "type the paces: 1.234_"),
    ("c", "1000.5", "type the paces: 1000.5_"),
    ("m", "97.0,90", "paces: 97.0   type the bearing: 90_"),
    ("m", "1000,2.5", "paces: 1000   type the bearing: 2.5_"),
  )

  var player = Player(0)
  _ = player.press("\t{tool}")
  undrawn = player.map_cells()
  for typed in [keys, "\r", tool] {
    _ = player.press(typed)
    expect player.ruler() == "whole numbers only   {shown}"
    expect player.game.desk.laid.is_empty() and player.map_cells() == undrawn
  }

  expect not player.press("\x1b").contains("whole numbers") and player.game.desk.draft is none
}

test "backspace takes back a circle's comma" {
  var player = Player(0)
  _ = player.press("\tc12,5\x7f\x7f\r")
  expect player.ruler() == "circle: radius 12 paces"
}

test "a line's second comma goes back to its paces" {
  var player = Player(0)
  _ = player.press("\tm97,22,5\r")
  expect player.ruler() == "line: 975 paces at 22° (back 202°), ends off the map"
}

test "with no measurement being made, a point doesn't even clear the detector's news" {
  var player = Player(0)
  expect player.press("\tm80,90\rp.").contains("the detector murmurs")
}

// The paces and the bearing in what was typed. In a line, each comma goes from one to the other.
fn numbers_in(typed: Str, is_line: Bool) -> [Text; 2] {
  if not is_line { return [typed, ""] }

  var numbers: [Text; 2] = ["", ""]
  for i, piece in typed.split(',').list() { numbers[i % 2].add(piece) }

  numbers
}

fn is_over(limit: Int, digits: Str) -> Bool { digits.to_int() is some(number) and number > limit }

// What follows a number's point, if it has one. Only a circle's number can hold a comma.
fn fraction_of(number: Str) -> Str? { number.cut('.').1 else number.cut(',').1 }

// Whether this digit or point is added to the number, and not passed over.
fn is_taken(key: Char, number: Str, limit: Int) -> Bool {
  if fraction_of(number) is some(fraction) { return key.is_digit() and fraction.size < 3 }
  not (key.is_digit() and is_over(limit, number))
}

test "whatever is typed and taken back, what's laid has just the numbers that are left" (
  is_line: Bool,
  has_points: Bool,
  keys: List<u8>,
) {
  set_time_limit(120s)
  var player = Player(0), typed = ""
  _ = player.press(if is_line { "m" } else { "c" })
  choices = (if has_points { "0369,,<1.<" } else { "0369,,<1" }).char_list()
  for key in keys.first_items(24).map(choice => choices[choice % choices.size]) {
    field = if is_line { typed.count(",") % 2 } else { 0 }
    number = numbers_in(typed, is_line)[field]
    if key == '<' {
      _ = typed.pop()
    } else if (is_line and key == ',') or is_taken(key, number, [999, 360][field]) {
      typed.push_char(key)
    }

    ruler = player.press(if key == '<' { "\x7f" } else { "{key}" }).lines()[22]
    var laying = copy player.game
    laying.perform(:lay_draft)

    [paces, bearing] = numbers_in(typed, is_line)
    are_paces_bad = is_over(999, paces) or fraction_of(paces) is not none
    is_bearing_bad = is_over(360, bearing) or fraction_of(bearing) is not none
    if are_paces_bad or is_bearing_bad {
      limit = if is_over(999, paces) { "999 paces" } else { "360°" }
      is_whole = fraction_of(paces) is none and fraction_of(bearing) is none
      complaint = if is_whole { "too large: {limit} at most" } else { "whole numbers only" }
      expect ruler.starts_with(complaint) and laying.desk == player.game.desk
      expect not are_paces_bad or ruler.contains("paces: {paces}")
      expect not is_bearing_bad or ruler.contains("bearing: {bearing}")
    } else {
      length = paces.to_int() else if bearing.is_empty() { 0 } else { 250 }
      end = ground.sheet_center.toward((bearing.to_int() else 0) % 360, u16(length))
      expect laying.desk.laid.map(measure => measure.to) == [end].filter(_ => length > 0)
    }
  }
}

test "the ruler's back bearing points the opposite way" {
  (bearing, back) = each((0, 180), (179, 359), (180, 0), (300, 120))
  var player = Player(0)
  expect player.press("m,{bearing}").contains("at {bearing}° (back {back}°)")
}

test "a line that ends just off the sheet doesn't keep the cursor out of the last column" {
  var player = Player(0)
  _ = player.press("m321,90\r{"l".repeat(30)}")
  expect player.game.desk.cursor.x == 639
}

test "a line says that it ends off the map as it's typed, and once it's laid" {
  var player = Player(0)
  reading = "line: 97 paces at 90° (back 270°), ends off the map"
  _ = player.press("\t\t\t")
  barn = player.game.desk.cursor
  expect player.press("m97,90").lines()[22].trim() == "{reading}   type the bearing: 90_"
  expect player.press("\r").lines()[22].trim() == reading and player.game.desk.cursor == barn
}

test "a repeated line says so only from where it leaves the map" {
  var player = Player(0)
  expect not player.press("\tm97,90\r").contains("off the map")
  expect player.press("\t\tr").contains("(back 270°), ends off the map")
  expect not player.press("\tr").contains("off the map")
}

test "a line is off the map from one pace past any edge, and a circle never is" {
  (last, bearing) = each((240, 0), (319, 90), (239, 180), (320, 270))
  var player = Player(0)
  expect not player.press("m{last},{bearing}").contains("off the map")
  expect not player.press("c{last + 1}").contains("off the map")
  expect player.press("m{last + 1},{bearing}")
    .contains("off the map   type the bearing: {bearing}_")
}

test "a short typed line reads the bearing that it really has" {
  var player = Player(0)
  expect player.press("m46,130\r").contains("line: 46 paces at 131°")
  expect player.game.desk.cursor == Point { x: 355, y: 270 }
}

test "typing a first disk's directions, from the right barn, always finds it" (seed: u64) {
  var player = Player(seed)
  [:paced(_, paces, compass), ..] = player.game.search.directions() else panic("it isn't paced")
  keys = "m{paces},{compass.degrees}\rp"
  school = surveyor.compose(seed, 1).old_map.places_of(:schoolhouse)[0]
  for _ in 0..3 {
    if player.game.desk.cursor != school { _ = player.press("\t") }
  }

  expect player.press(keys).contains("Brass!")
}

test "escape puts the tool down and lays nothing" {
  var player = Player(0)
  _ = player.press("clll\x1b")
  expect player.game.desk.draft is none and player.game.desk.laid.is_empty()
}

test "following the directions finds the disk" {
  var player = Player(0)
  expect not player.press("").contains("◉")
  screen = player.press(first_find)
  expect screen.contains("Brass!") and screen.contains("probes ●●○") and screen.contains("◉")
}

test "walking back to the end of the right line, and probing there, finds the disk" {
  var player = Player(16)
  [:paced(_, paces, compass), ..] = player.game.search.directions() else panic("it isn't paced")

  // She measures from all three barns before she decides.
  _ = player.press("\tm{paces},{compass.degrees}\r\tr\tr")
  school = surveyor.compose(16, 1).old_map.places_of(:schoolhouse)[0]
  end = player.game.desk.laid.first_where(line => line.from == school)?.to else panic("no line")
  player.walk_to(end)
  expect player.symbol_at(player.game.desk.cursor) == '•'
  expect player.press("p").contains("Brass!")
}

test "measuring from the barn that the cursor starts on finds the disk" {
  var player = Player(538)
  expect player.press("").contains("[■]")
  expect player.press("m92,225\rp").contains("Brass!")
}

test "a line from the schoolhouse to the disk is as long at every zoom" {
  var player = Player(0)
  _ = player.press("{first_find}x")
  disk = player.game.desk.cursor
  var readings = List<Int>()
  for _ in 0..5 {
    _ = player.press("\t\t\tm")
    player.walk_to(disk)
    readings.push(player.game.desk.drafted()?.paces() else panic("there's no line"))
    _ = player.press("\x1b")
    _ = player.press("+")
  }

  expect readings == List.filled(5, 98)
}

test "a near miss murmurs, and three misses show where the disk lay" {
  var player = Player(0)
  expect player.press("p").contains("Nothing but earth")
  expect player.press("p").contains("already probed")
  screen = player.press("\tm80,90\rp")
  expect screen.contains("within 25 paces") and screen.contains("probes ●○○")
  expect not screen.contains("◉")
  expect player.press("\tp").contains("last probe") and player.press("").contains("◉")

  // The cursor is now on the disk, but it's too late.
  expect player.press("p").contains("last probe") and player.game.search.probes.size == 3
  expect player.press("\x1b[Z").contains("schoolhouse: now a barn")
}

test "the disk isn't called a well that's 21 paces away" {
  var player = Player(673)
  screen = player.dig_up()
  expect screen.contains("Brass!") and player.symbol_at(player.game.desk.cursor) == '◉'
  expect screen.lines()[21].starts_with("hedge: within")
}

test "the detector's news outlasts a zoom, but not a step" {
  var player = Player(0)
  expect player.press("\tm80,90\rp++-").contains("the detector murmurs")
  expect not player.press("l").contains("the detector murmurs")
}

test "the map remembers which holes murmured, and probing one again says so" {
  var player = Player(0)
  _ = player.press("\tm80,90\rp\x1b[Z\tm40,90\rp")
  holes = copy player.game.search.probes
  expect holes.map(hole => player.symbol_at(hole)) == ['*', '×']
  expect player.press("p")
    .contains("You have already probed this very spot. The detector was silent.")
  screen = player.press("llp")
  expect screen.contains("You have already probed this very spot. The detector murmured.")
  expect screen.contains("probes ●○○")

  // The probe that finds the disk gets no murmur. It needs a closer zoom to show beside the disk.
  expect player.press("m10,90\rp++").contains("Brass!")
  for _ in 0..2 {
    player.finish_peeling()
    expect (copy player.game.search.probes).map(hole => player.symbol_at(hole)) == ['*', '×', '×']
    _ = player.press("o")
  }
}

test "no probe is spent while a line is still being typed" {
  var player = Player(0)
  expect player.press("\tm97,90p").contains("probes ●●●")
}

test "a find peels back the new map, and o switches between the two" {
  var player = Player(0, (120, 36))
  expect not player.press(first_find).contains("†")
  screen = player.wait()
  expect screen.contains("†") and screen.contains("brook") and not screen.contains("stump")
  expect player.session.next_timeout() is none

  _ = player.press("o")
  expect player.wait().contains("stump") and not player.press("o").contains("†")
  expect player.wait().contains("†")
  expect player.press("\t\x1b[Z").contains("schoolhouse: now a barn")
}

test "after any search, laying a measurement replaces the closing message with its reading" {
  (ending, message) = each((first_find, "Brass!"), ("m30,0\rplplp", "That was your last probe."))
  var player = Player(0)
  expect player.press("{ending}l").lines()[22].starts_with(message)
  expect player.press(each("c40\r", "m40,0\r", "r")).lines()[22].contains(" paces")
  expect not player.press("l+").contains(message)
  expect player.press("u").lines()[22].starts_with(message)
}

test "the old map stays hidden during a search, and after three misses" {
  var player = Player(0, (120, 36))
  _ = player.press(each("o", "oo", "plplp", "plplpo"))
  expect not player.wait().contains("†")
}

test "a season is five disks and a report, and then a new season" {
  var player = Player(0)
  expect player.press("n").contains("disk 1 of 5")
  _ = player.press(first_find)
  expect player.press("n").contains("disk 2 of 5  probes ●●●") and player.game.desk.laid.is_empty()
  _ = player.press("plplpn")
  expect player.dig_up().contains("Brass!")
  _ = player.press("np")
  expect player.dig_up().contains("Brass!")
  _ = player.press("n")
  expect player.dig_up().contains("Brass!")

  screen = player.press("nn")
  expect screen.contains("Season 0: you found 4 of 5 disks.")
  expect screen.contains("Disk 2  not found") and screen.contains("Disk 4  found with 2 probes")
  expect player.press("\r").contains("disk 1 of 5") and player.game.seed == 1
}

test "escape closes the report, and n opens it again" {
  var player = Player(0)
  expect player.press(give_up.repeat(5)).contains("Report to the Survey Office")
  screen = player.press("\x1b")
  expect screen.contains("disk 5 of 5") and not screen.contains("Report")
  expect player.press("n").contains("Report to the Survey Office")
}

test "season 0 follows the largest season, and q in its help only closes that" {
  var player = Player(18_446_744_073_709_551_615)
  expect player.press("{give_up.repeat(5)}\r?").contains("How to play (season 0)")
  expect not player.press("q").contains("How to play") and player.game.dialog is none
  expect player.press("q").contains("Pack up and go home?")
  expect player.press("\x1b").contains("disk 1 of 5") and player.game.dialog is none
  expect not player.session.has_quit()
}

test "every disk's directions and field guide fit on an 80 by 24 screen" {
  var player = Player(u64(each(0..12)))
  for _ in 0..5 {
    page = notebook_in(player.press(""))
    for direction in player.game.search.directions() {
      expect page.contains("{direction.wording()} {direction.precision()}")
    }

    expect not page.contains("…")
    _ = player.press("++++")
    while player.game.search.status is :searching { _ = player.press("lp") }
    _ = player.press("n")
  }
}

test "the help fits on the screen, and no key acts behind it" {
  var player = Player(0)
  screen = player.press("?p")
  expect screen.contains("three probes") and screen.contains("measure 120° from the landmark")
  expect screen.contains("drawn as * if the detector") and screen.contains("otherwise as ×")
  for entry in [
    "s  y          strike out",
    "e             erase",
    "g             go to the",
    "r  u  x       repeat the last measurement here, take it up, or take up all",
    "z             take back your last change",
  ] {
    expect screen.contains("│ {entry}")
  }

  expect screen.contains("╭ How to play") and screen.contains("──╯") and not screen.contains("…")
  expect screen.contains("escape back")
  expect player.press("\x1b").contains("probes ●●●") and player.game.dialog is none
}

test "quitting asks first" {
  var player = Player(0)
  _ = player.press("qn")
  expect not player.session.has_quit() and player.game.dialog is none
  _ = player.press("qy")
  expect player.session.has_quit()
}

test "every kind of line near the cursor is named, the nearest first" {
  lines = [
    (LineKind.road, 108),
    (LineKind.hedge, 103),
    (LineKind.hedge, 105),
    (LineKind.reeds, 121),
  ].map(((kind, y)) => Line { kind, path: [Point { x: 0, y }, Point { x: 200, y }] })
  text = lines_near(Point { x: 50, y: 100 }, lines).map(run => run.text).join("")
  expect text.trim() == "hedge: within 3 paces   road: within 8 paces"
}

test "the row under the map says how far off a barn is, at every zoom" {
  (line, row) = each(
    ("10,90", "barn: 10 paces away"),
    ("1,90", "barn: 1 pace away"),
    ("35,270", "barn: 35 paces away"),
    ("36,270", "open country"),
  )

  var player = Player(0)
  _ = player.press("\tm{line}\r")
  for zoom in "++++----".chars { expect player.press("{zoom}").lines()[21].trim() == row }
}

// What the row under the map has to say during a search, off any trace. Ties may go either way.
fn Player.expect_surroundings(edit self) {
  (modern, cursor) = (copy @game.search.modern(), @game.desk.cursor)
  var parts = @press("").lines()[21].trim().split_text("   ").map(part => "{part}")
  away =
    modern.traces.map(trace => F64(trace.place.x - cursor.x).hypot(F64(trace.place.y - cursor.y)))
  least = away.min() else panic("a map has traces")
  if least <= 35.0 {
    first = parts.remove(0)
    expect any i, trace in modern.traces {
      away[i] == least and first.starts_with("{trace.remains.title}: {least.round()} pace")
    }

    expect first.ends_with(" away")
  }

  // Each kind of line within 20 paces, with whether it's unwanted and how near it comes.
  var lines = List<(Bool, u8, Text)>()
  for kind in LineKind.all {
    for paces in u8(1)..=20 {
      if modern.lines.any(line => line.kind == kind and cursor.is_near_path(paces, line.path)) {
        is_unwanted = not @game.search.directions().has(:beside(kind.may_be))
        lines.push((is_unwanted, paces, "{kind.title}: within {paces} pace"))
        break
      }
    }
  }

  if least > 35.0 and lines.is_empty() {
    expect parts == ["open country"]
  } else {
    told = parts.filter_map(part => lines.first_where(line => part.starts_with(line.2)))
    expect parts.size == lines.size and Set.of(told).size == lines.size
    expect told.map(line => (line.0, line.1)).is_sorted()
  }
}

test "off a trace, the row gives the nearest one, then the lines in the directions, then the rest" (
  seed: u64,
  bearing: u16,
) {
  set_time_limit(120s)

  // This window is wide enough for all that the row can say.
  var player = Player(seed, (160, 24))
  for _ in 0..3 {
    for i, trace in copy player.game.search.modern().traces {
      player.game.perform(:step(1, 0))
      player.walk_to(trace.place)
      _ = player.press("m{2 * i + 2},{(Int(bearing) + 100 * i) % 360}\rx")
      if player.game.desk.cursor != trace.place { player.expect_surroundings() }
    }

    _ = player.press("++++lplplpn")
  }
}

test "no keys or window size crash the game, lose the cursor or give the disk away" (
  actions: List<Action>,
) {
  set_time_limit(120s)
  var player = Player(0)
  for action in actions.first_items(40) {
    screen = player.act(action).text()
    lens = player.game.desk.camera
    expect lens.columns == 0 or lens.rows == 0 or lens.shows(player.game.desk.cursor)
    if player.game.search.status is :searching {
      expect not screen.contains("◉") and not screen.contains("†")
    }
  }
}

test "the first screen after any key or resize is up to date, and its scale bar fits its map" (
  is_on_report: Bool,
  actions: List<Action>,
) {
  set_time_limit(120s)
  var player = Player(0)
  if is_on_report { _ = player.press(give_up.repeat(5)) }
  for action in actions.first_items(20) {
    first = player.act(action)

    // A narrow window cuts off the bar's number, and the help can cover the bar.
    if first.text().lines().first() is some(title)
        and title.contains("┤")
        and title.contains("paces") {
      expect title.contains("┤ {10 * player.game.desk.camera.scale()} paces")
    }

    expect first.runs() == player.look("").runs()
  }
}

test "after any search, tab visits the true landmarks that the map in view shows, in order" (
  seed: u64,
  wins: [Bool; 5],
  tabs: u8,
) {
  set_time_limit(120s)
  var player = Player(seed)
  for is_won in wins {
    hidden = surveyor.compose(seed, player.game.number)
    _ = player.press("\t".repeat(tabs % 4))
    if is_won { _ = player.dig_up() }
    while player.game.search.status is :searching { _ = player.press("++++jplp") }

    // Each round ends on the last landmark, so the next begins with the first.
    for is_old_map in [player.game.search.status is :found, false] {
      stops = hidden.directions
        .flat_map(direction => direction.sites())
        .filter(kind => is_old_map or kind is not (:flagstaff | :signal_post))
      for kind in stops + stops {
        expect player.press("\t").lines()[21].starts_with("{kind.title}: ")
        expect [player.game.desk.cursor] == hidden.old_map.places_of(kind)
      }

      for kind in stops.reversed()[1..] + [stops[stops.size - 1]] {
        expect player.press("\x1b[Z").lines()[21].starts_with("{kind.title}: ")
      }

      _ = player.press("o")
    }

    _ = player.press("n")
  }
}
