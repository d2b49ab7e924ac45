// These tests type a measurement's numbers, and correct them.
import ./ground
import ./player { Player }

test "backspace after the comma takes back only the comma" {
  var player = Player(0)
  expect player.press("\tm97,\x7f,90").contains("line: 97 paces at 90° (back 270°)")
  expect player.press("\rp").contains("Brass!")
}

test "Ctrl-H takes back a digit, and doesn't move the cursor as h does" {
  var player = Player(0)
  _ = player.press("\tm977\x08,90\r")
  expect player.ruler() == "line: 97 paces at 90° (back 270°)"
  cursor = player.game.desk.cursor
  _ = player.press("\x08")
  expect player.game.desk.cursor == cursor
}

test "a number that's too large shows as typed, and can't be laid until it's corrected" {
  var player = Player(0)
  _ = player.press("\tm")
  undrawn = player.map_cells()
  for keys in ["40,370", "5", "\r", "m"] {
    ruler = player.ruler(after: keys)
    expect ruler.starts_with("too large: 360° at most") and ruler.contains("bearing: 370_")
    expect player.game.desk.laid.is_empty() and player.map_cells() == undrawn
  }

  expect player.press("\x7f").contains("line: 40 paces at 37° (back 217°)")

  player = Player(0)
  expect player.press("c1000").contains("too large: 999 paces at most")
  expect not player.press("\x1b").contains("too large") and player.game.desk.draft is none
}

test "a bearing with a point shows as typed, and can't be laid until the point is taken back" {
  var player = Player(0)
  for (keys, shown) in [("\tm97,22.5", "22.5"), ("\r", "22.5"), ("\x7f", "22.")] {
    _ = player.press(keys)
    expect player.ruler() == "whole numbers only   type the bearing: {shown}_"
    expect player.game.desk.laid.is_empty()
  }

  _ = player.press("\x7f\r")
  expect player.ruler() == "line: 97 paces at 22° (back 202°)"
}

test "a measurement with a point in either number isn't drawn or laid, and escape cancels it" {
  (tool, keys, shown) = each(
    ("c", "12.5", "type the paces: 12.5_"),
    ("c", "12,5", "type the paces: 12,5_"),
    ("c", ".", "type the paces: ._"),
    ("c", "1.2.,345", "type the paces: 1.234_"),
    ("c", "1000.5", "type the paces: 1000.5_"),
    ("m", "97.0,90", "paces: 97.0   type the bearing: 90_"),
    ("m", "1000,2.5", "paces: 1000   type the bearing: 2.5_"),
  )

  var player = Player(0)
  _ = player.press("\t{tool}")
  undrawn = player.map_cells()
  for typed in [keys, "\r", tool] {
    _ = player.press(typed)
    expect player.ruler() == "whole numbers only   {shown}"
    expect player.game.desk.laid.is_empty() and player.map_cells() == undrawn
  }

  expect not player.press("\x1b").contains("whole numbers") and player.game.desk.draft is none
}

test "backspace takes back a circle's comma" {
  var player = Player(0)
  _ = player.press("\tc12,5\x7f\x7f\r")
  expect player.ruler() == "circle: radius 12 paces"
}

test "a line's second comma goes back to its paces" {
  var player = Player(0)
  _ = player.press("\tm97,22,5\r")
  expect player.ruler() == "line: 975 paces at 22° (back 202°), ends off the map"
}

test "with no measurement being made, a point doesn't even clear the detector's news" {
  var player = Player(0)
  expect player.press("\tm80,90\rp.").contains("the detector murmurs")
}

// The paces and the bearing in what was typed. In a line, each comma goes from one to the other.
fn numbers_in(typed: Str, is_line: Bool) -> [Text; 2] {
  if not is_line { return [typed, ""] }

  var numbers: [Text; 2] = ["", ""]
  for i, piece in typed.split(',').list() { numbers[i % 2].add(piece) }

  numbers
}

fn is_over(limit: Int, digits: Str) -> Bool { digits.to_int() is some(number) and number > limit }

// What follows a number's point, if it has one. Only a circle's number can hold a comma.
fn fraction_of(number: Str) -> Str? { number.cut('.').1 else number.cut(',').1 }

// Whether this digit or point is added to the number, and not passed over.
fn is_taken(key: Char, number: Str, limit: Int) -> Bool {
  if fraction_of(number) is some(fraction) { return key.is_digit() and fraction.size < 3 }
  not (key.is_digit() and is_over(limit, number))
}

test "whatever is typed and taken back, what's laid has just the numbers that are left" (
  is_line: Bool,
  has_points: Bool,
  keys: List<u8>,
) {
  set_time_limit(120s)
  var player = Player(0), typed = ""
  _ = player.press(if is_line { "m" } else { "c" })
  choices = (if has_points { "0369,,<1.<" } else { "0369,,<1" }).char_list()
  for key in keys.first_items(24).map(choice => choices[choice % choices.size]) {
    field = if is_line { typed.count(",") % 2 } else { 0 }
    number = numbers_in(typed, is_line)[field]
    if key == '<' {
      _ = typed.pop()
    } else if (is_line and key == ',') or is_taken(key, number, [999, 360][field]) {
      typed.push_char(key)
    }

    ruler = player.ruler(after: if key == '<' { "\x7f" } else { "{key}" })
    var laying = copy player.game
    laying.perform(:lay_draft)

    [paces, bearing] = numbers_in(typed, is_line)
    are_paces_bad = is_over(999, paces) or fraction_of(paces) is not none
    is_bearing_bad = is_over(360, bearing) or fraction_of(bearing) is not none
    if are_paces_bad or is_bearing_bad {
      limit = if is_over(999, paces) { "999 paces" } else { "360°" }
      is_whole = fraction_of(paces) is none and fraction_of(bearing) is none
      complaint = if is_whole { "too large: {limit} at most" } else { "whole numbers only" }
      expect ruler.starts_with(complaint) and laying.desk == player.game.desk
      expect not are_paces_bad or ruler.contains("paces: {paces}")
      expect not is_bearing_bad or ruler.contains("bearing: {bearing}")
    } else {
      length = paces.to_int() else if bearing.is_empty() { 0 } else { 250 }
      end = ground.sheet_center.toward((bearing.to_int() else 0) % 360, u16(length))
      expect laying.desk.laid.map(measure => measure.to) == [end].filter(_ => length > 0)
    }
  }
}

test "escape puts the tool down and lays nothing" {
  var player = Player(0)
  _ = player.press("clll\x1b")
  expect player.game.desk.draft is none and player.game.desk.laid.is_empty()
}
