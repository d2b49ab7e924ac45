const start = Point { x: 100, y: 100 }

fn drafted(tool: Tool, keys: Str) -> Draft {
  var draft = Draft(tool, start)
  for key in keys.bytes {
    match key {
      ',' => draft.type_comma()
      '.' => draft.type_point()
      '<' => draft.backspace()
      else => draft.type_digit(key - '0')
    }
  }

  draft
}

fn typed(tool: Tool, keys: Str, cursor: Point = start) -> Measure {
  drafted(tool, keys).measure(cursor)
}

test "a line follows the cursor in whatever hasn't been typed" {
  east = Point { x: 130, y: 100 }
  expect typed(:line, "", east).to == east
  expect typed(:line, "40", east).to == Point { x: 140, y: 100 }
  expect typed(:line, ",180", east).to == Point { x: 100, y: 130 }
  expect typed(:line, "40,270", east).to == Point { x: 60, y: 100 }
}

test "a bearing alone makes a long line, and 360 is north" {
  expect typed(:line, ",360").to == Point { x: 100, y: -150 }
}

test "numbers can be corrected" {
  expect typed(:circle, "858<").paces() == 85
  expect typed(:line, "45,9<<").paces() == 45
  expect typed(:line, "45,9<<<").paces() == 4
  expect typed(:circle, "7<").paces() == 0
}

test "backspace takes back any comma, and a leading zero counts as a digit" {
  expect typed(:circle, "3,<").paces() == 3
  expect typed(:line, "97,90,<") == typed(:line, "97,90")
  expect typed(:line, "40,09<", Point { x: 130, y: 100 }).bearing() == 0
  expect typed(:circle, "{"0".repeat(40)}7").paces() == 7
}

test "a number that's too large makes no measurement, and takes no more digits" {
  (tool, keys) = each((Tool.circle, "99999"), (Tool.line, "500,905"), (Tool.line, "1000,90"))
  expect drafted(tool, keys).measure(start) fails :too_large(_)
  expect typed(:circle, "99999<").paces() == 999
  expect typed(:line, "500,9055<").bearing() == 90
}

test "a point in either number is the first fault, and then the paces" {
  expect drafted(:line, each("1000.5", "1000,2.5", "2.5,400")).measure(start) fails :not_whole
  expect drafted(:line, "1000,400").measure(start) fails :too_large(:paces)
  expect drafted(:line, "999,400").measure(start) fails :too_large(:bearing)
}

test "a circle has no bearing to type" {
  draft = drafted(:circle, "8,5")
  expect draft.field() is :paces
  expect draft.measure(start) fails :not_whole
}

test "a second point and a fourth decimal leave nothing to take back" {
  expect typed(:circle, "12..,<").paces() == 12
  expect typed(:circle, "12.3456<<<<").paces() == 12
  expect drafted(:line, "1.23,4.5,.67").as_typed(:paces) == "1.236"
}

// A line ends on a whole pace, and a short one has fewer of those to choose from than there are
// bearings. These are the limits that README.md gives.
test "every line that can be typed is as long as typed, and as near the bearing as promised" {
  set_time_limit(120s)
  for paces in 1..=999 {
    for bearing in 0..=360 {
      line = typed(:line, "{paces},{bearing}")
      (east, north) = (F64(line.to.x - start.x), F64(start.y - line.to.y))
      angle = F64(bearing).to_radians()
      expect line.paces() == paces
      expect (east - F64(paces) * angle.sin()).hypot(north - F64(paces) * angle.cos()) < 0.8

      misread = ((line.bearing() - bearing + 540) % 360 - 180).abs()
      if paces > 80 { expect misread == 0 } else if paces >= 27 { expect misread <= 1 }
    }
  }
}
