const start = Point { x: 100, y: 100 }

fn typed(tool: Tool, keys: Str, cursor: Point = start) -> Measure {
  var draft = Draft(tool, start)
  for key in keys.bytes {
    match key {
      ',' => draft.switch_field()
      '<' => draft.erase_digit()
      else => draft.type_digit(key - '0')
    }
  }

  draft.measure(cursor)
}

test "a line follows the cursor in whatever hasn't been typed" {
  east = Point { x: 130, y: 100 }
  expect typed(:line, "", east).to == east
  expect typed(:line, "40", east).to == Point { x: 140, y: 100 }
  expect typed(:line, ",180", east).to == Point { x: 100, y: 130 }
  expect typed(:line, "40,270", east).to == Point { x: 60, y: 100 }
}

test "a bearing alone makes a long line, and 360 is north" {
  expect typed(:line, ",360").to == Point { x: 100, y: -150 }
}

test "numbers can be corrected, and can't grow too large" {
  expect typed(:circle, "858<").paces() == 85
  expect typed(:circle, "99999").paces() == 999
  expect typed(:line, "500,905").bearing() == 90
  expect typed(:line, "45,9<<").paces() == 4
  expect typed(:circle, "7<").paces() == 0
}

test "a circle has no bearing to type" { expect typed(:circle, "8,5").paces() == 85 }

// A line ends on a whole pace, and a short one has fewer of those to choose from than there are
// bearings. These are the limits that README.md gives.
test "every line that can be typed is as long as typed, and as near the bearing as promised" {
  set_time_limit(120s)
  for paces in 1..=999 {
    for bearing in 0..=360 {
      line = typed(:line, "{paces},{bearing}")
      (east, north) = (F64(line.to.x - start.x), F64(start.y - line.to.y))
      angle = F64(bearing).to_radians()
      expect line.paces() == paces
      expect (east - F64(paces) * angle.sin()).hypot(north - F64(paces) * angle.cos()) < 0.8

      misread = ((line.bearing() - bearing + 540) % 360 - 180).abs()
      if paces > 80 { expect misread == 0 } else if paces >= 27 { expect misread <= 1 }
    }
  }
}
