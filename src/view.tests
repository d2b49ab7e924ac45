import ./player { Action, Player }

test "the whole map shows at first, with all of its traces" {
  var player = Player(u64(each(0..4)))
  screen = player.press("")
  for symbol in ["■", "⌂", "#", "▲", "○", "¤"] { expect screen.count(symbol) >= 3 }
}

test "the map takes just the room that the notebook and the rows of text leave" {
  var player = Player(0, each((80, 24), (133, 31), (60, 9)))
  (lines, lens) = (player.press("").lines().map(line => "{line}"), player.game.desk.camera)
  expect lines[1].cut_text(" The disk lies").0.char_count() == lens.columns
  expect lines[1 + lens.rows].trim() == "road: within 16 paces"
}

test "the disk isn't called a well that's 21 paces away" {
  var player = Player(673)
  screen = player.dig_up()
  expect screen.contains("Brass!") and player.symbol_at(player.game.desk.cursor) == '◉'
  expect player.under_cursor().starts_with("hedge: within")
}

test "every kind of line near the cursor is named, the nearest first" {
  lines = [
    (LineKind.road, 108),
    (LineKind.hedge, 103),
    (LineKind.hedge, 105),
    (LineKind.reeds, 121),
  ].map(((kind, y)) => Line { kind, path: [Point { x: 0, y }, Point { x: 200, y }] })
  text = lines_near(Point { x: 50, y: 100 }, lines).map(run => run.text).join("")
  expect text.trim() == "hedge: within 3 paces   road: within 8 paces"
}

test "the row under the map says how far off a barn is, at every zoom" {
  (line, row) = each(
    ("10,90", "barn: 10 paces away"),
    ("1,90", "barn: 1 pace away"),
    ("35,270", "barn: 35 paces away"),
    ("36,270", "open country"),
  )

  var player = Player(0)
  _ = player.press("\tm{line}\r")
  for zoom in "++++----".chars { expect player.under_cursor(after: "{zoom}") == row }
}

// What the row under the map has to say during a search, off any trace. Ties may go either way.
fn Player.expect_surroundings(edit self) {
  (modern, cursor) = (copy @game.search.modern(), @game.desk.cursor)
  var parts = @under_cursor().split_text("   ").map(part => "{part}")
  away =
    modern.traces.map(trace => F64(trace.place.x - cursor.x).hypot(F64(trace.place.y - cursor.y)))
  least = away.min() else panic("a map has traces")
  if least <= 35.0 {
    first = parts.remove(0)
    expect any i, trace in modern.traces {
      away[i] == least and first.starts_with("{trace.remains.title}: {least.round()} pace")
    }

    expect first.ends_with(" away")
  }

  // Each kind of line within 20 paces, with whether it's unwanted and how near it comes.
  var lines = List<(Bool, u8, Text)>()
  for kind in LineKind.all {
    for paces in u8(1)..=20 {
      if modern.lines.any(line => line.kind == kind and cursor.is_near_path(paces, line.path)) {
        is_unwanted = not @game.search.directions().has(:beside(kind.may_be))
        lines.push((is_unwanted, paces, "{kind.title}: within {paces} pace"))
        break
      }
    }
  }

  if least > 35.0 and lines.is_empty() {
    expect parts == ["open country"]
  } else {
    told = parts.filter_map(part => lines.first_where(line => part.starts_with(line.2)))
    expect parts.size == lines.size and Set.of(told).size == lines.size
    expect told.map(line => (line.0, line.1)).is_sorted()
  }
}

test "off a trace, the row gives the nearest one, then the lines in the directions, then the rest" (
  seed: u64,
  bearing: u16,
) {
  set_time_limit(120s)

  // This window is wide enough for all that the row can say.
  var player = Player(seed, (160, 24))
  for _ in 0..3 {
    for i, trace in copy player.game.search.modern().traces {
      player.game.perform(:step(1, 0))
      player.walk_to(trace.place)
      _ = player.press("m{2 * i + 2},{(Int(bearing) + 100 * i) % 360}\rx")
      if player.game.desk.cursor != trace.place { player.expect_surroundings() }
    }

    player.skip_disk()
  }
}

test "no keys or window size crash the game, lose the cursor or give the disk away" (
  actions: List<Action>,
) {
  set_time_limit(120s)
  var player = Player(0)
  for action in actions.first_items(40) {
    screen = player.act(action).text()
    lens = player.game.desk.camera
    expect lens.columns == 0 or lens.rows == 0 or lens.shows(player.game.desk.cursor)
    if player.game.search.status is :searching {
      expect not screen.contains("◉") and not screen.contains("†")
    }
  }
}
