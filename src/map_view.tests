// These tests read the map off the screen, after every layer has been drawn over the others.
import random { Rng }
import extra/tui { Frame }
import ./camera { Camera }
import ./chart { Route, SiteKind }
import ./map_reading { Naming, Reading, disk_name, modern_names, old_names, queried_name }
import ./player { Action, Player, first_find, give_up, glyphs_of, text_of, three_misses }
import ./surveyor
import ./traces { Line, Remains, Trace }

test "only a symbol or the visited trace's name hides a route in the directions, at any zoom" (
  seed: u64,
) {
  set_time_limit(120s)
  var player = Player(seed, if seed % 3 == 1 { (120, 36) } else { (80, 24) })

  // The first three disks are beside a railway, a turnpike or a brook.
  for _ in 0..3 {
    lines = copy player.game.search.modern().lines
    for direction in copy player.game.search.directions() {
      :beside(kind) = direction else continue
      colors = player.notebook().entry_for(kind.title).map(cell => cell.style.color)
      for zoom in "\t++++".chars {
        _ = player.press("{zoom}")
        along = player.cells_along(
          (edit alone) => for line in lines {
            if line.kind.may_be == kind {
              alone.draw_path(line.path, modern_art.pen_for(line.kind))
            }
          }
        )

        covered = along.filter(cell => if cell.is_line() {
          not (colors.has(cell.style.color) or cell.style.reverse)
        } else {
          not "■⌂#▲○¤".contains("{cell.letter}")
        })

        // What covers them is letters of that one name, in order. Another trace's may too, if a
        // look-alike is near enough to have driven it from its clear room.
        visited = player.game.visited() else panic("tab was pressed")
        (name, lens) = ("{visited.kind.title}?", player.game.desk.camera)
        spots = player.game.remaining_for_visited().map(site => lens.cell_of(site.place))
        crowded = spots.count(
          spot => spot != lens.cell_of(visited.place) and spots.any(other => {
            other != spot
              and (other.1 - spot.1).abs() <= 1
              and (other.0 - spot.0).abs() <= name.size + 3
          })
        )

        var rest = name.repeat(1 + crowded).char_list()
        for cell in covered {
          rest.remove_range(
            0,
            1 + (rest.find(cell.letter) else panic("{cell.letter} hides a line")),
          )
          expect cell.style.color == lit_yellow or cell.style.reverse
        }
      }
    }

    player.skip_disk()
  }
}

test "a circle and the scale bar agree with the ground at every zoom" {
  (zooms, radius) = each((0, 200), (1, 100), (2, 60), (3, 30), (4, 15))
  var player = Player(0)
  screen = player.press("{"+".repeat(zooms)}c{radius}\r")
  (center, lens) = (player.game.desk.cursor, player.game.desk.camera)

  // No dot is nearer the center than the radius, and there's one at each point of the compass.
  dot_size = F64(lens.scale()) / 2.0
  expect (player.paces_to_ink(center, circle_colors) - F64(radius)).abs() <= dot_size
  for (east, south) in [(radius, 0), (-radius, 0), (0, radius), (0, -radius)] {
    rim = Point { x: center.x + east, y: center.y + south }
    expect player.paces_to_ink(rim, circle_colors) <= 2.0 * dot_size
  }

  // The bar's ends are ten cells apart.
  bar = 10 * lens.scale()
  expect screen.contains("├─────────┤ {bar} paces")
  expect lens.cell_of(Point { ..center, x: center.x + bar }).0 == lens.cell_of(center).0 + 10
}

// The traces whose symbols have such a color. The cursor's cell is reversed.
fn Player.traces_where(edit self, suits: fn(Color) -> Bool) -> List<Point> {
  cells = @map_cells()
  @game.search.modern().traces.map(trace => trace.place).filter(place => {
    (column, row) = @game.desk.camera.cell_of(place)
    style = cells[row][column].style
    suits(if style.reverse { style.background } else { style.color })
  })
}

fn is_gray(ink: Color) -> Bool {
  ink is :rgb(red, green, blue) and red == green and green == blue and red < 200
}

fn is_lit(ink: Color) -> Bool { ink == lit_yellow }

test "a barn that's out is a gray ■, under the cursor or not, until the search ends" {
  var player = Player(0)
  expect player.press("\t").contains("coat pegs") and player.traces_where(is_gray) == []
  barn = player.game.desk.cursor
  for keys in ["s", "\t"] {
    _ = player.press(keys)
    expect player.traces_where(is_gray) == [barn] and player.symbol_at(barn) == '■'
  }

  _ = player.press("y")
  expect player.traces_where(is_gray).size == 2
  expect player.press(three_misses).contains("last probe") and player.traces_where(is_gray) == []
}

test "a mound is gray only when it's struck for both of the landmarks that it could be" {
  var player = Player(65)
  _ = player.press("{give_up}\ts")
  expect player.traces_where(is_gray) == []
  _ = player.press("\t\t\ts")
  expect player.traces_where(is_gray) == [player.game.desk.cursor]
}

test "all the look-alikes are lit during a search, and only the landmark after three misses" {
  var player = Player(0, (120, 36))
  barns = player.barns()
  expect player.press("\tjj").count("schoolhouse?") == 3 and player.traces_where(is_lit) == barns

  _ = player.press(three_misses)
  expect player.traces_where(is_lit) == surveyor.compose(0, 1).old_map.places_of(:schoolhouse)
  expect player.map_cells().count(row => text_of(row).contains("schoolhouse")) == 1
}

test "a probe beside a barn doesn't take it off the map" {
  var player = Player(0)
  school = surveyor.compose(0, 1).old_map.places_of(:schoolhouse)[0]
  expect player.press("jjjjjlllll").contains("coat pegs")
  expect player.press("m4,90\rxp").contains("Nothing but earth")
  expect player.symbol_at(school) == '■'
}

test "nothing that the player does at a trace hides it" (
  which: u8,
  zooms: u8,
  actions: List<Action>,
) {
  set_time_limit(120s)
  var player = Player(0)
  modern = copy player.game.search.modern()
  _ = player.press("+".repeat(zooms % 5))
  player.walk_to(modern.traces[which % modern.traces.size].place)

  // A line's end, a circle and a hole all go on top of it.
  _ = player.press("m9,90\rc9\rm9,270\rp")
  for action in actions.first_items(8) { _ = player.act(action) }
  player.session.resize((80, 24))
  _ = player.press("\x1b")
  if player.game.number > 1 or player.game.search.status is not :searching { return }

  (cells, lens) = (player.map_cells(), player.game.desk.camera)
  for trace in modern.traces.filter(each_trace => lens.shows(each_trace.place)) {
    (column, row) = lens.cell_of(trace.place)
    expect cells[row][column].letter == modern_art.symbol_of(trace.remains)
  }
}

test "a line laid after a find is on both maps, and one from the search only on the new" {
  var player = Player(0)
  _ = player.press(first_find)
  player.finish_peeling()
  first = player.game.desk.laid[0]
  along_first = Point { ..first.from, x: first.from.x + 30 }
  expect player.paces_to_ink(along_first, [old_art.red_ink, line_color(:now)]) > 1000.0

  expect player.ruler(after: "m50,0\r") == "line: 50 paces at 0° (back 180°)"
  end = player.game.desk.cursor
  along_second = Point { ..end, y: end.y + 25 }
  expect player.symbol_at(end) == '•' and player.count_on_map("•") == 1
  expect player.paces_to_ink(along_second, [old_art.red_ink]) <= 14.0
  expect player.paces_to_ink(along_first, [old_art.red_ink, line_color(:now)]) > 50.0

  _ = player.press("oll")
  player.finish_peeling()
  expect player.symbol_at(end) == '•'
  for place in [along_first, along_second] {
    expect player.paces_to_ink(place, [line_color(:now)]) <= 14.0
  }
}

test "a circle laid after a find is on the old map" {
  var player = Player(0)
  _ = player.press("{first_find}c100\r")
  player.finish_peeling()
  expect (player.paces_to_ink(player.game.desk.cursor, [old_art.red_ink]) - 100.0).abs() <= 7.0
}

// The color of the one circle that's drawn at this distance from the cursor.
fn Player.circle_color(edit self, radius: Size) -> Color {
  center = @game.desk.cursor
  rim = @cells_along((edit alone) => alone.draw_circle(center, radius, Pen { color: :red }))
  [color] = Set.of(rim.filter(cell => cell.is_line()).map(cell => cell.style.color)).keys()
    else panic("there's no such circle in one color")
  color
}

test "circles of different sizes take three colors in turn" {
  var player = Player(0)
  _ = player.press("c40\rc90\rc140\rc190\r")
  colors = [40, 90, 140, 190].map(radius => player.circle_color(radius))
  expect Set.of(colors[..3]).size == 3 and colors[3] == colors[0] and colors[0] == circle_colors[0]
}

test "a circle is red on the old map, and on the new one is white until it's laid" {
  var player = Player(0)
  for (keys, radius, color) in [
    ("{first_find}c100", 100, old_art.red_ink),
    ("\r", 100, old_art.red_ink),
    ("o", 100, circle_colors[0]),
    ("c60", 60, Color.rgb(255, 255, 255)),
  ] {
    _ = player.press(keys)
    player.finish_peeling()
    expect player.circle_color(radius) == color
  }
}

test "the old map gets whatever is laid after the find, whatever was taken up or laid before" {
  var player = Player(0)
  _ = player.press("\tm60,0\r\t\t\tm97,90\rp")
  player.finish_peeling()
  expect player.count_on_map("•") == 0

  // This is the search's first line again.
  _ = player.press("{each("", "u", "uu", "x")}\t\t\tm60,0\r")
  expect player.count_on_map("•") == 1
  _ = player.press("u")
  expect player.count_on_map("•") == 0
}

test "a struck trace isn't lit or named, and a chosen one stays so" {
  var player = Player(65, (120, 36))
  _ = player.press(give_up)
  mounds = player.candidates_for(:lime_kiln)
  _ = player.press("\t")
  expect Reading.of(edit player).shows(queried_name(:lime_kiln, mounds[0]))
  _ = player.press("sjj")
  map = Reading.of(edit player)
  expect not map.spans_of("lime kiln?").any(span => span.is_near(map.lens.cell_of(mounds[0])))
  expect player.traces_where(is_lit) == mounds[1..]
  expect player.symbol_at(mounds[0]) == '▲'

  // She chooses a lime kiln, and goes on to strike the other two mounds for the windmill.
  _ = player.press("\ty\tsjj")
  expect player.traces_where(is_lit) == mounds[1..] and player.count_on_map("lime kiln?") == 1
  _ = player.press("\t\tsjj")
  expect player.traces_where(is_lit) == [mounds[1]]
  both = [queried_name(:lime_kiln, mounds[1]), queried_name(:windmill, mounds[1])]
  Reading.of(edit player).expect_names_and_symbols(both, player.symbols())
}

test "every chosen trace is lit and named, as well as the one that tab visits" (
  seed: u64,
  skips: [u8; 4],
) {
  set_time_limit(120s)
  var player = Player(seed)
  for _ in 0..3 {
    _ = player.press("c60\rm45,200\r")
    var names = List<Naming>()
    for i, kind in player.game.search.directions().flat_map(direction => direction.sites()) {
      places = player.candidates_for(kind)
      if places.is_empty() { continue }

      _ = player.press("\t".repeat(1 + skips[i] % 3))
      names.push(queried_name(kind, places[skips[i] % 3]))
      Reading.of(edit player).expect_names_and_symbols(names, player.symbols())
      _ = player.press("yjj")
      chosen = names.map(name => name.place).filter(place => place != player.game.desk.cursor)
      expect Set.of(player.traces_where(is_lit)) == Set.of(chosen)
    }

    player.skip_disk()
  }
}

// A valley whose symbols are far closer together than a real one's, so that names compete for room.
fn crowded_valley(edit rng: Rng, lens: Camera) -> (Chart, ModernMap) {
  var places = List<Point>()
  for row in -3..=3 {
    for column in -18..=18 {
      places.push(lens.shifted(ground.sheet_center, i8(column), i8(row)))
    }
  }

  rng.shuffle(edit places)
  sites = SiteKind.all.map(kind => Site { kind, place: places.remove(0) })
  var standing = List<Trace>()
  for remains in Remains.all {
    landmarks = sites.filter(site => traces.remains_of(site.kind) == remains)
    for i in 0..3 {
      standing.push(Trace {
        remains,
        place: landmarks.get(i)?.place else places.remove(0),
        note: "",
      })
    }
  }

  path = places[..4]
  (
    Chart { sites, routes: [Route { kind: :brook, path }] },
    ModernMap { traces: standing, lines: [Line { kind: :stream, path }] },
  )
}

fn reading_of(drawing: Picture, lens: Camera) -> Reading {
  var frame = Frame.new((lens.columns, lens.rows))
  drawing.paint(edit frame)
  Reading { cells: frame.runs().map(runs => glyphs_of(runs)), lens }
}

test "on a crowded map no name is beside the wrong look-alike, or left out while it has a place" (
  seed: u64,
) {
  set_time_limit(120s)
  var rng = random.new(seed)
  for _ in 0..10 {
    var work = Desk()
    work.resize(rng.between(10, 60), rng.between(1, 20))
    for _ in 0..rng.below(5) { work.zoom_in() }
    lens = work.camera
    (old_map, modern) = crowded_valley(edit rng, lens)

    var candidates = modern.candidates().sites, sites = copy old_map.sites
    rng.shuffle(edit candidates)
    rng.shuffle(edit sites)
    during = Scene {
      desk: work,
      scenery: Scenery { seed: u16(rng.below(1 << 16)) },
      modern,
      named_routes: [],
      remaining_for_visited: candidates.filter(candidate => candidate.kind == candidates[0].kind),
      chosen_or_visited: candidates[..3],
      holes: [],
      murmurs: [],
      answer: none,
    }

    searched = reading_of(draw_modern(during), lens)
    searched.expect_no_mix_up(
      modern_names(Set.of(during.remaining_for_visited + during.chosen_or_visited).keys(), "?")
    )
    searched.expect_none_left_out(modern_names(during.chosen_or_visited, "?"))

    // The disk hides a symbol, which may be one of its own landmarks.
    answer = Answer { disk: sites[rng.below(sites.size)].place, landmarks: sites[..3] }
    after = Scene { ..during, answer }
    disk = disk_name(answer.disk)
    now = reading_of(draw_modern(after), lens)
    now.expect_no_mix_up(modern_names(answer.landmarks, ""))
    now.expect_none_left_out(modern_names(answer.landmarks, "") + [disk])

    then = reading_of(draw_old(after, old_map, answer), lens)
    then.expect_no_mix_up(old_names(sites))
    then.expect_none_left_out(old_names(answer.landmarks) + [disk])
  }
}
