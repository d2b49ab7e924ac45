import ./chart { Chart, Route }
import ./example { other_barn, school }
import ./ground { Point }
import ./player { Action, Player, three_misses }
import ./survey { Survey }
import ./traces { ModernMap, Trace }

test "no command skips a search, or cuts a season short" {
  var game = App(0)
  game.perform(:probe)
  before = copy game.search
  game.perform(each(Command.move_on, :start_new_season))
  expect game.seed == 0 and game.number == 1 and game.search == before
}

test "a new season waits for the end of the fifth search" {
  var player = Player(0)
  for number in 1..=5 {
    player.game.perform(:start_new_season)
    player.lose_search()
    expect player.game.seed == 0
      and player.game.number == number
      and player.game.search.status is :lost
    if number < 5 { player.game.perform(:start_new_season) }
    player.game.perform(:move_on)
  }

  expect player.game.outcomes() == List.filled(5, Outcome.lost)
  player.game.perform(:start_new_season)
  expect player.game.seed == 1 and player.game.number == 1 and player.game.outcomes().is_empty()
}

test "each disk is the one that its season and number name" {
  var player = Player(7)
  player.lose_search()
  expect player.game.search.answer()?.disk == surveyor.compose(7, 1).disk
  player.game.perform(:move_on)
  player.lose_search()
  expect player.game.search.answer()?.disk == surveyor.compose(7, 2).disk
}

test "a search never opens with the cursor in a trace's cell but off the trace" (
  seed: u64,
  number: DiskNumber,
) {
  set_time_limit(120s)
  var game = App.after(seed, List.filled(number - 1, Outcome.lost))
  for scale in 1..=16 {
    game.resize_map(640.ceil_div(scale), 240)
    (lens, cursor) = (game.desk.camera, game.desk.cursor)
    expect lens.scale() == scale
    for trace in game.search.modern().traces {
      expect trace.place == cursor or lens.cell_of(trace.place) != lens.cell_of(cursor)
    }
  }
}

// A game whose first disk was laid out by hand.
fn game_on(take fair: Survey) -> App {
  hunt = Search(fair)
  App { seed: 0, number: 1, earlier: [], desk: desk_for(hunt), search: hunt }
}

fn example_player(zooms: Size) -> Player {
  var player = Player.of(game_on(example.example_survey()), (81, 24))
  _ = player.press("+".repeat(zooms))
  player
}

test "the cursor lands exactly on a trace at every zoom, and can leave it" {
  var player = example_player(each(0..5))
  player.walk_to(school)
  expect player.game.desk.cursor == school
  _ = player.press("l")
  expect player.game.desk.cursor
    == Point { ..school, x: school.x + player.game.desk.camera.scale() }
}

test "the distance between two traces is the same at any two zooms" {
  var player = example_player(each(0..5))
  player.walk_to(school)
  _ = player.press("m{"-".repeat(each(0..3))}")
  player.walk_to(other_barn)
  _ = player.press("m")
  expect player.game.desk.laid.map(measure => (measure.paces(), measure.bearing())) == [(209, 107)]
}

// A game on one of two surveys that have the same modern map and directions. The disk is midway
// between two barns, so either can have been the school. The two disks are in different cells at
// every zoom, and the two old maps share only the great oak.
fn twin(is_first: Bool) -> App {
  (south_barn, north_barn) = (Point { x: 196, y: 236 }, Point { x: 196, y: 156 })
  stump = Point { x: 296, y: 196 }
  modern = ModernMap {
    ..example.modern(),
    traces: [
      Trace { remains: :barn, place: north_barn, note: "Straw." },
      Trace { remains: :barn, place: south_barn, note: "Brick." },
      Trace { remains: :stump, place: stump, note: "Moss." },
    ],
  }

  shift = if is_first { 0 } else { 2 }
  old_map = Chart {
    sites: example.old_map().sites.map(site => Site {
      ..site,
      place: match site.kind {
        :schoolhouse => if is_first { south_barn } else { north_barn }
        :great_oak => stump
        else => Point { x: site.place.x + 10 * shift, y: site.place.y - 20 * shift }
      },
    }),
    routes: example.old_map().routes.map(route => Route {
      ..route,
      path: route.path.map(point => Point { ..point, y: point.y + shift }),
    }),
  }

  disk = Point { x: 195 + shift, y: 195 + shift }
  fair = Survey.checked(old_map, modern, disk, [
    :distant(:schoolhouse, 40),
    :paced(:great_oak, 100, :west),
    :beside(:railway),
  ])

  game_on(fair else panic("each twin is fair"))
}

test "two disks with the same clues look the same at every zoom, until a find" {
  var one = Player.of(twin(true)), other = Player.of(twin(false))
  for keys in ["", "\t", "\t", "p", "\t", "m100,270", "\r", "o", "?", "?"] {
    expect one.look(keys).runs() == other.look(keys).runs()
    for zoom in "++++----".chars {
      expect one.look("{zoom}").runs() == other.look("{zoom}").runs()
    }
  }

  (first, second) = (one.press("p"), other.press("p"))
  expect first.contains("Brass!") and second.contains("Brass!") and first != second
}

test "a right guess looks just like a wrong one, until the search ends" {
  var one = Player.of(twin(true)), other = Player.of(twin(false))
  for key in "\tc40\rs\tsye\t\ty\tm100,270\r".chars {
    expect one.look("{key}").runs() == other.look("{key}").runs()
  }

  endings = [one.press("\t{three_misses}"), other.press("\t{three_misses}")]
  expect endings.count(screen => screen.contains("■ barn, right")) == 1
  expect endings.count(screen => screen.contains("■ barn, wrong")) == 1
}

test "no keys or window size tell two such disks apart" (actions: List<Action>) {
  set_time_limit(120s)
  var one = Player.of(twin(true)), other = Player.of(twin(false))
  for action in actions.first_items(40) {
    (first, second) = (one.act(action), other.act(action))

    // The end of a search, or a probe that only one disk heard, may rightly tell them apart.
    if one.game.search.status is not :searching or one.game.number > 1 { return }
    if one.game.search.murmurs != other.game.search.murmurs { return }
    expect first.runs() == second.runs() and first.cursor == second.cursor
  }
}
