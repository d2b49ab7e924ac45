// The screen: a title, the map, the notebook, and a few lines about what's under the cursor.
part secrecy

import extra/term_ui as ui
import extra/tui { Color, Run, Style }
import ./app { App, Command, Refusal }
import ./camera { Camera }
import ./desk { Desk }
import ./dialogs
import ./directions
import ./ground { Point }
import ./keys
import ./map_view
import ./measuring { Draft, Fault, Field, Measure }
import ./notebook
import ./search { Search, murmur_reach }
import ./surveyor { disks_per_season }
import ./traces { Line, LineKind, Trace, remains_of }

const brass = Color.rgb(232, 184, 80)
const plain = Style {}
const muted = Style { dim: true }
const strong = Style { color: brass, bold: true }

const first_hint = "Which barn was the school? Press tab to visit each, and m to measure from it."

const peel_interval = 35ms
const scale_bar_columns = 10

// The title bar, and the three rows under the map.
const rows_of_text = 4

// A line's name is shown when the cursor is this many paces from it.
const line_notice_paces = 20

// Any trace that shares the cursor's cell is this near, even at the widest zoom.
const trace_notice_paces = 35

// This runs again after every key or timer, so the game changes only inside a handler.
pub fn show(edit game: App) {
  ui.intercept_keys(event => {
    if game.dialog is not none { return false }
    game.perform(keys.command_for(event) else return false)
    true
  })

  if game.is_peeling() and ui.every("peel", peel_interval) { game.peel() }

  // The map's size sets its scale, so the game has to know it before anything is drawn.
  ui.with_size((columns, rows) => {
    game.resize_map(max(columns - notebook.width, 0), max(rows - rows_of_text, 1))
    draw(game)
  })

  dialogs.show(edit game)
}

fn draw(game: App) {
  title_bar(game)
  ui.row(height: :fill, () => {
    ui.canvas((edit frame) => map_view.draw(game).paint(edit frame))
    notebook.show(notebook.Page.of(game))
  })

  ui.styled_text(under_cursor(game), wraps: false)
  ui.styled_text(news(game), wraps: false)
  key_line(bindings_for(game))
}

fn title_bar(game: App) {
  ui.row(gap: 2, () => {
    ui.label("The Old Survey Mark", style: strong)
    ui.label("disk {game.number} of {disks_per_season}")
    ui.label(probe_count(game.search))
    ui.spacer()
    ui.label(scale_bar(game.desk.camera))
  })
}

fn probe_count(hunt: Search) -> Text {
  "probes {"●".repeat(hunt.probes_left())}{"○".repeat(hunt.probes.size)}"
}

// The bar runs from the middle of its first cell to the middle of its last.
fn scale_bar(lens: Camera) -> Text {
  "N↑ ├{"─".repeat(scale_bar_columns - 1)}┤ {scale_bar_columns * lens.scale()} paces"
}

// What the player is told about a spot or a measurement doesn't depend on the zoom or the window.
pub proof fn words_ignore_the_view(one: App, other: App) {
  require one.differs_only_in_view(other)

  claim identical(under_cursor(one), under_cursor(other))
  claim identical(news(one), news(other))
}

fn under_cursor(game: App) -> List<Run> {
  (modern, cursor) = (game.search.modern(), game.desk.cursor)
  if game.search.known_sites().first_where(site => site.place == cursor) is some(site) {
    fate = remains_of(site.kind).map(remains => "now a {remains.title}") else "gone without trace"
    return [Run { text: "{site.kind.title}: ", style: strong }, Run { text: fate }]
  }

  if modern.traces.first_where(trace => trace.place == cursor) is some(trace) {
    return [Run { text: "{trace.remains.title}: ", style: strong }, Run { text: trace.note }]
  }

  nearby = if game.search.status is :searching {
    named = directions.routes_in(game.search.directions())
    trace_near(cursor, modern.traces)
      + lines_near(cursor, modern.lines.filter(line => named.has(line.kind.may_be)))
      + lines_near(cursor, modern.lines.filter(line => not named.has(line.kind.may_be)))
  } else {
    lines_near(cursor, modern.lines)
  }

  if nearby.is_empty() { [Run { text: "open country", style: muted }] } else { nearby }
}

// Says how far off the nearest trace is, since the cursor may seem to be on it.
fn trace_near(cursor: Point, standing: [Trace]) -> List<Run> {
  nearest = standing.min_by(trace => cursor.squared_distance(trace.place)) else return []
  if not cursor.is_within(trace_notice_paces, nearest.place) { return [] }

  distance = cursor.paces_to(nearest.place).with_noun("pace", "paces")
  [Run { text: "{nearest.remains.title}: ", style: strong }, Run { text: "{distance} away   " }]
}

// Names every kind of line that's close by, since one may run on top of another on the screen.
fn lines_near(cursor: Point, lines: [Line]) -> List<Run> {
  var runs = List<Run>(), named = Set<LineKind>()
  for paces in u8(1)..=line_notice_paces {
    for line in lines {
      if named.has(line.kind) or not cursor.is_near_path(paces, line.path) { continue }
      _ = named.add(line.kind)
      runs.push(Run { text: "{line.kind.title}: ", style: strong })
      runs.push(Run { text: "within {Int(paces).with_noun("pace", "paces")}   " })
    }
  }

  runs
}

table excuse_for(refusal: Refusal) -> Str {
  :last_trace  => "It has to be one of them."
  :no_crossing => "No measurements cross on the map."
  :no_change   => "Nothing to take back."
}

fn news(game: App) -> List<Run> {
  if game.refusal is some(refusal) { return [Run { text: excuse_for(refusal), style: strong }] }
  if game.desk.draft is not none or not game.desk.laid_since_search().is_empty() {
    return ruler_reading(game.desk)
  }

  text = match (game.search.status, game.probed) {
    (:found, _) => "Brass! You brush the earth from the disk, and the old map shows through."
    (:lost, _) => "That was your last probe. The map now shows the disk and its landmarks."
    (_, some(:murmur)) =>
      "No disk here, but the detector murmurs: it's within {murmur_reach} paces."
    (_, some(:silence)) => "Nothing but earth, and not a murmur from the detector."
    (_, some(:already_tried(murmured))) => {
      heard = if murmured { "murmured" } else { "was silent" }
      "You have already probed this very spot. The detector {heard}."
    }
    _ if game.number == 1 and game.desk.laid.is_empty() => first_hint
    else => return ruler_reading(game.desk)
  }

  [Run { text, style: strong }]
}

fn ruler_reading(work: Desk) -> List<Run> {
  if work.draft is some(draft) {
    reading = reading_of(draft.measure(work.cursor)) catch fault { complaint_about(fault) }
    return [Run { text: "{reading}   ", style: strong }, Run { text: typed_so_far(draft) }]
  }

  last = work.showing().last() else return []
  [Run { text: reading_of(last) }]
}

fn reading_of(measure: Measure) -> Text {
  length = measure.paces().with_noun("pace", "paces")
  match measure.tool {
    :circle => "circle: radius {length}"
    :line => {
      warning = if measure.to.is_on_sheet() { "" } else { ", ends off the map" }
      "line: {length} at {measure.bearing()}° (back {(measure.bearing() + 180) % 360}°){warning}"
    }
  }
}

fn complaint_about(fault: Fault) -> Text {
  match fault {
    :not_whole => "whole numbers only"
    :too_large(field) => "too large: {field.most}{field.unit} at most"
  }
}

// The number that's being typed, and the other one too if that needs correcting.
fn typed_so_far(draft: Draft) -> Text {
  current = draft.field()
  other: Field = if current is :paces { :bearing } else { :paces }
  prompt = "type the {current.name}: {draft.as_typed(current)}_"
  if draft.fault_in(other) is not none {
    "{other.name}: {draft.as_typed(other)}   {prompt}"
  } else {
    prompt
  }
}

fn bindings_for(game: App) -> List<(Str, Str)> {
  match game.desk.draft?.tool {
    some(:line) => [
      ("arrows tab", "stretch"),
      ("0-9", "paces"),
      (",", "bearing"),
      ("enter", "lay"),
      ("esc", "cancel"),
    ]
    some(:circle) => [
      ("arrows tab", "stretch"),
      ("0-9", "paces"),
      ("enter", "lay"),
      ("esc", "cancel"),
    ]
    none if game.search.status is :found => [
      ("n", "move on"),
      ("o", "old or new map"),
      ("+ -", "zoom"),
      ("q", "quit"),
    ]
    none if game.search.status is :lost => [("n", "move on"), ("+ -", "zoom"), ("q", "quit")]
    none => [
      ("tab", "visit"),
      ("+ -", "zoom"),
      ("m", "line"),
      ("c", "circle"),
      ("r", "repeat"),
      ("p", "probe"),
      ("?", "help"),
      ("q", "quit"),
    ]
  }
}

fn key_line(bindings: [(Str, Str)]) {
  var runs = List<Run>()
  for (key, action) in bindings {
    runs.push(Run { text: key, style: plain })
    runs.push(Run { text: " {action}  ", style: muted })
  }

  ui.styled_text(runs, wraps: false)
}
