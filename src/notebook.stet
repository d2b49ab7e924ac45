// The panel beside the map: the old directions, and below them the field guide to their landmarks.
import extra/term_ui as ui
import extra/tui { Run, Style }
import ./app { App }
import ./chart { RouteKind, SiteKind }
import ./directions { Direction }
import ./guesses { Guesses }
import ./modern_art { lit_yellow, pen_for, symbol_of }
import ./search { Answer }
import ./traces { LineKind, remains_of }

pub const width = 34
const name_width = 12

const paper = Style { color: :rgb(58, 42, 26), background: :rgb(232, 217, 181) }
const faded_ink = Style { ..paper, color: :rgb(122, 96, 62) }
const heading = Style { dim: true }
const being_visited = Style { color: lit_yellow, bold: true }

table line_sample(kind: LineKind) -> Str {
  :hedge              => "⠒⠒"
  :road or :stream    => "⠶⠶"
  :footpath or :reeds => "⠒⠐"
}

// What the notebook is written from. `visited` is the landmark whose traces the player is visiting.
pub type Page { written: [Direction], visited: SiteKind?, guesses: read Guesses, answer: Answer? }

pub fn Page.of(game: App) -> Page {
  Page {
    written: game.search.directions(),
    visited: game.visited()?.kind,
    guesses: game.desk.guesses,
    answer: game.search.answer(),
  }
}

pub fn show(page: Page) {
  ui.column(width: :fixed(width), () => {
    ui.column(padding: (1, 0), style: paper, () => old_directions(page.written))
    ui.column(padding: (1, 0), () => {
      ui.label("")
      field_guide(page)
    })
  })
}

fn old_directions(written: [Direction]) {
  ui.label("The disk lies", style: Style { ..paper, bold: true })
  for direction in written {
    ui.row(() => {
      ui.label("· ", style: paper, width: :fixed(2))

      // The precision is kept together on one line.
      precision = direction.precision().replace(" ", "\u{a0}")
      ui.styled_text(
        [
          Run { text: "{direction.wording()} ", style: paper },
          Run { text: precision, style: faded_ink },
        ],
        width: :fill,
      )
    })
  }
}

fn field_guide(page: Page) {
  ui.label("What to look for today", style: heading)
  for direction in page.written {
    for kind in direction.sites() { site_entry(page, kind) }
    if direction is :beside(kind) { route_entry(kind) }
  }
}

fn site_entry(page: Page, kind: SiteKind) {
  is_visited = page.visited == kind
  name = kind.title.pad_end(name_width)
  remains = remains_of(kind) else {
    style = if is_visited { being_visited } else { heading }
    return ui.label("{name}gone without trace", style: style)
  }

  style = if is_visited { being_visited } else { Style {} }
  ui.label("{name}{symbol_of(remains)} {remains.title}{guess_note(page, kind)}", style: style)
}

fn guess_note(page: Page, kind: SiteKind) -> Text {
  left = page.guesses.remaining(kind)
  if left is [only] {
    answer = page.answer else return ", chosen"
    return if answer.landmarks.has(only) { ", right" } else { ", wrong" }
  }

  is_narrowed = page.guesses.struck.any(candidate => candidate.kind == kind)
  if is_narrowed and page.answer is none { ", {left.size} left" } else { "" }
}

fn route_entry(kind: RouteKind) {
  var runs: List<Run> = [Run { text: kind.title.pad_end(name_width) }]
  for line in LineKind.all.filter(each_line => each_line.may_be == kind) {
    if runs.size > 1 { runs.push(Run { text: " " }) }
    runs.push(Run {
      text: "{line_sample(line)} {line.title}",
      style: Style { color: pen_for(line).color },
    })
  }

  ui.styled_text(runs, wraps: false)
}
