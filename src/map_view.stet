// Puts the map together from its layers.
import extra/tui { Color }
import ./app { App }
import ./desk { Desk }
import ./ground { Point }
import ./measuring { Measure }
import ./modern_art
import ./picture { Pen, Picture }
import ./scenery { Scenery }
import ./traces

const suspect_color = Color.rgb(255, 214, 64)
const draft_color = Color.rgb(255, 255, 255)
const line_color = Color.rgb(255, 110, 110)
const circle_colors: [Color; 3] = [:rgb(255, 130, 220), :rgb(255, 160, 50), :rgb(176, 150, 255)]
const cursor_color = Color.rgb(255, 255, 255)

pub fn draw(game: App) -> Picture {
  modern = game.search.modern()
  land = Scenery { seed: u16.wrap(game.seed *% 7 +% game.number *% 12_345) }
  var drawing = modern_art.draw_ground(game.desk.camera, modern, land)
  draw_measures(edit drawing, game.desk)
  modern_art.draw_traces(edit drawing, modern)
  for suspect in game.suspects() {
    remains = traces.remains_of(suspect.kind) else panic("a suspect is a trace")
    drawing.stamp(suspect.place, modern_art.symbol_of(remains), suspect_color)
    drawing.label(suspect.place, "{suspect.kind.title}?", suspect_color)
  }

  label_measures(edit drawing, game.desk.laid)
  modern_art.fill_in(edit drawing, modern, land)
  drawing.highlight(game.desk.cursor, cursor_color)
  drawing
}

// Circles of one size share a color, since they come from the same direction.
fn color_of(measure: Measure, laid: [Measure]) -> Color {
  if measure.tool is :line { return line_color }
  sizes = Set.of(laid.filter(other => other.tool is :circle).map(other => other.paces())).keys()
  position = sizes.find(measure.paces()) else panic("the circle is one of those laid")
  circle_colors[position % circle_colors.size]
}

fn draw_measure(edit drawing: Picture, measure: Measure, color: Color) {
  match measure.tool {
    :line => drawing.draw_path([measure.from, measure.to], Pen { color })
    :circle => drawing.draw_circle(measure.from, measure.paces(), color)
  }
}

fn draw_measures(edit drawing: Picture, work: Desk) {
  for measure in work.laid {
    draw_measure(edit drawing, measure, color_of(measure, work.laid))
  }

  if work.drafted() is some(measure) { draw_measure(edit drawing, measure, draft_color) }
  for measure in work.laid {
    if measure.tool is :line { drawing.stamp(measure.to, '•', line_color) }
  }
}

fn label_measures(edit drawing: Picture, laid: [Measure]) {
  for measure in laid {
    place = match measure.tool {
      :line => Point {
        x: (measure.from.x + measure.to.x) / 2,
        y: (measure.from.y + measure.to.y) / 2,
      }
      :circle => measure.to
    }

    drawing.label(place, "{measure.paces()}", color_of(measure, laid))
  }
}
