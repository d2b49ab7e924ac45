// Puts the map together from its layers.
import extra/tui { Color }
import ./app { App }
import ./modern_art
import ./picture { Picture }
import ./scenery { Scenery }
import ./traces

const suspect_color = Color.rgb(255, 214, 64)
const cursor_color = Color.rgb(255, 255, 255)

pub fn draw(game: App) -> Picture {
  modern = game.search.modern()
  land = Scenery { seed: u16.wrap(game.seed *% 7 +% game.number *% 12_345) }
  var drawing = modern_art.draw_ground(game.desk.camera, modern, land)
  modern_art.draw_traces(edit drawing, modern)
  for suspect in game.suspects() {
    remains = traces.remains_of(suspect.kind) else panic("a suspect is a trace")
    drawing.stamp(suspect.place, modern_art.symbol_of(remains), suspect_color)
    drawing.label(suspect.place, "{suspect.kind.title}?", suspect_color)
  }

  modern_art.fill_in(edit drawing, modern, land)
  drawing.highlight(game.desk.cursor, cursor_color)
  drawing
}
