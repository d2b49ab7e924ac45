// Puts the map together from its layers.
import extra/tui { Color }
import ./app { App }
import ./modern_art
import ./picture { Picture }
import ./scenery { Scenery }

const cursor_color = Color.rgb(255, 255, 255)

pub fn draw(game: App) -> Picture {
  modern = game.search.modern()
  land = Scenery { seed: u16.wrap(game.seed *% 7 +% game.number *% 12_345) }
  var drawing = modern_art.draw_ground(game.desk.camera, modern, land)
  modern_art.draw_traces(edit drawing, modern)
  modern_art.fill_in(edit drawing, modern, land)
  drawing.highlight(game.desk.cursor, cursor_color)
  drawing
}
