// Puts the map together from its layers.
import extra/tui { Color }
import ./app { App }
import ./chart { Chart, RouteKind, Site }
import ./desk { Desk }
import ./directions
import ./ground { Point }
import ./lettering { Lettering, Name }
import ./measuring { Measure, line_ends }
import ./modern_art { lit_yellow }
import ./old_art
import ./picture { Pen, Picture }
import ./scenery { Era, Scenery }
import ./search { Answer }
import ./traces { ModernMap }

const circle_colors: [Color; 3] = [:rgb(255, 130, 220), :rgb(255, 160, 50), :rgb(176, 150, 255)]
const cursor_color = Color.rgb(235, 50, 60)
const cursor_ink = Color.rgb(255, 255, 255)

// The usual gray of a trace that's out is too like the cursor in brightness to be read on it.
const cursor_gray = Color.rgb(72, 72, 72)
const hole_color = Color.rgb(255, 90, 90)

table line_color(era: Era) -> Color {
  :then => old_art.red_ink
  :now  => :rgb(255, 110, 110)
}

table draft_color(era: Era) -> Color {
  :then => old_art.red_ink
  :now  => :rgb(255, 255, 255)
}

// What the map is drawn from. The search itself is left out, so no layer can give it away.
type Scene {
  desk: read Desk,
  scenery: Scenery,
  modern: read ModernMap,
  named_routes: List<RouteKind>,
  // These candidates are lit, and are named where there's clear room.
  remaining_for_visited: List<Site>,
  // These are lit too, and are named even if that covers a line.
  chosen_or_visited: List<Site>,
  holes: [Point],
  murmurs: [Point],
  answer: Answer?,
}

pub fn draw(game: App) -> Picture {
  scene = Scene {
    desk: game.desk,
    scenery: Scenery { seed: u16.wrap(game.seed *% 7 +% u64(game.number) * 12_345) },
    modern: game.search.modern(),
    named_routes: directions.routes_in(game.search.directions()),
    remaining_for_visited: game.remaining_for_visited(),
    chosen_or_visited: game.chosen_or_visited(),
    holes: game.search.probes,
    murmurs: game.search.murmurs,
    answer: game.search.answer(),
  }

  var drawing = draw_modern(scene)
  if game.search.old_map() is some(old_map) and scene.answer is some(answer) and game.peeled > 0 {
    drawing.peel(draw_old(scene, old_map, answer), answer.disk, game.peeled)
  }

  ink = if game.desk.is_out(game.desk.cursor) { cursor_gray } else { cursor_ink }
  drawing.highlight(game.desk.cursor, cursor_color, ink)
  drawing
}

fn draw_old(scene: Scene, old_map: Chart, answer: Answer) -> Picture {
  var drawing = old_art.draw_ground(scene.desk.camera, old_map, scene.named_routes, scene.scenery)
  draw_measures(edit drawing, scene.desk, :then)
  draw_holes(edit drawing, scene)
  old_art.draw_sites(edit drawing, old_map, answer.landmarks.map(site => site.kind))
  var names =
    name_answer(drawing, answer.disk, answer.landmarks.map(old_art.name_of), old_art.red_ink)
  name_measures(edit names, scene.desk, :then)
  old_art.fill_in(edit names, old_map, scene.modern, scene.scenery)
  names.drawing
}

fn draw_modern(scene: Scene) -> Picture {
  var drawing =
    modern_art.draw_ground(scene.desk.camera, scene.modern, scene.named_routes, scene.scenery)
  draw_measures(edit drawing, scene.desk, :now)
  draw_holes(edit drawing, scene)
  modern_art.draw_traces(edit drawing, scene.modern, place => scene.desk.is_out(place))
  var names = match scene.answer {
    some(answer) => {
      light_up(edit drawing, answer.landmarks)
      standing = answer.landmarks.filter_map(site => modern_art.name_of(site))
      name_answer(drawing, answer.disk, standing, lit_yellow)
    }
    none => name_candidates(drawing, scene)
  }

  name_measures(edit names, scene.desk, :now)
  modern_art.fill_in(edit names, scene.modern, scene.scenery)
  names.drawing
}

fn draw_holes(edit drawing: Picture, scene: Scene) {
  for hole in scene.holes {
    drawing.stamp(hole, if scene.murmurs.has(hole) { '*' } else { '×' }, hole_color)
  }
}

// Marks the disk, and names it and its landmarks.
fn name_answer(take drawing: Picture, disk: Point, landmarks: [Name], color: Color) -> Lettering {
  drawing.stamp(disk, '◉', color)
  var names: List<Name> = [Name { place: disk, text: "the disk" }]
  names.extend(landmarks)
  Lettering(drawing, names, color)
}

fn name_candidates(take drawing: Picture, scene: Scene) -> Lettering {
  light_up(edit drawing, scene.remaining_for_visited + scene.chosen_or_visited)
  var names = Lettering(drawing, queried_names(scene.chosen_or_visited), lit_yellow)
  for name in queried_names(scene.remaining_for_visited) { names.add(name, lit_yellow) }
  names
}

fn queried_names(sites: [Site]) -> List<Name> {
  sites.filter_map(site => modern_art.name_of(site, "?"))
}

fn light_up(edit drawing: Picture, sites: [Site]) {
  for site in sites {
    remains = traces.remains_of(site.kind) else continue
    drawing.stamp(site.place, modern_art.symbol_of(remains), lit_yellow)
  }
}

// The old map has one color for all. On the modern one, circles of one size share a color, since
// they come from the same direction. Those that are put away count too, so that a guess changes no
// color.
fn color_of(measure: Measure, laid: [Measure], era: Era) -> Color {
  if era is :then or measure.tool is :line { return line_color(era) }
  sizes = Set.of(laid.filter(other => other.tool is :circle).map(other => other.paces())).keys()
  position = sizes.find(measure.paces()) else panic("the circle is one of those laid")
  circle_colors[position % circle_colors.size]
}

fn draw_measure(edit drawing: Picture, measure: Measure, color: Color) {
  pen = Pen { color, mixes: true }
  match measure.tool {
    :line => drawing.draw_path([measure.from, measure.to], pen)
    :circle => drawing.draw_circle(measure.from, measure.paces(), pen)
  }
}

fn draw_measures(edit drawing: Picture, work: Desk, era: Era) {
  on_map = work.measures_on(era)
  for measure in on_map {
    draw_measure(edit drawing, measure, color_of(measure, work.laid, era))
  }

  if work.drafted() is some(measure) { draw_measure(edit drawing, measure, draft_color(era)) }
  for end in line_ends(on_map) { drawing.stamp(end, '•', line_color(era)) }
}

fn name_measures(edit names: Lettering, work: Desk, era: Era) {
  for measure in work.measures_on(era) {
    names.add(name_of(measure), color_of(measure, work.laid, era))
  }
}

fn name_of(measure: Measure) -> Name {
  place = match measure.tool {
    :line => Point {
      x: (measure.from.x + measure.to.x) / 2,
      y: (measure.from.y + measure.to.y) / 2,
    }
    :circle => measure.to
  }

  Name { place, text: "{measure.paces()}" }
}
