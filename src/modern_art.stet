// How the modern map looks.
import extra/tui { Color }
import ./camera { Camera }
import ./chart { RouteKind, Site }
import ./ground { Point }
import ./lettering { Lettering, Name }
import ./picture { Pen, Picture }
import ./scenery { Scenery }
import ./traces { LineKind, ModernMap, Remains, remains_of }

const crops: [Color; 4] = [:rgb(30, 44, 32), :rgb(37, 48, 31), :rgb(44, 47, 33), :rgb(33, 42, 37)]
const woodland = Color.rgb(18, 36, 26)
const trees = Color.rgb(46, 84, 56)
const name_gray = Color.rgb(150, 158, 140)
const symbols = Color.rgb(240, 226, 200)
pub const out_gray = Color.rgb(128, 128, 128)

// This lights up candidates, the answer, and the field guide's line for the landmark being visited.
pub const lit_yellow = Color.rgb(255, 214, 64)

pub table symbol_of(remains: Remains) -> Char {
  :barn    => '■'
  :cottage => '⌂'
  :ruin    => '#'
  :mound   => '▲'
  :hollow  => '○'
  :stump   => '¤'
}

pub table pen_for(kind: LineKind) -> Pen {
  :hedge    => Pen { color: :rgb(112, 200, 90) }
  :road     => Pen { color: :rgb(176, 176, 184), spread: 0.6 }
  :footpath => Pen { color: :rgb(216, 170, 112), dash: 3.0, gap: 2.0 }
  :stream   => Pen { color: :rgb(84, 150, 240), spread: 0.4 }
  :reeds    => Pen { color: :rgb(96, 204, 196), dash: 2.0, gap: 1.0 }
}

// The field guide goes by symbol and color, so no two kinds may share one.
claim every one: Remains {
  every other: Remains { one == other or symbol_of(one) != symbol_of(other) }
}

claim every one: LineKind {
  every other: LineKind { one == other or pen_for(one).color != pen_for(other).color }
}

// The lines that could be a route that the directions `named` go on top.
pub fn draw_ground(
  camera: Camera,
  modern: ModernMap,
  named: [RouteKind],
  scenery: Scenery,
) -> Picture {
  var drawing = Picture(camera, place => {
    if scenery.is_wooded(place, :now) { woodland } else { crops[scenery.crop(place)] }
  })

  for line in modern.lines.sorted_by(each_line => named.has(each_line.kind.may_be)) {
    drawing.draw_path(line.path, pen_for(line.kind))
  }

  drawing
}

pub fn draw_traces(edit drawing: Picture, modern: ModernMap, is_out: fn(Point) -> Bool) {
  for trace in modern.traces {
    color = if is_out(trace.place) { out_gray } else { symbols }
    drawing.stamp(trace.place, symbol_of(trace.remains), color)
  }
}

// A landmark that left no trace has nothing to name.
pub fn name_of(site: Site, suffix: Str = "") -> Name? {
  symbol = symbol_of(try remains_of(site.kind))
  Name { place: site.place, text: "{site.kind.title}{suffix}", subject: :landmark(symbol) }
}

// Names and trees go wherever there's still room, so draw them last.
pub fn fill_in(edit names: Lettering, modern: ModernMap, scenery: Scenery) {
  for trace in modern.traces {
    symbol = symbol_of(trace.remains)
    name = Name { place: trace.place, text: trace.remains.title, subject: :trace(symbol) }
    names.add(name, name_gray)
  }

  names.scatter(trees, place => if scenery.has_tree(place, :now) { '♣' } else { none })
}
