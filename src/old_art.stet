// How the old map looks: ink on paper, with the modern map showing faintly over it.
import extra/tui { Color }
import ./camera { Camera }
import ./chart { Chart, RouteKind, Site, SiteKind }
import ./ground { Point }
import ./lettering { Lettering, Name }
import ./picture { Pen, Picture }
import ./scenery { Scenery }
import ./traces { ModernMap }

pub const red_ink = Color.rgb(176, 36, 24)
const ink = Color.rgb(52, 36, 22)
const paper = Color.rgb(232, 217, 181)
const green_wash = Color.rgb(212, 209, 164)
const trees = Color.rgb(150, 156, 104)
const ghost = Color.rgb(182, 174, 156)

table symbol_of(kind: SiteKind) -> Char {
  :schoolhouse or :inn or :smithy => '■'
  :chapel                         => '†'
  :watermill                      => '☼'
  :windmill                       => 'X'
  :lime_kiln                      => '▲'
  :well                           => '○'
  :great_oak                      => '♣'
  :flagstaff or :signal_post      => '¶'
}

table color_of(kind: RouteKind) -> Color {
  :railway  => ink
  :turnpike => :rgb(164, 90, 36)
  :brook    => :rgb(48, 100, 156)
}

fn draw_route(edit drawing: Picture, kind: RouteKind, path: [Point]) {
  color = color_of(kind)
  drawing.draw_path(path, Pen { color, spread: if kind is :turnpike { 0.6 } else { 0.0 } })
  if kind is :railway {
    drawing.draw_path(path, Pen { color, dash: 1.0, gap: 4.0, spread: 1.0 })
  }
}

// The routes that the directions `named` go on top.
pub fn draw_ground(
  camera: Camera,
  old_map: Chart,
  named: [RouteKind],
  scenery: Scenery,
) -> Picture {
  var drawing =
    Picture(camera, place => if scenery.is_wooded(place, :then) { green_wash } else { paper })
  for route in old_map.routes.sorted_by(each_route => named.has(each_route.kind)) {
    draw_route(edit drawing, route.kind, route.path)
  }

  drawing
}

// The landmarks that the directions `named` are in red.
pub fn draw_sites(edit drawing: Picture, old_map: Chart, named: [SiteKind]) {
  for site in old_map.sites {
    drawing.stamp(
      site.place,
      symbol_of(site.kind),
      if named.has(site.kind) { red_ink } else { ink },
    )
  }
}

pub fn name_of(site: Site) -> Name {
  Name { place: site.place, text: site.kind.title, subject: :landmark(symbol_of(site.kind)) }
}

// Names, the modern lines and trees go wherever there's still room, so draw them last.
pub fn fill_in(edit names: Lettering, old_map: Chart, modern: ModernMap, scenery: Scenery) {
  for site in old_map.sites { names.add(name_of(site), ink) }
  for route in old_map.routes {
    for point in route.path.filter(place => place.is_on_sheet(40)) {
      names.add(Name { place: point, text: route.kind.title }, color_of(route.kind))
      if names.has_name(point) { break }
    }
  }

  for line in modern.lines {
    names.drawing.draw_path(line.path, Pen { color: ghost, is_faint: true })
  }

  names.scatter(trees, place => if scenery.has_tree(place, :then) { '♣' } else { none })
}
