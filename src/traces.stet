// The modern map, and the field guide that says what the old landmarks look like on it.
import ./chart { Chart, Route, RouteKind, Site, SiteKind }
import ./ground { Point }

pub table Remains | title: Str {
  barn            | "barn"
  cottage         | "cottage"
  ruin            | "ruin"
  mound           | "mound"
  hollow          | "hollow"
  stump           | "stump"
}

pub table LineKind | title: Str | may_be: RouteKind {
  hedge            | "hedge"    | :railway
  road             | "road"     | :turnpike
  footpath         | "footpath" | :turnpike
  stream           | "stream"   | :brook
  reeds            | "reeds"    | :brook
}

// Timber leaves nothing behind.
pub table remains_of(kind: SiteKind) -> Remains? {
  :schoolhouse               => :barn
  :inn or :smithy            => :cottage
  :chapel or :watermill      => :ruin
  :windmill or :lime_kiln    => :mound
  :well                      => :hollow
  :great_oak                 => :stump
  :flagstaff or :signal_post => none
}

// `note` is what the player sees when she stands there.
pub data Trace { remains: Remains, place: Point, note: Text }
pub data Line { kind: LineKind, path: List<Point> }

// All that the player can see. It doesn't record which of its traces were landmarks.
pub data ModernMap { traces: List<Trace>, lines: List<Line> }

// At the closest zoom, lines that are farther apart than this never share a cell.
const line_clearance = 4

// Whether a trace of this route passes through the spot, with no other line there to hide it.
pub fn ModernMap.shows_route_at(self, kind: RouteKind, spot: Point) -> Bool {
  @lines.any(line => line.kind.may_be == kind and spot.is_near_path(1, line.path))
    and not @lines.any(
      line => line.kind.may_be != kind and spot.is_near_path(line_clearance, line.path)
    )
}

// A candidate is something on the map, taken for one landmark that it could be by the field guide
// alone. A trace that could be two landmarks is two candidates.
pub fn ModernMap.candidates(self) -> Chart {
  var sites = List<Site>()
  for kind in SiteKind.all {
    for trace in @traces {
      if remains_of(kind) == trace.remains { sites.push(Site { kind, place: trace.place }) }
    }
  }

  Chart { sites, routes: @lines.map(line => Route { kind: line.kind.may_be, path: line.path }) }
}
