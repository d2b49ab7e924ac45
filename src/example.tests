// The brief's own example, laid out by hand: forty paces north of the schoolhouse, beside the
// railway.
import ./chart { Chart, Route, RouteKind, Site, SiteKind }
import ./directions { Direction }
import ./ground { Point }
import ./survey { Survey }
import ./traces { Line, ModernMap, Trace }

pub const school = Point { x: 200, y: 240 }
pub const other_barn = Point { x: 400, y: 300 }
pub const disk = Point { x: 200, y: 200 }
pub const written: List<Direction> = [:paced(:schoolhouse, 40, :north), :beside(:railway)]

fn across(y: u8) -> List<Point> { [Point { x: -9, y }, Point { x: 650, y }] }

// The other landmarks stand in a row along the south edge.
pub fn old_map() -> Chart {
  Chart {
    sites: SiteKind.all.map(kind => Site {
      kind,
      place: if kind is :schoolhouse { school } else { Point { x: 50 * Int(kind), y: 440 } },
    }),
    routes: RouteKind.all.map(kind => Route {
      kind,
      path: across(if kind is :railway { 195 } else { 40 }),
    }),
  }
}

pub fn modern() -> ModernMap {
  ModernMap {
    traces: [
      Trace { remains: :barn, place: school, note: "Coat pegs." },
      Trace { remains: :stump, place: Point { x: 300, y: 100 }, note: "Moss." },
      Trace { remains: :barn, place: other_barn, note: "Steel." },
    ],
    lines: [Line { kind: :hedge, path: across(195) }],
  }
}

pub fn example_survey() -> Survey {
  Survey.checked(old_map(), modern(), disk, written) else panic("the example is fair")
}
