// Makes up a valley as it was a century ago.
import math { pi, tau }
import random { Rng }
import ./chart { Chart, Route, RouteKind, Site, SiteKind }
import ./ground { Point, sheet_center, sheet_height, sheet_width }

// Sites this far apart never share a cell, even at the widest zoom.
pub const site_spacing = 40
const site_margin = 24
const route_clearance = 12

// A route has a point every `route_step` paces, and is long enough to cross the sheet any way.
const route_step = 8
const route_reach = 520

// A direction across the sheet, through a point.
pub data Axis { origin: Point, angle: F64 }

pub fn Axis.place(self, along: F64, aside: F64) -> Point {
  (sin, cos) = (@angle.sin(), @angle.cos())
  Point.nearest(
    F64(@origin.x) + along * cos - aside * sin,
    F64(@origin.y) + along * sin + aside * cos,
  )
}

pub fn uniform(edit rng: Rng, low: F64, high: F64) -> F64 { low + (high - low) * rng.float() }

pub fn any_place(edit rng: Rng, margin: u8) -> Point {
  require margin < sheet_height / 2

  Point {
    x: rng.between(margin, sheet_width - 1 - Int(margin)),
    y: rng.between(margin, sheet_height - 1 - Int(margin)),
  }
}

// A railway keeps to one long curve, a turnpike wanders, and a brook meanders.
fn lay_route(edit rng: Rng, kind: RouteKind, angle: F64) -> Route {
  axis = Axis { origin: sheet_center, angle }
  side = if rng.chance(0.5) { 1.0 } else { -1.0 }
  offset = uniform(edit rng, 40.0, 110.0)
  (phase, ripple) = (uniform(edit rng, 0.0, tau), uniform(edit rng, 0.0, tau))
  var path = List<Point>()
  for paces in -route_reach..=route_reach by route_step {
    along = F64(paces)
    aside = match kind {
      :railway => offset - along * along / 520.0
      :turnpike =>
        offset + 30.0 * (along / 95.0 + phase).sin() + 6.0 * (along / 37.0 + ripple).sin()
      :brook => offset + 26.0 * (along / 70.0 + phase).sin() + 18.0 * (along / 19.0 + ripple).sin()
    }

    path.push(axis.place(along, side * aside))
  }

  Route { kind, path }
}

// Finds room for a building that's clear of the others and of every path, and that `suits`.
pub fn find_room(
  edit rng: Rng,
  taken: [Point],
  paths: [List<Point>],
  suits: fn(Point) -> Bool,
) -> Point {
  for _ in 0..100_000 {
    place = any_place(edit rng, site_margin)
    if taken.any(other => place.is_within(site_spacing, other)) or not suits(place) { continue }
    if not paths.any(path => place.is_near_path(route_clearance, path)) { return place }
  }

  panic("a valley has room for many more sites than it holds")
}

pub fn settle(edit rng: Rng) -> Chart {
  // The routes head different ways, so that they cross and don't run together.
  var routes = List<Route>(), angle = uniform(edit rng, 0.0, pi)
  for kind in RouteKind.all {
    routes.push(lay_route(edit rng, kind, angle))
    angle += pi / 3.0 + uniform(edit rng, -0.15, 0.15)
  }

  paths = routes.map(route => route.path)
  var sites = List<Site>()

  // The sites that need a route beside them choose first.
  for kind in SiteKind.all.sorted_by(each_kind => each_kind.stands_by is none) {
    taken = sites.map(site => site.place)
    place = find_room(edit rng, taken, paths, spot => {
      kind.stands_by is none
        or routes.any(route => route.kind == kind.stands_by and spot.is_near_path(18, route.path))
    })

    sites.push(Site { kind, place })
  }

  Chart { sites, routes }
}
