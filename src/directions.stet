// What the old surveyor wrote down about a disk, and which spots agree with it.
import ./chart { Chart, RouteKind, Site, SiteKind }
import ./ground { Degrees, Point }

pub table Compass | degrees: Degrees | title: Str {
  north           | 0                | "north"
  northeast       | 45               | "northeast"
  east            | 90               | "east"
  southeast       | 135              | "southeast"
  south           | 180              | "south"
  southwest       | 225              | "southwest"
  west            | 270              | "west"
  northwest       | 315              | "northwest"
}

pub type Paces = Int where 10 <= it <= 999

pub type Direction =
  // The disk is this far from the landmark, and this way.
  | paced(SiteKind, Paces, Compass)
  | distant(SiteKind, Paces)
  // Seen from the disk, the landmark has this bearing.
  | sighted(SiteKind, Degrees)
  | between(SiteKind, SiteKind)
  | beside(RouteKind)

// The precision that each kind of direction states.
const compass_degrees = 3
const sighting_degrees = 1
const between_paces = 2
pub const beside_paces = 10

fn pacing_error(paces: Paces) -> u8 {
  if paces < 120 { 2 } else { 3 }
}

// Paces and degrees to allow beyond the stated precision.
pub type Slack = u8 where it <= 1

fn is_at_distance(spot: Point, landmark: Point, paces: Paces, slack: Slack) -> Bool {
  error = Int(pacing_error(paces)) + slack
  (paces - error) * (paces - error)
    <= spot.squared_distance(landmark)
    <= (paces + error) * (paces + error)
}

fn any_site(landmarks: Chart, kind: SiteKind, suits: fn(Point) -> Bool) -> Bool {
  landmarks.sites.any(site => site.kind == kind and suits(site.place))
}

// Whether this describes `spot`, for some choice of landmarks on the chart.
pub fn Direction.fits(self, spot: Point, landmarks: Chart, slack: Slack) -> Bool {
  match self {
    :paced(kind, paces, compass) => any_site(landmarks, kind, place => {
      is_at_distance(spot, place, paces, slack)
        and place.degrees_off(compass.degrees, spot) <= F64(compass_degrees + slack)
    })
    :distant(kind, paces) =>
      any_site(landmarks, kind, place => is_at_distance(spot, place, paces, slack))
    :sighted(kind, bearing) => any_site(landmarks, kind, place => {
      spot.degrees_off(bearing, place) <= F64(sighting_degrees + slack)
    })
    :between(one, other) => any_site(landmarks, one, from => {
      any_site(landmarks, other, to => spot.is_near_segment(between_paces + slack, from, to))
    })
    :beside(kind) => landmarks.routes.any(route => {
      route.kind == kind and spot.is_near_path(beside_paces + slack, route.path)
    })
  }
}

pub fn Direction.sites(self) -> List<SiteKind> {
  match self {
    :paced(kind, _, _) | :distant(kind, _) | :sighted(kind, _) => [kind]
    :between(one, other) => [one, other]
    :beside(_) => []
  }
}

// Those of `sites` whose kind the directions name, in the order that they name them.
pub fn sites_named(written: [Direction], sites: [Site]) -> List<Site> {
  written
    .flat_map(direction => direction.sites())
    .flat_map(kind => sites.filter(site => site.kind == kind))
}

pub fn routes_in(written: [Direction]) -> List<RouteKind> {
  written.filter_map(direction => if direction is :beside(kind) { kind } else { none })
}

pub fn Direction.wording(self) -> Text {
  match self {
    :paced(kind, paces, compass) => "{paces} paces {compass.title} of the {kind.title}"
    :distant(kind, paces) => "{paces} paces from the {kind.title}"
    :sighted(kind, bearing) => "where the {kind.title} bears {bearing}°"
    :between(one, other) => "in line between the {one.title} and the {other.title}"
    :beside(kind) => "beside the {kind.title}"
  }
}

pub fn Direction.precision(self) -> Text {
  match self {
    :paced(_, paces, _) => "±{pacing_error(paces)} paces, ±{compass_degrees}°"
    :distant(_, paces) => "±{pacing_error(paces)} paces"
    :sighted(_, _) => "±{sighting_degrees}°"
    :between(_, _) => "±{between_paces} paces"
    :beside(_) => "within {beside_paces} paces"
  }
}
