// The landmarks that directions can name, and where they stand.
import ./ground { Point }

pub table RouteKind | title: Str {
  railway           | "railway"
  turnpike          | "turnpike"
  brook             | "brook"
}

pub table SiteKind | title: Str    | stands_by: RouteKind? {
  schoolhouse      | "schoolhouse" | none
  chapel           | "chapel"      | none
  watermill        | "watermill"   | :brook
  inn              | "inn"         | :turnpike
  smithy           | "smithy"      | :turnpike
  windmill         | "windmill"    | none
  lime_kiln        | "lime kiln"   | none
  well             | "well"        | none
  great_oak        | "great oak"   | none
  flagstaff        | "flagstaff"   | none
  signal_post      | "signal post" | :railway
}

pub data Site { kind: SiteKind, place: Point }
pub data Route { kind: RouteKind, path: List<Point> }

// The old map is a chart with one landmark of each kind. The modern map's candidates make a chart
// too, with several of some kinds and none of others.
pub data Chart { sites: List<Site>, routes: List<Route> }

pub fn Chart.places_of(self, kind: SiteKind) -> List<Point> {
  @sites.filter(site => site.kind == kind).map(site => site.place)
}

pub fn Chart.has_one_of_each(self) -> Bool {
  SiteKind.all.all(kind => @sites.count(site => site.kind == kind) == 1)
    and RouteKind.all.all(kind => @routes.count(route => route.kind == kind) == 1)
}
