// Places and distances on the ground, in paces. Nothing here knows about the screen or its zoom.

// The sheet is the part of the ground that the maps show, from (0, 0) up to but not including this.
pub const sheet_width = 640
pub const sheet_height = 480

// Roads and measuring lines may run off the sheet, but not this far.
pub type Coordinate = Int where -4000 <= it <= 4000
pub type Degrees = Int where 0 <= it < 360

// x grows to the east, and y to the south.
pub data Point { x: Coordinate, y: Coordinate }

pub const sheet_center = Point { x: sheet_width / 2, y: sheet_height / 2 }

// Returns the nearest whole pace to a place that was worked out in floats.
pub fn Point.nearest(x: F64, y: F64) -> Point {
  Point {
    x: x.round().to_int(-4000, 4000) else panic("a point is far off the sheet"),
    y: y.round().to_int(-4000, 4000) else panic("a point is far off the sheet"),
  }
}

// With a margin, the point also has to be that far from every edge.
pub fn Point.is_on_sheet(self, margin: u8 = 0) -> Bool {
  margin <= @x < sheet_width - Int(margin) and margin <= @y < sheet_height - Int(margin)
}

pub fn Point.squared_distance(self, other: Point) -> Int {
  (@x - other.x) * (@x - other.x) + (@y - other.y) * (@y - other.y)
}

pub fn Point.is_within(self, paces: u16, other: Point) -> Bool {
  @squared_distance(other) <= Int(paces) * Int(paces)
}

// The distance, to the nearest pace.
pub fn Point.paces_to(self, other: Point) -> Size {
  // The true distance is within half a pace of the result. Both sides are doubled and squared.
  spec squared = (@x - other.x) * (@x - other.x) + (@y - other.y) * (@y - other.y)
  claim 4 * squared < (2 * result + 1) * (2 * result + 1)
  claim result == 0 or (2 * result - 1) * (2 * result - 1) <= 4 * squared

  ((4 * @squared_distance(other)).isqrt() + 1) / 2
}

// In degrees clockwise from north, from -180 to 180.
fn Point.exact_bearing_to(self, other: Point) -> F64 {
  F64(other.x - @x).atan2(F64(@y - other.y)).to_degrees()
}

// The bearing, clockwise from north, to the nearest degree.
pub fn Point.bearing_to(self, other: Point) -> Degrees {
  degrees = @exact_bearing_to(other).round().to_int() else panic("a bearing is always a number")
  degrees.floor_mod(360)
}

// How many degrees `other` is to either side of a bearing from here.
pub fn Point.degrees_off(self, bearing: Degrees, other: Point) -> F64 {
  apart = (@exact_bearing_to(other) - F64(bearing)).abs()
  if apart > 180.0 { (360.0 - apart).abs() } else { apart }
}

// Returns the point that's this far away, and as close to the bearing as whole paces allow.
pub fn Point.toward(self, bearing: Degrees, paces: u16) -> Point {
  angle = F64(bearing).to_radians()
  x = F64(@x) + F64(paces) * angle.sin()
  y = F64(@y) - F64(paces) * angle.cos()

  // Rounding each coordinate by itself could change the distance by a pace.
  corners = [
    Point.nearest(x.floor(), y.floor()),
    Point.nearest(x.ceil(), y.floor()),
    Point.nearest(x.floor(), y.ceil()),
    Point.nearest(x.ceil(), y.ceil()),
  ]
  corners
      .filter(corner => @paces_to(corner) == paces)
      .min_by(corner => @degrees_off(bearing, corner))
    else panic("the circle passes within half a pace of a corner")
}

pub fn Point.is_near_segment(self, paces: u8, from: Point, to: Point) -> Bool {
  length_squared = from.squared_distance(to)
  along = (@x - from.x) * (to.x - from.x) + (@y - from.y) * (to.y - from.y)
  if along <= 0 { return @is_within(paces, from) }
  if along >= length_squared { return @is_within(paces, to) }

  across = (@x - from.x) * (to.y - from.y) - (@y - from.y) * (to.x - from.x)
  across * across <= Int(paces) * Int(paces) * length_squared
}

pub fn Point.is_near_path(self, paces: u8, path: [Point]) -> Bool {
  any i in 1..path.size { @is_near_segment(paces, path[i - 1], path[i]) }
}
