// Fields and woods. They are only decoration, and no direction names them.
import random
import shading { noise, vec2 }
import ./ground { Point }

pub type Era = then | now

pub data Scenery { seed: u16 }

// A number that looks random, and is always the same for the same pair.
fn Scenery.dice(self, a: Int, b: Int, sides: u8) -> Int {
  require sides > 0

  var rng = random.stream(@seed, a * 10_000 + b)
  rng.below(sides)
}

// The woods were larger a century ago.
pub fn Scenery.is_wooded(self, place: Point, era: Era) -> Bool {
  (x, y) = (F32(place.x) + F32(@seed % 256) * 90.0, F32(place.y) + F32(@seed / 256) * 90.0)
  density = 0.8 * noise(vec2(x / 95.0, y / 95.0)) + 0.2 * noise(vec2(x / 23.0, y / 23.0))
  density > if era is :then { 0.62 } else { 0.7 }
}

pub fn Scenery.has_tree(self, place: Point, era: Era) -> Bool {
  @dice(place.x, place.y, 4) == 0 and @is_wooded(place, era)
}

// Which of four crops grows at a place. Fields lie in staggered rows.
pub fn Scenery.crop(self, place: Point) -> Int {
  claim 0 <= result < 4

  row = place.y.floor_div(64)
  width = 70 + @dice(row, -1, 60)
  @dice(row, (place.x + @dice(row, -2, 100)).floor_div(width), 4)
}
