// Sets disks and writes their directions. It only proposes: `Survey.checked` decides.
import random { Rng }
import ./century
import ./chart { Chart, RouteKind, Site, SiteKind }
import ./directions { Compass, Direction, Paces }
import ./ground { Point }
import ./survey { Survey }
import ./traces { ModernMap, remains_of }
import ./valley

pub const disks_per_season = 5

// Disks are numbered from 1, and the later ones are harder.
pub type DiskNumber = Int where 1 <= it <= disks_per_season

// A kind of direction to write. `lost` is a distance from something that has left no trace.
type Form = from_school | paced | distant | sighted | between | beside(RouteKind) | lost

// A spot is tested against the directions in this order, so the quickest to test come first.
fn recipes(number: DiskNumber) -> List<List<Form>> {
  match number {
    1 => [[:from_school, :beside(:railway)]]
    2 => [[:distant, :distant, :beside(:turnpike)], [:paced, :beside(:brook)]]
    3 => [[:distant, :between, :beside(:brook)], [:lost, :paced, :between]]
    4 => [[:lost, :distant, :sighted, :beside(:turnpike)], [:distant, :sighted, :between]]
    5 => [[:lost, :distant, :distant, :distant], [:lost, :distant, :sighted, :sighted]]
  }
}

// The chance that a close look at a trace tells the player nothing.
table weathering(number: DiskNumber) -> F64 {
  1 => 0.0
  2 => 0.25
  3 => 0.45
  4 => 0.6
  5 => 0.8
}

// A surveyor doesn't pace from a landmark that's next to the disk, or across the whole valley.
const nearest_landmark = 30
const farthest_landmark = 220
const farthest_compass_pacing = 110

const disk_margin = 30
const spots_per_valley = 4000
const max_valleys = 10_000

// Everything of this form that the surveyor might try writing about the disk. Some of it is false.
fn drafts(edit rng: Rng, form: Form, disk: Point, in_sight: [Site]) -> List<Direction> {
  var written = List<Direction>()
  if form is :beside(kind) { written.push(:beside(kind)) }
  for site in in_sight {
    if (remains_of(site.kind) is none) != (form is :lost) { continue }

    // He miscounts a little.
    paces = Paces(site.place.paces_to(disk) + rng.between(-1, 1))
    match form {
      :from_school | :paced => if form is :paced or site.kind is :schoolhouse {
        if paces <= farthest_compass_pacing {
          for compass in Compass.all { written.push(:paced(site.kind, paces, compass)) }
        }
      }
      :distant | :lost => written.push(:distant(site.kind, paces))
      :sighted => written.push(:sighted(site.kind, disk.bearing_to(site.place)))
      :between => for other in in_sight {
        if remains_of(other.kind) is not none and other.kind != site.kind {
          written.push(:between(site.kind, other.kind))
        }
      }
      :beside(_) => {}
    }
  }

  written
}

// Writes a true direction of each form, naming no landmark twice, if that can be done here.
fn describe(edit rng: Rng, recipe: [Form], disk: Point, old_map: Chart) -> List<Direction>? {
  var in_sight = old_map.sites.filter(site => {
    nearest_landmark <= site.place.paces_to(disk) <= farthest_landmark
  })

  var written = List<Direction>()
  for form in recipe {
    true_ones = drafts(edit rng, form, disk, in_sight).filter(draft => draft.fits(disk, old_map, 0))
    direction = try rng.choice(true_ones)
    in_sight.retain(site => not direction.sites().has(site.kind))
    written.push(direction)
  }

  written
}

// Whether the disk could still be dug up here, and wouldn't be found by probing at a trace.
fn is_open_ground(spot: Point, modern: ModernMap) -> Bool {
  not modern.traces.any(trace => spot.is_within(20, trace.place))
    and not modern.lines.any(
      line => line.kind is :road | :stream and spot.is_near_path(4, line.path)
    )
}

// The same seed and number always give the same survey.
pub fn compose(seed: u64, number: DiskNumber) -> Survey {
  var rng = random.stream(seed, number)
  recipe = rng.choice(recipes(number)) else panic("every disk has a recipe")
  for _ in 0..max_valleys {
    old_map = valley.settle(edit rng)
    modern = century.pass(edit rng, old_map, weathering(number))
    for _ in 0..spots_per_valley {
      disk = valley.any_place(edit rng, disk_margin)
      written = describe(edit rng, recipe, disk, old_map) else continue
      if not is_open_ground(disk, modern) { continue }
      if Survey.checked(old_map, modern, disk, written) is some(fair) { return fair }

      // The check is slow, and a valley that fails it once is likely to again.
      break
    }
  }

  panic("no valley had a fair place for the disk")
}
