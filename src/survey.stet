// One disk with its directions and its two maps. A Survey can only be made by passing the checks
// here, so whatever composes them needn't be trusted.
import ./chart { Chart }
import ./directions { Direction, Slack, beside_paces }
import ./ground { Point, sheet_height, sheet_width }
import ./traces { ModernMap, remains_of }

// A probe finds a disk that's within this many paces.
pub const probe_reach = 10

// The player's ruler rounds to the nearest pace and degree, so she may accept a spot that's a
// little outside the stated precision.
const ruler_slack = 1

pub type Survey {
  pub readonly old_map: Chart,
  pub readonly modern: ModernMap,
  pub readonly disk: Point,
  pub readonly directions: List<Direction>,
}
  claim @old_map.has_one_of_each() and @disk.is_on_sheet()
  // The directions were true on the old map.
  claim every direction in @directions { direction.fits(@disk, @old_map, 0) }
  // They are as true of the traces, and lead nowhere that's out of a probe's reach of the disk.
  claim fits_all(@disk, surviving(@directions), @modern.candidates(), 0)
  claim is_narrowed_to(@disk, surviving(@directions), @modern.candidates())
  claim every direction in @directions { can_be_seen(direction, @disk, @modern) }

// Whether a player could settle on this spot, by taking any look-alikes for the landmarks.
pub spec fn Survey.is_plausible(self, spot: Point) -> Bool {
  spot.is_on_sheet() and fits_all(spot, surviving(@directions), @modern.candidates(), ruler_slack)
}

// Leaves out the directions that name something which, as the field guide says, leaves no trace.
pub fn surviving(written: [Direction]) -> List<Direction> {
  written.filter(direction => direction.sites().all(kind => remains_of(kind) is not none))
}

fn fits_all(spot: Point, usable: [Direction], candidates: Chart, slack: Slack) -> Bool {
  usable.all(direction => direction.fits(spot, candidates, slack))
}

// Tries every pace of the sheet.
fn is_narrowed_to(disk: Point, usable: [Direction], candidates: Chart) -> Bool {
  every y in 0..sheet_height {
    every x in 0..sheet_width {
      spot = Point { x, y }
      spot.is_within(probe_reach, disk) or not fits_all(spot, usable, candidates, ruler_slack)
    }
  }
}

// The line by the disk has to run clear of the other routes somewhere. Dropping this check would
// change which disks a season has.
fn can_be_seen(direction: Direction, disk: Point, modern: ModernMap) -> Bool {
  :beside(kind) = direction else return true
  any y in disk.y - beside_paces..=disk.y + beside_paces {
    any x in disk.x - beside_paces..=disk.x + beside_paces {
      spot = Point { x, y }
      spot.is_within(beside_paces, disk) and modern.shows_route_at(kind, spot)
    }
  }
}

// Returns none unless the directions are true, can be followed from what's on the screen, and
// narrow the search to a probe's reach.
pub fn Survey.checked(
  old_map: Chart,
  modern: ModernMap,
  disk: Point,
  written: [Direction],
) -> Survey? {
  if not (old_map.has_one_of_each() and disk.is_on_sheet()) { return none }
  if not written.all(direction => direction.fits(disk, old_map, 0)) { return none }

  (usable, candidates) = (surviving(written), modern.candidates())
  if not fits_all(disk, usable, candidates, 0) { return none }
  if not written.all(direction => can_be_seen(direction, disk, modern)) { return none }
  if not is_narrowed_to(disk, usable, candidates) { return none }
  Survey { old_map, modern, disk, directions: written }
}
