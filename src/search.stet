// The search for one disk. It keeps the survey to itself, and gives out only what the player has
// earned.
import ./chart { Chart, Site }
import ./directions { Direction }
import ./ground { Point }
import ./survey { Survey, probe_reach }
import ./traces { ModernMap }

pub const probes_per_disk = 3

// A miss within this many paces tells the player that she has the right landmarks.
pub const murmur_reach = 25

pub type Status = searching | found | lost

// Only the first three use up a probe.
pub type Probed = found | murmur | silence | already_tried(murmured: Bool) | too_late

pub type Search {
  survey: Frozen<Survey>,
  pub readonly probes: List<Point> = [],
  // The probes at which the detector murmured.
  pub readonly murmurs: List<Point> = [],
  pub readonly status: Status = :searching,
}
  claim @probes.size <= 3
  claim (@status is :found) == @probes.any(spot => is_in_reach(spot, @survey.disk))
  claim if @status is :searching { @probes.size < 3 }
  claim if @status is :lost { @probes.size == 3 }
  claim every spot: Point {
    @murmurs.has(spot)
      == (@probes.has(spot)
        and is_in_earshot(spot, @survey.disk)
        and not is_in_reach(spot, @survey.disk))
  }

// The two reaches as NOTES.md states them.
spec fn is_in_reach(spot: Point, disk: Point) -> Bool {
  (spot.x - disk.x) * (spot.x - disk.x) + (spot.y - disk.y) * (spot.y - disk.y) <= 10 * 10
}

spec fn is_in_earshot(spot: Point, disk: Point) -> Bool {
  (spot.x - disk.x) * (spot.x - disk.x) + (spot.y - disk.y) * (spot.y - disk.y) <= 25 * 25
}

// These let claims in other modules speak of the survey, which their code can't see.
pub spec fn Search.has_survey_of(self, other: Search) -> Bool { identical(@survey, other.survey) }

pub spec fn Search.would_find(self, spot: Point) -> Bool { is_in_reach(spot, @survey.disk) }

pub spec fn Search.would_hear(self, spot: Point) -> Bool { is_in_earshot(spot, @survey.disk) }

pub spec fn Search.fits_directions(self, spot: Point) -> Bool { @survey.is_plausible(spot) }

pub spec fn Search.is_untouched(self) -> Bool { @status is :searching and @probes.is_empty() }

// Both searches are still on, their probes were told the same, and they differ at most in their
// disks and their old maps.
pub spec fn Search.differs_only_in_secrets(self, other: Search) -> Bool {
  @status is :searching
    and other.status is :searching
    and identical(@probes, other.probes)
    and identical(@murmurs, other.murmurs)
    and identical(@survey.modern, other.survey.modern)
    and identical(@survey.directions, other.survey.directions)
}

pub fn Search.new(take fair: Survey) -> Search {
  claim result.is_untouched()
  claim identical(result.survey, Frozen.of(old fair))

  Search { survey: Frozen.of(fair) }
}

pub fn Search.probe(edit self, spot: Point) -> Probed {
  spec was_open = old @status is :searching
  spec counts = was_open and not (old @probes).has(spot)
  claim @probes == if counts { old @probes + [spot] } else { old @probes }
  claim identical(@survey, old @survey)
  claim (result is :found) == (was_open and is_in_reach(spot, @survey.disk))
  claim if not was_open { @status == old @status }

  // The detector tells the truth about every miss.
  spec is_miss = counts and not is_in_reach(spot, (old @survey).disk)
  claim (result is :murmur) == (is_miss and is_in_earshot(spot, @survey.disk))
  claim (result is :silence) == (is_miss and not is_in_earshot(spot, @survey.disk))
  claim (result is :too_late) == not was_open

  // It says the same again at an old hole.
  claim if was_open and not counts { result == :already_tried(is_in_earshot(spot, @survey.disk)) }

  // Nobody follows the directions correctly and comes away with nothing.
  claim if was_open and (old @survey).is_plausible(spot) { @status is :found }

  if @status is not :searching { return :too_late }
  if @probes.has(spot) { return :already_tried(@murmurs.has(spot)) }

  @probes.push(spot)
  if spot.is_within(probe_reach, @survey.disk) {
    @status = :found
    return :found
  }

  if @probes.size == probes_per_disk { @status = :lost }
  if not spot.is_within(murmur_reach, @survey.disk) { return :silence }

  @murmurs.push(spot)
  :murmur
}

pub fn Search.probes_left(self) -> Size {
  claim result + @probes.size == 3

  probes_per_disk - @probes.size
}

pub fn Search.modern(self) -> read ModernMap { @survey.modern }

pub fn Search.directions(self) -> [Direction] { @survey.directions }

pub fn Search.old_map(self) -> read Chart? {
  claim (result is not none) == (@status is :found)
  claim if result is some(revealed) { revealed == @survey.old_map }

  if @status is :found { @survey.old_map } else { none }
}

// What the player is told once the search is over.
pub data Answer { disk: Point, landmarks: List<Site> }

// Whether this is a landmark of the old map that one of the directions names.
spec fn Search.names(self, site: Site) -> Bool {
  @survey.old_map.sites.has(site) and any direction in @survey.directions {
    match direction {
      :paced(kind, _, _) | :distant(kind, _) | :sighted(kind, _) => site.kind == kind
      :between(one, other) => site.kind == one or site.kind == other
      :beside(_) => false
    }
  }
}

pub fn Search.answer(self) -> Answer? {
  claim (result is none) == (@status is :searching)
  claim if result is some(told) { told.disk == @survey.disk }
  claim if result is some(told) {
    every site: Site { told.landmarks.has(site) == @names(site) }
  }

  if @status is :searching { return none }
  named = @survey.directions.flat_map(direction => direction.sites())
  Answer {
    disk: @survey.disk,
    landmarks: @survey.old_map.sites.filter(site => named.has(site.kind)),
  }
}

// The old sites that the player has been shown: all of them after a find, and after three misses
// those that the directions named.
pub fn Search.known_sites(self) -> List<Site> {
  claim if @status is :searching { result.is_empty() }
  claim if @status is :found { result == @survey.old_map.sites }
  claim if @status is :lost {
    every site: Site { result.has(site) == @names(site) }
  }

  if @old_map() is some(revealed) { return revealed.sites }
  @answer()?.landmarks else []
}
