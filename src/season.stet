// The record of a season's searches.
import ./search { Search }
import ./surveyor { disks_per_season }

// A seed names a season, and decides all of its valleys.
pub type Seed = u64

pub type Outcome = found(probes_used: Size) | lost

// Returns none while the search is still on.
pub fn Outcome.of(hunt: Search) -> Outcome? {
  match hunt.status {
    :searching => none
    :found => :found(hunt.probes.size)
    :lost => :lost
  }
}

pub fn Outcome.wording(self) -> Text {
  match self {
    :found(probes) => "found with {probes.with_noun("probe", "probes")}"
    :lost => "not found"
  }
}

fn finds(outcomes: [Outcome]) -> Size { outcomes.count(outcome => outcome is :found(_)) }

pub fn tally(seed: Seed, outcomes: [Outcome]) -> Text {
  "Season {seed}: you found {finds(outcomes)} of {outcomes.size.with_noun("disk", "disks")}."
}

// What the Survey Office makes of a finished season.
pub fn verdict(outcomes: [Outcome]) -> Str {
  if outcomes.all(outcome => outcome is :found(1)) {
    return "Not a probe wasted. They'll name a hill after you."
  }

  match disks_per_season - finds(outcomes) {
    0 => "Every mark recovered. The old surveyor would shake your hand."
    1..=2 => "A sound season's work. The rest can wait another century."
    else => "The valleys have kept most of their secrets, for now."
  }
}

expect tally(7, [:found(2), :lost]) == "Season 7: you found 1 of 2 disks."
expect verdict(List.filled(5, Outcome.found(1))).starts_with("Not a probe wasted")
expect verdict(List.filled(5, Outcome.found(3))).starts_with("Every mark")
expect verdict(List.filled(5, Outcome.lost)).starts_with("The valleys")
