import random
import ./chart { SiteKind }
import ./valley

fn then_and_now(seed: u64, weathering: F64) -> (Chart, ModernMap) {
  var rng = random.new(seed)
  old_map = valley.settle(edit rng)
  modern = pass(edit rng, old_map, weathering)
  (old_map, modern)
}

test "a lasting landmark is one of three look-alikes, and a timber one is gone" (seed: u64) {
  (old_map, modern) = then_and_now(seed, 0.5)
  for site in old_map.sites {
    candidates = modern.candidates().places_of(site.kind)
    if site.kind is :flagstaff | :signal_post {
      expect candidates.is_empty() and modern.traces.all(trace => trace.place != site.place)
    } else {
      expect candidates.size == 3 and candidates.has(site.place)
    }
  }
}

test "traces are on the sheet, apart, and listed from west to east" (seed: u64) {
  (_, modern) = then_and_now(seed, 0.5)
  expect modern.traces.map(trace => trace.place.x).is_sorted()
  for i, trace in modern.traces {
    expect trace.place.is_on_sheet()
    expect modern.traces[..i].all(other => trace.place.paces_to(other.place) >= 40)
  }
}

test "the road and the stream have moved, and most of every old route still shows" (seed: u64) {
  (old_map, modern) = then_and_now(seed, 0.5)
  for route in old_map.routes {
    lines = modern.lines.filter(line => line.kind.may_be == route.kind)
    shown = route.path.count(point => lines.any(line => line.path.has(point)))
    expect shown * 4 >= route.path.size * 3
    for line in lines {
      if line.kind is :road | :stream {
        expect line.path.any(point => not point.is_near_path(10, route.path))
      }
    }
  }
}

test "a note never misleads" (seed: u64) {
  (old_map, modern) = then_and_now(seed, each(0.0, 0.5))
  for trace in modern.traces {
    was = old_map.sites.first_where(site => site.place == trace.place)?.kind
    for kind in SiteKind.all {
      if field_notes.telling(kind) == trace.note[..] { expect was == kind }
    }

    if field_notes.unrelated(trace.remains).has(trace.note) { expect was is none }
  }
}
