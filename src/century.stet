// Lets a hundred years pass over a valley. Its landmarks become traces, and other things that look
// just like them turn up.
import math { pi, tau }
import random { Rng }
import ./chart { Chart, Site }
import ./field_notes
import ./ground { Point, sheet_center }
import ./traces { Line, LineKind, ModernMap, Remains, Trace, remains_of }
import ./valley { Axis, any_place, find_room, uniform }

// How many traces of each kind the modern map has, counting those that were landmarks.
pub const look_alikes = 3

// A new course for part of a path, and the stretch that it left behind.
type Diversion { course: List<Point>, abandoned: List<Point> }

// The new course bows out by `bulge` paces to one side of the straight line.
fn divert(path: [Point], first: Size, last: Size, bulge: F64) -> Diversion {
  (from, to) = (path[first], path[last])
  axis = Axis { origin: from, angle: F64(to.y - from.y).atan2(F64(to.x - from.x)) }
  length = F64(from.paces_to(to))
  var course = copy path[..first]
  for step in 0..24 {
    part = F64(step) / 24.0
    course.push(axis.place(part * length, bulge * (part * pi).sin().powi(2)))
  }

  course.extend(path[last..])
  Diversion { course, abandoned: copy path[first..=last] }
}

// Plans several diversions of a path's middle, and takes the one that disturbs the fewest sites.
fn plan_diversion(edit rng: Rng, path: [Point], bulge: F64, sites: [Site]) -> Diversion {
  middle = path.size / 2
  var plans = List<Diversion>()
  for _ in 0..8 {
    (first, last) = (middle - rng.between(14, 28), middle + rng.between(14, 28))
    plans.push(divert(path, first, last, if rng.chance(0.5) { bulge } else { -bulge }))
  }

  plans.min_by(plan => sites.count(site => site.place.is_near_path(8, plan.course)))
    else panic("there are several plans")
}

// The railway's hedges, which farmers have grubbed up here and there.
fn hedges_along(edit rng: Rng, path: [Point]) -> List<Line> {
  var hedges = List<Line>(), start = 0
  while start < path.size - 1 {
    end = min(start + rng.between(12, 26), path.size)
    hedges.push(Line { kind: :hedge, path: copy path[start..end] })
    start = end + rng.between(1, 3)
  }

  hedges
}

// A line that never was anything else. It runs straight, or sways by this many paces.
fn stray_line(edit rng: Rng, kind: LineKind, angle: F64, sway: F64) -> Line {
  axis = Axis { origin: any_place(edit rng, 50), angle }
  (reach, phase) = (rng.between(5, 11), uniform(edit rng, 0.0, tau))
  var path = List<Point>()
  for step in -reach..=reach {
    path.push(axis.place(F64(step) * 8.0, sway * (F64(step) / 3.0 + phase).sin()))
  }

  Line { kind, path }
}

fn age_routes(edit rng: Rng, old_map: Chart) -> List<Line> {
  var lines = List<Line>()
  for route in old_map.routes {
    match route.kind {
      :railway => lines.append(hedges_along(edit rng, route.path))
      :turnpike => {
        bypass = plan_diversion(edit rng, route.path, 85.0, old_map.sites)
        lines.push(Line { kind: :footpath, path: bypass.abandoned })
        lines.push(Line { kind: :road, path: bypass.course })
      }
      :brook => {
        cut = plan_diversion(edit rng, route.path, 30.0, old_map.sites)
        lines.push(Line { kind: :reeds, path: cut.abandoned })
        lines.push(Line { kind: :stream, path: cut.course })
      }
    }
  }

  lines
}

// `weathering` is the chance that a close look at a trace tells the player nothing.
pub fn pass(edit rng: Rng, old_map: Chart, weathering: F64) -> ModernMap {
  // Fields are laid out square to one another.
  grain = uniform(edit rng, 0.0, pi)
  var lines = List<Line>()
  for i in 0..4 {
    lines.push(stray_line(edit rng, :hedge, grain + F64(i) * pi / 2.0, 0.0))
  }

  lines.push(stray_line(edit rng, :footpath, grain + pi / 4.0, 9.0))
  lines.append(age_routes(edit rng, old_map))

  paths = lines.map(line => line.path)
  var traces = List<Trace>(), taken = old_map.sites.map(site => site.place)
  for remains in Remains.all {
    landmarks = old_map.sites.filter(site => remains_of(site.kind) == remains)

    // These are shuffled so that the choice of a weathered note gives nothing away.
    var weathered = field_notes.weathered(remains)
    rng.shuffle(edit weathered)
    for i in 0..look_alikes {
      (place, clear_note) = if landmarks.get(i) is some(site) {
        (
          site.place,
          field_notes.telling(site.kind) else panic("whatever leaves a trace has a note"),
        )
      } else {
        room = find_room(edit rng, taken, paths, _ => true)
        taken.push(room)
        (room, field_notes.unrelated(remains)[i - landmarks.size])
      }

      note = if rng.chance(weathering) { weathered[i] } else { clear_note }
      traces.push(Trace { remains, place, note })
    }
  }

  // The player visits traces in this order, so it mustn't put the landmarks first.
  traces.sort_by(trace => (trace.place.x, trace.place.y))
  ModernMap { traces, lines }
}
