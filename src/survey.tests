import ./chart { Site }
import ./example { disk, modern, old_map, written }
import ./traces { Line }

fn accepts(said: [Direction]) -> Bool {
  Survey.checked(old_map(), modern(), disk, said) is not none
}

test "the brief's example is fair" { expect accepts(written) }

test "a direction that was false is refused, even about something that's gone" {
  expect not accepts([:paced(:schoolhouse, 43, :north), :beside(:railway)])
  expect not accepts(written + [:distant(:flagstaff, 50)])
}

test "directions that leave two places open are refused" {
  expect not accepts([]) and not accepts([:beside(:railway)])

  // Without the railway, either barn could have been the school.
  expect not accepts([:paced(:schoolhouse, 40, :north)])

  // A circle crosses the hedge twice.
  expect not accepts([:distant(:schoolhouse, 40), :beside(:railway)])
}

test "a landmark that's gone does no harm, and narrows nothing" {
  flagstaff = Direction.distant(:flagstaff, 347)
  expect accepts(written + [flagstaff])
  expect not accepts([:paced(:schoolhouse, 40, :north), flagstaff])
}

test "a look-alike hedge in just the wrong place is refused" {
  var misleading = modern()
  misleading.lines.push(Line {
    kind: :hedge,
    path: [Point { x: 380, y: 260 }, Point { x: 420, y: 260 }],
  })

  expect Survey.checked(old_map(), misleading, disk, written) is none
}

test "a map on which the traces have vanished is refused" {
  expect Survey.checked(old_map(), ModernMap { ..modern(), lines: [] }, disk, written) is none
  expect Survey.checked(old_map(), ModernMap { ..modern(), traces: [] }, disk, written) is none
}

test "the disk has to fit the traces as exactly as the directions say" {
  (end, is_fair) = each((192, true), (191, false))
  hedge = Line { kind: :hedge, path: [Point { x: 0, y: 194 }, Point { x: end, y: 194 }] }
  with_gap = ModernMap { ..modern(), lines: [hedge] }
  expect (Survey.checked(old_map(), with_gap, disk, written) is not none) == is_fair
}

test "a hedge that's lost under a road is refused, and one that's only crossed is not" {
  (from, to, is_fair) = each(
    (Point { x: 100, y: 196 }, Point { x: 300, y: 196 }, false),
    (Point { x: 100, y: 192 }, Point { x: 300, y: 192 }, false),
    (Point { x: 100, y: 191 }, Point { x: 300, y: 191 }, true),
    (Point { x: 200, y: 100 }, Point { x: 200, y: 300 }, true),
  )

  var busier = modern()
  busier.lines.push(Line { kind: :road, path: [from, to] })
  expect (Survey.checked(old_map(), busier, disk, written) is not none) == is_fair
}

test "an old map with two schoolhouses is refused" {
  var doubled = old_map()
  doubled.sites.push(Site { kind: :schoolhouse, place: Point { x: 9, y: 9 } })
  expect Survey.checked(doubled, modern(), disk, written) is none
}
