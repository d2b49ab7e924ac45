import ./example { disk, example_survey, school }

fn east_of_disk(paces: u8) -> Point { Point { x: disk.x + paces, y: disk.y } }

test "the third probe can still find the disk, and that shows the old map" {
  var hunt = Search(example_survey())
  expect hunt.probe(east_of_disk(26)) is :silence and hunt.probe(east_of_disk(11)) is :murmur
  expect hunt.probes_left() == 1 and hunt.old_map() is none and hunt.answer() is none
  expect hunt.probe(east_of_disk(10)) is :found
  expect hunt.status is :found and hunt.old_map() is not none
}

test "there is no fourth probe, and three misses show the answer but not the old map" {
  var hunt = Search(example_survey())
  for paces in [u8(30), 40, 50] { _ = hunt.probe(east_of_disk(paces)) }
  expect hunt.probe(disk) is :too_late and hunt.status is :lost and hunt.old_map() is none
  expect hunt.answer() == Answer { disk, landmarks: [Site { kind: :schoolhouse, place: school }] }
}

test "the detector murmurs out to 25 paces exactly, whichever way" {
  (east, south, heard) = each(
    (25, 0, Probed.murmur),
    (-15, 20, Probed.murmur),
    (25, 1, Probed.silence),
    (0, -26, Probed.silence),
    (-6, -8, Probed.found),
    (10, 1, Probed.murmur),
  )

  var hunt = Search(example_survey())
  expect hunt.probe(Point { x: disk.x + east, y: disk.y + south }) == heard
}

test "a held key doesn't spend a second probe on the same hole" {
  var hunt = Search(example_survey())
  _ = hunt.probe(school)
  expect hunt.probe(school) is :already_tried(false) and hunt.probes_left() == 2
}

test "a murmur is remembered, even from the last probe, but a find isn't one" {
  var hunt = Search(example_survey())
  (near, last) = (east_of_disk(25), east_of_disk(each(10, 11)))
  _ = hunt.probe(near)
  _ = hunt.probe(east_of_disk(26))
  expect hunt.probe(near) is :already_tried(true) and hunt.murmurs == [near]
  is_found = hunt.probe(last) is :found
  expect hunt.murmurs.size == if is_found { 1 } else { 2 }
  expect hunt.murmurs.has(last) != is_found
}

test "a find can't be spoiled by probing again" {
  var hunt = Search(example_survey())
  _ = hunt.probe(disk)
  expect hunt.probe(school) is :too_late and hunt.status is :found and hunt.probes == [disk]
}
