const origin = Point { x: 0, y: 0 }

expect origin.paces_to(Point { x: 30, y: -40 }) == 50
expect origin.paces_to(Point { x: 1, y: 1 }) == 1 and origin.paces_to(Point { x: 2, y: 2 }) == 3

test "bearings run clockwise from north, which is up" {
  (x, y, bearing) =
    each((0, -9, 0), (9, -9, 45), (9, 0, 90), (0, 9, 180), (-9, 0, 270), (-1, -900, 0))
  expect origin.bearing_to(Point { x, y }) == bearing
}

test "a bearing's error is measured the short way round" {
  expect (origin.degrees_off(359, Point { x: 0, y: -9 }) - 1.0).abs() < 0.001
  expect (origin.degrees_off(359, Point { x: -9, y: 0 }) - 89.0).abs() < 0.001
  expect (origin.degrees_off(0, Point { x: 0, y: 9 }) - 180.0).abs() < 0.001
}

test "pacing out a line gives that distance, and very nearly that bearing" {
  for paces in [u16(0), 1, 2, 7, 40, 85, 333, 999] {
    for bearing in 0..360 {
      end = sheet_center.toward(bearing, paces)
      expect sheet_center.paces_to(end) == paces
      expect paces < 40 or sheet_center.degrees_off(bearing, end) < 1.5
    }
  }
}

test "a path is near along its length and around its ends" {
  path = [origin, Point { x: 100, y: 0 }, Point { x: 100, y: 100 }]
  expect Point { x: 50, y: 5 }.is_near_path(5, path)
  expect Point { x: -3, y: 4 }.is_near_path(5, path)
  expect Point { x: 95, y: 60 }.is_near_path(5, path)
  expect not Point { x: 50, y: 6 }.is_near_path(5, path)
  expect not Point { x: -4, y: 4 }.is_near_path(5, path)
  expect not Point { x: 100, y: 106 }.is_near_path(5, path)
}
