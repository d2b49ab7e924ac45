// These tests measure by the keys, and read the ruler.
import ./ground { Point }
import ./player { Player, first_find, three_misses }

test "a line between two barns reads the same at every zoom" {
  var player = Player(0)
  (from, to) = (player.barns()[0], player.barns()[1])
  paces = F64(to.x - from.x).hypot(F64(to.y - from.y)).round()
  _ = player.press("\tm\t")
  for zoom in "++++----".chars {
    expect player.press("{zoom}").contains("line: {paces} paces at")
  }

  expect player.press("\r+").contains("line: {paces} paces at")
}

test "a line from the schoolhouse to the disk is as long at every zoom" {
  var player = Player(0)
  _ = player.press("{first_find}x")
  disk = player.game.desk.cursor
  var readings = List<Int>()
  for _ in 0..5 {
    _ = player.press("\t\t\tm")
    player.walk_to(disk)
    readings.push(player.game.desk.drafted()?.paces() else panic("there's no line"))
    _ = player.press("\x1b")
    _ = player.press("+")
  }

  expect readings == List.filled(5, 98)
}

test "sizes can be typed, and measurements repeated and taken up" {
  var player = Player(0)
  expect player.press("m40,9").contains("type the bearing: 9_")
  expect player.press("0\r").contains("line: 40 paces at 90° (back 270°)")
  expect player.game.desk.cursor == Point { x: 360, y: 240 }
  expect player.press("c86\x7f5\r\tr").contains("circle: radius 85 paces")
  expect player.game.desk.laid.size == 3
  expect player.press("uu").contains("line: 40 paces")
  expect not player.press("rx").contains("line: ")
}

test "a typed circle and a stretched one of the same size can count as two" {
  var player = Player(0)
  _ = player.press("\tc28\rcll\ru")
  expect player.ruler() == "circle: radius 28 paces"
  _ = player.press("u")
  expect player.game.desk.laid.is_empty()
}

test "the ruler's back bearing points the opposite way" {
  (bearing, back) = each((0, 180), (179, 359), (180, 0), (300, 120))
  var player = Player(0)
  expect player.press("m,{bearing}").contains("at {bearing}° (back {back}°)")
}

test "a line says that it ends off the map as it's typed, and once it's laid" {
  var player = Player(0)
  reading = "line: 97 paces at 90° (back 270°), ends off the map"
  _ = player.press("\t\t\t")
  barn = player.game.desk.cursor
  expect player.ruler(after: "m97,90") == "{reading}   type the bearing: 90_"
  expect player.ruler(after: "\r") == reading and player.game.desk.cursor == barn
}

test "a repeated line says so only from where it leaves the map" {
  var player = Player(0)
  expect not player.press("\tm97,90\r").contains("off the map")
  expect player.press("\t\tr").contains("(back 270°), ends off the map")
  expect not player.press("\tr").contains("off the map")
}

test "a line is off the map from one pace past any edge, and a circle never is" {
  (last, bearing) = each((240, 0), (319, 90), (239, 180), (320, 270))
  var player = Player(0)
  expect not player.press("m{last},{bearing}").contains("off the map")
  expect not player.press("c{last + 1}").contains("off the map")
  expect player.press("m{last + 1},{bearing}")
    .contains("off the map   type the bearing: {bearing}_")
}

test "a short typed line reads the bearing that it really has" {
  var player = Player(0)
  expect player.press("m46,130\r").contains("line: 46 paces at 131°")
  expect player.game.desk.cursor == Point { x: 355, y: 270 }
}

test "after any search, laying a measurement replaces the closing message with its reading" {
  (ending, message) =
    each((first_find, "Brass!"), ("m30,0\r{three_misses}", "That was your last probe."))
  var player = Player(0)
  expect player.ruler(after: "{ending}l").starts_with(message)
  expect player.ruler(after: each("c40\r", "m40,0\r", "r")).contains(" paces")
  expect not player.press("l+").contains(message)
  expect player.ruler(after: "u").starts_with(message)
}
