import ./player { Player, first_find, give_up }

test "a season is five disks and a report, and then a new season" {
  var player = Player(0)
  expect player.press("n").contains("disk 1 of 5")
  _ = player.press(first_find)
  expect player.press("n").contains("disk 2 of 5  probes ●●●") and player.game.desk.laid.is_empty()
  _ = player.press(give_up)
  expect player.dig_up().contains("Brass!")
  _ = player.press("np")
  expect player.dig_up().contains("Brass!")
  _ = player.press("n")
  expect player.dig_up().contains("Brass!")

  screen = player.press("nn")
  expect screen.contains("Season 0: you found 4 of 5 disks.")
  expect screen.contains("Disk 2  not found") and screen.contains("Disk 4  found with 2 probes")
  expect player.press("\r").contains("disk 1 of 5") and player.game.seed == 1
}

test "escape closes the report, and n opens it again" {
  var player = Player(0)
  expect player.press(give_up.repeat(5)).contains("Report to the Survey Office")
  screen = player.press("\x1b")
  expect screen.contains("disk 5 of 5") and not screen.contains("Report")
  expect player.press("n").contains("Report to the Survey Office")
}

test "season 0 follows the largest season, and q in its help only closes that" {
  var player = Player(18_446_744_073_709_551_615)
  expect player.press("{give_up.repeat(5)}\r?").contains("How to play (season 0)")
  expect not player.press("q").contains("How to play") and player.game.dialog is none
  expect player.press("q").contains("Pack up and go home?")
  expect player.press("\x1b").contains("disk 1 of 5") and player.game.dialog is none
  expect not player.session.has_quit()
}

test "the help fits on the screen, and no key acts behind it" {
  var player = Player(0)
  screen = player.press("?p")
  expect screen.contains("three probes") and screen.contains("measure 120° from the landmark")
  expect screen.contains("drawn as * if the detector") and screen.contains("otherwise as ×")
  for entry in [
    "s  y          strike out",
    "e             erase",
    "g             go to the",
    "r  u  x       repeat the last measurement here, take it up, or take up all",
    "z             take back your last change",
  ] {
    expect screen.contains("│ {entry}")
  }

  expect screen.contains("╭ How to play") and screen.contains("──╯") and not screen.contains("…")
  expect screen.contains("escape back")
  expect player.press("\x1b").contains("probes ●●●") and player.game.dialog is none
}

test "quitting asks first" {
  var player = Player(0)
  _ = player.press("qn")
  expect not player.session.has_quit() and player.game.dialog is none
  _ = player.press("qy")
  expect player.session.has_quit()
}
