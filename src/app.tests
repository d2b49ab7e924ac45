fn App.miss_three_times(edit self) {
  for _ in 0..3 {
    @perform(:probe)
    @perform(:step(1, 0))
  }
}

test "no command skips a search, or cuts a season short" {
  var game = App(0)
  game.perform(:probe)
  before = copy game.search
  game.perform(each(Command.move_on, :start_new_season))
  expect game.seed == 0 and game.number == 1 and game.search == before
}

test "a new season waits for the end of the fifth search" {
  var game = App(0)
  for number in 1..=5 {
    game.perform(:start_new_season)
    game.miss_three_times()
    expect game.seed == 0 and game.number == number and game.search.status is :lost
    if number < 5 { game.perform(:start_new_season) }
    game.perform(:move_on)
  }

  expect game.outcomes() == List.filled(5, Outcome.lost)
  game.perform(:start_new_season)
  expect game.seed == 1 and game.number == 1 and game.outcomes().is_empty()
}

test "each disk is the one that its season and number name" {
  var game = App(7)
  game.miss_three_times()
  expect game.search.answer()?.disk == surveyor.compose(7, 1).disk
  game.perform(:move_on)
  game.miss_three_times()
  expect game.search.answer()?.disk == surveyor.compose(7, 2).disk
}
