// survey-mark [SEASON]
//
// Plays The Old Survey Mark on the terminal until the player quits.
import cli
import io
import screen_io { ScreenIo }
import terminal
import extra/term_ui as ui
import ./app { App }
import ./season { Seed }
import ./view

// Find brass survey disks from century-old directions.
data Options {
  seed: Seed?,  // play this season, and not a random one
}

Options is cli.Cli { seed as "SEASON" }

// A random season's number is short enough to pass on to a friend.
const random_seeds = 1_000_000

// How long the program has to finish after a signal such as SIGTERM.
const time_to_stop = 5s

// Takes over the terminal, runs the view until it ends, and then puts the terminal back.
fn run_on_screen(edit game: App) -> ui.Ending {
  (ending, received) = terminal.full_screen(time_to_stop, screen => with ScreenIo = screen.io() {
    options = ui.Options { uses_mouse: false, uses_alt: false }
    ui.run(edit game, options, (edit draft, edit provider) => with ui.View = edit provider {
      view.show(edit draft)
    })
  })

  // If a signal stopped the program, it exits by that signal once main has returned.
  if received is some(signal) { Signals.exit_with_signal(signal) }
  ending
}

fn main() -> u8 {
  options = cli.read<Options>("survey-mark") catch e { return cli.report(e) }
  var game = App(options.seed else u64(Random.below(random_seeds)))
  ending = run_on_screen(edit game) catch e {
    return io.report(1, "survey-mark: can't use the terminal: {e}")
  }

  Console.print(season.tally(game.seed, game.outcomes()))
  match ending {
    :quit => 0
    :interrupted => 130  // as a shell reports Ctrl-C
  }
}
