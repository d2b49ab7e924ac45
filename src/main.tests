// These tests run the real main on a fake terminal. Time is simulated, so waiting takes no time.
import sockets { FakeSignals }
import system { FakeEnv, FakeLog, FakeStdin, FakeStdout }
import unix { FakeTerminal }
import ./player { give_up }

with Env = FakeEnv { vars: Map(), arguments: ["1"] },
  Log = FakeLog.new(),
  Signals = FakeSignals.new(),
  Stdin = FakeStdin { input: [], stays_open: true },
  Stdout, Console = FakeStdout.new(),
  Terminal = FakeTerminal.new()

test "q quits, and the terminal is put back" {
  // If the q were lost, the program would rightly keep running.
  run_as_written()
  Stdin.after(1s, "+")
  Stdin.after(2s, "qy")
  expect main() == 0 and Terminal.mode is :normal
  expect Stdout.out.contains("The Old Survey Mark") and Stdout.out.contains("Season 1: you found 0")
}

test "q on the report quits without asking, and prints the tally" {
  run_as_written()
  Env.arguments = ["0"]
  for i, keys in [give_up.repeat(5), "\x1b", "n", "q"] { Stdin.after(1s * (i + 1), keys) }
  expect main() == 0 and not Stdout.out.contains("Pack up")
  expect Stdout.out.ends_with("Season 0: you found 0 of 5 disks.\n")
}

test "Ctrl-C isn't a success" {
  run_as_written()
  Stdin.after(1s, "\x03")
  expect main() == 130
}

test "the terminal is put back after SIGTERM" {
  run_as_written()  // If the signal were lost, the program would rightly keep running.
  Signals.after(1s, :term)
  _ = main()
  expect Terminal.mode is :normal and Signals.exit_signal == :term
}

test "it says so if there's no terminal" {
  Terminal.attached = false
  expect main() == 1 and Log.lines.any(line => line.contains("can't use the terminal"))
}

test "a seed has to be a whole number that isn't negative" {
  Env.arguments = [each("-1", "brass", "18446744073709551616")]
  expect main() == 2
}
