// These tests run the real main on a fake terminal. Time is simulated, so waiting takes no time.
import sockets { FakeSignals }
import system { FakeEnv, FakeLog, FakeStdin, FakeStdout }
import unix { FakeTerminal }

with Env = FakeEnv.new(),
  Log = FakeLog.new(),
  Signals = FakeSignals.new(),
  Stdin = FakeStdin { input: [], stays_open: true },
  Stdout, Console = FakeStdout.new(),
  Terminal = FakeTerminal.new()

test "q quits, and the terminal is put back" {
  // If the q were lost, the program would rightly keep running.
  run_as_written()
  Stdin.after(1s, " u")
  Stdin.after(2s, "qy")
  expect main() == 0 and Terminal.mode is :normal
  expect Stdout.out.contains("Attic")
}

test "once the terminal has shrunk too far, q quits without asking" {
  run_as_written()
  Env.arguments = ["--house", "12"]
  Stdin.after(1s, " ")
  Terminal.after(2s, 79, 24)
  Signals.after(2s, :winch)
  Stdin.after(3s, "q")
  expect main() == 0 and Terminal.mode is :normal and not Stdout.out.contains("Are you sure?")
}

test "--house and --leaks choose the house" {
  run_as_written()
  Env.arguments = ["--house", "77", "--leaks", "3"]
  Stdin.after(1s, " sy")
  Stdin.after(2s, "q")
  expect main() == 0 and Stdout.out.contains("House 77") and Stdout.out.contains("Leak 3")
}

test "--flashing gives a flashing house, with --house and --leaks" {
  run_as_written()
  is_asked = each(false, true)
  Env.arguments = ["--house", "77", "--leaks", "3"]
  if is_asked { Env.arguments.push("--flashing") }
  Stdin.after(1s, " sy")
  Stdin.after(2s, "q")
  expect main() == 0 and Stdout.out.contains("House 77") and Stdout.out.contains("Leak 3")
  expect Stdout.out.contains("flashing house") == is_asked
}

test "a number that's out of range is refused" {
  Env.arguments = each(["--leaks", "0"], ["--leaks", "5"], ["--house", "4294967296"])
  expect main() == 2 and Terminal.mode is :normal
}

test "Ctrl-C isn't a success" {
  run_as_written()
  Stdin.after(1s, "\x03")
  expect main() == 130
}

test "the terminal is put back after SIGTERM" {
  run_as_written()  // If the signal were lost, the program would rightly keep running.
  Signals.after(1s, :term)
  _ = main()
  expect Terminal.mode is :normal and Signals.exit_signal == :term
}

test "it says so if there's no terminal" {
  Terminal.attached = false
  expect main() == 1 and Log.lines.any(line => line.contains("can't use the terminal"))
}
