// These tests run the real main on a fake terminal. Time is simulated, so waiting takes no time.
import sockets { FakeSignals }
import system { FakeEnv, FakeLog, FakeStdin, FakeStdout }
import unix { FakeTerminal }

with Env = FakeEnv.new(),
  Log = FakeLog.new(),
  Signals = FakeSignals.new(),
  Stdin = FakeStdin { input: [], stays_open: true },
  Stdout, Console = FakeStdout.new(),
  Terminal = FakeTerminal.new()

test "q quits, and the terminal is put back" {
  // If the q were lost, the program would rightly keep running.
  run_as_written()
  Stdin.after(1s, "\r")
  Stdin.after(2s, "q")
  expect main() == 0 and Terminal.mode is :normal
  expect Stdout.out.contains("bakery")
}

test "a key that's typed while the terminal is too small doesn't open a puzzle" {
  run_as_written()
  Terminal.after(1s, 60, 20)
  Stdin.after(2s, "\r")
  Terminal.after(3s, 80, 24)
  Stdin.after(4s, "q")
  expect main() == 0
  expect Stdout.out.contains("paused") and not Stdout.out.contains("Mailbag")
}

test "Ctrl-C isn't a success" {
  run_as_written()
  Stdin.after(1s, "\x03")
  expect main() == 130
}

test "Ctrl-C is just text until a paste ends, but a signal still stops the program" {
  run_as_written()
  has_end = each(true, false)
  Stdin.after(1s, "h\x1b[200~21")
  Stdin.after(2s, "\x03")
  Stdin.after(3s, if has_end { "\x1b[201~" } else { "q" })
  Stdin.after(4s, "\x03")
  Signals.after(1m, :term)
  expect main() == 130 and Terminal.mode is :normal
  expect Stdout.out.contains("9999") == has_end
  expect (Signals.exit_signal == :term) == not has_end
}

test "at the question, y quits and Ctrl-C still interrupts" {
  run_as_written()
  (answer, exit_code) = each(("y", 0), ("\x03", 130))
  Stdin.after(1s, "\rbq")
  Stdin.after(2s, answer)
  expect main() == exit_code and Stdout.out.contains("Quit?")
}

test "the terminal is put back after SIGTERM" {
  run_as_written()  // If the signal were lost, the program would rightly keep running.
  Signals.after(1s, :term)
  _ = main()
  expect Terminal.mode is :normal and Signals.exit_signal == :term
}

test "it says so if there's no terminal" {
  Terminal.attached = false
  expect main() == 1 and Log.lines.any(line => line.contains("can't use the terminal"))
}
