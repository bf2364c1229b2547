// These tests run the real main on a fake terminal. Time is simulated, so waiting takes no time.
import sockets { FakeSignals }
import system { FakeEnv, FakeLog, FakeStdin, FakeStdout }
import unix { FakeTerminal }

with Env = FakeEnv.new(),
  Log = FakeLog.new(),
  Signals = FakeSignals.new(),
  Stdin = FakeStdin { input: [], stays_open: true },
  Stdout, Console = FakeStdout.new(),
  Terminal = FakeTerminal.new()

test "q twice quits, and the terminal is put back" {
  // If the q were lost, the program would rightly keep running.
  run_as_written()
  Stdin.after(1s, "\r")
  Stdin.after(1500ms, "q")
  Stdin.after(2s, "q")
  expect main() == 0 and Terminal.mode is :normal
  expect Stdout.out.contains("GANNET QUAY")
}

test "Alt-Q doesn't quit" {
  run_as_written()
  Stdin.after(1s, "\r")
  Stdin.after(2s, "\x1bq")
  Stdin.after(3s, "\x03")
  expect main() == 130 and Stdout.out.contains("PAUSED")
}

test "Ctrl-C isn't a success" {
  run_as_written()
  Stdin.after(1s, "\x03")
  expect main() == 130
}

test "the terminal is put back after SIGTERM" {
  run_as_written()  // If the signal were lost, the program would rightly keep running.
  Signals.after(1s, :term)
  _ = main()
  expect Terminal.mode is :normal and Signals.exit_signal == :term
}

test "it says so if there's no terminal" {
  Terminal.attached = false
  expect main() == 1 and Log.lines.any(line => line.contains("can't use the terminal"))
}

// The two-digit price that followed this text when it was last drawn.
fn last_drawn(text: Str) -> Int? {
  output = Stdout.out.utf8_lossy()
  (try output.split_text(text).last()).first_bytes(2).to_int()
}

test "the real event loop sells at the price that it drew last" {
  run_as_written()
  Env.arguments = ["--seed", "3"]
  Stdin.after(1s, "\r\rx\r")

  // This crate's price first drops after about 178 ms, so one of these lands on the drop itself.
  Stdin.after(1s + 1ms * each(174..184), " ")
  Stdin.after(3s, "qq")
  expect main() == 0
  expect last_drawn("SOLD to you, £") is some(63 | 64)
  expect last_drawn("SOLD to you, £") == last_drawn("SPACE buys at £")
}

test "a seed has to be a number" {
  Env.arguments = ["--seed", "cod"]
  expect main() == 2 and Terminal.mode is :normal
}
