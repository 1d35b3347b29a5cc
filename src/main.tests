// These tests run the real main on a fake terminal. Time is simulated, so waiting takes no time.
import sockets { FakeSignals }
import system { FakeDisk, FakeEnv, FakeLog, FakeStdin, FakeStdout }
import unix { FakeTerminal }

with Env = FakeEnv.new(),
  Fs, Disk, FileInfo, FileControl = FakeDisk.new(),
  Log = FakeLog.new(),
  Signals = FakeSignals.new(),
  Stdin = FakeStdin { input: [], stays_open: true },
  Stdout, Console = FakeStdout.new(),
  Terminal = FakeTerminal.new()

test "q quits, and the terminal is put back" {
  // If the q were lost, the program would rightly keep running.
  run_as_written()
  Stdin.after(1s, " ")
  Stdin.after(2s, "q")
  expect main() == 0 and Terminal.mode is :normal
  expect Stdout.out.contains("Flash chip")
}

test "a key that arrives just after Esc isn't lost" {
  run_as_written()
  Stdin.after(1s, "?")
  Stdin.after(2s, "\x1bx")
  Stdin.after(3s, "q")
  expect main() == 0 and Stdout.out.contains("POWER OFF")
}

test "Ctrl-C isn't a success" {
  run_as_written()
  Stdin.after(1s, "\x03")
  expect main() == 130
}

test "once the window has shrunk, only q and Ctrl-C act" {
  run_as_written()
  (key, exit_code) = each(("q", 0), ("\x03", 130))
  for (time, columns, rows) in [(1s, 80, 23), (3s, 80, 24), (4s, 79, 24)] {
    Terminal.after(time, columns, rows)
    Signals.after(time, :winch)
  }

  Stdin.after(2s, "x")
  Stdin.after(5s, key)
  expect main() == exit_code and Stdout.out.contains("window")
  expect not Stdout.out.contains("POWER OFF")
}

test "the terminal is put back after SIGTERM" {
  run_as_written()  // If the signal were lost, the program would rightly keep running.
  Signals.after(1s, :term)
  _ = main()
  expect Terminal.mode is :normal and Signals.exit_signal == :term
}

test "it says so if there's no terminal" {
  Terminal.attached = false
  expect main() == 1 and Log.lines.any(line => line.contains("can't use the terminal"))
}

test "it starts on the list that's named" {
  run_as_written()
  Fs.files["mine.txt"] = copy "C=77 D=78".bytes
  Env.arguments = ["mine.txt"]
  Stdin.after(1s, "q")
  expect main() == 0 and Stdout.out.contains("mine.txt") and Stdout.out.contains("C=77")
}

test "several lists can be named, and l goes to the next" {
  run_as_written()
  Fs.files["first.txt"] = copy "C=77".bytes
  Fs.files["other.txt"] = copy "D=88".bytes
  Env.arguments = ["first.txt", "other.txt"]
  Stdin.after(1s, "l")
  Stdin.after(2s, "q")
  expect main() == 0
  expect Stdout.out.cut_bytes("C=77") is (_, some(later)) and later.contains("D=88")
}

test "a list that's bad or missing is reported before the screen is taken" {
  run_as_written()
  Fs.files["bad.txt"] = copy "A=1\nZ=2".bytes
  (name, message) =
    each(("bad.txt", "bad.txt, line 2: \"Z=2\" isn't a write"), ("gone.txt", "no such file"))
  Env.arguments = [name]
  expect main() == 1 and Stdout.out.is_empty()
  expect Log.lines.join("\n").contains(message)
}
