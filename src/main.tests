// These tests run the real main on a fake terminal. Time is simulated, so waiting takes no time.
import sockets { FakeSignals }
import system { FakeDisk, FakeEnv, FakeLog, FakeStdin, FakeStdout }
import unix { FakeTerminal }

fn class_folder() -> FakeDisk {
  var disk = FakeDisk.new()
  disk.files["class/children.csv"] = copy "name,skill\nAda,Float\nBen,Float\nCy,Kick\n".bytes
  disk.files["class/instructors.csv"] = copy "name,limit\nMaria,2\n".bytes
  disk
}

with Env = FakeEnv { vars: Map(), arguments: ["class", "--places", "4"] },
  Fs, Disk, FileInfo, FileControl = class_folder(),
  Log = FakeLog.new(),
  Signals = FakeSignals.new(),
  Stdin = FakeStdin { input: [], stays_open: true },
  Stdout, Console = FakeStdout.new(),
  Terminal = FakeTerminal.new()

test "q quits, and the terminal is put back" {
  // If the q were lost, the program would rightly keep running.
  run_as_written()
  Stdin.after(1s, "3\r")
  Stdin.after(2s, "q")
  expect main() == 0 and Terminal.mode is :normal
  expect Stdout.out.contains("3 are counted")
}

test "Ctrl-C isn't a success" {
  run_as_written()
  Stdin.after(1s, "\x03")
  expect main() == 130
}

test "the terminal is put back after SIGTERM" {
  run_as_written()  // If the signal were lost, the program would rightly keep running.
  Signals.after(1s, :term)
  _ = main()
  expect Terminal.mode is :normal and Signals.exit_signal == :term
}

test "it says so if there's no terminal" {
  Terminal.attached = false
  expect main() == 1 and Log.lines.any(line => line.contains("can't use the terminal"))
}

test "a mistake in a list stops it from starting" {
  run_as_written()
  Fs.files["class/instructors.csv"] = copy "name,limit\nMaria,0\n".bytes
  expect main() == 1
    and Log.lines == ["pond: instructors.csv: limit: must be at least 1, on line 2"]
}

test "the size of the area has to be given" {
  run_as_written()
  Env.arguments = ["class"]
  expect main() == 2
}
