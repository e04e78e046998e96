// These tests run the real main on a fake terminal. Time is simulated, so waiting takes no time.
import sockets { FakeSignals }
import system { FakeDisk, FakeEnv, FakeLog, FakeStdin, FakeStdout }
import unix { FakeTerminal }
import ./referee
import ./scene

with Env = FakeEnv.new(),
  Fs, Disk, FileInfo, FileControl = FakeDisk.new(),
  Log = FakeLog.new(),
  Signals = FakeSignals.new(),
  Stdin = FakeStdin { input: [], stays_open: true },
  Stdout, Console = FakeStdout.new(),
  Terminal = FakeTerminal.new()

test "q and then y quits, and the terminal is put back" {
  // If the q were lost, the program would rightly keep running.
  run_as_written()
  Stdin.after(1s, "\r")
  Stdin.after(2s, "qy")
  expect main() == 0 and Terminal.mode is :normal
  expect Stdout.out.contains("T-junction")
}

test "quitting partway prints the report so far" {
  run_as_written()
  Stdin.after(1s, "\r\r")
  Stdin.after(90s, "qy")
  expect main() == 0 and Stdout.out.contains("Worth another look\n")
  expect Fs.files.is_empty()  // With no --record, nothing is written.
}

test "Q and then Y after a catch prints the report, with that catch" {
  run_as_written()
  Env.arguments = ["--seed", "1"]
  first = App.new(1).round
  violation = referee.violations(first.scene)[0]
  call = " {scene.letter(violation.offender)}{scene.letter(violation.victim)}"
  Stdin.after(1s, "\r\r")
  Stdin.after(3s + 100ms * (violation.moment - first.now), call)
  Stdin.after(90s, "q")
  Stdin.after(91s, each("y", "Y"))
  expect main() == 0 and Stdout.out.contains("Quit the lesson?")
  expect Stdout.out.contains("\nGive way             1       0\n")
}

// All that's drawn in the first ten seconds of traffic.
fn opening(arguments: List<Text>) -> Text {
  Env.arguments = arguments
  before = Stdout.out.size
  Stdin.after(1s, "\r\r")
  Stdin.after(11s, "qy")
  expect main() == 0
  Stdout.out[before..].utf8_lossy()
}

test "a seed gives the same traffic each time, and without one it's new each time" {
  run_as_written()
  expect opening(["--seed", "7"]) == opening(["--seed", "7"])
  expect opening(["--seed", "7"]) != opening(["--seed", "8"])
  expect opening([]) != opening([])
}

// What's printed once the terminal has been put back.
fn printed_at_exit() -> Text {
  (_, some(rest)) = Stdout.out.utf8_lossy().cut_text("\x1b[?1049l") else panic("it wasn't put back")
  rest
}

test "nothing is printed if there's no result yet, or after Ctrl-C" {
  run_as_written()
  Env.arguments = ["--seed", "1"]
  (keys, code) = each(("qy", 0), (" ba\x03", 130))
  Stdin.after(1s, "\r\r")
  Stdin.after(6s, keys)
  expect main() == code and printed_at_exit() == ""
}

test "a wrong call alone is enough for a report" {
  run_as_written()
  Env.arguments = ["--seed", "1"]
  Stdin.after(1s, "\r\r")
  Stdin.after(8.5s, " bcqy")
  expect main() == 0
  expect printed_at_exit() == """
    HOW YOU DID

    Rule            Caught  Missed
    Give way             0       0
    Turning right        0       0
    Zebra                0       0
    Roundabout           0       0
    Cycle lane           0       0
    Lights               0       0

    Wrong calls: 1

    You didn't miss a thing.

    """
}

test "a seed that isn't a number is refused" {
  Env.arguments = ["--seed", "seven"]
  expect main() == 2 and Stdout.out.is_empty()
}

test "Ctrl-C quits at once, even at the question, and isn't a success" {
  run_as_written()
  Stdin.after(1s, each("", "\r\r", "\r\rq"))
  Stdin.after(2s, "\x03")
  expect main() == 130
}

test "the terminal is put back after SIGTERM" {
  run_as_written()  // If the signal were lost, the program would rightly keep running.
  Signals.after(1s, :term)
  _ = main()
  expect Terminal.mode is :normal and Signals.exit_signal == :term
}

test "it says so if there's no terminal" {
  Terminal.attached = false
  expect main() == 1 and Log.lines.any(line => line.contains("can't use the terminal"))
}
