// Types into the built program, PROGRAM, on a terminal of its own, and checks what it draws.
//
// It watches the first scene, which always has a mistake, until that is missed, goes back to its
// briefing, and then quits. Meanwhile a second game is refused its record, and afterwards a third
// finds the miss there.
import exec
import net
import settings
import tasks
import extra/tui

// Plays the program's output on `screen`, which is a terminal emulator, until that shows `text`.
fn wait_for(terminal: net.Conn, edit screen: tui.Pane, text: Str) {
  while not screen.frame(0).text().contains(text) {
    output = tasks.limit_waits(10s, () => terminal.next()) catch _ { none }
    _ = screen.push(output else panic("it didn't show {text}, but {screen.frame(0).text()}"))
  }
}

fn start_game() -> exec.Child {
  program = settings.text("PROGRAM") else panic("PROGRAM isn't set")
  options = exec.Start {
    input: :terminal,
    output: :terminal,
    error: :terminal,
    rows: 24,
    columns: 80,
    input_permit: exec.any_input(),
  }

  :started(child) = exec.start("{program} --record ann", options) else panic("it didn't start")
  child
}

fn expect_at_start(text: Str) {
  child = start_game()
  terminal = Exec.stream(child, :input) else panic("it has no terminal")
  var screen = tui.Pane.new(80, 24, 0)
  wait_for(terminal, edit screen, text)
}

fn main() {
  child = start_game()
  terminal = Exec.stream(child, :input) else panic("it has no terminal")
  var screen = tui.Pane.new(80, 24, 0)
  wait_for(terminal, edit screen, "WHO SHOULD HAVE WAITED")
  terminal.add("\r".bytes)
  wait_for(terminal, edit screen, "THE RULES HERE")
  terminal.add("\r ".bytes)
  wait_for(terminal, edit screen, "Who should have waited?")
  terminal.add("\x1b".bytes)
  for text in ["Watch for anyone", "You missed one", "should have waited for", "should wait."] {
    wait_for(terminal, edit screen, text)
  }

  terminal.add("r".bytes)
  for text in ["Read the rules", "Missed 1"] { wait_for(terminal, edit screen, text) }

  expect_at_start("in use by another game")
  terminal.add("q".bytes)
  wait_for(terminal, edit screen, "Quit the lesson?")
  terminal.add("y".bytes)

  // Read to the end, since it can't end while the terminal's buffer is full.
  while tasks.limit_waits(10s, () => terminal.next()) is not none {}
  if not exec.wait_for_end(child) is :exited(0) { panic("it didn't end cleanly") }
  expect_at_start("Owed: Give way")
}
