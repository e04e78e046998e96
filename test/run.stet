// Types into the built program, PROGRAM, on a terminal of its own, and checks what it draws.
//
// It watches the first scene, which always has a mistake, until that is missed, goes back to its
// briefing, and then quits. Meanwhile a second game is refused its record, and afterwards a third
// finds the miss there.
import exec
import settings
import tasks
import extra/tui

// `screen` is a terminal emulator, which has all that's been read from the game.
type Game { child: exec.Child, screen: tui.Pane }

fn Game.start() -> Game {
  program = settings.text("PROGRAM") else panic("PROGRAM isn't set")
  options = exec.Start {
    input: :terminal,
    output: :terminal,
    error: :terminal,
    rows: 24,
    columns: 80,
    input_permit: exec.any_input(),
  }

  :started(child) = exec.start("{program} --record ann", options) else panic("it didn't start")
  Game { child, screen: tui.Pane.new(80, 24, 0) }
}

fn Game.type_keys(self, keys: Str) {
  terminal = Exec.stream(@child, :input) else panic("it has no terminal")
  terminal.add(keys.bytes)
}

// Returns none once the game has ended.
fn Game.next_output(self) -> List<u8>? {
  terminal = Exec.stream(@child, :input) else panic("it has no terminal")
  tasks.limit_waits(10s, () => terminal.next())
}

fn Game.wait_for(edit self, text: Str) {
  while not @screen.frame(0).text().contains(text) {
    output = @next_output() catch _ { none }
    _ = @screen.push(output else panic("it didn't show {text}, but {@screen.frame(0).text()}"))
  }
}

// Types the keys, and waits for the screen to show the text.
fn Game.press(edit self, keys: Str, expected: Str) {
  @type_keys(keys)
  @wait_for(expected)
}

fn Game.expect_exit(take self, code: Int) {
  // Read to the end, since it can't end while the terminal's buffer is full.
  while @next_output() is not none {}
  if exec.wait_for_end(@child) != :exited(code) { panic("it didn't exit with {code}") }
}

fn main() {
  var first = Game.start()
  first.wait_for("WHO SHOULD HAVE WAITED")
  first.press("\r", "THE RULES HERE")
  first.press("\r ", "Who should have waited?")
  first.press("\x1b", "Watch for anyone")
  for text in ["You missed one", "should have waited for", "should wait."] { first.wait_for(text) }
  first.press("r", "Read the rules")
  first.wait_for("Missed 1")

  var second = Game.start()
  second.wait_for("in use by another game")
  second.expect_exit(1)

  first.press("q", "Quit the lesson?")
  first.type_keys("y")
  first.expect_exit(0)

  var third = Game.start()
  third.wait_for("Owed: Give way")
  third.type_keys("q")
  third.expect_exit(0)
}
