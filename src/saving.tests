// These tests run whole games with --record on a simulated machine, at a seed whose scenes are
// known.
import file_details
import io
import extra/tui
import server/scenarios {
  HostProcess, becomes_true, main_host, power_loss, read_file, remove_file, run_command,
  set_disk_fault, start_command, wait, write_file,
}
import ./app { App }
import ./main
import ./referee { Violation }
import ./scene

fn screen_of(game: HostProcess) -> Text {
  var pane = tui.Pane.new(80, 24, 0)
  _ = pane.push(game.terminal_output().bytes)
  pane.frame(0).text()
}

// Types the keys, and waits for the screen to show the text.
fn press(game: HostProcess, keys: Str, expected: Str) {
  game.type_text(keys)
  expect becomes_true(1s, () => screen_of(game).contains(expected))
}

fn start_game(file: Str = "ann", seed: Int = 1) -> HostProcess {
  game = start_command("--seed {seed} --record {file}", has_terminal: true)
  press(game, "", "Your record is kept in {file}")
  game
}

fn quit(game: HostProcess) -> Int? {
  game.type_text("qy")
  game.wait_for_exit(1s)
}

// The six rows of the progress page in a new game, with a single space between words.
fn saved_progress() -> List<Text> {
  game = start_game()
  press(game, "p", "YOUR PROGRESS")
  rows = screen_of(game).lines()[5..11].map(line => line.words().list().join(" "))
  game.type_text("q")
  expect game.wait_for_exit(1s) == 0
  rows
}

// The one violation in the first or the second scene, and how long into the scene it comes.
fn violation_in(scene_number: Int) -> (Violation, Duration) {
  var app = App.new(1)
  while app.lesson.scene_number < scene_number {
    app.carry_on()
    app.tick()
  }

  [violation] = referee.violations(app.round.scene) else panic("there isn't just one")
  (violation, 100ms * (violation.moment - app.round.now))
}

// Goes on to that scene and watches it until a second after its violation. Returns the keys that
// call it, and those that call it the wrong way round.
fn watch(game: HostProcess, scene_number: Int) -> (Text, Text) {
  (violation, delay) = violation_in(scene_number)
  if scene_number > 1 {
    press(game, "\r", "Watch for anyone")
    wait(40s)
  }

  press(game, "\r", "Scene {scene_number} of 10")
  game.type_text("\r")
  wait(delay + 1s)
  (offender, victim) = (scene.letter(violation.offender), scene.letter(violation.victim))
  (" {offender}{victim}", " {victim}{offender}")
}

// Returns whether the screen then says "Not saved".
fn catch_is_unsaved(game: HostProcess) -> Bool {
  press(game, watch(game, 1).0, "Well spotted!")
  screen_of(game).contains("Not saved")
}

fn expect_refused(file: Str, why: Str) {
  before = read_file(file)
  refused = run_command("--record {file}", has_terminal: true)
  expect refused.exit_code == 1 and read_file(file) == before
  said = refused.stdout + refused.stderr
  expect said.contains(file) and said.contains(why) and not said.contains("\x1b")
}

// Each result is saved once

test "what was shown is in the record once, however the game stops" with scenarios {
  scenarios.run(main.main, autostart: false, () => {
    game = start_game()
    (call, swapped) = watch(game, 1)
    press(game, call, "Well spotted!")
    press(game, "\r" + swapped, "Already counted")
    press(game, "\r", "Watch for anyone")
    press(game, call, "Already counted")
    press(game, "\r", "Watch for anyone")
    wait(2s)
    press(game, " bc", "No violation there")
    press(game, watch(game, 2).1, "The other way round")
    match each("kill", "power cut", "hangup", "Ctrl-C", "Q") {
      "kill" => game.signal(:kill)
      "power cut" => power_loss()
      "hangup" => game.signal(:hup)
      "Ctrl-C" => game.type_text("\x03")
      else => game.type_text("qy")
    }

    wait(1s)
    expect saved_progress() == [
      "1 Give way 1 0 1 of the last 1",
      "2 Turning right 0 0 not met yet",
      "3 Zebra 0 1 0 of the last 1 owed weakest",
      "4 Roundabout 0 0 not met yet",
      "5 Cycle lane 0 0 not met yet",
      "6 Lights 0 0 not met yet",
    ]
  })
}

test "a result is in the record once, however often its scene is watched" with scenarios {
  scenarios.run(main.main, autostart: false, () => {
    game = start_game()
    (call, swapped) = watch(game, 1)
    (keys, verdict, row) = each(
      (call, "Well spotted!", "1 Give way 1 0 1 of the last 1"),
      (swapped, "The other way round", "1 Give way 0 1 0 of the last 1 owed weakest"),
    )
    press(game, keys, verdict)
    press(game, "r", "Read the rules")
    game.type_text("\r")
    wait(violation_in(1).1 + 1s)
    press(game, call, "Already counted")
    game.type_text("r\r")
    wait(40s)
    press(game, "", "End of the scene")
    power_loss()
    expect saved_progress()[0] == row
  })
}

test "a missed move can still be caught by its second victim, and both are saved" with scenarios {
  scenarios.run(main.main, autostart: false, () => {
    game = start_game(seed: 4)
    game.type_text("\r\r")
    wait(20s)
    press(game, "", "You missed one")
    press(game, "", "B should have waited for A.")
    game.type_text("r\r")
    wait(5s)
    press(game, " bc", "Well spotted!")
    expect ["Scene 1 of 11", "Caught 1  Missed 1  Wrong 0"].all(
      text => screen_of(game).contains(text)
    )
    expect quit(game) == 0
    press(
      start_game(),
      "p",
      "1  Give way             1       1   1 of the last 2     owed  weakest",
    )
  })
}

test "a slow disk never lets a result be shown before it's saved" with scenarios {
  scenarios.run(main.main, autostart: false, () => {
    game = start_game()
    call = watch(game, 1).0
    set_disk_fault(:slow(200ms))
    press(game, call, "Well spotted!")
    power_loss()
    set_disk_fault(:ok)
    expect saved_progress()[0] == "1 Give way 1 0 1 of the last 1"
  })
}

// Files that can't be used

test "a file that can't be used is named and left alone, until its game is killed" with scenarios {
  scenarios.run(main.main, autostart: false, () => {
    game = start_game()
    press(game, watch(game, 1).0, "Well spotted!")
    whole = read_file("ann") else panic("it wasn't saved")
    write_file("greeting", "hello")
    write_file("half", whole[..whole.size / 2])
    expect_refused("greeting", "isn't a whole record")
    expect_refused("half", "isn't a whole record")
    expect_refused("nowhere/ann", "no such file or folder")
    expect_refused("ann", "in use by another game")
    game.signal(:kill)
    wait(1s)
    expect saved_progress()[0] == "1 Give way 1 0 1 of the last 1"
  })
}

test "of three games that start on one new record, one gets it" with scenarios {
  scenarios.run(main.main, autostart: false, () => {
    games = simulate(only: [], () => {
      started = List.filled_by(3, _ => start_command("--record ann", has_terminal: true))
      wait(1m)
      started
    })

    expect games.count(game => game.exit_code() is none) == 1
    expect games.count(game => game.exit_code() == 1) == 2
  })
}

test "a link to a missing record is left alone, by a save and by a new game" with scenarios {
  scenarios.run(main.main, autostart: false, () => {
    expect quit(start_game()) == 0
    main_host().run_function(() => file_details.make_symlink("ann", "link"))
    game = start_game("link")
    remove_file("ann")
    expect catch_is_unsaved(game) and quit(game) == 1
    said = game.terminal_output() + game.stderr()
    expect said.contains(`waited: couldn't save the record "link": no such file or folder`)
    expect said.contains("HOW YOU DID") and read_file("ann") is none
    expect_refused("link", `waited: can't use the record "link": no such file or folder`)
    expect main_host().run_function(() => file_details.link_target("link")) == "ann".bytes
  })
}

// Saves that fail

test "Not saved stays on the screen until a save catches up" with scenarios {
  scenarios.run(main.main, autostart: false, () => {
    game = start_game()
    set_disk_fault(:error)
    press(game, watch(game, 1).0, "Not saved")
    set_disk_fault(:ok)
    call = watch(game, 2).0
    expect screen_of(game).contains("Not saved")
    press(game, call, "Well spotted!")
    expect not screen_of(game).contains("Not saved")
    power_loss()
    rows = saved_progress()
    expect (rows[0], rows[2]) == ("1 Give way 1 0 1 of the last 1", "3 Zebra 1 0 1 of the last 1")
  })
}

test "quitting tries a failed save again, and says so if it fails" with scenarios {
  scenarios.run(main.main, autostart: false, () => {
    game = start_game()
    set_disk_fault(:error)
    press(game, watch(game, 1).0, "Not saved")
    (is_mended, (keys, usual_code)) = (each(true, false), each(("qy", 0), ("\x03", 130)))
    if is_mended { set_disk_fault(:ok) }
    game.type_text(keys)
    expect game.wait_for_exit(1s) == if is_mended { usual_code } else { 1 }
    said = game.terminal_output() + game.stderr()
    expect said.contains("couldn't save the record") == not is_mended
    if is_mended {
      expect saved_progress()[0] == "1 Give way 1 0 1 of the last 1"
    }
  })
}

// Changes to the file during a game

fn move_file(from: Path, to: Path) { main_host().run_function(() => io.rename(from, to)) }

fn contents_of(file: Str) -> Text { read_file(file) else panic("there's no such file") }

// Plays on this record until the first scene's violation is caught, or else missed, and quits.
fn play_first_scene(file: Str, is_alert: Bool) {
  game = start_game(file)
  call = watch(game, 1).0
  if is_alert {
    press(game, call, "Well spotted!")
  } else {
    wait(6s)
    press(game, "", "You missed one")
  }

  expect quit(game) == 0
}

test "a file that's no longer a whole record is left alone, and the game says so" with scenarios {
  scenarios.run(main.main, autostart: false, () => {
    game = start_game()
    left = each(contents_of("ann") + "\n", "A document. ".repeat(2000)[..20_000], "hello", "")
    write_file("ann", left)
    expect catch_is_unsaved(game) and quit(game) == 1 and read_file("ann") == left
    expect (game.terminal_output() + game.stderr()).contains("isn't a whole record")
  })
}

test "a record that's copied in is left alone, and once it's moved, quitting saves" with scenarios {
  scenarios.run(main.main, autostart: false, () => {
    play_first_scene("bob", is_alert: false)
    game = start_game()
    write_file("ann", contents_of("bob"))
    expect catch_is_unsaved(game) and read_file("ann") == read_file("bob")
    move_file("ann", "aside")
    expect quit(game) == 0 and read_file("aside") == read_file("bob")
    expect saved_progress()[0] == "1 Give way 1 0 1 of the last 1"
  })
}

test "a record with no results that's moved in is left alone" with scenarios {
  scenarios.run(main.main, autostart: false, () => {
    play_first_scene("ann", is_alert: true)
    expect quit(start_game("bob")) == 0
    game = start_game()
    move_file("bob", "ann")
    expect catch_is_unsaved(game) and quit(game) == 1
    expect (game.terminal_output() + game.stderr()).contains("another record has taken its place")
    expect saved_progress().all(row => row.contains(" 0 0 not met yet"))
  })
}

test "an exact copy of the record that's moved in is saved to" with scenarios {
  scenarios.run(main.main, autostart: false, () => {
    play_first_scene("ann", is_alert: true)
    write_file("bob", contents_of("ann"))
    game = start_game()
    move_file("bob", "ann")
    expect not catch_is_unsaved(game) and quit(game) == 0
    expect saved_progress()[0] == "1 Give way 2 0 2 of the last 2"
  })
}

test "quitting with nothing to save doesn't make a removed file again" with scenarios {
  scenarios.run(main.main, autostart: false, () => {
    game = start_game()
    expect not catch_is_unsaved(game)
    remove_file("ann")
    expect quit(game) == 0 and read_file("ann") is none
    expect game.terminal_output().contains("HOW YOU DID")
  })
}
