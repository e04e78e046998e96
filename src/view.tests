// A Session runs the view with no terminal.
import ./referee { Violation }

type Player { game: App, session: ui.Session }

fn Player.new(seed: Int = 1) -> Player {
  var player = Player { game: App.new(seed), session: ui.Session.new((80, 24)) }
  _ = player.look()
  player
}

fn Player.look(edit self) -> Text {
  edit game = @game
  @session.render((edit provider) => with ui.View = edit provider { show(edit game) }).text()
}

fn Player.press(edit self, keys: Str) -> Text {
  @session.send_keys(keys, uses_alt: false)
  @look()
}

fn Player.wait(edit self, ticks: Int) {
  for _ in 0..ticks {
    @session.advance(100ms)
    _ = @look()
  }
}

// Starts the scene, and watches until a second after its first violation.
fn Player.watch_violation(edit self) -> Violation {
  violation = referee.violations(@game.round.scene)[0]
  _ = @press("\r")
  while @game.round.now < violation.moment + 10 { @game.tick() }
  violation
}

fn keys_for(accused: Int, other: Int) -> Text {
  "{scene.letter(accused).lower_ascii()}{scene.letter(other)}"
}

test "the rules are on the screen before the traffic starts, and while it runs or is frozen" {
  var player = Player()
  for keys in ["", "\r", " "] {
    shown = player.press(keys)
    expect shown.contains("Give way. The side road") and shown.contains("Scene 1 of 10: T-junction")
  }
}

test "the traffic runs at ten ticks a second, but only while it's being watched" {
  var player = Player()
  start = player.game.round.now
  for (keys, ticks) in [("", 0), ("\r", 10), (" ", 10), ("\x1b", 20)] {
    _ = player.press(keys)
    player.wait(10)
    expect player.game.round.now == start + ticks
  }
}

test "freezing and naming the two earns credit" {
  var player = Player()
  violation = player.watch_violation()
  expect player.press(" ").contains("Who should have waited?")
  shown = player.press(keys_for(violation.offender, violation.victim))
  expect shown.contains("Well spotted!") and shown.contains("Caught 1  Missed 0  Wrong 0")
  frozen_at = player.game.round.now
  player.wait(65)
  expect player.look().contains("This is where {scene.letter(violation.offender)} should wait.")
  expect player.press("\r").contains("Watch for anyone") and player.game.round.now == frozen_at
}

test "a name can be taken back, and one that isn't on offer is ignored" {
  var player = Player()
  violation = player.watch_violation()
  victim = scene.letter(violation.victim)
  expect player.press(" pz1{victim}{victim}").contains("for whom?")
  expect player.press("\x7f" + keys_for(violation.offender, violation.victim)).contains("Caught 1")
}

test "a miss is shown by itself, and a late Space doesn't dismiss it" {
  var player = Player()
  _ = player.watch_violation()
  player.wait(55)
  shown = player.press(" ")
  expect shown.contains("You missed one") and shown.contains("Scene 1 of 11")
}

test "the game waits while the terminal is too small to show it" {
  var player = Player()
  _ = player.press("\r")
  start = player.game.round.now
  player.session.resize(each((79, 24), (80, 23)))
  expect player.look().contains("Paused")
  player.wait(10)
  expect player.game.round.now == start
  _ = player.press("q")
  expect player.session.has_quit()
}
