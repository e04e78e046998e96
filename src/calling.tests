// Freezing a scene, naming two road users, and the verdict that's shown.
import extra/tui { Style }
import ./panel
import ./picture
import ./player { Player, keys_for, lines_of }
import ./scene
import ./sprites

test "freezing and naming the two is a catch" {
  var player = Player()
  violation = player.watch_violation()
  expect player.press(" ").contains("Who should have waited?")
  shown = player.press(keys_for(violation.offender, violation.victim))
  expect shown.contains("Well spotted!") and shown.contains("Caught 1  Missed 0  Wrong 0")
  frozen_at = player.game.round.now
  player.wait(65)
  expect player.look().contains("This is where {scene.letter(violation.offender)} should wait.")
  expect player.press("\r").contains("Watch for anyone") and player.game.round.now == frozen_at
}

test "a name can be taken back, and one that isn't on offer is ignored" {
  var player = Player()
  violation = player.watch_violation()
  victim = scene.letter(violation.victim)
  expect player.press(" pz1{victim}{victim}").contains("should have waited for?")
  expect player.press("\x7f" + keys_for(violation.offender, violation.victim)).contains("Caught 1")
}

test "someone who has left the map is offered dimmed, and can still be named" {
  var player = Player()
  _ = player.film(50)
  _ = player.press(" ba\r")
  player.wait(110)
  _ = player.press(" ")
  offered = player.frame().runs()[22]
  expect offered.any(run => run.text.contains("B ") and run.style == Style { dim: true })
  expect offered.any(run => run.text == "D " and run.style == sprites.name_style(3))
  expect lines_of(player.press("b"))[22]
    .starts_with("B, the car turning left, should have waited for?")
  expect player.press("a").contains("Already counted")
}

test "a miss is shown by itself, and a late Space doesn't dismiss it" {
  var player = Player()
  _ = player.watch_violation()
  player.wait(55)
  shown = player.press(" ")
  expect shown.contains("You missed one") and shown.contains("Scene 1 of 11")
}

test "a pair that was caught is already counted when it's named the other way round" {
  var player = Player()
  _ = player.film(50)
  expect player.press(" ba").contains("Well spotted!")
  (shown, kept) = (player.look(), copy player.game.record)
  again = player.press("\r ab")
  expect again.contains("Already counted") and again.contains("B should have waited for A.")
  expect again.contains("Scene 1 of 10") and again.contains("Caught 1  Missed 0  Wrong 0")
  expect player.game.record == kept and kept.owed == []

  // Below the headline, the replay and the explanation are those of the catch.
  expect again.lines()[2..] == shown.lines()[2..]
}

test "so is a pair that was missed, but only once its violation has happened in this viewing" {
  var player = Player()
  _ = player.film()
  expect player.look().contains("You missed one")
  _ = player.press("r")
  _ = player.film(50)
  shown = player.press(" ab")
  expect shown.contains("Already counted") and shown.contains("Scene 1 of 11")
  expect shown.contains("Caught 0  Missed 1  Wrong 0")

  _ = player.press("r")
  _ = player.film(35)
  early = player.press(" ab")
  expect early.contains("No violation there") and early.contains("Caught 0  Missed 1  Wrong 1")
  expect player.game.record.tally(:give_way).missed == 1
}

test "a replay's caption and its verdict agree on whether the paths cross or join" {
  var verbs = Set<Text>()
  for seed in 0..20 {
    var player = Player(seed)
    violation = player.watch_violation()
    lines = player.press(" " + keys_for(violation.offender, violation.victim)).lines()
    verb = if lines[22].contains(">< paths join") { "join" } else { "cross" }
    expect lines[22].contains(">< paths {verb}")
      and lines.any(line => line.contains("paths {verb},"))
    verbs.add(verb)
  }

  expect verbs.size == 2
}

test "the verdict on paths that never meet says cross or join, and all of it is on the screen" {
  var player = Player()
  _ = player.film(75)
  lines = player.press(" bc").lines()[1..=picture.rows]
  beside_map = lines.map(line => copy line.pad_end(80).last_bytes(panel.columns))
  expect lines_of(beside_map.join(" "))
    == ["No violation there The paths of B and C don't cross or join, so neither had to wait."]
}
