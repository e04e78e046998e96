// R, which goes back to a scene's briefing.
import ./histories { missed }
import ./pages { Keeping }
import ./player { Player, Point, lines_of }
import ./referee
import ./view { text_on_screen }

test "R brings back the briefing, and then the same mistake, and the same scenes follow" {
  var player = Player(), other = Player()
  briefing = player.look()
  _ = player.film(20)
  expect player.press(each("r", "R")) == briefing and briefing.contains("Scene 1 of 10")
  is_same = player.film(44) == other.film(44)
  expect is_same
  for shown in [player.press(" ba"), other.press(" ba")] {
    expect shown.contains("Well spotted!") and shown.contains("Caught 1  Missed 0  Wrong 0")
  }

  for _ in 0..10 {
    expect player.game.round.scene == other.game.round.scene
    expect player.play_scene(is_alert: true) == other.play_scene(is_alert: true)
  }

  expect player.game.stage is :finished
}

test "a scene that's watched again from its end is the same at each moment, and ends the same" {
  var player = Player(2)
  for _ in 0..2 { _ = player.play_scene(is_alert: true) }
  first = player.film()
  expect player.look().contains("End of the scene. Nobody went out of turn.")
  expect player.press("r").contains("Scene 3 of 10")
  is_same = player.film() == first
  expect is_same and player.press("\r").contains("Scene 4 of 10")
}

test "after R, only those who have appeared again can be named, and the six seconds start again" {
  var player = Player()
  pulls_out = referee.violations(player.game.round.scene)[0].moment + 1 - player.game.round.now
  _ = player.film(80)
  expect lines_of(player.press(" "))[22].contains("A B C")
  expect player.press("\x1br").contains("Missed 0")
  _ = player.film(50)
  frozen = player.press(" ")
  expect lines_of(frozen)[22] == "Who should have waited? A B" and player.press("c") == frozen
  _ = player.press("\x1b")
  player.wait(pulls_out + 59 - 50)
  expect player.look().contains("Watch for anyone")
  player.wait(1)
  shown = player.look()
  expect ["You missed one", "Scene 1 of 11", "Missed 1"].all(text => shown.contains(text))
}

test "a violation that was caught or missed is already counted when it's watched again" {
  var player = Player()
  (keys, score) = each((" ba", "Caught 1  Missed 0  Wrong 0"), ("", "Caught 0  Missed 1  Wrong 0"))
  _ = player.film(if keys.is_empty() { 200 } else { 50 })
  expect player.press(keys + "r").contains(score)
  _ = player.film(50)
  shown = player.press(" ba")
  expect shown.contains("Already counted") and shown.contains(score)
  _ = player.film()
  expect player.look().contains("End of the scene") and player.look().contains(score)
}

test "a second chance that's started again is still one, and is owed until its end" {
  var player = Player.returning([missed(:zebra)])
  shown = player.press("\r\rr")
  expect shown.contains("Scene 1 of 11") and shown.contains("Second chance")
  if each(true, false) {
    _ = player.press("qy")
    expect player.session.has_quit() and player.game.record.owes(:zebra)
  } else {
    expect player.play_scene(is_alert: true).contains("End of the scene")
    expect player.game.record.owed == []
  }
}

test "R works again and again in a practice, and at the question it only goes back" {
  var player = Player.returning([])
  briefing = player.press("p4")
  expect briefing.starts_with(" Roundabout | Scene 1 of 5")
  first = player.film(50)
  for _ in 0..4 {
    expect player.press("r") == briefing and player.press("\rr") == briefing
    is_same = player.film(50) == first
    expect is_same
  }

  stopped_at = player.game.round.now
  expect player.slip(5, each("r", "R"))
  player.wait(1)
  expect player.game.round.now == stopped_at + 1
}

test "R does nothing while the scene is frozen, and in a replay it keeps the wrong call" {
  var player = Player()
  _ = player.film(35)
  for keys in [" ", "a"] {
    frozen = player.press(keys)
    expect player.press("r") == frozen
  }

  expect player.press("b").contains("No violation there")
  shown = player.press("R")
  expect shown.contains("Read the rules") and shown.contains("Caught 0  Missed 0  Wrong 1")
}

test "R does nothing at a briefing, a report, or the welcome or progress page" {
  var player = Player.at_report()
  for keys in ["", "p", "\x1bn", "p", "\x1b\r"] {
    page = player.press(keys)
    expect player.press("rR") == page and not page.contains("watch again")
  }
}

test "R does nothing while the terminal is too small" {
  var player = Player()
  _ = player.film(20)
  shown = player.look()
  player.session.resize((40, 10))
  _ = player.press("r")
  player.session.resize((80, 24))
  expect player.look() == shown
}

test "the keys at the foot offer R just where it works, beside Not saved" {
  point = each(Point.all)
  foot = text_on_screen(Player.at(point).game, Keeping { is_saved: false }).lines()[23]
  expect foot.contains("R watch again") == (point is :watching | :replay | :scene_over)
    and foot.contains("Not saved")
}
