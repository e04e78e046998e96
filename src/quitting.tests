// Q, the question that it asks, and the keys that mustn't lose a lesson or its report.
import ./player { Player, Point, keys_except, keys_for, question }
import ./scene

test "a slip onto Q while naming asks first, and the next letter only goes back" {
  var player = Player()
  violation = player.watch_violation()
  victim = "{scene.letter(violation.victim)}"
  naming = player.press(" {scene.letter(violation.offender)}")
  expect player.press(each("q", "Q")).contains(question) and not player.session.has_quit()
  expect player.press(victim) == naming and naming.contains("should have waited for?")
  expect player.game.lesson.outcomes == []
  expect player.press(victim).contains("Caught 1  Missed 0  Wrong 0")
}

test "the time to call doesn't run out while the question is up" {
  var player = Player()
  violation = player.watch_violation()
  player.wait(41)
  expect player.game.round.now == violation.moment + 51
  expect player.press("q").contains(question)
  player.wait(600)
  expect player.press(" ").contains("Watch for anyone")
  expect player.game.round.now == violation.moment + 51
  player.wait(1)
  expect player.game.round.now == violation.moment + 52
  shown = player.press(" " + keys_for(violation.offender, violation.victim))
  expect shown.contains("Caught 1  Missed 0  Wrong 0")
}

test "at each stage of a scene, no one key quits, and any key but Y goes back from the question" {
  point = each(Point.all)
  var player = Player.at(point)
  expect (player.game.stage is :scene_over) == (point is :scene_over)
  for key in keys_except("yY\x03") { expect (key, player.slip(2, key)) == (key, true) }

  for key in keys_except("\x03") {
    var other = Player.of(player.game)
    _ = other.press(key)
    expect (key, other.session.has_quit()) == (key, false)
  }

  _ = player.press(each("qy", "QY"))
  expect player.session.has_quit()
}

test "being asked and going back changes nothing, whatever came before" (
  seed: Int,
  steps: List<(u8, u8, u8)>,
) {
  var player = Player(seed)
  (moves, answers) = (["\r", " ", "a", "b", "c", "r", "\x7f"], keys_except("yY\x03"))
  for (move, ticks, answer) in steps.first_items(20) {
    _ = player.press(moves[move % moves.size])
    for _ in 0..ticks { player.game.tick() }
    expect player.slip(ticks % 4, answers[answer % answers.size])
  }
}

test "a terminal that's too small hides the question, and there Q quits at once" {
  var player = Player()
  asked = player.press("\rq")
  player.session.resize((40, 10))
  expect player.press("y ").contains("Paused") and not player.session.has_quit()
  player.session.resize((80, 24))
  expect player.look() == asked
  player.session.resize((40, 10))
  _ = player.press("q")
  expect player.session.has_quit()
}

test "Q quits at once on the welcome page and at the report" {
  var player = Player.at_report()
  expect player.press(each("", "n")).contains("Q quit") and not player.game.stage.is_in_lesson()
  _ = player.press(each("q", "Q"))
  expect player.session.has_quit()
}

test "Enter leaves the report as it is, and N starts another lesson" {
  var player = Player.at_report()
  report = player.look()
  expect report.contains("HOW YOU DID") and player.press("\r\r") == report
  expect report.contains("N take another lesson") and not report.contains("Enter")
  expect player.press(each("n", "N")).contains("WHO SHOULD HAVE WAITED")
  expect player.game.lesson.outcomes == [] and player.game.lesson.scene_number == 1
}

test "only N, P, Q and Ctrl-C leave the report" {
  var player = Player.at_report()
  report = player.look()
  for key in keys_except("nNpPqQ\x03") {
    is_kept = player.press(key) == report and not player.session.has_quit()
    expect (key, is_kept) == (key, true)
  }
}
