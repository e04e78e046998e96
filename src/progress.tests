// The progress page, and the practices that it starts.
import ./histories { missed }
import ./player { Player, Point, lines_of, mixed_history }

// Zebra and Roundabout are owed, and the player has pressed P and 4.
fn Player.practising_roundabouts() -> Player {
  var player = Player.returning([missed(:zebra), missed(:roundabout)])
  _ = player.press("p4")
  player
}

test "the progress page numbers the rules, and marks what's owed and the weakest" {
  var player = Player.returning(mixed_history)
  expect lines_of(player.press(each("p", "P")))[5..11] == [
    "1 Give way 10 5 10 of the last 10 owed",
    "2 Turning right 8 2 8 of the last 10 owed",
    "3 Zebra 0 0 not met yet",
    "4 Roundabout 1 2 1 of the last 3 owed weakest",
    "5 Cycle lane 0 0 not met yet",
    "6 Lights 3 0 3 of the last 3",
  ]
}

test "the progress page's headings are over their columns" {
  var player = Player.returning(mixed_history)
  expect player.press("p").lines()[4..6] == [
    "        Rule            Caught  Missed   Recent catches",
    "     1  Give way            10       5   10 of the last 10   owed",
  ]
}

test "Esc goes back from the progress page to the report or the welcome page, and Q quits at once" {
  var player = Player.at_report()
  page = player.press(each("", "n"))
  expect player.press("p").contains("YOUR PROGRESS") and player.press("\x1b") == page
  _ = player.press("pq")
  expect player.session.has_quit()
}

test "P doesn't open the progress page during a scene" {
  var player = Player.at(each(Point.all))
  expect not player.press("p").contains("YOUR PROGRESS")
}

test "a digit practises that rule and Enter the weakest, and the heading names it" {
  (key, title) = each(
    ("1", "Give way"),
    ("2", "Turning right"),
    ("3", "Zebra"),
    ("4", "Roundabout"),
    ("5", "Cycle lane"),
    ("6", "Lights"),
    ("\r", "Roundabout"),
  )
  var player = Player.returning(mixed_history)
  expect player.press("p07").contains("YOUR PROGRESS")
  expect player.press(key).starts_with(" {title} | Scene 1 of 5: ")
  expect player.slip(2, " ")
}

test "however long a practice goes on, its heading has room for the junction and the score" {
  var player = Player.returning([])
  _ = player.press(each("p1", "p2", "p5", "p6"))
  for _ in 0..15 {
    (heading, place) = (player.look().lines()[0], player.game.round.scene.junction)
    expect [place.title, place.short_title].any(title => heading.contains(": {title} "))
    expect heading.trim_end().ends_with("Wrong 0")
    _ = player.play_scene(is_alert: false)
  }
}

test "a practice with no misses has five scenes, and settles nothing" {
  var player = Player.practising_roundabouts()
  for number in 1..=5 {
    expect player.look().contains("Scene {number} of 5: Roundabout")
    _ = player.play_scene(is_alert: true)
  }

  expect player.look().contains("You didn't miss a thing.")
  expect player.game.record.owed.map(owed => owed.rule) == [:zebra, :roundabout]
}

test "a miss in a practice comes back in it, and settles what was owed of that kind" {
  var player = Player.practising_roundabouts()
  _ = player.play_scene(is_alert: false)
  for number in 2..=6 {
    expect player.look().contains("Scene {number} of 6: Roundabout")
    expect player.look().contains("Second chance.") == (number == 3)
    _ = player.play_scene(is_alert: true)
  }

  report = player.look()
  expect lines_of(report).has("Zebra 0 0") and player.game.lesson.missed(:roundabout) == 1
  expect player.game.record.owed.map(owed => owed.rule) == [:zebra]
  expect player.press("p") != report and player.press("\x1b") == report
  expect player.press("n").contains("WHO SHOULD HAVE WAITED")
  expect player.press("\r").starts_with(" Scene 1 of 11: Zebra crossing")
}
