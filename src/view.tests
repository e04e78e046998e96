import ./histories { missed }
import ./junction { Junction }
import ./player { Player, Point, keys_except, keys_for, lines_of, mixed_history, question }
import ./referee { Violation }
import ./scene { Scene }

pub fn text_on_screen(game: App, keeping: Keeping = Keeping {}) -> Text {
  screen(game, keeping).text()
}

test "the welcome page says that someone who's standing still can be close, and it fits" {
  shown = screen(App.new(1)).text()
  expect shown.contains("isn't yet past,") and shown.contains("whether they're moving or not.")
  fullest = Player.returning(Rule.all.map(rule => missed(rule))).game.record
  page = pages.welcome(fullest, each(Keeping {}, Keeping { file: "records/".repeat(30) }))
  expect panel.wrapped(page, columns - 2 * page_margin).size <= rows - 4
}

test "the rules are on the screen before the traffic starts, and while it runs or is frozen" {
  var player = Player()
  for keys in ["", "\r", " "] {
    shown = player.press(keys)
    expect shown.contains("Give way. The side road") and shown.contains("Scene 1 of 10: T-junction")
  }
}

test "the traffic runs at ten ticks a second, but only while it's being watched" {
  var player = Player()
  start = player.game.round.now
  for (keys, ticks) in [("", 0), ("\r", 10), (" ", 10), ("\x1b", 20)] {
    _ = player.press(keys)
    player.wait(10)
    expect player.game.round.now == start + ticks
  }
}

test "freezing and naming the two earns credit" {
  var player = Player()
  violation = player.watch_violation()
  expect player.press(" ").contains("Who should have waited?")
  shown = player.press(keys_for(violation.offender, violation.victim))
  expect shown.contains("Well spotted!") and shown.contains("Caught 1  Missed 0  Wrong 0")
  frozen_at = player.game.round.now
  player.wait(65)
  expect player.look().contains("This is where {scene.letter(violation.offender)} should wait.")
  expect player.press("\r").contains("Watch for anyone") and player.game.round.now == frozen_at
}

test "a name can be taken back, and one that isn't on offer is ignored" {
  var player = Player()
  violation = player.watch_violation()
  victim = scene.letter(violation.victim)
  expect player.press(" pz1{victim}{victim}").contains("should have waited for?")
  expect player.press("\x7f" + keys_for(violation.offender, violation.victim)).contains("Caught 1")
}

test "a miss is shown by itself, and a late Space doesn't dismiss it" {
  var player = Player()
  _ = player.watch_violation()
  player.wait(55)
  shown = player.press(" ")
  expect shown.contains("You missed one") and shown.contains("Scene 1 of 11")
}

test "the game waits while the terminal is too small to show it" {
  var player = Player()
  _ = player.press("\r")
  start = player.game.round.now
  player.session.resize(each((79, 24), (80, 23)))
  expect player.look().contains("Paused")
  player.wait(10)
  expect player.game.round.now == start
  _ = player.press("q")
  expect player.session.has_quit()
}

test "a larger terminal has the same screen in its middle, and a smaller one only says Paused" {
  var player = Player()
  margin = " ".repeat(10)
  moved = player.look().lines().map(line => "{(margin + line).trim_end()}")
  player.session.resize((100, 30))
  expect player.look().trim_end() == "\n\n\n" + moved.join("\n")
  player.session.resize((79, 24))
  expect player.look().trim_end() == "Paused. The game needs 80 columns and 24 rows. Q quits."
}

test "someone who has left the map is offered dimmed, and can still be named" {
  var player = Player()
  _ = player.film(50)
  _ = player.press(" ba\r")
  player.wait(110)
  _ = player.press(" ")
  offered = player.frame().runs()[22]
  expect offered.any(run => run.text.contains("B ") and run.style == Style { dim: true })
  expect offered.any(run => run.text == "D " and run.style == sprites.name_style(3))
  expect lines_of(player.press("b"))[22]
    .starts_with("B, the car turning left, should have waited for?")
  expect player.press("a").contains("Already counted")
}

test "a player who calls everything finishes in ten scenes, and can start again" {
  var player = Player.at_report(each(1, 2))
  shown = player.look()
  expect shown.contains("You didn't miss a thing.") and shown.contains("Wrong calls: 0")
  expect player.press("n\r").contains("Caught 0") and player.game.lesson.scene_number == 1
}

test "a missed kind comes back, and is in the report" {
  var player = Player()
  _ = player.play_scene(is_alert: false)
  expect player.play_scene(is_alert: true).contains("You missed this kind before: Give way.")
  expect referee.violations(player.game.round.scene).any(violation => violation.rule == :give_way)
  while player.game.stage is not :finished { _ = player.play_scene(is_alert: true) }
  expect player.look().cut_text("Worth another look").1 is some(advice)
    and advice.contains("Give way.")
}

test "any keys at any time leave the game running" (seed: Int, steps: List<(u8, u8)>) {
  var player = Player.returning(each([], mixed_history), seed)
  _ = player.press(each("\r", "p"))
  for (choice, ticks) in steps.first_items(40) {
    events = player.session.active_events().filter(event => event is not :key(:char('q' | 'Q'), _))
    player.session.send_event(events[choice % events.size])
    for _ in 0..ticks { player.game.tick() }
    expect player.look().contains("Q quit")
  }
}

test "the report has room for every rule to have been missed" {
  var done = App.new(1).lesson
  for rule in Rule.all { done.record(:missed(rule)) }
  expect panel.wrapped(pages.report(done), columns - 2 * page_margin).size <= rows - 4
}

test "the progress page numbers the rules, and marks what's owed and the weakest" {
  var player = Player.returning(mixed_history)
  expect lines_of(player.press(each("p", "P")))[5..11] == [
    "1 Give way 10 5 10 of the last 10 owed",
    "2 Turning right 8 2 8 of the last 10 owed",
    "3 Zebra 0 0 not met yet",
    "4 Roundabout 1 2 1 of the last 3 owed weakest",
    "5 Cycle lane 0 0 not met yet",
    "6 Lights 3 0 3 of the last 3",
  ]
}

test "Esc goes back from the progress page to the report or the welcome page, and Q quits at once" {
  var player = Player.at_report()
  page = player.press(each("", "n"))
  expect player.press("p").contains("YOUR PROGRESS") and player.press("\x1b") == page
  _ = player.press("pq")
  expect player.session.has_quit()
}

test "P doesn't open the progress page during a scene" {
  var player = Player.at(each(Point.all))
  expect not player.press("p").contains("YOUR PROGRESS")
}

test "a digit practises that rule and Enter the weakest, and the heading names it" {
  (key, title) = each(
    ("1", "Give way"),
    ("2", "Turning right"),
    ("3", "Zebra"),
    ("4", "Roundabout"),
    ("5", "Cycle lane"),
    ("6", "Lights"),
    ("\r", "Roundabout"),
  )
  var player = Player.returning(mixed_history)
  expect player.press("p07").contains("YOUR PROGRESS")
  expect player.press(key).starts_with(" {title} | Scene 1 of 5: ")
  expect player.slip(2, " ")
}

test "however long a practice goes on, its heading has room for the junction and the score" {
  var player = Player.returning([])
  _ = player.press(each("p1", "p2", "p5", "p6"))
  for _ in 0..15 {
    (heading, place) = (player.look().lines()[0], player.game.round.scene.junction)
    expect [place.title, place.short_title].any(title => heading.contains(": {title} "))
    expect heading.trim_end().ends_with("Wrong 0")
    _ = player.play_scene(is_alert: false)
  }
}

// Zebra and Roundabout are owed, and the player has pressed P and 4.
fn Player.practising_roundabouts() -> Player {
  var player = Player.returning([missed(:zebra), missed(:roundabout)])
  _ = player.press("p4")
  player
}

test "a practice with no misses has five scenes, and settles nothing" {
  var player = Player.practising_roundabouts()
  for number in 1..=5 {
    expect player.look().contains("Scene {number} of 5: Roundabout")
    _ = player.play_scene(is_alert: true)
  }

  expect player.look().contains("You didn't miss a thing.")
  expect player.game.record.owed.map(owed => owed.rule) == [:zebra, :roundabout]
}

test "a miss in a practice comes back in it, and settles what was owed of that kind" {
  var player = Player.practising_roundabouts()
  _ = player.play_scene(is_alert: false)
  for number in 2..=6 {
    expect player.look().contains("Scene {number} of 6: Roundabout")
    expect player.look().contains("Second chance.") == (number == 3)
    _ = player.play_scene(is_alert: true)
  }

  report = player.look()
  expect lines_of(report).has("Zebra 0 0") and player.game.lesson.missed(:roundabout) == 1
  expect player.game.record.owed.map(owed => owed.rule) == [:zebra]
  expect player.press("p") != report and player.press("\x1b") == report
  expect player.press("n").contains("WHO SHOULD HAVE WAITED")
  expect player.press("\r").starts_with(" Scene 1 of 11: Zebra crossing")
}

test "the welcome page says how long the record lasts, and what's owed" {
  new = screen(App.new(1)).text()
  expect new.contains("Your record lasts for this run only.") and new.contains("Nothing is owed.")
  game = Player.returning([missed(:lights), missed(:zebra)]).game
  shown = screen(game, Keeping { file: "ann" }).text()
  expect shown.contains("Your record is kept in ann") and shown.contains("Owed: Lights, Zebra.")
}

test "every screen can say Not saved, without hiding anything" {
  var games = Point.all.map(point => Player.at(point).game), player = Player.at_report()
  for keys in ["", "p", "\x1bn", "\rq"] {
    _ = player.press(keys)
    games.push(player.game)
  }

  for game in games {
    (usual, warned) = (screen(game).text(), screen(game, Keeping { is_saved: false }).text())
    expect warned.contains(" Not saved") and warned.starts_with(usual.trim_end())
  }
}

test "a replay's caption and its verdict agree on whether the paths cross or join" {
  var verbs = Set<Text>()
  for seed in 0..20 {
    var player = Player(seed)
    violation = player.watch_violation()
    lines = player.press(" " + keys_for(violation.offender, violation.victim)).lines()
    verb = if lines[22].contains(">< paths join") { "join" } else { "cross" }
    expect lines[22].contains(">< paths {verb}")
      and lines.any(line => line.contains("paths {verb},"))
    verbs.add(verb)
  }

  expect verbs.size == 2
}

test "the welcome page says cross or join" {
  expect screen(App.new(1))
    .text()
    .contains("They cross or join. Arrows show where each will leave.")
}

test "the rules beside each junction say cross or join, with the whole legend under them" {
  var player = Player(), places = Set<Junction>()
  for _ in 0..10 {
    places.add(player.game.round.scene.junction)
    beside_map = player.look().lines()[1..=picture.rows].join("\n")
    (_, some(below)) = beside_map.cut_text("paths cross or join") else panic("it doesn't say so")
    for entry in [" car", " cyclist", " pedestrian", " turning, to leave there"] {
      expect below.contains(entry)
    }

    _ = player.play_scene(is_alert: true)
  }

  expect places.size == 7
}

test "R brings back the briefing, and then the same mistake, and the same scenes follow" {
  var player = Player(), other = Player()
  briefing = player.look()
  _ = player.film(20)
  expect player.press(each("r", "R")) == briefing and briefing.contains("Scene 1 of 10")
  is_same = player.film(44) == other.film(44)
  expect is_same
  for shown in [player.press(" ba"), other.press(" ba")] {
    expect shown.contains("Well spotted!") and shown.contains("Caught 1  Missed 0  Wrong 0")
  }

  for _ in 0..10 {
    expect player.game.round.scene == other.game.round.scene
    expect player.play_scene(is_alert: true) == other.play_scene(is_alert: true)
  }

  expect player.game.stage is :finished
}

test "after R, only those who have appeared again can be named, and the six seconds start again" {
  var player = Player()
  pulls_out = referee.violations(player.game.round.scene)[0].moment + 1 - player.game.round.now
  _ = player.film(80)
  expect lines_of(player.press(" "))[22].contains("A B C")
  expect player.press("\x1br").contains("Missed 0")
  _ = player.film(50)
  frozen = player.press(" ")
  expect lines_of(frozen)[22] == "Who should have waited? A B" and player.press("c") == frozen
  _ = player.press("\x1b")
  player.wait(pulls_out + 59 - 50)
  expect player.look().contains("Watch for anyone")
  player.wait(1)
  shown = player.look()
  expect ["You missed one", "Scene 1 of 11", "Missed 1"].all(text => shown.contains(text))
}

test "R does nothing while the scene is frozen, and in a replay it keeps the wrong call" {
  var player = Player()
  _ = player.film(35)
  for keys in [" ", "a"] {
    frozen = player.press(keys)
    expect player.press("r") == frozen
  }

  expect player.press("b").contains("No violation there")
  shown = player.press("R")
  expect shown.contains("Read the rules") and shown.contains("Caught 0  Missed 0  Wrong 1")
}

test "a scene that's watched again from its end is the same at each moment, and ends the same" {
  var player = Player(2)
  for _ in 0..2 { _ = player.play_scene(is_alert: true) }
  first = player.film()
  expect player.look().contains("End of the scene. Nobody went out of turn.")
  expect player.press("r").contains("Scene 3 of 10")
  is_same = player.film() == first
  expect is_same and player.press("\r").contains("Scene 4 of 10")
}

test "a second chance that's started again is still one, and is owed until its end" {
  var player = Player.returning([missed(:zebra)])
  shown = player.press("\r\rr")
  expect shown.contains("Scene 1 of 11") and shown.contains("Second chance")
  if each(true, false) {
    _ = player.press("qy")
    expect player.session.has_quit() and player.game.record.owes(:zebra)
  } else {
    expect player.play_scene(is_alert: true).contains("End of the scene")
    expect player.game.record.owed == []
  }
}

test "R works again and again in a practice, and at the question it only goes back" {
  var player = Player.returning([])
  briefing = player.press("p4")
  expect briefing.starts_with(" Roundabout | Scene 1 of 5")
  first = player.film(50)
  for _ in 0..4 {
    expect player.press("r") == briefing and player.press("\rr") == briefing
    is_same = player.film(50) == first
    expect is_same
  }

  stopped_at = player.game.round.now
  expect player.slip(5, each("r", "R"))
  player.wait(1)
  expect player.game.round.now == stopped_at + 1
}

test "R does nothing at a briefing, a report, or the welcome or progress page" {
  var player = Player.at_report()
  for keys in ["", "p", "\x1bn", "p", "\x1b\r"] {
    page = player.press(keys)
    expect player.press("rR") == page and not page.contains("watch again")
  }
}

test "R does nothing while the terminal is too small" {
  var player = Player()
  _ = player.film(20)
  shown = player.look()
  player.session.resize((40, 10))
  _ = player.press("r")
  player.session.resize((80, 24))
  expect player.look() == shown
}

test "the keys at the foot offer R just where it works, beside Not saved" {
  point = each(Point.all)
  foot = screen(Player.at(point).game, Keeping { is_saved: false }).text().lines()[23]
  expect foot.contains("R watch again") == (point is :watching | :replay | :scene_over)
    and foot.contains("Not saved")
}

test "a violation that was caught or missed is already counted when it's watched again" {
  var player = Player()
  (keys, score) = each((" ba", "Caught 1  Missed 0  Wrong 0"), ("", "Caught 0  Missed 1  Wrong 0"))
  _ = player.film(if keys.is_empty() { 200 } else { 50 })
  expect player.press(keys + "r").contains(score)
  _ = player.film(50)
  shown = player.press(" ba")
  expect shown.contains("Already counted") and shown.contains(score)
  _ = player.film()
  expect player.look().contains("End of the scene") and player.look().contains(score)
}

test "a pair that was caught is already counted when it's named the other way round" {
  var player = Player()
  _ = player.film(50)
  expect player.press(" ba").contains("Well spotted!")
  (shown, kept) = (player.look(), copy player.game.record)
  again = player.press("\r ab")
  expect again.contains("Already counted") and again.contains("B should have waited for A.")
  expect again.contains("Scene 1 of 10") and again.contains("Caught 1  Missed 0  Wrong 0")
  expect player.game.record == kept and kept.owed == []

  // Below the headline, the replay and the explanation are those of the catch.
  expect again.lines()[2..] == shown.lines()[2..]
}

test "so is a pair that was shown, but only once its violation has happened in this viewing" {
  var player = Player()
  _ = player.film()
  expect player.look().contains("You missed one")
  _ = player.press("r")
  _ = player.film(50)
  shown = player.press(" ab")
  expect shown.contains("Already counted") and shown.contains("Scene 1 of 11")
  expect shown.contains("Caught 0  Missed 1  Wrong 0")

  _ = player.press("r")
  _ = player.film(35)
  early = player.press(" ab")
  expect early.contains("No violation there") and early.contains("Caught 0  Missed 1  Wrong 1")
  expect player.game.record.tally(:give_way).missed == 1
}

test "the verdict on paths that never meet says cross or join, and all of it is on the screen" {
  var player = Player()
  _ = player.film(75)
  lines = player.press(" bc").lines()[1..=picture.rows]
  beside_map = lines.map(line => copy line.pad_end(columns).last_bytes(panel.columns))
  expect lines_of(beside_map.join(" "))
    == ["No violation there The paths of B and C don't cross or join, so neither had to wait."]
}
