// What's on each screen, and that it fits. The other tests that play by the keys are in calling,
// quitting, watching_again and progress.
import ./histories { missed, record_of }
import ./junction { Junction }
import ./player { Player, Point, mixed_history }
import ./referee

// The screen as it's drawn, with no keys or timers.
pub fn text_on_screen(game: App, keeping: Keeping = Keeping {}) -> Text {
  screen(game, keeping).text()
}

test "the welcome page says that someone who's standing still can be close, and it fits" {
  shown = text_on_screen(App.new(1))
  expect shown.contains("isn't yet past,") and shown.contains("whether they're moving or not.")
  fullest = record_of(Rule.all.map(rule => missed(rule)))
  page = pages.welcome(fullest, each(Keeping {}, Keeping { file: "records/".repeat(30) }))
  expect wrapped(page, columns - 2 * page_margin).size <= rows - 4
}

test "the welcome page says cross or join" {
  expect text_on_screen(App.new(1))
    .contains("They cross or join. Arrows show where each will leave.")
}

test "the welcome page says how long the record lasts, and what's owed" {
  new = text_on_screen(App.new(1))
  expect new.contains("Your record lasts for this run only.") and new.contains("Nothing is owed.")
  game = Player.returning([missed(:lights), missed(:zebra)]).game
  shown = text_on_screen(game, Keeping { file: "ann" })
  expect shown.contains("Your record is kept in ann") and shown.contains("Owed: Lights, Zebra.")
}

test "the rules are on the screen before the traffic starts, and while it runs or is frozen" {
  var player = Player()
  for keys in ["", "\r", " "] {
    shown = player.press(keys)
    expect shown.contains("Give way. The side road") and shown.contains("Scene 1 of 10: T-junction")
  }
}

test "the rules beside each junction say cross or join, with the whole legend under them" {
  var player = Player(), places = Set<Junction>()
  for _ in 0..10 {
    places.add(player.game.round.scene.junction)
    beside_map = player.look().lines()[1..=picture.rows].join("\n")
    (_, some(below)) = beside_map.cut_text("paths cross or join") else panic("it doesn't say so")
    for entry in [" car", " cyclist", " pedestrian", " turning, to leave there"] {
      expect below.contains(entry)
    }

    _ = player.play_scene(is_alert: true)
  }

  expect places.size == 7
}

test "the traffic runs at ten ticks a second, but only while it's being watched" {
  var player = Player()
  start = player.game.round.now
  for (keys, ticks) in [("", 0), ("\r", 10), (" ", 10), ("\x1b", 20)] {
    _ = player.press(keys)
    player.wait(10)
    expect player.game.round.now == start + ticks
  }
}

test "a player who calls everything finishes in ten scenes, and can start again" {
  var player = Player.at_report(each(1, 2))
  shown = player.look()
  expect shown.contains("You didn't miss a thing.") and shown.contains("Wrong calls: 0")
  expect player.press("n\r").contains("Caught 0") and player.game.lesson.scene_number == 1
}

test "a missed kind comes back, and is in the report" {
  var player = Player()
  _ = player.play_scene(is_alert: false)
  expect player.play_scene(is_alert: true).contains("You missed this kind before: Give way.")
  expect referee.violations(player.game.round.scene).any(violation => violation.rule == :give_way)
  while player.game.stage is not :finished { _ = player.play_scene(is_alert: true) }
  expect player.look().cut_text("Worth another look").1 is some(advice)
    and advice.contains("Give way.")
}

test "the report has room for every rule to have been missed" {
  var done = App.new(1).lesson
  for rule in Rule.all { done.add(:missed(rule)) }
  expect wrapped(pages.report(done), columns - 2 * page_margin).size <= rows - 4
}

test "every screen can say Not saved, without hiding anything" {
  var games = Point.all.map(point => Player.at(point).game), player = Player.at_report()
  for keys in ["", "p", "\x1bn", "\rq"] {
    _ = player.press(keys)
    games.push(player.game)
  }

  for game in games {
    (usual, warned) = (text_on_screen(game), text_on_screen(game, Keeping { is_saved: false }))
    expect warned.contains(" Not saved") and warned.starts_with(usual.trim_end())
  }
}

test "a larger terminal has the same screen in its middle, and a smaller one only says Paused" {
  var player = Player()
  margin = " ".repeat(10)
  moved = player.look().lines().map(line => "{(margin + line).trim_end()}")
  player.session.resize((100, 30))
  expect player.look().trim_end() == "\n\n\n" + moved.join("\n")
  player.session.resize((79, 24))
  expect player.look().trim_end() == "Paused. The game needs 80 columns and 24 rows. Q quits."
}

test "the game waits while the terminal is too small to show it" {
  var player = Player()
  _ = player.press("\r")
  start = player.game.round.now
  player.session.resize(each((79, 24), (80, 23)))
  expect player.look().contains("Paused")
  player.wait(10)
  expect player.game.round.now == start
  _ = player.press("q")
  expect player.session.has_quit()
}

test "any keys at any time leave the game running" (seed: Int, steps: List<(u8, u8)>) {
  var player = Player.returning(each([], mixed_history), seed)
  _ = player.press(each("\r", "p"))
  for (choice, ticks) in steps.first_items(40) {
    events = player.session.active_events().filter(event => event is not :key(:char('q' | 'Q'), _))
    player.session.send_event(events[choice % events.size])
    for _ in 0..ticks { player.game.tick() }
    expect player.look().contains("Q quit")
  }
}
