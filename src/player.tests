// Plays the game by its keys and reads its screen, for the tests of several modules.
import extra/term_ui as ui
import extra/tui { Frame }
import ./app { App }
import ./histories { Streak, caught, missed, record_of }
import ./pages { Keeping }
import ./referee { Violation }
import ./scene
import ./view

// A Session runs the view with no terminal.
pub data Player { game: App, session: ui.Session }

pub fn Player.of(take game: App) -> Player { Player { game, session: ui.Session.new((80, 24)) } }

// A player who has got as far as the first junction.
pub fn Player.new(seed: Int = 1) -> Player {
  var player = Player.of(App.new(seed))
  _ = player.press("\r")
  player
}

// A player at the welcome page, who has had these results before.
pub fn Player.returning(history: [Streak], seed: Int = 1) -> Player {
  Player.of(App.new(seed, record_of(history)))
}

// The places in a scene where a player can be, in the order that a catch goes through them.
pub type Point = briefing | watching | naming_offender | naming_victim | replay | scene_over

// A player who has got this far in the first scene.
pub fn Player.at(point: Point) -> Player {
  var player = Player()
  if point is :briefing { return player }
  Violation { offender, victim, .. } = player.watch_violation()
  _ = player.press(match point {
    :briefing | :watching => ""
    :naming_offender => " "
    :naming_victim => " {scene.letter(offender).lower_ascii()}"
    :replay => " {keys_for(offender, victim)}"
    :scene_over => " {keys_for(offender, victim)}\r"
  })

  while point is :scene_over and player.game.stage is :watching { player.game.tick() }
  player
}

// A player who has called every violation in a lesson's ten scenes.
pub fn Player.at_report(seed: Int = 1) -> Player {
  var player = Player(seed)
  for _ in 0..10 { _ = player.play_scene(is_alert: true) }
  player
}

pub fn Player.frame(edit self) -> Frame {
  edit game = @game
  @session.render((edit provider) => with ui.View = edit provider {
    view.show(edit game, Keeping {})
  })
}

pub fn Player.look(edit self) -> Text { @frame().text() }

pub fn Player.press(edit self, keys: Str) -> Text {
  @session.send_keys(keys, uses_alt: false)
  @look()
}

pub fn Player.wait(edit self, ticks: Int) {
  for _ in 0..ticks {
    @session.advance(100ms)
    _ = @look()
  }
}

// Starts the scene, and returns the screen at each moment until the traffic stops, or for so many
// ticks.
pub fn Player.film(edit self, ticks: Int = Int.max_value()) -> List<Text> {
  var screens: List<Text> = [@press("\r")]
  while @game.stage is :watching and screens.size <= ticks {
    @wait(1)
    screens.push(@look())
  }

  screens
}

// Starts the scene, and watches until a second after its first violation.
pub fn Player.watch_violation(edit self) -> Violation {
  violation = referee.violations(@game.round.scene)[0]
  _ = @press("\r")
  while @game.round.now < violation.moment + 10 { @game.tick() }
  violation
}

// Plays a scene to its end, by the keys. An alert player calls each violation half a second late.
pub fn Player.play_scene(edit self, is_alert: Bool) -> Text {
  _ = @press("\r")
  violations = referee.violations(@game.round.scene)
  while @game.stage is not :scene_over {
    @game.tick()
    if @game.stage is :reviewing(_, _) {
      _ = @press("\r")
      continue
    }

    for violation in violations {
      if is_alert and @game.round.now == violation.moment + 5 {
        _ = @press(" {keys_for(violation.offender, violation.victim)}\r")
      }
    }
  }

  ending = @look()
  ending + @press("\r")
}

pub const question = "Quit the lesson? Y quits. Any other key goes back."

// Presses Q, lets some ticks go by, and presses another key. Returns whether the question was
// asked, and all is then as it was.
pub fn Player.slip(edit self, ticks: Int, key: Str) -> Bool {
  (shown, before) = (@look(), copy @game)
  asked = @press("q")
  @wait(ticks)
  asked.contains(question)
    and @look() == asked
    and @press(key) == shown
    and not @session.has_quit()
    and (@game.stage, @game.round, @game.lesson) == (before.stage, before.round, before.lesson)
}

pub fn keys_for(accused: Int, other: Int) -> Text {
  "{scene.letter(accused).lower_ascii()}{scene.letter(other)}"
}

// What a terminal sends for each key of ASCII, and for some others, apart from those `left_out`.
pub fn keys_except(left_out: Str) -> List<Text> {
  others: List<Text> = ["é", "\x1b[A", "\x1b[Z", "\x1b[3~", "\x1b[1;5C", "\x1bOP"]
  (List.filled_by(128, code => "{Char(u8(code))}") + others).filter(
    key => not left_out.contains(key)
  )
}

// The screen's lines, with a single space between words.
pub fn lines_of(shown: Str) -> List<Text> {
  shown.lines().map(line => line.words().list().join(" "))
}

pub const mixed_history: List<Streak> = [
  missed(:give_way, 5),
  caught(:give_way, 10),
  caught(:right_turn, 8),
  missed(:right_turn, 2),
  caught(:roundabout),
  missed(:roundabout, 2),
  caught(:lights, 3),
]
