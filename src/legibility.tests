// All that decides a violation has to be on the screen before it happens.
import ./app { App }
import ./meeting
import ./onlooker { Glance }
import ./referee { Violation }
import ./rules { Rule }
import ./samples
import ./scene { Scene }
import ./view { text_on_screen }

// What a player has to be able to read off the screen, at each tick that leads up to a violation.
// `empty` is the junction as it was shown before the traffic started.
fn expect_legible(shown: Text, empty: Glance, played: Scene, violation: Violation, tick: Int) {
  (offender, victim) = (played.users[violation.offender], played.users[violation.victim])
  place = meeting.between(offender.route, victim.route) else panic("a violation has no place")
  seen = Glance.of_screen(shown)
  expect shown.contains("{violation.rule.title}. ")

  // Who they are, where they are, and where they're going.
  [own_steps, steps] = [violation.offender, violation.victim].map(id => {
    seen.steps_under(played.users[id].route, samples.label(played, id))
  }) else panic("there are two")

  expect own_steps.any(step => step < place.own.line.step) and not steps.is_empty()

  // The signs, lights and markings that give the victim priority.
  own_signs = seen.signs_for(offender.route, place.own.line)
  signs = seen.signs_for(victim.route, place.other.line)
  expect match violation.rule {
    :give_way => own_signs == ["GIVE WAY"] and signs == []
    :lights =>
      (own_signs == ["STOP"] or own_signs == ["WAIT"]) and (signs == ["GO"] or signs == ["WALK"])
    :right_turn => own_signs == signs and not signs.has("STOP")
    :roundabout => own_signs == ["GIVE WAY"]
    :zebra => seen.shows(victim.route.tiles, "▬")
    :cycle_lane => seen.shows(victim.route.tiles, "┄")
  }

  // How close the victim is, by the dots or by the way round the ring.
  first_close = if violation.rule is :roundabout {
    place.other.meets_at - 6
  } else {
    expect seen.shows(victim.route.tiles[..place.other.line.step], "·")
    victim.route.tiles.find_where(tile => empty.at(tile) == "··") else panic("it has no dots")
  }

  if tick == violation.moment {
    expect steps.any(step => first_close <= step < place.other.meets_at)
  }
}

// Plays from the first briefing to the report, reading each violation off the screen and calling
// it.
fn read_every_violation(edit game: App) {
  while game.stage is :briefing {
    empty = Glance.of_screen(text_on_screen(game))
    violations = referee.violations(game.round.scene)
    game.carry_on()
    while game.stage is :watching {
      game.tick()
      now = game.round.now
      for violation in violations {
        if violation.moment - 15 <= now <= violation.moment {
          expect_legible(text_on_screen(game), empty, game.round.scene, violation, now)
        } else if now == violation.moment + 1 {
          game.freeze()
          game.name(violation.offender)
          game.name(violation.victim)
          game.carry_on()
        }
      }
    }

    game.carry_on()
  }
}

test "all that decides a violation can be read through the traffic, for 1.5 s" (seed: Int) {
  var game = App.new(seed)
  game.carry_on()
  read_every_violation(edit game)
  expect game.stage is :finished and game.lesson.scene_number == 10
}

test "it can be read in a practice too" (seed: Int, rule: Rule) {
  var game = App.new(seed)
  game.show_progress()
  game.practise(rule)
  read_every_violation(edit game)
  expect game.stage is :finished and game.lesson.scene_number == 5
}
