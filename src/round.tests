import ./junction { Junction }
import ./samples { car, crowd, is_crossing, over_crossing_line, staged }
import ./traffic

// At tick 100, user 0 pulls out across users 1 and 2. User 3 comes by much later.
fn round_at(tick: Int) -> Round {
  users = [
    car(:t_junction, :north, :right, 100),
    car(:t_junction, :west, :ahead, 104),
    car(:t_junction, :east, :ahead, 108),
    car(:t_junction, :west, :ahead, 140),
  ]
  var round = Round.new(Scene { junction: :t_junction, users })
  round.run_to(tick)
  round
}

fn Round.run_to(edit self, tick: Int) {
  while @now < tick {
    if @advance() is not none { panic("it was missed too soon") }
  }
}

fn Round.name(edit self, accused: Int, other: Int) -> Outcome {
  @call(Pair { accused, other }).outcome
}

fn Round.run_out(edit self) -> List<Outcome> {
  var outcomes = List<Outcome>()
  while not @is_over() {
    if @advance() is some(verdict) { outcomes.push(verdict.outcome) }
  }

  outcomes
}

test "naming either victim catches the move" {
  var round = round_at(each(100, 159))
  expect round.name(0, each(1, 2)) == :caught(:give_way) and round.run_out() == []
}

test "each victim is a catch, but only once" {
  var round = round_at(110)
  expect round.name(0, 1) == :caught(:give_way) and round.name(0, 1) == :already_counted
  expect round.name(0, 2) == :caught(:give_way)
}

test "a move that isn't called in six seconds is missed once, and then earns nothing" {
  var round = round_at(159)
  expect round.advance()?.outcome == Outcome.missed(:give_way)
  expect round.name(0, 1) == :already_counted and round.run_out() == []
}

test "a call that's early or names a bystander is wrong, and leaves the violation to be caught" {
  var round = round_at(99)
  expect round.name(0, 1) == :wrong and round.name(1, 0) == :wrong
  expect round.advance() is none and round.name(0, 3) == :wrong
  expect round.name(0, 1) == :caught(:give_way)
}

test "naming the two the wrong way round gives the answer away" {
  var round = round_at(110)
  verdict = round.call(Pair { accused: 1, other: 0 })
  expect verdict.outcome == :missed(:give_way) and verdict.is_swapped
  expect verdict.pair == Pair { accused: 0, other: 1 }
  expect round.name(0, 1) == :already_counted and round.run_out() == []
}

test "in traffic that nobody planned, every violation can be caught" (place: Junction, seed: Int) {
  played = traffic.run(place, crowd(place, seed, has_bad_habits: true)) else return
  var round = Round.new(played)
  for violation in referee.violations(played) {
    while round.now <= violation.moment { expect round.advance() is none }
    expect round.name(violation.offender, violation.victim) == :caught(violation.rule)
  }

  expect round.run_out() == []
}

test "in a scene that's shown, going over a crossing that someone is on can be called" (seed: Int) {
  place = each(Junction.zebra, Junction.pelican)
  played = staged(place, seed)
  var round = Round.new(played), uncalled = List<Pair>()
  while not round.is_over() {
    if round.advance() is not none { continue }
    for accused, user in played.users {
      if over_crossing_line(place, user) != round.now { continue }
      for other, walker in played.users {
        if [round.now - 1, round.now].any(tick => is_crossing(walker, tick))
            and round.name(accused, other) is not :caught(_) {
          uncalled.push(Pair { accused, other })
        }
      }
    }
  }

  expect uncalled == []
}

test "a player who calls nothing misses every rule that was broken" (place: Junction, seed: Int) {
  played = traffic.run(place, crowd(place, seed, has_bad_habits: true)) else return
  var round = Round.new(played)
  broken = referee.violations(played).map(violation => Outcome.missed(violation.rule))
  expect Set.of(round.run_out()) == Set.of(broken)
}

test "a scene runs on for six seconds after its last violation, even if that's been caught" {
  users = [car(:t_junction, :north, :right, 100), car(:t_junction, :west, :ahead, 96)]
  var round = Round.new(Scene { junction: :t_junction, users })
  while round.now < 100 { _ = round.advance() }
  expect round.name(0, 1) == :caught(:give_way) and round.run_out() == [] and round.now == 160
}

test "after a rewind, a violation that's still open has to happen again, and has its six seconds" {
  var round = round_at(159)
  round.rewind()
  expect round == Round.new(round.scene)
  round.run_to(99)
  expect round.name(0, 1) == :wrong
  round.run_to(159)
  expect round.advance()?.outcome == Outcome.missed(:give_way)
}

test "a pair that was caught, missed or swapped isn't scored again after a rewind" {
  var round = round_at(159)
  match each("caught", "missed", "swapped") {
    "caught" => expect round.name(0, 1) == :caught(:give_way)
    "missed" => expect round.run_out() == [:missed(:give_way)]
    else => expect round.name(1, 0) == :missed(:give_way)
  }

  round.rewind()
  round.run_to(110)
  expect round.name(0, 1) == :already_counted
    and round.name(1, 0) == :already_counted
    and round.run_out() == []
}
