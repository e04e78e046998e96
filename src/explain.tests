import ./grid { Tile, Turn }
import ./junction { Junction }
import ./round { Outcome }
import ./samples { car, far_kerb, is_crossing, passing, route, staged }

// At tick 100, A pulls out across B. C comes by much later, D follows A, and E is in the far
// lane.
fn reason_at(tick: Int, accused: Int, other: Int) -> Text {
  users = [
    car(:t_junction, :north, :left, 100),
    car(:t_junction, :west, :ahead, 104),
    car(:t_junction, :west, :ahead, 124),
    car(:t_junction, :north, :right, 150),
    car(:t_junction, :east, :ahead, 100),
  ]
  reason_in(Scene { junction: :t_junction, users }, tick, accused, other)
}

fn reason_in(played: Scene, tick: Int, accused: Int, other: Int) -> Text {
  var current = Round.new(played)
  while current.now < tick { _ = current.advance() }
  verdict = current.call(Pair { accused, other })
  reason(current, verdict)
}

test "a violation is explained by priority, paths and closeness" {
  expect reason_at(110, 0, 1)
    == "A should have waited for B.\nA had a give-way line and B had the main road.\n"
      + "Their paths join, and when A went, B was on the dots."
  expect reason_at(110, 1, 0) == reason_at(110, 0, 1)
}

test "paths are only said to join if they go on together" {
  (turn, verb) = each((Turn.left, "join"), (Turn.ahead, "cross"))
  users = [car(:crossroads, :north, turn, 100), car(:crossroads, :west, :ahead, 104)]
  expect reason_in(Scene { junction: :crossroads, users }, 110, 0, 1)
    .contains("Their paths {verb}, and when A went")

  // At tick 110 every light is red.
  held = [car(:traffic_lights, :north, turn, 130), car(:traffic_lights, :west, :ahead, 260)]
  expect reason_in(Scene { junction: :traffic_lights, users: held }, 110, 0, 1)
    .starts_with("Their paths {verb}, but no rule")
}

test "a wrong call is told which condition wasn't met" {
  expect reason_at(99, 0, 1) == "B has priority, but A hasn't gone yet, so no harm is done."
  expect reason_at(130, 0, 2).ends_with("when A went, C wasn't close enough to be affected.")
  expect reason_at(155, 3, 1) == "B had priority, and D didn't go until B was past."
  expect reason_at(130, 2, 0)
    == "It was C who had priority.\nA had a give-way line and C had the main road."
  expect reason_at(130, 0, 4) == "The paths of A and E don't cross or join, so neither had to wait."
  expect reason_at(130, 3, 0).ends_with("one was only following the other.")
}

test "if one goes on WALK and the other later on GO, neither is said to have been in the wrong" {
  walker = passing(:pedestrian, route(:pelican, :north, :ahead, :footpath), 200)
  played = Scene { junction: :pelican, users: [car(:pelican, :west, :ahead, 260), walker] }
  changed = "The lights changed, so they had priority at different times.\n"
  expect reason_in(played, 270, 0, 1) == changed + "A had a green light."
  expect reason_in(played, 270, 1, 0) == changed + "B had a green light."
}

test "two who pass each other's entries to a roundabout aren't each told to wait" {
  users = [car(:roundabout, :north, :right, 100), car(:roundabout, :south, :right, 180)]
  played = Scene { junction: :roundabout, users }
  twice = "Their paths meet at two entries, and each entry is judged by itself.\n"
  expect reason_in(played, 179, 1, 0) == twice + "B hasn't gone yet, so no harm is done."
  expect reason_in(played, 190, 1, 0) == twice + "B didn't go until A was past."
  expect reason_in(played, 190, 0, 1)
    == twice + "When A went, B wasn't close enough to be affected."
}

test "someone who hasn't reached the ring isn't given priority over someone who's on it" {
  // At tick 110, A is on the ring. B, who will come past A's entry, doesn't enter until tick 130.
  users = [car(:roundabout, :north, :left, 100), car(:roundabout, :west, :ahead, 130)]
  played = Scene { junction: :roundabout, users }
  expect reason_in(played, 110, 1, 0)
    == "Their paths meet at A's entry, and not at B's, so B didn't have to wait for A."
  expect reason_in(played, 110, 0, 1) == "When A went, B wasn't close enough to be affected."
  expect reason_in(played, 99, 0, 1) == "A hasn't gone yet, so no harm is done."
}

test "someone who's far from the zebra crossing isn't said to be at it" {
  // A drives over the crossing's line at tick 100, when B is still far up the footpath.
  walker = passing(:pedestrian, route(:zebra, :north, :ahead, :footpath), 160)
  played = Scene { junction: :zebra, users: [car(:zebra, :east, :ahead, 60), walker] }
  expect reason_in(played, 105, 1, 0)
    == "B was on foot, and at a zebra crossing it's the traffic that waits."
  expect reason_in(played, 105, 0, 1) == "When A went, B wasn't close enough to be affected."
  expect reason_in(played, 99, 0, 1) == "A hasn't gone yet, so no harm is done."
}

// A steps onto the zebra at `steps_out`, and is on the far kerb 40 ticks later. B drives over its
// line at tick 100, and is then named as one who should have waited for A.
fn call_at_zebra(steps_out: Int) -> (Outcome, Text) {
  walker = passing(:pedestrian, route(:zebra, :south, :ahead, :footpath), steps_out)
  var current =
    Round.new(Scene { junction: :zebra, users: [walker, car(:zebra, :east, :ahead, 60)] })
  while current.now < 105 { _ = current.advance() }
  verdict = current.call(Pair { accused: 1, other: 0 })
  (verdict.outcome, reason(current, verdict))
}

test "going behind someone who's still on the zebra is caught, and the verdict says why" {
  (outcome, words) = call_at_zebra(steps_out: each(80, 64))
  expect outcome == :caught(:zebra) and words.starts_with("B should have waited for A.")
  expect words.ends_with("when B went, A was on the road, and wouldn't be past until the far kerb.")
}

test "going a second after someone reached the far kerb is lawful, since they were past" {
  expect call_at_zebra(steps_out: 50)
    == (:wrong, "A had priority, and B didn't go until A was past, having reached the far kerb.")
}

test "the verdicts at a pelican say what past means too" {
  // A steps out on WALK at tick 130, and is on the far kerb at tick 170. B goes on STOP.
  walker = passing(:pedestrian, route(:pelican, :south, :ahead, :footpath), 130)
  (goes, ending) = each(
    (165, "A was on the road, and wouldn't be past until the far kerb."),
    (180, "B didn't go until A was past, having reached the far kerb."),
  )
  played = Scene { junction: :pelican, users: [walker, car(:pelican, :east, :ahead, goes)] }
  expect reason_in(played, 190, 1, 0).ends_with(ending)
}

// Makes the call on a copy of the round. Returns the words, and the tick that the replay pauses at.
fn try_call(current: Round, pair: Pair) -> (Text, Int) {
  var tried = copy current
  verdict = tried.call(pair)
  (reason(tried, verdict), tried.moment_of(verdict.pair))
}

fn gives_priority(words: Str, id: Int) -> Bool {
  name = scene.letter(id)
  [
    "waited for {name}.",
    "{name} who had priority",
    "{name} had priority",
    "{name} has priority",
  ].any(phrase => words.contains(phrase))
}

test "the words on a pair never give priority to both" (place: Junction, seed: Int) {
  played = staged(place, seed)
  var current = Round.new(played)
  while not current.is_over() {
    if current.advance() is not none or current.now % 100 != 0 { continue }
    for one in 0..played.users.size {
      for other in 0..one {
        calls = [Pair { accused: one, other }, Pair { accused: other, other: one }]
        verdicts = calls.map(pair => try_call(current, pair).0)
        expect [one, other].any(id => not verdicts.any(words => gives_priority(words, id)))
      }
    }
  }
}

fn is_on_ring(tile: Tile) -> Bool { max(tile.x.abs(), tile.y.abs()) == 3 }

// On the crossing, or on the dots at either end of it.
fn is_at_crossing(tile: Tile) -> Bool { tile.y.abs() <= 4 }

fn has_green(user: User, tick: Int) -> Bool {
  user.route.lines[0].control is :signal(phase) and phase.light(tick) is :green
}

// Checks what the words say of one road user against where they are at `tick`, and their light.
fn expect_true_of(words: Str, played: Scene, id: Int, tick: Int) {
  (user, name) = (played.users[id], scene.letter(id))
  so_far = user.route.tiles[..user.step_at(tick) + 1]
  if words.contains("{name} was already on the ring") {
    expect so_far.last() is some(tile) and is_on_ring(tile)
  }

  if words.contains("{name} was on foot at the zebra") {
    expect so_far.last() is some(tile) and is_at_crossing(tile)
  }

  if words.contains("{name} was on the road") { expect is_crossing(user, tick) }
  if words.contains("{name} was past, having reached the far kerb") {
    expect user.step_at(tick) >= far_kerb(user.route)
  }

  if words.contains("green for {name}") or words.contains("{name} had a green light") {
    expect has_green(user, tick)
  }

  if words.contains("lights were against {name}") { expect not has_green(user, tick) }

  // These two rules only give priority to someone who has got there.
  if gives_priority(words, id) {
    if played.junction is :roundabout { expect so_far.any(is_on_ring) }
    if played.junction is :zebra and user.kind is :pedestrian { expect so_far.any(is_at_crossing) }
  }
}

test "what a verdict says of a road user is so when its replay pauses" (seed: Int) {
  played = staged(each(Junction.roundabout, :zebra, :traffic_lights, :pelican), seed)
  var current = Round.new(played)
  while not current.is_over() {
    if current.advance() is not none or current.now % 100 != 0 { continue }
    for accused in 0..played.users.size {
      for other in 0..played.users.size {
        (words, tick) = try_call(current, Pair { accused, other })
        for id in [accused, other] { expect_true_of(words, played, id, tick) }
      }
    }
  }
}

test "a road user is described by kind and turn" {
  played = Scene { junction: :t_junction, users: [car(:t_junction, :north, :left, 100)] }
  expect describe(played, 0) == "A, the car turning left"
}
