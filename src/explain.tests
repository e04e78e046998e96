import ./samples { car }

// At tick 100, A pulls out across B. C comes by much later, D follows A, and E is in the far
// lane.
fn reason_at(tick: Int, accused: Int, other: Int) -> Text {
  users = [
    car(:t_junction, :north, :left, 100),
    car(:t_junction, :west, :ahead, 104),
    car(:t_junction, :west, :ahead, 124),
    car(:t_junction, :north, :right, 150),
    car(:t_junction, :east, :ahead, 100),
  ]
  var current = Round.new(Scene { junction: :t_junction, users })
  while current.now < tick { _ = current.advance() }
  verdict = current.call(Pair { accused, other })
  reason(current, verdict)
}

test "a violation is explained by priority, paths and closeness" {
  expect reason_at(110, 0, 1)
    == "A should have waited for B.\nA had a give-way line and B had the main road.\n"
      + "Their paths cross, and when A went, B was on the dots."
  expect reason_at(110, 1, 0) == reason_at(110, 0, 1)
}

test "a mistaken call is told which condition wasn't met" {
  expect reason_at(99, 0, 1) == "B has priority, but A hasn't gone yet, so no harm is done."
  expect reason_at(130, 0, 2).ends_with("when A went, C wasn't close enough to be affected.")
  expect reason_at(155, 3, 1) == "B had priority, and D didn't go until B was past."
  expect reason_at(130, 2, 0)
    == "It was C who had priority.\nA had a give-way line and C had the main road."
  expect reason_at(130, 0, 4) == "The paths of A and E don't cross, so neither had to wait."
  expect reason_at(130, 3, 0).ends_with("one was only following the other.")
}

test "a road user is described by kind and turn" {
  played = Scene { junction: :t_junction, users: [car(:t_junction, :north, :left, 100)] }
  expect describe(played, 0) == "A, the car turning left"
}
