import ./samples { car }

// A car pulls out at tick 100, across one that is due at the junction at `due`.
fn pulling_out(due: Int, stop_ticks: Int) -> Scene {
  var other = car(:t_junction, :west, :ahead, due)
  for edit arrival in other.arrivals {
    if arrival >= due { arrival += stop_ticks }
  }

  Scene { junction: :t_junction, users: [car(:t_junction, :north, :right, 100), other] }
}

test "a violation is fair if the victim was plainly close and had to stop" {
  expect is_fair(pulling_out(due: 106, stop_ticks: 20))
  expect not is_fair(pulling_out(due: 106, stop_ticks: 0))
  expect not is_fair(pulling_out(due: 115, stop_ticks: 20))
}

test "going first is fair if the other was plainly far off" {
  expect is_fair(pulling_out(due: 124, stop_ticks: 0))
  expect not is_fair(pulling_out(due: 117, stop_ticks: 0))
}

test "a violation isn't fair if the lights have only just changed" {
  for (tick, is_expected) in [(130, false), (150, true)] {
    var victim = car(:traffic_lights, :north, :ahead, tick + 3)
    for edit arrival in victim.arrivals {
      if arrival >= tick + 3 { arrival += 20 }
    }

    users = [car(:traffic_lights, :east, :ahead, tick), victim]
    expect is_fair(Scene { junction: :traffic_lights, users }) == is_expected
  }
}
