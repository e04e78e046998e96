import ./samples { car, passing, route }

const later = 1000

// A car that pulls out of the side road at tick 100, across one that reaches the junction then.
fn pulling_out(main_road_goes: Int, now: Int = later) -> Finding {
  judge(car(:t_junction, :north, :right, 100), car(:t_junction, :west, :ahead, main_road_goes), now)
}

test "pulling out is a violation from when the other reaches the dots until they're past" {
  expect pulling_out(116) == :too_far_off(:give_way)
  expect pulling_out(115) == :violation(:give_way)
  expect pulling_out(76) == :violation(:give_way)
  expect pulling_out(75) == :already_past(:give_way)
}

test "nobody is blamed before they've gone" {
  expect pulling_out(105, now: 99) == :has_not_gone(:give_way)
  expect pulling_out(105, now: 100) == :violation(:give_way)
}

test "it's no violation if the paths don't cross, however close the other is" {
  turning = car(:t_junction, :north, :left, 100)
  expect judge(turning, car(:t_junction, :east, :ahead, 104), later) == :paths_apart
  expect judge(turning, car(:t_junction, :west, :left, 104), later) == :paths_apart
  expect judge(turning, car(:t_junction, :north, :left, 88), later) == :paths_apart
  expect judge(turning, turning, later) == :paths_apart
}

test "merging into someone's lane is a conflict" {
  expect judge(car(:t_junction, :north, :left, 100), car(:t_junction, :west, :ahead, 104), later)
    == :violation(:give_way)
}

test "the one with priority isn't to blame" {
  expect judge(car(:t_junction, :west, :ahead, 104), car(:t_junction, :north, :left, 100), later)
    == :had_priority(:give_way)
}

test "turns are judged against oncoming traffic and the cycle lane" {
  cyclist = passing(:cyclist, route(:cycle_lanes, :east, :ahead, :cycle_lane), 110)
  expect judge(car(:cycle_lanes, :east, :left, 100), cyclist, later) == :violation(:cycle_lane)
  expect judge(car(:cycle_lanes, :west, :right, 100), cyclist, later) == :violation(:right_turn)
  expect judge(car(:cycle_lanes, :east, :right, 100), cyclist, later) == :paths_apart
}

test "a zebra crossing is judged at its own line" {
  driver = car(:zebra, :east, :ahead, 60)  // This reaches the zebra's line at 100.
  footpath = route(:zebra, :south, :ahead, :footpath)
  expect judge(driver, passing(:pedestrian, footpath, 115), later) == :violation(:zebra)
  expect judge(driver, passing(:pedestrian, footpath, 116), later) == :too_far_off(:zebra)
  expect judge(driver, passing(:pedestrian, footpath, 64), later) == :already_past(:zebra)
}

test "on a roundabout, close means between this entry and the one before" {
  entering = car(:roundabout, :north, :left, 100)
  expect judge(entering, car(:roundabout, :west, :ahead, 95), later) == :violation(:roundabout)
  expect judge(entering, car(:roundabout, :west, :ahead, 96), later) == :too_far_off(:roundabout)
  expect judge(entering, car(:roundabout, :west, :left, 90), later) == :paths_apart
  expect judge(car(:roundabout, :west, :ahead, 95), entering, later) == :had_priority(:roundabout)
}

test "at lights, it depends on which was green at the time" {
  for (tick, on_main, on_side) in [
    (50, Finding.had_priority(:lights), Finding.violation(:lights)),
    (115, Finding.no_priority, Finding.no_priority),
    (170, Finding.violation(:lights), Finding.had_priority(:lights)),
  ] {
    main_road = car(:traffic_lights, :east, :ahead, tick)
    side_road = car(:traffic_lights, :north, :ahead, tick)
    expect judge(main_road, side_road, later) == on_main
    expect judge(side_road, main_road, later) == on_side
  }
}

test "a pedestrian can be the one who should have waited" {
  walker = passing(:pedestrian, route(:pelican, :north, :ahead, :footpath), 50)
  expect judge(walker, car(:pelican, :west, :ahead, 55), later) == :violation(:lights)
}

test "one move can wrong two people" {
  users = [
    car(:t_junction, :east, :ahead, 108),
    car(:t_junction, :north, :right, 100),
    car(:t_junction, :west, :ahead, 104),
  ]
  expect violations(Scene { junction: :t_junction, users }) == [
    Violation { offender: 1, victim: 0, rule: :give_way, moment: 99 },
    Violation { offender: 1, victim: 2, rule: :give_way, moment: 99 },
  ]
}
