import ./grid { Tile }
import ./junction { Junction }
import ./samples { car, mixed_scenes, passing, route, stopping }

const later = 1000

// A car that pulls out of the side road at tick 100, across one that reaches the junction then.
fn pulling_out(main_road_goes: Int, now: Int = later) -> Finding {
  judge(car(:t_junction, :north, :right, 100), car(:t_junction, :west, :ahead, main_road_goes), now)
}

test "pulling out is a violation from when the other reaches the dots until they're past" {
  expect pulling_out(116) == :too_far_off(:give_way)
  expect pulling_out(115) == :violation(:give_way)
  expect pulling_out(76) == :violation(:give_way)
  expect pulling_out(75) == :already_past(:give_way)
}

test "someone who's standing still on the dots is close" {
  waiting = stopping(car(:t_junction, :west, :ahead, 50), 50, 100)
  expect judge(car(:t_junction, :north, :right, 100), waiting, later) == :violation(:give_way)
}

test "nobody is blamed before they've gone" {
  expect pulling_out(105, now: 99) == :has_not_gone(:give_way)
  expect pulling_out(105, now: 100) == :violation(:give_way)
}

test "it's no violation if the paths don't cross, however close the other is" {
  turning = car(:t_junction, :north, :left, 100)
  expect judge(turning, car(:t_junction, :east, :ahead, 104), later) == :paths_apart
  expect judge(turning, car(:t_junction, :west, :left, 104), later) == :paths_apart
  expect judge(turning, car(:t_junction, :north, :left, 88), later) == :paths_apart
  expect judge(turning, turning, later) == :paths_apart
}

test "merging into someone's lane is a conflict" {
  expect judge(car(:t_junction, :north, :left, 100), car(:t_junction, :west, :ahead, 104), later)
    == :violation(:give_way)
}

test "the one with priority isn't to blame" {
  expect judge(car(:t_junction, :west, :ahead, 104), car(:t_junction, :north, :left, 100), later)
    == :had_priority(:give_way)
}

test "turns are judged against oncoming traffic and the cycle lane" {
  cyclist = passing(:cyclist, route(:cycle_lanes, :east, :ahead, :cycle_lane), 110)
  expect judge(car(:cycle_lanes, :east, :left, 100), cyclist, later) == :violation(:cycle_lane)
  expect judge(car(:cycle_lanes, :west, :right, 100), cyclist, later) == :violation(:right_turn)
  expect judge(car(:cycle_lanes, :east, :right, 100), cyclist, later) == :paths_apart
}

test "a zebra crossing is judged at its own line" {
  driver = car(:zebra, :east, :ahead, 60)  // This reaches the zebra's line at 100.
  footpath = route(:zebra, :south, :ahead, :footpath)
  expect judge(driver, passing(:pedestrian, footpath, 115), later) == :violation(:zebra)
  expect judge(driver, passing(:pedestrian, footpath, 116), later) == :too_far_off(:zebra)
  expect judge(driver, passing(:pedestrian, footpath, 59), later) == :already_past(:zebra)
}

test "someone on a zebra who has left the driver's lane isn't past until the far kerb" {
  // The driver's lane is at y = -1. The middle of the road is 0, and its last tile is 2.
  (steps_out, y) = each((80, 0), (64, 2), (60, 2))
  walker = passing(:pedestrian, route(:zebra, :south, :ahead, :footpath), steps_out)
  expect walker.footprint(99) == [Tile { x: 6, y }]
  expect judge(car(:zebra, :east, :ahead, 60), walker, later) == :violation(:zebra)
}

test "on a roundabout, close means between this entry and the one before" {
  entering = car(:roundabout, :north, :left, 100)
  expect judge(entering, car(:roundabout, :west, :ahead, 95), later) == :violation(:roundabout)
  expect judge(entering, car(:roundabout, :west, :ahead, 96), later) == :too_far_off(:roundabout)
  expect judge(entering, car(:roundabout, :west, :left, 90), later) == :paths_apart
  expect judge(car(:roundabout, :west, :ahead, 95), entering, later) == :had_priority(:roundabout)
}

test "at lights, it depends on which was green at the time" {
  for (tick, on_main, on_side) in [
    (50, Finding.had_priority(:lights), Finding.violation(:lights)),
    (115, Finding.no_priority, Finding.no_priority),
    (170, Finding.violation(:lights), Finding.had_priority(:lights)),
  ] {
    main_road = car(:traffic_lights, :east, :ahead, tick)
    side_road = car(:traffic_lights, :north, :ahead, tick)
    expect judge(main_road, side_road, later) == on_main
    expect judge(side_road, main_road, later) == on_side
  }
}

test "a pedestrian can be the one who should have waited" {
  walker = passing(:pedestrian, route(:pelican, :north, :ahead, :footpath), 50)
  expect judge(walker, car(:pelican, :west, :ahead, 55), later) == :violation(:lights)
}

test "one move can wrong two people" {
  users = [
    car(:t_junction, :east, :ahead, 108),
    car(:t_junction, :north, :right, 100),
    car(:t_junction, :west, :ahead, 104),
  ]
  expect violations(Scene { junction: :t_junction, users }) == [
    Violation { offender: 1, victim: 0, rule: :give_way, moment: 99 },
    Violation { offender: 1, victim: 2, rule: :give_way, moment: 99 },
  ]
}

// At least one of the two isn't held by a light.
fn is_anyone_free(place: Meeting, tick: Int) -> Bool {
  [place.own, place.other].any(approach => {
    :signal(phase) = approach.line.control else return true
    phase.light(tick) is :green
  })
}

test "wherever two paths cross, a rule that's listed there makes just one of the two wait" {
  (site, tick) = (each(Junction.all), each(0, 100, 130))
  users = site.routes().map(path => User { kind: :car, route: path })
  for user in users {
    for other in users {
      place = meeting.between(user.route, other.route) else continue
      seen_by_other = Meeting { ..place, own: place.other, other: place.own }
      duties = [
        deciding_rule(user, other, place, tick),
        deciding_rule(other, user, seen_by_other, tick),
      ]
      is_undecided = site != :roundabout
        and user.route.turn is :right
        and other.route.turn is :right
        and user.route.heading == other.route.heading.opposite()
      expect duties.count(duty => duty is not none)
        == if is_anyone_free(place, tick) and not is_undecided { 1 } else { 0 }
      expect duties.all(duty => duty is none or site.rules().any(rule => duty == rule))
    }
  }
}

// What follows is a second referee, written from the words on the screen. It works from positions
// on the map, and must not call the code that it checks.

fn model_step(user: User, tick: Int) -> Int { user.arrivals.count(arrival => arrival <= tick) - 1 }

// The direction of travel on coming in, and on leaving.
fn model_directions(user: User) -> (Tile, Tile) {
  tiles = user.route.tiles
  (last, before) = (tiles[tiles.size - 1], tiles[tiles.size - 2])
  (
    Tile { x: tiles[1].x - tiles[0].x, y: tiles[1].y - tiles[0].y },
    Tile { x: last.x - before.x, y: last.y - before.y },
  )
}

// This is 1 for a right turn, -1 for a left turn, and 0 for neither.
fn model_turn(user: User) -> Int {
  (coming, leaving) = model_directions(user)
  coming.x * leaving.y - coming.y * leaving.x
}

fn model_is_on_main_road(user: User) -> Bool { model_directions(user).0.y == 0 }

fn model_has_green(user: User, tick: Int) -> Bool {
  if model_is_on_main_road(user) { tick % 250 < 90 } else { 125 <= tick % 250 < 215 }
}

fn model_rule(place: Junction, user: User, other: User, tick: Int) -> Rule? {
  if place is :traffic_lights | :pelican {
    if not model_has_green(other, tick) { return none }
    if not model_has_green(user, tick) { return :lights }
  } else if user.kind is :pedestrian {
    return none
  } else if other.kind is :pedestrian {
    return :zebra
  } else if model_is_on_main_road(user) != model_is_on_main_road(other) {
    return if model_is_on_main_road(other) { :give_way } else { none }
  }

  is_same_way = model_directions(user).0 == model_directions(other).0
  if model_turn(user) == 1 and model_turn(other) != 1 and not is_same_way { return :right_turn }
  if model_turn(user) == -1 and is_same_way { :cycle_lane } else { none }
}

// The step at which `user` commits to crossing the path of `other`.
fn model_line(place: Junction, user: User, other: User) -> Int {
  found = user.route.tiles.find_where(tile => match place {
    _ if user.kind is :pedestrian => tile.y.abs() == 2
    :pelican => tile.x is -1 | 2
    :zebra if other.kind is :pedestrian => tile.x is 4 | 7
    :zebra => max((tile.x + 3).abs(), tile.y.abs()) == 3
    :roundabout => max(tile.x.abs(), tile.y.abs()) == 4
    else => max(tile.x.abs(), tile.y.abs()) == 3
  })

  found else panic("it has no line")
}

// The rule that `user` broke against `other`, and the last tick before they did.
fn model_violation(place: Junction, user: User, other: User) -> (Rule, Int)? {
  if user.route.tiles[0] == other.route.tiles[0] { return none }
  shared = try user.route.tiles.first_where(tile => other.route.tiles.has(tile))
  line = model_line(place, user, other)
  moment = user.arrivals[line] - 1
  step = model_step(other, moment)
  crossing = try other.route.tiles.find(shared)
  is_past = if other.kind is :pedestrian {
    step >= 0 and other.route.tiles[step].y * model_directions(other).0.y >= 3
  } else {
    step > crossing + 1
  }

  if is_past { return none }

  if place is :roundabout {
    is_at_entry = user.route.tiles[line + 1] == shared
    return if is_at_entry and crossing - step <= 6 { (:roundabout, moment) } else { none }
  }

  dots = if other.kind is :pedestrian { 2 } else { 4 }
  if step < model_line(place, other, user) - dots { return none }
  (try model_rule(place, user, other, moment), moment)
}

test "the referee agrees with a second one, in staged and unruly traffic" (
  place: Junction,
  seed: Int,
) {
  for played in mixed_scenes(place, seed) {
    var expected = List<Violation>()
    for offender, user in played.users {
      for victim, other in played.users {
        if model_violation(place, user, other) is some((rule, moment)) {
          expected.push(Violation { offender, victim, rule, moment })
        }
      }
    }

    expect violations(played) == expected.sorted_by(violation => violation.moment)
  }
}
