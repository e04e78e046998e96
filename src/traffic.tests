import ./grid { Heading, Turn }
import ./samples { crowd, mixed_scenes }

fn car(heading: Heading, turn: Turn, starts_at: Int, habit: Habit = :careful) -> Entrant {
  Entrant { kind: :car, route: samples.route(:t_junction, heading, turn), starts_at, habit }
}

fn at_t_junction(entrants: [Entrant]) -> Scene {
  run(:t_junction, entrants) else panic("it jammed")
}

fn ever_stops(user: User) -> Bool {
  user.arrivals[user.arrivals.size - 1] - user.arrivals[0]
    > (user.arrivals.size - 1) * user.kind.pace
}

test "a careful driver waits, and the main road isn't held up" {
  played = at_t_junction([car(:north, :right, 4), car(:west, :ahead, 0)])
  expect played.users.map(ever_stops) == [true, false] and referee.violations(played).is_empty()
}

test "nobody waits for someone whose path they don't cross" {
  played = at_t_junction([car(:north, :left, 4), car(:east, :ahead, 0)])
  expect played.users.map(ever_stops) == [false, false]
}

test "a driver who's cut up has to stop" {
  played = at_t_junction([car(:north, :right, 4, :cuts_up(1)), car(:west, :ahead, 0)])
  expect ever_stops(played.users[1])
  expect referee.violations(played).map(found => (found.offender, found.victim)) == [(0, 1)]
}

test "a hasty driver is only in the wrong if somebody's coming" {
  hasty = car(:north, :right, 0, :hasty)
  expect referee.violations(at_t_junction([hasty, car(:west, :ahead, 0)])).size == 1
  expect referee.violations(at_t_junction([hasty, car(:west, :ahead, 40)])).is_empty()
}

// Someone who reaches a crossing's line or its kerb at tick `due`, unless they're held up.
fn due_at_crossing(place: Junction, kind: Kind, heading: Heading, due: Int) -> Entrant {
  route = samples.route(place, heading, :ahead, if kind is :pedestrian { :footpath } else { :road })
  Entrant { kind, route, starts_at: due - route.lines[0].step * kind.pace }
}

fn went_at(user: User) -> Int { user.arrivals[user.route.lines[0].step] }

fn off_road_at(walker: User) -> Int { walker.arrivals[samples.far_kerb(walker.route)] }

test "a careful driver waits at a zebra until everyone has been off the road for half a second" {
  // A is in the driver's lane from tick 108, and B steps on when A is in the other one.
  entrants = [
    due_at_crossing(:zebra, :pedestrian, :north, 100),
    due_at_crossing(:zebra, :pedestrian, :south, 124),
    due_at_crossing(:zebra, :car, :west, 108),
  ]
  played = run(:zebra, entrants) else panic("it jammed")
  expect played.users.map(went_at) == [100, 124, 170]
  expect played.users[..2].map(off_road_at) == [140, 164] and referee.violations(played) == []
}

test "a careful cyclist waits on green for someone who stepped off on the last instant of WALK" {
  // WALK ends at tick 215, and the road's light is green from tick 250.
  entrants = [
    due_at_crossing(:pelican, :pedestrian, each(Heading.north, Heading.south), 214),
    due_at_crossing(:pelican, :cyclist, each(Heading.east, Heading.west), 200),
  ]
  played = run(:pelican, entrants) else panic("it jammed")
  expect played.users.map(went_at) == [214, 260]
  expect off_road_at(played.users[0]) == 254 and referee.violations(played) == []
}

test "careful traffic waits on green for someone who stepped out against their light" {
  entrants = [
    due_at_crossing(:pelican, :car, :west, 270),
    due_at_crossing(:pelican, :car, :east, 295),
    Entrant { ..due_at_crossing(:pelican, :pedestrian, :north, 260), habit: :cuts_up(0) },
  ]
  played = run(:pelican, entrants) else panic("it jammed")
  expect played.users.map(went_at) == [309, 309, 263] and off_road_at(played.users[2]) == 303
  expect referee.violations(played).map(found => (found.offender, found.victim)) == [(2, 0)]
}

test "two queues that each wait for the other are a jam" {
  entrants = [(Heading.east, Turn.right), (:west, :right), (:east, :ahead), (:west, :ahead)].map(
    ((heading, turn)) => {
      Entrant { kind: :car, route: samples.route(:crossroads, heading, turn), starts_at: 0 }
    }
  )
  expect run(:crossroads, entrants) is none
}

test "careful road users never break a rule or pass a red light" (place: Junction, seed: Int) {
  played = run(place, crowd(place, seed, has_bad_habits: false)) else return
  expect referee.violations(played) == []
  for user in played.users {
    for line in user.route.lines {
      if line.control is :signal(phase) { expect phase.light(user.arrivals[line.step]) == :green }
    }
  }
}

test "careful road users keep to the rules among careless ones" (place: Junction, seed: Int) {
  entrants = crowd(place, seed, has_bad_habits: true)
  played = run(place, entrants) else return
  expect referee.violations(played).all(violation => entrants[violation.offender].habit != :careful)
}

test "careful traffic only goes over a crossing that has been empty for half a second" (seed: Int) {
  place = each(Junction.zebra, Junction.pelican)
  entrants = crowd(place, seed, has_bad_habits: each(false, true))
  played = run(place, entrants) else return
  for id, user in played.users {
    if entrants[id].habit != :careful { continue }
    went = samples.over_crossing_line(place, user) else continue
    for tick in went - 6..went {
      expect not played.users.any(other => samples.is_crossing(other, tick))
    }
  }
}

test "nobody passes a red or amber light unless it can be called" (seed: Int) {
  for played in mixed_scenes(each(Junction.traffic_lights, Junction.pelican), seed) {
    found = referee.violations(played)
    for id, user in played.users {
      for line in user.route.lines {
        went = user.arrivals[line.step]
        if line.control is :signal(phase)
            and [went - 1, went].any(at => phase.light(at) != :green) {
          expect found.any(violation => violation.offender == id and violation.moment == went - 1)
        }
      }
    }
  }
}

test "nobody drives through anybody, whatever their habits" (place: Junction, seed: Int) {
  for played in mixed_scenes(place, seed) {
    for tick in Set.of(played.users.flat_map(user => copy user.arrivals)) {
      tiles = played.users.flat_map(user => copy user.footprint(tick))
      expect Set.of(tiles).size == tiles.size
    }
  }
}

test "everyone goes the whole way, in order and at no more than their pace" (
  place: Junction,
  seed: Int,
) {
  for played in mixed_scenes(place, seed) {
    for user in played.users {
      expect user.arrivals.size == user.route.tiles.size
      for step in 1..user.arrivals.size {
        expect user.arrivals[step] - user.arrivals[step - 1] >= user.kind.pace
      }
    }
  }
}

// The tests on crowds skip one that jams, so they would pass if they all did.
test "most crowds get through, and the careless ones break rules" {
  place = each(Junction.all)
  for has_bad_habits in [false, true] {
    scenes = List
      .filled_by(20, seed => run(place, crowd(place, seed, has_bad_habits)))
      .filter_map(played => played)
    expect scenes.size > 10
    expect scenes.any(played => not referee.violations(played).is_empty()) == has_bad_habits
  }
}
