import ./junction { Junction }
import ./onlooker { Glance }
import ./samples { car, passing, route, staged, stopping }
import ./scenery

// A car pulls out at tick 100, across one that is due at the junction at `due`.
fn pulling_out(due: Int, stop_ticks: Int) -> Scene {
  other = stopping(car(:t_junction, :west, :ahead, due), due, stop_ticks)
  Scene { junction: :t_junction, users: [car(:t_junction, :north, :right, 100), other] }
}

test "a violation is fair if the victim was plainly close and had to stop" {
  expect is_fair(pulling_out(due: 106, stop_ticks: 20))
  expect not is_fair(pulling_out(due: 106, stop_ticks: 0))
  expect not is_fair(pulling_out(due: 115, stop_ticks: 20))
}

test "going first is fair if the other was plainly far off" {
  expect is_fair(pulling_out(due: 124, stop_ticks: 0))
  expect not is_fair(pulling_out(due: 117, stop_ticks: 0))
}

test "going second is fair if the other has been past for half a second" {
  // The one that's due at tick 75 is past at tick 99.
  expect not is_fair(pulling_out(due: each(71..=75), stop_ticks: 0))
  expect is_fair(pulling_out(due: 70, stop_ticks: 0))
}

test "a lawful move would be as lawful half a second sooner or later" (place: Junction, seed: Int) {
  played = staged(place, seed)
  for user in played.users {
    for other in played.users {
      if referee.judge_going(user, other, Int.max_value()) is :violation(_) { continue }
      for shift in -5..=5 {
        shifted = User { ..user, arrivals: user.arrivals.map(at => at + shift) }
        expect referee.judge_going(shifted, other, Int.max_value()) is not :violation(_)
      }
    }
  }
}

test "a violation isn't fair if a queue hides all the dots in the victim's lane" {
  var played = pulling_out(due: 100, stop_ticks: 30)
  expect is_fair(played)
  played.users.push(stopping(car(:t_junction, :west, :ahead, 112), 100, 30))
  expect not is_fair(played)
}

test "a violation isn't fair if the lights have only just changed" {
  for (tick, is_expected) in [(130, false), (150, true)] {
    victim = stopping(car(:traffic_lights, :north, :ahead, tick + 3), tick + 3, 20)
    users = [car(:traffic_lights, :east, :ahead, tick), victim]
    expect is_fair(Scene { junction: :traffic_lights, users }) == is_expected
  }
}

test "a violation isn't fair if the victim's light is about to stop them anyway" {
  // The side road's green ends at tick 215, and the victim is due three ticks after the other goes.
  (tick, is_expected) = each((190, true), (212, false), (215, false))
  victim = stopping(car(:traffic_lights, :north, :ahead, tick + 3), tick + 3, 380 - tick)
  users = [car(:traffic_lights, :east, :ahead, tick), victim]
  expect is_fair(Scene { junction: :traffic_lights, users }) == is_expected
}

test "a scene isn't fair if two road users wrong each other" {
  walker = stopping(passing(:pedestrian, route(:pelican, :north, :ahead, :footpath), 85), 86, 100)
  driver = stopping(car(:pelican, :east, :ahead, 88), 88, 60)
  played = Scene { junction: :pelican, users: [walker, driver] }
  found = referee.violations(played)
  expect found.map(violation => violation.offender) == [0, 1]
  expect wrong_each_other(walker, driver) and not is_fair(played)
}

test "a scene isn't fair if a driver goes on green while someone is on the pelican" {
  // The walker steps out on WALK, and reaches the far kerb at tick 254. GO is shown from tick 250.
  (goes, is_expected) = each((252, false), (254, false), (260, true))
  walker = passing(:pedestrian, route(:pelican, :north, :ahead, :footpath), 214)
  played = Scene { junction: :pelican, users: [walker, car(:pelican, :west, :ahead, goes)] }
  expect referee.violations(played) == [] and is_fair(played) == is_expected
}

test "a scene isn't fair if someone steps out on WAIT just as a driver goes over the line" {
  (goes, is_expected) = each((50, false), (49, true))
  walker = passing(:pedestrian, route(:pelican, :south, :ahead, :footpath), 50)
  driver = stopping(car(:pelican, :east, :ahead, goes), 51, 40)
  played = Scene { junction: :pelican, users: [walker, driver] }
  expect referee.violations(played).map(violation => violation.offender) == [0]
  expect is_fair(played) == is_expected
}

// Whether the sign beside this approach reads GO or WALK.
fn is_shown_green(place: Junction, user: User, approach: Approach, tick: Int) -> Bool {
  signs = Glance.of_map(scenery.draw(place, tick).text()).signs_for(user.route, approach.line)
  signs == ["GO"] or signs == ["WALK"]
}

test "at lights, a victim is plainly on green, and is stopped by the offender" (seed: Int) {
  site = each(Junction.traffic_lights, Junction.pelican)
  played = staged(site, seed)
  for violation in referee.violations(played) {
    (offender, victim) = (played.users[violation.offender], played.users[violation.victim])
    place = meeting.between(offender.route, victim.route) else panic("a violation has no place")
    went = violation.moment + 1
    for tick in went - 15..=went + 5 { expect is_shown_green(site, victim, place.other, tick) }

    // While the offender is in the way, the victim stands still with nothing against them.
    var is_stopped_on_green = false
    for tick in went..offender.arrivals[offender.clear_from(place.own)] {
      if victim.step_at(tick) == victim.step_at(tick - victim.kind.pace)
          and is_shown_green(site, victim, place.other, tick) {
        is_stopped_on_green = true
      }
    }

    expect is_stopped_on_green
  }
}
