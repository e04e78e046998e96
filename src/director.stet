// Makes up scenes. It casts some road users, lets the traffic run, and keeps the result only if the
// referee finds the mistakes that were wanted and the scene is fair.
import random { Rng }
import ./fairness
import ./grid { Heading }
import ./junction { Junction, Route }
import ./meeting { Meeting }
import ./referee { Violation }
import ./rules { Rule }
import ./scene { Kind, Scene, User }
import ./signals
import ./traffic { Entrant }

// A scene has at least these mistakes. Others may happen by themselves. If it's a `second_chance`
// for a rule, some move breaks that rule and no other, so that it can't be caught as another kind.
pub data Plan { junction: Junction, mistakes: List<Rule>, second_chance: Rule? = none }

// Two road users, of whom `yielding` should wait for `priority`.
data Encounter { yielding: User, priority: User, place: Meeting }

// Every scene has the same number of encounters, and most of them end well, so that seeing two road
// users converge doesn't give anything away.
const encounters = 4
const ticks_between_encounters = 55

// Long enough for a pedestrian to walk up to the first encounter.
const earliest_encounter = 100

const cyclist_share = 0.2
const bystander_chance = 0.6
const hasty_chance = 0.3

pub fn stage(plan: Plan, edit rng: Rng) -> Scene {
  require plan.mistakes.size <= 2, plan.mistakes.all(rule => plan.junction.rules().has(rule))
  claim fairness.is_fair(result)
  claim every rule in plan.mistakes {
    referee.violations(result).any(violation => violation.rule == rule)
  }

  claim if plan.second_chance is some(rule) { is_broken_alone(rule, referee.violations(result)) }

  loop {
    played = traffic.run(plan.junction, cast(plan, edit rng)) else continue

    // Letters go by this order, so it mustn't show who was cast in which part.
    shown = Scene { ..played, users: played.users.sorted_by(user => user.arrivals[0]) }
    if fits(shown, plan) { return shown }
  }
}

fn fits(played: Scene, plan: Plan) -> Bool {
  found = referee.violations(played)
  offenders = Set.of(found.map(violation => violation.offender))
  plan.mistakes.all(rule => found.any(violation => violation.rule == rule))
    and (plan.second_chance is not some(rule) or is_broken_alone(rule, found))
    and offenders.size * 3 <= played.users.size
    and fairness.is_fair(played)
}

// Whether some move breaks this rule against everyone whom it wrongs.
pub fn is_broken_alone(rule: Rule, found: [Violation]) -> Bool {
  found.any(one => {
    found.all(other => {
      other.offender != one.offender or other.moment != one.moment or other.rule == rule
    })
  })
}

fn cast(plan: Plan, edit rng: Rng) -> List<Entrant> {
  routes = open_routes(plan.junction, edit rng)
  var mistakes = List.filled_by(encounters, slot => plan.mistakes.get(slot).map(rule => rule))
  rng.shuffle(edit mistakes)

  var entrants = List<Entrant>(), tick = earliest_encounter + rng.below(signals.cycle_ticks)
  for mistake in mistakes {
    rule = mistake else pick(plan.junction.rules(), edit rng)
    if find_encounter(routes, rule, tick, edit rng) is some(encounter) {
      add_encounter(edit entrants, encounter, tick, is_mistake: mistake is not none, rng: edit rng)
    }

    if rng.chance(bystander_chance) { entrants.push(bystander(routes, tick, edit rng)) }
    tick += ticks_between_encounters + rng.between(-10, 10)
  }

  entrants
}

// No rule decides between two who turn right from opposite sides, so only one side may turn right.
fn open_routes(place: Junction, edit rng: Rng) -> List<Route> {
  claim every one in result {
    every other in result {
      if place != :roundabout and one.turn is :right and other.turn is :right {
        one.heading != other.heading.opposite()
      }
    }
  }

  if place is :roundabout { return place.routes() }
  side = pick(Heading.all, edit rng)

  // At a T-junction there's only one right turn off the main road, and it stays open.
  banned = if place.has_arm(:north) { [side, side.to_right()] } else { [Heading.west, :south] }
  place.routes().filter(route => not (route.turn is :right and banned.has(route.heading)))
}

// Returns none if the rule decides nothing at this tick, as when every light is red.
fn find_encounter(routes: [Route], rule: Rule, tick: Int, edit rng: Rng) -> Encounter? {
  var users = routes.map(route => User { kind: kind_for(route, edit rng), route })
  rng.shuffle(edit users)
  for yielding in users {
    for priority in users {
      if meeting.between(yielding.route, priority.route) is some(place)
          and referee.deciding_rule(yielding, priority, place, tick) == rule {
        return Encounter { yielding, priority, place }
      }
    }
  }

  none
}

// Times the two so that one is at the line at `tick`, with the other bearing down.
fn add_encounter(
  edit entrants: List<Entrant>,
  encounter: Encounter,
  tick: Int,
  is_mistake: Bool,
  edit rng: Rng,
) {
  Encounter { yielding, priority, place } = encounter

  // Sometimes the one with priority is far enough off that it's right to go first.
  lateness = if not is_mistake and rng.chance(0.3) {
    rng.between(20, 32)
  } else {
    rng.between(-4, 0)
  }

  due = tick + lateness - (place.other.stops_at() - 1) * priority.kind.pace
  entrants.push(Entrant { kind: priority.kind, route: priority.route, starts_at: due })
  entrants.push(Entrant {
    kind: yielding.kind,
    route: yielding.route,
    starts_at: tick - place.own.line.step * yielding.kind.pace - rng.below(10),
    habit: if is_mistake { :cuts_up(entrants.size - 1) } else { :careful },
  })
}

fn bystander(routes: [Route], tick: Int, edit rng: Rng) -> Entrant {
  route = pick(routes, edit rng)
  kind = kind_for(route, edit rng)
  starts_at = tick - route.lines[0].step * kind.pace + rng.between(-10, 25)
  Entrant {
    kind,
    route,
    starts_at,
    habit: if rng.chance(hasty_chance) { :hasty } else { :careful },
  }
}

fn kind_for(route: Route, edit rng: Rng) -> Kind {
  match route.way {
    :footpath => :pedestrian
    :cycle_lane => :cyclist
    :road => if rng.chance(cyclist_share) { :cyclist } else { :car }
  }
}

fn pick<T: Copy>(items: [T], edit rng: Rng) -> T {
  rng.choice(items) else panic("there's nothing to choose from")
}
