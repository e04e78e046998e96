// Whether a scene is fit to show. The referee draws a sharp line, and a player can't be expected to
// see which side of it a near thing fell, so a fair scene has no near things.
import ./grid { Tile }
import ./junction
import ./meeting { Approach, Meeting }
import ./referee { Violation }
import ./rules { Rule }
import ./scene { Scene, User }

// How long the two road users and their lights are on show before a violation.
const notice_ticks = 15

// How long the victim has been close before a violation.
const close_ticks = 3

// How long the one with priority has been past before a lawful move.
pub const past_ticks = 5

// A vehicle is drawn gliding off a tile, and is clear of it this long after a move.
const glide_ticks = 3

// Someone is on foot between the kerbs, either just before `driver` goes or as they do.
spec fn goes_while_in_use(driver: User, walker: User, went: Int) -> Bool {
  place = meeting.between(driver.route, walker.route) else return false
  walker.kind is :pedestrian
    and went == driver.arrivals[place.own.line.step]
    and (walker.footprint(went - 1).any(tile => -2 <= tile.y <= 2)
      or walker.footprint(went).any(tile => -2 <= tile.y <= 2))
}

pub fn is_fair(scene: Scene) -> Bool {
  // Whoever goes over a crossing's line while someone is on the road there can be called for it.
  claim every driver in scene.users {
    every walker in scene.users {
      every went: Int {
        if result and goes_while_in_use(driver, walker, went) {
          referee.takes_right_of_way(driver, walker, went)
        }
      }
    }
  }

  // Wherever the scene is frozen, no two road users are each told to wait for the other.
  claim every one in scene.users {
    every other in scene.users {
      every now: Int {
        if result
            and referee.judge(one, other, now) returns finding
            and referee.judge(other, one, now) returns reversed {
          not referee.contradict(finding, reversed)
        }
      }
    }
  }

  referee.violations(scene).all(violation => is_plain(scene, violation))
    and not scene.users.any(user => scene.users.any(other => is_near_miss(user, other)))
    and not scene.users.any(user => scene.users.any(other => wrong_each_other(user, other)))
    and not scene.users.any(user => scene.users.any(other => is_let_off(user, other)))
}

// Whether `driver` goes over a crossing's line with `walker` on the road, and can't be called for
// it. At a pelican, that's so unless the walker has a green light.
fn is_let_off(driver: User, walker: User) -> Bool {
  if walker.kind != :pedestrian { return false }
  place = meeting.between(driver.route, walker.route) else return false
  went = driver.arrivals[place.own.line.step]
  [went - 1, went].any(tick => walker.footprint(tick).any(junction.is_between_kerbs))
    and referee.judge_going(driver, walker, went) is not :violation(_)
}

// One goes on red, the lights change, and the other goes on red before the first is past.
fn wrong_each_other(one: User, other: User) -> Bool {
  referee.judge_going(one, other, Int.max_value()) is :violation(_)
    and referee.judge_going(other, one, Int.max_value()) is :violation(_)
}

fn is_plain(scene: Scene, violation: Violation) -> Bool {
  (offender, victim) = (scene.users[violation.offender], scene.users[violation.victim])
  place = meeting.between(offender.route, victim.route) else panic("a violation has no place")
  noticed = violation.moment - notice_ticks

  // Someone on the first step of a route is still half off the map.
  offender.step_at(noticed) >= 1
    and victim.step_at(noticed) >= 1
    and keeps_priority(victim, offender, place, violation.rule, noticed)
    and victim.step_at(violation.moment - close_ticks) >= victim.close_from(place.other)
    and is_held_up(victim, offender, place)
    and are_dots_in_sight(scene, victim, place.other, noticed, violation.moment)
}

// Whether `rule` favors the victim from tick `from` until the offender is through. If the lights
// change sooner, it may be they that stop the victim.
fn keeps_priority(victim: User, offender: User, place: Meeting, rule: Rule, from: Int) -> Bool {
  for tick in from..offender.arrivals[offender.clear_from(place.own)] {
    if referee.deciding_rule(offender, victim, place, tick) != rule { return false }
  }

  true
}

// A queue can cover the whole of a dotted stretch, and then nothing shows who is close.
fn are_dots_in_sight(scene: Scene, victim: User, approach: Approach, from: Int, to: Int) -> Bool {
  if approach.is_on_ring() { return true }
  dots = victim.route.tiles[victim.close_from(approach)..approach.line.step]
  for tick in from..=to {
    if dots.all(tile => scene.users.any(user => hides(user, tile, tick))) { return false }
  }

  true
}

fn hides(user: User, tile: Tile, tick: Int) -> Bool {
  user.footprint(tick).has(tile)
    or (user.kind != :pedestrian and user.footprint(tick - glide_ticks).has(tile))
}

// Whether `user` went lawfully, but so near `other` that it would look like a violation.
fn is_near_miss(user: User, other: User) -> Bool {
  finding = referee.judge_going(user, other, Int.max_value())
  if finding is not :too_far_off(_) | :already_past(_) { return false }
  place = meeting.between(user.route, other.route) else panic("a finding has no place")
  went = user.arrivals[place.own.line.step]
  if finding is :already_past(_) {
    return other.step_at(went - 1 - past_ticks) < other.clear_from(place.other)
  }

  other.step_at(went) >= max(other.close_from(place.other) - 1, 0) or is_held_up(other, user, place)
}

// Whether `waiting` stands still, close to where they meet, while `passing` goes through.
fn is_held_up(waiting: User, passing: User, place: Meeting) -> Bool {
  went = passing.arrivals[place.own.line.step]
  cleared = passing.arrivals[passing.clear_from(place.own)]
  for step in waiting.close_from(place.other)..place.other.meets_at {
    due = waiting.arrivals[step] + waiting.kind.pace
    if max(due, went) < min(waiting.arrivals[step + 1], cleared) { return true }
  }

  false
}
