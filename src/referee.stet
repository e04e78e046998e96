// Judges a scene from what can be seen in it. The referee never learns what was planned.
import ./meeting { Meeting }
import ./rules { Rule }
import ./scene { Scene, User }

// The answer to "should this one have waited for that one?"
pub type Finding =
  | violation(Rule)
  | paths_apart
  | had_priority(Rule)
  | no_priority
  | has_not_gone(Rule)
  | too_far_off(Rule)
  | already_past(Rule)
  | took_turns(Rule)  // No violation, and priority wasn't with the same one throughout.

// `moment` is the tick that was judged: the last one before the offender went over the line.
pub data Violation { offender: Int, victim: Int, rule: Rule, moment: Int }

// The last tick before `user` went over the line, if that had happened by `now`.
pub fn moment_of_going(user: User, place: Meeting, now: Int) -> Int? {
  went = user.arrivals[place.own.line.step]
  if went <= now { went - 1 } else { none }
}

// The rule that makes `user` wait for `other` where they meet.
pub fn deciding_rule(user: User, other: User, place: Meeting, tick: Int) -> Rule? {
  // The sign or the light at each one's line decides, and amber counts as red.
  spec lines = (place.own.line.control, place.other.line.control)
  claim (result == :give_way) == (lines is (:give_way, :open))
  claim (result == :zebra) == (lines is (:zebra_road, :zebra_kerb))
  claim (result == :lights)
    == (lines is (:signal(own), :signal(theirs))
      and own.light(tick) is :amber | :red
      and theirs.light(tick) is :green)
  claim (result == :roundabout)
    == (lines is (:ring_entry, :ring_entry)
      and not place.own.is_on_ring()
      and place.other.is_on_ring())

  // Between two who face the same sign, or the same green light, the one who turns across waits.
  spec are_equals = lines.0 == lines.1
    and (lines.0 is :open | :give_way
      or (lines.0 is :signal(phase) and phase.light(tick) is :green))
  claim (result == :right_turn)
    == (are_equals
      and user.route.turn is :right
      and other.route.turn != :right
      and other.route.heading == user.route.heading.opposite())
  claim (result == :cycle_lane)
    == (are_equals
      and user.route.turn is :left
      and other.route.turn is :ahead
      and other.route.way is :cycle_lane
      and other.route.heading == user.route.heading)

  rules.must_wait(user.party(place.own, tick), other.party(place.other, tick))
}

// The paths conflict, `accused` has gone, and just before that `other` had priority and was close.
pub spec fn takes_right_of_way(accused: User, other: User, now: Int) -> Bool {
  place = meeting.between(accused.route, other.route) else return false
  went = accused.arrivals[place.own.line.step]
  went <= now
    and deciding_rule(accused, other, place, went - 1) is not none
    and other.close_from(place.other) <= other.step_at(went - 1) < other.clear_from(place.other)
}

// The finding tells the player that the accused had to wait, whether or not they did.
spec fn says_accused_waits(finding: Finding) -> Bool {
  finding is :violation(_) | :has_not_gone(_) | :too_far_off(_) | :already_past(_)
}

// Naming two road users one way round, and then the other, tells each to wait for the other.
pub spec fn contradict(finding: Finding, reversed: Finding) -> Bool {
  (says_accused_waits(finding) and says_accused_waits(reversed))
    or (finding is :had_priority(_) and reversed is :had_priority(_))
}

// Judges whether `accused` has taken `other`'s right of way, in what was shown up to `now`.
pub fn judge(accused: User, other: User, now: Int) -> Finding {
  claim (result is :violation(_)) == takes_right_of_way(accused, other, now)

  // Nobody is blamed over a path that they never touch, or for something they haven't done yet.
  claim if result is :violation(_) {
    accused.route.tiles.any(tile => other.route.tiles.has(tile))
      and accused.route.lines.any(line => accused.arrivals.get(line.step) is some(at) and at <= now)
  }

  // Nobody may go over a zebra's line while someone is on any of the five tiles of its road.
  claim if meeting.between(accused.route, other.route) is some(place)
      and (place.own.line.control, place.other.line.control) is (:zebra_road, :zebra_kerb)
      and other.kind is :pedestrian
      and moment_of_going(accused, place, now) is some(moment)
      and 0 <= other.step_at(moment) - place.other.line.step < 5 {
    result == :violation(:zebra)
  }

  // Freezing the scene a little later never turns a violation into something else.
  claim every later: Int {
    if result is :violation(_) and later >= now { takes_right_of_way(accused, other, later) }
  }

  // Each is judged at their own line and moment. In between, the lights can change, or the two can
  // come round to another entry of a roundabout.
  finding = judge_going(accused, other, now)
  match (finding, judge_going(other, accused, now)) {
    (:had_priority(rule), :had_priority(_)) => :took_turns(rule)
    (
      :has_not_gone(rule) | :too_far_off(rule) | :already_past(rule),
      :violation(_) | :has_not_gone(_) | :too_far_off(_) | :already_past(_),
    ) => :took_turns(rule)
    else => finding
  }
}

// The two verdicts on a pair agree on who had to wait, unless each really did wrong the other.
pub proof fn verdicts_agree(one: User, other: User, now: Int) {
  claim if judge(one, other, now) returns finding and judge(other, one, now) returns reversed {
    contradict(finding, reversed) == (finding is :violation(_) and reversed is :violation(_))
  }
}

// Looks only at how things stood when `accused` went, or stand now if they haven't gone.
pub fn judge_going(accused: User, other: User, now: Int) -> Finding {
  claim (result is :violation(_)) == takes_right_of_way(accused, other, now)

  place = meeting.between(accused.route, other.route) else return :paths_apart
  going = moment_of_going(accused, place, now)
  moment = going else now
  rule = deciding_rule(accused, other, place, moment)
    else return finding_without_duty(accused, other, moment)

  if going is none { return :has_not_gone(rule) }
  step = other.step_at(moment)
  if step < other.close_from(place.other) { return :too_far_off(rule) }
  if step >= other.clear_from(place.other) { return :already_past(rule) }
  :violation(rule)
}

fn finding_without_duty(accused: User, other: User, moment: Int) -> Finding {
  place = meeting.between(other.route, accused.route) else panic("paths cross only one way round")
  rule = deciding_rule(other, accused, place, moment) else return :no_priority
  :had_priority(rule)
}

// The rule that one road user breaks against another, at any time in the scene.
pub fn broken_rule(scene: Scene, offender: Int, victim: Int) -> Rule? {
  accused = try scene.users.get(offender)
  other = try scene.users.get(victim)
  if judge_going(accused, other, Int.max_value()) is :violation(rule) { rule } else { none }
}

// `found` has all that `offender` did to the first `count` road users.
spec fn lists_victims(found: [Violation], scene: Scene, offender: Int, count: Int) -> Bool {
  every victim in 0..count {
    if broken_rule(scene, offender, victim) is not none {
      found.any(each => each.offender == offender and each.victim == victim)
    }
  }
}

spec fn is_timed_at_line(scene: Scene, violation: Violation) -> Bool {
  offender = scene.users.get(violation.offender) else return false
  victim = scene.users.get(violation.victim) else return false
  meeting.between(offender.route, victim.route) is some(place)
    and offender.arrivals.get(place.own.line.step) is some(went)
    and went == violation.moment + 1
}

// Every violation in the scene, earliest first.
pub fn violations(scene: Scene) -> List<Violation> {
  // None is left out, and none is made up.
  claim every offender in 0..scene.users.size {
    lists_victims(result, scene, offender, scene.users.size)
  }

  claim every each in result { broken_rule(scene, each.offender, each.victim) == each.rule }

  // The time to call it starts when the offender goes over the line.
  claim every each in result { is_timed_at_line(scene, each) }

  var found = List<Violation>()
  for offender, accused in scene.users {
    // All that's been found so far is real, and is timed at its line.
    invariant every each in found { broken_rule(scene, each.offender, each.victim) == each.rule }
    invariant every each in found { is_timed_at_line(scene, each) }

    for victim, other in scene.users {
      invariant every done in 0..offender { lists_victims(found, scene, done, scene.users.size) }
      invariant lists_victims(found, scene, offender, victim)
      invariant every each in found { broken_rule(scene, each.offender, each.victim) == each.rule }

      if judge_going(accused, other, Int.max_value()) is :violation(rule) {
        place = meeting.between(accused.route, other.route) else panic("a violation has no place")
        moment = accused.arrivals[place.own.line.step] - 1
        found.push(Violation { offender, victim, rule, moment })
      }
    }
  }

  found.sorted_by(violation => violation.moment)
}
