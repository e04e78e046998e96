// Puts road users and verdicts into words.
import ./meeting
import ./referee
import ./round { Pair, Round, Verdict }
import ./rules { Rule }
import ./scene { Scene, User }

// For example, "B, the car turning right".
pub fn describe(played: Scene, id: Int) -> Text {
  user = played.users[id]
  action = match user.route.turn {
    _ if user.kind is :pedestrian => "crossing"
    :left => "turning left"
    :ahead => "going ahead"
    :right => "turning right"
  }

  "{scene.letter(id)}, the {user.kind.noun} {action}"
}

pub fn headline(verdict: Verdict) -> Str {
  match verdict.outcome {
    :caught(_) => "Well spotted!"
    :missed(_) => if verdict.is_swapped { "The other way round" } else { "You missed one" }
    :already_counted => "Already counted"
    :wrong => "No violation there"
  }
}

// The rule that decided the verdict, if it came down to a rule.
pub fn rule_of(verdict: Verdict) -> Rule? {
  match verdict.finding {
    :violation(rule) | :had_priority(rule) | :has_not_gone(rule) => rule
    :too_far_off(rule) | :already_past(rule) | :took_turns(rule) => rule
    :paths_apart | :no_priority => none
  }
}

// What the two paths do where they meet.
pub fn cross_or_join(played: Scene, pair: Pair) -> Str {
  (accused, other) = (played.users[pair.accused], played.users[pair.other])
  if meeting.joins(accused.route, other.route) { "join" } else { "cross" }
}

// Each line is a paragraph.
pub fn reason(current: Round, verdict: Verdict) -> Text {
  (accused, other) = (scene.letter(verdict.pair.accused), scene.letter(verdict.pair.other))
  users = current.scene.users
  meet = cross_or_join(current.scene, verdict.pair)
  match verdict.finding {
    :violation(rule) => {
      nearness = closeness(users[verdict.pair.accused], users[verdict.pair.other], rule)
      "{accused} should have waited for {other}.\n{situation(rule, accused, other)}\n"
        + "Their paths {meet}, and when {accused} went, {other} was {nearness}."
    }

    // Priority on the ring or at a zebra comes from being there, and here nobody need have been.
    :had_priority(:roundabout) => {
      "Their paths meet at {other}'s entry, and not at {accused}'s, "
        + "so {accused} didn't have to wait for {other}."
    }
    :had_priority(:zebra) => {
      "{accused} was on foot, and at a zebra crossing it's the traffic that waits."
    }
    :has_not_gone(:roundabout | :zebra) | :too_far_off(:roundabout | :zebra) => {
      defense(current, verdict.pair)
    }

    :had_priority(rule) => "It was {accused} who had priority.\n{situation(rule, other, accused)}"
    :has_not_gone(_) => "{other} has priority, but {accused} hasn't gone yet, so no harm is done."
    :too_far_off(_) => {
      "{other} had priority, but when {accused} went, {other} wasn't close enough to be affected."
    }
    :already_past(_) => "{other} had priority, and {defense(current, verdict.pair)}"
    :took_turns(rule) => {
      cause = if rule is :roundabout {
        "Their paths meet at two entries, and each entry is judged by itself."
      } else {
        "The lights changed, so they had priority at different times."
      }

      "{cause}\n{defense(current, verdict.pair)}"
    }
    :no_priority => "Their paths {meet}, but no rule gave either of them priority at that moment."
    :paths_apart => {
      if users[verdict.pair.accused].route.tiles[0] == users[verdict.pair.other].route.tiles[0] {
        "{accused} and {other} came in the same lane, so one was only following the other."
      } else {
        "The paths of {accused} and {other} don't cross or join, so neither had to wait."
      }
    }
  }
}

// Why the accused did the other no wrong, without saying who had priority.
fn defense(current: Round, pair: Pair) -> Text {
  (accused, other) = (scene.letter(pair.accused), scene.letter(pair.other))
  users = current.scene.users
  match referee.judge_going(users[pair.accused], users[pair.other], current.now) {
    :had_priority(_) => "{accused} had a green light."
    :has_not_gone(_) => "{accused} hasn't gone yet, so no harm is done."
    :too_far_off(_) => "When {accused} went, {other} wasn't close enough to be affected."
    :already_past(_) if users[pair.other].kind is :pedestrian => {
      "{accused} didn't go until {other} was past, having reached the far kerb."
    }
    :already_past(_) => "{accused} didn't go until {other} was past."
    :violation(_) | :paths_apart | :no_priority | :took_turns(_) => panic("there's no defense")
  }
}

fn situation(rule: Rule, yielding: Char, priority: Char) -> Text {
  match rule {
    :give_way => "{yielding} had a give-way line and {priority} had the main road."
    :right_turn => "{yielding} was turning right and {priority} was oncoming."
    :zebra => "{priority} was on foot at the zebra crossing."
    :roundabout => "{yielding} was entering and {priority} was already on the ring."
    :cycle_lane => "{yielding} was turning left over {priority}'s cycle lane."
    :lights => "The lights were against {yielding} and green for {priority}."
  }
}

fn closeness(offender: User, victim: User, rule: Rule) -> Str {
  if rule is :roundabout { return "within a quarter turn" }
  place = meeting.between(offender.route, victim.route) else panic("a violation has no place")
  step = victim.step_at(offender.arrivals[place.own.line.step] - 1)
  if step < place.other.line.step { return "on the dots" }
  if victim.kind is :pedestrian {
    return "on the road, and wouldn't be past until the far kerb"
  }

  "already past the dots"
}
