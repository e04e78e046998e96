// Puts road users and verdicts into words.
import ./meeting
import ./referee
import ./round { Pair, Round, Verdict }
import ./rules { Rule }
import ./scene { Scene, User }

// For example, "B, the car turning right".
pub fn describe(played: Scene, id: Int) -> Text {
  user = played.users[id]
  action = match user.route.turn {
    _ if user.kind is :pedestrian => "crossing"
    :left => "turning left"
    :ahead => "going ahead"
    :right => "turning right"
  }

  "{scene.letter(id)}, the {user.kind.noun} {action}"
}

pub fn headline(verdict: Verdict) -> Str {
  match verdict.outcome {
    :caught(_) => "Well spotted!"
    :missed(_) => if verdict.is_swapped { "The other way round" } else { "You missed one" }
    :already_counted => "Already counted"
    :wrong => "No violation there"
  }
}

// The rule that decided the verdict, if it came down to a rule.
pub fn rule_of(verdict: Verdict) -> Rule? {
  match verdict.finding {
    :violation(rule) | :had_priority(rule) | :has_not_gone(rule) => rule
    :too_far_off(rule) | :already_past(rule) | :took_turns(rule) => rule
    :paths_apart | :no_priority => none
  }
}

// What the two paths do where they meet.
pub fn cross_or_join(played: Scene, pair: Pair) -> Str {
  (accused, other) = (played.users[pair.accused], played.users[pair.other])
  if meeting.joins(accused.route, other.route) { "join" } else { "cross" }
}

// Each line is a paragraph.
pub fn reason(current: Round, verdict: Verdict) -> Text {
  (played, pair) = (current.scene, verdict.pair)
  (accused, other) = (scene.letter(pair.accused), scene.letter(pair.other))
  match verdict.finding {
    :violation(rule) => {
      nearness = closeness(played.users[pair.accused], played.users[pair.other], rule)
      "{accused} should have waited for {other}.\n{situation(rule, accused, other)}\n"
        + "Their paths {cross_or_join(played, pair)}, and when {accused} went, {other} was {nearness}."
    }
    :had_priority(rule) => why_free_to_go(rule, accused, other)
    :has_not_gone(rule) => despite_priority(rule, "{other} has priority", defense(current, pair))
    :too_far_off(rule) => despite_priority(rule, "{other} had priority", defense(current, pair))
    :already_past(_) => "{other} had priority, and {defense(current, pair)}"
    :took_turns(rule) => "{why_priority_changed(rule)}\n{capitalized(defense(current, pair))}"
    :no_priority => {
      "Their paths {cross_or_join(played, pair)}, "
        + "but no rule gave either of them priority at that moment."
    }
    :paths_apart => why_apart(played, pair)
  }
}

// Priority on the ring or at a zebra comes from being there. Short of a violation, its holder may
// not have got there yet, so the words mustn't say that they have it.
fn why_free_to_go(rule: Rule, accused: Char, other: Char) -> Text {
  match rule {
    :give_way | :right_turn | :cycle_lane | :lights => {
      "It was {accused} who had priority.\n{situation(rule, other, accused)}"
    }
    :roundabout => {
      "Their paths meet at {other}'s entry, and not at {accused}'s, "
        + "so {accused} didn't have to wait for {other}."
    }
    :zebra => "{accused} was on foot, and at a zebra crossing it's the traffic that waits."
  }
}

// As in why_free_to_go, nothing is said of a priority that comes from being there.
fn despite_priority(rule: Rule, priority: Str, clause: Str) -> Text {
  match rule {
    :give_way | :right_turn | :cycle_lane | :lights => "{priority}, but {clause}"
    :roundabout | :zebra => capitalized(clause)
  }
}

table why_priority_changed(rule: Rule) -> Str {
  :roundabout => "Their paths meet at two entries, and each entry is judged by itself."
  else        => "The lights changed, so they had priority at different times."
}

fn why_apart(played: Scene, pair: Pair) -> Text {
  (accused, other) = (scene.letter(pair.accused), scene.letter(pair.other))
  if played.users[pair.accused].route.tiles[0] == played.users[pair.other].route.tiles[0] {
    "{accused} and {other} came in the same lane, so one was only following the other."
  } else {
    "The paths of {accused} and {other} don't cross or join, so neither had to wait."
  }
}

// Why the accused did the other no wrong, without saying who had priority. It ends a sentence.
fn defense(current: Round, pair: Pair) -> Text {
  (accused, other) = (scene.letter(pair.accused), scene.letter(pair.other))
  users = current.scene.users
  match referee.judge_going(users[pair.accused], users[pair.other], current.now) {
    :had_priority(_) => "{accused} had a green light."
    :has_not_gone(_) => "{accused} hasn't gone yet, so no harm is done."
    :too_far_off(_) => "when {accused} went, {other} wasn't close enough to be affected."
    :already_past(_) if users[pair.other].kind is :pedestrian => {
      "{accused} didn't go until {other} was past, having reached the far kerb."
    }
    :already_past(_) => "{accused} didn't go until {other} was past."
    :violation(_) | :paths_apart | :no_priority | :took_turns(_) => panic("there's no defense")
  }
}

fn capitalized(clause: Str) -> Text { clause[..1].upper_ascii() + clause[1..] }

fn situation(rule: Rule, yielding: Char, priority: Char) -> Text {
  match rule {
    :give_way => "{yielding} had a give-way line and {priority} had the main road."
    :right_turn => "{yielding} was turning right and {priority} was oncoming."
    :zebra => "{priority} was on foot at the zebra crossing."
    :roundabout => "{yielding} was entering and {priority} was already on the ring."
    :cycle_lane => "{yielding} was turning left over {priority}'s cycle lane."
    :lights => "The lights were against {yielding} and green for {priority}."
  }
}

fn closeness(offender: User, victim: User, rule: Rule) -> Str {
  if rule is :roundabout { return "within a quarter turn" }
  place = meeting.between(offender.route, victim.route) else panic("a violation has no place")
  step = victim.step_at(offender.arrivals[place.own.line.step] - 1)
  if step < place.other.line.step { return "on the dots" }
  if victim.kind is :pedestrian {
    return "on the road, and wouldn't be past until the far kerb"
  }

  "already past the dots"
}
