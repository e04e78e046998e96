// One scene as the player goes through it: how far it has run, and what has been caught or missed.
//
// Results go by the screen's words. A pair is counted once it has been caught or missed, and a call
// that names no violation is wrong.
import ./meeting
import ./referee { Finding, Violation }
import ./rules { Rule }
import ./scene { Scene }

// A violation that isn't called within this many ticks is missed.
pub const time_to_call = 60

// `accused` should have waited for `other`, or so somebody says.
pub data Pair { accused: Int, other: Int }

fn Pair.reversed(self) -> Pair { Pair { accused: @other, other: @accused } }

pub type Outcome =
  | caught(Rule)
  | missed(Rule)     // It wasn't called in time, or its two were swapped.
  | already_counted  // A real violation that has already been counted, named either way round.
  | wrong

// What to replay and explain. For a violation, the pair is the right way round, and `is_swapped`
// says that the player named it the other way.
pub data Verdict { outcome: Outcome, pair: Pair, finding: Finding, is_swapped: Bool = false }

pub type Round {
  pub readonly scene: Scene,
  pub readonly now: Int,
  violations: List<Violation>,
  ends_at: Int,
  caught: List<Pair> = [],
  missed: List<Pair> = [],
}
  claim @violations == referee.violations(@scene)

  // However often it's watched, the scene stays the same, and no pair is opened to be scored again.
  claim every pub method {
    @scene == old @scene and every each: Pair {
      if (old self).is_counted(each) { @is_counted(each) }
    }
  }

// The player has caught this move, by naming anyone whom it wronged.
pub spec fn Round.is_caught(self, violation: Violation) -> Bool {
  any each in @violations {
    is_same_move(each, violation)
      and @caught.has(Pair { accused: each.offender, other: each.victim })
  }
}

// The player has named two road users, of whom the first broke this very rule against the second.
pub spec fn Round.has_caught_kind(self, rule: Rule) -> Bool {
  any each in @violations {
    each.rule == rule and @caught.has(Pair { accused: each.offender, other: each.victim })
  }
}

// The player has missed this move, and has been told that it broke this rule.
pub spec fn Round.is_missed(self, violation: Violation) -> Bool {
  any each in @violations {
    is_same_move(each, violation)
      and each.rule == violation.rule
      and @missed.has(Pair { accused: each.offender, other: each.victim })
  }
}

spec fn Round.has_happened(self, pair: Pair) -> Bool {
  referee.takes_right_of_way(@scene.users[pair.accused], @scene.users[pair.other], @now)
}

spec fn is_same_move(one: Violation, other: Violation) -> Bool {
  one.offender == other.offender and one.moment == other.moment
}

pub fn Round.new(played: Scene) -> Round {
  claim every each: Pair { not result.is_counted(each) }
  claim every rule: Rule { not result.has_caught_kind(rule) }
  claim result.scene == played

  // The scene starts before anyone appears.
  claim every user in played.users { result.now < user.arrivals[0] }

  goings = played.users.flat_map(user => user.route.lines.map(line => user.arrivals[line.step]))
  Round {
    scene: played,
    now: start_of(played),
    violations: referee.violations(played),
    ends_at: (goings.max() else panic("nobody has a line")) + time_to_call,
  }
}

// The tick before the first road user appears.
fn start_of(played: Scene) -> Int {
  first = played.users.map(user => user.arrivals[0]).min() else panic("the scene is empty")
  first - 1
}

pub fn Round.is_clean(self) -> Bool {
  claim result == referee.violations(@scene).is_empty()

  @violations.is_empty()
}

pub fn Round.is_over(self) -> Bool {
  // A scene can't end with a violation that was neither caught nor missed.
  claim every violation in referee.violations(@scene) {
    if result { @is_caught(violation) or @is_missed(violation) }
  }

  @now >= @ends_at and @violations.all(violation => @is_dealt_with(violation))
}

// Runs the scene on by a tick, unless it's too late to call a violation. Then that one is missed.
pub fn Round.advance(edit self) -> Verdict? {
  claim every each: Pair {
    @is_counted(each)
      == ((old self).is_counted(each) or (result is some(verdict) and verdict.pair == each))
  }

  claim @now == old @now + if result is none { 1 } else { 0 }

  // Only a real violation is missed, and only when its six seconds are up.
  claim if result is some(verdict) {
    any each in @violations {
      verdict.pair == Pair { accused: each.offender, other: each.victim }
        and verdict.outcome == :missed(each.rule)
        and not verdict.is_swapped
        and @now - each.moment >= 60
        and not (old self).is_caught(each)
        and not (old self).is_missed(each)
    }
  }

  // Waiting catches nothing, and each miss is reported under its own rule.
  claim every each in @violations {
    @is_caught(each) == (old self).is_caught(each)
      and if @is_missed(each) != (old self).is_missed(each) {
        result is some(verdict) and verdict.outcome == :missed(each.rule)
      }
  }

  claim every rule: Rule { @has_caught_kind(rule) == (old self).has_caught_kind(rule) }

  late = @violations.find_where(violation => {
    @now >= violation.moment + time_to_call and not @is_dealt_with(violation)
  })

  if late is some(index) {
    Violation { offender, victim, rule, .. } = @violations[index]
    pair = Pair { accused: offender, other: victim }
    @missed.push(pair)
    return Verdict { outcome: :missed(rule), pair, finding: :violation(rule) }
  }

  @now += 1
  none
}

// Goes back to the empty road. What has been caught or missed stays so, or it would count again.
pub fn Round.rewind(edit self) {
  claim if Round.new(@scene) returns fresh { @now == fresh.now }
  claim identical(self, Round { ..old self, now: @now })

  @now = start_of(@scene)
}

// The player says who should have waited for whom.
pub fn Round.call(edit self, named: Pair) -> Verdict {
  claim result == (old self).verdict_on(named)

  // A catch is counted, and a repeat changes nothing.
  claim if result.outcome is :caught(_) { @is_counted(named) }
  claim if result.outcome is :already_counted { identical(self, old self) }

  // Nothing is counted without the player being told, so no violation is quietly lost.
  claim every each: Pair {
    if @is_counted(each) and not (old self).is_counted(each) {
      result.pair == each and result.outcome is :caught(_) | :missed(_)
    }
  }

  // A move or a kind only becomes caught or missed by a verdict that says so.
  claim every each in @violations {
    if @is_caught(each) != (old self).is_caught(each) { result.outcome is :caught(_) }
  }

  claim every each in @violations {
    if @is_missed(each) != (old self).is_missed(each) { result.outcome == :missed(each.rule) }
  }

  claim every rule: Rule {
    if @has_caught_kind(rule) != (old self).has_caught_kind(rule) {
      result.outcome == :caught(rule)
    }
  }

  verdict = @verdict_on(named)
  match verdict.outcome {
    :caught(_) => @caught.push(verdict.pair)
    :missed(_) => @missed.push(verdict.pair)
    :already_counted | :wrong => {}
  }

  verdict
}

fn Round.verdict_on(self, named: Pair) -> Verdict {
  spec reversed = Pair { accused: named.other, other: named.accused }

  // Every real violation is caught, unless it has been counted already.
  claim (result.outcome is :caught(_)) == (@has_happened(named) and not @is_counted(named))

  // A call is wrong just when neither of the two has wronged the other so far in this viewing.
  claim (result.outcome is :wrong) == not (@has_happened(named) or @has_happened(reversed))

  // Any other verdict has them the right way round, and is a repeat just if they've been counted.
  claim if result.outcome is not :wrong {
    @has_happened(result.pair) and (result.outcome is :already_counted) == @is_counted(result.pair)
  }

  // What's explained is the referee's own finding, on the two who were named.
  claim result.pair == if result.is_swapped { reversed } else { named }
  claim result.finding
    == referee.judge(@scene.users[result.pair.accused], @scene.users[result.pair.other], @now)

  // A call is only a miss if it's swapped.
  claim if result.outcome is :missed(_) { result.is_swapped }

  var finding = @judge(named), is_swapped = false
  if finding is not :violation(_) and @judge(named.reversed()) is :violation(rule) {
    (finding, is_swapped) = (:violation(rule), true)
  }

  pair = if is_swapped { named.reversed() } else { named }
  outcome: Outcome = match finding {
    :violation(_) if @is_counted(pair) => :already_counted
    :violation(rule) if is_swapped => :missed(rule)  // The replay gives the answer away.
    :violation(rule) => :caught(rule)
    else => :wrong
  }

  Verdict { outcome, pair, finding, is_swapped }
}

// The tick that a verdict on this pair is about: just before the accused went, or else the present.
pub fn Round.moment_of(self, pair: Pair) -> Int {
  (accused, other) = (@scene.users[pair.accused], @scene.users[pair.other])
  place = meeting.between(accused.route, other.route) else return @now
  referee.moment_of_going(accused, place, @now) else @now
}

fn Round.judge(self, pair: Pair) -> Finding {
  referee.judge(@scene.users[pair.accused], @scene.users[pair.other], @now)
}

pub fn Round.is_counted(self, pair: Pair) -> Bool { @caught.has(pair) or @missed.has(pair) }

// Whether a violation of this rule has been missed, in any viewing.
pub fn Round.has_missed_kind(self, rule: Rule) -> Bool {
  @violations.any(each => {
    each.rule == rule and @missed.has(Pair { accused: each.offender, other: each.victim })
  })
}

// One move can wrong several people. Naming any of them catches it, and otherwise it's missed
// once for each rule that it broke.
fn Round.is_dealt_with(self, violation: Violation) -> Bool {
  @violations.any(each => {
    pair = Pair { accused: each.offender, other: each.victim }
    each.offender == violation.offender
      and each.moment == violation.moment
      and (@caught.has(pair) or (@missed.has(pair) and each.rule == violation.rule))
  })
}
