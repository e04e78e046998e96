// One scene as the player goes through it: how far it has run, and what has been caught or missed.
//
// Results go by the screen's words. A pair is counted once it has been caught or missed, and a call
// that names no violation is wrong.
import ./referee { Finding, Violation }
import ./rules { Rule }
import ./scene { Scene }

// A violation that isn't called within this many ticks is missed.
pub const time_to_call = 60

// `accused` should have waited for `other`, or so somebody says.
pub data Pair { accused: Int, other: Int }

pub type Outcome =
  | caught(Rule)
  | missed(Rule)     // It wasn't called in time, or its two were swapped.
  | already_counted  // A real violation that has already been counted, named either way round.
  | wrong

// What to replay and explain. For a violation, the pair is the right way round, and `is_swapped`
// says that the player named it the other way.
pub data Verdict { outcome: Outcome, pair: Pair, finding: Finding, is_swapped: Bool = false }

pub type Round {
  pub readonly scene: Scene,
  pub readonly now: Int,
  violations: List<Violation>,
  ends_at: Int,
  caught: List<Pair> = [],
  missed: List<Pair> = [],
}
  claim @violations == referee.violations(@scene)

  // However often it's watched, the scene stays the same, and no pair is opened to be scored again.
  claim every pub method {
    @scene == old @scene and every each: Pair {
      if (old self).is_counted(each) { @is_counted(each) }
    }
  }

// The player has caught this move, by naming anyone whom it wronged.
pub spec fn Round.is_caught(self, violation: Violation) -> Bool {
  any each in @violations {
    is_same_move(each, violation)
      and @caught.has(Pair { accused: each.offender, other: each.victim })
  }
}

// The player has named two road users, of whom the first broke this very rule against the second.
pub spec fn Round.has_caught_kind(self, rule: Rule) -> Bool {
  any each in @violations {
    each.rule == rule and @caught.has(Pair { accused: each.offender, other: each.victim })
  }
}

// The player has missed this move, and has been told that it broke this rule.
pub spec fn Round.is_missed(self, violation: Violation) -> Bool {
  any each in @violations {
    is_same_move(each, violation)
      and each.rule == violation.rule
      and @missed.has(Pair { accused: each.offender, other: each.victim })
  }
}

spec fn Round.has_happened(self, pair: Pair) -> Bool {
  referee.takes_right_of_way(@scene.users[pair.accused], @scene.users[pair.other], @now)
}

spec fn is_same_move(one: Violation, other: Violation) -> Bool {
  one.offender == other.offender and one.moment == other.moment
}

pub fn Round.new(played: Scene) -> Round {
  claim every each: Pair { not result.is_counted(each) }
  claim every rule: Rule { not result.has_caught_kind(rule) }
  claim result.scene == played

  // The scene starts before anyone appears.
  claim every user in played.users { result.now < user.arrivals[0] }

  goings = played.users.flat_map(user => user.route.lines.map(line => user.arrivals[line.step]))
  Round {
    scene: played,
    now: start_of(played),
    violations: referee.violations(played),
    ends_at: (goings.max() else panic("nobody has a line")) + time_to_call,
  }
}

// The tick before the first road user appears.
fn start_of(played: Scene) -> Int {
  first = played.users.map(user => user.arrivals[0]).min() else panic("the scene is empty")
  first - 1
}

pub fn Round.is_clean(self) -> Bool {
  claim result == referee.violations(@scene).is_empty()

  @violations.is_empty()
}

pub fn Round.is_over(self) -> Bool {
  // A scene can't end with a violation that was neither caught nor missed.
  claim every violation in referee.violations(@scene) {
    if result { @is_caught(violation) or @is_missed(violation) }
  }

  @now >= @ends_at and @violations.all(violation => @is_dealt_with(violation))
}

// Runs the scene on by a tick, unless it's too late to call a violation. Then that one is missed.
pub fn Round.advance(edit self) -> Verdict? {
  claim every each: Pair {
    @is_counted(each)
      == ((old self).is_counted(each) or (result is some(verdict) and verdict.pair == each))
  }

  claim @now == old @now + if result is none { 1 } else { 0 }

  // Only a real violation is missed, and only when its six seconds are up.
  claim if result is some(verdict) {
    any each in @violations {
      verdict.pair == Pair { accused: each.offender, other: each.victim }
        and verdict.outcome == :missed(each.rule)
        and not verdict.is_swapped
        and @now - each.moment >= 60
        and not (old self).is_caught(each)
        and not (old self).is_missed(each)
    }
  }

  // Waiting catches nothing, and each miss is reported under its own rule.
  claim every each in @violations {
    @is_caught(each) == (old self).is_caught(each)
      and if @is_missed(each) != (old self).is_missed(each) {
        result is some(verdict) and verdict.outcome == :missed(each.rule)
      }
  }

  claim every rule: Rule { @has_caught_kind(rule) == (old self).has_caught_kind(rule) }

  late = @violations.find_where(violation => {
    @now >= violation.moment + time_to_call and not @is_dealt_with(violation)
  })

  if late is some(index) {
    Violation { offender, victim, rule, .. } = @violations[index]
    pair = Pair { accused: offender, other: victim }
    @missed.push(pair)
    return Verdict { outcome: :missed(rule), pair, finding: :violation(rule) }
  }

  @now += 1
  none
}

// Goes back to the empty road. What has been caught or missed stays so, or it would count again.
pub fn Round.rewind(edit self) {
  claim if Round.new(@scene) returns fresh { @now == fresh.now }
  claim identical(self, Round { ..old self, now: @now })

  @now = start_of(@scene)
}

// The player says who should have waited for whom.
pub fn Round.call(edit self, pair: Pair) -> Verdict {
  // Every real violation is caught, unless it has been counted already.
  claim (result.outcome is :caught(_)) == (@has_happened(pair) and not (old self).is_counted(pair))
  claim if result.outcome is :caught(_) { @is_counted(pair) }
  claim every each: Pair {
    if (old self).is_counted(each) { @is_counted(each) }
  }

  // A call is wrong just when neither of the two has wronged the other so far in this viewing.
  claim (result.outcome is :wrong)
    == not (@has_happened(pair) or @has_happened(Pair { accused: pair.other, other: pair.accused }))

  // Any other verdict has them the right way round, and changes nothing if they've been counted.
  claim if result.outcome is not :wrong {
    @has_happened(result.pair)
      and (result.outcome is :already_counted) == (old self).is_counted(result.pair)
  }

  claim if result.outcome is :already_counted { identical(self, old self) }

  // What's explained is the referee's own finding, on the two who were named.
  claim result.pair == pair or result.pair == Pair { accused: pair.other, other: pair.accused }
  claim result.finding
    == referee.judge(@scene.users[result.pair.accused], @scene.users[result.pair.other], @now)

  // Nothing is counted without the player being told, so no violation is quietly lost.
  claim every each: Pair {
    if @is_counted(each) and not (old self).is_counted(each) {
      result.pair == each
        and (result.outcome is :caught(_) or (result.outcome is :missed(_) and result.is_swapped))
    }
  }

  // A move is only caught by a catch, and a call that gives an answer away is a miss of that kind.
  claim every each in @violations {
    if @is_caught(each) != (old self).is_caught(each) { result.outcome is :caught(_) }
  }

  claim every each in @violations {
    if @is_missed(each) != (old self).is_missed(each) {
      result.outcome == :missed(each.rule) and result.is_swapped
    }
  }

  // A kind is only caught by a call that's scored under its rule.
  claim every rule: Rule {
    if @has_caught_kind(rule) != (old self).has_caught_kind(rule) {
      result.outcome == :caught(rule)
    }
  }

  finding = @judge(pair)
  if finding is :violation(rule) {
    if @is_counted(pair) { return Verdict { outcome: :already_counted, pair, finding } }
    @caught.push(pair)
    return Verdict { outcome: :caught(rule), pair, finding }
  }

  reversed = Pair { accused: pair.other, other: pair.accused }
  if @judge(reversed) is :violation(rule) {
    if @is_counted(reversed) {
      return Verdict {
        outcome: :already_counted,
        pair: reversed,
        finding: :violation(rule),
        is_swapped: true,
      }
    }

    @missed.push(reversed)
    return Verdict {
      outcome: :missed(rule),
      pair: reversed,
      finding: :violation(rule),
      is_swapped: true,
    }
  }

  Verdict { outcome: :wrong, pair, finding }
}

fn Round.judge(self, pair: Pair) -> Finding {
  referee.judge(@scene.users[pair.accused], @scene.users[pair.other], @now)
}

pub fn Round.is_counted(self, pair: Pair) -> Bool { @caught.has(pair) or @missed.has(pair) }

// One move can wrong several people. Naming any of them catches it, and otherwise it's missed
// once for each rule that it broke.
fn Round.is_dealt_with(self, violation: Violation) -> Bool {
  @violations.any(each => {
    pair = Pair { accused: each.offender, other: each.victim }
    each.offender == violation.offender
      and each.moment == violation.moment
      and (@caught.has(pair) or (@missed.has(pair) and each.rule == violation.rule))
  })
}
