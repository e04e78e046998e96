// One scene as the player goes through it: how far it has run, and what has been caught or missed.
import ./referee { Finding, Violation }
import ./rules { Rule }
import ./scene { Scene }

// A violation that isn't called within this many ticks is shown as missed.
pub const time_to_call = 60

// `accused` should have waited for `other`, or so somebody says.
pub data Pair { accused: Int, other: Int }

pub type Outcome =
  | caught(Rule)
  | missed(Rule)
  | swapped(Rule)  // The right two, but the wrong way round.
  | repeated       // A real violation that has already been counted, named either way round.
  | mistaken

// What to replay and explain. For a violation, the pair is the right way round.
pub data Verdict { outcome: Outcome, pair: Pair, finding: Finding }

pub type Round {
  pub readonly scene: Scene,
  pub readonly now: Int,
  violations: List<Violation>,
  ends_at: Int,
  caught: List<Pair> = [],
  revealed: List<Pair> = [],
}
  claim @violations == referee.violations(@scene)

  // However often it's watched, the scene stays the same, and no pair is opened to be scored again.
  claim every pub method {
    @scene == old @scene and every each: Pair {
      if (old self).is_settled(each) { @is_settled(each) }
    }
  }

// The player has earned credit for this move, by naming anyone whom it wronged.
pub spec fn Round.has_credited(self, violation: Violation) -> Bool {
  any each in @violations {
    is_same_move(each, violation)
      and @caught.has(Pair { accused: each.offender, other: each.victim })
  }
}

// The player has named two road users, of whom the first broke this very rule against the second.
pub spec fn Round.has_caught(self, rule: Rule) -> Bool {
  any each in @violations {
    each.rule == rule and @caught.has(Pair { accused: each.offender, other: each.victim })
  }
}

// The player has been shown that this move broke this rule.
pub spec fn Round.has_shown(self, violation: Violation) -> Bool {
  any each in @violations {
    is_same_move(each, violation)
      and each.rule == violation.rule
      and @revealed.has(Pair { accused: each.offender, other: each.victim })
  }
}

spec fn Round.has_happened(self, pair: Pair) -> Bool {
  referee.takes_right_of_way(@scene.users[pair.accused], @scene.users[pair.other], @now)
}

spec fn is_same_move(one: Violation, other: Violation) -> Bool {
  one.offender == other.offender and one.moment == other.moment
}

pub fn Round.new(played: Scene) -> Round {
  claim every each: Pair { not result.is_settled(each) }
  claim every rule: Rule { not result.has_caught(rule) }
  claim result.scene == played

  // The scene starts before anyone appears.
  claim every user in played.users { result.now < user.arrivals[0] }

  goings = played.users.flat_map(user => user.route.lines.map(line => user.arrivals[line.step]))
  Round {
    scene: played,
    now: start_of(played),
    violations: referee.violations(played),
    ends_at: (goings.max() else panic("nobody has a line")) + time_to_call,
  }
}

// The tick before the first road user appears.
fn start_of(played: Scene) -> Int {
  first = played.users.map(user => user.arrivals[0]).min() else panic("the scene is empty")
  first - 1
}

pub fn Round.is_clean(self) -> Bool {
  claim result == referee.violations(@scene).is_empty()

  @violations.is_empty()
}

pub fn Round.is_over(self) -> Bool {
  // A scene can't end with a violation that was neither caught nor shown.
  claim every violation in referee.violations(@scene) {
    if result { @has_credited(violation) or @has_shown(violation) }
  }

  @now >= @ends_at and @violations.all(violation => @is_dealt_with(violation))
}

// Runs the scene on by a tick, unless it's too late to call a violation. Then it reveals that one.
pub fn Round.advance(edit self) -> Verdict? {
  claim every each: Pair {
    @is_settled(each)
      == ((old self).is_settled(each) or (result is some(shown) and shown.pair == each))
  }

  claim @now == old @now + if result is none { 1 } else { 0 }

  // Only a real violation is shown as missed, and only when its six seconds are up.
  claim if result is some(shown) {
    any each in @violations {
      shown.pair == Pair { accused: each.offender, other: each.victim }
        and shown.outcome == :missed(each.rule)
        and @now - each.moment >= 60
        and not (old self).has_credited(each)
        and not (old self).has_shown(each)
    }
  }

  // Waiting earns no credit, and whatever is shown is reported as a miss of its kind.
  claim every each in @violations {
    @has_credited(each) == (old self).has_credited(each)
      and if @has_shown(each) != (old self).has_shown(each) {
        result is some(shown) and shown.outcome == :missed(each.rule)
      }
  }

  claim every rule: Rule { @has_caught(rule) == (old self).has_caught(rule) }

  late = @violations.find_where(violation => {
    @now >= violation.moment + time_to_call and not @is_dealt_with(violation)
  })

  if late is some(index) {
    Violation { offender, victim, rule, .. } = @violations[index]
    pair = Pair { accused: offender, other: victim }
    @revealed.push(pair)
    return Verdict { outcome: :missed(rule), pair, finding: :violation(rule) }
  }

  @now += 1
  none
}

// Goes back to the empty road. What has been caught or shown stays so, or it would count again.
pub fn Round.rewind(edit self) {
  claim if Round.new(@scene) returns fresh { @now == fresh.now }
  claim identical(self, Round { ..old self, now: @now })

  @now = start_of(@scene)
}

// The player says who should have waited for whom.
pub fn Round.call(edit self, pair: Pair) -> Verdict {
  // Every real violation earns credit, unless it has been credited or revealed already.
  claim (result.outcome is :caught(_)) == (@has_happened(pair) and not (old self).is_settled(pair))
  claim if result.outcome is :caught(_) { @is_settled(pair) }
  claim every each: Pair {
    if (old self).is_settled(each) { @is_settled(each) }
  }

  // A call is wrong just when neither of the two has wronged the other so far in this viewing.
  claim (result.outcome is :mistaken)
    == not (@has_happened(pair) or @has_happened(Pair { accused: pair.other, other: pair.accused }))

  // Any other verdict has them the right way round, and changes nothing if they've been counted.
  claim if result.outcome is not :mistaken {
    @has_happened(result.pair)
      and (result.outcome is :repeated) == (old self).is_settled(result.pair)
  }

  claim if result.outcome is :repeated { identical(self, old self) }

  // What's explained is the referee's own finding, on the two who were named.
  claim result.pair == pair or result.pair == Pair { accused: pair.other, other: pair.accused }
  claim result.finding
    == referee.judge(@scene.users[result.pair.accused], @scene.users[result.pair.other], @now)

  // Nothing is settled without the player being told, so no violation is quietly lost.
  claim every each: Pair {
    if @is_settled(each) and not (old self).is_settled(each) {
      result.pair == each and result.outcome is :caught(_) | :swapped(_)
    }
  }

  // Only a catch earns credit, and a call that gives an answer away is a miss of that kind.
  claim every each in @violations {
    if @has_credited(each) != (old self).has_credited(each) { result.outcome is :caught(_) }
  }

  claim every each in @violations {
    if @has_shown(each) != (old self).has_shown(each) { result.outcome == :swapped(each.rule) }
  }

  // A kind is only caught by a call that's scored under its rule.
  claim every rule: Rule {
    if @has_caught(rule) != (old self).has_caught(rule) { result.outcome == :caught(rule) }
  }

  finding = @judge(pair)
  if finding is :violation(rule) {
    if @is_settled(pair) { return Verdict { outcome: :repeated, pair, finding } }
    @caught.push(pair)
    return Verdict { outcome: :caught(rule), pair, finding }
  }

  reversed = Pair { accused: pair.other, other: pair.accused }
  if @judge(reversed) is :violation(rule) {
    if @is_settled(reversed) {
      return Verdict { outcome: :repeated, pair: reversed, finding: :violation(rule) }
    }

    @revealed.push(reversed)
    return Verdict { outcome: :swapped(rule), pair: reversed, finding: :violation(rule) }
  }

  Verdict { outcome: :mistaken, pair, finding }
}

fn Round.judge(self, pair: Pair) -> Finding {
  referee.judge(@scene.users[pair.accused], @scene.users[pair.other], @now)
}

pub fn Round.is_settled(self, pair: Pair) -> Bool { @caught.has(pair) or @revealed.has(pair) }

// One move can wrong several people. Naming any of them catches it, and if it's missed, it's shown
// once for each rule that it broke.
fn Round.is_dealt_with(self, violation: Violation) -> Bool {
  @violations.any(each => {
    pair = Pair { accused: each.offender, other: each.victim }
    each.offender == violation.offender
      and each.moment == violation.moment
      and (@caught.has(pair) or (@revealed.has(pair) and each.rule == violation.rule))
  })
}
