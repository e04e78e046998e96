// One scene as the player goes through it: how far it has run, and what has been caught or missed.
import ./referee { Finding, Violation }
import ./rules { Rule }
import ./scene { Scene }

// A violation that isn't called within this many ticks is shown as missed.
pub const time_to_call = 60

// `accused` should have waited for `other`, or so somebody says.
pub data Pair { accused: Int, other: Int }

pub type Outcome =
  | caught(Rule)
  | missed(Rule)
  | swapped(Rule)  // The right two, but the wrong way round.
  | repeated       // A real violation that has already been dealt with.
  | mistaken

// What to replay and explain. For a swapped call, the pair is the right way round.
pub data Verdict { outcome: Outcome, pair: Pair, finding: Finding }

pub type Round {
  pub readonly scene: Scene,
  pub readonly now: Int,
  violations: List<Violation>,
  ends_at: Int,
  caught: List<Pair> = [],
  revealed: List<Pair> = [],
}

pub fn Round.new(played: Scene) -> Round {
  claim every each: Pair { not result.is_settled(each) }

  starts_at = played.users.map(user => user.arrivals[0]).min() else panic("the scene is empty")
  goings = played.users.flat_map(user => user.route.lines.map(line => user.arrivals[line.step]))
  Round {
    scene: played,
    now: starts_at - 1,
    violations: referee.violations(played),
    ends_at: (goings.max() else panic("nobody has a line")) + time_to_call,
  }
}

pub fn Round.is_clean(self) -> Bool { @violations.is_empty() }

pub fn Round.is_over(self) -> Bool {
  @now >= @ends_at and @violations.all(violation => @is_dealt_with(violation))
}

// Runs the scene on by a tick, unless it's too late to call a violation. Then it reveals that one.
pub fn Round.advance(edit self) -> Verdict? {
  claim every each: Pair {
    @is_settled(each)
      == ((old self).is_settled(each) or (result is some(shown) and shown.pair == each))
  }

  late = @violations.find_where(violation => {
    @now >= violation.moment + time_to_call and not @is_dealt_with(violation)
  })

  if late is some(index) {
    Violation { offender, victim, rule, .. } = @violations[index]
    pair = Pair { accused: offender, other: victim }
    @revealed.push(pair)
    return Verdict { outcome: :missed(rule), pair, finding: :violation(rule) }
  }

  @now += 1
  none
}

// The player says who should have waited for whom.
pub fn Round.call(edit self, pair: Pair) -> Verdict {
  // Every real violation earns credit, unless it has been credited or revealed already.
  claim (result.outcome is :caught(_))
    == (referee.takes_right_of_way(@scene.users[pair.accused], @scene.users[pair.other], @now)
      and not (old self).is_settled(pair))
  claim if result.outcome is :caught(_) { @is_settled(pair) }
  claim every each: Pair {
    if (old self).is_settled(each) { @is_settled(each) }
  }

  // Nothing is settled without the player being told, so no violation is quietly lost.
  claim every each: Pair {
    if @is_settled(each) and not (old self).is_settled(each) {
      result.pair == each and result.outcome is :caught(_) | :swapped(_)
    }
  }

  finding = @judge(pair)
  if finding is :violation(rule) {
    if @is_settled(pair) { return Verdict { outcome: :repeated, pair, finding } }
    @caught.push(pair)
    return Verdict { outcome: :caught(rule), pair, finding }
  }

  reversed = Pair { accused: pair.other, other: pair.accused }
  if @judge(reversed) is :violation(rule) and not @is_settled(reversed) {
    @revealed.push(reversed)
    return Verdict { outcome: :swapped(rule), pair: reversed, finding: :violation(rule) }
  }

  Verdict { outcome: :mistaken, pair, finding }
}

fn Round.judge(self, pair: Pair) -> Finding {
  referee.judge(@scene.users[pair.accused], @scene.users[pair.other], @now)
}

fn Round.is_settled(self, pair: Pair) -> Bool { @caught.has(pair) or @revealed.has(pair) }

// One move can wrong several people. Naming any of them catches it, and if it's missed, it's shown
// once for each rule that it broke.
fn Round.is_dealt_with(self, violation: Violation) -> Bool {
  @violations.any(each => {
    pair = Pair { accused: each.offender, other: each.victim }
    each.offender == violation.offender
      and each.moment == violation.moment
      and (@caught.has(pair) or (@revealed.has(pair) and each.rule == violation.rule))
  })
}
