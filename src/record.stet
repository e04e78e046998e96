// What's remembered of one learner from lesson to lesson: how they've done at each rule, and which
// kinds of mistake are owed a second chance.
import json { Json }
import ./junction { Junction }
import ./round { Outcome }
import ./rules { Rule }

const recent_results = 10

pub type Result = caught | missed

// `recent` has the latest results, oldest first.
pub data Tally { caught: Size = 0, missed: Size = 0, recent: List<Result> = [] }

// A scene that's still to come, for a kind of mistake that was missed at `junction`.
pub data SecondChance { rule: Rule, junction: Junction }

pub type Record {
  tallies: Map<Rule, Tally>,
  pub readonly owed: List<SecondChance>,  // Longest owed first, each with its latest miss.
}

pub Record is Json { is_saved = true }

pub fn Record.new() -> Record { Record { tallies: Map(), owed: [] } }

pub fn Record.tally(self, rule: Rule) -> Tally { @tallies.get(rule) else Tally {} }

pub fn Record.owes(self, rule: Rule) -> Bool { @owed.any(owed => owed.rule == rule) }

pub fn Record.add(edit self, outcome: Outcome, place: Junction) {
  // A result is counted once, under its own rule, and nothing else is.
  claim every rule: Rule {
    (before, after) = ((old self).tally(rule), @tally(rule))
    if outcome == :caught(rule) {
      after.caught == before.caught + 1 and after.missed == before.missed
    } else if outcome == :missed(rule) {
      after.caught == before.caught and after.missed == before.missed + 1
    } else {
      after == before
    }
  }

  claim every rule: Rule {
    @owes(rule) == ((old self).owes(rule) or outcome == :missed(rule))
  }

  match outcome {
    :caught(rule) => @tallies.get_or_insert(rule, Tally {}).add(:caught)
    :missed(rule) => {
      @tallies.get_or_insert(rule, Tally {}).add(:missed)
      if @owed.find_where(owed => owed.rule == rule) is some(index) {
        @owed[index].junction = place
      } else {
        @owed.push(SecondChance { rule, junction: place })
      }
    }
    :already_counted | :wrong => {}
  }
}

pub fn Record.settle(edit self, rule: Rule) {
  claim every each: Rule { @owes(each) == ((old self).owes(each) and each != rule) }
  claim every each: Rule { @tally(each) == (old self).tally(each) }

  @owed.retain(owed => owed.rule != rule)
}

pub fn Record.weakest(self) -> Rule {
  // No rule has more recent misses. Ties go to the fewest catches, and then to the first listed.
  claim every rule: Rule {
    (own, other) = (@tally(result).recent, @tally(rule).recent)
    more_misses = own.count(each => each is :missed) - other.count(each => each is :missed)
    more_catches = own.count(each => each is :caught) - other.count(each => each is :caught)
    more_misses > 0
      or (more_misses == 0 and more_catches < 0)
      or (more_misses == 0 and more_catches == 0 and Int(result) <= Int(rule))
  }

  Rule.all.min_by(rule => {
    tally = @tally(rule)
    (-tally.lately(:missed), tally.lately(:caught))
  }) else panic("there are no rules")
}

pub fn Tally.lately(self, result: Result) -> Int { @recent.count(each => each == result) }

fn Tally.add(edit self, result: Result) {
  match result {
    :caught => @caught += 1
    :missed => @missed += 1
  }

  @recent = @recent.last_items(recent_results - 1) + [result]
}
