// What's remembered of one learner from lesson to lesson: how they've done at each rule, and which
// kinds of mistake are owed a second chance.
import json { Json }
import ./junction { Junction }
import ./round { Outcome }
import ./rules { Rule }

const recent_results = 10

pub type Result = caught | missed

// `recent` has the latest results, oldest first.
pub data Tally { caught: Size = 0, missed: Size = 0, recent: List<Result> = [] }

// `junction` is where this kind of mistake was last missed.
pub data Owed { rule: Rule, junction: Junction }

pub type Record {
  tallies: Map<Rule, Tally>,
  pub readonly owed: List<Owed>,  // Longest owed first.
}

pub Record is Json { is_saved = true }

pub fn Record.new() -> Record { Record { tallies: Map(), owed: [] } }

pub fn Record.tally(self, rule: Rule) -> Tally { @tallies.get(rule) else Tally {} }

pub fn Record.owes(self, rule: Rule) -> Bool { @owed.any(owed => owed.rule == rule) }

pub fn Record.add(edit self, outcome: Outcome, place: Junction) {
  match outcome {
    :caught(rule) => @tallies.get_or_insert(rule, Tally {}).add(:caught)
    :missed(rule) | :swapped(rule) => {
      @tallies.get_or_insert(rule, Tally {}).add(:missed)
      if @owed.find_where(owed => owed.rule == rule) is some(index) {
        @owed[index].junction = place
      } else {
        @owed.push(Owed { rule, junction: place })
      }
    }
    :repeated | :mistaken => {}
  }
}

pub fn Record.settle(edit self, rule: Rule) { @owed.retain(owed => owed.rule != rule) }

pub fn Record.weakest(self) -> Rule {
  Rule.all.min_by(rule => {
    tally = @tally(rule)
    (-tally.lately(:missed), tally.lately(:caught))
  }) else panic("there are no rules")
}

pub fn Tally.lately(self, result: Result) -> Int { @recent.count(each => each == result) }

fn Tally.add(edit self, result: Result) {
  match result {
    :caught => @caught += 1
    :missed => @missed += 1
  }

  @recent = @recent.last_items(recent_results - 1) + [result]
}
