// Learners' records that are built by hand, for the tests of several modules.
import ./junction { Junction }
import ./record { Record }
import ./round { Outcome }
import ./rules { Rule }

// The same outcome, so many times running.
pub data Streak { outcome: Outcome, times: Int = 1, at: Junction = :crossroads }

pub fn caught(rule: Rule, times: Int = 1) -> Streak { Streak { outcome: :caught(rule), times } }

pub fn missed(rule: Rule, times: Int = 1, at: Junction = :crossroads) -> Streak {
  Streak { outcome: :missed(rule), times, at }
}

pub fn record_of(history: [Streak]) -> Record {
  var kept = Record.new()
  for Streak { outcome, times, at } in history {
    for _ in 0..times { kept.add(outcome, at) }
  }

  kept
}
