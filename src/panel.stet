// The text beside the map: the rules while a scene runs, and the explanation after a call.
import extra/tui { Color, Run }
import ./explain
import ./junction { Junction }
import ./round { Outcome, Round, Verdict }
import ./sprites
import ./typeset { faint, plain, rule_text, strong, wrapped }

pub const columns = 29

pub fn rules_at(place: Junction) -> List<List<Run>> {
  var paragraphs: List<List<Run>> = [[strong("THE RULES HERE")]]
  for rule in place.rules() { paragraphs.append([rule_text(rule), []]) }

  nearness = if place is :roundabout {
    "a quarter turn away or less"
  } else {
    "on or after the dots"
  }

  paragraphs.push([
    plain("It's a violation if their "),
    strong("paths cross or join"),
    plain(" and the other is "),
    strong("close"),
    plain(": {nearness}, and not yet past."),
  ])
  if place.crossing_x() is not none {
    paragraphs.push([plain("Someone on foot is "), strong("past"), plain(" only at the far kerb.")])
  }

  paragraphs.push([])
  wrapped(paragraphs + sprites.legend(), columns)
}

pub fn verdict_on(current: Round, verdict: Verdict) -> List<List<Run>> {
  var paragraphs: List<List<Run>> = [
    [strong(explain.headline(verdict), outcome_color(verdict.outcome))],
  ]

  for line in explain.reason(current, verdict).lines() { paragraphs.append([[], [plain(line)]]) }
  if explain.rule_of(verdict) is some(rule) { paragraphs.append([[], rule_text(rule)]) }
  if verdict.outcome is :missed(_) {
    paragraphs.append([[], [faint("This kind will come back.")]])
  }

  wrapped(paragraphs, columns)
}

table outcome_color(outcome: Outcome) -> Color {
  :caught(_)                 => :green
  :missed(_)                 => :red
  :already_counted or :wrong => :yellow
}
