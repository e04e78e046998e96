// The pages before and after the lesson.
import unicode
import extra/tui { Run }
import ./lesson { Lesson }
import ./record { Record, Tally }
import ./round
import ./rules { Rule }
import ./signals
import ./typeset { faint, plain, strong }

// The file that the record is kept in, if there is one, and whether it's up to date.
pub data Keeping { file: Text? = none, is_saved: Bool = true }

// What's left of a row of the welcome page, after the words before a file's name.
const file_name_columns = 47

pub fn welcome(record: Record, keeping: Keeping) -> List<List<Run>> {
  owed = record.owed.map(each => each.rule.title).join(", ")
  [
    [strong("WHO SHOULD HAVE WAITED", :yellow)],
    [],
    [
      plain(
        "Traffic flows by itself, keeping left. Most road users behave, but now and then one goes out of turn."
      ),
    ],
    [],
    [
      strong("1. "),
      plain("Press "),
      strong("Space"),
      plain(
        " within {(signals.tick_length * round.time_to_call).seconds()} seconds of seeing it, to freeze the scene."
      ),
    ],
    [strong("2. "), plain("Type the letter of the one who should have waited.")],
    [strong("3. "), plain("Type the letter of the one they should have waited for.")],
    [],
    [plain("It's only a violation if all three of these are true:")],
    [
      strong("   Paths     ", :cyan),
      plain("They cross or join. Arrows show where each will leave."),
    ],
    [strong("   Priority  ", :cyan), plain("A rule beside the map gives it to the other one.")],
    [
      strong("   Close     ", :cyan),
      plain("The other has reached the dots ···· and isn't yet past,"),
    ],
    [plain("             whether they're moving or not.")],
    [],
    [
      plain(
        "A scene may have no mistakes, or several. Any kind that you miss will come back in a later scene."
      ),
    ],
    [],
    [
      plain(match keeping.file {
        some(name) => "Your record is kept in {unicode.truncate_start(name, file_name_columns)}"
        none => "Your record lasts for this run only. To keep one, use --record FILE."
      }),
    ],
    [if owed.is_empty() { plain("Nothing is owed.") } else { strong("Owed: {owed}.", :yellow) }],
  ]
}

pub fn report(done: Lesson) -> List<List<Run>> {
  var rows: List<List<Run>> = [[strong("HOW YOU DID", :yellow)], [], table_heading()]
  for rule in Rule.all {
    rows.push(table_row(rule, done.caught(rule), done.missed(rule)))
  }

  rows.append([[], [plain("Wrong calls: {done.wrong_calls()}")], []])
  weak = Rule.all.filter(rule => done.missed(rule) > 0)
  if weak.is_empty() { return rows + [[strong("You didn't miss a thing.", :green)]] }
  rows.push([strong("Worth another look")])
  rows + weak.map(rule => typeset.rule_text(rule))
}

// The report's table, with each rule's key on its left, and more about the rule on its right.
pub fn progress(record: Record) -> List<List<Run>> {
  heading =
    [faint(key_cell(""))] + table_heading() + [faint(recent_cell("Recent catches").trim_end())]
  top: List<List<Run>> = [[strong("YOUR PROGRESS", :yellow)], [], heading]
  top + Rule.all.map(rule => progress_row(record, rule))
}

fn progress_row(record: Record, rule: Rule) -> List<Run> {
  tally = record.tally(rule)
  [strong(key_cell("{digit(rule)}"))] + table_row(rule, tally.caught, tally.missed) + [
    plain(recent_cell(recent_catches(tally))),
    strong(if record.owes(rule) { "owed  " } else { "      " }, :red),
    strong(if rule == record.weakest() { "weakest" } else { "" }, :yellow),
  ]
}

fn table_heading() -> List<Run> {
  [faint(rule_cell("Rule") + count_cell("Caught") + count_cell("Missed"))]
}

fn table_row(rule: Rule, caught: Int, missed: Int) -> List<Run> {
  [strong(rule_cell(rule.title), :cyan), plain(count_cell("{caught}") + count_cell("{missed}"))]
}

// A column's heading and its rows go through the same one of these, so they line up.
fn key_cell(text: Str) -> Text { text.pad_end(3) }
fn rule_cell(text: Str) -> Text { text.pad_end(14) }
fn count_cell(text: Str) -> Text { text.pad_start(8) }
fn recent_cell(text: Str) -> Text { "   " + text.pad_end(20) }

// The rule's number on the progress page, and the key that practises it.
pub fn digit(rule: Rule) -> Char { Char("123456"[Int(rule)]) }

fn recent_catches(tally: Tally) -> Text {
  if tally.recent.is_empty() { return "not met yet" }
  "{tally.lately(:caught)} of the last {tally.recent.size}"
}
