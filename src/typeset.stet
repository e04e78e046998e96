// Styles text and sets it in rows, for every page and for the panel.
import extra/tui { Color, Frame, Run, Style }
import ./rules { Rule }

pub fn plain(text: Str) -> Run { Run { text } }

pub fn strong(text: Str, color: Color = :usual) -> Run {
  Run { text, style: Style { color, bold: true } }
}

pub fn faint(text: Str) -> Run { Run { text, style: Style { dim: true } } }

pub fn rule_text(rule: Rule) -> List<Run> { [strong("{rule.title}. ", :cyan), plain(rule.wording)] }

// Wraps paragraphs into rows. An empty paragraph is an empty row.
pub fn wrapped(paragraphs: [List<Run>], width: Size) -> List<List<Run>> {
  paragraphs.flat_map(runs => if runs.is_empty() { [List<Run>()] } else { tui.wrap(runs, width) })
}

pub fn put_rows(edit frame: Frame, left: Int, top: Int, rows: [List<Run>]) {
  for index, runs in rows { frame.put_row(left, top + index, runs) }
}
