// Writes a tidy's checklist as CSV, for a spreadsheet.
import csv
import ./ambiguity
import ./checklist
import ./formulas
import ./org { Org }
import ./setting { Value }
import ./wording

const byte_order_mark = "\u{feff}"
const text_columns: List<Text> = ["Setting", "Group", "Before", "After"]

pub fn encode(before: Org, after: Org) -> Text {
  // A row that's followed at the wrong group can change that group's value.
  proved require ambiguity.has_no_ambiguous_row(before, after)

  // The writer for people would put marks of its own in the middle of a text.
  var sheet = csv.Writer.for_programs(',')
  sheet.write_row(text_columns + ["Action"])
  for row in checklist.rows(before, after) {
    texts: List<Text> = [
      row.setting,
      before.tree.whole_path(row.group),
      own_text(row.before),
      own_text(row.after),
    ]
    sheet.write_row(cells_for(texts, action_for(row.before, row.after)))
  }

  "{byte_order_mark}{sheet.take_text()}"
}

// Texts can come from an imported file, so a ' keeps each from running as a formula. A text may
// start with a ' of its own, so the Action says which were added.
fn cells_for(take texts: List<Text>, action: Str) -> List<Text> {
  var marked = List<Text>()
  for at, column in text_columns {
    if formulas.starts_formula(texts[at]) {
      texts[at] = "'{texts[at]}"
      marked.push(column)
    }
  }

  texts.push(
    if marked.is_empty() {
      action
    } else {
      "{action} (drop the first ' from {wording.listed(marked)})"
    }
  )
  texts
}

fn own_text(own: Value?) -> Text {
  if own is some(:text(text)) { text } else { "" }
}

// An empty override and an inherited value both leave a blank, so this has to tell them apart.
table action_for(before: Value?, after: Value?) -> Str {
  none         | some(:empty) => "Write an empty override"
  none         | _            => "Write an override"
  some(:empty) | none         => "Remove the empty override"
  _            | none         => "Remove the override"
  _            | some(:empty) => "Alter the override to be empty"
  some(:empty) | _            => "Alter the empty override"
  _            | _            => "Alter the override"
}

// No two changes get the same cells, so an empty override never reads as an inherited value.
pub proof fn tells_changes_apart(
  before: Value?,
  after: Value?,
  other_before: Value?,
  other_after: Value?,
) {
  require before != after and other_before != other_after
  claim (before == other_before and after == other_after)
    or own_text(before) != own_text(other_before)
    or own_text(after) != own_text(other_after)
    or action_for(before, after) != action_for(other_before, other_after)
}
