// Writes a tidy's checklist as CSV, for a spreadsheet.
import csv
import ./checklist
import ./org { Org }
import ./setting { Value }

const byte_order_mark = "\u{feff}"

pub fn encode(before: Org, after: Org) -> Text {
  // Texts can come from an imported file, so this writer keeps them from running as formulas.
  var sheet = csv.Writer.for_people(',')
  sheet.write_row(["Setting", "Group", "Before", "After", "Action"])
  for row in checklist.rows(before, after) {
    sheet.write_row([
      row.setting,
      before.tree.path(row.group).map(id => before.tree.name(id)).join(" › "),
      own_text(row.before),
      own_text(row.after),
      action_for(row.before, row.after),
    ])
  }

  "{byte_order_mark}{sheet.take_text()}"
}

fn own_text(own: Value?) -> Text {
  if own is some(:text(text)) { text } else { "" }
}

// An empty override and an inherited value both leave a blank, so this has to tell them apart.
table action_for(before: Value?, after: Value?) -> Str {
  none         | some(:empty) => "Write an empty override"
  none         | _            => "Write an override"
  some(:empty) | none         => "Remove the empty override"
  _            | none         => "Remove the override"
  _            | some(:empty) => "Alter the override to be empty"
  some(:empty) | _            => "Alter the empty override"
  _            | _            => "Alter the override"
}

// No two changes get the same cells, so an empty override never reads as an inherited value.
pub proof fn tells_changes_apart(
  before: Value?,
  after: Value?,
  other_before: Value?,
  other_after: Value?,
) {
  require before != after and other_before != other_after
  claim (before == other_before and after == other_after)
    or own_text(before) != own_text(other_before)
    or own_text(after) != own_text(other_after)
    or action_for(before, after) != action_for(other_before, other_after)
}
