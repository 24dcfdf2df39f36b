// Writes a tidy's checklist as CSV, for a spreadsheet.
import csv
import unicode
import ./checklist
import ./org { Org }
import ./setting { Value }
import ./tree { GroupId, Tree }
import ./wording

const byte_order_mark = "\u{feff}"
const text_columns: List<Text> = ["Setting", "Group", "Before", "After"]
const formula_signs = ascii_set("=+-@\t\r\n")

pub fn encode(before: Org, after: Org) -> Text {
  // A row that's followed at the wrong group can change that group's value.
  proved require is_clear(before, after)

  // The writer for people would put marks of its own in the middle of a text.
  var sheet = csv.Writer.for_programs(',')
  sheet.write_row(text_columns + ["Action"])
  for row in checklist.rows(before, after) {
    texts: List<Text> = [
      row.setting,
      whole_path(before.tree, row.group),
      own_text(row.before),
      own_text(row.after),
    ]
    sheet.write_row(cells_for(texts, action_for(row.before, row.after)))
  }

  "{byte_order_mark}{sheet.take_text()}"
}

// No group whose override changes has a path that reads the same as another group's.
pub spec fn is_clear(before: Org, after: Org) -> Bool {
  before.settings.size == after.settings.size and every at, setting in before.settings {
    every id, _ in before.tree.groups {
      setting.overrides.get(id) == after.settings[at].overrides.get(id)
        or means_one_group(before.tree, id)
    }
  }
}

spec fn means_one_group(tree: Tree, group: GroupId) -> Bool {
  every other, _ in tree.groups {
    other == group or as_read(whole_path(tree, other)) != as_read(whole_path(tree, group))
  }
}

// The Group of the first row that could mean more than one.
pub fn unclear_path(before: Org, after: Org, unclear: Set<GroupId>) -> Text? {
  require before.settings.size == after.settings.size
  proved require has_unclear_groups(unclear, before.tree)
  claim (result is none) == is_clear(before, after)

  if unclear.is_empty() { return none }
  row = try checklist.rows(before, after).first_where(row => unclear.has(row.group))
  whole_path(before.tree, row.group)
}

pub spec fn has_unclear_groups(found: Set<GroupId>, tree: Tree) -> Bool {
  every id, _ in tree.groups { found.has(id) != means_one_group(tree, id) }
}

pub fn unclear_groups(tree: Tree) -> Set<GroupId> {
  claim has_unclear_groups(result, tree)

  var first_with = Map<Text, GroupId>(), unclear = Set<GroupId>()
  for id, _ in tree.groups {
    invariant every path, first in first_with {
      tree.has(first) and not _rest.has(first) and path == as_read(whole_path(tree, first))
    }

    invariant every done, _ in tree.groups {
      _rest.has(done)
        or (first_with.get(as_read(whole_path(tree, done))) is some(first)
          and (first == done or (unclear.has(first) and unclear.has(done))))
    }

    invariant every found in unclear { not means_one_group(tree, found) }

    first = first_with.get_or_insert(as_read(whole_path(tree, id)), id)
    if first != id {
      unclear.add(first)
      unclear.add(id)
    }
  }

  unclear
}

fn whole_path(tree: Tree, group: GroupId) -> Text {
  tree.path(group).map(id => tree.name(id)).join(" › ")
}

// A reader can't see extra spaces, invisible characters, or whether é is one character or two.
fn as_read(path: Str) -> Text {
  visible = unicode.split_where(path, unicode.is_default_ignorable).join("")
  unicode.nfc(unicode.words(visible).join(" "))
}

// Texts can come from an imported file, so a ' keeps each from running as a formula. A text may
// start with a ' of its own, so the Action says which were added.
fn cells_for(take texts: List<Text>, action: Str) -> List<Text> {
  var marked = List<Text>()
  for at, column in text_columns {
    if starts_formula(texts[at]) {
      texts[at] = "'{texts[at]}"
      marked.push(column)
    }
  }

  texts.push(
    if marked.is_empty() {
      action
    } else {
      "{action} (drop the first ' from {wording.listed(marked)})"
    }
  )
  texts
}

fn starts_formula(text: Str) -> Bool {
  not text.is_empty() and formula_signs.has(text[0]) and not is_negative_number(text)
}

fn is_negative_number(text: Str) -> Bool {
  (whole, fraction) = (text.strip_prefix("-") else return false).cut('.')
  is_digits(whole) and (fraction is not some(digits) or is_digits(digits))
}

fn is_digits(text: Str) -> Bool {
  not text.is_empty() and text.bytes.all(byte => byte.is_digit())
}

fn own_text(own: Value?) -> Text {
  if own is some(:text(text)) { text } else { "" }
}

// An empty override and an inherited value both leave a blank, so this has to tell them apart.
table action_for(before: Value?, after: Value?) -> Str {
  none         | some(:empty) => "Write an empty override"
  none         | _            => "Write an override"
  some(:empty) | none         => "Remove the empty override"
  _            | none         => "Remove the override"
  _            | some(:empty) => "Alter the override to be empty"
  some(:empty) | _            => "Alter the empty override"
  _            | _            => "Alter the override"
}

// No two changes get the same cells, so an empty override never reads as an inherited value.
pub proof fn tells_changes_apart(
  before: Value?,
  after: Value?,
  other_before: Value?,
  other_after: Value?,
) {
  require before != after and other_before != other_after
  claim (before == other_before and after == other_after)
    or own_text(before) != own_text(other_before)
    or own_text(after) != own_text(other_after)
    or action_for(before, after) != action_for(other_before, other_after)
}
