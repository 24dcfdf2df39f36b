// A checklist knows a group only by its whole path. So a group is ambiguous if its path reads the
// same as another's, and a row is ambiguous if its group is.
import unicode
import ./checklist
import ./org { Org }
import ./tree { GroupId, Tree }

// This reads every group's whole path, which is slow in a large or deep outline.
pub fn ambiguous_groups(tree: Tree) -> Set<GroupId> {
  claim are_exactly_the_ambiguous_groups(result, tree)

  var first_with = Map<Text, GroupId>(), ambiguous = Set<GroupId>()
  for id, _ in tree.groups {
    invariant every path, first in first_with {
      tree.has(first) and not _rest.has(first) and path == as_read(tree.whole_path(first))
    }

    invariant every done, _ in tree.groups {
      _rest.has(done)
        or (first_with.get(as_read(tree.whole_path(done))) is some(first)
          and (first == done or (ambiguous.has(first) and ambiguous.has(done))))
    }

    invariant every found in ambiguous { tree.has(found) and is_ambiguous(tree, found) }

    first = first_with.get_or_insert(as_read(tree.whole_path(id)), id)
    if first != id {
      ambiguous.add(first)
      ambiguous.add(id)
    }
  }

  ambiguous
}

// The path in the checklist's first ambiguous row.
pub fn first_ambiguous_path(before: Org, after: Org, ambiguous: Set<GroupId>) -> Text? {
  require before.settings.size == after.settings.size
  proved require are_exactly_the_ambiguous_groups(ambiguous, before.tree)
  claim (result is none) == has_no_ambiguous_row(before, after)

  if ambiguous.is_empty() { return none }
  row = try checklist.rows(before, after).first_where(row => ambiguous.has(row.group))
  before.tree.whole_path(row.group)
}

// A reader can't see extra spaces, invisible characters, or whether é is one character or two.
fn as_read(path: Str) -> Text {
  visible = unicode.split_where(path, unicode.is_default_ignorable).join("")
  unicode.nfc(unicode.words(visible).join(" "))
}

spec fn is_ambiguous(tree: Tree, group: GroupId) -> Bool {
  any other, _ in tree.groups {
    other != group and as_read(tree.whole_path(other)) == as_read(tree.whole_path(group))
  }
}

pub spec fn are_exactly_the_ambiguous_groups(found: Set<GroupId>, tree: Tree) -> Bool {
  every id: GroupId { found.has(id) == (tree.has(id) and is_ambiguous(tree, id)) }
}

// No override changes at an ambiguous group.
pub spec fn has_no_ambiguous_row(before: Org, after: Org) -> Bool {
  before.settings.size == after.settings.size and every at, setting in before.settings {
    every id, _ in before.tree.groups {
      setting.overrides.get(id) == after.settings[at].overrides.get(id)
        or not is_ambiguous(before.tree, id)
    }
  }
}
