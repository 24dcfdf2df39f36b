// Lists the overrides that a tidy changes, in an order in which it's safe to repeat them by hand.
import ./org { Org }
import ./setting { Setting, Value, effective }
import ./tidy { tidied }
import ./tree { GroupId, Name, Tree, at_bottom }

// `before` and `after` are the group's own override, and are none where it inherits.
pub data Row { setting: Name, group: GroupId, before: Value?, after: Value? }

pub fn rows(before: Org, after: Org) -> List<Row> {
  require before.settings.size == after.settings.size
  claim lists_changes(result, before, after) and is_in_order(result, before.tree)

  positions = before.tree.positions()
  var found = List<Row>()
  for at, setting in before.settings {
    found.append(rows_between(before.tree, setting, after.settings[at], positions))
  }

  found
}

// Each override that changes has one row, which is true, and there are no other rows.
pub spec fn lists_changes(listed: [Row], before: Org, after: Org) -> Bool {
  is_complete = every at, setting in before.settings {
    every id, _ in before.tree.groups {
      setting.overrides.get(id) == after.settings[at].overrides.get(id)
        or any row in listed { row.setting == setting.name and row.group == id }
    }
  }

  is_true = every row in listed {
    any at, setting in before.settings { describes(row, setting, after.settings[at]) }
  }

  is_complete and is_true and listed.all_distinct(row => (row.setting, row.group))
}

pub spec fn describes(row: Row, before: Setting, after: Setting) -> Bool {
  row.setting == before.name
    and row.before == before.overrides.get(row.group)
    and row.after == after.overrides.get(row.group)
    and row.before != row.after
}

// Within a setting, writes come first, deepest first. Removals follow, highest first.
pub spec fn is_in_order(listed: [Row], tree: Tree) -> Bool {
  every at, row in listed {
    every later_at, later in listed {
      if at < later_at and row.setting == later.setting {
        if row.after is none {
          later.after is none and tree.depth(row.group) <= tree.depth(later.group)
        } else {
          later.after is none or tree.depth(row.group) >= tree.depth(later.group)
        }
      }
    }
  }
}

// Writes go upwards, so that a group has the override that it needs before the value above it
// changes. Removals go downwards, so that none uncovers a value that's about to go.
fn rows_between(
  tree: Tree,
  before: Setting,
  after: Setting,
  positions: Map<GroupId, Int>,
) -> List<Row> {
  claim every row in result { describes(row, before, after) }
  claim every id, _ in tree.groups {
    before.overrides.get(id) == after.overrides.get(id) or any row in result { row.group == id }
  }

  claim result.all_distinct(row => row.group) and is_in_order(result, tree)

  var changed = tree.groups.keys().filter(id => before.overrides.get(id) != after.overrides.get(id))
  changed.sort_by(id => {
    is_removal = not after.overrides.has(id)
    (is_removal, if is_removal { tree.depth(id) } else { -tree.depth(id) }, positions[id])
  })

  changed.map(group => Row {
    setting: before.name,
    group,
    before: before.overrides.get(group),
    after: after.overrides.get(group),
  })
}

// `now` is what a setting has become, once these rows have been carried out.
pub spec fn has_followed(done: [Row], before: Setting, now: Setting) -> Bool {
  now.default == before.default
    and (every row in done {
      if row.setting == before.name { now.overrides.get(row.group) == row.after }
    })
    and every id: GroupId {
      now.overrides.get(id) == before.overrides.get(id)
        or any row in done { row.setting == before.name and row.group == id }
    }
}

// However many of a tidy's rows have been followed, no bottom-level or pinned value has changed.
pub proof fn is_safe_to_stop_anywhere(
  org: Org,
  branch: GroupId,
  skipped: [Text],
  count: Size,
  at: Size,
  now: Setting,
  id: GroupId,
) {
  require at < org.settings.size and org.tree.has(id)
  require at_bottom(org.tree, id) or org.settings[at].pins.has(id)
  claim if tidied(org, branch, skipped) returns tidy and rows(org, tidy) returns listed {
    if count <= listed.size and has_followed(listed[..count], org.settings[at], now) {
      effective(org.tree, now, id) == effective(org.tree, org.settings[at], id)
    }
  }

  if tidied(org, branch, skipped) returns tidy and rows(org, tidy) returns listed {
    if count <= listed.size and has_followed(listed[..count], org.settings[at], now) {
      stops_part_way(org, tidy, listed, count, at, now)
      has_old_or_new_value(org.tree, org.settings[at], tidy.settings[at], now, id)
    }
  }
}

// Each override is the old one or the new one, and none has changed out of its turn.
spec fn is_part_way(tree: Tree, before: Setting, after: Setting, now: Setting) -> Bool {
  every done, _ in tree.groups {
    if now.overrides.get(done) != before.overrides.get(done) {
      now.overrides.get(done) == after.overrides.get(done) and every waiting, _ in tree.groups {
        if now.overrides.get(waiting) != after.overrides.get(waiting) {
          if after.overrides.has(done) {
            not after.overrides.has(waiting) or tree.depth(done) >= tree.depth(waiting)
          } else {
            not after.overrides.has(waiting) and tree.depth(done) <= tree.depth(waiting)
          }
        }
      }
    }
  }
}

proof fn stops_part_way(
  before: Org,
  after: Org,
  listed: [Row],
  count: Size,
  at: Size,
  now: Setting,
) {
  require at < before.settings.size and before.settings.size == after.settings.size
  require lists_changes(listed, before, after) and is_in_order(listed, before.tree)
  require count <= listed.size and has_followed(listed[..count], before.settings[at], now)
  claim is_part_way(before.tree, before.settings[at], after.settings[at], now)
}

proof fn has_old_or_new_value(
  tree: Tree,
  before: Setting,
  after: Setting,
  now: Setting,
  id: GroupId,
) {
  require tree.has(id) and is_part_way(tree, before, after, now)
  require now.default == before.default and now.default == after.default
  decreases tree.depth(id)
  claim effective(tree, now, id) == effective(tree, before, id)
    or effective(tree, now, id) == effective(tree, after, id)

  if tree.parent(id) is some(parent) {
    has_old_or_new_value(tree, before, after, now, parent)

    // If this group's override is still to be written, nothing above it has changed yet.
    only_higher_overrides_matter(tree, now, before, parent)

    // If it has been removed, all that's above it is finished.
    only_higher_overrides_matter(tree, now, after, parent)
  }
}

proof fn only_higher_overrides_matter(tree: Tree, one: Setting, other: Setting, id: GroupId) {
  require tree.has(id) and one.default == other.default
  decreases tree.depth(id)
  claim effective(tree, one, id) == effective(tree, other, id) or any higher, _ in tree.groups {
    tree.depth(higher) <= tree.depth(id)
      and one.overrides.get(higher) != other.overrides.get(higher)
  }

  if tree.parent(id) is some(parent) { only_higher_overrides_matter(tree, one, other, parent) }
}
