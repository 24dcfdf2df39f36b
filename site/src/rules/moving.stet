// The two ways to move a group: inheriting its new values, or carrying its old ones along.
//
// `tree` and `setting` are from before the move, and `new_tree` and `new_setting` are from after.
import ./org { Org }
import ./setting { Setting, Value, effective }
import ./tree { GroupId, Move, Tree, is_moved }

// The group takes whatever its new parent hands down, except where that would change a pinned
// value.
pub fn inheriting(org: Org, move: Move) -> Org {
  require org.tree.allows(move)
  claim is_moved(org.tree, result.tree, move) and keeps_all_pins(org, result)
  claim every at, setting in org.settings {
    only_writes_for_pins(org.tree, setting, result.tree, result.settings[at])
  }

  tree = org.tree.moved(move)
  Org(tree, org.settings.map(setting => with_pins_kept(setting, org.tree, tree)))
}

fn with_pins_kept(setting: Setting, tree: Tree, new_tree: Tree) -> Setting {
  claim keeps_pins(tree, setting, new_tree, result)
  claim only_writes_for_pins(tree, setting, new_tree, result)

  // It works downwards, since one override may keep the pinned values below it too.
  pins = setting.pins.keys().sorted_by(id => new_tree.depth(id))
  var new_setting = setting
  for at, id in pins {
    invariant every done in 0..at {
      is_written_if_needed(tree, setting, new_tree, new_setting, pins[done])
    }

    invariant every other: GroupId {
      pins[..at].has(other) or new_setting.overrides.get(other) == setting.overrides.get(other)
    }

    spec earlier = new_setting
    value = setting.value(tree, id)
    if new_setting.value(new_tree, id) != value { new_setting.overrides[id] = value }
    prove every other: GroupId {
      if new_tree.depth(other) < new_tree.depth(id) {
        effective(new_tree, new_setting, other) == effective(new_tree, earlier, other)
      }
    } by {
      reaches_only_downwards(earlier, new_setting, new_tree, id, other)
    }
  }

  new_setting
}

// The group gets an override for each value that it would otherwise lose.
pub fn carrying(org: Org, move: Move) -> Org {
  require org.tree.allows(move)
  claim is_moved(org.tree, result.tree, move)

  // No setting changes for any group, at any level, inside or outside the branch that moved.
  claim keeps_all_values(org, result) and keeps_all_pins(org, result)

  // Every override that was there stays, so an explicitly empty value never becomes inherited.
  claim every at, setting in org.settings { keeps_overrides(setting, result.settings[at]) }

  // No default changes, and no other group gets an override.
  claim every at, setting in org.settings {
    differs_only_at(setting, result.settings[at], move.group)
  }

  tree = org.tree.moved(move)
  settings = org.settings.map(setting => carried(setting, org.tree, tree, move))
  Org(tree, settings)
}

fn carried(setting: Setting, tree: Tree, new_tree: Tree, move: Move) -> Setting {
  proved require is_moved(tree, new_tree, move)
  claim keeps_values(tree, setting, new_tree, result) and keeps_overrides(setting, result)
  claim differs_only_at(setting, result, move.group) and identical(result.pins, setting.pins)

  var new_setting = setting
  value = setting.value(tree, move.group)
  if setting.value(new_tree, move.group) != value { new_setting.overrides[move.group] = value }
  prove every id: GroupId {
    effective(new_tree, new_setting, id) == effective(tree, setting, id)
  } by {
    one_override_is_enough(setting, new_setting, tree, new_tree, move, id)
  }

  new_setting
}

// The terms in which the claims are stated

pub spec fn keeps_all_values(org: Org, next: Org) -> Bool {
  next.settings.size == org.settings.size and every at, setting in org.settings {
    keeps_values(org.tree, setting, next.tree, next.settings[at])
  }
}

pub spec fn keeps_values(
  tree: Tree,
  setting: Setting,
  new_tree: Tree,
  new_setting: Setting,
) -> Bool {
  new_setting.name == setting.name and every id: GroupId {
    effective(new_tree, new_setting, id) == effective(tree, setting, id)
  }
}

pub spec fn keeps_overrides(setting: Setting, new_setting: Setting) -> Bool {
  every id, own in setting.overrides { new_setting.overrides.get(id) == own }
}

pub spec fn keeps_all_pins(org: Org, next: Org) -> Bool {
  next.settings.size == org.settings.size and every at, setting in org.settings {
    keeps_pins(org.tree, setting, next.tree, next.settings[at])
  }
}

// No pin is lost or gained, and no pinned value changes.
pub spec fn keeps_pins(tree: Tree, setting: Setting, new_tree: Tree, new_setting: Setting) -> Bool {
  identical(new_setting.pins, setting.pins) and every id in setting.pins {
    effective(new_tree, new_setting, id) == effective(tree, setting, id)
  }
}

pub spec fn only_writes_for_pins(
  tree: Tree,
  setting: Setting,
  new_tree: Tree,
  new_setting: Setting,
) -> Bool {
  new_setting.name == setting.name
    and new_setting.default == setting.default
    and every id: GroupId {
      is_written_if_needed(tree, setting, new_tree, new_setting, id)
    }
}

// A pinned group gets its old value just if it would inherit another. Any other is as it was.
pub spec fn is_written_if_needed(
  tree: Tree,
  setting: Setting,
  new_tree: Tree,
  new_setting: Setting,
  id: GroupId,
) -> Bool {
  was = effective(tree, setting, id)
  above: Value = if new_tree.parent(id) is some(parent) {
    effective(new_tree, new_setting, parent)
  } else {
    :text(new_setting.default)
  }

  is_needed = setting.pins.has(id) and not setting.overrides.has(id) and above != was
  new_setting.overrides.get(id) == if is_needed { some(was) } else { setting.overrides.get(id) }
}

pub spec fn differs_only_at(setting: Setting, new_setting: Setting, group: GroupId) -> Bool {
  new_setting.default == setting.default and every id: GroupId {
    id == group or new_setting.overrides.get(id) == setting.overrides.get(id)
  }
}

// Lemmas

proof fn reaches_only_downwards(
  setting: Setting,
  edited: Setting,
  tree: Tree,
  group: GroupId,
  id: GroupId,
) {
  require differs_only_at(setting, edited, group)
  decreases tree.depth(id)
  claim if tree.depth(id) < tree.depth(group) {
    effective(tree, edited, id) == effective(tree, setting, id)
  }

  if tree.parent(id) is some(parent) {
    reaches_only_downwards(setting, edited, tree, group, parent)
  }
}

// If the moved group keeps its value, and nothing else is edited, then every group keeps its value.
proof fn one_override_is_enough(
  setting: Setting,
  new_setting: Setting,
  tree: Tree,
  new_tree: Tree,
  move: Move,
  id: GroupId,
) {
  require is_moved(tree, new_tree, move) and differs_only_at(setting, new_setting, move.group)
  require effective(new_tree, new_setting, move.group) == effective(tree, setting, move.group)
  decreases tree.depth(id)
  claim effective(new_tree, new_setting, id) == effective(tree, setting, id)

  if tree.parent(id) is some(parent) {
    one_override_is_enough(setting, new_setting, tree, new_tree, move, parent)
  }
}
