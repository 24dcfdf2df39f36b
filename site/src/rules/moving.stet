// What moving a group does to its settings, and how it carries its old values along.
import ./org { Org }
import ./setting { Setting, Value, effective }
import ./tree { GroupId, Move, Name, Tree, is_moved }

// A move that doesn't carry its values changes this setting for these groups.
pub data Effect { key setting: Name, before: Value, after: Value, groups: List<GroupId> }

pub fn effects(org: Org, move: Move) -> List<Effect> {
  require org.tree.allows(move)
  spec moved = org.tree.moved(move)

  // Every value that would change is listed.
  claim every setting in org.settings {
    every id, _ in org.tree.groups {
      effective(moved, setting, id) == effective(org.tree, setting, id)
        or any effect in result { effect.setting == setting.name and effect.groups.has(id) }
    }
  }

  // All that's listed is true, and no setting is listed twice.
  claim every effect in result {
    any setting in org.settings { describes(effect, setting, org.tree, moved) }
  }

  claim result.all_distinct(effect => effect.setting)

  new_tree = org.tree.moved(move)
  var found = List<Effect>()
  for at, setting in org.settings {
    invariant every effect in found {
      any done in 0..at { describes(effect, org.settings[done], org.tree, new_tree) }
    }

    if effect_on(setting, org.tree, new_tree, move) is some(effect) { found.push(effect) }
  }

  found
}

pub spec fn describes(effect: Effect, setting: Setting, tree: Tree, new_tree: Tree) -> Bool {
  effect.setting == setting.name
    and effect.before != effect.after
    and not effect.groups.is_empty()
    and effect.groups.all_distinct(id => id)
    and every id in effect.groups {
      tree.has(id)
        and effective(tree, setting, id) == effect.before
        and effective(new_tree, setting, id) == effect.after
    }
}

fn effect_on(setting: Setting, tree: Tree, new_tree: Tree, move: Move) -> Effect? {
  proved require is_moved(tree, new_tree, move)

  // The preview leaves out no change, and shows none that won't happen.
  claim every id, _ in tree.groups {
    if result is some(effect) and effect.groups.has(id) {
      effective(tree, setting, id) == effect.before
        and effective(new_tree, setting, id) == effect.after
    } else {
      effective(new_tree, setting, id) == effective(tree, setting, id)
    }
  } by {
    changes_with_the_moved_group(setting, tree, new_tree, move, id)
  }

  claim if result is some(effect) { describes(effect, setting, tree, new_tree) }

  before = setting.value(tree, move.group)
  after = setting.value(new_tree, move.group)
  if before == after { return none }
  groups = tree.groups.keys().filter(id => setting.value(tree, id) != setting.value(new_tree, id))
  Effect { setting: setting.name, before, after, groups }
}

// The group takes whatever its new parent hands down.
pub fn inheriting(org: Org, move: Move) -> Org {
  require org.tree.allows(move)
  claim identical(result.settings, org.settings) and is_moved(org.tree, result.tree, move)

  // The page makes a drop without asking if its preview lists no group.
  claim if effects(org, move) returns listed and listed.sum(effect => effect.groups.size) == 0 {
    keeps_all_values(org, result)
  }

  Org(org.tree.moved(move), org.settings)
}

// The group gets an override for each value that it would otherwise lose.
pub fn carrying(org: Org, move: Move) -> Org {
  require org.tree.allows(move)
  claim is_moved(org.tree, result.tree, move)

  // No setting changes for any group, at any level, inside or outside the branch that moved.
  claim keeps_all_values(org, result)

  // Every override that was there stays, so an explicitly empty value never becomes inherited.
  claim every at, setting in org.settings { keeps_overrides(setting, result.settings[at]) }

  // No default changes, and no other group gets an override.
  claim every at, setting in org.settings {
    differs_only_at(setting, result.settings[at], move.group)
  }

  tree = org.tree.moved(move)
  settings = org.settings.map(setting => carried(setting, org.tree, tree, move))
  Org(tree, settings)
}

fn carried(setting: Setting, tree: Tree, new_tree: Tree, move: Move) -> Setting {
  proved require is_moved(tree, new_tree, move)
  claim keeps_values(tree, setting, new_tree, result) and keeps_overrides(setting, result)
  claim differs_only_at(setting, result, move.group)

  var kept = setting
  value = setting.value(tree, move.group)
  if setting.value(new_tree, move.group) != value { kept.overrides[move.group] = value }
  prove every id: GroupId {
    effective(new_tree, kept, id) == effective(tree, setting, id)
  } by {
    one_override_is_enough(setting, kept, tree, new_tree, move, id)
  }

  kept
}

pub spec fn keeps_all_values(org: Org, next: Org) -> Bool {
  next.settings.size == org.settings.size and every at, setting in org.settings {
    keeps_values(org.tree, setting, next.tree, next.settings[at])
  }
}

pub spec fn keeps_values(tree: Tree, setting: Setting, new_tree: Tree, kept: Setting) -> Bool {
  kept.name == setting.name and every id: GroupId {
    effective(new_tree, kept, id) == effective(tree, setting, id)
  }
}

pub spec fn keeps_overrides(setting: Setting, kept: Setting) -> Bool {
  every id, own in setting.overrides { kept.overrides.get(id) == own }
}

proof fn changes_with_the_moved_group(
  setting: Setting,
  tree: Tree,
  new_tree: Tree,
  move: Move,
  id: GroupId,
) {
  require is_moved(tree, new_tree, move)
  decreases tree.depth(id)
  claim if effective(new_tree, setting, id) != effective(tree, setting, id) {
    effective(tree, setting, id) == effective(tree, setting, move.group)
      and effective(new_tree, setting, id) == effective(new_tree, setting, move.group)
  }

  if tree.parent(id) is some(parent) {
    changes_with_the_moved_group(setting, tree, new_tree, move, parent)
  }
}

// If the moved group keeps its value, and nothing else is edited, then every group keeps its value.
proof fn one_override_is_enough(
  setting: Setting,
  kept: Setting,
  tree: Tree,
  new_tree: Tree,
  move: Move,
  id: GroupId,
) {
  require is_moved(tree, new_tree, move) and differs_only_at(setting, kept, move.group)
  require effective(new_tree, kept, move.group) == effective(tree, setting, move.group)
  decreases tree.depth(id)
  claim effective(new_tree, kept, id) == effective(tree, setting, id)

  if tree.parent(id) is some(parent) {
    one_override_is_enough(setting, kept, tree, new_tree, move, parent)
  }
}

pub spec fn differs_only_at(setting: Setting, kept: Setting, group: GroupId) -> Bool {
  kept.default == setting.default and every id: GroupId {
    id == group or kept.overrides.get(id) == setting.overrides.get(id)
  }
}
