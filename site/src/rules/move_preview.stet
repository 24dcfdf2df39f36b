// What a move's preview lists: the values that would change, and the overrides that pins need.
//
// `tree` and `setting` are from before the move, and `new_tree` and `new_setting` are from after.
import ./moving { inheriting, keeps_all_values, only_writes_for_pins }
import ./org { Org }
import ./setting { Setting, Value, effective }
import ./tree { GroupId, Move, Name, Tree, is_moved }

// A move that doesn't carry its values changes this setting for these groups.
pub data Effect { key setting: Name, before: Value, after: Value, groups: List<GroupId> }

// Such a move writes this override at these groups, to keep their pinned values.
pub data PinOverride { key setting: Name, value: Value, groups: List<GroupId> }

// What a move that doesn't carry its values would change.
pub fn effects(org: Org, move: Move) -> List<Effect> {
  require org.tree.allows(move)
  claim if inheriting(org, move) returns next { lists_effects(result, org, next) }

  // The page says that no value changes if its preview lists no group.
  claim if inheriting(org, move) returns next and result.sum(effect => effect.groups.size) == 0 {
    keeps_all_values(org, next)
  }

  effects_between(org, inheriting(org, move), move)
}

// What a move that carries its values keeps from changing, whether or not it's pinned.
pub fn averted_effects(org: Org, move: Move) -> List<Effect> {
  require org.tree.allows(move)
  claim if org.tree.moved(move) returns moved and Org(moved, org.settings) returns bare {
    lists_effects(result, org, bare)
  }

  effects_between(org, Org(org.tree.moved(move), org.settings), move)
}

fn effects_between(org: Org, next: Org, move: Move) -> List<Effect> {
  proved require is_moved(org.tree, next.tree, move) and next.settings.size == org.settings.size
  proved require every at, setting in org.settings {
    only_adds_old_values(org.tree, setting, next.settings[at])
  }

  claim lists_effects(result, org, next)

  var found = List<Effect>()
  for at, setting in org.settings {
    if effect_on(org.tree, setting, next.tree, next.settings[at], move) is some(effect) {
      found.push(effect)
    }
  }

  found
}

fn effect_on(
  tree: Tree,
  setting: Setting,
  new_tree: Tree,
  new_setting: Setting,
  move: Move,
) -> Effect? {
  proved require is_moved(tree, new_tree, move) and only_adds_old_values(tree, setting, new_setting)

  // The preview leaves out no change, and shows none that won't happen.
  claim every id, _ in tree.groups {
    if result is some(effect) and effect.groups.has(id) {
      effective(tree, setting, id) == effect.before
        and effective(new_tree, new_setting, id) == effect.after
    } else {
      effective(new_tree, new_setting, id) == effective(tree, setting, id)
    }
  } by {
    changes_with_the_moved_group(setting, new_setting, tree, new_tree, move, id)
  }

  claim if result is some(effect) { is_true_effect(effect, tree, setting, new_tree, new_setting) }

  before = setting.value(tree, move.group)
  after = new_setting.value(new_tree, move.group)
  if before == after { return none }
  groups =
    tree.groups.keys().filter(id => setting.value(tree, id) != new_setting.value(new_tree, id))
  Effect { setting: setting.name, before, after, groups }
}

// What a move that doesn't carry its values would write.
pub fn pin_overrides(org: Org, move: Move) -> List<PinOverride> {
  require org.tree.allows(move)
  claim if inheriting(org, move) returns next { lists_pin_overrides(result, org, next) }

  moved = inheriting(org, move)
  var found = List<PinOverride>()
  for at, setting in org.settings {
    if written_for_pins(org.tree, setting, moved.tree, moved.settings[at], move) is some(written) {
      found.push(written)
    }
  }

  found
}

fn written_for_pins(
  tree: Tree,
  setting: Setting,
  new_tree: Tree,
  new_setting: Setting,
  move: Move,
) -> PinOverride? {
  proved require is_moved(tree, new_tree, move)
    and only_writes_for_pins(tree, setting, new_tree, new_setting)
  claim if result is some(written) { is_written(written, setting, new_setting) }
  claim every id: GroupId {
    new_setting.overrides.get(id) == setting.overrides.get(id)
      or (result is some(written) and written.groups.has(id))
  }

  groups =
    setting.pins.keys().filter(id => new_setting.overrides.get(id) != setting.overrides.get(id))
  if groups.is_empty() { return none }

  // They all used to inherit through the moved group, so they all get its old value.
  value = setting.value(tree, move.group)
  prove every id in groups { new_setting.overrides.get(id) == value } by {
    changes_with_the_moved_group(
      setting,
      new_setting,
      tree,
      new_tree,
      move,
      tree.parent(id) else id,
    )
  }

  PinOverride { setting: setting.name, value, groups }
}

// The terms in which the claims are stated

// Every value that changes is listed, all that's listed is true, and no setting is listed twice.
pub spec fn lists_effects(listed: [Effect], org: Org, next: Org) -> Bool {
  is_complete = every at, setting in org.settings {
    every id, _ in org.tree.groups {
      effective(next.tree, next.settings[at], id) == effective(org.tree, setting, id)
        or any effect in listed { effect.setting == setting.name and effect.groups.has(id) }
    }
  }

  is_true = every effect in listed {
    any at, setting in org.settings {
      is_true_effect(effect, org.tree, setting, next.tree, next.settings[at])
    }
  }

  is_complete and is_true and listed.all_distinct(effect => effect.setting)
}

pub spec fn is_true_effect(
  effect: Effect,
  tree: Tree,
  setting: Setting,
  new_tree: Tree,
  new_setting: Setting,
) -> Bool {
  effect.setting == setting.name
    and effect.before != effect.after
    and not effect.groups.is_empty()
    and effect.groups.all_distinct(id => id)
    and every id in effect.groups {
      tree.has(id)
        and effective(tree, setting, id) == effect.before
        and effective(new_tree, new_setting, id) == effect.after
    }
}

// Every override that's written is listed, and all that's listed is written.
pub spec fn lists_pin_overrides(listed: [PinOverride], org: Org, next: Org) -> Bool {
  (every at, setting in org.settings { has_all_written(listed, setting, next.settings[at]) })
    and every written in listed {
      any at, setting in org.settings { is_written(written, setting, next.settings[at]) }
    }
}

pub spec fn has_all_written(listed: [PinOverride], setting: Setting, new_setting: Setting) -> Bool {
  every id: GroupId {
    new_setting.overrides.get(id) == setting.overrides.get(id)
      or any written in listed { written.setting == setting.name and written.groups.has(id) }
  }
}

pub spec fn is_written(written: PinOverride, setting: Setting, new_setting: Setting) -> Bool {
  written.setting == setting.name and not written.groups.is_empty() and every id in written.groups {
    not setting.overrides.has(id) and new_setting.overrides.get(id) == written.value
  }
}

// No override is removed, and any that's written has the value that its group had before the move.
// That holds whether a move writes for its pins or writes nothing, so one preview serves for both.
spec fn only_adds_old_values(tree: Tree, setting: Setting, new_setting: Setting) -> Bool {
  new_setting.default == setting.default and every id: GroupId {
    new_setting.overrides.get(id) == setting.overrides.get(id)
      or new_setting.overrides.get(id) == effective(tree, setting, id)
  }
}

// Lemmas

// Each value that changes does so just as the moved group's does, so one Effect covers a setting.
proof fn changes_with_the_moved_group(
  setting: Setting,
  new_setting: Setting,
  tree: Tree,
  new_tree: Tree,
  move: Move,
  id: GroupId,
) {
  require is_moved(tree, new_tree, move) and only_adds_old_values(tree, setting, new_setting)
  decreases tree.depth(id)
  claim if effective(new_tree, new_setting, id) != effective(tree, setting, id) {
    effective(tree, setting, id) == effective(tree, setting, move.group)
      and effective(new_tree, new_setting, id) == effective(new_tree, new_setting, move.group)
  }

  if tree.parent(id) is some(parent) {
    changes_with_the_moved_group(setting, new_setting, tree, new_tree, move, parent)
  }
}
