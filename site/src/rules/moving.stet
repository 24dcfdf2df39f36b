// What moving a group does to its settings, and how it carries its old values along.
import ./org { Org }
import ./setting { Setting, Value, effective }
import ./tree { GroupId, Move, Name, Tree, is_moved }

// A move that doesn't carry its values changes this setting for these groups.
pub data Effect { key setting: Name, before: Value, after: Value, groups: List<GroupId> }

// Such a move writes this override at these groups, to keep their pinned values.
pub data PinOverride { key setting: Name, value: Value, groups: List<GroupId> }

pub fn effects(org: Org, move: Move) -> List<Effect> {
  require org.tree.allows(move)
  claim if inheriting(org, move) returns next { lists_changes(result, org, next) }

  // The page says that no value changes if its preview lists no group.
  claim if inheriting(org, move) returns next and result.sum(effect => effect.groups.size) == 0 {
    keeps_all_values(org, next)
  }

  effects_between(org, inheriting(org, move), move)
}

// What a move that carries its values keeps from changing, whether or not it's pinned.
pub fn averted_effects(org: Org, move: Move) -> List<Effect> {
  require org.tree.allows(move)
  claim if org.tree.moved(move) returns moved and Org(moved, org.settings) returns bare {
    lists_changes(result, org, bare)
  }

  effects_between(org, Org(org.tree.moved(move), org.settings), move)
}

// Every value that changes is listed, all that's listed is true, and no setting is listed twice.
pub spec fn lists_changes(listed: [Effect], org: Org, next: Org) -> Bool {
  is_complete = every at, setting in org.settings {
    every id, _ in org.tree.groups {
      effective(next.tree, next.settings[at], id) == effective(org.tree, setting, id)
        or any effect in listed { effect.setting == setting.name and effect.groups.has(id) }
    }
  }

  is_true = every effect in listed {
    any at, setting in org.settings {
      describes(effect, org.tree, setting, next.tree, next.settings[at])
    }
  }

  is_complete and is_true and listed.all_distinct(effect => effect.setting)
}

fn effects_between(org: Org, next: Org, move: Move) -> List<Effect> {
  proved require is_moved(org.tree, next.tree, move) and next.settings.size == org.settings.size
  proved require every at, setting in org.settings {
    only_adds_old_values(org.tree, setting, next.settings[at])
  }

  claim lists_changes(result, org, next)

  var found = List<Effect>()
  for at, setting in org.settings {
    if effect_on(org.tree, setting, next.tree, next.settings[at], move) is some(effect) {
      found.push(effect)
    }
  }

  found
}

pub spec fn describes(
  effect: Effect,
  tree: Tree,
  setting: Setting,
  new_tree: Tree,
  kept: Setting,
) -> Bool {
  effect.setting == setting.name
    and effect.before != effect.after
    and not effect.groups.is_empty()
    and effect.groups.all_distinct(id => id)
    and every id in effect.groups {
      tree.has(id)
        and effective(tree, setting, id) == effect.before
        and effective(new_tree, kept, id) == effect.after
    }
}

fn effect_on(tree: Tree, setting: Setting, new_tree: Tree, kept: Setting, move: Move) -> Effect? {
  proved require is_moved(tree, new_tree, move) and only_adds_old_values(tree, setting, kept)

  // The preview leaves out no change, and shows none that won't happen.
  claim every id, _ in tree.groups {
    if result is some(effect) and effect.groups.has(id) {
      effective(tree, setting, id) == effect.before
        and effective(new_tree, kept, id) == effect.after
    } else {
      effective(new_tree, kept, id) == effective(tree, setting, id)
    }
  } by {
    changes_with_the_moved_group(setting, kept, tree, new_tree, move, id)
  }

  claim if result is some(effect) { describes(effect, tree, setting, new_tree, kept) }

  before = setting.value(tree, move.group)
  after = kept.value(new_tree, move.group)
  if before == after { return none }
  groups = tree.groups.keys().filter(id => setting.value(tree, id) != kept.value(new_tree, id))
  Effect { setting: setting.name, before, after, groups }
}

pub fn pin_overrides(org: Org, move: Move) -> List<PinOverride> {
  require org.tree.allows(move)
  claim if inheriting(org, move) returns next { lists_overrides(result, org, next) }

  moved = inheriting(org, move)
  var found = List<PinOverride>()
  for at, setting in org.settings {
    if pin_override(org.tree, setting, moved.tree, moved.settings[at], move) is some(written) {
      found.push(written)
    }
  }

  found
}

// Every override that's written is listed, and all that's listed is written.
pub spec fn lists_overrides(listed: [PinOverride], org: Org, next: Org) -> Bool {
  (every at, setting in org.settings { has_all_written(listed, setting, next.settings[at]) })
    and every written in listed {
      any at, setting in org.settings { is_written(written, setting, next.settings[at]) }
    }
}

pub spec fn has_all_written(listed: [PinOverride], setting: Setting, kept: Setting) -> Bool {
  every id: GroupId {
    kept.overrides.get(id) == setting.overrides.get(id)
      or any written in listed { written.setting == setting.name and written.groups.has(id) }
  }
}

pub spec fn is_written(written: PinOverride, setting: Setting, kept: Setting) -> Bool {
  written.setting == setting.name and not written.groups.is_empty() and every id in written.groups {
    not setting.overrides.has(id) and kept.overrides.get(id) == written.value
  }
}

fn pin_override(
  tree: Tree,
  setting: Setting,
  new_tree: Tree,
  kept: Setting,
  move: Move,
) -> PinOverride? {
  proved require is_moved(tree, new_tree, move)
    and only_writes_for_pins(tree, setting, new_tree, kept)
  claim if result is some(written) { is_written(written, setting, kept) }
  claim every id: GroupId {
    kept.overrides.get(id) == setting.overrides.get(id)
      or (result is some(written) and written.groups.has(id))
  }

  groups = setting.pins.keys().filter(id => kept.overrides.get(id) != setting.overrides.get(id))
  if groups.is_empty() { return none }

  // They all used to inherit through the moved group, so they all get its old value.
  value = setting.value(tree, move.group)
  prove every id in groups { kept.overrides.get(id) == value } by {
    changes_with_the_moved_group(setting, kept, tree, new_tree, move, tree.parent(id) else id)
  }

  PinOverride { setting: setting.name, value, groups }
}

// The group takes whatever its new parent hands down, except where that would change a pinned
// value.
pub fn inheriting(org: Org, move: Move) -> Org {
  require org.tree.allows(move)
  claim is_moved(org.tree, result.tree, move) and keeps_all_pins(org, result)
  claim every at, setting in org.settings {
    only_writes_for_pins(org.tree, setting, result.tree, result.settings[at])
  }

  tree = org.tree.moved(move)
  Org(tree, org.settings.map(setting => with_pins_kept(setting, org.tree, tree)))
}

fn with_pins_kept(setting: Setting, tree: Tree, new_tree: Tree) -> Setting {
  claim keeps_pins(tree, setting, new_tree, result)
  claim only_writes_for_pins(tree, setting, new_tree, result)

  // It works downwards, since one override may keep the pinned values below it too.
  pins = setting.pins.keys().sorted_by(id => new_tree.depth(id))
  var kept = setting
  for at, id in pins {
    invariant every done in 0..at {
      is_written_if_needed(tree, setting, new_tree, kept, pins[done])
    }

    invariant every other: GroupId {
      pins[..at].has(other) or kept.overrides.get(other) == setting.overrides.get(other)
    }

    spec earlier = kept
    value = setting.value(tree, id)
    if kept.value(new_tree, id) != value { kept.overrides[id] = value }
    prove every other: GroupId {
      if new_tree.depth(other) < new_tree.depth(id) {
        effective(new_tree, kept, other) == effective(new_tree, earlier, other)
      }
    } by {
      reaches_only_downwards(earlier, kept, new_tree, id, other)
    }
  }

  kept
}

// The group gets an override for each value that it would otherwise lose.
pub fn carrying(org: Org, move: Move) -> Org {
  require org.tree.allows(move)
  claim is_moved(org.tree, result.tree, move)

  // No setting changes for any group, at any level, inside or outside the branch that moved.
  claim keeps_all_values(org, result) and keeps_all_pins(org, result)

  // Every override that was there stays, so an explicitly empty value never becomes inherited.
  claim every at, setting in org.settings { keeps_overrides(setting, result.settings[at]) }

  // No default changes, and no other group gets an override.
  claim every at, setting in org.settings {
    differs_only_at(setting, result.settings[at], move.group)
  }

  tree = org.tree.moved(move)
  settings = org.settings.map(setting => carried(setting, org.tree, tree, move))
  Org(tree, settings)
}

fn carried(setting: Setting, tree: Tree, new_tree: Tree, move: Move) -> Setting {
  proved require is_moved(tree, new_tree, move)
  claim keeps_values(tree, setting, new_tree, result) and keeps_overrides(setting, result)
  claim differs_only_at(setting, result, move.group) and identical(result.pins, setting.pins)

  var kept = setting
  value = setting.value(tree, move.group)
  if setting.value(new_tree, move.group) != value { kept.overrides[move.group] = value }
  prove every id: GroupId {
    effective(new_tree, kept, id) == effective(tree, setting, id)
  } by {
    one_override_is_enough(setting, kept, tree, new_tree, move, id)
  }

  kept
}

pub spec fn keeps_all_values(org: Org, next: Org) -> Bool {
  next.settings.size == org.settings.size and every at, setting in org.settings {
    keeps_values(org.tree, setting, next.tree, next.settings[at])
  }
}

pub spec fn keeps_values(tree: Tree, setting: Setting, new_tree: Tree, kept: Setting) -> Bool {
  kept.name == setting.name and every id: GroupId {
    effective(new_tree, kept, id) == effective(tree, setting, id)
  }
}

pub spec fn keeps_overrides(setting: Setting, kept: Setting) -> Bool {
  every id, own in setting.overrides { kept.overrides.get(id) == own }
}

pub spec fn keeps_all_pins(org: Org, next: Org) -> Bool {
  next.settings.size == org.settings.size and every at, setting in org.settings {
    keeps_pins(org.tree, setting, next.tree, next.settings[at])
  }
}

// No pin is lost or gained, and no pinned value changes.
pub spec fn keeps_pins(tree: Tree, setting: Setting, new_tree: Tree, kept: Setting) -> Bool {
  identical(kept.pins, setting.pins) and every id in setting.pins {
    effective(new_tree, kept, id) == effective(tree, setting, id)
  }
}

pub spec fn only_writes_for_pins(
  tree: Tree,
  setting: Setting,
  new_tree: Tree,
  kept: Setting,
) -> Bool {
  kept.name == setting.name
    and kept.default == setting.default
    and every id: GroupId { is_written_if_needed(tree, setting, new_tree, kept, id) }
}

// A pinned group gets its old value just if it would inherit another. Any other is as it was.
pub spec fn is_written_if_needed(
  tree: Tree,
  setting: Setting,
  new_tree: Tree,
  kept: Setting,
  id: GroupId,
) -> Bool {
  was = effective(tree, setting, id)
  above: Value = if new_tree.parent(id) is some(parent) {
    effective(new_tree, kept, parent)
  } else {
    :text(kept.default)
  }

  is_needed = setting.pins.has(id) and not setting.overrides.has(id) and above != was
  kept.overrides.get(id) == if is_needed { some(was) } else { setting.overrides.get(id) }
}

spec fn only_adds_old_values(tree: Tree, setting: Setting, kept: Setting) -> Bool {
  kept.default == setting.default and every id: GroupId {
    kept.overrides.get(id) == setting.overrides.get(id)
      or kept.overrides.get(id) == effective(tree, setting, id)
  }
}

proof fn changes_with_the_moved_group(
  setting: Setting,
  kept: Setting,
  tree: Tree,
  new_tree: Tree,
  move: Move,
  id: GroupId,
) {
  require is_moved(tree, new_tree, move) and only_adds_old_values(tree, setting, kept)
  decreases tree.depth(id)
  claim if effective(new_tree, kept, id) != effective(tree, setting, id) {
    effective(tree, setting, id) == effective(tree, setting, move.group)
      and effective(new_tree, kept, id) == effective(new_tree, kept, move.group)
  }

  if tree.parent(id) is some(parent) {
    changes_with_the_moved_group(setting, kept, tree, new_tree, move, parent)
  }
}

proof fn reaches_only_downwards(
  setting: Setting,
  edited: Setting,
  tree: Tree,
  group: GroupId,
  id: GroupId,
) {
  require differs_only_at(setting, edited, group)
  decreases tree.depth(id)
  claim if tree.depth(id) < tree.depth(group) {
    effective(tree, edited, id) == effective(tree, setting, id)
  }

  if tree.parent(id) is some(parent) {
    reaches_only_downwards(setting, edited, tree, group, parent)
  }
}

// If the moved group keeps its value, and nothing else is edited, then every group keeps its value.
proof fn one_override_is_enough(
  setting: Setting,
  kept: Setting,
  tree: Tree,
  new_tree: Tree,
  move: Move,
  id: GroupId,
) {
  require is_moved(tree, new_tree, move) and differs_only_at(setting, kept, move.group)
  require effective(new_tree, kept, move.group) == effective(tree, setting, move.group)
  decreases tree.depth(id)
  claim effective(new_tree, kept, id) == effective(tree, setting, id)

  if tree.parent(id) is some(parent) {
    one_override_is_enough(setting, kept, tree, new_tree, move, parent)
  }
}

pub spec fn differs_only_at(setting: Setting, kept: Setting, group: GroupId) -> Bool {
  kept.default == setting.default and every id: GroupId {
    id == group or kept.overrides.get(id) == setting.overrides.get(id)
  }
}
