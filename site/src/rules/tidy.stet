// Rearranges the overrides so that fewer are written.
import ./org { Org }
import ./planner
import ./setting { Overrides, Setting, Value, effective }
import ./tree { GroupId, Tree, at_bottom, in_branch }

// Tidies every setting but those that are named in `skipped`. The top's branch is everything.
pub fn tidied(org: Org, branch: GroupId, skipped: [Text] = []) -> Org {
  claim identical(result.tree, org.tree) and result.settings.size == org.settings.size
  claim every at, setting in org.settings {
    keeps_bottom_values(org.tree, setting, result.settings[at])
  }

  claim every at, setting in org.settings { respects_pins(org.tree, setting, result.settings[at]) }
  claim every at, setting in org.settings {
    stays_in_branch(org.tree, setting, result.settings[at], branch)
  }

  claim result.override_count() <= org.override_count()
  claim every at, setting in org.settings {
    result.settings[at].overrides.size <= setting.overrides.size
  }

  claim every at, setting in org.settings {
    if skipped.has(setting.name) { identical(result.settings[at], setting) }
  }

  outside = org.tree.outside(branch)
  settings = org.settings.map(setting => {
    if skipped.has(setting.name) { setting } else { tidied_setting(org.tree, setting, outside) }
  })

  Org(org.tree, settings)
}

// The preview lists the steps of a full tidy, so those that are still ticked have to be the same.
pub proof fn skipping_changes_no_other_setting(org: Org, branch: GroupId, skipped: [Text]) {
  claim if tidied(org, branch) returns full and tidied(org, branch, skipped) returns partial {
    every at, setting in org.settings {
      skipped.has(setting.name) or identical(partial.settings[at], full.settings[at])
    }
  }
}

// How many more overrides the same tidy would remove if nothing were pinned.
pub fn kept_by_pins(org: Org, branch: GroupId, skipped: [Text]) -> Int {
  outside = org.tree.outside(branch)
  org.settings.sum(setting => {
    if setting.pins.is_empty() or skipped.has(setting.name) { return 0 }
    unpinned = Setting { ..setting, pins: Set() }
    tidied_setting(org.tree, setting, outside).overrides.size
      - tidied_setting(org.tree, unpinned, outside).overrides.size
  })
}

pub spec fn keeps_bottom_values(tree: Tree, before: Setting, after: Setting) -> Bool {
  after.name == before.name and after.default == before.default and every id, _ in tree.groups {
    if at_bottom(tree, id) { effective(tree, after, id) == effective(tree, before, id) }
  }
}

pub spec fn respects_pins(tree: Tree, before: Setting, after: Setting) -> Bool {
  identical(after.pins, before.pins) and every id, _ in tree.groups {
    if before.pins.has(id) { is_untouched(tree, before, after, id) }
  }
}

pub spec fn stays_in_branch(tree: Tree, before: Setting, after: Setting, branch: GroupId) -> Bool {
  every id, _ in tree.groups {
    in_branch(tree, id, branch) or is_untouched(tree, before, after, id)
  }
}

// The group has the same value, and the same override or lack of one.
pub spec fn is_untouched(tree: Tree, before: Setting, after: Setting, id: GroupId) -> Bool {
  effective(tree, after, id) == effective(tree, before, id)
    and after.overrides.get(id) == before.overrides.get(id)
}

fn tidied_setting(tree: Tree, setting: Setting, outside: Set<GroupId>) -> Setting {
  claim keeps_bottom_values(tree, setting, result) and respects_pins(tree, setting, result)
  claim every id, _ in tree.groups {
    if outside.has(id) { is_untouched(tree, setting, result, id) }
  }

  claim every id, _ in result.overrides { tree.has(id) or setting.overrides.has(id) }

  // Overrides are never shuffled for no gain.
  claim result.overrides.size < setting.overrides.size or identical(result, setting)

  // A group outside the branch is left alone just as a pinned one is.
  held = setting.pins.union(outside)

  // The planner only has a say at the free groups.
  free = free_groups(tree, setting, held)
  planned = planner.best_values(tree, setting, free, held)
  var values = Map<GroupId, Value>()
  for id, _ in tree.groups {
    invariant every done, value in values {
      tree.has(done) and (free.has(done) or value == effective(tree, setting, done))
    }

    values[id] = if free.has(id) { planned[id] } else { setting.value(tree, id) }
  }

  tidy = with_values(tree, setting, values, held)
  prove every id, _ in tree.groups {
    free.has(id) or values.get(id) == effective(tree, setting, id)
  }

  prove every id, _ in tree.groups {
    if held.has(id) { is_untouched(tree, setting, tidy, id) }
  }

  if tidy.overrides.size < setting.overrides.size { tidy } else { setting }
}

// The groups whose value may change. A held group that inherits needs its parent's value to stay.
pub fn free_groups(tree: Tree, setting: Setting, held: Set<GroupId>) -> Set<GroupId> {
  claim every id in result { not at_bottom(tree, id) and not held.has(id) }
  claim every id in held {
    if tree.parent(id) is some(parent) and result.has(parent) { setting.overrides.has(id) }
  }

  relied_on =
    Set.of(held.filter_map(id => if setting.overrides.has(id) { none } else { tree.parent(id) }))
  tree.upper_groups().filter(id => not held.has(id) and not relied_on.has(id))
}

// Writes an override just where a group's value differs from its parent's, or a held group had one.
fn with_values(
  tree: Tree,
  setting: Setting,
  values: Map<GroupId, Value>,
  held: Set<GroupId>,
) -> Setting {
  proved require every id, _ in tree.groups { values.has(id) }
  claim result.name == setting.name and result.default == setting.default
  claim identical(result.pins, setting.pins)
  claim every id: GroupId {
    is_written = values.get(id) != handed_down(tree, setting, values, id)
      or (held.has(id) and setting.overrides.has(id))
    result.overrides.get(id) == if is_written { values.get(id) } else { none }
  }

  claim every id, _ in tree.groups { effective(tree, result, id) == values[id] } by {
    differences_are_enough(tree, result, values, id)
  }

  overrides = values.filter((id, value) => {
    value != handed_down(tree, setting, values, id) or (held.has(id) and setting.overrides.has(id))
  })

  Setting { ..setting, overrides }
}

fn handed_down(tree: Tree, setting: Setting, values: Map<GroupId, Value>, id: GroupId) -> Value? {
  parent = tree.parent(id) else return :text(setting.default)
  values.get(parent)
}

proof fn differences_are_enough(
  tree: Tree,
  setting: Setting,
  values: Map<GroupId, Value>,
  id: GroupId,
) {
  require tree.has(id)
  require every other, _ in tree.groups {
    values.has(other)
      and values.get(other)
        == if setting.overrides.has(other) {
          setting.overrides.get(other)
        } else {
          handed_down(tree, setting, values, other)
        }
  }

  decreases tree.depth(id)
  claim values.get(id) == effective(tree, setting, id)

  if tree.parent(id) is some(parent) { differences_are_enough(tree, setting, values, parent) }
}
