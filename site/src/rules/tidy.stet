// Rearranges the overrides so that fewer are written.
import ./org { Org }
import ./planner
import ./setting { Overrides, Setting, Value, effective }
import ./tree { GroupId, Tree, at_bottom }

// Tidies every setting but those that are named in `skipped`.
pub fn tidied(org: Org, skipped: [Text] = []) -> Org {
  claim identical(result.tree, org.tree) and result.settings.size == org.settings.size
  claim every at, setting in org.settings {
    keeps_bottom_values(org.tree, setting, result.settings[at])
  }

  claim result.override_count() <= org.override_count()
  claim every at, setting in org.settings {
    if skipped.has(setting.name) { identical(result.settings[at], setting) }
  }

  settings = org.settings.map(setting => {
    if skipped.has(setting.name) { setting } else { tidied_setting(org.tree, setting) }
  })

  Org(org.tree, settings)
}

// The preview lists the steps of a full tidy, so those that are still ticked have to be the same.
pub proof fn skipping_changes_no_other_setting(org: Org, skipped: [Text]) {
  claim if tidied(org) returns full and tidied(org, skipped) returns partial {
    every at, setting in org.settings {
      skipped.has(setting.name) or identical(partial.settings[at], full.settings[at])
    }
  }
}

pub spec fn keeps_bottom_values(tree: Tree, before: Setting, after: Setting) -> Bool {
  after.name == before.name and after.default == before.default and every id, _ in tree.groups {
    if at_bottom(tree, id) { effective(tree, after, id) == effective(tree, before, id) }
  }
}

fn tidied_setting(tree: Tree, setting: Setting) -> Setting {
  claim keeps_bottom_values(tree, setting, result)
  claim every id, _ in result.overrides { tree.has(id) or setting.overrides.has(id) }

  // Overrides are never shuffled for no gain.
  claim result.overrides.size < setting.overrides.size or identical(result, setting)

  // The planner only has a say above the bottom level.
  planned = planner.best_values(tree, setting)
  upper = tree.upper_groups()
  var values = Map<GroupId, Value>()
  for id, _ in tree.groups {
    invariant every done, value in values {
      tree.has(done) and (upper.has(done) or value == effective(tree, setting, done))
    }

    values[id] = if upper.has(id) { planned[id] } else { setting.value(tree, id) }
  }

  tidy = with_values(tree, setting, values)
  if tidy.overrides.size < setting.overrides.size { tidy } else { setting }
}

// Writes an override just where a group's value differs from its parent's.
fn with_values(tree: Tree, setting: Setting, values: Map<GroupId, Value>) -> Setting {
  proved require every id, _ in tree.groups { values.has(id) }
  claim result.name == setting.name and result.default == setting.default
  claim every id, _ in tree.groups { effective(tree, result, id) == values[id] } by {
    differences_are_enough(tree, result, values, id)
  }

  overrides = values.filter((id, value) => value != handed_down(tree, setting, values, id))
  Setting { ..setting, overrides }
}

fn handed_down(tree: Tree, setting: Setting, values: Map<GroupId, Value>, id: GroupId) -> Value? {
  parent = tree.parent(id) else return :text(setting.default)
  values.get(parent)
}

proof fn differences_are_enough(
  tree: Tree,
  setting: Setting,
  values: Map<GroupId, Value>,
  id: GroupId,
) {
  require tree.has(id)
  require every other, _ in tree.groups {
    values.has(other)
      and setting.overrides.get(other)
        == if values.get(other) == handed_down(tree, setting, values, other) {
          none
        } else {
          values.get(other)
        }
  }

  decreases tree.depth(id)
  claim values.get(id) == effective(tree, setting, id)

  if tree.parent(id) is some(parent) { differences_are_enough(tree, setting, values, parent) }
}
