// Explains a tidy, by comparing the overrides before and after it.
import ./org { Org }
import ./setting { Overrides, Setting, Value, effective, origin }
import ./tree { GroupId, Name, Tree }

pub type Step =
  | lifted(value: Value, from: List<GroupId>, to: GroupId)
  // The group now inherits the same value from `source`, or from the default if that's none.
  | removed_repeat(value: Value, group: GroupId, source: GroupId?)
  // An upper group's override went because no bottom-level group needs it any longer.
  | removed_unneeded(value: Value, group: GroupId)
  // The group used to inherit this value, and would otherwise lose it.
  | added(value: Value, group: GroupId)

pub data Change { key group: GroupId, from: Value, to: Value }

pub data Report {
  key setting: Name,
  count_before: Int,
  count_after: Int,
  steps: List<Step>,
  // These are all upper groups. A group that's put under one later will inherit the new value.
  changes: List<Change>,
}

// Has a report for each setting that the tidy changed.
pub fn reports(before: Org, after: Org) -> List<Report> {
  require before.settings.size == after.settings.size
  claim every report in result {
    any at, setting in before.settings {
      explains(report, before.tree, setting, after.settings[at])
    }
  }

  claim every at, setting in before.settings {
    setting == after.settings[at] or any report in result { report.setting == setting.name }
  }

  var found = List<Report>()
  for at, setting in before.settings {
    if setting != after.settings[at] {
      found.push(compare(before.tree, setting, after.settings[at]))
    }
  }

  found
}

pub spec fn explains(report: Report, tree: Tree, before: Setting, after: Setting) -> Bool {
  report.setting == before.name
    and report.count_before == before.overrides.size
    and report.count_after == after.overrides.size
    and (every step in report.steps { happened(step, tree, before, after) })
    and (every change in report.changes {
      change.from == effective(tree, before, change.group)
        and change.to == effective(tree, after, change.group)
    })
    and every id: GroupId {
      (any change in report.changes { change.group == id })
        == (tree.has(id) and effective(tree, before, id) != effective(tree, after, id))
    }
}

pub spec fn happened(step: Step, tree: Tree, before: Setting, after: Setting) -> Bool {
  match step {
    :lifted(value, from, to) => is_only_in(after, before, to, value)
      and not from.is_empty()
      and every id in from {
        is_only_in(before, after, id, value) and origin(tree, after, id) == to
      }
    :removed_repeat(value, id, source) => is_only_in(before, after, id, value)
      and effective(tree, after, id) == value
      and origin(tree, after, id) == source
    :removed_unneeded(value, id) =>
      is_only_in(before, after, id, value) and effective(tree, after, id) != value
    :added(value, id) => is_only_in(after, before, id, value)
  }
}

pub spec fn is_only_in(setting: Setting, other: Setting, id: GroupId, own: Value) -> Bool {
  setting.overrides.get(id) == own and other.overrides.get(id) != own
}

fn compare(tree: Tree, before: Setting, after: Setting) -> Report {
  claim explains(result, tree, before, after)

  changed = tree.top_down().filter(id => before.value(tree, id) != after.value(tree, id))
  Report {
    setting: before.name,
    count_before: before.overrides.size,
    count_after: after.overrides.size,
    steps: steps_between(tree, before, after),
    changes: changed.map(group => Change {
      group,
      from: before.value(tree, group),
      to: after.value(tree, group),
    }),
  }
}

fn steps_between(tree: Tree, before: Setting, after: Setting) -> List<Step> {
  claim every step in result { happened(step, tree, before, after) }

  var steps = List<Step>()
  var removed = only_in(tree, before.overrides, after.overrides)
  for to in only_in(tree, after.overrides, before.overrides) {
    invariant every step in steps { happened(step, tree, before, after) }
    invariant every id in removed {
      before.overrides.has(id) and before.overrides.get(id) != after.overrides.get(id)
    }

    value = after.overrides[to]
    from = removed.filter(id => before.overrides[id] == value and after.source(tree, id) == to)
    removed.retain(id => not from.has(id))
    steps.push(if from.is_empty() { :added(value, to) } else { :lifted(value, from, to) })
  }

  for id in removed {
    invariant every step in steps { happened(step, tree, before, after) }

    value = before.overrides[id]
    if after.value(tree, id) == value {
      steps.push(:removed_repeat(value, id, after.source(tree, id)))
    } else {
      steps.push(:removed_unneeded(value, id))
    }
  }

  steps
}

// The groups whose override in `these` is missing from `those`, or different there.
fn only_in(tree: Tree, these: Overrides, those: Overrides) -> List<GroupId> {
  tree.top_down().filter(id => these.has(id) and these.get(id) != those.get(id))
}
