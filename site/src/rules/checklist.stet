// Lists the overrides that a tidy changes, in an order in which it's safe to repeat them by hand.
import ./org { Org }
import ./setting { Setting, Value }
import ./tree { GroupId, Name, Tree }

// `before` and `after` are the group's own override, and are none where it inherits.
pub data Row { setting: Name, group: GroupId, before: Value?, after: Value? }

pub fn rows(before: Org, after: Org) -> List<Row> {
  require before.settings.size == after.settings.size

  positions = before.tree.positions()
  var found = List<Row>()
  for at, setting in before.settings {
    found.append(rows_between(before.tree, setting, after.settings[at], positions))
  }

  found
}

// Writes go upwards, so that a group has the override that it needs before the value above it
// changes. Removals go downwards, so that none uncovers a value that's about to go.
fn rows_between(
  tree: Tree,
  before: Setting,
  after: Setting,
  positions: Map<GroupId, Int>,
) -> List<Row> {
  var changed = tree.groups.keys().filter(id => before.overrides.get(id) != after.overrides.get(id))
  changed.sort_by(id => {
    is_removal = not after.overrides.has(id)
    (is_removal, if is_removal { tree.depth(id) } else { -tree.depth(id) }, positions[id])
  })

  changed.map(group => Row {
    setting: before.name,
    group,
    before: before.overrides.get(group),
    after: after.overrides.get(group),
  })
}
