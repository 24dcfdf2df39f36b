// Where a group's values come from.
import ./setting { Setting, Value }
import ./tree { GroupId, Tree }

// One level on the way down to a group. The first is the default, which has no group.
pub data Level { group: GroupId?, own: Value?, wins: Bool }

pub fn levels(tree: Tree, setting: Setting, id: GroupId) -> List<Level> {
  source = setting.source(tree, id)
  default = Level { group: none, own: :text(setting.default), wins: source is none }
  groups = tree.path(id)
    .map(group => Level { group, own: setting.overrides.get(group), wins: source == group })
  [default] + groups
}

pub fn describe_source(tree: Tree, setting: Setting, id: GroupId) -> Text {
  source = setting.source(tree, id) else return "Default"
  if source == id { "Set here" } else { tree.name(source) }
}

// How many groups' values would change if this group's override became `own`.
pub fn reach(tree: Tree, setting: Setting, id: GroupId, own: Value?) -> Int {
  var edited = copy setting
  edited.set(id, own)
  tree.branch(id).count(other => edited.value(tree, other) != setting.value(tree, other))
}
