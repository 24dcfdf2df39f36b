// An organization is its groups and its settings. It's the whole document that the page edits.
import ./setting { Filled, Setting, Value }
import ./tree { GroupId, Name, Tree }

pub data Org { tree: Tree, settings: List<Setting> = [] }

pub fn Org.override_count(self) -> Int { @settings.sum(setting => setting.overrides.size) }

pub fn Org.setting(self, name: Str) -> edit Setting? {
  @settings.first_where(setting => setting.name == name)
}

pub fn Org.set(edit self, name: Str, id: GroupId, own: Value?) {
  require @tree.has(id)

  if edit @setting(name) is some(setting) { setting.set(id, own) }
}

pub fn Org.add_setting(edit self, name: Name, default: Filled) {
  require @setting(name) is none

  @settings.push(Setting { name, default })
}

pub fn Org.redefine_setting(edit self, old_name: Str, name: Name, default: Filled) {
  require name == old_name or @setting(name) is none

  if edit @setting(old_name) is some(setting) {
    setting.name = name
    setting.default = default
  }
}

pub fn Org.remove_setting(edit self, name: Str) {
  @settings.retain(setting => setting.name != name)
}

// The overrides go too, or they would still be counted, and a new group might get them.
pub fn Org.remove_branch(edit self, branch: GroupId) {
  @tree = @tree.without(branch)
  for edit setting in @settings { setting.overrides.retain((id, _) => @tree.has(id)) }
}
