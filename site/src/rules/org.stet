// An organization is its groups and its settings. It's the whole document that the page edits.
import ./setting { Filled, Setting, Value }
import ./tree { GroupId, Name, Tree, in_branch }

pub type Org { pub readonly tree: Tree, pub readonly settings: List<Setting> }
  // Previews and files know a setting by its name, so two with one name would be mixed up.
  claim has_distinct_names(@settings)
  // An override or a pin without a group would still be counted, and a new group might get it.
  claim has_no_strays(@tree, @settings)

pub spec fn has_distinct_names(settings: [Setting]) -> Bool {
  every at, setting in settings {
    every other_at, other in settings { at == other_at or setting.name != other.name }
  }
}

pub spec fn has_no_strays(tree: Tree, settings: [Setting]) -> Bool {
  every setting in settings {
    (every id, _ in setting.overrides { tree.has(id) })
      and every id in setting.pins { tree.has(id) }
  }
}

pub spec fn has_same_definitions(before: [Setting], after: [Setting]) -> Bool {
  after.size == before.size and every at, setting in before {
    after[at].name == setting.name and after[at].default == setting.default
  }
}

// That one pin is as asked for, and all else is as it was.
pub spec fn only_sets_pin(org: Org, next: Org, name: Str, id: GroupId, is_pinned: Bool) -> Bool {
  identical(next.tree, org.tree)
    and has_same_definitions(org.settings, next.settings)
    and every at, setting in org.settings {
      identical(next.settings[at].overrides, setting.overrides) and every group: GroupId {
        next.settings[at].pins.has(group)
          == if setting.name == name and group == id { is_pinned } else { setting.pins.has(group) }
      }
    }
}

pub fn Org.new(take tree: Tree, take settings: List<Setting> = []) -> Org {
  proved require has_distinct_names(settings) and has_no_strays(tree, settings)
  claim identical(result.tree, tree) and identical(result.settings, settings)

  Org { tree, settings }
}

pub fn Org.override_count(self) -> Int { @settings.sum(setting => setting.overrides.size) }

pub fn Org.pin_count(self) -> Int { @settings.sum(setting => setting.pins.size) }

pub fn Org.setting(self, name: Str) -> read Setting? {
  @settings.first_where(setting => setting.name == name)
}

pub fn Org.set(edit self, name: Str, id: GroupId, own: Value?) {
  require @tree.has(id)
  claim identical(@tree, old @tree) and has_same_definitions(old @settings, @settings)

  // Just that one override changes, and to just what was asked for, whether that's empty or none.
  claim every at, setting in old @settings {
    every group: GroupId {
      @settings[at].overrides.get(group)
        == if setting.name == name and group == id { own } else { setting.overrides.get(group) }
    }
  }

  claim every at, setting in old @settings { identical(@settings[at].pins, setting.pins) }

  at = @settings.find_where(setting => setting.name == name) else return
  @settings[at].set(id, own)
}

pub fn Org.set_pin(edit self, name: Str, id: GroupId, is_pinned: Bool) {
  require @tree.has(id)
  claim only_sets_pin(old self, self, name, id, is_pinned)

  at = @settings.find_where(setting => setting.name == name) else return
  if is_pinned { @settings[at].pins.add(id) } else { @settings[at].pins.swap_remove(id) }
}

pub fn Org.add_setting(edit self, name: Name, default: Filled) {
  require @setting(name) is none

  @settings.push(Setting { name, default })
}

pub fn Org.redefine_setting(edit self, old_name: Str, name: Name, default: Filled) {
  require name == old_name or @setting(name) is none
  claim identical(@tree, old @tree) and @settings.size == old @settings.size
  claim every at, setting in old @settings {
    identical(
      @settings[at],
      if setting.name == old_name { Setting { ..setting, name, default } } else { setting },
    )
  }

  at = @settings.find_where(setting => setting.name == old_name) else return
  @settings[at].name = name
  @settings[at].default = default
}

pub fn Org.remove_setting(edit self, name: Str) {
  claim identical(@tree, old @tree)
  claim every setting in old @settings {
    (any kept in @settings { identical(kept, setting) }) == (setting.name != name)
  }

  @settings.retain(setting => setting.name != name)
}

pub fn Org.add_group(edit self, id: GroupId, parent: GroupId, name: Name) {
  @tree.add(id, parent, name)
}

pub fn Org.rename_group(edit self, id: GroupId, name: Name) { @tree.rename(id, name) }

pub fn Org.remove_branch(edit self, branch: GroupId) {
  claim has_same_definitions(old @settings, @settings)
  claim every id: GroupId {
    @tree.groups.get(id)
      == if in_branch(old @tree, id, branch) { none } else { (old @tree).groups.get(id) }
  }

  // The groups that remain keep their overrides and their pins.
  claim every at, setting in old @settings {
    every id, _ in @tree.groups {
      @settings[at].overrides.get(id) == setting.overrides.get(id)
        and @settings[at].pins.has(id) == setting.pins.has(id)
    }
  }

  @tree = @tree.without(branch)
  for edit setting in @settings {
    setting.overrides.retain((id, _) => @tree.has(id))
    setting.pins.retain(id => @tree.has(id))
  }
}
