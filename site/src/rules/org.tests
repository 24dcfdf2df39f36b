import ./fixtures { setting_of, tree_of }

test "removing a branch removes its overrides, and no others" {
  var org = Org(tree_of([0, 1, 0]), [setting_of([(1, "a"), (2, "b"), (3, "")])])
  expect org.override_count() == 3
  org.remove_branch(1)
  expect org.settings == [setting_of([(3, "")])]
}

test "a setting keeps its overrides under a new name" {
  var org = Org(tree_of([0]), [setting_of([(1, "a")])])
  org.redefine_setting("Proxy", "Gateway", "none")
  expect org.settings == [Setting { ..setting_of([(1, "a")]), name: "Gateway", default: "none" }]
}

test "a value is pinned once, whether it's set, empty or inherited, and can be unpinned" {
  overrides = [(0, "a"), (1, "")]
  var org = Org(tree_of([0, 0]), [setting_of(overrides)])
  for id in [0, 1, 2, 2] { org.set_pin("Proxy", id, true) }
  expect org.pin_count() == 3
  org.set_pin("Proxy", 0, false)
  expect org.settings == [setting_of(overrides, pins: [1, 2])]
}

test "pins outlast edits and renaming" {
  var org = Org(tree_of([0]), [setting_of([(1, "a")], pins: [0, 1])])
  org.set("Proxy", 0, :empty)
  org.set("Proxy", 1, none)
  org.rename_group(1, "Team")
  org.redefine_setting("Proxy", "Gateway", "none")
  expect org.settings[0].pins == Set.of([0, 1])
}

test "a group or a setting that takes a deleted one's place gets none of its pins" {
  var org = Org(tree_of([0, 1, 0]), [setting_of([], pins: [1, 2, 3])])
  org.remove_branch(1)
  org.add_group(2, 3, "New")
  expect org.settings == [setting_of([], pins: [3])]
  org.remove_setting("Proxy")
  org.add_setting("Proxy", "d")
  expect org.pin_count() == 0
}
