import ./fixtures { setting_of, tree_of }

test "removing a branch removes its overrides, and no others" {
  var org = Org(tree_of([0, 1, 0]), [setting_of([(1, "a"), (2, "b"), (3, "")])])
  expect org.override_count() == 3
  org.remove_branch(1)
  expect org.settings == [setting_of([(3, "")])]
}

test "a setting keeps its overrides under a new name" {
  var org = Org(tree_of([0]), [setting_of([(1, "a")])])
  org.redefine_setting("Proxy", "Gateway", "none")
  expect org.settings == [Setting { ..setting_of([(1, "a")]), name: "Gateway", default: "none" }]
}
