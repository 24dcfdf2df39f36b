import ./fixtures { Seed, grow, setting_of, tree_of }

// The top has 1 and 2. Group 3 is under 1, and has 4 and 5.
fn org_with(overrides: [(GroupId, Str)]) -> Org {
  Org(tree_of([0, 0, 1, 3, 3]), [setting_of(overrides)])
}

const across = Move { group: 3, parent: 2 }

test "a move affects just the groups that inherit from outside the branch" {
  expect effects(org_with([(1, "a"), (2, "b"), (5, "a")]), across)
    == [Effect { setting: "Proxy", before: :text("a"), after: :text("b"), groups: [3, 4] }]
}

test "nothing is written when the new parent has the same value" {
  org = org_with([(1, "a"), (2, "a")])
  expect effects(org, across).is_empty()
  expect carrying(org, across).settings == org.settings
}

test "an empty value is carried as an empty override" {
  expect carrying(org_with([(1, "")]), across).settings == [setting_of([(1, ""), (3, "")])]
}

test "the default is carried too" {
  expect carrying(org_with([(2, "")]), across).settings == [setting_of([(2, ""), (3, "d")])]
}

test "carrying writes one override for each effect" (seeds: List<Seed>, from: u8, to: u8) {
  (tree, setting) = grow(seeds)
  move = Move { group: Int(from) % tree.groups.size, parent: Int(to) % tree.groups.size }
  if not tree.allows(move) { return }
  org = Org(tree, [setting])
  expect carrying(org, move).override_count() == org.override_count() + effects(org, move).size
}
