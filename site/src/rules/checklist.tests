import ./fixtures { grow, seeds_from, setting_of, tree_of, value_of }
import ./tidy { tidied }

test "writes go upwards and then removals downwards, with ties in the outline's order" {
  // The top has the offices 1 and 2. The first has the teams 5 and 6, and the second 3 and 4.
  tree = tree_of([0, 0, 2, 2, 1, 1])
  before = Org(tree, [setting_of([(1, "a"), (2, "a"), (4, "a"), (6, "")])])
  after = Org(tree, [setting_of([(0, "b"), (1, "b"), (3, ""), (5, "b")])])
  expect rows(before, after).map(row => row.group) == [5, 3, 1, 0, 2, 6, 4]
  expect rows(before, before).is_empty()
}

test "following the rows makes the tidy, and never changes a bottom-level or pinned value" (
  seed: u64,
) {
  (tree, before) = grow(seeds_from(seed, 30), has_pins: each(false, true))
  org = Org(tree, [before])
  tidy = tidied(org, each(0, 1, 2))
  upper = tree.upper_groups()
  kept = tree.groups.keys().filter(id => not upper.has(id) or before.pins.has(id))

  var followed = copy before, done = Set<GroupId>()
  for row in rows(org, tidy) {
    expect not done.has(row.group) and row.before != row.after
    expect followed.overrides.get(row.group) == row.before
    followed.set(row.group, row.after)
    done.add(row.group)
    expect kept.all(id => value_of(tree, followed, id) == value_of(tree, before, id))
  }

  expect followed == tidy.settings[0]
}
