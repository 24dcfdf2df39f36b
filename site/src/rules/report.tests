import ./fixtures { Seed, grow, setting_of, tree_of }
import ./tidy { tidied }

// The top has one office, 1, which has the teams 2 to 5.
fn reports_for(overrides: [(GroupId, Str)]) -> List<Report> {
  org = Org(tree_of([0, 1, 1, 1, 1]), [setting_of(overrides)])
  reports(org, tidied(org))
}

expect reports_for([(2, "a")]).is_empty()

test "a lift names the groups that it came from, and the one that had to be pinned" {
  expect reports_for([(2, "a"), (3, "a"), (4, "a")]) == [
    Report {
      setting: "Proxy",
      count_before: 3,
      count_after: 2,
      steps: [:lifted(:text("a"), [2, 3, 4], 1), :added(:text("d"), 5)],
      changed_groups: [1],
    },
  ]
}

test "a removal says why the override isn't needed" {
  expect reports_for([(0, "a"), (2, "a")])[0].steps == [:removed_repeat(:text("a"), 2, 0)]
  expect reports_for([(2, "d")])[0].steps == [:removed_repeat(:text("d"), 2, none)]
  expect reports_for([(0, "a"), (1, "b")])[0].steps == [:removed_unneeded(:text("a"), 0)]
}

test "following the steps by hand gives the tidy overrides" (seeds: List<Seed>) {
  (tree, before) = grow(seeds)
  after = tidied(Org(tree, [before])).settings[0]
  var kept = copy before.overrides, written = Overrides()
  for step in steps_between(tree, before, after) {
    match step {
      :lifted(value, from, to) => {
        for id in from {
          expect kept.swap_remove(id) == value and tree.is_in_branch(id, to)
        }

        written[to] = value
      }
      :removed_repeat(value, id, _) | :removed_unneeded(value, id) =>
        expect kept.swap_remove(id) == value
      :added(value, id) => {
        expect before.value(tree, id) == value
        written[id] = value
      }
    }
  }

  for id, value in written { expect kept.put(id, value) is none }
  expect kept == after.overrides
}
