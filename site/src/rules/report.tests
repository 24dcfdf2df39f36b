import ./fixtures { Seed, grow, setter_of, setting_of, tree_of, value_of }
import ./tidy { tidied }

// The top has one office, 1, which has the teams 2 to 5.
fn reports_for(overrides: [(GroupId, Str)]) -> List<Report> {
  org = Org(tree_of([0, 1, 1, 1, 1]), [setting_of(overrides)])
  reports(org, tidied(org, 0))
}

expect reports_for([(2, "a")]).is_empty()

test "a lift names the groups that it came from, and the one that needed an override" {
  expect reports_for([(2, "a"), (3, "a"), (4, "a")]) == [
    Report {
      setting: "Proxy",
      count_before: 3,
      count_after: 2,
      steps: [:lifted(:text("a"), [2, 3, 4], 1), :added(:text("d"), 5)],
      changes: [Change { group: 1, from: :text("d"), to: :text("a") }],
    },
  ]
}

test "a removal says why the override isn't needed" {
  expect reports_for([(0, "a"), (2, "a")])[0].steps == [:removed_repeat(:text("a"), 2, 0)]
  expect reports_for([(2, "d")])[0].steps == [:removed_repeat(:text("d"), 2, none)]
  expect reports_for([(0, "a"), (1, "b")])[0].steps == [:removed_unneeded(:text("a"), 0)]
}

test "following the steps by hand gives the tidy overrides" (seeds: List<Seed>, pick: u8) {
  (tree, before) = grow(seeds, has_pins: each(false, true))
  branch = each(0, Int(pick) % tree.groups.size)
  after = tidied(Org(tree, [before]), branch).settings[0]
  var kept = copy before.overrides, written = Overrides()
  for step in steps_between(tree, before, after) {
    match step {
      :lifted(value, from, to) => {
        for id in from {
          expect kept.swap_remove(id) == value and tree.is_in_branch(id, to)
        }

        written[to] = value
      }
      :removed_repeat(value, id, _) | :removed_unneeded(value, id) =>
        expect kept.swap_remove(id) == value
      :added(value, id) => {
        expect before.value(tree, id) == value
        written[id] = value
      }
    }
  }

  for id, value in written { expect kept.put(id, value) is none }
  expect kept == after.overrides
}

test "each reason that a report gives is true, and it names every group that changes" (
  seeds: List<Seed>,
  pick: u8,
) {
  (tree, before) = grow(seeds, has_pins: each(false, true))
  org = Org(tree, [before])
  tidy = tidied(org, each(0, Int(pick) % tree.groups.size))
  after = tidy.settings[0]
  report = reports(org, tidy).first() else return
  upper = tree.upper_groups()
  for step in report.steps {
    match step {
      :lifted(_, from, to) => expect from.all(id => id != to and setter_of(tree, after, id) == to)
      :removed_repeat(value, id, source) => expect source != id
        and setter_of(tree, after, id) == source
        and value_of(tree, after, id) == value
      :removed_unneeded(_, id) => expect upper.has(id)
      :added(value, id) =>
        expect not before.overrides.has(id) and value_of(tree, before, id) == value
    }
  }

  changed = tree.groups.keys().filter(id => value_of(tree, before, id) != value_of(tree, after, id))
  expect report.changes.map(change => change.group).sorted() == changed
    and changed.all(id => upper.has(id))
}
