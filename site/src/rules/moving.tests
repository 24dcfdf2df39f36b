// The moves are tested along with their previews, which have to agree with them.
import ./fixtures { Seed, grow, seeds_from, setting_of, tree_of, value_of }
import ./move_preview { Effect, PinOverride, averted_effects, effects, pin_overrides }

// The top has 1 and 2. Group 3 is under 1, and has 4 and 5.
fn org_with(overrides: [(GroupId, Str)], pins: [GroupId] = []) -> Org {
  Org(tree_of([0, 0, 1, 3, 3]), [setting_of(overrides, pins)])
}

const across = Move { group: 3, parent: 2 }

test "a move affects just the groups that inherit from outside the branch" {
  expect effects(org_with([(1, "a"), (2, "b"), (5, "a")]), across)
    == [Effect { setting: "Proxy", before: :text("a"), after: :text("b"), groups: [3, 4] }]
}

test "nothing is written when the new parent has the same value" {
  org = org_with([(1, "a"), (2, "a")])
  expect effects(org, across).is_empty()
  expect carrying(org, across).settings == org.settings
}

test "an empty value is carried as an empty override" {
  expect carrying(org_with([(1, "")]), across).settings == [setting_of([(1, ""), (3, "")])]
}

test "the default is carried too" {
  expect carrying(org_with([(2, "")]), across).settings == [setting_of([(2, ""), (3, "d")])]
}

test "carrying writes one override for each effect" (seeds: List<Seed>, from: u8, to: u8) {
  (tree, setting) = grow(seeds)
  move = Move { group: Int(from) % tree.groups.size, parent: Int(to) % tree.groups.size }
  if not tree.allows(move) { return }
  org = Org(tree, [setting])
  expect carrying(org, move).override_count()
    == org.override_count() + averted_effects(org, move).size
}

test "a pinned empty value is kept as an empty override, and only at the higher of two pins" {
  org = org_with([(1, "")], pins: [4, 3])
  expect inheriting(org, across).settings == [setting_of([(1, ""), (3, "")], pins: [3, 4])]
  expect pin_overrides(org, across)
    == [PinOverride { setting: "Proxy", value: :empty, groups: [3] }]
  expect effects(org, across).is_empty()
}

test "a pinned default is kept too, while the groups around it change" {
  org = org_with([(2, "b")], pins: [0, 4])
  expect inheriting(org, across).settings == [setting_of([(2, "b"), (4, "d")], pins: [0, 4])]
  expect effects(org, across)[0].groups == [3, 5]
}

// A plain model of a move that doesn't carry its values. Working downwards from the moved group, it
// writes the old value at each pin where the value would change.
fn work_downwards(org: Org, new_tree: Tree, edit setting: Setting, id: GroupId) {
  was = value_of(org.tree, org.settings[0], id)
  if setting.pins.has(id) and value_of(new_tree, setting, id) != was { setting.set(id, was) }
  for child in new_tree.children()[id] { work_downwards(org, new_tree, edit setting, child) }
}

test "a move writes what a plain model does, which is just what it lists" (seed: u64) {
  set_time_limit(120s)
  (tree, setting) = grow(seeds_from(seed, 10))
  org = Org(tree, [setting])
  for move in List.filled_by(100, at => Move { group: at / 10, parent: at % 10 }) {
    if not tree.allows(move) { continue }
    var modeled = copy setting, listed = copy setting
    work_downwards(org, tree.moved(move), edit modeled, move.group)
    for written in pin_overrides(org, move) {
      for id in written.groups { expect listed.overrides.put(id, written.value) is none }
    }

    expect inheriting(org, move).settings == [modeled] and listed == modeled
  }
}
