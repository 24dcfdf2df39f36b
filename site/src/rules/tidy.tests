import ./fixtures { Seed, grow, seeds_from, setting_of, tree_of }

fn tidy_whole_tree(tree: Tree, setting: Setting) -> Setting {
  tidied_setting(tree, setting, outside: Set())
}

// The top has one office, 1, which has the teams 2 to 5.
fn tidy_office(overrides: [(GroupId, Str)], pins: [GroupId] = []) -> Setting {
  tidy_whole_tree(tree_of([0, 1, 1, 1, 1]), setting_of(overrides, pins))
}

test "a repeated value is lifted, and no higher than it has to be" {
  expect tidy_office([(2, "a"), (3, "a"), (4, "a"), (5, "a")]) == setting_of([(1, "a")])
}

test "the odd one out gets an override, so that it keeps its value" {
  expect tidy_office([(2, "a"), (3, "a"), (4, "a")]) == setting_of([(1, "a"), (5, "d")])
}

test "an empty value is lifted as an empty value" {
  expect tidy_office([(2, ""), (3, ""), (4, ""), (5, "")]) == setting_of([(1, "")])
}

test "a lone empty override stays, though one that repeats its parent goes" {
  expect tidy_office([(0, "a"), (2, ""), (3, "a")]) == setting_of([(0, "a"), (2, "")])
}

test "nothing moves unless that saves an override" {
  expect tidy_office([(2, "a"), (3, "a")]) == setting_of([(2, "a"), (3, "a")])
}

test "a branch that has nothing to save is left alone while another is tidied" {
  // The top has the teams 1 to 3 and a region, 4. Its one office has the teams 6 and 7.
  tree = tree_of([0, 0, 0, 0, 4, 5, 5])
  setting = setting_of([(1, "a"), (2, "a"), (3, "a"), (6, "b"), (7, "")])
  expect tidy_whole_tree(tree, setting) == setting_of([(0, "a"), (6, "b"), (7, "")])
}

test "an override stays where it is if another place would be no better" {
  tree = tree_of([0, 0, 0, 0, 4, 4])
  setting = setting_of([(1, "a"), (2, "a"), (3, "a"), (5, "d"), (6, "b")])
  expect tidy_whole_tree(tree, setting) == setting_of([(0, "a"), (5, "d"), (6, "b")])
}

test "a pinned override stays, even if it only repeats what's above it" {
  expect tidy_office([(2, "a"), (3, "a"), (4, "a"), (5, "a")], pins: [5])
    == setting_of([(1, "a"), (5, "a")], pins: [5])
  expect tidy_office([(0, "d"), (2, "d")], pins: [0]) == setting_of([(0, "d")], pins: [0])
}

test "a pinned inherited value stops a lift that would change it, or need an override there" {
  (overrides, pins) = ([(2, "a"), (3, "a"), (4, "a")], [each(1, 5)])
  expect tidy_office(overrides, pins) == setting_of(overrides, pins)
}

test "a pinned inherited value may come from another level afterwards" {
  // The top has the offices 1 and 2, which have the teams 3 and 4.
  setting = setting_of([(1, ""), (2, "")], pins: [3])
  expect tidy_whole_tree(tree_of([0, 0, 1, 2]), setting) == setting_of([(0, "")], pins: [3])
}

// Tries every way of giving overrides to the groups from `next` on, and returns the fewest that
// keep the bottom-level values, and the value and the override at each pin and outside `branch`.
fn fewest_by_search(
  tree: Tree,
  original: Setting,
  trial: Setting,
  next: GroupId,
  branch: GroupId = 0,
) -> Int? {
  if next == tree.groups.size { return trial.overrides.size }
  is_bottom = tree.groups.all((_, group) => group.parent != next)
  choices: List<Value?> = [none, :empty, :text("a"), :text("b"), :text("d")]
  counts = choices.filter_map(choice => {
    var chosen = trial
    chosen.set(next, choice)
    is_held = original.pins.has(next) or not tree.path(next).has(branch)
    if is_held and choice != original.overrides.get(next) { return none }
    if (is_bottom or is_held) and chosen.value(tree, next) != original.value(tree, next) {
      return none
    }

    fewest_by_search(tree, original, chosen, next + 1, branch)
  })

  counts.min()
}

test "no arrangement has fewer overrides" (seeds: [Seed; 7]) {
  set_time_limit(120s)
  (tree, setting) = grow(seeds, has_pins: each(false, true))
  expect fewest_by_search(tree, setting, setting_of([]), 0)
    == tidy_whole_tree(tree, setting).overrides.size
}

test "no arrangement of a branch has fewer overrides" (seed: u64) {
  set_time_limit(120s)
  (tree, setting) = grow(seeds_from(seed, 7))
  for branch in 1..7 {
    expect fewest_by_search(tree, setting, setting_of([]), 0, branch)
      == tidied(Org(tree, [setting]), branch).override_count()
  }
}

test "tidying twice does no more than tidying once" (seeds: List<Seed>, pick: u8) {
  (tree, setting) = grow(seeds, has_pins: each(false, true))
  branch = each(0, Int(pick) % tree.groups.size)
  once = tidied(Org(tree, [setting]), branch)
  expect tidied(once, branch) == once
}

test "unpinning everything would save just what the pins are said to keep" (seed: u64) {
  (tree, setting) = grow(seeds_from(seed, 12))
  (org, unpinned) = (Org(tree, [setting]), Org(tree, [Setting { ..setting, pins: Set() }]))
  for branch in 0..12 {
    kept = kept_by_pins(org, branch, [])
    expect kept >= 0 and kept_by_pins(org, branch, ["Proxy"]) == 0
    expect tidied(org, branch).override_count() - kept == tidied(unpinned, branch).override_count()
  }
}

// The page plans a tidy whenever it loads or changes, for the count on the Tidy button.
test "100,000 groups are tidied within the time limit, however wide and varied they are" {
  (width, variety) = (each(10, 300, 100_000), each(3, 100_000))
  tree = tree_of(List.filled_by(100_000, at => at / width))
  var setting = setting_of([(0, "needed by nobody")])
  for id in 1..=100_000 { setting.set(id, :text("code {id % variety}")) }
  expect tidy_whole_tree(tree, setting).overrides.size < setting.overrides.size
}

test "100,000 groups are tidied within the time limit, with many pins and in a branch" {
  set_time_limit(120s)
  tree = tree_of(List.filled_by(100_000, at => min(at, 1)))
  var setting = setting_of([], List.filled_by(50_000, at => 2 + at * 2))
  for id in 2..=100_000 { setting.set(id, :text("a")) }
  expect tidied(Org(tree, [setting]), each(0, 1)).override_count() == 50_001
}
