import ./fixtures { Seed, grow, seeds_from, value_of }
import ./tidy { free_groups }

// The counts of overrides, of rewritten overrides and of changed values, in order of importance.
type Score = (Int, Int, Int)

const all_values: List<Value> = [:empty, :text("a"), :text("b"), :text("d")]

fn total(scores: [Score]) -> Score {
  (scores.sum(it => it.0), scores.sum(it => it.1), scores.sum(it => it.2))
}

// What it takes for one group to have `value`, under a parent that has `above`.
fn score(tree: Tree, setting: Setting, id: GroupId, above: Value, value: Value) -> Score {
  stays = setting.pins.has(id) and setting.overrides.has(id)
  own: Value? = if value == above and not stays { none } else { value }
  (
    Int(own is not none),
    Int(own != setting.overrides.get(id)),
    Int(value != value_of(tree, setting, id)),
  )
}

// Unlike the planner, this tries every value at every upper group, even one that's not used below.
// `best` has no entry where the pins leave a branch no way to take the value above it.
fn best_score(tree: Tree, setting: Setting) -> Score {
  var best = Map<(GroupId, Value), Score>()
  for id in reverse 0..tree.groups.size {
    children = tree.groups.keys().filter(child => tree.parent(child) == id)
    may_change = not children.is_empty() and not setting.pins.has(id)
    must_inherit = setting.pins.has(id) and not setting.overrides.has(id)
    allowed = all_values.filter(value => may_change or value == value_of(tree, setting, id))
    for above in all_values {
      scores = allowed.filter_map(value => {
        if must_inherit and value != above { return none }
        if children.any(child => not best.has((child, value))) { return none }
        some(
          total(
            [score(tree, setting, id, above, value)] + children.map(child => best[(child, value)])
          )
        )
      })

      if scores.min() is some(least) { best[(id, above)] = least }
    }
  }

  best[(tree.top, :text(setting.default))]
}

fn planned_score(tree: Tree, setting: Setting) -> Score {
  values = best_values(tree, setting, free_groups(tree, setting, setting.pins), setting.pins)
  total(values.map((id, value) => {
    above = tree.parent(id).map(parent => values[parent]) else :text(setting.default)
    score(tree, setting, id, above, value)
  }))
}

test "no plan is better, even on a tie" (seed: u64) {
  has_pins = each(false, true)
  for size in 1..=30 {
    (tree, setting) = grow(seeds_from(seed, size), has_pins)
    expect planned_score(tree, setting) == best_score(tree, setting)
  }
}

test "a plan never has more overrides, even before tidy.stet checks it" (seeds: List<Seed>) {
  (tree, setting) = grow(seeds, has_pins: each(false, true))
  expect planned_score(tree, setting).0 <= setting.overrides.size
}
