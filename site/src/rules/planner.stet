// Chooses the value that each group should have, so that the fewest overrides are needed.
//
// Nothing here is proved, and nothing needs to be: tidy.stet keeps its promises whatever is chosen.
// A mistake here could only leave more overrides than necessary.
import ./setting { Setting, Value }
import ./tree { GroupId, Tree }

// Costs compare field by field. Of the arrangements with the fewest overrides, the best rewrites
// the fewest, and then changes the fewest upper groups' values. So a value rises no higher than it
// has to.
data Cost { overrides: Int = 0, rewrites: Int = 0, changed_values: Int = 0 }
Cost is Ordered

fn Cost.plus(self, other: Cost) -> Cost {
  Cost {
    overrides: @overrides + other.overrides,
    rewrites: @rewrites + other.rewrites,
    changed_values: @changed_values + other.changed_values,
  }
}

fn Cost.minus(self, other: Cost) -> Cost {
  Cost {
    overrides: @overrides - other.overrides,
    rewrites: @rewrites - other.rewrites,
    changed_values: @changed_values - other.changed_values,
  }
}

// The least that a branch can cost, for each thing that its first group could do.
type Options {
  best_override: Value,
  overriding: Cost,
  // The cost of inheriting each value that's in use somewhere in the branch.
  inheriting: Map<Value, Cost>,
  // All other values cost the same. This is none if the group has to keep its value.
  inheriting_other: Cost?,
}

// Returns none if a group that's handed this value does better to override it.
fn Options.cost_of_inheriting(self, value: Value) -> Cost? {
  cost = @inheriting.get(value) else try @inheriting_other
  if cost <= @overriding { cost } else { none }
}

fn Options.cost_under(self, value: Value) -> Cost { @cost_of_inheriting(value) else @overriding }

fn Options.cost_under_other(self) -> Cost { min(@inheriting_other else @overriding, @overriding) }

fn cost_of_writing(own: Value?, wanted: Value?) -> Cost {
  Cost { overrides: Int(wanted is not none), rewrites: Int(own != wanted) }
}

// A group that has to keep its value can only write it, or inherit just that.
fn options_keeping(value: Value, own: Value?, must_override: Bool, children: [Options]) -> Options {
  var cost_below = Cost {}
  for child in children { cost_below = cost_below.plus(child.cost_under(value)) }

  var inheriting = Map<Value, Cost>()
  if not must_override {
    inheriting[value] = cost_below.plus(cost_of_writing(own, none))
  }

  overriding = cost_below.plus(cost_of_writing(own, value))
  Options { best_override: value, overriding, inheriting, inheriting_other: none }
}

// A free group has `value` now, but may take any value that's in use in its branch.
fn options_for(value: Value, own: Value?, children: [Options]) -> Options {
  // What it costs for the group to have each candidate value, or any other, before its own override
  // is counted.
  changing = Cost { changed_values: 1 }
  var other_cost = changing
  for child in children { other_cost = other_cost.plus(child.cost_under_other()) }
  var costs = Map<Value, Cost>()
  costs[value] = other_cost.minus(changing)

  // A child only adjusts the cost of the values that it uses, so a wide branch is quick.
  for child in children {
    for used, _ in child.inheriting {
      edit cost = costs.get_or_insert(used, other_cost)
      cost = cost.plus(child.cost_under(used)).minus(child.cost_under_other())
    }
  }

  overriding_costs =
    costs.map((candidate, cost) => (candidate, cost.plus(cost_of_writing(own, candidate))))
  (best_override, overriding) =
    overriding_costs.min_by(pair => pair.1) else panic("`value` is a candidate")
  removing = cost_of_writing(own, none)
  Options {
    best_override,
    overriding,
    inheriting: Map.of_pairs(costs.map((candidate, cost) => (candidate, cost.plus(removing)))),
    inheriting_other: other_cost.plus(removing),
  }
}

// Only the `free` groups may get another value, and the `held` ones keep their overrides.
pub fn best_values(
  tree: Tree,
  setting: Setting,
  free: Set<GroupId>,
  held: Set<GroupId>,
) -> Map<GroupId, Value> {
  order = tree.top_down()
  children = tree.children()

  var options = Map<GroupId, Options>()
  for id in reverse order {
    below = children[id].map(child => options[child])
    (value, own) = (setting.value(tree, id), setting.overrides.get(id))
    options[id] = if free.has(id) {
      options_for(value, own, below)
    } else {
      // A held group keeps its override, even one that only repeats the value above it.
      must_override = own is not none and held.has(id)
      options_keeping(value, own, must_override, below)
    }
  }

  var values = Map<GroupId, Value>()
  for id in order {
    above: Value = if tree.parent(id) is some(parent) {
      values[parent]
    } else {
      :text(setting.default)
    }

    inherits = options[id].cost_of_inheriting(above) is not none
    values[id] = if inherits { above } else { options[id].best_override }
  }

  values
}
