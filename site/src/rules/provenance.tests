import ./fixtures { Seed, grow, setter_of }

test "every group's trail has one winner, which is the source that it names" (seeds: List<Seed>) {
  (tree, setting) = grow(seeds)
  for id, _ in tree.groups {
    setter = setter_of(tree, setting, id)
    own = setter.map(group => setting.overrides[group]) else :text("d")
    expect levels(tree, setting, id).filter(level => level.wins)
      == [Level { group: setter, own, wins: true }]
    named: Text = match setter {
      none => "Default"
      some(group) if group == id => "Set here"
      some(group) => "Group {group}"
    }

    expect describe_source(tree, setting, id) == named
  }
}
