// Acme (1) has East (2) and West (3). East has Boston (4), which has Sales (5).
fn acme() -> Tree {
  var tree = Tree(1, "Acme")
  tree.add(2, 1, "East")
  tree.add(3, 1, "West")
  tree.add(4, 2, "Boston")
  tree.add(5, 4, "Sales")
  tree
}

expect acme().path(5) == [1, 2, 4, 5]
expect acme().branch(2) == [2, 4, 5]
expect acme().outside(2) == Set.of([1, 3]) and acme().outside(1).is_empty()
expect acme().upper_groups() == Set.of([1, 2, 4])
expect acme().children()[1] == [2, 3]

test "a group moves with everything below it" {
  tree = acme().moved(Move { group: 2, parent: 3 })
  expect tree.path(5) == [1, 3, 2, 4, 5]
  expect tree.top_down() == [1, 3, 2, 4, 5]
}

test "a group can't go inside itself, and the top can't move" {
  for (group, parent) in [(2, 2), (2, 5), (1, 3), (9, 1), (2, 9)] {
    expect not acme().allows(Move { group, parent })
  }
}

test "removing a group removes its branch, and a new id is still free" {
  expect acme().without(2).groups.keys() == [1, 3]
  expect acme().without(2).unused_id() == 4
}

test "the outline has each branch whole, and its groups in the order that people sort names" {
  var tree = acme()
  for (id, name) in [(6, "Site 10"), (7, "site 9"), (8, "Évry"), (9, "Boston")] {
    tree.add(id, 2, name)
  }

  positions = tree.positions()
  expect [1, 2, 4, 5, 9, 8, 7, 6, 3].map(id => positions[id]) == [0, 1, 2, 3, 4, 5, 6, 7, 8]
}
