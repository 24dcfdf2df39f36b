import ./fixtures { setting_of, tree_of }

test "a group takes the nearest override above it, or else the default" {
  chain = tree_of([0, 1, 2, 3])
  proxy = setting_of([(1, "a"), (3, "b")])
  expect [0, 2, 4].map(id => proxy.value(chain, id)) == [:text("d"), :text("a"), :text("b")]
  expect [0, 1, 2, 3, 4].map(id => proxy.source(chain, id)) == [none, 1, 1, 3, 3]
  expect proxy.inherited(chain, 3) == :text("a")
}

test "an empty override hides the value above, until it's removed" {
  chain = tree_of([0, 1])
  var proxy = setting_of([(0, "a"), (1, "")])
  expect proxy.value(chain, 2) == :empty and proxy.source(chain, 2) == 1
  proxy.set(1, none)
  expect proxy.value(chain, 2) == :text("a")
}
