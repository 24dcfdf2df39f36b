import ./fixtures { setting_of, tree_of }

test "a value keeps its color when another goes" {
  tree = tree_of([0, 0])
  var hues = Hues(Org(tree, [setting_of([(0, "a"), (1, "b")])]))
  hues.extend(Org(tree, [setting_of([(0, "c"), (1, "b"), (2, "d")])]))
  expect ["b", "c", "d"].map(text => hues.get("Proxy", :text(text))) == [2, 3, 0]
}
