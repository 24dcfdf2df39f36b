import ./fixtures { setting_of }

// Group n + 1 has the nth of these parents and names. Each of `changed` loses its override.
fn ambiguous_among(groups: [(GroupId, Str)], changed: [GroupId]) -> Text? {
  var tree = Tree(0, "Top")
  for at, (parent, name) in groups { tree.add(at + 1, parent, name) }
  before = Org(tree, [setting_of(changed.map(id => (id, "d")))])
  first_ambiguous_path(before, Org(tree, [setting_of([])]), ambiguous_groups(tree))
}

test "a row is ambiguous if its whole path is another group's, however that comes about" {
  expect ambiguous_among([(0, "A"), (0, "A"), (1, "B"), (2, "B")], [3]) == "Top › A › B"
  expect ambiguous_among([(0, "A"), (1, "B"), (0, "A › B")], [3]) == "Top › A › B"
  expect ambiguous_among([(0, "A ›"), (1, "B"), (0, "A"), (3, "› B")], [2]) == "Top › A › › B"

  expect ambiguous_among([(0, "A"), (0, "A"), (1, "B"), (2, "C")], [0, 3, 4]) is none
  expect ambiguous_among([(0, "A"), (0, "B"), (1, "C"), (2, "C")], [3, 4]) is none
}

test "names read the same if they differ only in what can't be seen" {
  for other in ["Évry 2 ", "Évry  2", "Évry\u{a0}2", "Év\u{200b}ry 2", "E\u{301}vry 2"] {
    expect ambiguous_among([(0, "Évry 2"), (0, other)], [2]) == "Top › {other}"
  }

  for other in ["évry 2", "Evry 2", "Évry2"] {
    expect ambiguous_among([(0, "Évry 2"), (0, other)], [1, 2]) is none
  }
}

test "the ambiguous path that's given is the first in the checklist's order" {
  groups = [(0, "A"), (1, "Deep"), (1, "Deep"), (0, "Z"), (0, "Z"), (0, "M"), (0, "M")]
  expect ambiguous_among(groups, [1, 2, 4, 7]) == "Top › M"
}
