import ./fixtures { Seed, grow }

fn with_groups(groups: Str) -> Org {
  decode(`{"defaults": {"Proxy": "auto"}, "groups": [` + groups + "]}")
}

fn refusal(groups: Str) -> Text {
  _ = with_groups(groups) catch bad { return bad.reason }
  "accepted"
}

const top = `{"id": 1, "name": "Top"}`

test "an organization reads back as it was, empty values included" (seeds: List<Seed>) {
  (tree, setting) = grow(seeds)
  org = Org(tree, [setting, Setting { name: "Banner", default: "Hello" }])
  expect decode(encode(org)) == org
}

test "an empty string is an override, and a child may come before its parent" {
  org = with_groups(`{"id": 2, "parent": 1, "name": "A", "overrides": {"Proxy": ""}}, ` + top)
  expect org.settings[0].overrides.get(2) == Value.empty and org.override_count() == 1
}

test "groups that don't form one tree are refused" {
  expect refusal("") == "Exactly one group has to have no parent."
  expect refusal(top + `, {"id": 2, "name": "A"}`) == "Exactly one group has to have no parent."
  expect refusal(top + `, {"id": 1, "parent": 1, "name": "A"}`) == "Two groups have the id 1."
  for parent in [2, 9] {
    expect refusal(top + `, {"id": 2, "name": "A", "parent": ` + "{parent}}")
      == "The parents of A don't lead up to Top."
  }
}

test "an override that can't be understood is refused, and not dropped" {
  expect refusal(`{"id": 1, "name": "Top", "overrides": {"Prxy": "a"}}`)
    == "Top overrides “Prxy”, which has no default."
  expect refusal(`{"id": 1, "name": "Top", "overides": {"Proxy": "a"}}`).contains("overides")
  expect refusal(`{"id": 1, "name": "Top", "overrides": {"Proxy": null}}`)
    == `"groups[0].overrides.*": is null`
}

test "a file from before pins has none, and is written as it always was" {
  org = with_groups(top)
  expect org.pin_count() == 0
  expect json.encode(OrgFile.of(org))
    == `{"defaults":{"Proxy":"auto"},"groups":[{"id":1,"name":"Top","overrides":{}}]}`
}

test "a setting that's pinned twice counts once" {
  org = with_groups(`{"id": 1, "name": "Top", "pinned": ["Proxy", "Proxy"]}`)
  expect org.pin_count() == 1 and org.override_count() == 0
  expect json.encode(OrgFile.of(org)).contains(`"pinned":["Proxy"]`)
}

test "a pin that can't be understood is refused, and not dropped" {
  expect refusal(`{"id": 1, "name": "Top", "pinned": ["Proxy", "proxy"]}`)
    == "Top pins “proxy”, which isn't one of the file's settings."
  expect refusal(`{"id": 1, "name": "Top", "pinned": "Proxy"}`).contains("pinned")
  expect refusal(`{"id": 1, "name": "Top", "pinned": []}`) == "accepted"
}

test "a setting needs a name and a default" {
  expect decode(`{"defaults": {" ": "a"}, "groups": [` + top + "]}") fails BadFile { .. }
  expect decode(`{"defaults": {"Proxy": ""}, "groups": [` + top + "]}") fails BadFile { .. }
}

// The claims are about calls that return, so this is what shows that reading never panics or hangs.
test "every list of four groups is either read or refused" {
  parents: List<GroupId?> = [none, 0, 1, 2, 3]
  entries = parents.flat_map(parent => List.filled_by(4, id => Entry { id, parent, name: "A" }))
  var accepted = 0
  for number in 0..entries.size.pow(4) {
    groups = List.filled_by(4, place => entries[number / entries.size.pow(place) % entries.size])
    _ = OrgFile { defaults: Map(), groups }.org() catch _ { continue }
    accepted += 1
  }

  // Four groups can form 64 trees, and each can be listed in 24 orders.
  expect accepted == 64 * 24
}

test "any names, ids and texts are exported and imported as they were" (
  id: GroupId,
  name: Name,
  default: Filled,
  own: Value?,
  is_pinned: Bool,
) {
  var org = Org(Tree(id, name))
  org.add_setting(name, default)
  org.set(name, id, own)
  org.set_pin(name, id, is_pinned)
  expect decode(encode(org)) == org
}
