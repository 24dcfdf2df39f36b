import json
import test_tabs { open_tab }
import ./rules/org { Org }
import ./rules/org_file
import ./rules/tree { Tree }
import ./steps {
  drop_file, export_json, group_names, import_json, pick_from_file_menu, row, set_value, toggle_pin,
  totals,
}

with test_tabs

test "what's exported can be imported again, after starting from scratch" {
  tab = open_tab("/")
  set_value(tab, "Support", "Language", "Spanish")
  exported = export_json(tab)
  pick_from_file_menu(tab, "Start from scratch…")
  tab.click("Replace")
  expect totals(tab) == "1 group · 0 overrides" and tab.is_visible("There are no settings yet.")

  pick_from_file_menu(tab, "Import JSON…")
  drop_file(tab, "settings.json", exported)
  expect tab.is_visible("Northwind (22 groups) will replace My organization (1 group).")
  tab.click("Replace")
  expect totals(tab) == "22 groups · 36 overrides" and group_names(tab).size == 22
  expect row(tab, "Platform")[2] == "Proxy: empty (set here)"
}

test "a pin is exported under its setting's new name, and refused under the old one" {
  set_time_limit(120s)
  tab = open_tab("/")
  toggle_pin(tab, "Finance", "Proxy")
  tab.click("Edit the Proxy setting")
  tab.type("Name", "Gateway")
  tab.click("Save")
  exported = export_json(tab)
  var file = json.decode<org_file.OrgFile>(exported)
  expect json.encode(file).contains(
    `"name":"Finance","overrides":{"Time zone":"CET","Screen lock":"5 min"},"pinned":["Gateway"]`
  )

  toggle_pin(tab, "Finance", "Gateway")
  pick_from_file_menu(tab, "Import JSON…")
  for edit entry in file.groups {
    if entry.name == "Finance" { entry.pinned = ["Proxy"] }
  }

  drop_file(tab, "stale.json", json.encode(file))
  expect tab.is_disabled("Replace")
    and tab.is_visible(
      "That file can't be imported. Finance pins “Proxy”, which isn't one of the file's settings."
    )

  drop_file(tab, "settings.json", exported)
  tab.click("Replace")
  expect totals(tab) == "22 groups · 35 overrides · 1 pin"
  expect row(tab, "Finance")[2] == "Gateway: eu.proxy (inherited, pinned)"
}

test "a bad file says what's wrong, and takes the place of a good one" {
  tab = open_tab("/")
  pick_from_file_menu(tab, "Import JSON…")
  drop_file(tab, "good.json", `{"defaults": {}, "groups": [{"id": 7, "name": "Acme"}]}`)
  expect not tab.is_disabled("Replace")
  drop_file(tab, "bad.json", `{"defaults": {}, "groups": []}`)
  expect tab.is_visible("That file can't be imported. Exactly one group has to have no parent.")
  expect tab.is_disabled("Replace")
}

test "a file that isn't UTF-8 is refused" {
  tab = open_tab("/")
  pick_from_file_menu(tab, "Import JSON…")
  drop_file(tab, "utf16.json", [0xff, 0xfe, 0x7b, 0x00, 0x7d, 0x00])
  expect tab.is_visible("That file can't be imported. It isn't UTF-8 text.")
  expect tab.is_disabled("Replace")
}

test "loading the sample asks first, and can be undone" {
  tab = open_tab("/")
  set_value(tab, "Support", "Language", "Spanish")
  pick_from_file_menu(tab, "Load the sample…")
  tab.click("Cancel")
  expect totals(tab) == "22 groups · 36 overrides"
  pick_from_file_menu(tab, "Load the sample…")
  tab.click("Replace")
  expect totals(tab) == "22 groups · 35 overrides"
  tab.click("Undo")
  expect totals(tab) == "22 groups · 36 overrides"
}

// The proofs assume that the browser's JSON parser agrees with Stet's. JavaScript sorts keys that
// look like numbers, gives some others a meaning, and rounds large numbers.
test "awkward names, ids and values outlast an import, a reload and an export" {
  (top, team) = (-1, 9_007_199_254_740_993)
  var org = Org(Tree(top, "Top"))
  org.add_group(team, top, "Team")
  org.add_group(0, top, "Other team")
  for name in ["b", "10", "2", "__proto__", "constructor", "null", "\"\\\n😀 "] {
    org.add_setting(name, " ")
    org.set(name, top, :text(name))
    org.set(name, team, :empty)
  }

  tab = open_tab("/")
  import_json(tab, org_file.encode(org))
  tab.reload()
  expect org_file.decode(export_json(tab)) == org
}

test "the question about starting over goes once another tab has made a change" {
  set_time_limit(120s)
  (first, second) = (open_tab("/"), open_tab("/"))
  pick_from_file_menu(first, "Start from scratch…")
  expect first.is_visible("Replace Northwind?")
  set_value(second, "Support", "Language", "Spanish")
  expect not first.is_visible("Replace Northwind?")
}
