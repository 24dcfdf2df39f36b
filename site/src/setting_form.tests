import test_tabs { open_tab, role }
import ./rules/org { Org }
import ./rules/org_file
import ./rules/tree { Tree }
import ./steps { import_json, open_with, row, saved_org, totals, values }

with test_tabs

test "a new setting needs a default, and a name of its own" {
  tab = open_tab("/")
  tab.click("Add setting")
  tab.type("Name", "Printer")
  expect tab.is_disabled("Save")
  tab.type("Default", "Lobby")
  tab.type("Name", "proxy ")
  expect tab.is_disabled("Save") and tab.is_visible("Another setting has that name.")
  tab.type("Name", "Printer")
  tab.click("Save")
  expect row(tab, "Sales")[5] == "Printer: Lobby (inherited)"
}

test "a setting can be renamed, given another default and deleted" {
  tab = open_tab("/")
  tab.click("Edit the Language setting")
  tab.type("Name", "Locale")
  tab.type("Default", "Welsh")
  tab.click("Save")
  expect values(tab)[1] == "Locale Welsh Default"
  expect row(tab, "Robotics")[1] == "Locale: English (set here)"

  tab.click("Edit the Locale setting")
  tab.click("Delete this setting and its 7 overrides")
  expect totals(tab) == "22 groups · 28 overrides" and values(tab).size == 4
}

test "renaming a setting leaves its default as it was" {
  tab = open_with(Org(Tree(1, "Top"), [Setting { name: "Prompt", default: "$ " }]))
  tab.click("Edit the Prompt setting")
  tab.type("Name", "Shell prompt")
  tab.click("Save")
  expect saved_org(tab).settings == [Setting { name: "Shell prompt", default: "$ " }]
}

test "imported names that differ only in case can be kept, and each field has its own line breaks" {
  set_time_limit(120s)
  tab = open_tab("/")
  var org = Org(Tree(1, "Top"))
  for name in ["Proxy", "proxy"] { org.add_setting(name, "a\r\nb\nc") }
  import_json(tab, org_file.encode(org))

  tab.click("Edit the proxy setting")
  tab.type("Name", "PROXY")
  expect tab.is_visible("Another setting has that name.") and tab.is_disabled("Save")
  tab.type("Name", "proxy")
  tab.press_in(role(:field, "Default"), "ctrl+End")
  tab.press("!")
  tab.click("Save")

  tab.click("Edit the Proxy setting")
  tab.press_in(role(:field, "Default"), "x")
  tab.press("Backspace")
  tab.click("Save")
  expect saved_org(tab).settings == [
    Setting { name: "Proxy", default: "a\r\nb\nc" },
    Setting { name: "proxy", default: "a\nb\nc!" },
  ]
}
