import test_tabs { css, open_tab }
import ./steps { group_names, select, totals, values }

with test_tabs

test "a new group needs a name, inherits everything, and can be renamed" {
  tab = open_tab("/")
  select(tab, "Robotics")
  tab.click("Add group")
  tab.type("Name", "  ")
  expect tab.is_disabled("Add")
  tab.type("Name", "Arms")
  tab.press("enter")
  expect totals(tab) == "23 groups · 35 overrides"
  expect values(tab)[2] == "Proxy empty Robotics"

  tab.click("Rename")
  expect tab.value("Name") == "Arms"
  tab.type("Name", "Grippers")
  tab.click("Save")
  expect group_names(tab)[18..21] == ["Robotics", "Grippers", "Lisbon"]
}

test "deleting a group says what goes with it" {
  tab = open_tab("/")
  expect tab.is_disabled("Delete")
  select(tab, "Berlin")
  tab.click("Delete")
  expect tab.is_visible("That removes 4 groups and 10 overrides.")
  tab.click("Delete group")
  expect totals(tab) == "18 groups · 25 overrides" and tab.texts(css("h2")) == ["Europe"]

  tab.click("Undo")
  select(tab, "Legal")
  tab.click("Redo")
  expect tab.texts(css("h2")) == ["Northwind"]
}
