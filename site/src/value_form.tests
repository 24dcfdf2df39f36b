import test_tabs { css, open_tab }
import ./steps { row, select, set_value, totals, values }

with test_tabs

test "a new value reaches the groups that inherit it, as the form says" {
  tab = open_tab("/")
  select(tab, "Americas")
  tab.click("Change Proxy")
  expect tab.is_checked("Inherit") and tab.is_visible("No group's value changes.")
  tab.type("New value", " us.proxy ")
  expect tab.is_visible("The value changes for 5 groups.")
  tab.click("Save")
  expect row(tab, "Support")[2] == "Proxy: us.proxy (inherited)"
  expect row(tab, "Platform")[2] == "Proxy: empty (set here)"
  expect totals(tab) == "22 groups · 36 overrides"
}

test "a cleared field is taken neither for empty nor for inherited" {
  tab = open_tab("/")
  tab.double_click(css(".cell .value", text: "1 min"))
  expect tab.value("New value") == "1 min"
  tab.type("New value", " ")
  tab.press("enter")
  expect tab.is_disabled("Save")
  tab.click("Set to empty")
  tab.click("Save")
  expect values(tab)[3] == "Screen lock empty Set here"

  tab.click("Change Screen lock")
  expect tab.is_checked("Set to empty")
  expect tab.texts(css(".choice"))[0] == "Inherit 15 min"
  tab.click("Inherit")
  tab.click("Save")
  expect values(tab)[3] == "Screen lock 15 min Northwind"
}

test "the word empty is just a text" {
  tab = open_tab("/")
  select(tab, "Platform")
  expect tab.count(css(".values .blank")) == 1
  set_value(tab, "Platform", "Proxy", "empty")
  expect tab.count(css(".values .blank")) == 0
}

test "a form that's left half filled changes nothing, and starts afresh" {
  tab = open_tab("/")
  tab.click("Change Language")
  tab.type("New value", "Welsh")
  tab.click("Cancel")
  expect tab.is_disabled("Undo")
  tab.click("Change Language")
  expect tab.value("New value") == ""
}
