import test_tabs { open_tab }
import ./steps { row, set_value }

with test_tabs

test "a change can be undone and redone, and outlasts a reload" {
  tab = open_tab("/")
  set_value(tab, "Support", "Language", "Spanish")
  tab.click("Undo")
  expect row(tab, "Support")[1] == "Language: English (inherited)"
  tab.click("Redo")
  tab.reload()
  expect row(tab, "Support")[1] == "Language: Spanish (set here)"
  expect row(tab, "Platform")[2] == "Proxy: empty (set here)"
}

test "another tab's change closes the form here, and can't be undone from here" {
  (first, second) = (open_tab("/"), open_tab("/"))
  set_value(first, "Support", "Language", "Spanish")
  first.click("Change Proxy")
  expect first.is_visible("Save")
  set_value(second, "Support", "Proxy", "us.proxy")
  expect not first.is_visible("Save") and first.is_disabled("Undo")
  expect row(first, "Support")[1..3]
    == ["Language: Spanish (set here)", "Proxy: us.proxy (set here)"]
}
