import test_tabs { TabStorageArea, open_blank_tab, open_tab, role }
import ./steps { row, set_value, totals }

with test_tabs

test "a change can be undone and redone, and outlasts a reload" {
  tab = open_tab("/")
  set_value(tab, "Support", "Language", "Spanish")
  tab.click("Undo")
  expect row(tab, "Support")[1] == "Language: English (inherited)"
  tab.click("Redo")
  tab.reload()
  expect row(tab, "Support")[1] == "Language: Spanish (set here)"
  expect row(tab, "Platform")[2] == "Proxy: empty (set here)"
}

test "another tab's change closes the form here, and can't be undone from here" {
  (first, second) = (open_tab("/"), open_tab("/"))
  set_value(first, "Support", "Language", "Spanish")
  first.click("Change Proxy")
  expect first.is_visible("Save")
  set_value(second, "Support", "Proxy", "us.proxy")
  expect not first.is_visible("Save") and first.is_disabled("Undo")
  expect row(first, "Support")[1..3]
    == ["Language: Spanish (set here)", "Proxy: us.proxy (set here)"]
}

test "a damaged save is reported, and the sample is shown" {
  tab = open_tab("/")
  tab.store(each(TabStorageArea.unsent, :local), "organization", `{"defaults": {}, "groups": []}`)
  tab.reload()
  expect tab.has_text(role(:alert), "couldn't be read")
  expect totals(tab) == "22 groups · 35 overrides"
}

test "a tab that slept through another's change catches up, and doesn't tidy it away" {
  tab = open_tab("/")
  set_value(tab, "Support", "Language", "Spanish")
  newer = (tab.stored(:unsent, "organization") else "").replace("Spanish", "Welsh")
  tab.hide()
  tab.store(:unsent, "organization", newer, is_heard: false)
  tab.show()
  tab.click("Tidy")
  tab.click("Apply tidy")
  tab.reload()
  expect row(tab, "Support")[1] == "Language: Welsh (set here)"
}

test "leaving the tab and coming back loses no work, even work that couldn't be saved" {
  tab = open_tab("/")
  set_value(tab, "Support", "Language", "Spanish")
  tab.set_storage_full(each(false, true))
  set_value(tab, "Support", "Language", "Scottish Gaelic")
  tab.hide()
  tab.show()
  expect row(tab, "Support")[1] == "Language: Scottish Gaelic (set here)" and tab.is_enabled("Undo")
}

test "a change is saved in the one area that outlasts a crash" {
  tab = open_tab("/")
  set_value(tab, "Support", "Language", "Spanish")
  expect (tab.stored(:unsent, "organization") else "").contains("Spanish")
}

test "an earlier version's save is opened until a new one has taken its place" {
  tab = open_blank_tab()
  tab.store(
    :local,
    "organization",
    `{"defaults": {"A": "a"}, "groups": [{"id": 1, "name": "Top"}]}`,
  )
  tab.visit("/")
  is_full = each(true, false)
  tab.set_storage_full(is_full)
  set_value(tab, "Top", "A", "b")
  tab.reload()
  expect row(tab, "Top") == [if is_full { "A: a (inherited)" } else { "A: b (set here)" }]
}

test "work that couldn't be saved isn't left without a question" {
  tab = open_tab("/")
  tab.set_storage_full(true)
  set_value(tab, "Support", "Language", "Spanish")
  tab.reload()
  expect tab.browser_messages() == ["Leave site?"]
}

test "a tab whose save once failed doesn't erase what another has saved since" {
  (first, second) = (open_tab("/"), open_tab("/"))
  first.set_storage_full(true)
  set_value(first, "Support", "Language", "Spanish")
  first.set_storage_full(false)
  set_value(second, "Support", "Proxy", "us.proxy")
  set_value(first, "Support", "Language", "Welsh")
  second.reload()
  expect row(second, "Support")[2] == "Proxy: us.proxy (set here)"
  expect row(first, "Support")[1] == "Language: Welsh (set here)"
}

test "the open organization stays if the saved one is cleared or damaged" {
  tab = open_tab("/")
  set_value(tab, "Support", "Language", "Spanish")
  tab.store(:unsent, "organization", each(none, some("junk")))
  expect row(tab, "Support")[1] == "Language: Spanish (set here)"
}
