import test_tabs { BrowserTab, css, open_tab }
import ./steps { plan_move, select, set_value, totals }

with test_tabs

type Pending = tidy | carrying_move | new_value

fn begin(tab: BrowserTab, pending: Pending) {
  match pending {
    :tidy => {
      tab.click("Tidy")
      tab.click("Tidy Proxy")
    }
    :carrying_move => {
      plan_move(tab, "Support", "Berlin")
      tab.click("Carry the old values")
    }
    :new_value => {
      tab.click("Change Proxy")
      tab.click("Set to empty")
    }
  }
}

test "Cancel and Escape leave the outline, what's saved and the history as they were" {
  set_time_limit(120s)
  tab = open_tab("/")
  set_value(tab, "Support", "Language", "Spanish")
  (rows, saved) = (tab.texts(css("[role=treeitem]")), tab.stored(:unsent, "organization"))
  begin(tab, each(Pending.tidy, :carrying_move, :new_value))
  expect tab.is_visible("Cancel") and tab.stored(:unsent, "organization") == saved

  if each(true, false) { tab.click("Cancel") } else { tab.press("escape") }
  expect not tab.is_visible("Cancel")
  expect tab.texts(css("[role=treeitem]")) == rows and tab.stored(:unsent, "organization") == saved
  tab.click("Undo")
  expect totals(tab) == "22 groups · 35 overrides" and tab.is_disabled("Undo")
}

test "another tab's change cancels whatever was about to be done here" {
  set_time_limit(120s)
  (first, second) = (open_tab("/"), open_tab("/"))
  select(first, "Support")
  begin(first, each(Pending.tidy, :carrying_move, :new_value))
  expect first.is_visible("Cancel")
  set_value(second, "Austin", "Language", "Spanish")
  expect not first.is_visible("Cancel")
  expect first.texts(css("[role=treeitem]")) == second.texts(css("[role=treeitem]"))
}
