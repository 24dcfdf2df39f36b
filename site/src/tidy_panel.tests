// The list of what a tidy would do or did, and Undo tidy.
import test_tabs { BrowserTab, css, open_tab }
import ./rules/org { Org }
import ./rules/tree { Tree }
import ./steps { open_with, rename, row, select, set_value, totals, values }

with test_tabs

const sample_steps: List<Text> = [
  "Lifted CET to Berlin from Finance, Legal and Robotics.",
  "Removed Central from Support, which inherits it from Austin.",
  "The value at Berlin changed from UTC to CET",
  "Lifted French to Montréal from Design and Research.",
  "Removed German from Legal, which inherits it from Berlin.",
  "The value at Montréal changed from English to French",
  "Removed eu.proxy from Sales, which inherits it from Europe.",
  "Lifted 5 min to Europe from Lisbon, Finance, Legal and Robotics.",
  "Removed 10 min from Europe, where no bottom-level group needs it.",
  "Removed 15 min from Platform, which inherits it from Northwind.",
  "The value at Europe changed from 10 min to 5 min",
  "The value at Berlin changed from 10 min to 5 min",
  "Lifted empty to Tokyo from Kiosks, Retail and Showroom.",
  "Added Staff only at Logistics, so that it keeps its value.",
  "The value at Tokyo changed from Staff only to empty",
]

test "a tidy is previewed in the list and in the outline, and can be canceled" {
  tab = open_tab("/")
  expect tab.texts(css(".spare")) == ["−12"]
  tab.click("Tidy")
  expect tab.texts(css("h2")) == ["35 → 23 overrides"]
  expect tab.attribute(css(".gauge > div"), "style") == "width: 65%;"
  expect tab.texts(css(".report .number")) == ["8 → 5", "7 → 5", "7 → 6", "8 → 3", "5 → 4"]
  expect tab.texts(css(".report li")) == sample_steps.map(
    step => step
      .replace("Lifted", "Lift")
      .replace("Removed", "Remove")
      .replace("Added", "Add")
      .replace("changed", "changes")
  )
  expect row(tab, "Berlin")[0] == "Time zone: CET (would be written)"
  expect row(tab, "Berlin")[3] == "Screen lock: 5 min (would change)"
  expect row(tab, "Retail")[4] == "Login banner: empty (would be removed)"

  tab.click("Cancel")
  expect row(tab, "Berlin")[0] == "Time zone: UTC (inherited)"
  expect totals(tab) == "22 groups · 35 overrides"
}

test "a tidy lists what it did, even after a double click, and is undone in one step" {
  tab = open_tab("/")
  tab.click("Tidy")
  tab.double_click("Apply tidy")
  expect tab.texts(css("h2")) == ["35 → 23 overrides"]
  expect tab.texts(css(".report li")) == sample_steps
  expect totals(tab) == "22 groups · 23 overrides"
  expect row(tab, "Retail")[4] == "Login banner: empty (inherited)"
  expect row(tab, "Logistics")[4] == "Login banner: Staff only (set here)"

  select(tab, "Legal")
  expect values(tab)[0] == "Time zone CET Berlin"
  tab.click("Show what the tidy did")
  expect tab.texts(css(".report li")) == sample_steps

  tab.click("Undo tidy")
  expect not tab.is_visible("Show what the tidy did")
  expect totals(tab) == "22 groups · 35 overrides" and tab.is_disabled("Undo")
}

test "Undo tidy isn't offered when it would undo a later edit" {
  set_time_limit(120s)
  tab = open_tab("/")
  tab.click("Tidy")
  tab.click("Apply tidy")
  set_value(tab, "Kiosks", "Screen lock", "never")
  set_value(tab, "Kiosks", "Screen lock", "1 min")
  tab.click("Show what the tidy did")
  expect not tab.is_visible("Undo tidy")
}

// Each of these leaves the organization as it found it.
type Detour = look_around | edit_and_edit_back | edit_and_undo | undo_and_redo | other_tab

fn take_detour(tab: BrowserTab, detour: Detour) {
  match detour {
    :look_around => select(tab, "Legal")
    :edit_and_edit_back => {
      set_value(tab, "Kiosks", "Screen lock", "never")
      set_value(tab, "Kiosks", "Screen lock", "1 min")
    }
    :edit_and_undo => {
      set_value(tab, "Kiosks", "Screen lock", "never")
      tab.click("Undo")
    }
    :undo_and_redo => if tab.is_enabled("Undo") {
      tab.click("Undo")
      tab.click("Redo")
    }
    :other_tab => take_detour(open_tab("/"), :edit_and_undo)
  }
}

test "whenever Undo tidy is offered, it brings back just what was there before the tidy" {
  set_time_limit(120s)
  tab = open_tab("/")
  untidy = tab.texts(css("[role=treeitem]"))
  tab.click("Tidy")
  tab.click("Apply tidy")
  take_detour(tab, Detour.all[each(0..Detour.all.size)])
  tab.click("Show what the tidy did")
  if not tab.is_visible("Undo tidy") { return }
  tab.click("Undo tidy")
  expect tab.texts(css("[role=treeitem]")) == untidy
}

test "however an applied tidy's list is reached, a warning is in view beside its download" {
  set_time_limit(120s)
  tab = open_tab("/")
  tab.click("Tidy")
  tab.click("Apply tidy")
  take_detour(tab, Detour.all[each(0..Detour.all.size)])
  tab.click("Show what the tidy did")
  for (width, height) in [(1280, 800), (900, 400), (360, 740)] {
    tab.resize(width, height)
    warning = tab.bounding_box(css(".panel p", showing: "Download the checklist now."))
    (button, list) = (tab.bounding_box("Download checklist"), tab.bounding_box(css(".panel-body")))
    expect list.y + list.height <= warning.y and warning.y + warning.height <= F64(height)
    expect (button.y - warning.y).abs() < warning.height + button.height
  }
}

test "a step says which of two teams with one name it's about" {
  set_time_limit(120s)
  tab = open_tab("/")
  rename(tab, "Support", "Sales")
  tab.click("Tidy")
  tab.click("Apply tidy")
  expect tab.texts(css(".report li"))[6]
    == "Removed eu.proxy from Lisbon › Sales, which inherits it from Europe."
}

test "steps about different groups read differently, however far up their names repeat" {
  var org = Org(Tree(1, "East"))
  org.add_setting("Proxy", "auto")
  for id in 1..16 {
    if id > 1 {
      org.add_group(id, id / 2, if id % 2 == 0 { "West" } else { "East" })
    }

    org.set("Proxy", id, :text("auto"))
  }

  tab = open_with(org)
  tab.click("Tidy")
  expect Set.of(tab.texts(css(".report li"))).size == 15
}
