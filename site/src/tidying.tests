// Choosing what a tidy covers, by its ticks, its branch and its pins.
import test_tabs { BrowserTab, css, open_tab, role }
import ./rules/org { Org }
import ./rules/tree { Tree }
import ./steps { open_with, row, saved_org, set_value, tidy_branch, toggle_pin, totals }

with test_tabs

test "a setting that's unticked is left for a later tidy" {
  tab = open_tab("/")
  tab.click("Tidy")
  tab.click("Tidy Screen lock")
  expect tab.texts(css("h2")) == ["35 → 28 overrides"]
  tab.click("Apply tidy")
  expect tab.texts(css(".report h3")) == ["Time zone", "Language", "Proxy", "Login banner"]
  expect row(tab, "Europe")[3] == "Screen lock: 10 min (set here)"

  tab.click("Tidy")
  tab.click("Tidy Screen lock")
  expect tab.is_disabled("Apply tidy")
  tab.click("Tidy Screen lock")
  tab.click("Apply tidy")
  tab.click("Tidy")
  expect tab.is_visible("Nothing to tidy") and tab.count(css(".spare")) == 0
}

fn steps_for(tab: BrowserTab, setting: Str) -> List<Text> {
  tab.texts(css(".report:has([aria-label='Tidy {setting}']) li"))
}

test "a pinned inherited value stays inherited, and the same" {
  tab = open_tab("/")
  toggle_pin(tab, "Berlin", "Screen lock")
  expect tab.texts(css(".spare")) == ["−8"]
  tab.click("Tidy")
  expect tab.texts(css("h2")) == ["35 → 27 overrides"]
  expect steps_for(tab, "Screen lock")
    == ["Remove 15 min from Platform, which inherits it from Northwind."]
  tab.click("Apply tidy")
  expect row(tab, "Europe")[3] == "Screen lock: 10 min (set here)"
  expect row(tab, "Berlin")[3] == "Screen lock: 10 min (inherited, pinned)"
}

test "a pinned empty override and a pinned repeat both stay where they are" {
  set_time_limit(120s)
  tab = open_tab("/")
  toggle_pin(tab, "Kiosks", "Login banner")
  toggle_pin(tab, "Platform", "Screen lock")
  tab.click("Tidy")
  expect tab.texts(css("h2")) == ["35 → 25 overrides"] and steps_for(tab, "Login banner") == []
  expect tab.texts(css(".report .number")) == ["8 → 5", "7 → 5", "7 → 6", "8 → 4"]
  tab.click("Apply tidy")
  expect row(tab, "Platform")[3] == "Screen lock: 15 min (set here, pinned)"
  set_value(tab, "Tokyo", "Login banner", "Hello")
  expect row(tab, "Logistics")[4] == "Login banner: Hello (inherited)"
  expect row(tab, "Kiosks")[4] == "Login banner: empty (set here, pinned)"
}

test "a branch is tidied by itself, and the main button still covers everything" {
  set_time_limit(120s)
  tab = open_tab("/")
  tidy_branch(tab, "Berlin")
  expect tab.is_visible("Tidy preview for the Berlin branch")
  expect tab.texts(css("h2")) == ["35 → 30 overrides"] and tab.texts(css(".spare")) == ["−12"]
  expect tab.texts(css(".report li:not(.caveat)")) == [
    "Lift CET to Berlin from Finance, Legal and Robotics.",
    "Remove German from Legal, which inherits it from Berlin.",
    "Lift 5 min to Berlin from Finance, Legal and Robotics.",
  ]

  tab.click("Apply tidy")
  expect totals(tab) == "22 groups · 30 overrides"
  expect row(tab, "Europe")[3] == "Screen lock: 10 min (set here)"
  expect row(tab, "Sales")[2] == "Proxy: eu.proxy (set here)"

  tidy_branch(tab, "Berlin")
  expect tab.is_visible("Nothing to tidy") and tab.has_text(css(".panel"), "In the Berlin branch")
  tab.click("Tidy")
  expect tab.is_visible("Tidy preview for all of Northwind")
  expect tab.texts(css("h2")) == ["30 → 23 overrides"]
}

test "a branch's tidy leaves its pins alone" {
  tab = open_tab("/")
  toggle_pin(tab, "Legal", "Time zone")
  tidy_branch(tab, "Berlin")
  expect tab.texts(css("h2")) == ["35 → 31 overrides"]
  expect steps_for(tab, "Time zone")[0] == "Lift CET to Berlin from Finance and Robotics."
  tab.click("Apply tidy")
  expect row(tab, "Legal")[0] == "Time zone: CET (set here, pinned)"
}

test "a branch may be just one team" {
  tab = open_tab("/")
  tidy_branch(tab, "Sales")
  expect tab.texts(css(".report li"))
    == ["Remove eu.proxy from Sales, which inherits it from Europe."]
}

test "the preview says what the pins cost, even when they leave nothing to tidy" {
  set_time_limit(120s)
  tab = open_tab("/")
  toggle_pin(tab, "Europe", "Screen lock")
  expect totals(tab) == "22 groups · 35 overrides · 1 pin"
  tab.click("Tidy")
  expect tab.texts(css("h2")) == ["35 → 25 overrides"]
  expect tab.is_visible("2 more overrides would go without the pins.")
  expect steps_for(tab, "Screen lock") == [
    "Lift 5 min to Berlin from Finance, Legal and Robotics.",
    "Remove 15 min from Platform, which inherits it from Northwind.",
    "The value at Berlin changes from 10 min to 5 min",
  ]

  tab.click("Apply tidy")
  org = saved_org(tab)
  setters = org.settings[3].overrides.keys().map(id => Text(org.tree.name(id))).sorted()
  expect setters.map(name => "{name} {row(tab, name)[3]}") == [
    "Berlin Screen lock: 5 min (set here)",
    "Europe Screen lock: 10 min (set here, pinned)",
    "Kiosks Screen lock: 1 min (set here)",
    "Lisbon Screen lock: 5 min (set here)",
    "Northwind Screen lock: 15 min (set here)",
  ]

  tab.click("Tidy")
  expect tab.is_visible("Nothing to tidy")
  expect tab.is_visible("2 more overrides would go without the pins.")
}

test "a preview that the pins leave empty can only be closed, and another branch still tidies" {
  set_time_limit(120s)
  tab = open_tab("/")
  toggle_pin(tab, "Sales", "Proxy")
  tidy_branch(tab, "Lisbon")
  expect tab.texts(css(".panel :is(h2, p)")) == [
    "Nothing to tidy",
    "In the Lisbon branch, the pins allow no fewer overrides.",
    "1 more override would go without the pins.",
  ]
  expect tab.texts(css(".panel button")) == ["Close"]

  set_value(tab, "Design", "Language", "English")
  tidy_branch(tab, "Design")
  expect tab.texts(css("h2")) == ["35 → 34 overrides"]
  expect tab.texts(css(".report li")) == ["Remove English from Design, since it's the default."]
  tab.click("Apply tidy")
  expect tab.texts(css(".report li")) == ["Removed English from Design, since it's the default."]
}

test "what the pins cost follows the branch, and the ticks that are shown" {
  set_time_limit(120s)
  tab = open_tab("/")
  toggle_pin(tab, "Europe", "Screen lock")
  tidy_branch(tab, "Berlin")
  expect tab.is_visible("0 more overrides would go without the pins.")
  tab.click("Tidy")
  tab.click("Tidy Screen lock")
  tab.click("Tidy Proxy")
  expect tab.is_visible("0 more overrides would go without the pins.")

  toggle_pin(tab, "Sales", "Proxy")
  tab.click("Tidy")
  expect not tab.is_visible("Tidy Proxy") and not tab.is_checked("Tidy Screen lock")
  expect tab.is_visible("1 more override would go without the pins.")
}

fn step_pin(setting: Str, group: Str) -> Text {
  css("li:not(.caveat) [aria-label='Pin {setting} at {group}']")
}

test "a pin from the list keeps the preview and its ticks, and is all that's saved" {
  set_time_limit(120s)
  tab = open_tab("/")
  tab.click("Tidy")
  tab.click("Tidy Language")
  tab.click(step_pin("Login banner", "Tokyo"))
  expect tab.texts(css("h2")) == ["35 → 26 overrides"] and not tab.is_checked("Tidy Language")
  expect steps_for(tab, "Login banner") == []
  expect tab.is_visible("1 more override would go without the pins.")

  tab.click("Cancel")
  tab.reload()
  expect totals(tab) == "22 groups · 35 overrides · 1 pin"
  expect row(tab, "Tokyo")[4] == "Login banner: Staff only (inherited, pinned)"
}

test "the list offers a pin for each value that's removed, written or changed, until it's applied" {
  tab = open_tab("/")
  tab.click("Tidy")
  expect tab.texts(css("[aria-label^='Pin Screen lock at']")) == [
    "Europe", "Lisbon", "Finance", "Legal", "Robotics", "Europe", "Platform", "Europe", "Berlin",
  ]
  expect tab.texts(css("[aria-label^='Pin Login banner at']"))
    == ["Tokyo", "Kiosks", "Retail", "Showroom", "Logistics", "Tokyo"]
  tab.click("Pin Screen lock at Berlin")
  expect tab.texts(css("h2")) == ["35 → 27 overrides"]
  tab.click("Apply tidy")
  expect tab.count(css(".report button")) == 0
  tab.click("Undo tidy")
  expect totals(tab) == "22 groups · 35 overrides · 1 pin"
}

test "a pin by the keys keeps the preview's branch, and the focus stays at its step" {
  tab = open_tab("/")
  tidy_branch(tab, "Berlin")
  tab.press_in("Pin Time zone at Legal", "enter")
  expect tab.is_visible("Tidy preview for the Berlin branch")
  expect tab.texts(css("h2")) == ["35 → 31 overrides"]
  tab.press("tab")
  expect tab.is_focused(step_pin("Time zone", "Berlin"))
}

test "a pin by the keys that leaves nothing to tidy keeps the focus in the panel" {
  tab = open_tab("/")
  tidy_branch(tab, "Sales")
  tab.press_in("Pin Proxy at Sales", "enter")
  expect tab.is_focused(role(:heading, "Nothing to tidy"))
  tab.press("tab")
  expect tab.is_focused("Close")
}

test "a double click pins one value, though another takes its place in the list" {
  var org = Org(Tree(0, "Top"))
  org.add_setting("Proxy", "auto")
  org.set_pin("Proxy", 0, true)
  for id in 1..=3 {
    org.add_group(id, 0, "Team {id}")
    org.set("Proxy", id, :text("auto"))
  }

  tab = open_with(org)
  tab.click("Tidy")
  tab.double_click("Pin Proxy at Team 1")
  expect saved_org(tab).settings[0].pins == Set.of([0, 1])
}

test "a pin from another tab's preview closes this one, and the next tidy keeps it" {
  set_time_limit(120s)
  (first, second) = (open_tab("/"), open_tab("/"))
  first.click("Tidy")
  second.click("Tidy")
  second.click("Pin Proxy at Sales")
  expect second.is_visible("Apply tidy") and not first.is_visible("Apply tidy")
  first.click("Tidy")
  first.click("Apply tidy")
  expect totals(second) == "22 groups · 24 overrides · 1 pin"
}
