import test_tabs { BrowserTab, css, open_tab }
import ./steps { row, select, set_value, totals, values }

with test_tabs

fn plan_move(tab: BrowserTab, group: Str, parent: Str) {
  select(tab, group)
  tab.click("Move…")
  select(tab, parent)
}

fn verdict(tab: BrowserTab) -> Text { tab.texts(css(".verdict"))[0] }

fn effects(tab: BrowserTab) -> List<Text> { tab.texts(css(".effects tbody tr:has(.value)")) }

test "a move does what its preview showed" {
  tab = open_tab("/")
  plan_move(tab, "Austin", "Europe")
  expect verdict(tab) == "7 values would change."
  expect effects(tab) == [
    "Proxy 2 groups hq.proxy eu.proxy",
    "Screen lock 2 groups 15 min 10 min",
    "Login banner 3 groups Staff only GDPR note",
  ]
  expect tab.attribute(css(".effects small", text: "3 groups"), "data-tip")
    == "Austin, Platform and Support"
  expect row(tab, "Platform")[2..] == [
    "Proxy: empty (set here)",
    "Screen lock: 15 min (set here)",
    "Login banner: GDPR note (would change)",
  ]

  tab.click("Move")
  expect tab.is_visible("Moved Austin into Europe. 7 values changed.")
  expect values(tab)[2] == "Proxy eu.proxy Europe"
  expect totals(tab) == "22 groups · 35 overrides"
}

test "a move that carries its values keeps them all, even a default" {
  tab = open_tab("/")
  plan_move(tab, "Support", "Berlin")
  tab.click("Carry the old values")
  expect verdict(tab) == "No value changes. It takes 4 overrides."
  expect effects(tab)[0] == "Language 1 group English English"
  expect row(tab, "Support")[1] == "Language: English (would be written)"

  tab.click("Move")
  expect tab.is_visible("Moved Support into Berlin. No value changed.")
  expect tab.texts(css("nav button")) == ["Northwind", "Europe", "Berlin"]
  expect totals(tab) == "22 groups · 39 overrides"
  expect values(tab) == [
    "Time zone Central Set here",
    "Language English Set here",
    "Proxy hq.proxy Set here",
    "Screen lock 15 min Set here",
    "Login banner Staff only Set here",
  ]
}

test "a move that can't be made says why" {
  tab = open_tab("/")
  expect tab.is_disabled("Move…")
  plan_move(tab, "Berlin", "Legal")
  expect verdict(tab) == "A group can't go inside itself." and tab.is_disabled("Move")
  select(tab, "Europe")
  expect verdict(tab) == "It's in that group already." and tab.is_disabled("Move")
  tab.click("Cancel")
  expect tab.is_disabled("Undo")
}

test "the new parent can be chosen with the keys" {
  tab = open_tab("/")
  select(tab, "Support")
  tab.click("Move…")
  tab.press("down")
  tab.press("enter")
  expect tab.texts(css("h2")) == ["Support → Montréal"] and verdict(tab) == "No value changes."
}

test "an undo in the middle of a move ends the move" {
  tab = open_tab("/")
  set_value(tab, "Europe", "Language", "Latin")
  plan_move(tab, "Austin", "Europe")
  tab.click("Undo")
  expect tab.texts(css("h2")) == ["Austin"]
}
