import test_tabs { BrowserTab, css, open_tab }
import ./steps { ancestors, plan_move, row, select, set_value, toggle_pin, totals, values }

with test_tabs

fn verdict(tab: BrowserTab) -> Text { tab.texts(css(".verdict"))[0] }

fn effects(tab: BrowserTab) -> List<Text> { tab.texts(css(".effects tbody tr:has(.value)")) }

test "a move does what its preview showed" {
  tab = open_tab("/")
  plan_move(tab, "Austin", "Europe")
  expect verdict(tab) == "7 values would change."
  expect effects(tab) == [
    "Proxy 2 groups hq.proxy eu.proxy",
    "Screen lock 2 groups 15 min 10 min",
    "Login banner 3 groups Staff only GDPR note",
  ]
  expect tab.attribute(css(".effects small", text: "3 groups"), "data-tip")
    == "Austin, Platform and Support"
  expect row(tab, "Platform")[2..] == [
    "Proxy: empty (set here)",
    "Screen lock: 15 min (set here)",
    "Login banner: GDPR note (would change)",
  ]

  tab.click("Move")
  expect tab.is_visible("Moved Austin into Europe. 7 values changed.")
  expect values(tab)[2] == "Proxy eu.proxy Europe"
  expect totals(tab) == "22 groups · 35 overrides"
}

test "a move that carries its values keeps them all, even a default" {
  tab = open_tab("/")
  plan_move(tab, "Support", "Berlin")
  tab.click("Carry the old values")
  expect verdict(tab) == "No value changes. It takes 4 overrides."
  expect effects(tab)[0] == "Language 1 group English English"
  expect row(tab, "Support")[1] == "Language: English (would be written)"

  tab.click("Move")
  expect tab.is_visible("Moved Support into Berlin. No value changed.")
  expect ancestors(tab) == ["Northwind", "Europe", "Berlin"]
  expect totals(tab) == "22 groups · 39 overrides"
  expect values(tab) == [
    "Time zone Central Set here",
    "Language English Set here",
    "Proxy hq.proxy Set here",
    "Screen lock 15 min Set here",
    "Login banner Staff only Set here",
  ]
}

test "a move that can't be made says why" {
  tab = open_tab("/")
  expect tab.is_disabled("Move…")
  plan_move(tab, "Berlin", "Legal")
  expect verdict(tab) == "A group can't go inside itself." and tab.is_disabled("Move")
  select(tab, "Europe")
  expect verdict(tab) == "It's in that group already." and tab.is_disabled("Move")
  tab.click("Cancel")
  expect tab.is_disabled("Undo")
}

test "the new parent can be chosen with the keys" {
  tab = open_tab("/")
  select(tab, "Support")
  tab.click("Move…")
  tab.press("down")
  tab.press("enter")
  expect tab.texts(css("h2")) == ["Support → Montréal"] and verdict(tab) == "No value changes."
}

test "an undo in the middle of a move ends the move" {
  tab = open_tab("/")
  set_value(tab, "Europe", "Language", "Latin")
  plan_move(tab, "Austin", "Europe")
  tab.click("Undo")
  expect tab.texts(css("h2")) == ["Austin"]
}

test "a move that doesn't carry still keeps a pinned value, and lists only what changes" {
  set_time_limit(120s)
  tab = open_tab("/")
  toggle_pin(tab, "Finance", "Proxy")
  plan_move(tab, "Berlin", "Americas")
  expect verdict(tab) == "8 values would change."
  expect effects(tab)[1] == "Proxy 2 groups eu.proxy hq.proxy"
  expect tab.texts(css(".pin-override"))
    == ["To keep the pinned Proxy, eu.proxy would be written at Finance."]
  expect row(tab, "Finance")[2] == "Proxy: eu.proxy (would be written, pinned)"

  tab.click("Move")
  expect totals(tab) == "22 groups · 36 overrides · 1 pin"
  expect ["Berlin", "Finance", "Legal", "Robotics"].map(group => row(tab, group)[2]) == [
    "Proxy: hq.proxy (inherited)",
    "Proxy: eu.proxy (set here, pinned)",
    "Proxy: hq.proxy (inherited)",
    "Proxy: empty (set here)",
  ]
}

test "one override keeps the pinned values below it too" {
  set_time_limit(120s)
  tab = open_tab("/")
  for group in ["Finance", "Berlin"] { toggle_pin(tab, group, "Proxy") }
  plan_move(tab, "Berlin", "Americas")
  expect verdict(tab) == "6 values would change." and effects(tab).size == 3
  expect tab.texts(css(".pin-override"))
    == ["To keep the pinned Proxy, eu.proxy would be written at Berlin."]

  tab.click("Move")
  expect ["Berlin", "Finance", "Legal"].map(group => row(tab, group)[2]) == [
    "Proxy: eu.proxy (set here, pinned)",
    "Proxy: eu.proxy (inherited, pinned)",
    "Proxy: eu.proxy (inherited)",
  ]
}

test "pins make no difference to a move that carries its values, or to its preview" {
  set_time_limit(120s)
  tab = open_tab("/")
  for group in ["Finance", "Berlin"] { toggle_pin(tab, group, "Proxy") }
  plan_move(tab, "Berlin", "Americas")
  tab.click("Carry the old values")
  expect verdict(tab) == "No value changes. It takes 4 overrides."
  expect effects(tab)[1] == "Proxy 3 groups eu.proxy eu.proxy"
    and tab.count(css(".pin-override")) == 0
  tab.click("Move")
  expect totals(tab) == "22 groups · 39 overrides · 2 pins"
}

test "choosing to carry and then to inherit again brings back the first preview, pins and all" {
  set_time_limit(120s)
  tab = open_tab("/")
  for group in ["Finance", "Legal"] { toggle_pin(tab, group, "Proxy") }
  plan_move(tab, "Berlin", "Americas")
  expect verdict(tab) == "7 values would change."
  expect tab.texts(css(".pin-override"))
    == ["To keep the pinned Proxy, eu.proxy would be written at Finance and Legal."]
  first_preview = tab.screen()

  tab.click("Carry the old values")
  expect verdict(tab) == "No value changes. It takes 4 overrides."
  expect tab.count(css(".pin-override")) == 0
  tab.click("Inherit the new values")
  expect tab.screen() == first_preview
  tab.click("Move")
  expect totals(tab) == "22 groups · 37 overrides · 2 pins"
}
