import test_tabs { css, open_tab }
import ./steps { ancestors, open_on_phone, row, select, set_value, toggle_pin, totals, values }

with test_tabs

test "selecting a row shows every value and where it came from" {
  tab = open_tab("/")
  select(tab, "Platform")
  expect values(tab) == [
    "Time zone Central Austin",
    "Language English Default",
    "Proxy empty Set here",
    "Screen lock 15 min Set here",
    "Login banner Staff only Northwind",
  ]

  expect ancestors(tab) == ["Northwind", "Americas", "Austin"]
  tab.click(css("nav button", text: "Americas"))
  expect values(tab)[0] == "Time zone Eastern Set here"
}

test "a setting is traced from its default down to the group" {
  tab = open_tab("/")
  select(tab, "Marketing")
  tab.click(css(".values button", text: "Screen lock"))
  expect tab.texts(css(".trail li")) == [
    "Default 30 min overridden",
    "Northwind 15 min overridden",
    "Europe 10 min overridden",
    "Lisbon 5 min applies",
    "Marketing inherits",
  ]

  tab.click(css(".cell .value", text: "1 min"))
  expect tab.is_visible("How Kiosks gets its Screen lock")
}

test "a pin shows in the outline, the details and the totals, and outlasts a reload" {
  set_time_limit(120s)
  tab = open_tab("/")
  for setting in ["Time zone", "Proxy", "Screen lock"] { toggle_pin(tab, "Platform", setting) }
  expect values(tab)[..4] == [
    "Time zone Central Austin pinned",
    "Language English Default",
    "Proxy empty Set here pinned",
    "Screen lock 15 min Set here pinned",
  ]

  tab.reload()
  expect totals(tab) == "22 groups · 35 overrides · 3 pins"
  expect tab.count(css(".sheet .pin-mark")) == 3
  expect row(tab, "Platform")[..4] == [
    "Time zone: Central (inherited, pinned)",
    "Language: English (inherited)",
    "Proxy: empty (set here, pinned)",
    "Screen lock: 15 min (set here, pinned)",
  ]
}

test "the keys pin and unpin, and each can be undone" {
  tab = open_tab("/")
  tab.focus("Change Proxy")
  tab.press("shift+tab")
  tab.press("enter")
  expect totals(tab) == "22 groups · 35 overrides · 1 pin"
  expect tab.attribute("Pin Proxy", "aria-pressed") == "true"
  tab.press("space")
  expect totals(tab) == "22 groups · 35 overrides"
  tab.press("ctrl+z")
  expect values(tab)[2] == "Proxy hq.proxy Set here pinned"
  tab.press("ctrl+z")
  expect values(tab)[2] == "Proxy hq.proxy Set here" and tab.is_disabled("Undo")
}

test "an edit to the default, above the pin or at it changes a pinned value, and the pin stays" {
  set_time_limit(120s)
  tab = open_tab("/")
  toggle_pin(tab, "Support", "Language")
  tab.click("Edit the Language setting")
  tab.type("Default", "Welsh")
  tab.click("Save")
  expect row(tab, "Support")[1] == "Language: Welsh (inherited, pinned)"
  set_value(tab, "Austin", "Language", "Spanish")
  expect row(tab, "Support")[1] == "Language: Spanish (inherited, pinned)"
  set_value(tab, "Support", "Language", "Latin")
  expect row(tab, "Support")[1] == "Language: Latin (set here, pinned)"
}

test "a short value keeps to one line, and the buttons beside it fit, even on a phone" {
  set_time_limit(120s)
  window = each(1280, 390, 360)
  tab = if window < 1280 { open_on_phone(window, 1600) } else { open_tab("/") }
  tab.resize(window, 1600)
  select(tab, "Europe")
  expect values(tab)[4] == "Login banner GDPR note Set here"
  chips = tab.bounding_boxes(css(".values .value"))
  expect chips.size == 5 and chips.all(chip => chip.height == chips[0].height)

  columns = tab.bounding_boxes(css(".values th"))
  expect columns[1].width > columns[0].width and columns[1].width > columns[2].width
  pencil = tab.bounding_box("Change Proxy")
  expect pencil.x + pencil.width <= columns[3].x + columns[3].width
}
