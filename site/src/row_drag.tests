import test_tabs { css, open_tab, wait }
import ./steps {
  add_group, ancestors, group_names, hold, name_cell, open_on_phone, point_at_group, row, row_part,
  sample_id, set_value, toggle_pin, totals, values,
}

with test_tabs

test "the preview follows the drag, and a drop that changes values waits to be confirmed" {
  tab = open_tab("/")
  hold(tab, "Support", "Tokyo")
  expect tab.is_visible("2 values would change.")
  expect row(tab, "Support")[1] == "Language: Japanese (would change)"
  point_at_group(tab, "Berlin")
  expect tab.texts(css(".drag-label b")) == ["Support → Berlin"]
  tab.pointer_up()
  expect tab.is_visible("4 values would change.") and tab.is_disabled("Undo")

  tab.press("enter")
  expect values(tab)[1] == "Language German Berlin"
  tab.press("ctrl+z")
  expect ancestors(tab) == ["Northwind", "Americas", "Austin"]
}

test "Shift during a drag carries the values along" {
  tab = open_tab("/")
  hold(tab, "Support", "Tokyo")
  tab.press("Shift")
  expect row(tab, "Support")[1] == "Language: English (would be written)"
  tab.pointer_up()
  expect ancestors(tab) == ["Northwind", "Asia Pacific", "Tokyo"]
  expect values(tab)[1..3] == ["Language English Set here", "Proxy hq.proxy Set here"]
  expect totals(tab) == "22 groups · 37 overrides"
}

test "a second Shift goes back to inheriting, and a drop that changes nothing needn't wait" {
  tab = open_tab("/")
  hold(tab, "Support", "Tokyo")
  tab.press("Shift")
  tab.press("Shift")
  expect tab.is_checked("Inherit the new values")
  point_at_group(tab, "Montréal")
  tab.pointer_up()
  expect ancestors(tab) == ["Northwind", "Americas", "Montréal"]
}

test "a drag comes to nothing after Escape, or inside itself, or outside the outline" {
  tab = open_tab("/")
  hold(tab, "Austin", "Tokyo")
  match each(0..3) {
    0 => tab.press("escape")
    1 => point_at_group(tab, "Support")
    else => tab.point_at(css("h1"), 5.0, 5.0)
  }

  tab.pointer_up()
  expect ancestors(tab) == ["Northwind", "Americas"] and tab.is_disabled("Undo")
  expect tab.count(css(".drag-label, .changed")) == 0
}

test "an undo ends a drag" {
  tab = open_tab("/")
  set_value(tab, "Europe", "Language", "Latin")
  hold(tab, "Support", "Montréal")
  tab.press("ctrl+z")
  tab.pointer_up()
  expect ancestors(tab) == ["Northwind", "Americas", "Austin"] and tab.is_disabled("Undo")
}

test "a closed branch opens when a row is held over it" {
  tab = open_tab("/")
  tab.click(row_part(sample_id("Europe"), ".tree-arrow"))
  expect not group_names(tab).has("Berlin")
  hold(tab, "Support", "Europe")
  wait(1s)
  expect group_names(tab).has("Berlin")
}

test "a finger rests on a row to drag it, and the choice to carry comes after the drop" {
  tab = open_on_phone(390, 800)
  tab.finger_down(name_cell("Platform"), 10.0, 8.0)
  wait(600ms)
  tab.finger_move(name_cell("Montréal"), 10.0, 8.0)
  tab.finger_up()
  tab.click("Carry the old values")
  tab.click("Move")
  expect row(tab, "Platform")[0] == "Time zone: Central (set here)"
  expect not tab.overflows_horizontally(css("html"))
}

test "the outline keeps the pointer during a drag, so that nothing else reacts to it" {
  tab = open_tab("/")
  hold(tab, "Support", "Tokyo")
  tab.point_at("Tidy", 5.0, 5.0)
  wait(1s)
  expect not tab.is_visible("See how to write fewer overrides")

  tab.pointer_up()
  tab.point_at("Tidy", 6.0, 6.0)
  wait(1s)
  expect tab.is_visible("See how to write fewer overrides")
}

test "a group that goes between the press and the drag isn't lifted" {
  tab = open_tab("/")
  add_group(tab, "Africa")
  point_at_group(tab, "Africa")
  tab.pointer_down()
  tab.press("ctrl+z")
  point_at_group(tab, "Tokyo")
  expect tab.count(css(".drag-label")) == 0 and tab.texts(css("h2")) == ["Northwind"]
}

test "a drop that needs an override for a pin waits, though no value would change" {
  set_time_limit(120s)
  tab = open_tab("/")
  toggle_pin(tab, "Platform", "Time zone")
  hold(tab, "Platform", "Montréal")
  tab.pointer_up()
  expect tab.is_visible("No value changes.") and totals(tab) == "22 groups · 35 overrides · 1 pin"
  expect tab.texts(css(".pin-override"))
    == ["To keep the pinned Time zone, Central would be written at Platform."]

  tab.click("Move")
  expect totals(tab) == "22 groups · 36 overrides · 1 pin"
  tab.click("Undo")
  expect ancestors(tab) == ["Northwind", "Americas", "Austin"]
  expect values(tab)[0] == "Time zone Central Austin pinned"
}

test "a drop needn't wait for a pin that needs no override" {
  tab = open_tab("/")
  toggle_pin(tab, "Support", "Proxy")
  hold(tab, "Support", "Montréal")
  tab.pointer_up()
  expect ancestors(tab) == ["Northwind", "Americas", "Montréal"]
  expect values(tab)[2] == "Proxy hq.proxy Northwind pinned"
}
