import test_tabs { css, open_tab }
import ./rules/org { Org }
import ./steps { group_names, open_with, row, totals }

with test_tabs

test "the outline lists each group under its parent" {
  tab = open_tab("/")
  expect totals(tab) == "22 groups · 35 overrides"
  expect group_names(tab)[..6]
    == ["Northwind", "Americas", "Austin", "Platform", "Support", "Montréal"]
}

test "a row tells its own values from those that it inherits" {
  tab = open_tab("/")
  expect row(tab, "Platform") == [
    "Time zone: Central (inherited)",
    "Language: English (inherited)",
    "Proxy: empty (set here)",
    "Screen lock: 15 min (set here)",
    "Login banner: Staff only (inherited)",
  ]
}

test "a name or a value keeps to its own row, whatever its text" {
  set_time_limit(120s)
  text = each("one\ntwo\nthree", "many words ").repeat(20)
  var org = Org(Tree(1, text))
  org.add_setting(text, text)
  tab = open_with(org)
  row_height = tab.bounding_box(css("[role=treeitem]")).height
  boxes = tab.bounding_boxes(css(".sheet .clipped, .sheet .value"))
  expect boxes.size == 3 and boxes.all(box => box.height <= row_height)
}
