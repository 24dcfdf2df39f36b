import test_tabs { open_tab }
import ./steps { group_names, row, totals }

with test_tabs

test "the outline lists each group under its parent" {
  tab = open_tab("/")
  expect totals(tab) == "22 groups · 35 overrides"
  expect group_names(tab)[..6]
    == ["Northwind", "Americas", "Austin", "Platform", "Support", "Montréal"]
}

test "a row tells its own values from those that it inherits" {
  tab = open_tab("/")
  expect row(tab, "Platform") == [
    "Time zone: Central (inherited)",
    "Language: English (inherited)",
    "Proxy: empty (set here)",
    "Screen lock: 15 min (set here)",
    "Login banner: Staff only (inherited)",
  ]
}
