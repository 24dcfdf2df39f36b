import test_tabs { css, open_tab }
import ./steps { select, values }

with test_tabs

test "selecting a row shows every value and where it came from" {
  tab = open_tab("/")
  select(tab, "Platform")
  expect values(tab) == [
    "Time zone Central Austin",
    "Language English Default",
    "Proxy empty Set here",
    "Screen lock 15 min Set here",
    "Login banner Staff only Northwind",
  ]

  expect tab.texts(css("nav button")) == ["Northwind", "Americas", "Austin"]
  tab.click(css("nav button", text: "Americas"))
  expect values(tab)[0] == "Time zone Eastern Set here"
}

test "a setting is traced from its default down to the group" {
  tab = open_tab("/")
  select(tab, "Marketing")
  tab.click(css(".values button", text: "Screen lock"))
  expect tab.texts(css(".trail li")) == [
    "Default 30 min overridden",
    "Northwind 15 min overridden",
    "Europe 10 min overridden",
    "Lisbon 5 min applies",
    "Marketing inherits",
  ]

  tab.click(css(".cell .value", text: "1 min"))
  expect tab.is_visible("How Kiosks gets its Screen lock")
}
