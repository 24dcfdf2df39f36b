import test_tabs { BrowserTab, css, open_tab }
import ./rules/org { Org }
import ./rules/sample
import ./steps { group_names, open_with, plan_move, row, row_part, sample_id, totals }

with test_tabs

test "the outline lists each group under its parent" {
  tab = open_tab("/")
  expect totals(tab) == "22 groups · 35 overrides"
  expect group_names(tab)[..6]
    == ["Northwind", "Americas", "Austin", "Platform", "Support", "Montréal"]
}

test "a row tells its own values from those that it inherits" {
  tab = open_tab("/")
  expect row(tab, "Platform") == [
    "Time zone: Central (inherited)",
    "Language: English (inherited)",
    "Proxy: empty (set here)",
    "Screen lock: 15 min (set here)",
    "Login banner: Staff only (inherited)",
  ]
}

// Each entry is a sample of a mark, and then what it means.
fn legend(tab: BrowserTab) -> List<Text> { tab.texts(css(".legend > span")) }

test "the legend explains the marks that the outline can have just now" {
  tab = open_tab("/")
  always_last: List<Text> = ["pinned", "empty set to nothing, on purpose"]
  expect legend(tab) == ["Value set here", "Value inherited"] + always_last
  tab.click("Tidy")
  expect legend(tab)
    == ["Value would be written", "Value would be removed", "Value would change"] + always_last
  tab.click("Cancel")
  plan_move(tab, "Austin", "Europe")
  expect legend(tab)
    == ["Value set here", "Value would change", "Value would be written"] + always_last
}

test "a name or a value keeps to its own row, whatever its text" {
  set_time_limit(120s)
  text = each("one\ntwo\nthree", "many words ").repeat(20)
  var org = Org(Tree(1, text))
  org.add_setting(text, text)
  tab = open_with(org)
  row_height = tab.bounding_box(css("[role=treeitem]")).height
  boxes = tab.bounding_boxes(css(".sheet .clipped, .sheet .value"))
  expect boxes.size == 3 and boxes.all(box => box.height <= row_height)
}

test "the spare width goes to a column that needs it, and cells stay under their headings" {
  set_time_limit(120s)
  (proxy, window) = ("https://proxy.eu.example.com:8080", each(1440, 1520, 2400))
  var org = sample.northwind()
  org.set("Proxy", sample_id("Platform"), :text(proxy))
  org.set_pin("Proxy", sample_id("Platform"), true)
  tab = open_with(org)
  tab.resize(window, 900)
  expect not tab.overflows_horizontally(css(".sheet [title='{proxy}']"))
  expect not tab.overflows_horizontally(css(".scroller"))

  headings = tab.bounding_boxes(css(".headings .cell"))
  expect (headings[4].x + headings[4].width - tab.bounding_box(css(".sheet")).width).abs() < 1.0
  for at, cell in tab.bounding_boxes(css("[role=treeitem] .cell")) {
    expect (cell.x - headings[at % 5].x).abs() < 1.0
  }

  tab.resize(1000, 900)
  expect tab.overflows_horizontally(css(".sheet [title='{proxy}']"))

  // A value that's cut short still leaves room for its pin.
  pin = tab.bounding_box(css(".cell .pin-mark"))
  pinned = tab.bounding_box(css(".cell:has(.pin-mark)"))
  expect pin.x + pin.width <= pinned.x + pinned.width
}

test "a long name still gets the width that the values don't need" {
  var org = sample.northwind()
  org.rename_group(sample_id("Platform"), "Platform and developer infrastructure")
  tab = open_with(org)
  tab.resize(1440, 900)
  expect not tab.overflows_horizontally(row_part(sample_id("Platform"), ".clipped"))
}
