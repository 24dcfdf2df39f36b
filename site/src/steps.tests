// What the page tests share. Most start from the sample, in rules/sample.json.
import test_tabs { BrowserTab, css, open_tab }
import ./rules/org { Org }
import ./rules/org_file

pub fn open_with(org: Org) -> BrowserTab {
  tab = open_tab("/")
  tab.store(:unsent, "organization", org_file.encode(org))
  tab
}

pub fn saved_org(tab: BrowserTab) -> Org {
  org_file.decode(tab.stored(:unsent, "organization") else panic("nothing has been saved"))
}

pub fn name_cell(group: Str) -> Text { css(".group-name .clipped", text: group) }

pub fn totals(tab: BrowserTab) -> Text { tab.texts(css(".totals"))[0] }

pub fn group_names(tab: BrowserTab) -> List<Text> { tab.texts(css(".group-name .clipped")) }

// A group's cells in the outline, as a screen reader says them.
pub fn row(tab: BrowserTab, group: Str) -> List<Text> {
  names = group_names(tab)
  cells = tab.texts(css("[role=treeitem] .cell"))
  at = names.find(group) else panic("the outline has no such group")
  width = cells.size / names.size
  cells[at * width..(at + 1) * width]
}

pub fn select(tab: BrowserTab, group: Str) { tab.click(name_cell(group)) }

// The selected group's settings, each with its value and where that comes from.
pub fn values(tab: BrowserTab) -> List<Text> { tab.texts(css(".values tbody tr:has(.value)")) }

pub fn set_value(tab: BrowserTab, group: Str, setting: Str, text: Str) {
  select(tab, group)
  tab.click("Change {setting}")
  tab.type("New value", text)
  tab.press("enter")
}

pub fn toggle_pin(tab: BrowserTab, group: Str, setting: Str) {
  select(tab, group)
  tab.click("Pin {setting}")
}

pub fn tidy_branch(tab: BrowserTab, group: Str) {
  select(tab, group)
  tab.click("Tidy branch")
}
