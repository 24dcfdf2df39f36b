// What the page tests share. Most start from the sample, in rules/sample.json.
import test_tabs { BrowserTab, css, open_blank_tab, open_tab }
import ./rules/org { Org }
import ./rules/org_file
import ./rules/sample
import ./rules/tree { GroupId }

// Opening the page

pub fn open_with(org: Org) -> BrowserTab {
  tab = open_tab("/")
  tab.store(:unsent, "organization", org_file.encode(org))
  tab
}

pub fn open_on_phone(width: Int, height: Int) -> BrowserTab {
  tab = open_blank_tab()
  tab.add_touch_screen()
  tab.resize(width, height)
  tab.visit("/")
  tab
}

// Finding a group

// The id of the sample's group of that name.
pub fn sample_id(group: Str) -> GroupId {
  tree = sample.northwind().tree
  tree.groups.keys().first_where(id => tree.name(id) == group) else panic("no such group")
}

pub fn name_cell(group: Str) -> Text { css(".group-name .clipped", text: group) }

// A part of a group's row in the outline, whatever the group is called by now.
pub fn row_part(id: GroupId, selector: Str) -> Text { css("[data-group='{id}'] {selector}") }

// Reading the page

pub fn saved_org(tab: BrowserTab) -> Org {
  org_file.decode(tab.stored(:unsent, "organization") else panic("nothing has been saved"))
}

pub fn totals(tab: BrowserTab) -> Text { tab.texts(css(".totals"))[0] }

pub fn group_names(tab: BrowserTab) -> List<Text> { tab.texts(css(".group-name .clipped")) }

// A group's cells in the outline, as a screen reader says them.
pub fn row(tab: BrowserTab, group: Str) -> List<Text> {
  names = group_names(tab)
  cells = tab.texts(css("[role=treeitem] .cell"))
  at = names.find(group) else panic("the outline has no such group")
  width = cells.size / names.size
  cells[at * width..(at + 1) * width]
}

// The selected group's settings, each with its value and where that comes from.
pub fn values(tab: BrowserTab) -> List<Text> { tab.texts(css(".values tbody tr:has(.value)")) }

// The groups above the selected one, from the top down.
pub fn ancestors(tab: BrowserTab) -> List<Text> { tab.texts(css("nav button")) }

// Editing

pub fn select(tab: BrowserTab, group: Str) { tab.click(name_cell(group)) }

// Adds a group inside the selected one.
pub fn add_group(tab: BrowserTab, name: Str) {
  tab.click("Add group")
  tab.type("Name", name)
  tab.press("enter")
}

pub fn rename_selected(tab: BrowserTab, new_name: Str) {
  tab.click("Rename")
  tab.type("Name", new_name)
  tab.click("Save")
}

pub fn rename(tab: BrowserTab, group: Str, new_name: Str) {
  select(tab, group)
  rename_selected(tab, new_name)
}

pub fn set_value(tab: BrowserTab, group: Str, setting: Str, text: Str) {
  select(tab, group)
  tab.click("Change {setting}")
  tab.type("New value", text)
  tab.press("enter")
}

pub fn toggle_pin(tab: BrowserTab, group: Str, setting: Str) {
  select(tab, group)
  tab.click("Pin {setting}")
}

// Moving and tidying

pub fn plan_move(tab: BrowserTab, group: Str, parent: Str) {
  select(tab, group)
  tab.click("Move…")
  select(tab, parent)
}

pub fn point_at_group(tab: BrowserTab, group: Str) { tab.point_at(name_cell(group), 10.0, 8.0) }

// Drags a group over another, and doesn't let go.
pub fn hold(tab: BrowserTab, group: Str, over: Str) {
  point_at_group(tab, group)
  tab.pointer_down()
  point_at_group(tab, over)
}

pub fn tidy_branch(tab: BrowserTab, group: Str) {
  select(tab, group)
  tab.click("Tidy branch")
}

// Files

pub fn pick_from_file_menu(tab: BrowserTab, item: Str) {
  tab.click("File")
  tab.click(item)
}

// Drops a file on the import form, which has to be open.
pub fn drop_file(tab: BrowserTab, name: Str, contents: [u8]) {
  tab.add_file(name, "application/json", contents)
  tab.drop_files(css(".drop-zone"), [name])
}

pub fn import_json(tab: BrowserTab, contents: [u8]) {
  pick_from_file_menu(tab, "Import JSON…")
  drop_file(tab, "import.json", contents)
  tab.click("Replace")
}

pub fn export_json(tab: BrowserTab) -> Text {
  earlier = tab.downloads().size
  pick_from_file_menu(tab, "Export JSON")
  tab.downloads()[earlier].text()
}
