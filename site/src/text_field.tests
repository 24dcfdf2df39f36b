// Editing a name, a default or a value, in each form that has one.
import test_tabs { BrowserTab, css, role }
import ./rules/org { Org }
import ./rules/org_file
import ./rules/tree { Tree }
import ./steps { export_json, open_with, saved_org, select }

with test_tabs

// Nobody could type these, since a form trims the ends of a text.
const import_only_texts: List<Text> = [" padded\t", " ", "two\r\nlines\n"]

fn org_with(text: Str) -> Org {
  var org = Org(Tree(1, " Top "))
  org.add_group(2, 1, "Team")
  org.add_setting(" Banner ", text)
  org.set(" Banner ", 1, :text(text))
  org
}

test "a form that's saved as it opened changes nothing" {
  set_time_limit(120s)
  org = org_with(import_only_texts[each(0..import_only_texts.size)])
  tab = open_with(org)
  for opener in ["Rename", css(".headings .cell"), css(".values .change")] {
    tab.click(opener)
    tab.click("Save")
    expect saved_org(tab) == org and tab.is_disabled("Undo")
  }
}

test "picking another group's value gives exactly that value" {
  set_time_limit(120s)
  text = import_only_texts[each(0..import_only_texts.size)]
  tab = open_with(org_with(text))
  select(tab, "Team")
  tab.click(css(".values .change"))
  tab.press_in("New value", "down")
  tab.click(css("[role=option]"))
  tab.click("Save")
  expect saved_org(tab).settings[0].overrides.get(2) == some(:text(text))
}

test "adding to a value keeps its line breaks" {
  tab = open_with(org_with("Staff only\nNo photos"))
  tab.click(css(".values .change"))
  tab.press("!")
  tab.click("Save")
  expect saved_org(tab).settings[0].texts() == ["Staff only\nNo photos!"]
}

test "typing in a text area chooses to set a value, as typing in a field of one line does" {
  tab = open_with(org_with(each("Staff only", "Staff only\nNo photos")))
  tab.click(css(".values .change"))
  tab.click("Inherit")
  tab.press_in("New value", "!")
  expect tab.is_checked("Set a value")
}

test "typing a letter and deleting it leaves a value or a default as it was" {
  set_time_limit(120s)
  org = org_with(each("one\ntwo", "\n", "\ttab 😀 "))
  tab = open_with(org)
  for (opener, field) in [(".values .change", "New value"), (".headings .cell", "Default")] {
    tab.click(css(opener))
    tab.press_in(role(:field, field), "x")
    tab.press("Backspace")
    tab.click("Save")
    expect saved_org(tab) == org
  }
}

fn open_with_two_banners(text: Str) -> BrowserTab {
  var org = Org(Tree(1, "Top"))
  org.add_setting("Banner", "Welcome")
  for (id, team) in [(2, "A"), (3, "B")] {
    org.add_group(id, 1, team)
    org.set("Banner", id, :text(text))
  }

  open_with(org)
}

fn add_thanks(tab: BrowserTab, field: Str) {
  tab.press_in(role(:field, field), "ctrl+End")
  for key in ["enter", "T", "h", "a", "n", "k", "s", "."] { tab.press(key) }
  tab.click("Save")
}

test "a value with Windows line breaks still tidies with its twin after an idle edit" {
  set_time_limit(120s)
  tab = open_with_two_banners("Staff only.\r\nCall 100.")
  select(tab, "A")
  tab.click("Change Banner")
  tab.press("x")
  tab.press("Backspace")
  expect tab.is_visible("No group's value changes.")
  tab.click("Save")
  tab.click("Tidy")
  expect tab.texts(css("h2")) == ["2 → 1 override"]
}

test "a line that's added to a value or a default gets the kind of break that it has" {
  set_time_limit(120s)
  (text, longer) = each(
    ("Staff only.\r\nCall 100.", "Staff only.\r\nCall 100.\r\nThanks."),
    ("Staff only.\nCall 100.", "Staff only.\nCall 100.\nThanks."),
  )
  tab = open_with(org_with(text))
  tab.click(css(".values .change"))
  add_thanks(tab, "New value")
  tab.click(css(".headings .cell"))
  add_thanks(tab, "Default")
  expect org_file.decode(export_json(tab)) == org_with(longer)
}

// Every text that a form can edit is this one.
fn org_of_only(text: Str) -> Org {
  var org = Org(Tree(1, text))
  org.add_setting(text, text)
  org.set(text, 1, :text(text))
  org
}

fn type_first(tab: BrowserTab, field: Str) {
  tab.press_in(role(:field, field), "ctrl+Home")
  tab.press("!")
}

test "in every field, and with every kind of line break, an edit changes only what was edited" {
  set_time_limit(120s)
  text = ["one ", "", "\ttwo 😀", "three"].join(each("\r\n", "\n", "\r"))
  tab = open_with(org_of_only(text))
  for (opener, field) in [
    ("Rename", "Name"),
    (css(".headings .cell"), "Name"),
    (css(".headings .cell"), "Default"),
    (css(".values .change"), "New value"),
  ] {
    tab.click(opener)
    type_first(tab, field)
    tab.click("Save")
  }

  expect saved_org(tab) == org_of_only("!{text}")
}

test "another group's value keeps its line breaks when it's picked and then edited" {
  set_time_limit(120s)
  text = ["one", "two"].join(each("\r\n", "\n", "\r"))
  tab = open_with(org_with(text))
  select(tab, "Team")
  tab.click(css(".values .change"))
  tab.press_in("New value", "down")
  tab.click(css("[role=option]"))
  type_first(tab, "New value")
  tab.click("Save")
  expect saved_org(tab).settings[0].overrides.get(2) == some(:text("!{text}"))
}
