// Downloading a tidy's checklist, from its preview or from the list of what it did.
import csv
import test_tabs { BrowserTab, css, open_tab }
import ./rules/org { Org }
import ./rules/sample
import ./rules/tree { Tree }
import ./steps {
  group_names, open_on_phone, open_with, rename, rename_selected, row_part, sample_id, set_value,
  tidy_branch, totals,
}

with test_tabs

fn download(tab: BrowserTab) -> List<u8> {
  earlier = tab.downloads().size
  tab.click("Download checklist")
  files = tab.downloads()
  expect files.size == earlier + 1 and files[earlier].name == "tidy-checklist.csv"
  files[earlier].body
}

// The rows below the heading, as a CSV reader returns them.
fn download_cells(tab: BrowserTab) -> List<List<Text>> {
  file = download(tab)
  csv.rows(file.utf8() else panic("a checklist is UTF-8"), ',')[1..]
}

// Each row's first four columns, with a group's name in place of its whole path.
fn download_rows(tab: BrowserTab) -> List<Text> {
  download_cells(tab).map(row => {
    path = row[1].split_text(" › ").list()
    "{row[0]},{path[path.size - 1]},{row[2]},{row[3]}"
  })
}

test "a preview's checklist is a spreadsheet's CSV, and downloading it changes and saves nothing" {
  tab = open_tab("/")
  tidy_branch(tab, "Montréal")
  screen = tab.screen()
  expect download(tab) == concat([
    "\u{feff}Setting,Group,Before,After,Action\r\n",
    "Language,Northwind › Americas › Montréal,,French,Write an override\r\n",
    "Language,Northwind › Americas › Montréal › Design,French,,Remove the override\r\n",
    "Language,Northwind › Americas › Montréal › Research,French,,Remove the override\r\n",
  ])
  expect tab.screen() == screen and tab.is_visible("Apply tidy")
  expect totals(tab) == "22 groups · 35 overrides" and tab.is_disabled("Undo")
  expect tab.stored(:unsent, "organization") is none
}

test "a checklist follows the ticks, and has one row for an override that's altered" {
  tab = open_tab("/")
  tab.click("Tidy")
  for setting in ["Time zone", "Language", "Proxy", "Login banner"] { tab.click("Tidy {setting}") }
  rows = download_rows(tab)
  expect rows == [
    "Screen lock,Europe,10 min,5 min",
    "Screen lock,Lisbon,5 min,",
    "Screen lock,Platform,15 min,",
    "Screen lock,Finance,5 min,",
    "Screen lock,Legal,5 min,",
    "Screen lock,Robotics,5 min,",
  ]

  tab.click("Apply tidy")
  expect download_rows(tab) == rows
}

test "a checklist follows the branch, and a pin that's made from the list" {
  tab = open_tab("/")
  tidy_branch(tab, "Berlin")
  expect download_rows(tab).size == 9
  tab.click("Pin Time zone at Legal")
  expect download_rows(tab) == [
    "Time zone,Berlin,,CET",
    "Time zone,Finance,CET,",
    "Time zone,Robotics,CET,",
    "Language,Legal,German,",
    "Screen lock,Berlin,,5 min",
    "Screen lock,Finance,5 min,",
    "Screen lock,Legal,5 min,",
    "Screen lock,Robotics,5 min,",
  ]
}

test "the odd one out gets its override first, and no removal uncovers a value that's going" {
  set_time_limit(120s)
  tab = open_tab("/")
  for team in ["Kiosks", "Retail", "Showroom"] { set_value(tab, team, "Language", "English") }
  tidy_branch(tab, "Tokyo")
  tab.click("Tidy Login banner")
  expect tab.texts(css("h2")) == ["38 → 35 overrides"]
  expect download_rows(tab) == [
    "Language,Logistics,,Japanese",
    "Language,Tokyo,Japanese,",
    "Language,Kiosks,English,",
    "Language,Retail,English,",
    "Language,Showroom,English,",
  ]
}

test "an applied tidy's checklist is its preview's, even after another has been previewed" {
  set_time_limit(120s)
  tab = open_tab("/")
  tidy_branch(tab, "Austin")
  expect download_rows(tab) == ["Time zone,Support,Central,", "Screen lock,Platform,15 min,"]
  previewed = download(tab)
  tab.click("Apply tidy")
  saved = tab.stored(:unsent, "organization")
  expect download(tab) == previewed
  tab.click("Done")
  tab.click("Show what the tidy did")
  expect download(tab) == previewed

  tidy_branch(tab, "Sales")
  expect download_rows(tab) == ["Proxy,Sales,eu.proxy,"]
  tab.click("Cancel")
  tab.click("Show what the tidy did")
  expect download(tab) == previewed and tab.stored(:unsent, "organization") == saved
  tab.click("Undo tidy")
  expect totals(tab) == "22 groups · 35 overrides" and tab.is_disabled("Undo")
}

test "only the last tidy's list and checklist are offered, and they come back with Redo" {
  set_time_limit(120s)
  tab = open_tab("/")
  for office in ["Austin", "Montréal"] {
    tidy_branch(tab, office)
    tab.click("Apply tidy")
  }

  rows: List<Text> = [
    "Language,Montréal,,French", "Language,Design,French,", "Language,Research,French,",
  ]
  expect tab.texts(css("h2")) == ["33 → 32 overrides"] and download_rows(tab) == rows

  tab.click("Undo tidy")
  expect totals(tab) == "22 groups · 33 overrides" and not tab.is_visible("Show what the tidy did")
  tab.press("ctrl+shift+z")
  expect totals(tab) == "22 groups · 32 overrides"
  tab.click("Show what the tidy did")
  expect tab.texts(css("h2")) == ["33 → 32 overrides"] and download_rows(tab) == rows
  expect not tab.is_visible("Undo tidy")
}

test "a value with a comma and quotation marks is quoted" {
  set_time_limit(120s)
  tab = open_tab("/")
  for team in ["Design", "Research"] { set_value(tab, team, "Language", `French, "Québec"`) }
  tidy_branch(tab, "Montréal")
  quoted = `"French, ""Québec"""`
  expect download(tab) == concat([
    "\u{feff}Setting,Group,Before,After,Action\r\n",
    "Language,Northwind › Americas › Montréal,,{quoted},Write an override\r\n",
    "Language,Northwind › Americas › Montréal › Design,{quoted},,Remove the override\r\n",
    "Language,Northwind › Americas › Montréal › Research,{quoted},,Remove the override\r\n",
  ])
}

const montreal = "Northwind › Americas › Montréal"

// Sets Language at Design and at Research, and downloads the checklist for Montréal's branch.
fn lift(take org: Org, text: Str) -> List<List<Text>> {
  language = Text(org.settings[1].name)
  for team in ["Design", "Research"] { org.set(language, sample_id(team), :text(text)) }
  tab = open_with(org)
  tidy_branch(tab, "Montréal")
  download_cells(tab)
}

test "a lifted text that doesn't start a formula is in the checklist exactly" {
  set_time_limit(120s)
  text = each(
    "TLSv1.2,-SSLv3",
    "*.corp;-x",
    `{"a": 1,"@type":"x"}`,
    `"@home"`,
    "'=A1",
    "-5",
    "Rules:\n- be kind",
  )
  expect lift(sample.northwind(), text) == [
    ["Language", montreal, "", text, "Write an override"],
    ["Language", "{montreal} › Design", text, "", "Remove the override"],
    ["Language", "{montreal} › Research", text, "", "Remove the override"],
  ]
}

test "a row's Action says which of its values have a ' in front" {
  var org = sample.northwind()
  org.set("Language", sample_id("Montréal"), :text("=A1"))
  altering = "Alter the override (drop the first ' from Before and After)"
  removing = "Remove the override (drop the first ' from Before)"
  expect lift(org, "-05:00") == [
    ["Language", montreal, "'=A1", "'-05:00", altering],
    ["Language", "{montreal} › Design", "'-05:00", "", removing],
    ["Language", "{montreal} › Research", "'-05:00", "", removing],
  ]
}

test "a row's Action names a marked Setting and Group too" {
  var org = sample.northwind()
  org.redefine_setting("Language", "@lang", "English")
  org.rename_group(sample_id("Northwind"), "+Net")
  expect lift(org, "+01:00")[0] == [
    "'@lang",
    "'+Net › Americas › Montréal",
    "",
    "'+01:00",
    "Write an override (drop the first ' from Setting, Group and After)",
  ]
}

// Lisbon's Marketing, which has no override, gets the name of the team beside it.
fn open_with_two_sales() -> BrowserTab {
  var org = sample.northwind()
  org.rename_group(sample_id("Marketing"), "Sales")
  open_with(org)
}

const two_sales =
  "The checklist can't tell apart the groups at “Northwind › Europe › Lisbon › Sales”."

const undo_and_rename = "{two_sales} To download it, undo the tidy and then rename one of them."

fn footer_notes(tab: BrowserTab) -> List<Text> { tab.texts(css(".panel footer p")) }

test "a checklist is unavailable while one of its rows could mean either of two groups" {
  set_time_limit(120s)
  tab = open_with_two_sales()
  tidy_branch(tab, "Lisbon")
  expect tab.texts(css("h2")) == ["35 → 34 overrides"] and tab.is_disabled("Download checklist")
  expect footer_notes(tab) == ["{two_sales} To download it, rename one of them."]

  tab.click("Apply tidy")
  expect totals(tab) == "22 groups · 34 overrides" and tab.is_disabled("Download checklist")
  expect footer_notes(tab) == [undo_and_rename]

  tab.click("Undo tidy")
  tab.click(row_part(sample_id("Marketing"), ".group-name"))
  rename_selected(tab, "Outreach")
  tidy_branch(tab, "Lisbon")
  expect footer_notes(tab) == []
  expect download_cells(tab)
    == [["Proxy", "Northwind › Europe › Lisbon › Sales", "eu.proxy", "", "Remove the override"]]
}

test "ambiguous groups that no row could mean don't hold up a checklist" {
  set_time_limit(120s)
  tab = open_with_two_sales()
  tidy_branch(tab, "Austin")
  expect download_rows(tab) == ["Time zone,Support,Central,", "Screen lock,Platform,15 min,"]
  tab.click("Cancel")
  tab.click("Tidy")
  expect tab.is_disabled("Download checklist")
  tab.click("Tidy Proxy")
  expect download_rows(tab).size == 20
  tab.click("Apply tidy")
  expect download_rows(tab).size == 20
}

test "pinning the ambiguous group that a row is about makes the checklist available" {
  set_time_limit(120s)
  tab = open_tab("/")
  rename(tab, "Marketing", "Sales")
  tab.click("Tidy")
  expect tab.texts(css("h2")) == ["35 → 23 overrides"] and tab.is_disabled("Download checklist")
  tab.click("Pin Proxy at Lisbon › Sales")
  expect tab.texts(css("h2")) == ["35 → 24 overrides"]
  expect tab.is_visible("1 more override would go without the pins.")
  expect footer_notes(tab) == [] and download_rows(tab).size == 20
}

test "a preview and the last tidy that was applied each have their own advice to rename" {
  set_time_limit(120s)
  tab = open_tab("/")
  rename(tab, "Marketing", "Sales")
  tidy_branch(tab, "Lisbon")
  tab.click("Apply tidy")
  tidy_branch(tab, "Austin")
  expect tab.texts(css("h2")) == ["34 → 32 overrides"]
  expect footer_notes(tab) == [] and download_rows(tab).size == 2

  tab.click("Cancel")
  tab.click("Show what the tidy did")
  expect tab.texts(css("h2")) == ["35 → 34 overrides"] and tab.is_disabled("Download checklist")
  expect footer_notes(tab) == [undo_and_rename] and tab.is_visible("Undo tidy")
}

test "the advice to undo and rename remains after another tab has cleared the history" {
  set_time_limit(120s)
  tab = open_with_two_sales()
  tidy_branch(tab, "Lisbon")
  tab.click("Apply tidy")
  other = open_tab("/")
  set_value(other, "Kiosks", "Screen lock", "never")
  other.click("Undo")
  tab.click("Show what the tidy did")
  expect footer_notes(tab) == [undo_and_rename]
  expect tab.is_disabled("Undo") and not tab.is_visible("Undo tidy")
}

const download_now = "Download the checklist now. It isn't kept after a reload or another change."

test "an applied tidy's list says to download its checklist now, and its preview doesn't" {
  set_time_limit(120s)
  tab = open_tab("/")
  tab.click("Tidy")
  expect not tab.is_visible(download_now)
  rows = download_cells(tab)
  tab.click("Apply tidy")
  expect tab.texts(css("h2")) == ["35 → 23 overrides"] and footer_notes(tab) == [download_now]
  tab.click("Done")
  tab.click("Show what the tidy did")
  expect footer_notes(tab) == [download_now]
  expect rows.size == 21 and download_cells(tab) == rows
}

test "with no steps there's no checklist" {
  tab = open_tab("/")
  tidy_branch(tab, "Design")
  expect tab.is_visible("Nothing to tidy") and not tab.is_visible("Download checklist")
  tidy_branch(tab, "Montréal")
  expect tab.is_enabled("Download checklist")
  tab.click("Tidy Language")
  expect tab.is_disabled("Download checklist")
}

test "the sample's empty banners aren't listed as if they were inherited" {
  tab = open_tab("/")
  tidy_branch(tab, "Tokyo")
  tokyo = "Login banner,Northwind › Asia Pacific › Tokyo"
  expect download(tab).utf8_lossy().lines()[1..] == [
    "{tokyo} › Logistics,,Staff only,Write an override",
    "{tokyo},,,Write an empty override",
    "{tokyo} › Kiosks,,,Remove the empty override",
    "{tokyo} › Retail,,,Remove the empty override",
    "{tokyo} › Showroom,,,Remove the empty override",
  ]
}

test "a checklist's ties are in the order that the outline draws" {
  var org = Org(Tree(0, "Top"))
  org.add_setting("Proxy", "auto")
  org.add_group(1, 0, "West")
  org.add_group(2, 0, "east")
  for at, name in ["Team 10", "Zoo", "team 9", "Évry", "Audit", "Farm"] {
    org.add_group(at + 3, 1 + at % 2, name)
    org.set("Proxy", at + 3, :text("auto"))
  }

  tab = open_with(org)
  teams = group_names(tab).filter(name => name is not ("Top" | "West" | "east"))
  expect teams == ["Évry", "Farm", "Zoo", "Audit", "team 9", "Team 10"]
  tab.click("Tidy")
  expect download_rows(tab) == teams.map(name => "Proxy,{name},auto,")
}

test "on a phone the button takes Apply's place, but a double click downloads nothing" {
  set_time_limit(120s)
  tab = open_on_phone(360, 740)
  tab.click("Tidy")
  expect tab.bounding_box("Download checklist").y == tab.bounding_box("Apply tidy").y
  tab.double_click("Apply tidy")
  expect tab.is_visible("Tidied") and tab.downloads().is_empty()
  expect download(tab).starts_with("\u{feff}Setting,Group,Before,After,Action\r\n")
}
