import random
import test_tabs { BrowserTab, TabStorageArea, css, open_blank_tab, open_tab, role }
import ./rules/tree { Tree }
import ./steps { add_group, group_names, open_with, row, set_value, totals }

with test_tabs

test "a damaged save is reported, and the sample is shown" {
  tab = open_tab("/")
  tab.store(each(TabStorageArea.unsent, :local), "organization", `{"defaults": {}, "groups": []}`)
  tab.reload()
  expect tab.has_text(role(:alert), "couldn't be read")
  expect totals(tab) == "22 groups · 35 overrides"
}

test "a tab that slept through another's change catches up, and doesn't tidy it away" {
  tab = open_tab("/")
  set_value(tab, "Support", "Language", "Spanish")
  newer = (tab.stored(:unsent, "organization") else "").replace("Spanish", "Welsh")
  tab.hide()
  tab.store(:unsent, "organization", newer, is_heard: false)
  tab.show()
  tab.click("Tidy")
  tab.click("Apply tidy")
  tab.reload()
  expect row(tab, "Support")[1] == "Language: Welsh (set here)"
}

test "leaving the tab and coming back loses no work, even work that couldn't be saved" {
  tab = open_tab("/")
  set_value(tab, "Support", "Language", "Spanish")
  tab.set_storage_full(each(false, true))
  set_value(tab, "Support", "Language", "Scottish Gaelic")
  tab.hide()
  tab.show()
  expect row(tab, "Support")[1] == "Language: Scottish Gaelic (set here)" and tab.is_enabled("Undo")
}

test "a change is saved in the one area that outlasts a crash" {
  tab = open_tab("/")
  set_value(tab, "Support", "Language", "Spanish")
  expect (tab.stored(:unsent, "organization") else "").contains("Spanish")
}

test "an earlier version's save is opened until a new one has taken its place" {
  tab = open_blank_tab()
  tab.store(
    :local,
    "organization",
    `{"defaults": {"A": "a"}, "groups": [{"id": 1, "name": "Top"}]}`,
  )
  tab.visit("/")
  is_full = each(true, false)
  tab.set_storage_full(is_full)
  set_value(tab, "Top", "A", "b")
  tab.reload()
  expect row(tab, "Top") == [if is_full { "A: a (inherited)" } else { "A: b (set here)" }]
}

test "work that couldn't be saved isn't left without a question" {
  tab = open_tab("/")
  tab.set_storage_full(true)
  set_value(tab, "Support", "Language", "Spanish")
  tab.reload()
  expect tab.browser_messages() == ["Leave site?"]
}

test "a tab whose save once failed doesn't erase what another has saved since" {
  set_time_limit(120s)
  (first, second) = (open_tab("/"), open_tab("/"))
  first.set_storage_full(true)
  set_value(first, "Support", "Language", "Spanish")
  first.set_storage_full(false)
  set_value(second, "Support", "Proxy", "us.proxy")
  set_value(first, "Support", "Language", "Welsh")
  first.hide()
  first.show()
  second.reload()
  expect row(second, "Support")[2] == "Proxy: us.proxy (set here)"
  expect row(first, "Support")[1] == "Language: Welsh (set here)"
}

test "the open organization stays if the saved one is cleared or damaged" {
  tab = open_tab("/")
  set_value(tab, "Support", "Language", "Spanish")
  tab.store(:unsent, "organization", each(none, some("junk")))
  expect row(tab, "Support")[1] == "Language: Spanish (set here)" and warns(tab)
}

test "the warning goes once a later change has been saved" {
  set_time_limit(120s)
  (first, second) = (open_tab("/"), open_tab("/"))
  first.set_storage_full(true)
  set_value(first, "Support", "Language", "Spanish")
  expect warns(first)
  first.set_storage_full(false)
  set_value(first, "Support", "Proxy", "us.proxy")
  set_value(second, "Support", "Screen lock", "1 min")
  expect not warns(first) and totals(first) == "22 groups · 38 overrides"
  first.reload()
  expect first.browser_messages() == []
}

type Event = edit_saved | edit_unsaved | unheard_save | damage | reload

fn stored_file(tab: BrowserTab) -> OrgFile? {
  org_file.read_saved(try tab.stored(:unsent, "organization"))
}

fn stored_names(tab: BrowserTab) -> List<Text> {
  (stored_file(tab)?.groups else []).map(entry => Text(entry.name))
}

fn warns(tab: BrowserTab) -> Bool { tab.has_text(css("header"), "isn't saved") }

test "whatever two tabs go through, each group is saved or is in a tab that says it isn't" {
  set_time_limit(120s)
  var dice = random.new(each(0..6))
  tabs = [open_with(Org(Tree(0, "Top"))), open_tab("/")]
  var made = List<Text>()
  for number in 100..116 {
    (tab, name) = (tabs[dice.below(2)], "{number}")
    match Event.all[dice.below(Event.all.size)] {
      :edit_saved => {
        add_group(tab, name)
        made.push(name)
        expect warns(tab) != stored_names(tab).has(name)
      }
      :edit_unsaved => {
        tab.set_storage_full(true)
        add_group(tab, name)
        tab.set_storage_full(false)
        made.push(name)
      }
      :unheard_save => {
        var file = stored_file(tab) else continue
        file.groups.push(org_file.Entry { id: number, parent: file.groups[0].id, name })
        tab.store(:unsent, "organization", org_file.encode(file.org()), is_heard: false)
        made.push(name)
      }
      :damage => {
        made.retain(group => tabs.any(open => group_names(open).has(group)))
        tab.store(:unsent, "organization", if number % 2 == 0 { none } else { "junk" })
      }
      :reload => {
        (warned, asked) = (warns(tab), tab.browser_messages().size)
        given_up = group_names(tab).filter(group => warned and not stored_names(tab).has(group))
        made.retain(group => not given_up.has(group))
        tab.reload()
        expect tab.browser_messages().size == asked + Int(warned)
      }
    }

    kept = stored_names(tab) + tabs.filter(warns).flat_map(group_names)
    expect made.filter(group => not kept.has(group)) == []
  }
}
