import random
import test_tabs { becomes_true, css, open_tab }
import ./rules/org { Org }
import ./rules/setting { Value }
import ./rules/tree { Tree }
import ./steps { group_names, hold, open_with, plan_move, saved_org, totals }

with test_tabs

// It has 1,000 groups and 12 settings. Every group has its own value for the first setting.
fn large_org() -> Org {
  var org = Org(Tree(0, "A top group whose name is far too long to fit in its column"))
  var dice = random.new(1)
  common: List<Value> = [
    :empty,
    :text("on"),
    :text("https://example.com/a/long/path/to/a/file.pac"),
  ]
  for number in 0..12 { org.add_setting("Setting {number}", "off") }
  for id in 1..1000 {
    org.add_group(id, (id - 1) / 10, "Group {id}")
    org.set("Setting 0", id, :text("code {id}"))
    for number in 1..12 {
      if common.get(dice.below(8)) is some(value) { org.set("Setting {number}", id, value) }
    }
  }

  org
}

test "a large organization scrolls under a drag, and can be tidied" {
  set_time_limit(120s)
  tab = open_with(large_org())
  expect totals(tab).starts_with("1,000 groups")
  hold(tab, "Group 11", "Group 12")
  box = tab.bounding_box(css(".scroller"))
  tab.point_at(css(".scroller"), 200.0, box.height - 4.0)
  expect group_names(tab).has("Group 12") and not group_names(tab).has("Group 17")
  expect becomes_true(5s, () => group_names(tab).has("Group 17"))
  tab.press("escape")
  tab.pointer_up()

  tab.click("Tidy")
  tab.scroll_by(css(".scroller"), 300, 9000)
  tab.click("Apply tidy")
  tab.click("Tidy")
  expect tab.is_visible("Nothing to tidy")
}

test "a large organization with many pins can be moved and tidied, and keeps them all" {
  set_time_limit(120s)
  var org = large_org()
  for id in 0..1000 { org.set_pin("Setting {id % 12}", id, true) }
  tab = open_with(org)
  plan_move(tab, "Group 11", "Group 12")
  tab.click("Move")
  for opener in ["Tidy branch", "Tidy"] {
    tab.click(opener)
    tab.click("Apply tidy")
  }

  tab.click("Tidy")
  expect tab.is_visible("Nothing to tidy") and totals(tab).ends_with("· 1,000 pins")
}

test "a large tidy's checklist has a row for each override that changed" {
  set_time_limit(120s)
  org = large_org()
  tab = open_with(org)
  tab.click("Tidy")
  tab.click("Apply tidy")
  tab.click("Download checklist")
  tidy = saved_org(tab)
  var changed = 0
  for at, setting in org.settings {
    changed += org.tree.groups.count(
      (id, _) => setting.overrides.get(id) != tidy.settings[at].overrides.get(id)
    )
  }

  expect changed > 0 and tab.downloads()[0].text().lines().size == 1 + changed
}

test "random use doesn't break the page" {
  set_time_limit(120s)
  open_tab("/").run_random_steps(100)
}
