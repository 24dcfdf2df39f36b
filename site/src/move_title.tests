// Which way a move's arrow points, in the preview's heading and in the drag's label.
import test_tabs { BrowserTab, css, open_tab }
import ./rules/org { Org }
import ./rules/org_file
import ./rules/tree { Tree }
import ./steps { export_json, hold, open_with, plan_move, rename, row_part, sample_id }

with test_tabs

// Only where the parts are drawn shows this, since the page's text is in order either way.
fn points_from_moved_to_parent(tab: BrowserTab, title: Str) -> Bool {
  (moved, arrow, parent) = (
    tab.bounding_box(css("{title} .moved")),
    tab.bounding_box(css("{title} .arrow")),
    tab.bounding_box(css("{title} .new-parent")),
  )
  middle = arrow.x + arrow.width / 2.0
  moved.x + moved.width < middle and middle < parent.x
}

test "a move's arrow points at the new parent between Hebrew or Arabic names" {
  set_time_limit(120s)
  (moved, parent) = each(("תמיכה", "חיפה"), ("المبيعات", "دبي"))
  tab = open_tab("/")
  rename(tab, "Support", moved)
  rename(tab, "Lisbon", parent)
  plan_move(tab, moved, parent)
  expect tab.texts(css("h2")) == ["{moved} → {parent}"] and points_from_moved_to_parent(tab, "h2")
  tab.click("Cancel")

  hold(tab, moved, parent)
  expect tab.texts(css(".drag-label b")) == ["{moved} → {parent}"]
  expect points_from_moved_to_parent(tab, ".drag-label") and points_from_moved_to_parent(tab, "h2")
  tab.pointer_up()
  tab.click("Move")
  tree = org_file.decode(export_json(tab)).tree
  expect tree.path(sample_id("Support")).map(id => Text(tree.name(id)))
    == ["Northwind", "Europe", parent, moved]
}

test "between any two names, the moved group is left of the arrow and its new parent is right" {
  set_time_limit(120s)
  names: List<Text> = [
    "Sales",
    "2 دبي",
    "תמיכה IT",
    "מחלקת התמיכה ".repeat(12),
    // These turn the direction and never turn it back, or end a turn that they didn't start.
    "\u{202e}Sales",
    "\u{2067}חיפה",
    "\u{2069}\u{202b}חיפה",
  ]
  var org = Org(Tree(-1, "Top"))
  for id, name in names { org.add_group(id, -1, name) }
  tab = open_with(org)
  for moved in 0..names.size {
    tab.point_at(row_part(moved, ".clipped"), 10.0, 8.0)
    tab.pointer_down()
    for parent in 0..names.size {
      if parent == moved { continue }
      tab.point_at(row_part(parent, ".clipped"), 10.0, 8.0)
      expect points_from_moved_to_parent(tab, ".drag-label")
      expect points_from_moved_to_parent(tab, "h2")
    }

    tab.press("escape")
    tab.pointer_up()
  }
}
