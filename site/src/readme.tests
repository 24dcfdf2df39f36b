// The example in README.md, step by step. Change the two together.
import test_tabs { css, open_tab }
import ./steps { import_json, plan_move, row, select, totals, values }

with test_tabs

const acme = """
  \{
    "defaults": \{ "Proxy": "auto" },
    "groups": [
      \{ "id": 1, "name": "Acme", "overrides": \{ "Proxy": "hq.proxy" } },
      \{ "id": 2, "parent": 1, "name": "Berlin" },
      \{ "id": 3, "parent": 2, "name": "Finance", "overrides": \{ "Proxy": "eu.proxy" } },
      \{ "id": 4, "parent": 2, "name": "Legal", "overrides": \{ "Proxy": "eu.proxy" } },
      \{ "id": 5, "parent": 1, "name": "Lab", "overrides": \{ "Proxy": "" } },
      \{ "id": 6, "parent": 1, "name": "Sales" }
    ]
  }
  """

test "README.md's example runs as shown" {
  set_time_limit(120s)
  tab = open_tab("/")
  import_json(tab, acme)
  expect totals(tab) == "6 groups · 4 overrides"

  select(tab, "Sales")
  expect values(tab) == ["Proxy hq.proxy Acme"]
  expect tab.texts(css(".trail li"))
    == ["Default auto overridden", "Acme hq.proxy applies", "Sales inherits"]

  plan_move(tab, "Sales", "Lab")
  expect tab.is_visible("1 value would change.")
  expect tab.texts(css(".effects tbody tr:has(.value)")) == ["Proxy 1 group hq.proxy empty"]
  tab.click("Carry the old values")
  expect tab.is_visible("No value changes. It takes 1 override.")
  tab.click("Cancel")

  tab.click("Tidy")
  expect tab.texts(css("h2")) == ["4 → 3 overrides"]
  expect tab.texts(css(".report li")) == [
    "Lift eu.proxy to Berlin from Finance and Legal.",
    "The value at Berlin changes from hq.proxy to eu.proxy",
  ]
  tab.click("Apply tidy")
  expect totals(tab) == "6 groups · 3 overrides"
  expect ["Finance", "Legal"].all(team => row(tab, team) == ["Proxy: eu.proxy (inherited)"])

  tab.click("Download checklist")
  expect tab.downloads()[0].body == concat([
    "\u{feff}Setting,Group,Before,After,Action\r\n",
    "Proxy,Acme › Berlin,,eu.proxy,Write an override\r\n",
    "Proxy,Acme › Berlin › Finance,eu.proxy,,Remove the override\r\n",
    "Proxy,Acme › Berlin › Legal,eu.proxy,,Remove the override\r\n",
  ])
}
