// How much room each of the outline's columns could use, counted roughly in letters.
import ./org { Org }
import ./setting { Setting }

// These allow for padding and icons, and for the Group heading's button.
const name_margin = 9
const value_margin = 5
const indent = 3
const least_for_names = 26
const least_for_values = 16

pub data Widths { names: Int, values: List<Int> }

pub fn Widths.new(org: Org) -> Widths {
  var names = least_for_names
  for _, group in org.tree.groups {
    // Names are in larger type than values.
    names = max(names, group.name.size * 4 / 3 + name_margin + group.depth * indent)
  }

  Widths { names, values: org.settings.map(width_for) }
}

pub fn Widths.total(self) -> Int { @names + @values.sum() }

fn width_for(setting: Setting) -> Int {
  var longest = max(setting.name.size, setting.default.size)
  for _, value in setting.overrides {
    if value is :text(text) { longest = max(longest, text.size) }
  }

  max(longest + value_margin, least_for_values)
}
