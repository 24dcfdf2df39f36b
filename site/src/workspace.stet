// The organization that's open, and what's selected in it.
import ./rules/grid
import ./rules/sample
import ./rules/tree { GroupId }

pub var org = sample.northwind()

var chosen_group: GroupId? = none
var chosen_setting = "Proxy"

// The selection falls back to the top if its group has gone.
pub live selected = if @chosen_group is some(id) and @org.tree.has(id) { id } else { @org.tree.top }

// The setting whose inheritance is shown level by level. It's none only if there are no settings.
pub live traced = @org.setting(@chosen_setting) else @org.settings.first()

pub live hues = Map.of(@org.settings, setting => (setting.name, grid.hues(setting)))

pub fn select(id: GroupId) { @chosen_group = id }

pub fn trace_setting(name: Str) { @chosen_setting = name }

pub fn name_of(id: GroupId) -> Text { @org.tree.name(id) }
