// Gives each of a setting's values a color, so that repeats are easy to spot.
import ./org { Org }
import ./setting { Value }

const hue_count = 6

// A value keeps its color as others come and go. Otherwise it would look as if it had changed.
pub type Hues { by_setting: Map<Text, Map<Value, Int>> = Map() }

pub fn Hues.new(org: Org) -> Hues {
  var hues = Hues {}
  hues.extend(org)
  hues
}

pub fn Hues.extend(edit self, org: Org) {
  for setting in org.settings {
    edit known = @by_setting.get_or_insert(setting.name, Map())
    for text in setting.texts() {
      if text == setting.default or known.has(:text(text)) { continue }
      known[:text(text)] = known.size % hue_count + 1
    }
  }
}

// Returns 0, which is gray, for a default or an empty value.
pub fn Hues.get(self, setting: Str, value: Value) -> Int {
  @by_setting.get(setting)?.get(value) else 0
}
