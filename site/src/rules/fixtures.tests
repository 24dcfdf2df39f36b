// Small organizations for the rules' tests.
import random
import ./setting { Setting, Value }
import ./tree { GroupId, Tree }

// Group 0 is the top, and group n + 1 is under `parents[n]`.
pub fn tree_of(parents: [GroupId]) -> Tree {
  var tree = Tree(0, "Group 0")
  for at, parent in parents { tree.add(at + 1, parent, "Group {at + 1}") }
  tree
}

// The default is "d", and "" stands for an empty value.
pub fn setting_of(overrides: [(GroupId, Str)], pins: [GroupId] = []) -> Setting {
  var setting = Setting { name: "Proxy", default: "d", pins: Set.of(pins) }
  for (id, text) in overrides {
    setting.overrides[id] = if text.is_empty() { :empty } else { :text(text) }
  }

  setting
}

// A plain model of inheritance, which shares no code with setting.stet.
pub fn setter_of(tree: Tree, setting: Setting, id: GroupId) -> GroupId? {
  tree.path(id).last_where(above => setting.overrides.has(above))
}

pub fn value_of(tree: Tree, setting: Setting, id: GroupId) -> Value {
  setter = setter_of(tree, setting, id) else return :text(setting.default)
  setting.overrides[setter]
}

// There are few values, so that generated groups often agree with each other or with the default.
table Choice | text: Str? {
  inherit    | none
  empty      | ""
  a          | "a"
  b          | "b"
  default    | "d"
}

pub data Seed { parent: u8, choice: Choice, is_pinned: Bool }

// Generated seeds lean toward a few numbers. These are spread evenly, so their trees vary more.
pub fn seeds_from(seed: u64, count: Size) -> List<Seed> {
  var dice = random.new(seed)
  pins_in_ten = dice.below(4)
  List.filled_by(count, _ => Seed {
    parent: u8(dice.below(256)),
    choice: Choice.all[dice.below(Choice.all.size)],
    is_pinned: dice.below(10) < pins_in_ten,
  })
}

// Builds a group for each seed, the first of which is the top. Pins leave a tidy less to do, so its
// tests try each tree without them too.
pub fn grow(seeds: [Seed], has_pins: Bool = true) -> (Tree, Setting) {
  var parents = List<GroupId>(), overrides = List<(GroupId, Str)>(), pins = List<GroupId>()
  for id, seed in seeds {
    if id > 0 { parents.push(Int(seed.parent) % id) }
    if seed.choice.text is some(text) { overrides.push((id, text)) }
    if has_pins and seed.is_pinned { pins.push(id) }
  }

  (tree_of(parents), setting_of(overrides, pins))
}
