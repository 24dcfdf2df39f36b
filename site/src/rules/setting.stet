// One setting, and how the groups inherit it.
import ./tree { GroupId, Name, Tree }

pub type Filled = Text where not it.is_empty(), "can't be empty"

// Empty is a value of its own, and has only this spelling. Inheriting isn't a value at all: it's
// the lack of an override.
pub type Value = empty | text(Filled)

pub type Overrides = Map<GroupId, Value>

// The default applies where no group has an override. So every group has a value that a move can
// carry, and an empty one always comes from a group that asked for it.
pub data Setting {
  key name: Name,
  default: Filled,
  overrides: Overrides = Map(),
  // The groups whose value no tidy or move may change, whether or not they have an override.
  pins: Set<GroupId> = Set(),
}

// The definition of inheritance, in whose terms the other rules are stated.
pub spec fn effective(tree: Tree, setting: Setting, id: GroupId) -> Value {
  decreases tree.depth(id)

  if setting.overrides.get(id) is some(own) { return own }
  parent = tree.parent(id) else return :text(setting.default)
  effective(tree, setting, parent)
}

// The nearest group that has an override, starting from the group itself.
pub spec fn origin(tree: Tree, setting: Setting, id: GroupId) -> GroupId? {
  decreases tree.depth(id)

  if setting.overrides.has(id) { return id }
  origin(tree, setting, try tree.parent(id))
}

// The group that this one gets its value from, or none if it has the default.
pub fn Setting.source(self, tree: Tree, id: GroupId) -> GroupId? {
  claim result == origin(tree, self, id)
  claim match result {
    some(source) => @overrides.get(source) == effective(tree, self, id)
    none => effective(tree, self, id) == :text(@default)
  }

  var at = id
  while not @overrides.has(at) {
    invariant effective(tree, self, at) == effective(tree, self, id)
    decreases tree.depth(at)

    at = try tree.parent(at)
  }

  at
}

pub fn Setting.value(self, tree: Tree, id: GroupId) -> Value {
  claim result == effective(tree, self, id)

  // An empty override never lets the value from above show through.
  claim if @overrides.get(id) == Value.empty { result == :empty }

  // Nor is a value ever empty just because nobody has set it.
  claim if result == :empty {
    origin(tree, self, id) is some(setter) and @overrides.get(setter) == Value.empty
  }

  source = @source(tree, id) else return :text(@default)
  @overrides[source]
}

// The value that a group would have without an override of its own.
pub fn Setting.inherited(self, tree: Tree, id: GroupId) -> Value {
  parent = tree.parent(id) else return :text(@default)
  @value(tree, parent)
}

// With none, the group goes back to inheriting.
pub fn Setting.set(edit self, id: GroupId, own: Value?) {
  claim @overrides.get(id) == own
  claim every other: GroupId {
    other == id or @overrides.get(other) == (old @overrides).get(other)
  }

  match own {
    some(value) => @overrides[id] = value
    none => _ = @overrides.swap_remove(id)
  }
}

// The texts that its overrides have, in order and without repeats.
pub fn Setting.texts(self) -> List<Filled> {
  var texts = Set<Filled>()
  for _, value in @overrides {
    if value is :text(text) { texts.add(text) }
  }

  texts.keys().sorted()
}
