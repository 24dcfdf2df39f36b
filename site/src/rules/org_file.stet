// The JSON in which an organization is saved, exported and imported.
import json { Json }
import ./org { Org }
import ./setting { Filled, Overrides, Setting, Value }
import ./tree { GroupId, Name, Tree }

pub data OrgFile { defaults: Map<Text, Filled>, groups: List<Entry> }
pub OrgFile is Json

// An override of "" is explicitly empty. A setting that's left out is inherited.
pub data Entry {
  id: GroupId,
  parent: GroupId? = none,
  name: Name,
  overrides: Map<Text, Text> = Map(),
  // The names of its pinned settings. It's optional, so that a group with no pins leaves it out.
  pinned: List<Text>? = none,
}

pub fn Entry.pins(self, name: Str) -> Bool { @pinned is some(names) and names.has(name) }

pub data BadFile { reason: Text }

// The file says all that there is to say about the organization, and nothing more.
pub spec fn records(file: OrgFile, org: Org) -> Bool {
  records_tree(file.groups, org.tree)
    and file.defaults.size == org.settings.size
    and has_defaults(file)
    and every at, setting in org.settings {
      file.defaults.keys()[at] == setting.name
        and file.defaults.get(setting.name) == setting.default
        and records_overrides(file.groups, setting.name, setting.overrides)
        and records_pins(file.groups, setting.name, setting.pins)
    }
}

pub spec fn records_overrides(entries: [Entry], name: Str, overrides: Overrides) -> Bool {
  every entry in entries { spells(entry.overrides.get(name), overrides.get(entry.id)) }
}

pub spec fn records_pins(entries: [Entry], name: Str, pins: Set<GroupId>) -> Bool {
  every entry in entries { entry.pins(name) == pins.has(entry.id) }
}

// No two of these are spelled alike, since the text of a value can't be "".
pub spec fn spells(written: Text?, own: Value?) -> Bool {
  match own {
    none => written is none
    some(:empty) => written == ""
    some(:text(text)) => written == text
  }
}

pub spec fn records_tree(entries: [Entry], tree: Tree) -> Bool {
  entries.all_distinct(entry => entry.id)
    and (every entry in entries { is_placed(entry, tree) })
    and every id, _ in tree.groups {
      any entry in entries { entry.id == id }
    }
}

pub spec fn is_placed(entry: Entry, tree: Tree) -> Bool {
  tree.groups.get(entry.id) is some(group)
    and group.name == entry.name
    and group.parent == entry.parent
}

pub spec fn has_defaults(file: OrgFile) -> Bool {
  every entry in file.groups {
    (every name, _ in entry.overrides { file.defaults.has(name) })
      and if entry.pinned is some(names) {
        every name in names { file.defaults.has(name) }
      }
  }
}

pub fn OrgFile.of(org: Org) -> OrgFile {
  claim records(result, org)

  OrgFile {
    defaults: Map.of(org.settings, setting => (setting.name, setting.default)),
    groups: org.tree.groups.keys().map(id => entry_for(org, id)),
  }
}

fn entry_for(org: Org, id: GroupId) -> Entry {
  claim result.id == id and is_placed(result, org.tree)
  claim every setting in org.settings {
    spells(result.overrides.get(setting.name), setting.overrides.get(id))
  }

  claim every name, _ in result.overrides {
    any setting in org.settings { setting.name == name }
  }

  claim every setting in org.settings { result.pins(setting.name) == setting.pins.has(id) }
  claim if result.pinned is some(names) {
    every name in names {
      any setting in org.settings { setting.name == name }
    }
  }

  var entry = Entry { id, parent: org.tree.parent(id), name: org.tree.name(id) }
  for at, setting in org.settings {
    invariant every other_at, other in org.settings {
      spells(
        entry.overrides.get(other.name),
        if other_at < at { other.overrides.get(id) } else { none },
      )
    }

    match setting.overrides.get(id) {
      some(:text(text)) => entry.overrides[setting.name] = text
      some(:empty) => entry.overrides[setting.name] = ""
      none => {}
    }
  }

  pinned =
    org.settings.filter_map(setting => if setting.pins.has(id) { Text(setting.name) } else { none })
  if not pinned.is_empty() { entry.pinned = pinned }
  entry
}

pub fn OrgFile.org(self) -> Org fails BadFile {
  claim if succeeds { records(self, result) }

  // A file is refused only if it isn't that of any organization.
  claim every written: Org {
    if records(self, written) { succeeds and result == written }
  }

  tree = tree_of(@groups)
  if @defaults.any((name, _) => name.is_blank()) {
    fail BadFile { reason: "A setting has no name." }
  }

  for entry in @groups {
    for name, _ in entry.overrides {
      if not @defaults.has(name) {
        fail BadFile { reason: "{entry.name} overrides “{name}”, which has no default." }
      }
    }

    if entry.pinned?.first_where(name => not @defaults.has(name)) is some(unknown) {
      fail BadFile {
        reason: "{entry.name} pins “{unknown}”, which isn't one of the file's settings.",
      }
    }
  }

  settings = @defaults.keys().map(name => Setting {
    name,
    default: @defaults[name],
    overrides: overrides_of(@groups, name),
    pins: pins_of(@groups, name),
  })

  org = Org(tree, settings)
  prove every written: Org {
    if records(self, written) { org == written }
  } by {
    one_org_per_file(self, org, written)
  }

  org
}

fn overrides_of(entries: [Entry], name: Str) -> Overrides {
  proved require entries.all_distinct(entry => entry.id)
  claim records_overrides(entries, name, result)
  claim every id, _ in result {
    any entry in entries { entry.id == id }
  }

  var overrides = Overrides()
  for entry in entries {
    text = entry.overrides.get(name) else continue
    overrides[entry.id] = if text.is_empty() { :empty } else { :text(text) }
  }

  overrides
}

fn pins_of(entries: [Entry], name: Str) -> Set<GroupId> {
  proved require entries.all_distinct(entry => entry.id)
  claim records_pins(entries, name, result)
  claim every id in result {
    any entry in entries { entry.id == id }
  }

  Set.of(entries.filter_map(entry => if entry.pins(name) { entry.id } else { none }))
}

fn tree_of(entries: [Entry]) -> Tree {
  claim if succeeds { records_tree(entries, result) }
  claim every written: Tree {
    if records_tree(entries, written) { succeeds }
  }

  top = top_of(entries) else fail BadFile { reason: "Exactly one group has to have no parent." }
  if repeated_id(entries) is some(id) { fail BadFile { reason: "Two groups have the id {id}." } }

  tree = grown_from(top, entries)
  if entries.first_where(entry => not tree.has(entry.id)) is some(stray) {
    prove every written: Tree {
      if records_tree(entries, written) { tree.has(stray.id) }
    } by {
      is_reached(entries, written, tree, stray.id)
    }

    fail BadFile { reason: "The parents of {stray.name} don't lead up to {top.name}." }
  }

  tree
}

fn top_of(entries: [Entry]) -> Entry? {
  claim if result is some(top) {
    top.parent is none and any entry in entries { identical(entry, top) }
  }

  claim every written: Tree {
    if records_tree(entries, written) { result?.id == written.top }
  }

  [top] = entries.filter(entry => entry.parent is none) else return none
  top
}

fn repeated_id(entries: [Entry]) -> GroupId? {
  claim (result is none) == entries.all_distinct(entry => entry.id)

  var seen = Set<GroupId>()
  for at, entry in entries {
    invariant every id in seen {
      any done in 0..at { entries[done].id == id }
    }

    if seen.has(entry.id) { return entry.id }
    seen.add(entry.id)
  }

  none
}

// The entries may come in any order, so this walks down from the top.
fn grown_from(top: Entry, entries: [Entry]) -> Tree {
  proved require top.parent is none and any entry in entries { identical(entry, top) }
  claim result.has(top.id) and is_made_of(result, entries) and has_children(result, entries, [])

  children = entries.group_by(entry => entry.parent)
  var tree = Tree(top.id, top.name), waiting: List<GroupId> = [top.id]
  while waiting.pop() is some(parent) {
    invariant tree.has(top.id)
      and is_made_of(tree, entries)
      and has_children(tree, entries, waiting)

    below = children.get(parent) else []
    for at, child in below {
      invariant tree.has(top.id) and is_made_of(tree, entries)
      invariant has_children(tree, entries, waiting + [parent])
      invariant every done in below[..at] { tree.has(done.id) }

      tree.add(child.id, parent, child.name)
      prove is_placed(child, tree) and any entry in entries { identical(entry, child) }
      waiting.push(child.id)
    }
  }

  tree
}

spec fn is_made_of(tree: Tree, entries: [Entry]) -> Bool {
  every id, _ in tree.groups {
    any entry in entries { entry.id == id and is_placed(entry, tree) }
  }
}

// Each group that isn't still waiting has been given all of its children.
spec fn has_children(tree: Tree, entries: [Entry], waiting: [GroupId]) -> Bool {
  every entry in entries {
    if entry.parent is some(parent) and tree.has(parent) {
      waiting.has(parent) or tree.has(entry.id)
    }
  }
}

proof fn is_reached(entries: [Entry], written: Tree, grown: Tree, id: GroupId) {
  require records_tree(entries, written) and written.has(id)
  require grown.has(written.top) and has_children(grown, entries, [])
  decreases written.depth(id)
  claim grown.has(id)

  if written.parent(id) is some(parent) { is_reached(entries, written, grown, parent) }
}

pub fn encode(org: Org) -> Text {
  claim any file: OrgFile { json.means(result, file) and records(file, org) }

  json.pretty(json.encode(OrgFile.of(org)))
}

// It's strict, since a misspelled "overrides" would otherwise be read as inheriting everything.
pub fn decode(text: Str) -> Org fails BadFile {
  // `json.pretty` only promises `means`, so that its text also `means_strictly` is left to tests.
  claim every file: OrgFile {
    every org: Org {
      if json.means_strictly(text, file) and records(file, org) { succeeds and result == org }
    }
  }

  file = json.decode_strict<OrgFile>(text) catch error { fail BadFile { reason: "{error}" } }
  file.org()
}

// Returns none unless the text describes a whole organization.
pub fn read_saved(text: Str) -> OrgFile? {
  claim every file: OrgFile {
    every org: Org {
      if json.means(text, file) and records(file, org) {
        result is some(found) and records(found, org)
      }
    }
  }

  file = try json.try_decode<OrgFile>(text)
  _ = file.org() catch _ { return none }
  file
}

// These are the calls that the page and its storage make, from a save to the next load.
pub proof fn a_save_reads_back(org: Org) {
  claim if OrgFile.of(org) returns file
      and json.encode(file) returns text
      and read_saved(text) returns saved {
    saved is some(found) and if found.org() returns opened { opened == org }
  }
}

// This shows that `records` leaves nothing out, such as whether a value is empty or inherited.
proof fn one_org_per_file(file: OrgFile, first: Org, second: Org) {
  require records(file, first) and records(file, second)
  claim first == second

  prove every id: GroupId { first.tree.groups.get(id) == second.tree.groups.get(id) } by {
    same_group(file.groups, first.tree, second.tree, id)
  }

  prove every at, setting in first.settings {
    every id: GroupId {
      setting.overrides.get(id) == second.settings[at].overrides.get(id)
        and setting.pins.has(id) == second.settings[at].pins.has(id)
    }
  }
}

proof fn same_group(entries: [Entry], first: Tree, second: Tree, id: GroupId) {
  require records_tree(entries, first) and records_tree(entries, second)
  decreases first.depth(id)
  claim first.groups.get(id) == second.groups.get(id)

  if first.parent(id) is some(parent) { same_group(entries, first, second, parent) }
}
