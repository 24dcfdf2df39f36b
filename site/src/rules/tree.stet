// The outline of groups. It knows who is inside whom, and nothing about settings.
import extra/text_order

pub type GroupId = Int
pub type Name = Text where not it.is_blank(), "can't be blank"

// The top group has no parent, and a depth of 0.
pub data Group { name: Name, parent: GroupId?, depth: Int }

pub type Tree { pub readonly top: GroupId, pub readonly groups: Map<GroupId, Group> }
  // Every chain of parents ends at the top, so no group is orphaned or inside itself.
  claim @groups.has(@top)
  claim every id, group in @groups { (group.parent is none) == (id == @top) }
  claim every _, group in @groups {
    group.depth >= 0 and match group.parent {
      none => group.depth == 0
      some(parent) => @groups.get(parent) is some(above) and group.depth == above.depth + 1
    }
  }

pub fn Tree.new(top: GroupId, take name: Name) -> Tree {
  claim result.top == top

  var groups = Map<GroupId, Group>()
  groups[top] = Group { name, parent: none, depth: 0 }
  Tree { top, groups }
}

pub fn Tree.has(self, id: GroupId) -> Bool { @groups.has(id) }

pub fn Tree.name(self, id: GroupId) -> Str { @groups[id].name }

pub fn Tree.depth(self, id: GroupId) -> Int { @groups.get(id)?.depth else 0 }

pub fn Tree.parent(self, id: GroupId) -> GroupId? { (try @groups.get(id)).parent }

pub fn Tree.children(self) -> Map<GroupId, List<GroupId>> {
  var children = Map.of(@groups.keys(), id => (id, List<GroupId>()))
  for id, group in @groups {
    if group.parent is some(parent) { children[parent].push(id) }
  }

  children
}

// A bottom-level group is one that has no groups inside it, however deep it is.
pub spec fn at_bottom(tree: Tree, id: GroupId) -> Bool {
  every _, group in tree.groups { group.parent != id }
}

pub fn Tree.upper_groups(self) -> Set<GroupId> {
  claim every id: GroupId { result.has(id) == not at_bottom(self, id) }

  Set.of(@groups.filter_map((_, group) => group.parent))
}

// A group's branch is the group itself and everything below it.
pub spec fn in_branch(tree: Tree, id: GroupId, branch: GroupId) -> Bool {
  decreases tree.depth(id)
  claim if result { tree.depth(id) >= tree.depth(branch) }
  claim if tree.has(id) and branch == tree.top { result }

  id == branch or (tree.parent(id) is some(parent) and in_branch(tree, parent, branch))
}

pub fn Tree.is_in_branch(self, id: GroupId, branch: GroupId) -> Bool {
  claim result == in_branch(self, id, branch)

  var at = id
  while at != branch {
    invariant in_branch(self, at, branch) == in_branch(self, id, branch)
    decreases @depth(at)

    at = @parent(at) else return false
  }

  true
}

pub fn Tree.branch(self, id: GroupId) -> List<GroupId> {
  @groups.keys().filter(other => @is_in_branch(other, id))
}

pub fn Tree.outside(self, branch: GroupId) -> Set<GroupId> {
  claim every id: GroupId {
    result.has(id) == (@has(id) and not in_branch(self, id, branch))
  }

  // The page asks this at every change, and needn't climb from each group to find out.
  if branch == @top { return Set() }
  Set.of(@groups.keys().filter(id => not @is_in_branch(id, branch)))
}

// The groups from the top down to this one.
pub fn Tree.path(self, id: GroupId) -> List<GroupId> {
  var path: List<GroupId> = [id]
  while @parent(path[path.size - 1]) is some(parent) { path.push(parent) }
  path.reversed()
}

// Their names, as in "Northwind › Europe › Lisbon".
pub fn Tree.whole_path(self, id: GroupId) -> Text {
  @path(id).map(level => @name(level)).join(" › ")
}

// Every group, with each one somewhere after its parent.
pub fn Tree.top_down(self) -> List<GroupId> {
  claim every id: GroupId { result.has(id) == @has(id) }

  @groups.keys().sorted_by(id => @depth(id))
}

// The outline lists groups with the same parent in this order.
pub fn Tree.by_name(self) -> List<GroupId> {
  var ids = @groups.keys()
  text_order.sort_by(edit ids, id => @name(id))
  ids
}

// How far down the outline each group is, when every branch is open.
pub fn Tree.positions(self) -> Map<GroupId, Int> {
  children = @by_name().group_by(id => @parent(id))
  var positions = Map<GroupId, Int>()
  var waiting: List<GroupId> = [@top]
  while waiting.pop() is some(id) {
    positions[id] = positions.size
    if children.get(id) is some(below) { waiting.append(below.reversed()) }
  }

  positions
}

// What to call each group away from the outline. A name that's shared comes after its parent's
// label, as in "Lisbon › Sales".
pub fn Tree.labels(self) -> Map<GroupId, Text> {
  namesakes = @groups.keys().group_by(id => Text(@name(id)))
  var labels = Map<GroupId, Text>()
  for id in @top_down() {
    name = @name(id)
    labels[id] = if namesakes[name].size > 1 and @parent(id) is some(parent) {
      "{labels[parent]} › {name}"
    } else {
      name
    }
  }

  labels
}

pub fn Tree.unused_id(self) -> GroupId {
  claim not @has(result)

  var id: GroupId = @groups.size + 1
  while @has(id) { id += 1 }
  id
}

pub fn Tree.add(edit self, id: GroupId, parent: GroupId, take name: Name) {
  require @has(parent) and not @has(id)
  claim @parent(id) == parent
  claim every other, group in old @groups { @groups.get(other) == group }

  @groups[id] = Group { name, parent, depth: @depth(parent) + 1 }
}

pub fn Tree.rename(edit self, id: GroupId, take name: Name) {
  require @has(id)

  @groups[id].name = name
}

pub fn Tree.without(self, branch: GroupId) -> Tree {
  require branch != @top
  claim every id: GroupId {
    result.groups.get(id) == if in_branch(self, id, branch) { none } else { @groups.get(id) }
  }

  Tree { top: @top, groups: @groups.filter((id, _) => not @is_in_branch(id, branch)) }
}

// Puts a group, with everything below it, under another parent.
pub data Move { group: GroupId, parent: GroupId }

pub fn Tree.allows(self, move: Move) -> Bool {
  // Only a move of a group into its own branch is refused. Every group is in the top's.
  claim result
    == (@has(move.group) and @has(move.parent) and not in_branch(self, move.parent, move.group))

  @has(move.group)
    and @has(move.parent)
    and move.group != @top
    and not @is_in_branch(move.parent, move.group)
}

// The same groups are there, with the same names, and only the moved one has a new parent.
pub spec fn is_moved(tree: Tree, new_tree: Tree, move: Move) -> Bool {
  every id: GroupId {
    new_tree.has(id) == tree.has(id)
      and new_tree.groups.get(id)?.name == tree.groups.get(id)?.name
      and new_tree.parent(id) == if id == move.group { some(move.parent) } else { tree.parent(id) }
  }
}

pub fn Tree.moved(self, move: Move) -> Tree {
  require @allows(move)
  claim is_moved(self, result, move)

  shift = @depth(move.parent) + 1 - @depth(move.group)
  var groups = Map<GroupId, Group>()
  for id, group in @groups {
    invariant every other: GroupId { groups.has(other) == (@has(other) and not _rest.has(other)) }
    invariant every other, placed in groups {
      placed.name == @groups[other].name
        and placed.parent == (if other == move.group { some(move.parent) } else { @parent(other) })
        and placed.depth
          == @depth(other) + if in_branch(self, other, move.group) { shift } else { 0 }
    }

    groups[id] = Group {
      name: group.name,
      parent: if id == move.group { move.parent } else { group.parent },
      depth: group.depth + if @is_in_branch(id, move.group) { shift } else { 0 },
    }
  }

  Tree { top: @top, groups }
}
