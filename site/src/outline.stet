// The outline has a row for each group, and a column for each setting.
import icons { Icon }
import extra/tree_view
import extra/viewers/trees
import ./chip { Chip }
import ./mover
import ./preview
import ./row_drag
import ./rules/grid
import ./rules/tree { GroupId, Tree }
import ./rules/widths { Widths }
import ./workspace

live widths = Widths(workspace.org)

pub view Outline() {
  live content = outline_of(workspace.org.tree)
  live rows = tree_view.tree(
    @content,
    selected: "{workspace.selected}",
    selects_branches: true,
    on.select: choose(group_id(value)),
  )
  live deepest = workspace.org.tree.groups.map((_, group) => group.depth).max() else 0

  // A closed branch opens when a row is held over it.
  task open_under_drag {
    run while row_drag.is_active
    restart on mover.plan?.parent

    await sleep(700ms)
    parent = mover.plan?.parent else return
    position = trees.find(@content, "{parent}") else return
    if @rows.row(position).is_open == false { @rows.toggle(position) }
  }

  <section class="outline" aria-label="Outline">
    <div
      id="outline-scroller"
      class="scroller"
      class.previewing={workspace.activity is :tidying(_) | :moving(_)}
      class.grabbing={row_drag.is_active}
      on.touchmove={if row_drag.is_active { event.prevent_default() }}
    >
      <div
        class="sheet"
        style.--columns={workspace.org.settings.size}
        style.--deepest={@deepest}
        style.--name-letters={@widths.names}
        style.--all-letters={@widths.total()}
      >
        <Headings/>
        <tree_view.Rows tree={@rows} label="Groups" class="groups">
          view row(it) {
            <GroupRow rows={@rows} row={it}/>
          }
        </tree_view.Rows>
      </div>
    </div>
    <Legend/>
  </section>
}

view Headings() {
  <div class="headings">
    <span class="group-heading">
      "Group"
      <button
        class="ghost small"
        aria-label="Add setting"
        on.click={workspace.open_form(:new_setting)}
      >
        <Icon name={icons.plus}/>"Setting"
      </button>
    </span>
    for at, setting in workspace.org.settings {
      <button
        class="plain cell"
        style.--letters={@widths.values[at]}
        aria-label="Edit the {setting.name} setting"
        data-tip="{setting.name} defaults to {setting.default}. Click to edit."
        on.click={workspace.open_form(:setting(setting.name))}
      >
        <span class="clipped">{setting.name}</span>
      </button>
    }
  </div>
}

view GroupRow(rows: tree_view.tree, row: tree_view.Row) {
  live id = group_id(row.id)

  <tree_view.TreeRow
    tree={rows}
    row={row}
    data-group={row.id}
    class.destination={mover.move?.parent == @id}
    on.pointerdown={row_drag.press(@id, event)}
  >
    <span class="group-name" class.upper={row.is_open is not none} class.movable={row.depth > 0}>
      <span class="clipped">{row.label}</span>
      <Icon name={icons.grip_vertical}/>
    </span>
    <Cells id={@id}/>
  </tree_view.TreeRow>
}

view Cells(id: GroupId) {
  for at, cell in grid.cells(workspace.org, preview.org, id) {
    <span
      class="cell"
      style.--letters={@widths.values[at]}
      role="presentation"
      on.click={workspace.trace_setting(cell.setting)}
      on.dblclick={if mover.plan is none { workspace.open_form(:value(id, cell.setting)) }}
    >
      <span class="sr-only">"{cell.setting}: "</span>
      <Chip setting={cell.setting} value={cell.value} kind={cell.kind}/>
      if cell.is_pinned { <PinMark/> }
      <span class="sr-only">
        "({cell.kind.description}" if cell.is_pinned { ", pinned" } ")"
      </span>
    </span>
  }
}

view PinMark() {
  <span class="pin-mark"><Icon name={icons.pin}/></span>
}

view Legend() {
  <footer class="legend">
    for kind in preview.marks {
      <span><Chip setting="" value={:text("Value")} kind={kind}/>{kind.description}</span>
    }
    <span><PinMark/>"pinned"</span>
    <span><Chip setting="" value={:empty}/>"set to nothing, on purpose"</span>
  </footer>
}

// During a move, choosing a row picks the new parent.
fn choose(id: GroupId) {
  if mover.plan is not none { return mover.aim(id) }
  workspace.select(id)
  workspace.browse()
}

fn outline_of(tree: Tree) -> trees.Tree {
  trees.from_records(
    tree.by_name(),
    id => trees.Item { id: "{id}", label: tree.name(id), starts_open: true },
    id => tree.parent(id).map(parent => "{parent}"),
  )
}

fn group_id(row_id: Str) -> GroupId { row_id.to_int() else panic("a row's id is its group's") }
