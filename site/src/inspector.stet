// Shows each of the selected group's values, and where it came from.
import fields
import icons { Icon }
import extra/data_table
import ./chip { Chip }
import ./mover
import ./rules/provenance
import ./rules/setting { Setting }
import ./rules/tree { GroupId }
import ./tidying
import ./workspace

data ValueRow { setting: Text }
ValueRow is fields.Fields

pub view Inspector(id: GroupId) {
  <div class="panel-body">
    <header>
      <Ancestors id={id}/>
      <h2>{workspace.name_of(id)}</h2>
    </header>
    <Actions id={id}/>
    <Values id={id}/>
    if workspace.traced is some(setting) { <Trail id={id} setting={setting}/> }
  </div>
  <footer class="panel-buttons">
    if tidying.applied is none {
      <p class="hint">
        "Drag a group onto another to see what a move would change. Double-click a value in the outline to edit it."
      </p>
    } else {
      <button on.click={workspace.begin(:tidied)}>"Show what the tidy did"</button>
    }
  </footer>
}

view Ancestors(id: GroupId) {
  <nav class="eyebrow" aria-label="Groups above">
    if id == workspace.org.tree.top { "Top group" }
    for above in workspace.org.tree.path(id) {
      if above == id { continue }
      <button class="link" on.click={workspace.select(above)}>{workspace.name_of(above)}</button>
      <Icon name={icons.chevron_right}/>
    }
  </nav>
}

view Actions(id: GroupId) {
  live is_top = id == workspace.org.tree.top

  fn start_move() {
    mover.start(id)
    Window.focus_match("[role=tree]", 0)
  }

  <div class="actions">
    <button class="small" on.click={workspace.open_form(:new_group(id))}>
      <Icon name={icons.plus}/>"Add group"
    </button>
    <button class="small" disabled={@is_top} on.click={start_move()}>
      <Icon name={icons.corner_down_right}/>"Move…"
    </button>
    <button class="small" on.click={workspace.begin(:tidying(id))}>
      <Icon name={icons.sparkles}/>"Tidy branch"
    </button>
    <span>
      <button class="small ghost" on.click={workspace.open_form(:rename(id))}>"Rename"</button>
      <button class="small ghost" disabled={@is_top} on.click={workspace.open_form(:delete(id))}>
        "Delete"
      </button>
    </span>
  </div>
}

view Values(id: GroupId) {
  live columns = [
    data_table.column("setting", "Setting", sortable: false),
    data_table.column("value", "Value", sortable: false, has_data: false),
    data_table.column("source", "Comes from", sortable: false, has_data: false),
    data_table.actions_column("Pin or change", width: 72),
  ]
  live rows = workspace.org.settings.map(setting => ValueRow { setting: setting.name })
  live table = data_table.table(@rows, row => row.setting, @columns, is_paged: false)

  <data_table.Table
    table={@table}
    label="Values"
    class="values"
    cards={false}
    empty="There are no settings yet."
  >
    view cell(row, field) {
      setting = workspace.org.setting(row.setting) else return
      is_own = setting.overrides.has(id)
      match field {
        "setting" => <button
          class="plain row-link"
          aria-current={workspace.traced?.name == setting.name}
          on.click={workspace.trace_setting(setting.name)}
        >
          {setting.name}
        </button>
        "value" => <Chip
          setting={setting.name}
          value={setting.value(workspace.org.tree, id)}
          kind={if is_own { :own } else { :inherited }}
        />
        "source" => <span class.muted={not is_own}>
          {provenance.describe_source(workspace.org.tree, setting, id)}
          if setting.pins.has(id) { <span class="pinned">"pinned"</span> }
        </span>
        else => <span class="value-actions">
          <PinToggle id={id} setting={setting.name} is_pinned={setting.pins.has(id)}/>
          <button
            class="ghost icon small change"
            aria-label="Change {setting.name}"
            data-tip="Change"
            on.click={workspace.open_form(:value(id, setting.name))}
          >
            <Icon name={icons.pencil}/>
          </button>
        </span>
      }
    }
  </data_table.Table>
}

view PinToggle(id: GroupId, setting: Str, is_pinned: Bool) {
  claim never uses workspace.save except [workspace.set_pin]

  <button
    class="ghost icon small"
    aria-label="Pin {setting}"
    aria-pressed={is_pinned}
    data-tip="A pinned value is kept by every tidy and move"
    on.click={workspace.set_pin(setting, id, not is_pinned)}
  >
    <Icon name={icons.pin}/>
  </button>
}

view Trail(id: GroupId, setting: Setting) {
  <section>
    <h3>"How {workspace.name_of(id)} gets its {setting.name}"</h3>
    <ol class="trail">
      for at, level in provenance.levels(workspace.org.tree, setting, id) key at {
        <li class.sets={level.own is not none} class.wins={level.wins}>
          <span class="level">
            if level.group is some(group) { {workspace.name_of(group)} } else { "Default" }
          </span>
          if level.own is some(value) {
            <Chip setting={setting.name} value={value}/>
            <small>
              if level.wins { "applies" } else { "overridden" }
            </small>
          } else {
            <small>"inherits"</small>
          }
        </li>
      }
    </ol>
  </section>
}
