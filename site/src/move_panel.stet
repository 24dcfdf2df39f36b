// Shows what a move would change, and offers to carry the old values along.
import fields
import icons { Icon }
import extra/data_table
import ./cancel_button { CancelButton }
import ./chip { Chip }
import ./move_title { MoveTitle }
import ./mover
import ./workspace { Plan, name_of, labels_of }

data EffectRow { setting: Text }
EffectRow is fields.Fields

pub view MovePanel(plan: Plan) {
  <div class="panel-body">
    <header aria-live="polite">
      <div class="eyebrow">"Move preview"</div>
      <h2>
        <MoveTitle moved={name_of(plan.group)} parent={mover.parent_name else "…"}/>
      </h2>
      <Verdict plan={plan}/>
    </header>
    <div class="choices" role="radiogroup" aria-label="Values after the move">
      <Option
        carries={false}
        label="Inherit the new values"
        hint="It takes what its new parent hands down, except at pins."
      />
      <Option
        carries={true}
        label="Carry the old values"
        hint="It gets an override for each value that it would lose."
      />
    </div>
    for written in mover.pin_overrides {
      <p class="pin-override">
        <Icon name={icons.pin}/>
        <span>
          "To keep the pinned {written.setting}, "
          <Chip setting={written.setting} value={written.value} kind={:written}/>
          " would be written at {labels_of(written.groups)}."
        </span>
      </p>
    }
    if not mover.effects.is_empty() { <Effects/> }
  </div>
  <footer class="panel-buttons">
    <CancelButton/>
    <MoveButton/>
  </footer>
}

view MoveButton() {
  claim never uses workspace.save except [mover.finish]

  <button id="finish-move" class="primary" disabled={mover.move is none} on.click={mover.finish()}>
    "Move"
  </button>
}

view Verdict(plan: Plan) {
  live overrides = mover.effects.size.with_noun("override", "overrides")

  <p class="verdict">
    if plan.parent is none or plan.parent == plan.group {
      <span class="muted">"Choose its new parent in the outline."</span>
    } else if plan.parent == workspace.org.tree.parent(plan.group) {
      <span class="muted">"It's in that group already."</span>
    } else if mover.move is none {
      <span class="danger">"A group can't go inside itself."</span>
    } else if mover.effects.is_empty() {
      <span class="assurance"><Icon name={icons.shield_check}/>"No value changes."</span>
    } else if plan.carries {
      <span class="assurance">
        <Icon name={icons.shield_check}/>"No value changes. It takes {@overrides}."
      </span>
    } else {
      <span class="assurance warning">
        <Icon name={icons.triangle_alert}/>
        "{mover.changed_count.with_noun("value", "values")} would change."
      </span>
    }
  </p>
}

view Option(carries: Bool, label: Str, hint: Str) {
  <div class="choice">
    <label>
      <input
        type="radio"
        name="carrying"
        aria-label={label}
        checked={mover.carries == carries}
        on.change={mover.set_carrying(carries)}
      />
      <span>{label}<small>{hint}</small></span>
    </label>
  </div>
}

view Effects() {
  live columns = [
    data_table.column("setting", "Setting", sortable: false),
    data_table.column("now", "Now", sortable: false, has_data: false),
    data_table.column("after", "After the move", sortable: false, has_data: false),
  ]
  live rows = mover.effects.map(effect => EffectRow { setting: effect.setting })
  live table = data_table.table(@rows, row => row.setting, @columns, is_paged: false)

  <data_table.Table table={@table} label="Effects" class="effects" cards={false}>
    view cell(row, field) {
      effect = mover.effects.first_where(it => it.setting == row.setting) else return
      match field {
        "setting" => {
          {row.setting}
          <small data-tip={labels_of(effect.groups)}>
            {effect.groups.size.with_noun("group", "groups")}
          </small>
        }
        "now" => <Chip setting={row.setting} value={effect.before} kind={:inherited}/>
        _ if mover.carries => <Chip setting={row.setting} value={effect.before} kind={:written}/>
        else => <Chip setting={row.setting} value={effect.after} kind={:changed}/>
      }
    }
  </data_table.Table>
}
