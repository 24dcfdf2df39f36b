// The steps of a move: pick a group, aim it at a new parent, choose whether it carries its values,
// and make it.
import widgets/toasts
import ./rules/move_preview { Effect, PinOverride }
import ./rules/moving
import ./rules/tree { GroupId, Move, is_moved }
import ./workspace { Plan, name_of }

pub live plan: Plan? = if workspace.activity is :moving(planned) { planned } else { none }

// This is none until the plan has a parent that's both possible and new.
pub live move: Move? = move_for(try @plan)
pub live parent_name: Text? = name_of((try @move).parent)

pub live effects: List<Effect> = match @move {
  some(move) if @carries => move_preview.averted_effects(workspace.org, move)
  some(move) => move_preview.effects(workspace.org, move)
  none => []
}

pub live pin_overrides: List<PinOverride> = if @move is some(move) and not @carries {
  move_preview.pin_overrides(workspace.org, move)
} else {
  []
}

pub live carries = @plan?.carries else false
pub live changed_count = if @carries { 0 } else { @effects.sum(effect => effect.groups.size) }

pub live outcome = match @move {
  some(move) if @carries => moving.carrying(workspace.org, move)
  some(move) => moving.inheriting(workspace.org, move)
  none => workspace.org
}

fn move_for(planned: Plan) -> Move? {
  wanted = Move { group: planned.group, parent: try planned.parent }
  is_new = workspace.org.tree.parent(wanted.group) != wanted.parent
  if is_new and workspace.org.tree.allows(wanted) { wanted } else { none }
}

pub fn start(group: GroupId) {
  claim identical(workspace.org, old workspace.org)

  // An undo or another tab may have removed the group since its row was pressed.
  if not workspace.org.tree.has(group) { return }
  workspace.select(group)
  workspace.begin(:moving(Plan { group }))
}

pub fn aim(parent: GroupId?) {
  claim identical(workspace.org, old workspace.org)

  if @plan is some(plan) and plan.parent != parent {
    workspace.begin(:moving(Plan { ..plan, parent }))
  }
}

pub fn set_carrying(should_carry: Bool) {
  claim identical(workspace.org, old workspace.org)

  if @plan is some(plan) {
    workspace.begin(:moving(Plan { ..plan, carries: should_carry }))
  }
}

pub fn finish() {
  // It makes the planned move, in the organization that's open at this moment.
  claim before workspace.change_to(next) {
    workspace.activity is :moving(plan)
      and plan.parent is some(parent)
      and is_moved(workspace.org.tree, next.tree, Move { group: plan.group, parent })
      and moving.keeps_all_pins(workspace.org, next)
      and if plan.carries {
        moving.keeps_all_values(workspace.org, next)
      } else {
        every at, setting in workspace.org.settings {
          moving.only_writes_for_pins(workspace.org.tree, setting, next.tree, next.settings[at])
        }
      }
  }

  // If the page says that no value changes, then none does.
  claim before workspace.change_to(next) {
    if @changed_count == 0 { moving.keeps_all_values(workspace.org, next) }
  }

  // It makes the change that was previewed, and no other.
  claim before workspace.change_to(next) { identical(next, @outcome) }
  claim workspace.change_to.calls.size <= 1
  claim if old workspace.activity is :moving(plan)
      and plan.parent is some(parent)
      and (old workspace.org).tree.parent(plan.group) != parent
      and (old workspace.org).tree.allows(Move { group: plan.group, parent }) {
    workspace.change_to called
  }

  claim never uses workspace.save except [workspace.change_to]

  proof maps_go_by_entries()
  made = @move else return
  consequence: Text = if @changed_count == 0 {
    "No value changed."
  } else {
    "{@changed_count.with_noun("value", "values")} changed."
  }

  moved = copy @outcome
  prove if @changed_count == 0 { moving.keeps_all_values(workspace.org, moved) }
  workspace.change_to(moved)
  toasts.show("Moved {name_of(made.group)} into {name_of(made.parent)}. {consequence}")
}
