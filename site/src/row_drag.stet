// Dragging a row plans a move, and aims it at whichever row is under the pointer.
import browser
import extra/sortable/dragging
import ./move_title { MoveTitle }
import ./mover
import ./rules/moving
import ./rules/tree { GroupId }
import ./workspace { name_of }

live drag = dragging.drag<GroupId>(
  on.lift: mover.start(value),
  on.follow: aim(),
  on.drop: put_down(),
  on.cancel: workspace.browse(),
)

// An undo or another tab can end the move while the row is still held.
pub live is_active = @drag.is_lifted and mover.plan is not none

pub fn press(id: GroupId, event: PointerEvent) {
  if id != workspace.org.tree.top { @drag.begin(id, event.handle) }
}

task scroll_at_edges {
  run while @is_active

  scroller = document.get_element_by_id("outline-scroller")?.as<HTMLElement>() else return
  @drag.capture_in(scroller)
  var last_frame = await Window.next_frame()
  loop {
    now = await Window.next_frame()
    @drag.scroll_near_edges(scroller, now - last_frame)
    last_frame = now
    aim()
  }
}

fn aim() { mover.aim(group_under_pointer()) }

fn group_under_pointer() -> GroupId? {
  element = try document.element_from_point(@drag.pointer.x, @drag.pointer.y)
  row = try element.closest("[data-group]")
  (try row.get_attribute("data-group")).to_int()
}

// A move that would change a value, or needs an override for a pin, waits to be confirmed.
fn put_down() {
  claim before workspace.change_to(next) { moving.keeps_all_values(workspace.org, next) }
  claim before workspace.change_to(next) {
    mover.carries or every at, setting in workspace.org.settings {
      every id: GroupId {
        next.settings[at].overrides.get(id) == setting.overrides.get(id)
      }
    }
  }

  claim never uses workspace.save except [mover.finish]

  if mover.move is none {
    workspace.browse()
  } else if mover.changed_count == 0 and mover.pin_overrides.is_empty() {
    mover.finish()
  } else {
    Window.focus("finish-move")
  }
}

// Follows the pointer. The panel says the same to screen readers.
pub view DragLabel() {
  if not @is_active { return }

  plan = mover.plan else return

  <div
    class="drag-label"
    aria-hidden="true"
    style.--x="{@drag.pointer.x}px"
    style.--y="{@drag.pointer.y}px"
  >
    <b><MoveTitle moved={name_of(plan.group)} parent={mover.parent_name}/></b>
    if not (mover.effects.is_empty() and mover.pin_overrides.is_empty()) {
      <small>
        <kbd>"Shift"</kbd>
        if plan.carries { " to inherit instead" } else { " to carry its values" }
      </small>
    }
  </div>
}
