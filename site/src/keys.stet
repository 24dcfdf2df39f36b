// The page's keyboard shortcuts. None is a plain letter, since the outline uses those to find rows.
import widgets/shortcuts { Command }
import ./mover
import ./row_drag
import ./workspace

type Action = undo | redo | cancel

const commands = [
  Command { id: Action.undo, label: "Undo", keys: "mod+z" },
  Command { id: Action.redo, label: "Redo", keys: "mod+shift+z" },
  Command { id: Action.cancel, label: "Cancel", keys: "escape" },
]

var listener = shortcuts.Listener()

pub fn press(event: KeyEvent) {
  if row_drag.is_active and event.key == "Shift" and not event.repeat {
    mover.set_carrying(not mover.carries)
  }

  command = @listener.press(event, commands) else return
  match command {
    :undo => workspace.undo()
    :redo => workspace.redo()
    :cancel => workspace.browse()
  }
}
