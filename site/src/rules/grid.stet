// What the outline shows for each group and setting.
import ./org { Org }
import ./setting { Value, effective }
import ./tree { GroupId, Name }

// The last three appear only in a preview.
pub table CellKind | description: Str {
  inherited        | "inherited"
  own              | "set here"
  changed          | "would change"
  written          | "would be written"
  removed          | "would be removed"
}

pub data Cell { key setting: Name, value: Value, kind: CellKind, is_pinned: Bool }

// `next` is what a previewed change would make of `now`, or else is the same as `now`.
pub fn cells(now: Org, next: Org, id: GroupId) -> List<Cell> {
  require next.settings.size == now.settings.size
  claim result.size == now.settings.size
  claim every at, cell in result {
    (before, after) = (now.settings[at], next.settings[at])
    (had, has) = (before.overrides.get(id), after.overrides.get(id))
    (was, becomes) = (effective(now.tree, before, id), effective(next.tree, after, id))
    cell.setting == before.name and match cell.kind {
      :inherited => had is none and has is none and cell.value == becomes and was == becomes
      :changed => had is none and has is none and cell.value == becomes and was != becomes
      :own => had == cell.value and has == cell.value
      :written => had != cell.value and has == cell.value
      :removed => had == cell.value and has is none
    }
  }

  claim every at, cell in result { cell.is_pinned == now.settings[at].pins.has(id) }

  // No value changes without a mark.
  claim every at, cell in result {
    if cell.kind is :inherited | :own {
      effective(now.tree, now.settings[at], id) == effective(next.tree, next.settings[at], id)
    }
  }

  List.filled_by(now.settings.size, at => {
    (before, after) = (now.settings[at], next.settings[at])
    value = after.value(next.tree, id)
    (shown, kind): (Value, CellKind) = match (before.overrides.get(id), after.overrides.get(id)) {
      (some(own), none) => (own, :removed)
      (own, some(_)) => (value, if own == value { :own } else { :written })
      (none, none) =>
        (value, if before.value(now.tree, id) == value { :inherited } else { :changed })
    }

    Cell { setting: before.name, value: shown, kind, is_pinned: before.pins.has(id) }
  })
}
