// A value, drawn the same way wherever it appears.
import icons { Icon }
import ./rules/grid { CellKind }
import ./rules/setting { Value }
import ./workspace

// An empty value has an icon, so that it can't be mistaken for the text "empty".
pub view Chip(setting: Str, value: Value, kind: CellKind = :own) {
  live hue = workspace.hues.get(setting, value)

  <span class="value {kind.name} tone-{@hue}" class.blank={value is :empty}>
    match value {
      :empty => {
        <Icon name={icons.ban}/>
        <span>"empty"</span>
      }
      :text(text) => <span title={text}>{text}</span>
    }
  </span>
}
