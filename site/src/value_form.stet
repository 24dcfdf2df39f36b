// Edits one group's override of one setting.
import unicode
import widgets/combobox
import ./chip { Chip }
import ./form_dialog { FormDialog }
import ./rules/provenance
import ./rules/setting { Setting, Value }
import ./rules/tree { GroupId }
import ./rules/typing { Draft }
import ./text_field { TextAreaIfNeeded }
import ./workspace

type Choice = inherit | text | empty

table choice_for(own: Value?) -> Choice {
  none           => :inherit
  some(:empty)   => :empty
  some(:text(_)) => :text
}

pub view ValueForm(group: GroupId, setting: Setting) {
  var choice = choice_for(setting.overrides.get(group))
  var draft = Draft(if setting.overrides.get(group) is some(:text(text)) { text } else { "" })

  live in_use = setting.texts()
  live meant = @draft.meant(offered: @in_use)

  // A blank field could mean either empty or inherited, so the form waits to be told which.
  live is_ready = @choice != :text or not @meant.is_empty()
  live own: Value? = match @choice {
    :text if @is_ready => :text(@meant)
    :empty => :empty
    else => none
  }

  live reach = provenance.reach(workspace.org.tree, setting, group, @own)
  live suggestions = @in_use.filter(
    text => text != @draft.typed and unicode.lower(text).contains(unicode.lower(@meant))
  )

  fn enter(text: Str) {
    @draft.typed = text
    @choice = :text
  }

  // The draft starts over, so that later edits keep the suggestion's line breaks.
  fn pick(text: Str) {
    @draft = Draft(text)
    @choice = :text
  }

  fn save() {
    chosen = @own
    workspace.trace_setting(setting.name)
    workspace.change(org => org.set(setting.name, group, chosen))
  }

  <FormDialog
    title="{setting.name} for {workspace.name_of(group)}"
    action_label="Save"
    is_ready={@is_ready}
    on.save={save()}
  >
    <div class="choices" role="radiogroup" aria-label="Kind of value">
      <Option label="Inherit" choice={:inherit} chosen={edit @choice}>
        <Chip
          setting={setting.name}
          value={setting.inherited(workspace.org.tree, group)}
          kind={:inherited}
        />
      </Option>
      <Option label="Set a value" choice={:text} chosen={edit @choice}>
        <TextAreaIfNeeded
          draft={edit @draft}
          aria-label="New value"
          autofocus
          on.input={@choice = :text}
        >
          <combobox.Combobox
            aria-label="New value"
            autofocus
            text={@draft.typed}
            options={@suggestions}
            on.input={enter(value)}
            on.pick={pick(value)}
          >
            view row(text) { <Chip setting={setting.name} value={:text(text)}/> }
          </combobox.Combobox>
        </TextAreaIfNeeded>
      </Option>
      <Option label="Set to empty" choice={:empty} chosen={edit @choice}>
        <Chip setting={setting.name} value={:empty}/>
      </Option>
    </div>
    <p class="muted" role="status">
      if not @is_ready {
        "Type a value, or choose Inherit or Set to empty."
      } else if @reach == 0 {
        "No group's value changes."
      } else {
        "The value changes for {@reach.with_noun("group", "groups")}."
      }
    </p>
  </FormDialog>
}

view Option(label: Str, choice: Choice, edit chosen: Choice, children: view()) {
  <div class="choice">
    <label>
      <input type="radio" name="choice" checked={@chosen == choice} on.change={@chosen = choice}/>
      {label}
    </label>
    children()
  </div>
}
