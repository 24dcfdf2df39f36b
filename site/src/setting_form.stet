// Adds a setting, or changes or deletes the one that's given.
import unicode
import ./form_dialog { FormDialog }
import ./rules/setting { Setting }
import ./rules/typing { Draft }
import ./text_field { TextField }
import ./workspace

pub view SettingForm(existing: Setting?) {
  var name_draft = Draft(existing?.name else "")
  var default_draft = Draft(existing?.default else "")

  live name = @name_draft.meant()
  live default = @default_draft.meant()
  live is_taken = existing?.name != @name and workspace.org.settings.any(other => {
    existing?.name != other.name and unicode.name_key(other.name) == unicode.name_key(@name)
  })

  fn save() {
    (new_name, new_default) = (@name, @default)
    workspace.trace_setting(new_name)
    match existing {
      some(setting) =>
        workspace.change(org => org.redefine_setting(setting.name, new_name, new_default))
      none => workspace.change(org => org.add_setting(new_name, new_default))
    }
  }

  <FormDialog
    title={if existing is none { "New setting" } else { "Edit setting" }}
    action_label="Save"
    is_ready={not (@name.is_blank() or @default.is_empty() or @is_taken)}
    on.save={save()}
  >
    <label>
      "Name"
      <TextField label="Name" draft={edit @name_draft} autofocus is_invalid={@is_taken}/>
    </label>
    if @is_taken {
      <p class="danger" role="alert">"Another setting has that name."</p>
    }
    <label>
      "Default"
      <TextField label="Default" draft={edit @default_draft}/>
      <small>"It applies wherever no group sets a value, and can't be empty."</small>
    </label>
    if existing is some(setting) {
      <p>
        <button
          type="button"
          class="link danger"
          on.click={workspace.change(org => org.remove_setting(setting.name))}
        >
          "Delete this setting and its {setting.overrides.size.with_noun("override", "overrides")}"
        </button>
      </p>
    }
  </FormDialog>
}
