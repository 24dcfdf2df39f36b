// Adds, renames and deletes groups.
import ./form_dialog { FormDialog }
import ./rules/tree { GroupId, Name }
import ./rules/typing { Draft }
import ./text_field { TextField }
import ./workspace { name_of }

pub view NewGroupForm(parent: GroupId) {
  fn add(name: Name) {
    id = workspace.org.tree.unused_id()
    workspace.change(org => org.add_group(id, parent, name))
    workspace.select(id)
  }

  <NameForm
    key={parent}
    title="New group in {name_of(parent)}"
    action_label="Add"
    on.save={add(value)}
  />
}

pub view RenameForm(group: GroupId) {
  <NameForm
    key={group}
    title="Rename {name_of(group)}"
    action_label="Save"
    initial={name_of(group)}
    on.save={workspace.change(org => org.rename_group(group, value))}
  />
}

view NameForm(title: Str, action_label: Str, initial: Str = "", on.save: Name) {
  var draft = Draft(initial)
  live name = @draft.meant()

  <FormDialog
    title={title}
    action_label={action_label}
    is_ready={not @name.is_blank()}
    on.save={on.save(@name)}
  >
    <label>"Name" <TextField label="Name" draft={edit @draft} autofocus/></label>
  </FormDialog>
}

pub view DeleteForm(group: GroupId) {
  live branch = workspace.org.tree.branch(group)
  live overrides =
    workspace.org.settings.sum(setting => @branch.count(id => setting.overrides.has(id)))

  fn delete() {
    if workspace.org.tree.parent(group) is some(parent) { workspace.select(parent) }
    workspace.change(org => org.remove_branch(group))
  }

  <FormDialog
    title="Delete {name_of(group)}?"
    action_label="Delete group"
    is_destructive
    on.save={delete()}
  >
    <p>
      "That removes {@branch.size.with_noun("group", "groups")} and {@overrides.with_noun("override", "overrides")}."
    </p>
  </FormDialog>
}
