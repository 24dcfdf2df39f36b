// Reads a file, and says what's in it before it replaces anything.
import uploads
import extra/code_view
import ./form_dialog { FormDialog }
import ./rules/org { Org }
import ./rules/org_file
import ./workspace

const example: Str = embed "import_example.json"

expect org_file.decode(example).override_count() == 2

type Reading = waiting | refused(reason: Text) | ready(Org)

pub view ImportForm() {
  var reading = Reading.waiting

  action read_file(file: File) {
    restart if running

    @reading = :waiting
    @reading = interpret(await Files.read_text(file))
  }

  <FormDialog
    title="Import JSON"
    action_label="Replace"
    is_ready={@reading is :ready(_)}
    on.save={if @reading is :ready(org) { workspace.open(org) }}
  >
    <p>
      "Every setting has a default. An override of "
      <code>`""`</code>
      " is explicitly empty, and a setting that a group leaves out is inherited. A group's pins are listed as in "
      <code>`"pinned": ["Proxy"]`</code>
      "."
    </p>
    <code_view.Code text={example} title="example.json" line_numbers={false}/>
    <uploads.DropZone class="empty" on.files={for file in value { read_file(file) }}>
      <uploads.FileButton
        accept=".json"
        multiple={false}
        on.files={for file in value { read_file(file) }}
      >
        "Choose a file"
      </uploads.FileButton>
      "or drop one here"
    </uploads.DropZone>
    match @reading {
      :waiting => {}
      :refused(reason) => <p class="alert danger" role="alert">
        "That file can't be imported. {reason}"
      </p>
      :ready(org) => <p class="alert" role="status">
        "{describe(org)} will replace {describe(workspace.org)}."
      </p>
    }
  </FormDialog>
}

fn interpret(contents: Text?) -> Reading {
  text = contents else return :refused("It isn't UTF-8 text.")
  org = org_file.decode(text) catch bad { return :refused(bad.reason) }
  :ready(org)
}

fn describe(org: Org) -> Text {
  "{org.tree.name(org.tree.top)} ({org.tree.groups.size.with_noun("group", "groups")})"
}
