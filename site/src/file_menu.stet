import browser
import icons { Icon }
import widgets/menus
import ./form_dialog { FormDialog }
import ./rules/org { Org }
import ./rules/org_file
import ./rules/sample
import ./rules/tree { Tree }
import ./workspace

pub view FileMenu() {
  <menus.Menu class="ghost icon" aria-label="File" data-tip="Import, export or start over">
    view label() { <Icon name={icons.folder_open}/> }
    <menus.MenuItem on.click={workspace.open_form(:import_file)}>"Import JSON…"</menus.MenuItem>
    <menus.MenuItem on.click={download()}>"Export JSON"</menus.MenuItem>
    <menus.MenuItem on.click={start_over(Org(Tree(1, "My organization")))}>
      "Start from scratch…"
    </menus.MenuItem>
    <menus.MenuItem on.click={start_over(sample.northwind())}>"Load the sample…"</menus.MenuItem>
  </menus.Menu>
}

fn download() {
  Files.download(File([org_file.encode(workspace.org)], "settings.json"))
}

fn start_over(fresh: Org) { workspace.open_form(:start_over(fresh)) }

pub view StartOverForm(fresh: Org) {
  <FormDialog
    title="Replace {workspace.name_of(workspace.org.tree.top)}?"
    action_label="Replace"
    is_destructive
    on.save={workspace.open(fresh)}
  >
    <p>"Undo can bring it back, until you leave this page or make a change in another tab."</p>
  </FormDialog>
}
