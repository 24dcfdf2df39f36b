import icons { Icon }
import ./file_menu { FileMenu }
import ./saving
import ./tidying
import ./workspace

pub view TopBar() {
  live groups = workspace.org.tree.groups.size.with_noun("group", "groups")
  live overrides = workspace.org.override_count().with_noun("override", "overrides")
  live pins = workspace.org.pin_count()

  <header>
    <span class="logo"><Icon name={icons.list_tree}/></span>
    <hgroup>
      <h1>"Inherited Settings Cleaner"</h1>
      <p class="totals">
        "{@groups} · {@overrides}"
        if @pins > 0 { " · {@pins.with_noun("pin", "pins")}" }
      </p>
    </hgroup>
    <FileMenu/>
    <button
      class="ghost icon"
      aria-label="Undo"
      data-tip="Undo"
      disabled={not workspace.history.can_undo()}
      on.click={workspace.undo()}
    >
      <Icon name={icons.undo_2}/>
    </button>
    <button
      class="ghost icon"
      aria-label="Redo"
      data-tip="Redo"
      disabled={not workspace.history.can_redo()}
      on.click={workspace.redo()}
    >
      <Icon name={icons.redo_2}/>
    </button>
    <button
      class="primary"
      aria-label="Tidy"
      data-tip="See how to write fewer overrides"
      on.click={workspace.begin(:tidying(workspace.org.tree.top))}
    >
      <Icon name={icons.sparkles}/>
      "Tidy"
      if tidying.spare_count > 0 { <span class="spare">"−{tidying.spare_count}"</span> }
    </button>
    if saving.problem is some(problem) {
      <p class="alert danger" role="alert">"Your work in this tab isn't saved. {problem.advice}"</p>
    } else if saving.is_unreadable {
      <p class="alert warning" role="alert">
        "What this browser had saved couldn't be read, so this is the sample or an older save."
      </p>
    }
  </header>
}
