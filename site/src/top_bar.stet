import icons { Icon }
import ./workspace

pub view TopBar() {
  live groups = workspace.org.tree.groups.size.with_noun("group", "groups")
  live overrides = workspace.org.override_count().with_noun("override", "overrides")

  <header>
    <span class="logo wide-only"><Icon name={icons.list_tree}/></span>
    <hgroup>
      <h1>"Inherited Settings Cleaner"</h1>
      <p class="totals">"{@groups} · {@overrides}"</p>
    </hgroup>
  </header>
}
