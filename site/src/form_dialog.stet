import widgets/dialog
import ./cancel_button { CancelButton }
import ./workspace

// The frame that all of the page's forms share.
pub view FormDialog(
  title: Str,
  action_label: Str,
  is_ready: Bool = true,
  is_destructive: Bool = false,
  on.save,
  children: view(),
) {
  <dialog.Dialog aria-label={title} on.close={workspace.browse()}>
    <form on.submit={if is_ready { on.save() }}>
      <h2>{title}</h2>
      children()
      <footer>
        <CancelButton/>
        <button class={if is_destructive { "danger" } else { "primary" }} disabled={not is_ready}>
          {action_label}
        </button>
      </footer>
    </form>
  </dialog.Dialog>
}
