import ./workspace

// Ends a preview or closes a form.
pub view CancelButton(label: Str = "Cancel") {
  claim never uses workspace.save

  <button type="button" on.click={workspace.browse()}>{label}</button>
}
