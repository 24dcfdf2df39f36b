// The fields for a text that may have been imported with line breaks.
import ./rules/typing { Draft }

pub view TextField(
  label: Str,
  edit draft: Draft,
  autofocus: Bool = false,
  is_invalid: Bool = false,
) {
  <TextAreaIfNeeded
    draft={edit @draft}
    aria-label={label}
    aria-invalid={is_invalid}
    autofocus={autofocus}
  >
    <input
      aria-label={label}
      aria-invalid={is_invalid}
      autofocus={autofocus}
      autocomplete="off"
      value={edit @draft.typed}
    />
  </TextAreaIfNeeded>
}

// `children` is a field of one line, which is drawn unless it would lose the draft's line breaks.
pub view TextAreaIfNeeded(edit draft: Draft, children: view(), ...textarea) {
  if @draft.needs_text_area() {
    <textarea value={edit @draft.typed} ...></textarea>
  } else {
    children()
  }
}
