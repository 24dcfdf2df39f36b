import ./rules/typing

// Edits a text that may have been imported with line breaks. typing.meant says what it then holds.
pub view TextField(
  label: Str,
  original: Str,
  edit typed: Text,
  autofocus: Bool = false,
  is_invalid: Bool = false,
) {
  if typing.has_line_break(original) {
    <textarea
      aria-label={label}
      aria-invalid={is_invalid}
      autofocus={autofocus}
      value={edit @typed}
    ></textarea>
  } else {
    <input
      aria-label={label}
      aria-invalid={is_invalid}
      autofocus={autofocus}
      autocomplete="off"
      value={edit @typed}
    />
  }
}
