import unicode

// What a field's text stands for, given the text that the form put there. A browser turns each of
// that one's line breaks into LF, so this turns them back. Spaces at the ends are taken for slips,
// unless it's exactly the original or a text that the form offered, such as an imported "$ ".
pub fn meant(typed: Str, original: Str, offered: [Text] = []) -> Text {
  text = with_breaks(typed, line_break_of(original))
  if text == with_breaks(original, line_break_of(original)) { return original }
  if offered.has(text) { text } else { unicode.trim(text) }
}

// Such a text needs a <textarea>, since an <input> would run its lines together.
pub fn has_line_break(text: Str) -> Bool { text.has('\n') or text.has('\r') }

// The one kind of line break that a text has, or else LF.
fn line_break_of(text: Str) -> Str {
  ["\n", "\r\n", "\r"].first_where(kind => with_breaks(text, kind) == text) else "\n"
}

fn with_breaks(text: Str, kind: Str) -> Text {
  text.replace("\r\n", "\n").replace("\r", "\n").replace("\n", kind)
}
