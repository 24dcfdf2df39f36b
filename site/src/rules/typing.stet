import unicode

// What a field's text stands for. Spaces at its ends are taken for slips, unless it's exactly a
// text that the form put there or offered, such as an imported "$ ".
pub fn meant(typed: Str, offered: [Text]) -> Text {
  if offered.has(typed) { typed } else { unicode.trim(typed) }
}

// Such a text needs a <textarea>, since an <input> would run its lines together.
pub fn has_line_break(text: Str) -> Bool { text.has('\n') or text.has('\r') }
