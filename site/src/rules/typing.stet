import unicode

// What a field's text stands for. Spaces at its ends are taken for slips, unless it's exactly a text
// that the form put there or offered, such as an imported "$ ".
pub fn meant(typed: Str, offered: [Text]) -> Text {
  if offered.has(typed) { typed } else { unicode.trim(typed) }
}
