// Editing a text in a field, without changing the parts of it that weren't edited.
import unicode

// What's in a field, along with the text that the form put there. Save what it means, and never
// what's typed, since a browser turns each line break into LF.
pub type Draft { original: Text, pub typed: Text }

pub fn Draft.new(original: Str) -> Draft { Draft { original, typed: original } }

// The typed text, with the original's kind of line break. Spaces at the ends are taken for slips,
// unless it's exactly the original or a text that the form offered, such as an imported "$ ".
pub fn Draft.meant(self, offered: [Text] = []) -> Text {
  line_break = line_break_of(@original)
  text = with_breaks(@typed, line_break)
  if text == with_breaks(@original, line_break) { return @original }
  if offered.has(text) { text } else { unicode.trim(text) }
}

// An <input> would run the original's lines together.
pub fn Draft.needs_text_area(self) -> Bool { @original.has('\n') or @original.has('\r') }

// The one kind of line break that a text has, or else LF.
fn line_break_of(text: Str) -> Str {
  ["\n", "\r\n", "\r"].first_where(kind => with_breaks(text, kind) == text) else "\n"
}

fn with_breaks(text: Str, kind: Str) -> Text {
  text.replace("\r\n", "\n").replace("\r", "\n").replace("\n", kind)
}
