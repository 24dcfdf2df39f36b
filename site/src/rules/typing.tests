fn meant(typed: Str, original: Str, offered: [Text] = []) -> Text {
  Draft { original, typed }.meant(offered)
}

// What's in the field, the text that the form put there, and what's meant.
test meant {
  "a\nb\nc", "a\r\nb"      => "a\r\nb\r\nc"
  "a\r\nb", "a\r\nb"       => "a\r\nb"
  " a\nb\n\n", "a\r\nb"    => "a\r\nb"
  " a\nb\n", " a\r\nb\r\n" => " a\r\nb\r\n"
  "a\nb\nc", "a\r\nb\nc"   => "a\r\nb\nc"
  "a\nb\nc!", "a\r\nb\nc"  => "a\nb\nc!"
  "a\nb", "a"              => "a\nb"
}

test "another group's text isn't taken for this one, though only their line breaks differ" {
  expect meant("a\nc", "a\r\nb", offered: ["a\nc"]) == "a\r\nc"
  expect meant("a\nc ", "a\r\nb", offered: ["a\r\nc "]) == "a\r\nc "
}
