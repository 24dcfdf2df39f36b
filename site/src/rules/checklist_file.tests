import ./fixtures { setting_of, tree_of }
import ./tree { Tree }

const heading = "\u{feff}Setting,Group,Before,After,Action\r\n"

fn file_for(before: Value?, after: Value?, setting: Str = "Proxy", team: Str = "Team") -> Text {
  var org = Org(Tree(1, "Top"))
  org.add_group(2, 1, team)
  org.add_setting(setting, "auto")
  var changed = copy org
  org.set(setting, 2, before)
  changed.set(setting, 2, after)
  encode(org, changed)
}

test "each kind of change reads differently, though empty and inherited both leave a blank" {
  cases: List<(Value?, Value?, Text)> = [
    (none, :text("empty"), ",empty,Write an override"),
    (none, :empty, ",,Write an empty override"),
    (:text("a"), :text("b"), "a,b,Alter the override"),
    (:text("a"), :empty, "a,,Alter the override to be empty"),
    (:empty, :text("b"), ",b,Alter the empty override"),
    (:text("a"), none, "a,,Remove the override"),
    (:empty, none, ",,Remove the empty override"),
  ]
  for (before, after, cells) in cases {
    expect file_for(before, after) == "{heading}Proxy,Top › Team,{cells}\r\n"
  }
}

test "a comma, a quotation mark or a line break is quoted, in a name or in a value" {
  (text, inner) = each(("a,b", "a,b"), (`a"b`, `a""b`), ("a\nb", "a\nb"), ("a\rb", "a\rb"))
  file = file_for(none, :text(text), setting: text, team: text)
  expect file.starts_with("{heading}\"{inner}\",\"Top › {inner}\",")
  expect file.contains(",\"{inner}\",") and file.ends_with("\r\n")

  // The writer may quote the row's other cells too, which changes nothing for a reader.
  read_back = csv.rows(file, ',')
  expect read_back.size == 2
  expect read_back[1] == [text, "Top › {text}", "", text, "Write an override"]
}

fn cell_for(text: Str) -> Text { csv.rows(file_for(none, :text(text)), ',')[1][3] }

test "only a text that a spreadsheet could run as a formula is marked" {
  for text in ["=A1", "+01:00", "@home", "-Xmx2g"] { expect cell_for(text) == "'{text}" }
  expect cell_for("Rules:\n- be kind") == "Rules:\n'- be kind"
  for text in ["007", "-5", "true", "10.0.0.1", "UTC+1", "it@example.com", " $ ", "'tis", "😀"] {
    expect cell_for(text) == text
  }
}

test "a checklist of 100,000 rows is written within the time limit" {
  set_time_limit(120s)
  width = each(10, 100_000)
  tree = tree_of(List.filled_by(99_999, at => at / width))
  var repeated = setting_of([])
  for id in 0..100_000 { repeated.set(id, :text("d")) }
  expect encode(Org(tree, [repeated]), Org(tree, [setting_of([])])).lines().size == 100_001
}
