import random
import ./fixtures { setting_of, tree_of }
import ./tree { Tree }

const heading = "\u{feff}Setting,Group,Before,After,Action\r\n"

fn file_for(
  before: Value?,
  after: Value?,
  setting: Str = "Proxy",
  top: Str = "Top",
  team: Str = "Team",
) -> Text {
  var org = Org(Tree(1, top))
  org.add_group(2, 1, team)
  org.add_setting(setting, "auto")
  var changed = copy org
  org.set(setting, 2, before)
  changed.set(setting, 2, after)
  encode(org, changed)
}

test "each kind of change reads differently, though empty and inherited both leave a blank" {
  cases: List<(Value?, Value?, Text)> = [
    (none, :text("empty"), ",empty,Write an override"),
    (none, :empty, ",,Write an empty override"),
    (:text("a"), :text("b"), "a,b,Alter the override"),
    (:text("a"), :empty, "a,,Alter the override to be empty"),
    (:empty, :text("b"), ",b,Alter the empty override"),
    (:text("a"), none, "a,,Remove the override"),
    (:empty, none, ",,Remove the empty override"),
  ]
  for (before, after, cells) in cases {
    expect file_for(before, after) == "{heading}Proxy,Top › Team,{cells}\r\n"
  }
}

test "a comma, a quotation mark or a line break is quoted, in a name or in a value" {
  (text, inner) = each(("a,b", "a,b"), (`a"b`, `a""b`), ("a\nb", "a\nb"), ("a\rb", "a\rb"))
  file = file_for(none, :text(text), setting: text, team: text)
  expect file.starts_with("{heading}\"{inner}\",\"Top › {inner}\",")
  expect file.contains(",\"{inner}\",") and file.ends_with("\r\n")

  read_back = csv.rows(file, ',')
  expect read_back.size == 2
  expect read_back[1] == [text, "Top › {text}", "", text, "Write an override"]
}

fn cell_for(text: Str) -> Text { csv.rows(file_for(none, :text(text)), ',')[1][3] }

test "only a text that a spreadsheet could run as a formula is marked" {
  for text in ["=A1", "+01:00", "@home", "-Xmx2g"] { expect cell_for(text) == "'{text}" }
  expect cell_for("Rules:\n- be kind") == "Rules:\n- be kind"
  for text in ["007", "-5", "true", "10.0.0.1", "UTC+1", "it@example.com", " $ ", "'tis", "😀"] {
    expect cell_for(text) == text
  }
}

test "a negative number is only left unmarked if it's plain" {
  for text in ["-1.5", "-0", "-007", "-99999999999999999999"] { expect cell_for(text) == text }
  for text in ["-", "--5", "-5.", "-.5", "-1.2.3", "-1e5", "-1,5", "-5 ", "-5-1", "-٥", "+5"] {
    expect cell_for(text) == "'{text}"
  }
}

test "an Action names every marked column, in order" {
  expect file_for(:text("\ta"), :text("\r\nb"), setting: "=s", top: "@t")
    == "{heading}'=s,'@t › Team,'\ta,\"'\r\nb\","
      + `"Alter the override (drop the first ' from Setting, Group, Before and After)"`
      + "\r\n"
}

// Whatever means something to a spreadsheet or to a CSV reader, and parts of numbers.
const pieces: List<Text> = [
  "=",
  "+",
  "-",
  "-",
  "@",
  "\t",
  "\n",
  "\r",
  "'",
  `"`,
  ",",
  ";",
  " ",
  "\u{feff}",
  "5",
  "05",
  ".",
  "e",
]

fn drawn_text(edit dice: random.Rng) -> Text {
  List.filled_by(1 + dice.below(4), _ => pieces[dice.below(pieces.size)]).join("")
}

fn is_formula(cell: Str) -> Bool {
  parts = (cell.strip_prefix("-") else "").split('.').list()
  is_negative_number = parts.size <= 2 and parts.all(part => part.parse_digits(10) is not none)
  ["=", "+", "-", "@", "\t", "\n", "\r"].any(sign => cell.starts_with(sign))
    and not is_negative_number
}

test "doing as a row's Action says gives its exact texts, and no cell starts a formula" (
  seed: u64,
) {
  var dice = random.new(seed)
  for _ in 0..50 {
    (setting, top) = ("{drawn_text(edit dice)}s", "{drawn_text(edit dice)}t")
    (team, before, after) =
      ("{drawn_text(edit dice)}t", drawn_text(edit dice), drawn_text(edit dice))
    if before == after { continue }
    file = file_for(:text(before), :text(after), setting: setting, top: top, team: team)
    [columns, cells] = csv.rows(file, ',') else panic("one change has one row")
    expect not cells.any(cell => is_formula(cell))

    for at, text in [setting, "{top} › {team}", before, after] {
      is_named = cells[4].contains(columns[at])
      expect cells[at] == if is_named { "'{text}" } else { text }
      expect is_named == is_formula(text)
    }
  }
}

test "a checklist of 100,000 rows is written within the time limit" {
  set_time_limit(120s)
  width = each(10, 100_000)
  tree = tree_of(List.filled_by(99_999, at => at / width))
  var repeated = setting_of([])
  for id in 0..100_000 { repeated.set(id, :text("d")) }
  (before, after) = (Org(tree, [repeated]), Org(tree, [setting_of([])]))
  expect ambiguity.ambiguous_groups(tree).is_empty()
    and encode(before, after).lines().size == 100_001
}
