// What the page starts with. It's untidy on purpose, with a case for each kind of step.
import ./org { Org }
import ./org_file

const sample_json: Str = embed "sample.json"

pub fn northwind() -> Org {
  org_file.decode(sample_json) catch _ { panic("the sample is valid") }
}

expect northwind().tree.groups.size == 22 and northwind().override_count() == 35
