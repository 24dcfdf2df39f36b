// The steps of a tidy: preview it, leave some settings out, and apply it.
import ./rules/org { Org }
import ./rules/report { Report }
import ./rules/tidy { tidied }
import ./workspace

data Applied { outcome: Org, reports: List<Report> }

pub var skipped = List<Text>()
var last_applied: Applied? = none

live fully_tidy = tidied(workspace.org)

pub live spare_count = workspace.org.override_count() - @fully_tidy.override_count()
pub live proposals = report.reports(workspace.org, @fully_tidy)
pub live outcome = if @skipped.is_empty() { @fully_tidy } else { tidied(workspace.org, @skipped) }

// What the last tidy did, for as long as the organization is as it left it.
pub live done: List<Report> = if @last_applied is some(last) and last.outcome == workspace.org {
  last.reports
} else {
  []
}

pub fn include(setting: Str, is_included: Bool) {
  @skipped.retain(name => name != setting)
  if not is_included { @skipped.push(setting) }
}

pub fn apply() {
  tidy = copy @outcome
  @last_applied = Applied { outcome: tidy, reports: report.reports(workspace.org, tidy) }
  @skipped.clear()
  workspace.change(org => org = tidy)
  workspace.begin(:tidied)
}
