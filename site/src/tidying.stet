// The steps of a tidy: preview it, leave some settings out, and apply it.
import ./rules/org { Org }
import ./rules/report { Report }
import ./rules/tidy { keeps_bottom_values, respects_pins, tidied }
import ./workspace

data Applied { outcome: Org, reports: List<Report>, revision: Int }

pub var skipped = List<Text>()
var last_applied: Applied? = none

live fully_tidy = tidied(workspace.org)

pub live spare_count = workspace.org.override_count() - @fully_tidy.override_count()
pub live proposals = report.reports(workspace.org, @fully_tidy)
pub live outcome = if @skipped.is_empty() { @fully_tidy } else { tidied(workspace.org, @skipped) }

// What the last tidy did, for as long as the organization is as it left it.
pub live done: List<Report> = if @last_applied is some(last) and last.outcome == workspace.org {
  last.reports
} else {
  []
}

// Later edits can lead back to a tidy's outcome, and Undo would then take back one of those.
pub live is_latest_change = @last_applied?.revision == workspace.revision

pub fn include(setting: Str, is_included: Bool) {
  claim identical(workspace.org, old workspace.org)

  @skipped.retain(name => name != setting)
  if not is_included { @skipped.push(setting) }
}

pub fn apply() {
  // It keeps a tidy's rules for the organization that's open at this moment.
  claim before workspace.change_to(next) {
    now = workspace.org
    identical(next.tree, now.tree)
      and next.settings.size == now.settings.size
      and every at, setting in now.settings {
        keeps_bottom_values(now.tree, setting, next.settings[at])
          and respects_pins(now.tree, setting, next.settings[at])
          and next.settings[at].overrides.size <= setting.overrides.size
          and if @skipped.has(setting.name) { identical(next.settings[at], setting) }
      }
  }

  // It makes the change that was previewed, and no other.
  claim before workspace.change_to(next) { identical(next, @outcome) }
  claim workspace.change_to.calls.size == 1
  claim never uses workspace.save except [workspace.change_to]

  proof maps_go_by_entries()
  tidy = copy @outcome
  reports = report.reports(workspace.org, tidy)
  workspace.change_to(tidy)
  @last_applied = Applied { outcome: tidy, reports, revision: workspace.revision }
  @skipped.clear()
  workspace.begin(:tidied)
}
