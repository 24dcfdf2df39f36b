// The steps of a tidy: preview it, leave some settings out, pin some values, and apply it.
import ./rules/checklist_file
import ./rules/org { Org }
import ./rules/report { Report }
import ./rules/tidy { keeps_bottom_values, kept_by_pins, respects_pins, stays_in_branch, tidied }
import ./rules/tree { GroupId }
import ./workspace

data Applied { untidy: Org, outcome: Org, reports: List<Report>, revision: Int }

pub var skipped = List<Text>()
var last_applied: Applied? = none

pub live branch: GroupId = if workspace.activity is :tidying(chosen) {
  chosen
} else {
  workspace.org.tree.top
}

pub live covers_everything = @branch == workspace.org.tree.top

live fully_tidy = tidied(workspace.org, workspace.org.tree.top)
live all_ticked = if @covers_everything { @fully_tidy } else { tidied(workspace.org, @branch) }

pub live spare_count = workspace.org.override_count() - @fully_tidy.override_count()
pub live proposals = report.reports(workspace.org, @all_ticked)

pub live outcome = if @skipped.is_empty() {
  @all_ticked
} else {
  tidied(workspace.org, @branch, @skipped)
}

// A setting that was unticked earlier may have no steps now, and so no box that shows it.
live unticked = @skipped.filter(name => @proposals.any(proposal => proposal.setting == name))
pub live pinned_spare_count = kept_by_pins(workspace.org, @branch, @unticked)

// What the last tidy did, for as long as the organization is as it left it.
pub live done: List<Report> = if @last_applied is some(last) and last.outcome == workspace.org {
  last.reports
} else {
  []
}

// Later edits can lead back to a tidy's outcome, and Undo would then take back one of those.
pub live is_latest_change = @last_applied?.revision == workspace.revision

// This reads every group's whole path, so it's kept from one tick to the next.
live unclear_groups = checklist_file.unclear_groups(workspace.org.tree)

// A checklist is for the tidy that's being previewed, or else for the one that was applied last.
pub live unclear_path: Text? = if workspace.activity is :tidying(_) {
  checklist_file.unclear_path(workspace.org, @outcome, @unclear_groups)
} else if @last_applied is some(last) {
  checklist_file.unclear_path(
    last.untidy,
    last.outcome,
    checklist_file.unclear_groups(last.untidy.tree),
  )
} else {
  none
}

pub fn checklist() -> Text {
  if @unclear_path is not none {
    panic("a checklist is only offered if each row means one group")
  }

  if workspace.activity is :tidying(_) { return checklist_file.encode(workspace.org, @outcome) }
  last = @last_applied else panic("a checklist is only offered beside a tidy's steps")
  checklist_file.encode(last.untidy, last.outcome)
}

pub fn include(setting: Str, is_included: Bool) {
  claim identical(workspace.org, old workspace.org)

  @skipped.retain(name => name != setting)
  if not is_included { @skipped.push(setting) }
}

// Pins a value as it stands before the tidy. Unlike other changes, this leaves the preview open.
pub fn pin(setting: Str, group: GroupId) {
  claim before workspace.set_pin(name, id, is_pinned) {
    name == setting and id == group and is_pinned
  }

  claim if old workspace.activity is :tidying(chosen) { workspace.activity == :tidying(chosen) }
  claim never uses workspace.save except [workspace.set_pin]

  previewed = @branch
  workspace.set_pin(setting, group, true)
  workspace.begin(:tidying(previewed))
}

pub fn apply() {
  // It keeps a tidy's rules for the organization that's open at this moment.
  claim before workspace.change_to(next) {
    now = workspace.org
    identical(next.tree, now.tree)
      and next.settings.size == now.settings.size
      and every at, setting in now.settings {
        keeps_bottom_values(now.tree, setting, next.settings[at])
          and respects_pins(now.tree, setting, next.settings[at])
          and next.settings[at].overrides.size <= setting.overrides.size
          and (if workspace.activity is :tidying(chosen) {
            stays_in_branch(now.tree, setting, next.settings[at], chosen)
          })
          and if @skipped.has(setting.name) { identical(next.settings[at], setting) }
      }
  }

  // It makes the change that was previewed, and no other.
  claim before workspace.change_to(next) { identical(next, @outcome) }
  claim workspace.change_to.calls.size == 1
  claim never uses workspace.save except [workspace.change_to]

  untidy = copy workspace.org
  tidy = copy @outcome
  reports = report.reports(untidy, tidy)
  workspace.change_to(tidy)
  @last_applied = Applied { untidy, outcome: tidy, reports, revision: workspace.revision }
  @skipped.clear()
  workspace.begin(:tidied)
}
