// The steps of a tidy: preview it, leave some settings out, pin some values, and apply it.
import ./rules/ambiguity
import ./rules/checklist_file
import ./rules/org { Org }
import ./rules/report { Report }
import ./rules/tidy { keeps_bottom_values, kept_by_pins, respects_pins, stays_in_branch, tidied }
import ./rules/tree { GroupId }
import ./workspace

// All that the panel shows of a tidy, whether it's being previewed or has been applied.
pub type Tidy {
  pub readonly untidy: Org,
  pub readonly outcome: Org,
  // A preview has one for each setting that could be tidied, even if that's unticked.
  pub readonly reports: List<Report>,
  // The path that makes the checklist unavailable, if there is one.
  pub readonly ambiguous_path: Text?,
}
  claim (@ambiguous_path is none) == ambiguity.has_no_ambiguous_row(@untidy, @outcome)

pub fn Tidy.has_steps(self) -> Bool { @outcome.override_count() != @untidy.override_count() }

pub fn Tidy.checklist(self) -> Text {
  if @ambiguous_path is not none { panic("a checklist is only offered if no row is ambiguous") }

  checklist_file.encode(@untidy, @outcome)
}

pub var skipped = List<Text>()
var last_applied: Tidy? = none
var applied_revision: Int? = none

pub live branch: GroupId = if workspace.activity is :tidying(chosen) {
  chosen
} else {
  workspace.org.tree.top
}

pub live covers_everything = @branch == workspace.org.tree.top

live fully_tidy = tidied(workspace.org, workspace.org.tree.top)
pub live spare_count = workspace.org.override_count() - @fully_tidy.override_count()

// These three are slow and don't depend on the ticks, so they're kept from one tick to the next.
live all_ticked = if @covers_everything { @fully_tidy } else { tidied(workspace.org, @branch) }
live proposals = report.reports(workspace.org, @all_ticked)
live ambiguous_groups = ambiguity.ambiguous_groups(workspace.org.tree)

pub live previewed: Tidy = {
  outcome = if @skipped.is_empty() { @all_ticked } else { tidied(workspace.org, @branch, @skipped) }
  Tidy {
    untidy: workspace.org,
    outcome,
    reports: @proposals,
    ambiguous_path: ambiguity.first_ambiguous_path(workspace.org, outcome, @ambiguous_groups),
  }
}

// A setting that was unticked earlier may have no steps now, and so no box that shows it.
live unticked = @skipped.filter(name => @proposals.any(proposal => proposal.setting == name))
pub live pinned_spare_count = kept_by_pins(workspace.org, @branch, @unticked)

// The last tidy that was applied, for as long as the organization is as it left it.
pub live applied: Tidy? = if @last_applied is some(last) and last.outcome == workspace.org {
  last
} else {
  none
}

// Later edits can lead back to a tidy's outcome, and Undo would then take back one of those.
pub live is_latest_change = @applied_revision == workspace.revision

pub fn include(setting: Str, is_included: Bool) {
  claim identical(workspace.org, old workspace.org)

  @skipped.retain(name => name != setting)
  if not is_included { @skipped.push(setting) }
}

// Pins a value as it stands before the tidy. Unlike other changes, this leaves the preview open.
pub fn pin(setting: Str, group: GroupId) {
  claim before workspace.set_pin(name, id, is_pinned) {
    name == setting and id == group and is_pinned
  }

  claim if old workspace.activity is :tidying(chosen) { workspace.activity == :tidying(chosen) }
  claim never uses workspace.save except [workspace.set_pin]

  previewed_branch = @branch
  workspace.set_pin(setting, group, true)
  workspace.begin(:tidying(previewed_branch))
}

pub fn apply() {
  // It keeps a tidy's rules for the organization that's open at this moment.
  claim before workspace.change_to(next) {
    now = workspace.org
    identical(next.tree, now.tree)
      and next.settings.size == now.settings.size
      and every at, setting in now.settings {
        keeps_bottom_values(now.tree, setting, next.settings[at])
          and respects_pins(now.tree, setting, next.settings[at])
          and next.settings[at].overrides.size <= setting.overrides.size
          and (if workspace.activity is :tidying(chosen) {
            stays_in_branch(now.tree, setting, next.settings[at], chosen)
          })
          and if @skipped.has(setting.name) { identical(next.settings[at], setting) }
      }
  }

  // It makes the change that was previewed, and no other.
  claim before workspace.change_to(next) { identical(next, @previewed.outcome) }
  claim workspace.change_to.calls.size == 1
  claim never uses workspace.save except [workspace.change_to]

  // The list of what it did leaves out the settings that were unticked.
  tidy = Tidy { ..@previewed, reports: report.reports(workspace.org, @previewed.outcome) }
  workspace.change_to(tidy.outcome)
  @last_applied = tidy
  @applied_revision = workspace.revision
  @skipped.clear()
  workspace.begin(:tidied)
}
