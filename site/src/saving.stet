// Keeps the organization in the browser, which other tabs share.
import router
import storage
import ./rules/org { Org }
import ./rules/org_file { OrgFile }
import ./rules/sample
import ./workspace

// Why the open organization isn't the saved one.
pub table Problem | advice: Str {
  refused         | "The browser's storage is full or turned off. Export your work to keep it."
  erased          | "The saved copy was cleared or damaged. Your next change will save it again."
  behind          | "Saving would erase another tab's changes. Export yours, and then reload."
}

const storage_key = "organization"

// Earlier versions saved in :local, which a crash can set back. That's used until the first save.
var old_text = Storage.get(:local, storage_key)
live old_save: OrgFile? = org_file.read_saved(try @old_text)

live saved = storage.slot(
  storage_key,
  @old_save else OrgFile.of(sample.northwind()),
  from_text: org_file.read_saved,
  area: :unsent,
  shows_notice: false,
  on.outside_change: hear_other_tab(),
)

// The last save that this tab made or opened.
var last_seen = @saved.found
pub var problem: Problem? = none

pub live is_unreadable =
  @saved.is_unreadable or (@saved.found is none and @old_text is not none and @old_save is none)

pub fn saved_org() -> Org {
  @saved.value.org() catch _ { panic("`read_saved` accepted it") }
}

pub fn store(file: OrgFile) {
  if newest_save() is some(newest) and newest != @last_seen {
    @problem = :behind
    return
  }

  @saved.set(file)
  @problem = if @saved.has_failed { :refused } else { none }
  if @problem is none { @last_seen = file }
}

// The slot can't tell this, since it ignores other tabs once a save has failed.
fn newest_save() -> OrgFile? { org_file.read_saved(try Storage.get(:unsent, storage_key)) }

task notice_erased_save {
  run while @last_seen is not none and (@saved.found is none or @saved.is_unreadable)

  @problem = :erased
}

task guard_unsaved_work {
  run while @problem is not none

  await router.ask_before_leaving("Your work in this tab isn't saved. Leave anyway?")
}

// A frozen tab doesn't hear of other tabs' saves.
task catch_up {
  loop {
    await Window.wait_for(["visibilitychange"])
    @saved.read_again()
  }
}

fn hear_other_tab() {
  // In both of these cases, this tab may have the only copy of its work.
  if @problem is not none or @saved.found is none { return }
  @last_seen = @saved.found
  workspace.follow_other_tab()
}
