// The organization that's open, with its history, and what the administrator is doing to it.
import router
import storage
import extra/undo as undoing
import ./rules/hues { Hues }
import ./rules/org { Org }
import ./rules/org_file { OrgFile }
import ./rules/sample
import ./rules/tree { GroupId, Name }

pub type Form =
  | value(group: GroupId, setting: Name)
  | new_group(parent: GroupId)
  | rename(GroupId)
  | delete(GroupId)
  | new_setting
  | setting(Name)
  | import_file
  | start_over(fresh: Org)

pub data Plan { group: GroupId, parent: GroupId? = none, carries: Bool = false }

// Any change to the organization ends the activity, so one never refers to a group that has gone.
pub type Activity = browsing | filling_in(Form) | tidying | tidied | moving(Plan)

// Why the open organization isn't the saved one.
pub table Problem | advice: Str {
  refused         | "The browser's storage is full or turned off. Export it to keep it."
  erased          | "The saved copy was cleared or damaged. Export it, or make a change to save it again."
  behind          | "That would erase another tab's changes. Export it to keep it, and reload to see those."
}

const storage_key = "organization"

// Earlier versions saved in :local, which a crash can set back. That's used until the first save.
var old_text = Storage.get(:local, storage_key)
live old_save: OrgFile? = org_file.read_saved(try @old_text)

live saved = storage.slot(
  storage_key,
  @old_save else OrgFile.of(sample.northwind()),
  from_text: org_file.read_saved,
  area: :unsent,
  shows_notice: false,
  on.outside_change: follow_other_tab(),
)

// The last save that this tab made or opened.
var last_seen = @saved.found
pub var problem: Problem? = none

pub var org = saved_org()
pub var hues = Hues(@org)
pub var activity = Activity.browsing
pub var history = undoing.History<Org>.new(max_steps: 200)

// This goes up with every change, undo and redo, here or in another tab.
pub var revision = 0

tested claim if @activity is :moving(plan) { @org.tree.has(plan.group) }

var chosen_group: GroupId? = none
var chosen_setting = ""

// The selection falls back to the top if its group has gone.
pub live selected = if @chosen_group is some(id) and @org.tree.has(id) { id } else { @org.tree.top }

// The setting whose inheritance is shown level by level. It's none only if there are no settings.
pub live traced = @org.setting(@chosen_setting) else @org.settings.first()

live labels = @org.tree.labels()

pub live is_save_unreadable =
  @saved.is_unreadable or (@saved.found is none and @old_text is not none and @old_save is none)

pub fn select(id: GroupId) { @chosen_group = id }

pub fn trace_setting(name: Str) { @chosen_setting = name }

pub fn name_of(id: GroupId) -> Text { @org.tree.name(id) }

pub fn label_of(id: GroupId) -> Text { @labels[id] }

// Joins labels as in "Finance, Legal and Robotics".
pub fn labels_of(ids: [GroupId]) -> Text {
  var names = ids.map(id => label_of(id))
  last = names.pop() else return ""
  if names.is_empty() { last } else { "{names.join(", ")} and {last}" }
}

pub fn begin(next: Activity) {
  claim identical(@org, old @org) and identical(@history, old @history)

  @activity = next
}

pub fn open_form(form: Form) { @activity = :filling_in(form) }

pub fn browse() {
  claim identical(@org, old @org) and identical(@history, old @history)

  @activity = :browsing
}

// Makes a change as one step that can be undone.
pub fn change(make_change: fn(edit Org)) {
  @history.change(edit @org, make_change)
  save()
}

// A claim can't look inside a closure, so a change that has claims is made through here.
pub fn change_to(next: Org) {
  claim before save() { identical(@org, next) }
  claim save.calls.size == 1

  change(org => org = copy next)
}

pub fn open(replacement: Org) {
  change_to(replacement)
  @chosen_group = none
}

pub fn undo() {
  if @history.undo(edit @org) { save() }
}

pub fn redo() {
  if @history.redo(edit @org) { save() }
}

fn save() {
  claim before store(file) { identical(@org, old @org) and org_file.records(file, @org) }
  claim store called

  note_change()
  store(OrgFile.of(@org))
}

fn note_change() {
  browse()
  @revision += 1
  @hues.extend(@org)
}

fn store(file: OrgFile) {
  if newest_save() is some(newest) and newest != @last_seen {
    @problem = :behind
    return
  }

  @saved.set(file)
  @problem = if @saved.has_failed { :refused } else { none }
  if @problem is none { @last_seen = file }
}

// The slot can't tell this, since it ignores other tabs once a save has failed.
fn newest_save() -> OrgFile? { org_file.read_saved(try Storage.get(:unsent, storage_key)) }

task notice_erased_save {
  run while @last_seen is not none and (@saved.found is none or @saved.is_unreadable)

  @problem = :erased
}

task guard_unsaved_work {
  run while @problem is not none

  await router.ask_before_leaving("Your work in this tab isn't saved. Leave anyway?")
}

fn saved_org() -> Org {
  @saved.value.org() catch _ { panic("`read_saved` accepted it") }
}

// A frozen tab doesn't hear of other tabs' saves.
task catch_up {
  loop {
    await Window.wait_for(["visibilitychange"])
    @saved.read_again()
  }
}

fn follow_other_tab() {
  // In both of these cases, this tab may have the only copy of its work.
  if @problem is not none or @saved.found is none { return }
  @last_seen = @saved.found
  @org = saved_org()

  // The history goes, or Undo would erase the other tab's work.
  @history.clear()
  note_change()
}
