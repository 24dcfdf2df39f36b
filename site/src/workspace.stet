// The organization that's open, with its history, and what the administrator is doing to it.
import extra/undo as undoing
import ./rules/hues { Hues }
import ./rules/org { Org, only_sets_pin }
import ./rules/org_file { OrgFile }
import ./rules/tree { GroupId, Name }
import ./rules/wording
import ./saving

pub type Form =
  | value(group: GroupId, setting: Name)
  | new_group(parent: GroupId)
  | rename(GroupId)
  | delete(GroupId)
  | new_setting
  | setting(Name)
  | import_file
  | start_over(fresh: Org)

pub data Plan { group: GroupId, parent: GroupId? = none, carries: Bool = false }

// Any change to the organization ends the activity, so one never refers to a group that has gone.
pub type Activity = browsing | filling_in(Form) | tidying(branch: GroupId) | tidied | moving(Plan)

pub var org = saving.saved_org()
pub var hues = Hues(@org)
pub var activity = Activity.browsing
pub var history = undoing.History<Org>.new(max_steps: 200)

// This goes up with every change, undo and redo, here or in another tab.
pub var revision = 0

tested claim if @activity is :moving(plan) { @org.tree.has(plan.group) }

var chosen_group: GroupId? = none
var chosen_setting = ""

// The selection falls back to the top if its group has gone.
pub live selected = if @chosen_group is some(id) and @org.tree.has(id) { id } else { @org.tree.top }

// The setting whose inheritance is shown level by level. It's none only if there are no settings.
pub live traced = @org.setting(@chosen_setting) else @org.settings.first()

live labels = @org.tree.labels()

pub fn select(id: GroupId) { @chosen_group = id }

pub fn trace_setting(name: Str) { @chosen_setting = name }

pub fn name_of(id: GroupId) -> Text { @org.tree.name(id) }

pub fn label_of(id: GroupId) -> Text { @labels[id] }

pub fn labels_of(ids: [GroupId]) -> Text { wording.listed(ids.map(id => label_of(id))) }

pub fn begin(next: Activity) {
  claim identical(@org, old @org) and identical(@history, old @history)

  @activity = next
}

pub fn open_form(form: Form) { @activity = :filling_in(form) }

pub fn browse() {
  claim identical(@org, old @org) and identical(@history, old @history)

  @activity = :browsing
}

// Makes a change as one step that can be undone.
pub fn change(make_change: fn(edit Org)) {
  @history.change(edit @org, make_change)
  save()
}

// A claim can't look inside a closure, so a change that has claims is made through here.
pub fn change_to(next: Org) {
  claim before save() { identical(@org, next) }
  claim save.calls.size == 1

  change(org => org = copy next)
}

pub fn set_pin(setting: Str, id: GroupId, is_pinned: Bool) {
  // Pinning changes no value, and writes no override.
  claim before change_to(next) { only_sets_pin(@org, next, setting, id, is_pinned) }
  claim change_to.calls.size == 1
  claim never uses save except [change_to]

  var pinned = copy @org
  pinned.set_pin(setting, id, is_pinned)
  change_to(pinned)
}

pub fn open(replacement: Org) {
  change_to(replacement)
  @chosen_group = none
}

pub fn undo() {
  if @history.undo(edit @org) { save() }
}

pub fn redo() {
  if @history.redo(edit @org) { save() }
}

fn save() {
  claim before saving.store(file) { identical(@org, old @org) and org_file.records(file, @org) }
  claim saving.store called

  note_change()
  saving.store(OrgFile.of(@org))
}

fn note_change() {
  browse()
  @revision += 1
  @hues.extend(@org)
}

// The history goes, or Undo would erase the other tab's work.
pub fn follow_other_tab() {
  @org = saving.saved_org()
  @history.clear()
  note_change()
}
