import extra/panes { Pane, Panes }
import widgets/dialog
import widgets/toasts
import widgets/tooltips
import ./file_menu { StartOverForm }
import ./group_form { DeleteForm, NewGroupForm, RenameForm }
import ./import_form { ImportForm }
import ./inspector { Inspector }
import ./keys
import ./move_panel { MovePanel }
import ./outline { Outline }
import ./row_drag { DragLabel }
import ./saving
import ./setting_form { SettingForm }
import ./tidy_panel { TidyPreview, TidyResult }
import ./tidying
import ./top_bar { TopBar }
import ./value_form { ValueForm }
import ./workspace

// Only these can change the organization. So selecting, previewing, dragging and Escape can't.
// Each one that asks first belongs to an Activity, which ends if the organization changes
// meanwhile.
claim never uses workspace.save except [
  tidy_panel.ApplyButton,
  tidy_panel.PinButton,
  inspector.PinToggle,
  move_panel.MoveButton,
  row_drag.put_down,
  OpenForm,
  workspace.undo,
  workspace.redo,
]

// Nothing else writes to the browser's storage, so there's no way around that.
claim never uses saving.store except [workspace.save]
claim never uses Storage.set except [saving.store]

const narrow_screen = "(max-width: 820px)"

const side_by_side = [
  Pane { label: "Outline", least: 320 },
  Pane { label: "Details", size: 440, least: 360 },
]

const stacked = [Pane { label: "Outline", least: 120 }, Pane { label: "Details", least: 120 }]

var is_narrow = Window.matches_media(narrow_screen)

task follow_window {
  loop {
    await Window.wait_for(["resize"])
    @is_narrow = Window.matches_media(narrow_screen)
  }
}

view Page() {
  <div class="app" on.keydown={keys.press(event)}>
    <TopBar/>
    <main>
      <Panes
        key={@is_narrow}
        panes={if @is_narrow { stacked } else { side_by_side }}
        is_stacked={@is_narrow}
      >
        view pane(index) {
          if index == 0 { <Outline/> } else { <Details/> }
        }
      </Panes>
    </main>
    if workspace.activity is :filling_in(form) { <OpenForm form={form}/> }
    <DragLabel/>
    <dialog.ConfirmDialog/>
    <toasts.ToastList/>
    <tooltips.Tooltips/>
  </div>
}

view Details() {
  <aside class="panel" aria-label="Details">
    match workspace.activity {
      :browsing | :filling_in(_) => <Inspector id={workspace.selected}/>
      :tidying(_) => <TidyPreview tidy={tidying.previewed}/>
      :tidied => if tidying.applied is some(tidy) { <TidyResult tidy={tidy}/> }
      :moving(plan) => <MovePanel plan={plan}/>
    }
  </aside>
}

view OpenForm(form: workspace.Form) {
  match form {
    :new_group(parent) => <NewGroupForm parent={parent}/>
    :rename(group) => <RenameForm group={group}/>
    :delete(group) => <DeleteForm group={group}/>
    :import_file => <ImportForm/>
    :start_over(fresh) => <StartOverForm fresh={fresh}/>
    :new_setting => <SettingForm key={0} existing={none}/>
    :setting(name) => <SettingForm key={name} existing={workspace.org.setting(name)}/>
    :value(group, name) => if workspace.org.setting(name) is some(setting) {
      <ValueForm key={(group, name)} group={group} setting={setting}/>
    }
  }
}
