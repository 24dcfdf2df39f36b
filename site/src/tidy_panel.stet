// Lists what a tidy would do, and afterward what it did.
import browser
import icons { Icon }
import ./cancel_button { CancelButton }
import ./chip { Chip }
import ./rules/report { Change, Report, Step }
import ./rules/tree { GroupId }
import ./tidying { Tidy }
import ./workspace { label_of }

pub view TidyPreview(tidy: Tidy) {
  live scope: Text = if tidying.covers_everything {
    "all of {label_of(tidying.branch)}"
  } else {
    "the {label_of(tidying.branch)} branch"
  }

  if tidy.reports.is_empty() {
    <NothingToTidy scope={@scope}/>
  } else {
    <Proposals tidy={tidy} scope={@scope}/>
  }
}

view NothingToTidy(scope: Str) {
  <div class="panel-body" tabindex="-1">
    <div class="empty">
      <Icon name={icons.sparkles}/>
      <h2 tabindex="-1" autofocus>"Nothing to tidy"</h2>
      <p>
        if tidying.pinned_spare_count == 0 {
          "In {scope}, the bottom-level groups can't get their values from any fewer overrides."
        } else {
          "In {scope}, the pins allow no fewer overrides."
        }
      </p>
      <PinCost/>
    </div>
  </div>
  <footer class="panel-buttons"><CancelButton label="Close"/></footer>
}

view Proposals(tidy: Tidy, scope: Str) {
  // A pin's button goes once it's pressed. Its step, its card or this then takes the focus.
  <div class="panel-body" tabindex="-1">
    <Summary title="Tidy preview for {scope}" tidy={tidy}/>
    <PinCost/>
    <p class="hint">
      "Press a group's name to pin its value as it is now. Cancel keeps those pins."
    </p>
    for report in tidy.reports {
      is_included = not tidying.skipped.has(report.setting)
      <ReportCard report={report} is_applied={false} is_included={is_included}>
        <label>
          <input
            type="checkbox"
            aria-label="Tidy {report.setting}"
            checked={is_included}
            on.change={tidying.include(report.setting, checked)}
          />
          {report.setting}
        </label>
      </ReportCard>
    }
  </div>
  <footer class="panel-buttons">
    if tidy.ambiguous_path is some(path) {
      <AmbiguityNote path={path} remedy="rename one of them"/>
    }
    <ChecklistButton tidy={tidy}/>
    <CancelButton/>
    <ApplyButton disabled={not tidy.has_steps()}/>
  </footer>
}

pub view TidyResult(tidy: Tidy) {
  <div class="panel-body">
    <Summary title="Tidied" tidy={tidy}/>
    for report in tidy.reports {
      <ReportCard report={report} is_applied><h3>{report.setting}</h3></ReportCard>
    }
  </div>

  // Done and Undo aren't where Apply was, so that a double click doesn't dismiss the list.
  <footer class="panel-buttons from-start">
    if tidy.ambiguous_path is some(path) {
      <AmbiguityNote path={path} remedy="undo the tidy and then rename one of them"/>
    } else {
      <p class="checklist-note">
        "Download the checklist now. It isn't kept after a reload or another change."
      </p>
    }
    <button on.click={workspace.browse()}>"Done"</button>
    if tidying.is_latest_change {
      <button class="ghost" on.click={workspace.undo()}>"Undo tidy"</button>
    }
    <ChecklistButton tidy={tidy}/>
  </footer>
}

view Summary(title: Str, tidy: Tidy) {
  (before, after) = (tidy.untidy.override_count(), tidy.outcome.override_count())

  <header aria-live="polite">
    <div class="eyebrow">{title}</div>
    <h2 tabindex="-1" autofocus>
      "{before.with_commas()} → {after.with_noun("override", "overrides")}"
    </h2>
    <div class="gauge"><div style.width="{after * 100 / max(before, 1)}%"></div></div>
    <p class="assurance">
      <Icon name={icons.shield_check}/>"Every bottom-level group keeps all of its values."
    </p>
  </header>
}

view PinCost() {
  if workspace.org.pin_count() == 0 { return }

  <p class="pin-cost">
    "{tidying.pinned_spare_count.with_noun("more override", "more overrides")} would go without the pins."
  </p>
}

view ApplyButton(disabled: Bool) {
  claim never uses workspace.save except [tidying.apply]

  <button class="primary" disabled={disabled} on.click={tidying.apply()}>"Apply tidy"</button>
}

view ChecklistButton(tidy: Tidy) {
  claim never uses workspace.save

  <button
    disabled={not tidy.has_steps() or tidy.ambiguous_path is not none}
    on.click={download_checklist(tidy)}
  >
    "Download checklist"
  </button>
}

view AmbiguityNote(path: Str, remedy: Str) {
  <p class="checklist-note warning" role="status">
    "The checklist can't tell apart the groups at “"<bdi>{path}</bdi>"”. To download it, {remedy}."
  </p>
}

fn download_checklist(tidy: Tidy) {
  claim before Files.download(_) {
    identical(workspace.org, old workspace.org)
      and identical(workspace.history, old workspace.history)
      and identical(workspace.activity, old workspace.activity)
  }

  Files.download(File([tidy.checklist()], "tidy-checklist.csv", type: "text/csv"))
}

view ReportCard(report: Report, is_applied: Bool, is_included: Bool = true, children: view()) {
  <article class="report" tabindex="-1">
    <header>
      children()
      <span class="muted number">
        if is_included { "{report.count_before} → {report.count_after}" } else { "left as it is" }
      </span>
    </header>
    if is_included {
      <ul>
        for at, step in report.steps key at {
          <StepLine setting={report.setting} step={step} is_applied={is_applied}/>
        }
        for change in report.changes {
          <ChangeLine setting={report.setting} change={change} is_applied={is_applied}/>
        }
      </ul>
    }
  </article>
}

view ChangeLine(setting: Str, change: Change, is_applied: Bool) {
  verb = if is_applied { "changed" } else { "changes" }

  <li class="caveat">
    <Icon name={icons.info}/>
    <span>
      "The value at "
      <Pinnable setting={setting} groups={[change.group]} is_applied={is_applied}/>
      "{verb} from "
      <Chip setting={setting} value={change.from}/>
      " to "
      <Chip setting={setting} value={change.to} kind={:changed}/>
    </span>
  </li>
}

view StepLine(setting: Str, step: Step, is_applied: Bool) {
  verb = verb_for(step, is_applied)

  <li tabindex="-1" class.removal={step is :removed_repeat(_, _, _) | :removed_unneeded(_, _)}>
    match step {
      :lifted(value, from, to) => {
        <Icon name={icons.arrow_up}/>
        <span>
          <b>"{verb} "</b><Chip setting={setting} value={value}/>
          " to "<Pinnable setting={setting} groups={[to]} is_applied={is_applied}/>
          "from "<Pinnable setting={setting} groups={from} is_applied={is_applied} ending="."/>
        </span>
      }
      :added(value, group) => {
        <Icon name={icons.plus}/>
        <span>
          <b>"{verb} "</b><Chip setting={setting} value={value}/>
          " at "<Pinnable setting={setting} groups={[group]} is_applied={is_applied} ending=","/>
          "so that it keeps its value."
        </span>
      }
      :removed_repeat(value, group, _) | :removed_unneeded(value, group) => {
        <Icon name={icons.minus}/>
        <span>
          <b>"{verb} "</b><Chip setting={setting} value={value}/>
          " from "<Pinnable setting={setting} groups={[group]} is_applied={is_applied} ending=","/>
          match step {
            :removed_repeat(_, _, some(source)) => "which inherits it from {label_of(source)}."
            :removed_repeat(_, _, none) => "since it's the default."
            else => "where no bottom-level group needs it."
          }
        </span>
      }
    }
  </li>
}

// Names the groups whose value or override a step touches. In a preview, each name pins that value.
view Pinnable(setting: Str, groups: [GroupId], is_applied: Bool, ending: Str = "") {
  for at, group in groups key group {
    remaining = groups.size - 1 - at

    // Punctuation is kept in with the button, or it could wrap to a line of its own.
    <span class.unbroken={not is_applied}>
      if is_applied { {label_of(group)} } else { <PinButton setting={setting} group={group}/> }
      if remaining == 0 { {ending} } else if remaining > 1 { "," }
    </span>
    if remaining == 1 { " and " } else { " " }
  }
}

view PinButton(setting: Str, group: GroupId) {
  claim never uses workspace.save except [tidying.pin]

  <button
    class="link pin"
    aria-label="Pin {setting} at {label_of(group)}"
    on.click={tidying.pin(setting, group)}
  >
    {label_of(group)}<Icon name={icons.pin}/>
  </button>
}

table verb_for(step: Step, is_applied: Bool) -> Str {
  :lifted(_, _, _) | false => "Lift"
  :lifted(_, _, _) | true  => "Lifted"
  :added(_, _)     | false => "Add"
  :added(_, _)     | true  => "Added"
  _                | false => "Remove"
  _                | true  => "Removed"
}
