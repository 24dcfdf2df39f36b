# Inherited Settings Cleaner

This page is for an administrator who looks after the settings of regions, offices and teams. It shows where each value comes from, previews what moving a group would change, and lifts repeated values up to where they belong. It has no server, and keeps your work in the browser.

The groups form an outline. Each inherits its values from the group above it, and the top group inherits each setting's default.

- An **override** is a value that a group sets for itself, in place of the one that it would inherit.
- An **empty value** is set to nothing on purpose. It's a value like any other, and is never the same as inheriting.
- A **pin** marks one group's value of one setting, so that no tidy or move can change it.
- A **bottom-level group** is one that has no groups inside it, however deep it is.

## Getting started

The page is written in Stet, whose pages are experimental, and it has only been tried in Chromium.

    stet run --watch    # serves it at http://127.0.0.1:8080
    stet prove          # proves the claims
    stet test           # runs the tests, which need Node 22.15 or later, and Chromium
    stet release        # writes the site to site/dist

A release needs a static web host, and doesn't open from a file.

The page starts with a sample. To try a smaller organization, save this as acme.json:

```json
{
  "defaults": { "Proxy": "auto" },
  "groups": [
    { "id": 1, "name": "Acme", "overrides": { "Proxy": "hq.proxy" } },
    { "id": 2, "parent": 1, "name": "Berlin" },
    { "id": 3, "parent": 2, "name": "Finance", "overrides": { "Proxy": "eu.proxy" } },
    { "id": 4, "parent": 2, "name": "Legal", "overrides": { "Proxy": "eu.proxy" } },
    { "id": 5, "parent": 1, "name": "Lab", "overrides": { "Proxy": "" } },
    { "id": 6, "parent": 1, "name": "Sales" }
  ]
}
```

1. **Import it.** In the folder menu, pick Import JSON…, choose the file and press Replace. The top bar says "6 groups · 4 overrides".
2. **See where a value comes from.** Select Sales. The panel says that its Proxy is hq.proxy, from Acme, which overrides the default of auto.
3. **Preview a move.** Press Move…, and select Lab. The panel says "1 value would change.", since Sales' Proxy would become empty. Choose "Carry the old values", and it says "No value changes. It takes 1 override." Press Cancel.
4. **Tidy.** Press Tidy. The preview says "4 → 3 overrides" and "Lift eu.proxy to Berlin from Finance and Legal.", and that Berlin's value changes from hq.proxy to eu.proxy. Press Apply tidy, and the top bar says "6 groups · 3 overrides".
5. **Download the checklist,** to repeat the tidy in another system. Download checklist gives tidy-checklist.csv:

```csv
Setting,Group,Before,After,Action
Proxy,Acme › Berlin,,eu.proxy,Write an override
Proxy,Acme › Berlin › Finance,eu.proxy,,Remove the override
Proxy,Acme › Berlin › Legal,eu.proxy,,Remove the override
```

## Rules and limits

### Groups, settings and values

- There's one top group, which can't be moved or deleted. Groups with the same parent are listed by name, and may have the same name.
- Each setting has a default, which can't be empty and isn't counted as an override. Click a column's heading to edit its setting. The forms refuse two settings whose names differ only in case, but an import accepts them.
- Double-click a value, or use its pencil, to set it, empty it or inherit it.
- In the outline, a boxed value is an override and a plain one is inherited. With forced colors, only bold type marks an override.
- Spare width goes first to the columns with the longest texts. If there's none, a long value is cut short, and pointing at it shows the rest.
- A group called Default reads like a setting's default under "Comes from".

### Editing a text

- Spaces are trimmed from the ends of a text that's typed or edited. An imported text is kept exactly until then, and only an import can bring in a first line break.
- An edited name, default or value keeps its kind of line break, whether that's LF, CRLF or a lone CR, and new breaks get the same kind. One that mixes kinds gets LF throughout, unless it's saved as it was.

### Pins

- Any value can be pinned, whether it's set, empty or inherited. Use the pin beside its pencil, or press its group's name in a tidy's preview, which then plans the tidy again.
- Each pin is saved at once, outlasts Cancel, and is a step of its own for Undo.
- Your own edits still change a pinned value. The pin stays until you unpin it, or delete its group or setting.

### Moving

- Drag a row onto another, or press Move…, to preview a move. Shift during a drag switches between inheriting the new values and carrying the old ones, and Escape cancels.
- A move that doesn't carry works downwards, and writes the old value at each pin where it would change.
- A drop waits for you to choose if it changes a value or needs an override for a pin. Otherwise it's made at once.
- The preview and the drag's label draw the moved group on the left and its new parent on the right, in any script.

### Tidying

- Tidy previews what it would lift, remove and add. Untick a setting to leave it alone. Tidy branch covers just the selected group and those inside it, though it counts the whole organization's overrides.
- A tidy never changes a default. It may change an upper group's unpinned value, and says where, and from what to what. A team that's added there later inherits the new value.
- It may add an override to the odd one out, if that saves more elsewhere.
- It may lift or remove an unpinned empty override. So after the sample is tidied, Kiosks inherits its empty login banner from Tokyo, and giving Tokyo a banner gives Kiosks one too.
- A pinned override stays where it is. A pinned inherited value stays inherited, though perhaps from another level.
- The preview says how many more overrides would go without the pins, for the same branch and ticks. A setting with no steps has no tick, so it always counts.
- The list tells groups with one name apart by their parents, as in "Lisbon › Sales", so two with the same parent read alike.

### The checklist

- A tidy's preview and the list of what it did both offer the checklist, if there are any steps. It follows the branch, ticks and pins as they stand.
- An applied tidy's checklist isn't kept after a reload or another change, even a pin. The list says so beside the button.
- Each override that's written, altered or removed has one row, with its group's whole path. Before and After hold the group's own text. They're blank both where it inherits and where its override is empty, so the Action says which, as in "Write an empty override".
- Settings come in the outline's order. Within each, writes and alterations come first, deepest group first, and then removals, highest group first. Ties are in the outline's order.
- The file is UTF-8 with a byte order mark, commas, CRLF and the usual quoting.
- A text that starts with `=`, `+`, `-`, `@`, a tab or a line break gets one `'` in front, so that a spreadsheet won't run it. The Action names those columns, as in "Write an override (drop the first ' from After)". Every other text is exact, even one that starts with `'`.
- A plain negative number gets no `'`. That's a minus and digits, perhaps with a point and more digits, such as `-5` or `-1.5`, but not `-.5` or `-1e5`.
- **The `'` only stops formulas if the file is opened with commas as its only separator.** A spreadsheet may also show `007` as 7, unless its columns are imported as text.
- A row is ambiguous if its path reads the same as another group's. Extra spaces, the kind of space or line break, invisible characters and how an accent is encoded make no difference. Capitals, accents and look-alike letters of different scripts do.
- The checklist is unavailable while it would have an ambiguous row, though tidying still works. The panel gives the first such path, and asks you to rename one of the groups. After Apply, it asks you to undo the tidy and then rename, and that advice remains even if another tab has cleared the history.

### Files, saving and undoing

- The folder menu imports and exports JSON, in the form shown above. A group with pins lists their settings, as in `"pinned": ["Proxy"]`. A name that's listed twice counts once, and an unknown one is refused.
- Ctrl+Z undoes up to 200 changes, until the page is reloaded or another tab makes a change. Undoing closes any preview.
- Every change is saved at once. If the storage is full or has been cleared, or if saving would erase another tab's work, the tab keeps its work, says that it isn't saved, and asks before it closes. Its advice after a cleared storage can go stale once another tab saves.
- Two tabs' changes are never merged. If both save within a few milliseconds, one change can be lost.
- If a save can't be read, the page says so. The next change sets that text aside in the browser's storage, but the page can't download it.

## What's proved, checked and tested

The proofs hold for every organization, with any pins and any branch. They don't show that the page never crashes or hangs, or that a tidy removes anything at all. Both are only tested.

### The brief's rules

- **A tidy never changes a value at a bottom-level group.** This is proved in rules/tidy.stet.
- **A tidy never increases the number of overrides.** This is checked on every call. The planner isn't proved, so rules/tidy.stet counts the overrides that it proposes, and leaves a setting as it was unless there are fewer. The claims about the count only show that no tidy gets around that check.
- **A move that carries its values changes no value for any group.** This is proved in rules/moving.stet.
- **An empty value is kept distinct from an inherited one.** This is proved for inheriting, editing, saving, importing, exporting and the checklist, as far as the table below says. That they're drawn differently is only tested.

### Proved

| Rule | Where the proof stops | In site/src/rules |
|-|-|-|
| A tidy never changes a setting that's unticked, and unticking one doesn't alter how the others are tidied. | | tidy.stet |
| A tidy keeps every pin. At a pin, and outside its branch, every value and override stays as it was. | | tidy.stet |
| Each lift, removal and addition that a tidy lists is one that it makes, and "which inherits it from" names the right group. It lists just the groups whose value changes, with their old and new values. | That no step is left out is only tested. So are the reasons "so that it keeps its value" and "no bottom-level group needs it". | report.stet |
| A move keeps every group and its name, and only the moved group gets a new parent. | | tree.stet, moving.stet |
| A move that carries its values keeps every override that was there, and writes only to the moved group. | That it writes no more overrides than it needs is only tested. | moving.stet |
| No move loses a pin or changes a pinned value. One that doesn't carry writes just the overrides that its pins need, and touches no other. | | moving.stet |
| A move's preview lists every value that would change, once, with its old and new values, and every override that the pins need. It lists nothing else. | For a move that carries its values, the list is of those that would have changed otherwise. | move_preview.stet |
| A group's value comes from the nearest override at or above it, or else from the default. It's empty just if that nearest override is. | The panel's trail of levels is only tested. | setting.stet |
| Pinning or unpinning changes just that pin. Setting, emptying or inheriting a value changes just that override. Editing a setting changes just its name and default, and deleting one leaves the others alone. Deleting a branch removes just its groups, and the others keep their overrides and pins. | That the forms ask for the right change is only tested, as are adding a group or a setting and renaming a group. | org.stet |
| No group is ever orphaned or inside itself, no override or pin outlives its group, and no two settings have exactly the same name. | | tree.stet, org.stet |
| Each of the outline's cells has the right value, mark and pin, and in a preview no value changes without a mark. | That the outline asks for the right preview is only tested. | grid.stet |
| A save reads back as the same organization, with its pins and its empty values. | The browser's storage and JSON parser, and the page's calls to them, are only tested. | org_file.stet |
| An export records the whole organization, and importing a valid file gives just the one that it describes. | That Import accepts every export is only tested, as are the download, the upload and the words of a refusal. | org_file.stet |
| A checklist has one row for each override that changes, with what it was and what it becomes, and no other row. Each setting's rows are in the order given above. | The order of the settings and of ties is only tested. So is writing the rows as CSV, for this rule and the next three. | checklist.stet |
| Following a checklist in order changes no bottom-level or pinned value, even if you stop part of the way through. | The other system has to start with the same groups, defaults and overrides, and inherit as this one does. | checklist.stet |
| In a checklist, an empty override never reads the same as an inherited value. | The Action's words are only tested. | checklist_file.stet |
| The check for ambiguous rows objects to a checklist if it has one, and never otherwise. | Spelling out a path, what counts as reading the same, and which path the panel gives are only tested. | ambiguity.stet |

The next rules are about what the page's buttons and drags do. They rest on Stet's experimental model of a page, and don't say what's drawn, or that the browser manages to save a change.

| Rule | Where the proof stops | In site/src |
|-|-|-|
| Applying a tidy makes just the change that was previewed, which keeps the rules above about bottom-level values, pins and the branch. | | tidying.stet |
| Finishing a move makes just the move that was planned and previewed. It keeps every pin and pinned value, and if it carries its values, none changes. | That it's the move which you pointed at and chose is only tested. | mover.stet |
| A drop that's made without asking changes no value, and writes no override unless it carries its values. | That a harmless drop is made at once is only tested. | row_drag.stet |
| A pin button changes one pin and nothing else. One in a tidy's list leaves the preview open, on the same branch. | That it's the pin which the button names, and that the ticks stay, are only tested. | workspace.stet, tidying.stet, tidy_panel.stet, inspector.stet |
| Starting a preview, choosing a move's new parent, changing the ticks and pressing Cancel leave the organization as it was, and save nothing. | That Escape cancels is only tested. | workspace.stet, mover.stet, tidying.stet, cancel_button.stet |
| Download checklist saves nothing, and making its file leaves the organization, its history and the open preview as they were. | That those are still the same once the browser has the file is only tested, as is that the file is for the tidy that's shown. | tidy_panel.stet |
| Nothing is saved except by Apply tidy, Move, a drop, a pin button, a form (which includes starting over), Undo or Redo. | What those last three do is only tested. | app.stet |

### Checked on every call

Besides the count of overrides, the page checks that **no checklist is written with an ambiguous row.** tidying.stet panics instead, and it's proved that nothing gets around that. That the button is then unavailable is only tested.

### Only tested

Besides what the tables name, the following are only tested.

- A tidy finds the fewest overrides that its pins and its branch allow. It's compared with a search of every arrangement, on trees of seven groups. The count of what would go without the pins is compared with an unpinned tidy.
- On a tie, it rewrites the fewest overrides, and then changes the fewest upper groups. It's compared with a plain model, on trees of up to 30 groups. Nothing says which it picks if those tie too.
- Doing as a checklist row's Action says gives its exact texts, and no cell starts a formula. The file is read back with a CSV reader, and not with a spreadsheet.
- Editing a name, a default or a value changes only what was edited.
- Another tab's change cancels whatever was about to be done here, and a tab that slept through one catches up when it's shown.
- Work is either saved or said not to be, over random runs of two tabs with a full, cleared or damaged storage. That a save outlasts a killed browser was only tried by hand.
- The page draws the right things, including a move's arrow and the example above, and its controls call the right rules.
- Planning a tidy of 100,000 groups is quick, and so is writing a checklist of 100,000 rows. Planning slows with the outline's depth, and listing the steps with the square of their number.
- The page works with 1,000 groups, 12 settings and 1,000 pins, though scrolling under a drag is choppy. At that size a tidy's preview takes about a second, or 2.5 seconds with 7,000 overrides. The search for ambiguous rows adds 0.2 seconds to a preview of 20,000 groups, and up to 1.5 seconds to one 1,500 levels deep.

## The code

site/src/rules has the rules, with no vars or views. In site/src, workspace.stet holds the organization and its history, saving.stet keeps it in the browser, and mover.stet and tidying.stet hold a move or a tidy in progress. Most other files are views, with their styles and tests beside them, and steps.tests has the steps that those tests share. `stet prove` writes proofs/found, so that other machines needn't repeat its long searches.

The page uses Stet's look, tree_view, data_table, panes, code_view, undo, uploads, icons, dialog, menus, toasts, tooltips, shortcuts and combobox. It leaves out these parts:

- **tree_view's Movable** only reports a move at the drop, and the preview needs the target during the drag. **Sortable** is for flat lists. The rows use extra/sortable/dragging, on which both are built.
- **data_table** draws the panel's two tables but not the outline, since its rows don't nest to any depth.
- **diff_view** compares texts, and the changes here are cells, which are marked where they stand.
