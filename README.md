# Inherited Settings Cleaner

An outline of regions, offices and teams, each of which inherits its settings from the level above unless it overrides them. The page previews what a move would change, and lifts repeated overrides up to where they belong. It has no server, and keeps your work in the browser.

It's written in Stet, whose pages are experimental. It has only been tried in Chromium.

    stet run --watch    # serves it at http://127.0.0.1:8080
    stet prove          # proves the claims
    stet test           # runs the tests, which need Node 22.15 or later, and Chromium
    stet release        # writes the site to site/dist

## Using it

- **Select a row** to see each of its values and where it came from. A boxed value is set on that row, and a plain one is inherited. Double-click a value, or use its pencil, to set it, empty it or inherit it.
- **Pin a value** with the pin beside its pencil, whether it's set, empty or inherited. No tidy or move changes a pinned value. Your own edits still do, and the pin stays until you unpin it, or delete its group or setting.
- **Drag a row onto another** to move it there. The outline and the panel show what would change, and Shift switches between inheriting the new values and carrying the old ones. A move that doesn't carry still keeps each pinned value: working downwards, it writes the old value at each pin where it would change. A drop waits for you to choose if it needs such an override or changes a value, and is otherwise made at once. **Move…** does the same without dragging, and Escape cancels.
- **Tidy** previews what it would lift, remove and add. Untick any setting to leave it alone, and then apply it. A pinned override stays where it is, and a pinned inherited value stays inherited, though perhaps from another level. The preview says how many more overrides would go without the pins. Press a group's name in its list to pin that value as it stands, and the tidy is planned again. Such a pin is saved at once, and outlasts Cancel.
- **Tidy branch** does the same for just the selected group and everything inside it. Its preview still counts the whole organization's overrides.
- **Download checklist,** in a tidy's preview or in the list of what it did, gives tidy-checklist.csv, for repeating the tidy in another system. It follows the branch, ticks and pins as they stand, changes and saves nothing, and is unavailable if there are no steps, or if a row could mean either of two groups. Each override that's written, altered or removed has one row, with its Setting, its Group's whole path, and the group's own text Before and After, which is blank where it inherits. Settings come in the outline's order. Within each, writes and alterations come first, deepest group first, and then removals, highest group first, with ties in the outline's order. In that order, no bottom-level or pinned value changes, even part of the way through. The file is UTF-8 with a byte order mark, commas, CRLF and the usual quoting.
- **Make it yours** by adding groups and settings, or by importing JSON from the folder menu, which also exports. In a file, a group with pins lists their settings, as in `"pinned": ["Proxy"]`. A name that's listed twice counts once, and an unknown one is refused. Click a column's heading to edit that setting. Ctrl+Z undoes up to 200 changes, until the page is reloaded or another tab makes a change.
- **Every change is saved at once.** If the storage is full or has been cleared, or if saving would erase another tab's work, the tab keeps its work, says that it isn't saved, and asks before it closes. Two tabs' changes are never merged.

## Decided by the owner

- **A tidy may lift or remove an unpinned empty override,** like any other value. A bottom-level group that was empty stays empty, but may then inherit that from an explicitly empty override above it. So after the sample is tidied, giving Tokyo a login banner gives Kiosks one too, unless Kiosks' was pinned first.
- **Each setting has a default, which can't be empty.** So a move always has a value to carry. A default isn't counted as an override, and a tidy never changes one.
- **A tidy may replace an upper group's unpinned value.** It has to in order to lift anything, so it says where, and from what to what. A team that's added to one later inherits the new value. It may also add an override to the odd one out, if that saves more elsewhere. A bottom-level group is any that has no groups inside it.
- **A value is pinned by the button beside its pencil,** or by pressing its group's name in a tidy's list.
- **The count of what would go without the pins is for the same branch and ticks.** A setting with no steps has no tick, so it always counts.
- **Each pin is a step of its own for Undo.** As with any Undo, taking one back closes the preview.
- **The outline's spare width goes first to the columns with the longest texts.** If there's none to spare, a long value is still cut short, and pointing at it shows the rest.
- **A checklist has a fifth column, Action,** which says what to do, as in "Write an empty override" or "Remove the override". An empty override has no text, so its Before or After is blank, as an inherited value's is, and the Action keeps the two distinct.
- **Nothing is added inside a checklist's text.** A cell whose text starts with `=`, `+`, `-`, `@`, a tab or a line break gets one `'` in front, unless it's a plain negative number such as `-5` or `-1.5`. That row's Action names the marked columns, as in "Write an override (drop the first ' from After)". Every other text is exact, even one that starts with `'`. **This only stops formulas if the file is opened with commas as its only separator.** A spreadsheet may also show `007` as 7, unless its columns are imported as text.
- **A checklist is unavailable if a row could mean either of two groups,** because its Group reads the same as another group's whole path. The panel gives the first such row's path, and asks you to rename one of them, or after Apply, to undo the tidy and then rename. Namesakes that no row could mean don't matter. They're still allowed, and tidying still works.
- **An applied tidy's checklist isn't kept** after a reload or another change, even a pin. Wherever the list of what it did offers the download, it says so beside the button.
- **An edited text keeps its kind of line break,** for new breaks too, so one that's all CRLF stays CRLF. **One that mixes kinds gets LF throughout,** unless it's saved as it was.
- **A move's preview draws the moved group on the left,** and its new parent on the right, in any script. So does a drag's label.
- **"No server" allows a static web host,** so the page needn't open from a file, and it doesn't.
- **These limits remain:**
  - If two tabs save within a few milliseconds, one change can be lost.
  - If a save can't be read, the page says so, and the next change sets that text aside in the browser's storage, but the page has no way to download it.
  - A group called Default reads like a setting's default under "Comes from".
  - Forced colors leave only bold type to mark an override.
  - The advice after a cleared storage can go stale once another tab saves.
  - After Apply, the advice to undo the tidy and rename remains even if another tab has cleared the history.

## Where the brief was silent

These are open to the owner to change.

- In a checklist, a plain negative number is a minus and digits, perhaps with a point and more digits. So `-.5` and `-1e5` get a `'`.
- Two paths in a checklist also read the same if they differ only in extra spaces, the kind of space or line break, invisible characters, or whether an accented letter is one character or two. Capitals and accents do tell them apart, and so do look-alike letters of different scripts.
- There's one top group, which can't be moved or deleted. Groups with the same parent are listed by name, and may share one. A tidy's list tells namesakes apart by their parents, as in "Lisbon › Sales", so two with the same parent read alike.
- Spaces are trimmed from the ends of a text that's typed or edited. An imported text is kept exactly until then, and only an import can bring in a first line break. Names keep their line breaks as values do, and a lone CR is kept as a CRLF is. The forms refuse two settings whose names differ only in case, and an import accepts them.

## The rules, and how they're kept

### Proved

These hold for every organization, with any pins and any branch. They don't show that the page never crashes or hangs, or that a tidy removes anything at all. Both are only tested.

| Rule | Where the proof stops | In site/src/rules |
|-|-|-|
| A tidy never changes a value at a bottom-level group, or a setting that's unticked. Unticking one doesn't alter how the others are tidied. | | tidy.stet |
| A tidy keeps every pin. At a pin, and outside the branch that's tidied, every value and override stays as it was. | | tidy.stet |
| A move keeps every group and its name, and only the moved group gets a new parent. | | tree.stet, moving.stet |
| A move that carries its values changes no value for any group, keeps every override that was there, and writes only to the moved group. | That it writes no more overrides than it needs is only tested. | moving.stet |
| No move loses a pin or changes a pinned value. One that doesn't carry writes the old value at just those pins that would otherwise inherit another, and touches no other override. | | moving.stet |
| A move's preview lists every value that would change, once, with its old and new values, and every override that the pins need. It lists nothing else. | For a move that carries its values, the list is of those that would have changed otherwise. | moving.stet |
| A group's value comes from the nearest override at or above it, or else from the default. An empty override gives an empty value, and a value is empty only if that nearest override is. | The panel's trail of levels is only tested. | setting.stet |
| Pinning or unpinning changes just that pin. Setting, emptying or inheriting a value changes just that override, and no pin. Editing a setting changes just its name and default, and deleting one leaves the others alone. Deleting a branch removes just its groups, and the others keep their overrides and pins. | That the forms ask for the right change is only tested, as are adding a group or a setting and renaming a group. | org.stet |
| A save reads back as the same organization, so it keeps its pins, and empty stays apart from inherited. | The browser's storage and JSON parser, and the page's calls to them, are only tested. | org_file.stet |
| An export records the whole organization, with its pins, and with empty apart from inherited. Importing a valid file gives just the organization that it describes. | That Import accepts every export is only tested, as are the download, the upload and the words of a refusal. | org_file.stet |
| Each lift, removal and addition that a tidy lists is one that it makes, and "which inherits it from" names the right group. It lists just the groups whose value changes, with their old and new values. | That no step is left out is only tested. So are the reasons "so that it keeps its value" and "no bottom-level group needs it". | report.stet |
| A checklist has one row for each override that changes, with what it was and what it becomes, and no other row. Within a setting, writes come first, deepest first, and then removals, highest first. | The order of the settings and of ties is only tested. | checklist.stet |
| Following a checklist in order changes no bottom-level or pinned value, even if you stop part of the way through. | The other system has to start with the same groups, defaults and overrides, and inherit as this one does. | checklist.stet |
| In a checklist, an empty override never reads the same as an inherited value. | Only the Action column tells them apart, and its words are only tested. | checklist_file.stet |
| The check for namesakes objects to a checklist if a row's path reads the same as another group's, and never otherwise. | Spelling out a path, what counts as reading the same, and which path the panel gives are only tested. | checklist_file.stet |
| Each of the outline's cells has the right value, mark and pin, and in a preview no value changes without a mark. | That the outline asks for the right preview is only tested. | grid.stet |
| No group is ever orphaned or inside itself, no override or pin outlives its group, and no two settings have exactly the same name. | | tree.stet, org.stet |

The four rules about a checklist are proved for its rows before they're written as CSV. Writing the file is only tested.

The next rules are about what the page's buttons and drags do to the organization that's open. They rest on Stet's model of a page, which is experimental. They don't say what's drawn, or that the browser manages to save a change.

| Rule | Where the proof stops | In site/src |
|-|-|-|
| Applying a tidy makes just the change that was previewed, which keeps every bottom-level value, and touches nothing at a pin or outside the branch. | | tidying.stet |
| Finishing a move makes just the move that was planned and previewed. It keeps every pin and pinned value, and if it carries its values, none changes. | That it's the move which you pointed at and chose is only tested. | mover.stet |
| A drop that's made without asking changes no value, and writes no override unless it carries its values. | That a harmless drop is made at once is only tested. | row_drag.stet |
| A pin button changes one pin and nothing else. One in a tidy's list leaves the preview open, on the same branch. | That it's the pin which the button names, and that the ticks stay, are only tested. | workspace.stet, tidying.stet, tidy_panel.stet, inspector.stet |
| Starting a preview, choosing a move's new parent, changing the ticks and pressing Cancel leave the organization as it was, and save nothing. | That Escape cancels is only tested. | workspace.stet, mover.stet, tidying.stet, cancel_button.stet |
| Download checklist saves nothing, and making its file leaves the organization, its history and the open preview as they were. | That those are still the same once the browser has the file is only tested, as is that the file is for the tidy that's shown. | tidy_panel.stet |
| Nothing is saved except by Apply tidy, Move, a drop, a pin button, a form (which includes starting over), Undo or Redo. | What those last three do is only tested. | app.stet |

### Checked on every call

**A tidy never increases the number of overrides.** The planner that proposes an arrangement isn't proved. So each time, tidy.stet counts the proposal's overrides, and leaves the setting as it was unless there are fewer. The claims about the count, in tidy.stet and tidying.stet, hold only because of that check. They show that no tidy gets around it.

**No checklist is written with a row that could mean two groups.** tidying.stet panics instead if the check for namesakes objects, and it's proved that nothing gets around that. That the button is then unavailable is only tested.

### Only tested

Besides what the tables name:

- That a tidy finds the fewest overrides that its pins and its branch allow. It's compared with a search of every arrangement, on generated trees of seven groups.
- The count of how many more overrides would go without the pins.
- That on a tie it rewrites the fewest overrides, and then changes the fewest upper groups. It's compared with a plain model, on trees of up to 30 groups. Nothing says which it picks if those tie too.
- That another tab's change cancels whatever was about to be done here, and that a tab which slept through one catches up when it's shown.
- That work is either saved or said not to be, over drawn runs of two tabs with a full, cleared or damaged storage. That a save outlasts a killed browser was tried by hand, and the tests only check that it's in Stet's `:unsent` area.
- That planning a tidy of 100,000 groups is quick, however many share a parent. Its time also grows with the outline's depth, and listing its steps with the square of their number.
- That doing as a checklist row's Action says gives its exact texts, and that no cell starts a formula. Drawn names and values are read back with a CSV reader, and not with a spreadsheet.
- That editing a name, a default or a value changes only what was edited, with each kind of line break.
- That a move's arrow points from the moved group to its new parent, which is measured in Chromium.
- That a checklist of 100,000 rows can be written, which took under a second. In the page, looking for namesakes added 0.2 seconds to a preview of 20,000 groups, and 1.5 seconds to one of an outline 1,500 levels deep.
- All that the page draws, and that its buttons, forms and drags call the right rules. The largest organization that's tested in the page has 1,000 groups, 12 settings and 1,000 pins. At that size, without pins, previewing a tidy and applying one each took under a second, and scrolling under a drag was choppy. With 7,000 overrides, the preview took 2.5 seconds.

## The code

site/src/rules has the rules, with no vars or views. In site/src, workspace.stet holds the organization and its history, saving.stet keeps it in the browser, mover.stet and tidying.stet hold a move or a tidy in progress, and most other files are views, with their styles and tests beside them. `stet prove` writes proofs/found, so that other machines needn't repeat its long searches.

The page uses Stet's look, tree_view, data_table, panes, code_view, undo, uploads, icons, dialog, menus, toasts, tooltips, shortcuts and combobox. It leaves these parts:

- **tree_view's Movable, and Sortable.** Movable only reports a move at the drop, and the preview needs the target during the drag. Sortable is for flat lists. The rows use extra/sortable/dragging, on which both are built.
- **data_table for the outline's columns,** since its rows don't nest to any depth. The two tables in the panel do use it.
- **diff_view,** which compares texts. The changes here are cells, and are marked where they stand.
