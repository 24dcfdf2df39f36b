# Inherited Settings Cleaner

An outline of regions, offices and teams, each of which inherits its settings from the level above unless it overrides them. The page previews what a move would change, and lifts repeated overrides up to where they belong. It has no server, and keeps your work in the browser.

It's written in Stet, whose pages are experimental. It has only been tried in Chromium.

    stet run --watch    # serves it at http://127.0.0.1:8080
    stet prove          # proves the claims
    stet test           # runs the tests, which need Node 22.15 or later, and Chromium
    stet release        # writes the site to site/dist

## Using it

- **Select a row** to see each of its values and where it came from. A boxed value is set on that row, and a plain one is inherited. Double-click a value, or use its pencil, to set it, empty it or inherit it.
- **Drag a row onto another** to move it there. The outline and the panel show what would change, and Shift switches between inheriting the new values and carrying the old ones. A drop that changes no value is made at once, and any other waits for you to choose. **Move…** does the same without dragging, and Escape cancels.
- **Tidy** previews what it would lift, remove and add. Untick any setting to leave it alone, and then apply it.
- **Make it yours** by adding groups and settings, or by importing JSON from the folder menu, which also exports. Click a column's heading to edit that setting. Ctrl+Z undoes up to 200 changes, until the page is reloaded or another tab makes a change.

## Where the brief was silent

These are open to the owner to change.

- **May a tidy lift or remove an empty override?** Here it may, like any other value. A team that was empty stays empty, but may then inherit that from an explicitly empty override above it.
- **What's inherited when nobody sets a value?** Each setting has a default, which can't be empty. So a move always has a value to carry. A default isn't counted as an override, and a tidy never changes one.
- **May a tidy change an upper group's value?** It has to in order to lift anything, so it names those groups. It may also add an override to the odd one out, if that saves more elsewhere. A bottom-level group is any that has no groups inside it.
- There's one top group, which can't be moved or deleted. Groups with the same parent are listed by name, and may share one.

## The rules, and how they're kept

These are proved for every tree and every setting, for calls that return.

| Rule | In site/src/rules |
|-|-|
| A tidy never changes a value at a bottom-level group. | tidy.stet |
| A tidy never increases the number of overrides. This one is checked on every call: a setting is left as it was unless its new arrangement has fewer. | tidy.stet |
| A move that carries its values changes no value for any group, and keeps every override that was there. | moving.stet |
| For any one setting, a move's preview has just the groups whose value would change, with the right old and new values. Gathering those previews into a list is only tested. | moving.stet |
| A group's value comes from the nearest override at or above it, or else from the default. An empty override gives an empty value, and a value is empty only if that nearest override is. | setting.stet |
| No group is ever orphaned or inside itself. | tree.stet |

These are only tested.

- That a tidy saves anything at all, and that it finds the fewest overrides possible. It's compared with a search of every arrangement, on generated trees of seven groups.
- That its list of steps accounts for every override that it changed.
- That saving, exporting and importing lose nothing, and keep empty apart from inherited.
- All that the page draws, and that its buttons, forms and drags call the right rules. The largest organization tested has 1,000 groups and 12 settings. At that size, applying a tidy took under a second, and scrolling under a drag was choppy.

## The code

site/src/rules has the rules, with no vars or views. In site/src, workspace.stet holds the organization and its history, mover.stet and tidying.stet hold a move or a tidy in progress, and most other files are views, with their styles and tests beside them.

The page uses Stet's look, tree_view, data_table, panes, code_view, undo, uploads, icons, dialog, menus, toasts, tooltips, shortcuts and combobox. It leaves these parts:

- **tree_view's Movable, and Sortable.** Movable only reports a move at the drop, and the preview needs the target during the drag. Sortable is for flat lists. The rows use extra/sortable/dragging, on which both are built.
- **data_table for the outline's columns,** since its rows don't nest to any depth. The two tables in the panel do use it.
- **diff_view,** which compares texts. The changes here are cells, and are marked where they stand.
