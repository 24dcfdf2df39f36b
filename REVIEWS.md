# Reviews

## 2027-01-08, at fac6462

One bug, in the checklist's file. I found none in tidying, moving, pins or saving.

### Bug

**The checklist puts a `'` inside values that aren't formulas, so following it writes a wrong value.**

- **Input.** From the sample, set Language at Design and at Research to `TLSv1.2,-SSLv3`. Tidy Montréal's branch, and download the checklist.
- **The right answer.** Montréal's After, and the other two rows' Before, are `TLSv1.2,-SSLv3`, in quotes for its comma, as in the ticket's case 6. The ticket says that these cells hold the group's own text. README.md excepts only a text that a spreadsheet could run as a formula, and says that all others are written exactly. This one is a quoted cell that starts with a letter.
- **What it did.** The preview says "Lift TLSv1.2,-SSLv3", but all three cells are `"TLSv1.2,'-SSLv3"`. Neither the page nor the file warns of it. Someone who copies that into the real system changes the value at Design and Research, which the ticket says must never happen.
- **Others like it.** `ALL,-SSLv3,+TLSv1.3` became `ALL,'-SSLv3,'+TLSv1.3`, `/usr/bin;-x` became `/usr/bin;'-x`, and `{"a": 1,"@type":"x"}` became `{"a": 1,"'@type":"x"}`. `"@home"`, with its quotation marks, became `"'@home"`, and `'=A1` became `''=A1`.

### For the owner to decide

These look deliberate, or break no stated rule, but each could hurt.

1. **The `'` that README.md does describe also reaches everyday values.** `-05:00`, `+01:00`, `-Xms1g -Xmx2g`, `+1-555-0100` and a lone `-` all get one. Only README.md says that it isn't part of the value, so someone who's handed the file can't tell. Should the file say so, or hold the exact text?
2. **An applied tidy's checklist doesn't outlast a reload.** Tidy, apply and reload: the tidy is saved, but its list, its checklist and Undo are gone, so there's nothing to repeat it from. Any later change, even a pin, also hides the list until it's taken back. Download the checklist first.
3. **Two groups with the same name and parent can't be told apart in a checklist.** With three Sales under Top, one row wrote `auto` at "Top › Sales" and two removed `x` from "Top › Sales". Writing at the wrong one changes a bottom-level value.
4. **The advice after a cleared storage can go stale.** Clear it, and then save from a second tab. The first still says "Your next change will save it again", but that change is refused, with the advice to export and reload. No work is lost.

### What I tried

All of this was on the released page, in Chromium. I had no spreadsheet, so I read the CSV with a parser of my own.

- **637 random organizations** of up to 23 groups, with pins, branches, ticks, empty values, and negative and 19-digit ids, against a separate model. Every tidy left the fewest overrides. Following the 2,502 checklist rows one at a time changed no bottom-level or pinned value, and ended at what Apply saved. Their order was right, ties included. So were 378 moves, their previews' counts, and the Undo or reload after each.
- **Odd text and files:** 50 odd values in a checklist, and imports with a byte order mark, repeated keys, nulls, a cycle, no groups, no settings, and settings called `10` and `__proto__`.
- **Doing and undoing:** two tidies in turn, Shift, Escape and Undo during a drag, deleting a pinned branch and getting it back, starting over, and a phone's width.
- **Saving:** two tabs, a full storage, a cleared one, and a save that was cut short.
- **Size,** with 60% of the cells overridden. Previewing a tidy took 2.5 s for 1,000 groups and 12 settings, 11 s for 5,000 and 12, and 9 s for 300 and 150. Each checklist took under a second. An outline 500 levels deep worked too.

## 2027-01-08, a second review, at 4ce353e

One small bug, in how a move's preview is drawn. I found no lost work, no panic, and no wrong value from a tidy or a move. The code hasn't changed since the review above, so its bug is still open.

### Bug

**Between two Hebrew or Arabic names, a move's preview points the wrong way.**

- **Input.** From the sample, rename Support to `תמיכה` and Lisbon to `חיפה`. Select the first, press Move…, and choose the second.
- **The right answer.** The heading's arrow points from the group that moves to its new parent, as it does in "Support → Lisbon". That's how the panel says which goes into which.
- **What it did.** It drew the new parent on the left, then `→`, and then the group that moves. So it shows the opposite of the move that's made. The label that follows a drag does the same, and so do Arabic names, such as `المبيعات` into `دبي`. The page's text is in the right order, so this only shows on the screen. The move itself is right.

### For the owner to decide

1. **Editing a text with Windows line breaks changes all of them, unseen.** Import two sibling teams whose Banner is `"Staff only.\r\nCall 100."`, so that a tidy can lift it. Open one, type a letter, delete it and save: it's now `"Staff only.\nCall 100."`. The two look the same, but there's "Nothing to tidy". The form does say that a value changes, but a default changes in the same way with no such word. README.md only says that an edit trims spaces.
2. **A group called Default reads like a setting's default.** Rename Europe to Default, and select Berlin. "Comes from" says Default both for UTC, which is the default, and for eu.proxy, which is that group's override. Only the trail of levels tells them apart.
3. **With forced colors, as in Windows' high contrast, every value is boxed.** README.md says that a boxed value is set on its row. In that mode, only bold type tells it from an inherited one in the outline.
4. **The released page doesn't open from a file.** It says "Put it on a web server", and any static one will do. That matters if SPEC.md's "no server" meant opening it from a folder.

### What I tried

All of this was on the released page, in Chromium, with mouse, key and touch events. I left the checklist's file to the review above.

- **Twelve random sessions of 130 steps,** against a separate model. They mixed every form that edits a value, a group or a setting with pins, moves, drags, tidies, Undo, Redo and reloads. After each step, the save, the outline's cells and the row's details were right. So were the counts in the forms and the moves' previews, and each tidy's list named just the overrides that changed.
- **Saving:** a browser killed 0.05 to 1 s after a change, a frozen tab, Back after another tab's change, blocked storage, a slow load, an import too large to save, and one that only reorders the settings.
- **Pointer and keys:** double clicks at four window sizes, the wheel and a resize during a drag, a canceled touch, closed branches in a preview, Ctrl+Z in a form, Enter with the pointer over a suggestion, and Japanese input.
- **Odd text and files:** half a surrogate pair, NUL, invisible names, markup, ids that are out of range or aren't whole numbers, UTF-16, an empty file, and a file's content twice.
- **Size:** lifting one value from 20,000 siblings took 5 s to preview and 2 s to apply. I also tried 5,000 different values of one setting, 210 changes in a row to 5,000 groups, and scrolling through 300 settings in the details and in a move's preview.
