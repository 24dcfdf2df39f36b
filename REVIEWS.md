# Reviews

## 2027-01-08, at fac6462

One bug, in the checklist's file. I found none in tidying, moving, pins or saving.

### Bug

**The checklist puts a `'` inside values that aren't formulas, so following it writes a wrong value.**

- **Input.** From the sample, set Language at Design and at Research to `TLSv1.2,-SSLv3`. Tidy Montréal's branch, and download the checklist.
- **The right answer.** Montréal's After, and the other two rows' Before, are `TLSv1.2,-SSLv3`, in quotes for its comma, as in the ticket's case 6. The ticket says that these cells hold the group's own text. README.md excepts only a text that a spreadsheet could run as a formula, and says that all others are written exactly. This one is a quoted cell that starts with a letter.
- **What it did.** The preview says "Lift TLSv1.2,-SSLv3", but all three cells are `"TLSv1.2,'-SSLv3"`. Neither the page nor the file warns of it. Someone who copies that into the real system changes the value at Design and Research, which the ticket says must never happen.
- **Others like it.** `ALL,-SSLv3,+TLSv1.3` became `ALL,'-SSLv3,'+TLSv1.3`, `/usr/bin;-x` became `/usr/bin;'-x`, and `{"a": 1,"@type":"x"}` became `{"a": 1,"'@type":"x"}`. `"@home"`, with its quotation marks, became `"'@home"`, and `'=A1` became `''=A1`.

### For the owner to decide

These look deliberate, or break no stated rule, but each could hurt.

1. **The `'` that README.md does describe also reaches everyday values.** `-05:00`, `+01:00`, `-Xms1g -Xmx2g`, `+1-555-0100` and a lone `-` all get one. Only README.md says that it isn't part of the value, so someone who's handed the file can't tell. Should the file say so, or hold the exact text?
2. **An applied tidy's checklist doesn't outlast a reload.** Tidy, apply and reload: the tidy is saved, but its list, its checklist and Undo are gone, so there's nothing to repeat it from. Any later change, even a pin, also hides the list until it's taken back. Download the checklist first.
3. **Two groups with the same name and parent can't be told apart in a checklist.** With three Sales under Top, one row wrote `auto` at "Top › Sales" and two removed `x` from "Top › Sales". Writing at the wrong one changes a bottom-level value.
4. **The advice after a cleared storage can go stale.** Clear it, and then save from a second tab. The first still says "Your next change will save it again", but that change is refused, with the advice to export and reload. No work is lost.

### What I tried

All of this was on the released page, in Chromium. I had no spreadsheet, so I read the CSV with a parser of my own.

- **637 random organizations** of up to 23 groups, with pins, branches, ticks, empty values, and negative and 19-digit ids, against a separate model. Every tidy left the fewest overrides. Following the 2,502 checklist rows one at a time changed no bottom-level or pinned value, and ended at what Apply saved. Their order was right, ties included. So were 378 moves, their previews' counts, and the Undo or reload after each.
- **Odd text and files:** 50 odd values in a checklist, and imports with a byte order mark, repeated keys, nulls, a cycle, no groups, no settings, and settings called `10` and `__proto__`.
- **Doing and undoing:** two tidies in turn, Shift, Escape and Undo during a drag, deleting a pinned branch and getting it back, starting over, and a phone's width.
- **Saving:** two tabs, a full storage, a cleared one, and a save that was cut short.
- **Size,** with 60% of the cells overridden. Previewing a tidy took 2.5 s for 1,000 groups and 12 settings, 11 s for 5,000 and 12, and 9 s for 300 and 150. Each checklist took under a second. An outline 500 levels deep worked too.
