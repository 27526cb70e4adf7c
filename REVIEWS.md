# Reviews

## 2027-01-07, after the button for the detail row

**No bug found.**

### What I tried
- 100,000 layouts and views, from 4,000 random sessions of drags, resets, pins, samples and window
  sizes, against a separate model of README.md's rules. They had many ties, no columns or one, the
  extreme priorities and scroll positions, and buttons from 0 to 2^32 - 1. All agreed, and no drag
  moved its own column to the detail row.
- The same sessions on the code from before the button. The answers were the same whenever the
  button's width was 0, or the old code hid nothing.
- 16,384 and 262,144 columns, up to the largest viewport: rigid, flexible, all set by hand, and all
  pinned and grouped, with and without a button. A layout took at most 5 ms and 160 ms. Five million
  samples took at most 0.2 s.
- The demo, and README.md's example in a new project, by `stet add`.

### For the owner to decide
I saw each of these, and each follows README.md or NOTES.md. The button is 44 wide, and columns are
listed from the most important, with no shares.

1. **A width set by hand can keep a column that the ticket would hide, with no drag going on.** This
   is the open question in NOTES.md. Take columns of 200, 60 and 40, the last two at their minimums,
   and restore a saved width of 900 for the second. At 300 it stays, and the table scrolls by 844.
   By the ticket it would be in the detail row with nothing to scroll, as it is at 299.
2. **The dragged column stays in the table, but can go wholly out of sight.** Columns of 320, 24 and
   16 fill 360, the last two at their minimums. Drag the second to 25, and the button leaves 316.
   The first isn't narrowed, though its minimum is 80, so the user has to scroll to the second.
3. **Resetting a column's width, or giving it new samples, can hide that very column.** Without a
   button it can't. Take the columns of 1 at 300, where all three fit. A sample of 61 for the second
   sends both it and the third to the detail row. So does `reset_width`, if the second was set to 60
   by hand and its natural width is 150. A user who double-clicks to fit a column sees it vanish.
4. **A width dragged on a monitor makes a phone scroll a long way.** A last column that was dragged
   to 900, beside one of 200, makes 375 scroll by 725 and never reaches the detail row there.
5. **Two huge cells in a small sample stretch the column.** Two of 5,000 among eight of 100 make it
   5,000 wide, and so does one beside a single cell of 100.
6. **A negative viewport panics.** A caller who takes padding off a collapsed container could pass
   one. `resize` and `view` accept any number, but `layout` doesn't.
