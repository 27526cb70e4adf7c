# Reviews

## 2027-01-07, after the button for the detail row

**No bug found.**

### What I tried
- 100,000 layouts and views, from 4,000 random sessions of drags, resets, pins, samples and window
  sizes, against a separate model of README.md's rules. They had many ties, no columns or one, the
  extreme priorities and scroll positions, and buttons from 0 to 2^32 - 1. All agreed, and no drag
  moved its own column to the detail row.
- The same sessions on the code from before the button. The answers were the same whenever the
  button's width was 0, or the old code hid nothing.
- 16,384 and 262,144 columns, up to the largest viewport: rigid, flexible, all set by hand, and all
  pinned and grouped, with and without a button. A layout took at most 5 ms and 160 ms. Five million
  samples took at most 0.2 s.
- The demo, and README.md's example in a new project, by `stet add`.

### For the owner to decide
I saw each of these, and each follows README.md or NOTES.md. The button is 44 wide, and columns are
listed from the most important, with no shares.

1. **A width set by hand can keep a column that the ticket would hide, with no drag going on.** This
   is the open question in NOTES.md. Take columns of 200, 60 and 40, the last two at their minimums,
   and restore a saved width of 900 for the second. At 300 it stays, and the table scrolls by 844.
   By the ticket it would be in the detail row with nothing to scroll, as it is at 299.
2. **The dragged column stays in the table, but can go wholly out of sight.** Columns of 320, 24 and
   16 fill 360, the last two at their minimums. Drag the second to 25, and the button leaves 316.
   The first isn't narrowed, though its minimum is 80, so the user has to scroll to the second.
3. **Resetting a column's width, or giving it new samples, can hide that very column.** Without a
   button it can't. Take the columns of 1 at 300, where all three fit. A sample of 61 for the second
   sends both it and the third to the detail row. So does `reset_width`, if the second was set to 60
   by hand and its natural width is 150. A user who double-clicks to fit a column sees it vanish.
4. **A width dragged on a monitor makes a phone scroll a long way.** A last column that was dragged
   to 900, beside one of 200, makes 375 scroll by 725 and never reaches the detail row there.
5. **Two huge cells in a small sample stretch the column.** Two of 5,000 among eight of 100 make it
   5,000 wide, and so does one beside a single cell of 100.
6. **A negative viewport panics.** A caller who takes padding off a collapsed container could pass
   one. `resize` and `view` accept any number, but `layout` doesn't.

## 2027-01-07, a second look at the same code

**No bug found.** The first review compared single layouts with the rules. This one changed one
thing at a time and compared the answers, and tried odd text, misuse and JavaScript.

### What I tried
- 2,100,000 layouts of 30,000 small random grids, each beside the same one with a change to one
  width, pin, priority or option, or to the window. Narrowing a column never hid another, and a
  wider button never brought one back. Pins changed no width, saved widths restored the same layout,
  and every pixel of the table could be scrolled to, given a viewport and a `min_scrolling_width`
  above 0.
- Ids and labels that are empty, differ only in case, spaces or how an accent is encoded, or hold a
  NUL. Groups with gaps in their levels, and 10,000 levels of them. None was confused with another.
- A caller built for JavaScript, as for a web page. Its 21,000 layouts and views matched the native
  build's, with extreme widths, shares and priorities. There, a layout of 30 columns took under
  0.2 ms, and one of 16,384 took 20 to 75 ms. README.md's times are for a native build, and held.
- 131,072 columns with sorted, tied and random priorities, or with long ids and four levels of
  groups. A layout took at most 0.3 s, and editing every column took 45 ms.
- Callers that edit or forge a `Layout`, or reach into a `Grid`. None compiled.

### For the owner to decide
I saw each of these, and each follows README.md. They're numbered on from the first review's. The
button is 44 wide, and columns are listed from the most important, with no shares unless I say so.

7. **New samples for a hidden column can hide the one that's being dragged.** Columns of 200, 60, 16
   and 16 fill 292, the last three at their minimums. Drag the second to 100, and it stays while the
   last two leave. Give the third a sample of 17, as when more rows load, and the second leaves too.
   Dragging it further doesn't bring it back. Rule 5 in NOTES.md says that the dragged column never
   leaves, but that only holds while nothing else changes. This bears on the open question there.
8. **Widening a column can bring another back, and then hide it again.** Take a column of 200 with a
   minimum of 80, and one of 40 at its minimum. At 230, the second is hidden and the first is 186,
   though both would fit if the second had the button's place. Drag the first from 186 to 187, or
   just set it to 186, and the second returns and the button goes. At 191 they swap again.
9. **Raising a column's priority can hide it.** Take a column of 200, one of 150 with a minimum of
   60, and one of 40 at its minimum. At 300, all three stay if the second is the least important.
   Rank it above the third, and both are in the detail row. With no button it would stay.
10. **Narrowing a column by a pixel can make the table scroll a long way.** This is 4, reached by a
    drag, and needs no button. At 259, a column of 200 is alone, and a hidden one has a minimum of 60
    and was set to 900 by hand. Drag the first to 199, and the table scrolls by 840.
11. **A dragged column's right edge may not follow the pointer.** At 1000, a flexible column is 800
    and the one on its right is 200. Resize that to 250, and it grows to the left. A caller who takes
    the width as the pointer's position less the column's `x` would add 50 more on each mouse event.
    README.md could say to measure from where the drag began.
12. **With a `min_scrolling_width` of 0, a column can be out of reach.** Pin a column of 200 in a
    viewport of 200, with a scroll allowance of 500. Another of 100 is in the table, so it isn't in
    the detail row, but no scroll position shows any of it.
