# Notes

## Open questions
- **Should a column that was widened by hand leave when that width no longer fits?** Today it stays
  while its `min_width` fits, so that it can't vanish during a drag. So the least important column,
  dragged to 900 beside one of 200, makes a phone of 375 scroll by 725. To move it to the detail row
  there, the grid would have to be told when a drag ends, or at what viewport it was made.
- **Should a drag stop before it costs a column its pin?** Today it doesn't. At a viewport of 375, a
  pinned column that's dragged from 255 to 256 starts to scroll, and may jump out of sight. To stop
  the drag there, `resize` would need the viewport.
- **Should right pins sit at the viewport's edge when the table is narrower?** Today they're at the
  table's edge, so the room that they leave is partly past them. With one scrolling column of 40,
  just 40 is between the pins, though the minimum is 120. Nothing is out of sight then. At the
  viewport's edge, the minimum would always be between them, but rows would have a gap.
- **Should a small sample have more outliers than a tenth?** Today two cells of 5,000 among eight of
  100 make the column 5,000 wide, short of a `max_width`. A larger share would cut off more cells.
- **When does a table scroll, and when does it hide columns?** SPEC.md asks for both. Columns leave
  once their minimum doesn't fit in the viewport and `scroll_allowance`, unless `always_shown`.
- **What gives way when pinned columns are too wide?** They can't all be narrowed or hidden, so they
  scroll with the rest until there's room again. A viewport that's narrower than the scrolling
  part's minimum has nothing pinned. No column is squeezed to keep its pin, even if it could be.
- **Does a width set by hand keep its column in the table?** No. The column can still move to the
  detail row, and it comes back at that width.
- **May a width set by hand break the column's limits?** No. It stops at the nearest one.

## Rules that must always hold
1. Every column is in either the table or the detail row, never both.
2. A width that I set by hand survives any window resize.
3. Pinned columns always leave the scrolling part its minimum width.
4. Narrowing the table never brings a hidden column back.
5. A column is never hidden while a less important one is shown, and the one that I'm dragging
   never moves to the detail row. Columns that are `always_shown` count as the most important.
6. Columns stay within their limits, and lie side by side with no gap or overlap.
7. A few huge cells don't stretch a column, and typical cells fit in it.

## Other rules that a user would notice
- Columns aren't stretched to fill spare room.
- A column with no samples is as wide as its header, or its minimum. New samples replace the old.
- Empty cells don't count as samples. With fewer than three others, none is an outlier, and from
  three on, the widest tenth is rounded up.
- A `max_width` cuts off a header as it does a cell. A group's label has no say in any width.
- Pinning moves a column to its side even while there's no room to hold it there, and doesn't keep
  it out of the detail row. Within each side, and in the detail row, columns are in declared order.
- When there's room to pin the next column on only one side, the more important one gets it. If that
  one no longer fits, the other can have it, so narrowing the table can bring a pin back.
- Groups never reorder columns. A group has a span for each run of its neighboring columns, and is
  split where pinned columns meet scrolling ones.
- There's a header row for each level of grouping among the columns that are in the table.
- A scroll position past either end counts as that end.
