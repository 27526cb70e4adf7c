# Notes

## Open questions
- **When does a table scroll, and when does it hide columns?** SPEC.md asks for both. Columns leave
  as soon as they don't fit, unless they're `always_shown` or the grid has a `scroll_allowance`.
- **What gives way when pinned columns are too wide?** They can't all be narrowed or hidden, so they
  scroll with the rest until there's room again. A viewport that's narrower than the scrolling
  part's minimum has nothing pinned.
- **Does a width set by hand keep its column in the table?** No. The column can still move to the
  detail row, and it comes back at that width.
- **May a width set by hand break the column's limits?** No. It stops at the nearest one.

## Rules that must always hold
1. Every column is in either the table or the detail row, never both.
2. A width that I set by hand survives any window resize.
3. Pinned columns always leave the scrolling part its minimum width.
4. Narrowing the table never brings a hidden column back.
5. A column is never hidden while a less important one is shown, and the one that I'm dragging
   never disappears. Columns that are `always_shown` count as the most important.
6. Columns stay within their limits, and lie side by side with no gap or overlap.
7. A few huge cells don't stretch a column, and typical cells fit in it.

## Other rules that a user would notice
- Columns aren't stretched to fill spare room. If the table is narrower than the viewport, the
  columns that are pinned on the right are at the table's edge, and not the viewport's.
- A column with no samples is as wide as its header, or its minimum. New samples replace the old.
- Empty cells don't count as samples. With fewer than three others, none is an outlier, and from
  three on, the widest tenth is rounded up.
- A `max_width` cuts off a header as it does a cell. A group's label has no say in any width.
- Pinning moves a column to its side even while there's no room to hold it there, and doesn't keep
  it out of the detail row. Within each side, and in the detail row, columns are in declared order.
- When there's room to pin the next column on only one side, the more important one gets it.
- Groups never reorder columns. A group has a span for each run of its neighboring columns, and is
  split where pinned columns meet scrolling ones.
- There's a header row for each level of grouping among the columns that are in the table.
- A scroll position past either end counts as that end.
