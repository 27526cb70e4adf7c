# Notes

## Open questions
- When two columns both stay only because they're kept, should the more important one be at its
  minimum? The ticket gives each such column its minimum, and also says that no more important one
  is narrowed for it. For now both are at their minimums, which scrolls less. Take a button of 44, a
  column of 200, and three with minimums of 10 and natural widths of 20, 90 and 20. At 253 the table
  is 200, 10 and 10. At 254 the second has room for its minimum, and is 20.

## Rules that must always hold
1. Every column is in either the table or the detail row, never both.
2. A width that I set by hand survives any window resize.
3. Pinned columns always leave the scrolling part its minimum width.
4. Narrowing the table never brings a hidden column back.
5. A column is never hidden while a less important one is shown, and a drag never hides its own
   column, button or not. Columns that are `always_shown` count as the most important.
6. Columns stay within their limits, and lie side by side with no gap or overlap.
7. A few huge cells don't stretch a column, and typical cells fit in it. That's its natural width,
   before it's squeezed, flexed or dragged.
8. While a flexible column in the table is below its maximum, the table leaves none of the viewport
   empty. No column is stretched past its natural width by flexing in a table that scrolls.
9. As long as the same columns are in the table, widening the window never makes one of them
   narrower, even by a pixel.
10. Whenever a column is in the detail row, the button has its room, and no column or header is
    drawn over it at any scroll position.
11. The button takes no room while the detail row is empty, and never hides a column when all would
    have stayed without it.
12. Resizing a column, resetting its width or giving it samples never moves that column, or a more
    important one, into or out of the detail row.
13. Raising a column's priority never hides it.
14. As long as the button leaves any of the viewport, I can scroll to every pixel of every column in
    the table.

## Other rules that a user would notice
- The button takes its width from the right end of the viewport, or the whole viewport if that's
  less. Rules 3 and 8, and those below, go by what's left. So a window that's a pixel too narrow for
  all the columns may lose several at once.
- As a window widens, a column that was at its minimum can jump to its natural width, when a less
  important one is kept.
- Columns leave once their minimum doesn't fit in the viewport and `scroll_allowance`, except for
  those that are `always_shown`, the most important one, and any that README.md calls *kept*.
- A width set by hand stops at the column's limits. It doesn't keep the column in the table as the
  window narrows, and the column comes back from the detail row at that width.
- A column that was widened by hand stays while its minimum fits. So the least important column,
  dragged to 900 beside one of 200, makes a phone of 375 scroll by 725.
- Pins that are too wide scroll with the rest. No column is squeezed or gives way to keep its pin,
  and a viewport that's narrower than the scrolling part's minimum has nothing pinned.
- A drag may cost a column its pin. So may filling, but the whole table is in sight then.
- Right pins sit at the table's edge when it's narrower than the viewport.
- Only flexible columns are stretched to fill spare room.
- When a wider window brings a column back, flexible ones may get narrower to make room for it.
- A layout takes about as long at the largest viewport as on a monitor, and one of 16,384 flexible
  columns is quick enough to follow a window as it's resized.
- Outliers stay within the widest tenth, even of a small sample. So two cells of 5,000 among eight
  of 100 make the column 5,000 wide, short of a `max_width`.
- A column with no samples is as wide as its header, or its minimum. New samples replace the old.
- Empty cells don't count as samples. With fewer than three others, none is an outlier, and from
  three on, the widest tenth is rounded up.
- A `max_width` cuts off a header as it does a cell. A group's label has no say in any width.
- Pinning moves a column to its side even while there's no room to hold it there, and doesn't keep
  it out of the detail row. Within each side, and in the detail row, columns are in declared order.
- When there's room to pin the next column on only one side, the more important one gets it. If that
  one no longer fits, the other can have it, so narrowing the table can bring a pin back.
- Groups never reorder columns. A group has a span for each run of its neighboring columns, and is
  split where pinned columns meet scrolling ones.
- There's a header row for each level of grouping among the columns that are in the table.
- A scroll position past either end counts as that end.
