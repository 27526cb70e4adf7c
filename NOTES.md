# Notes

README.md defines the words that these rules use, such as *window*, *viewport* and *kept*.

## Rules that must always hold
1. Every column is in either the table or the detail row, never both.
2. A width that I set by hand survives any window resize.
3. Pinned columns always leave the scrolling part its minimum width.
4. Narrowing the window never brings a hidden column back.
5. A column is never hidden while a less important one is shown. Columns that are `always_shown`
   count as the most important.
6. Columns stay within their limits, and lie side by side with no gap or overlap.
7. A few huge cells don't stretch a column, and typical cells fit in it. That's its natural width,
   before it's squeezed, flexed or dragged.
8. While a flexible column in the table is below its maximum, the table leaves none of the viewport
   empty. No column is stretched past its natural width by flexing in a table that scrolls.
9. As long as the same columns are in the table, widening the window never makes one of them
   narrower, even by a pixel.
10. The button has its room just while a column is in the detail row, and no column or header is
    drawn over it at any scroll position. It never hides a column when all would have stayed
    without it.
11. Dragging a column, resetting its width or giving it samples never moves that column, or a more
    important one, into or out of the detail row, button or not.
12. Raising a column's priority never hides it.
13. As long as the button leaves any of the window, I can scroll to every pixel of every column in
    the table.

## Other rules that a user would notice
- A window that's a pixel too narrow for all the columns may lose several at once, since the button
  then takes its room.
- As a window widens, a column that was at its minimum can jump to its natural width, when a less
  important one is kept.
- When a wider window brings a column back, flexible ones may get narrower to make room for it.
- No column is squeezed or gives way to keep its pin. So a drag may cost a column its pin, and so
  may filling, but the whole table is in sight then.
- When there's room to pin the next column on only one side, the more important one gets it. If that
  one no longer fits, the other can have it, so narrowing the window can bring a pin back.
- Right pins sit at the table's edge when it's narrower than the viewport.
- Empty cells don't count as samples. With fewer than three others, none is an outlier, and from
  three on, the widest tenth is rounded up. No more than that are ever outliers, so two cells of
  5,000 among eight of 100 make the column 5,000 wide, short of a `max_width`.
- A group's label has no say in any width.
