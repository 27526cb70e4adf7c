# datagrid

This Stet package works out the widths of an interactive table's columns, so that one table can work
on both a monitor and a phone. It fits columns to their typical content, flexes them with the
window, keeps widths that were set by hand, pins columns to a side and spans grouped headers. As the
window narrows, it moves the least important columns to a *detail row*, which you show beneath each
row of the table. You measure the cells and do the drawing.

## Laying out a table

Add the package with `stet add DIR ui/datagrid`, where DIR is this folder. Declare your columns in a
`Grid`, and give it the widths of some of their cells. Then ask it for a layout at the window's
width, and draw the layout's view at the current scroll position. Ask again after any change.

```stet
import ui/datagrid { Column, Grid, Options }

fn main() {
  columns = [
    Column { id: "order", always_shown: true, pin: :left },
    Column { id: "name", priority: 2, min_width: 100, share: 1 },
    Column { id: "city", priority: 1, min_width: 80 },
  ]

  var grid = Grid(columns, Options { button_width: 44 })
  grid.set_samples("order", [60, 64, 62])
  grid.set_samples("name", [140, 155, 900, 150])  // The 900 is an outlier.
  grid.resize("city", 200)  // The user dragged this one.

  for window in [1280, 400, 240] {
    Console.print("In a window of {window}:")
    layout = grid.layout(window)
    for seen in layout.view(0).columns {
      Console.print("  {seen.column.id} is at {seen.frame.x}, and {seen.column.width} wide")
    }

    for hidden in layout.detail { Console.print("  {hidden.id} is in the detail row") }
    if layout.button_width > 0 { Console.print("  the button is at {layout.viewport}") }
  }
}
```

It prints this:

```text
In a window of 1280:
  order is at 0, and 64 wide
  name is at 64, and 1016 wide
  city is at 1080, and 200 wide
In a window of 400:
  order is at 0, and 64 wide
  name is at 64, and 136 wide
  city is at 200, and 200 wide
In a window of 240:
  order is at 0, and 64 wide
  name is at 64, and 132 wide
  city is in the detail row
  the button is at 196
```

The name's content needs 155, but it has a share, so it flexes with the window. At 240 the city no
longer fits, and the button that opens the detail row takes the last 44 pixels. For more, run
demo/main.stet, which draws a whole table in text, with headers and scrolling.

When the user drags a column, pass `resize` the width that it had as the drag began, plus how far
the pointer has moved since. Don't measure from the column's left edge, which can move as it's
resized.

## Words

- The *window* is the whole width that you pass to `layout`, whose parameter is named `viewport`.
- The *viewport* is what the button leaves of the window. It's the layout's `viewport`.
- The *room* is the viewport plus the `scroll_allowance`.
- A *hidden* column is one in the detail row. One that's in the table may still be scrolled out of
  sight, even as it's dragged.
- The `always_shown` columns are the most *important*. Among them, and among the rest, a higher
  priority is more important, and of equals, the one that was declared first is.
- A column is *flexible* if it has a share above 0, and no width set by hand.

Widths are whole pixels, or any other unit that you use throughout, from 0 to 2^32 - 1.

## Calls

| Call | What it does |
|-|-|
| `Grid(columns, options)` | Makes a grid with no samples and no widths set by hand. It fails with `InvalidColumn` on a repeated id, impossible limits or a share that's out of range. |
| `set_samples(id, cells)` | Fits a column to these cell widths, padding included, in place of any earlier ones. Pass 0 for an empty cell. |
| `resize(id, width)` | Sets a width by hand. It stops at the column's limits. |
| `manual_width(id)`, `reset_width(id)` | Read that width, as for saving it, or forget it. |
| `set_pin(id, side)` | Pins a column `:left` or `:right`, or unpins it with `none`. |
| `layout(viewport)` | Returns the `table` with its offsets and widths, the `detail` row, the `header_rows` of spans, the `button_width` and the `viewport`. A window that's out of range counts as the nearest width. |
| `Layout.view(scroll)` | Returns the columns and spans in sight, each with its place on screen and the part that isn't cut off. A position past either end counts as that end. |

A call with an id that wasn't declared fails with `UnknownColumn`, and changes nothing.

| A `Column` has an `id`, and | Default | Meaning |
|-|-|-|
| `priority` | 0 | The higher it is, the longer the column stays in the table. |
| `always_shown` | false | The column is never squeezed or hidden, even if the table has to scroll. |
| `min_width`, `max_width` | 40, no limit | These are its limits. The minimum has to be at least 1. |
| `header_width` | 0 | Its title needs this width. |
| `pin` | none | It stays on this side while the others scroll. |
| `groups` | none | These are the labels of the headers above it, outermost first. |
| `share` | 0 | This is its share of any spare room, from 0 to 1,000. |

| `Options` | Default | Meaning |
|-|-|-|
| `min_scrolling_width` | 120 | Pinned columns have to leave this much of the viewport. 0 counts as 1. |
| `scroll_allowance` | 0 | The table may scroll this far before columns give way. |
| `button_width` | 0 | The button that opens the detail row needs this width. |

With 16,384 columns, a layout takes about 2 ms, or 5 ms if they're flexible, in a window of any
width. A `button_width` can make that up to about twice as long. A view takes about 0.1 ms.

## How it decides

**Content.** A column's *natural width* is just enough for its header and its widest cell that isn't
an outlier, as far as its limits allow. An outlier is among the widest tenth of the cells, and over
1.5 times as wide as any of the rest.

**Which columns stay.** From the most important down, each column *reserves* its width set by hand,
or else its natural width. A flexible one only reserves its minimum, unless it's `always_shown`. A
column stays in the table if its minimum fits in the room that more important ones haven't reserved.
The most important column stays in any window, as do those that are `always_shown`. Any other is
hidden, unless it's kept (see below).

**Squeezing.** A column that isn't flexible, `always_shown` or set by hand has its natural width,
cut to the room that more important ones haven't reserved, down to its minimum. So as the window
narrows, the least important column narrows and then leaves, and then the next one does.

**Widths set by hand.** Such a column has exactly that width whenever it's in the table. Widening it
makes flexible columns give way and can push less important ones out, and after that the table
scrolls. It stays by its minimum, like any other, so the table scrolls in a narrower window too,
whatever the `scroll_allowance`.

**Flexing.** Flexible columns start at their natural widths, and fill the viewport in proportion to
their shares, up to their maximums. Each pixel goes to the one whose gain divided by its share is
least, and of equals, to the most important. The scroll allowance is never filled. While the table
is wider than the room, those that aren't `always_shown` give way instead. The widest loses a pixel,
down to its minimum, and of equals, the least important does.

**The button.** If a column would be hidden even without it, the button takes its width from the
right end of the window, or the whole window if that's less. Otherwise it takes nothing, and no
column is hidden.

**Kept columns.** A drag could push out another column and bring in the button, which would then
push out the dragged column too. To prevent that, a column is *kept* if all the columns would fit in
the window and the scroll allowance, with it and the less important ones at their minimums, and the
rest at what they reserve. A kept column stays even if the button leaves it no room, whether or not
it was dragged. Each column that stays only for that reason has its minimum, or its width set by
hand. Flexible columns give way for it, but no more important one is squeezed, and the button still
has its width. The table scrolls past its allowance instead, by less than `button_width`, plus
however far above its minimum the table's least important column was set by hand.

For example, say that the button is 44, and a column of 200 is followed by two with minimums of 60
and 40, and natural widths of 150 and 40. In a window of 300, the second is kept at 60, the third is
hidden, and the table scrolls by 4. Drag the second to 900, and it scrolls by 844.

**Order and pins.** Columns that ask for the left come first, and those for the right last. Each
part of the table is in declared order, and so is the detail row. A pin doesn't keep a column out of
the detail row. Pinned columns always leave `min_scrolling_width` of the viewport, or all of it if
that's less. So a column that doesn't fit beside that scrolls with the rest, as do any further in on
its side, and none of them changes places.

**Headers.** There's a row of spans for each level of grouping in the table. Each run of neighbors
with the same pin, and the same groups down to that level, has one span. Groups never move a column.

**Scrolling.** Pinned columns are wholly in sight and stay put, and the others move by the scroll
position. Spans move with their columns.

## What's proved

The rules under "Calls" and "How it decides" are proved for every grid, window and scroll position,
as long as Stet's standard library works as documented. The exceptions are under "What's only
tested". These are proved too:

- A call only panics if you pass it more than 2^31 columns, or a sample or a declared width that's
  out of range. `layout`, `resize` and `view` accept any number.
- A call that changes a column makes its one change, and leaves all else as it was. A call only
  fails for the reasons above, and its failure holds the id at fault and the right reason.
- At most a tenth of a column's filled cells, rounded up, are left out as outliers. However huge a
  tenth of them are, its content counts as at most 1.5 times the widest of the others.
- Each column is in the table or the detail row, exactly once, and none is hidden while a less
  important one is in the table.
- A column that's hidden in one window is hidden in every narrower one. As long as the same columns
  are in the table, a wider window never makes one of them narrower.
- `resize`, `reset_width` and `set_samples` never move their column, or a more important one, into
  or out of the detail row. Raising a column's priority, with all else the same, never hides it.
- The table's columns are within their limits, and lie side by side from offset 0.
- Nothing is hidden or squeezed while there's room for it all without a button.
- The table only scrolls past its allowance if its least important column is `always_shown`, has a
  width that was set by hand, or is at its minimum and either alone or only there because it's kept.
- If any column is pinned, the others only add up to less than `min_scrolling_width` when the whole
  table fits, with empty space past its right edge. On screen they cover at least that much, unless
  they or the viewport are narrower.
- A view's columns fill the viewport as far as the table reaches. None is drawn over another, no
  span is drawn over a column that isn't its own, and nothing is drawn over the button or past the
  table's edge. Each column in sight has its groups' spans over it.
- As long as the button leaves any of the window, each pixel of each column in the table is in sight
  at some scroll position.

## What's only tested

- That a view lists each span once, from left to right, is tested by comparing random views with a
  screen that's painted pixel by pixel.
- Which side gets a pin when there's room for only one is tested by comparing random sessions with a
  slow, plain model. NOTES.md gives that rule, and a few other fine points.
- The times above were measured by hand. A script checks looser limits on flexible columns, in the
  largest window and with 16,384 of them, with or without a button.
- The failures' messages and the demo are tested by examples, and a script runs the example above.
