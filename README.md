# datagrid

A Stet package that manages the widths of an interactive table's columns. It fits them to typical
content, flexes them with the window, keeps widths that were set by hand, pins columns, spans
grouped headers, and moves the least important columns to a detail row as room shrinks. You measure
the cells and do the drawing.

Add it with `stet add DIR ui/datagrid`, where DIR is this folder.

```stet
import ui/datagrid { Column, Grid }

fn main() {
  var grid = Grid([
    Column { id: "order", always_shown: true, pin: :left },
    Column { id: "name", priority: 2, min_width: 100, share: 1, groups: ["Customer"] },
    Column { id: "city", priority: 1, min_width: 80, groups: ["Customer"] },
  ])

  grid.set_samples("order", [60, 64, 62])
  grid.set_samples("name", [140, 155, 900, 150])  // The 900 is an outlier.
  grid.resize("city", 200)  // The user dragged this one.

  for viewport in [1280, 400, 240] {
    layout = grid.layout(viewport)
    for seen in layout.view(0).columns {
      Console.print("{seen.column.id} is at {seen.frame.x}, and {seen.column.width} wide")
    }

    for hidden in layout.detail { Console.print("{hidden.id} is in the detail row") }
  }
}
```

The name's content needs 155, but it has a share, so it flexes. At 1280 the columns are 64, 1016 and
200 wide, at 400 the name gives way to 136, and at 240 the city is in the detail row.
demo/main.stet draws a whole table in text, with headers, scrolling, flexible columns and the
button that opens the detail row.

## Calls

Widths are whole pixels, or any other unit that you use throughout, up to 2^32 - 1.

| Call | What it does |
|-|-|
| `Grid(columns, options)` | Fails with `InvalidColumn` on a repeated id, impossible limits or a share that's out of range. |
| `set_samples(id, cells)` | Fits a column to these cell widths, padding included. Pass 0 for an empty cell. |
| `resize(id, width)` | Sets a width by hand. It stops at the column's limits. |
| `manual_width(id)`, `reset_width(id)` | Read that width, as for saving it, or forget it. |
| `set_pin(id, side)` | Pins a column `:left` or `:right`, or unpins it with `none`. |
| `layout(viewport)` | Returns the `table` with offsets and widths, the `detail` row, the `header_rows` of spans, the `button_width` that's taken and the `viewport` that's left. Call it again after any change. |
| `Layout.view(scroll)` | Returns the columns and spans in sight, each with its place on screen and the part that isn't cut off. |

A call with an id that wasn't declared fails with `UnknownColumn`, and changes nothing. A viewport
below 0 counts as 0, and one above the largest width counts as that width.

| A `Column` has an `id`, and | Default | Meaning |
|-|-|-|
| `priority` | 0 | The lowest leaves first. Of equals, the one declared last does. |
| `always_shown` | false | It's never squeezed or hidden, even if the table has to scroll. |
| `min_width`, `max_width` | 40, no limit | The minimum has to be at least 1. |
| `header_width` | 0 | The room that its title needs. |
| `pin` | none | The side where it stays while the others scroll. |
| `groups` | none | The labels of the headers above it, outermost first. |
| `share` | 0 | From 0 to 1,000. Above 0, the column is *flexible* while it has no width set by hand. |

| `Options` | Default | Meaning |
|-|-|-|
| `min_scrolling_width` | 120 | What pinned columns have to leave of the viewport. 0 counts as 1. |
| `scroll_allowance` | 0 | How far the table may scroll before columns give way. |
| `button_width` | 0 | The room for the button that opens the detail row, while any column is in there. |

## How it decides

- **Content.** A column's *natural width* has room for its header and its widest cell that isn't an
  outlier, as far as its limits allow. An outlier is among the widest tenth of the cells, and over
  1.5 times as wide as any of the rest.
- **Filling.** Flexible columns start at their natural widths, and fill the viewport in proportion
  to their shares, up to their maximums. Each pixel goes to the one whose gain divided by its share
  is least, and of equals, to the most important. The scroll allowance is never filled.
- **Giving way.** While the table is wider than the viewport and its allowance, the widest flexible
  column loses a pixel, down to its minimum. Of equals, the least important does. One that's
  `always_shown` never gives way.
- **Shrinking.** When none can give way, the least important column narrows to its minimum and then
  moves to the detail row, and then the next one does. The most important column always stays.
- **Dragging.** A width set by hand is never squeezed. Widening a column makes flexible ones give
  way and can push less important ones out, and after that the table scrolls. The column itself
  stays as long as its `min_width` fits, so the table scrolls in a narrower window too, whatever the
  `scroll_allowance`. Measure a drag from where it began: pass `resize` the column's width at that
  moment, plus how far the pointer has moved since. Don't measure from the column's left edge, which
  can move as it's resized.
- **Pins.** When pinned columns would leave too little to scroll in, the innermost ones scroll with
  the rest until there's room again. Their order doesn't change.
- **The button.** If a column would be in the detail row even without it, the button takes its width
  from the right end of the viewport, or the whole viewport if that's less. Draw it from the
  layout's `viewport`, which is what's left, and is what the rules above go by.
- **Kept columns.** Picture a column and all the less important ones at their minimums. The more
  important ones have their natural or hand-set widths, or their minimums if they can give way. If
  all the columns would then fit in the window and the scroll allowance, without the button, that
  column is *kept*: it stays in the table, whether or not its width was set by hand. So a drag never
  hides its own column, though a narrower window or a wider column of more importance still can.
- **Scrolling for a kept column.** A column that only stays because it's kept has its minimum, or
  its width set by hand. Flexible columns give way for it, no other is narrowed for it, and the
  button still has its room. The table scrolls past its allowance instead, by less than
  `button_width`, plus however far above its minimum the table's least important column was set by
  hand. Say that the button is 44, and a column of 200 is followed by two with minimums of 60 and
  40, and natural widths of 150 and 40. In a window of 300, the second is kept at 60, the third is
  hidden, and the table scrolls by 4. Drag the second to 900, and it scrolls by 844.

With 16,384 columns, a layout takes about 2 ms, or 5 ms if they're flexible, at any viewport. A view
takes about 0.1 ms. With a `button_width`, a layout takes up to about 2.5 times as long, or 1.6 times
if they're flexible.

## What's proved

These hold for every grid, viewport and scroll position, as long as Stet's standard library works as
documented. A call only panics if you pass it more than 2^31 columns, or a sample or a declared
width that's negative or above 2^32 - 1. `layout`, `resize` and `view` accept any number.

**Calls**
- `set_samples`, `resize`, `reset_width` and `set_pin` each make their one change to the column that
  you name, and leave the rest of it, the other columns and the options as they were.
- `manual_width` returns that column's width. Only resizing or resetting that column changes it.
- Those five fail just when the id wasn't declared, and then change nothing. `Grid` fails just on a
  repeated id, impossible limits or a share outside 0 to 1,000, and otherwise starts with no samples
  and no widths set by hand.
- A failure holds the id at fault, and the right reason.
- A column's content is as wide as the widest of its latest cells that isn't an outlier. That leaves
  at most a tenth of the filled cells wider, rounded up. However huge a tenth of them are, it's at
  most 1.5 times the widest of the others.

Below, the *window* is the width that you pass to `layout`, brought within 0 to 2^32 - 1, and the
*viewport* is what the button leaves of it. The *room* is the viewport plus the scroll allowance. A
*hidden* column is one in the detail row. One that's in the table may still be scrolled out of
sight, even as it's dragged.

**The button**
- While a column is in the detail row, the button takes its width, or the whole window if that's
  less. Otherwise it takes nothing. The layout's `viewport` is the rest.
- No column or span is drawn over it.
- The detail row is empty just if all the columns would stay without a button.

**Which columns stay**
- Each column is in the table or the detail row, exactly once.
- A column that's hidden in one window is hidden in every narrower one.
- An `always_shown` column is never hidden. No other is hidden while a less important one is in the
  table, and the `always_shown` count as the most important.
- Any other column stays just if it's the most important, or its minimum fits in the room that more
  important ones leave. Of those, a flexible one counts as its minimum, unless it's `always_shown`.
- The one exception is a column that's kept, as defined above. It stays even without room.
- If there are any columns, at least one is in the table.
- `resize`, `reset_width` and `set_samples` never move their column, or a more important one, into
  or out of the detail row.
- Raising a column's priority, with all else the same, never hides it.

**Widths**
- A column in the table is within its limits. If its width was set by hand, it has exactly that.
- One that only stays because it's kept has its minimum, or its width set by hand. The table then
  scrolls past its allowance, by no more than is given above.
- Any other that isn't flexible has its natural width, cut to the room that more important columns
  leave (counted as above), down to its minimum. It isn't cut if it's `always_shown`, or more
  important than a column that's kept.
- Nothing is hidden or squeezed while there's room for it all without a button.
- As long as the same columns are in the table, a wider window never makes one of them narrower.
- The table only scrolls past its allowance if its least important column is `always_shown`, has a
  width that was set by hand, or is at its minimum and either alone or only there because it's kept.
- While a flexible column in the table is below its maximum, none of the viewport is left empty. No
  column is stretched past its natural width by flexing in a table that scrolls.
- A flexible column only gives way if the table takes up the viewport and its whole allowance, and
  never if it's `always_shown`. Before the table scrolls any further, all that can give way are at
  their minimums.
- Flexible columns gain and lose their pixels in just the order that's given above, ties included,
  and none fills while another gives way.

**Order, pins and headers**
- The table's columns lie side by side from offset 0, with no gap or overlap. Those that ask for the
  left come first and those for the right last. Each part, and the detail row, is in declared order.
- Pinned columns leave the scrolling part its minimum width, or the whole viewport if that's less.
- The columns between the pinned ones only add up to less than that minimum if the whole table fits
  the viewport. The rest of the minimum is then empty space past the table's right edge.
- A column is only pinned to the side that it asked for, and only refused if it doesn't fit or a
  column further out was refused.
- At every level of grouping, each run of neighbors with the same pin and the same groups down to
  that level has one span, with their label, offset and width. There are no other spans.

**A view**
- Its columns fill the viewport as far as the table reaches, and none is drawn over another.
- Pinned columns are wholly in sight and stay put. The others move by the scroll position, which
  stops at either end.
- As long as the button leaves any of the viewport, each pixel of each column in the table is in
  sight at some scroll position.
- What's drawn of the pinned columns leaves the scrolling part its minimum, or the whole viewport if
  that's less. The scrolling columns cover at least that much, unless together they're narrower.
- Each column in sight has its groups' spans over it, and they move with it. No span is drawn over
  a column that isn't its own, or outside the viewport or the table.

## What's only tested

- That a view lists each span once, from left to right. Random views are compared with a screen
  that's painted pixel by pixel.
- Which side gets a pin when there's room for only one. Random sessions are compared with a plain
  model.
- That flexible columns are quick to lay out, at the largest viewport and with 16,384 of them, with
  or without a button. A script times them.
- A failure's message, and the demo, by examples.
