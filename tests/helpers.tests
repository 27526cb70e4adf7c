// The columns that the examples share, and ways to put a layout into words.

import datagrid { Column, Layout, Options, Side }

// Their natural widths are 200, 150 and 40. An example that needs others says how they differ.
pub const a = Column { id: "a", priority: 3, min_width: 80, header_width: 200 }
pub const b = Column { id: "b", priority: 2, min_width: 60, header_width: 150 }
pub const c = Column { id: "c", priority: 1, min_width: 40 }

pub const flexible_a = Column { ..a, share: 2 }
pub const flexible_b = Column { ..b, share: 1 }
pub const wide_c = Column { ..c, min_width: 50, header_width: 100 }

pub const with_button = Options { button_width: 44 }

// A column that wants a width of 100, and can be squeezed to 40.
pub fn plain(id: Str) -> Column { Column { id, header_width: 100 } }

// A column that always has a width of 100.
pub fn fixed(id: Str, pin: Side? = none) -> Column {
  Column { ..plain(id), always_shown: true, pin }
}

// Lists the table's columns from left to right, as in "name:120 total:80".
pub fn widths(layout: Layout) -> Text {
  layout.table.map(placed => "{placed.id}:{placed.width}").join(" ")
}

pub fn hidden(layout: Layout) -> Text { layout.detail.map(entry => entry.id).join(" ") }

// Describes a layout as in "a:200 b:60, hidden c, viewport 256, button 44, scrolls 4". It leaves
// out an empty detail row, a button of no width, and the scrolling of a table that fits.
pub fn summary(layout: Layout) -> Text {
  var text = widths(layout)
  if not layout.detail.is_empty() { text.add(", hidden {hidden(layout)}") }
  text.add(", viewport {layout.viewport}")
  if layout.button_width != 0 { text.add(", button {layout.button_width}") }
  if layout.max_scroll() != 0 { text.add(", scrolls {layout.max_scroll()}") }
  text
}

// Draws the table as in "<a b c>", where a is pinned on the left and c on the right.
pub fn pins(layout: Layout) -> Text {
  layout.table
    .map(placed => match placed.pin {
      some(:left) => "<{placed.id}"
      some(:right) => "{placed.id}>"
      none => placed.id
    })
    .join(" ")
}

// Lists each row's spans, with the positions of the columns under them.
pub fn spans(layout: Layout) -> List<Text> {
  layout.header_rows.map(row => {
    row.map(span => "{span.label}:{span.first}..{span.first + span.count}").join(" ")
  })
}
