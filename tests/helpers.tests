import datagrid { Column, Layout, Side }

// Lists the table's columns from left to right, as in "name:120 total:80".
pub fn widths(layout: Layout) -> Text {
  layout.table.map(placed => "{placed.id}:{placed.width}").join(" ")
}

pub fn hidden(layout: Layout) -> Text { layout.detail.map(entry => entry.id).join(" ") }

// A column that wants a width of 100, and can be squeezed to 40.
pub fn plain(id: Str) -> Column { Column { id, header_width: 100 } }

// A column that always has a width of 100.
pub fn fixed(id: Str, pin: Side? = none) -> Column {
  Column { ..plain(id), always_shown: true, pin }
}
