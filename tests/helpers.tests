import datagrid { Layout }

// Lists the table's columns from left to right, as in "name:120 total:80".
pub fn widths(layout: Layout) -> Text {
  layout.table.map(placed => "{placed.id}:{placed.width}").join(" ")
}
