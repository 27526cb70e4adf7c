// Where everything goes at one viewport width.

import ./column { ColumnState, Width }

// A column in the table.
pub data Placed {
  id: Text,
  index: Size,  // Its position among the declared columns.
  offset: Int,  // The distance from the table's left edge to its own, before any scrolling.
  width: Width,
}

pub type Layout {
  pub readonly viewport: Width,
  pub readonly table: List<Placed>,  // From left to right.
  pub readonly width: Int,  // Of the whole table, which may be more or less than the viewport.
}

internal fn arrange(columns: [ColumnState], viewport: Width) -> Layout {
  var placed = List<Placed>(), offset = 0
  for index, column in columns {
    width = column.wanted_width()
    placed.push(Placed { id: column.declared.id, index, offset, width })
    offset += width
  }

  Layout { viewport, table: placed, width: offset }
}
