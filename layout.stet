// Where everything goes at one viewport width.

import ./column { ColumnState, Width }
import ./fitting

pub data Options {
  // How much wider than the viewport the table may get before columns give way.
  scroll_allowance: Width = 0,
}

// A column in the table.
pub data Placed {
  id: Text,
  index: Size,  // Its position among the declared columns.
  offset: Int,  // The distance from the table's left edge to its own, before any scrolling.
  width: Width,
}

// A column in the detail row.
pub data Hidden {
  id: Text,
  index: Size,  // Its position among the declared columns.
}

pub type Layout {
  pub readonly viewport: Width,
  pub readonly table: List<Placed>,  // From left to right.
  pub readonly detail: List<Hidden>,  // In the order that they were declared.
  pub readonly width: Int,  // Of the whole table, which may be more or less than the viewport.
}

internal fn arrange(columns: [ColumnState], options: Options, viewport: Width) -> Layout {
  widths = fitting.fit(columns, viewport + options.scroll_allowance)
  var placed = List<Placed>(), detail = List<Hidden>(), offset = 0
  for index, state in columns {
    if widths[index] is some(width) {
      placed.push(Placed { id: state.declared.id, index, offset, width })
      offset += width
    } else {
      detail.push(Hidden { id: state.declared.id, index })
    }
  }

  Layout { viewport, table: placed, detail, width: offset }
}
