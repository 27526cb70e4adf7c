// The rules in proved.stet rest on these, since they can't reach a grid's fields themselves.

part of datagrid

internal proof fn a_wider_window_leaves_no_less(grid: Grid, narrow: Int, wide: Int) {
  require narrow <= wide

  spec less = button.space_in(grid.columns, grid.options, window_for(narrow))
  spec more = button.space_in(grid.columns, grid.options, window_for(wide))
  claim flexing.is_within(less, more)
  claim every index in 0..grid.columns.size {
    if grid.shows(index, window_for(narrow)) { grid.shows(index, window_for(wide)) }
  }

  button.widening_leaves_no_less(grid.columns, grid.options, window_for(narrow), window_for(wide))
}

internal proof fn hidden_columns_stay_hidden(grid: Grid, wide: Int, narrow: Int) {
  require narrow <= wide

  claim if grid.layout(wide) returns before {
    if grid.layout(narrow) returns after {
      every hidden in before.detail {
        every placed in after.table { placed.id != hidden.id }
      }
    }
  }

  a_wider_window_leaves_no_less(grid, narrow, wide)
  if grid.layout(wide) returns before {
    if grid.layout(narrow) returns after {
      prove every hidden in before.detail { not grid.shows(hidden.index, window_for(wide)) }
      prove every placed in after.table { grid.shows(placed.index, window_for(narrow)) }
    }
  }
}

internal proof fn the_same_columns_are_no_narrower(grid: Grid, narrow: Int, wide: Int) {
  require narrow <= wide

  claim if grid.layout(narrow) returns before {
    if grid.layout(wide) returns after {
      if every now in after.table { before.table.any(was => was.index == now.index) } {
        every was in before.table {
          every now in after.table {
            if now.index == was.index { now.width >= was.width }
          }
        }
      }
    }
  }

  a_wider_window_leaves_no_less(grid, narrow, wide)
  less = button.space_in(grid.columns, grid.options, window_for(narrow))
  more = button.space_in(grid.columns, grid.options, window_for(wide))
  if grid.layout(narrow) returns before {
    if grid.layout(wide) returns after {
      if every now in after.table { before.table.any(was => was.index == now.index) } {
        flexing.widening_takes_nothing_away(
          grid.columns,
          layout.final_widths(grid.columns, less),
          layout.final_widths(grid.columns, more),
          less,
          more,
        )
      }
    }
  }
}
