// The rules in proved.stet rest on these, since they can't reach a grid's fields themselves.

part of datagrid

internal proof fn a_wider_window_leaves_no_less(grid: Grid, narrow: Int, wide: Int) {
  require narrow <= wide

  spec less = button.space_in(grid.columns, grid.options, window_for(narrow))
  spec more = button.space_in(grid.columns, grid.options, window_for(wide))
  claim is_within(less, more)
  claim every index in 0..grid.columns.size {
    if grid.shows(index, window_for(narrow)) { grid.shows(index, window_for(wide)) }
  }

  // The button takes no more than the window gained, and every kept column is still kept.
  button.widening_leaves_no_less(grid.columns, grid.options, window_for(narrow), window_for(wide))
}

internal proof fn hidden_columns_stay_hidden(grid: Grid, wide: Int, narrow: Int) {
  require narrow <= wide

  claim if grid.layout(wide) returns before {
    if grid.layout(narrow) returns after {
      every hidden in before.detail {
        every placed in after.table { placed.id != hidden.id }
      }
    }
  }

  a_wider_window_leaves_no_less(grid, narrow, wide)
  if grid.layout(wide) returns before {
    if grid.layout(narrow) returns after {
      prove every hidden in before.detail { not grid.shows(hidden.index, window_for(wide)) }
      prove every placed in after.table { grid.shows(placed.index, window_for(narrow)) }

      // Columns with the same id have the same index.
      prove every hidden in before.detail { grid.index_by_id.get(hidden.id) == hidden.index }
      prove every placed in after.table { grid.index_by_id.get(placed.id) == placed.index }
    }
  }
}

// Two layouts can be compared by their final widths, which are listed in the same order.
proof fn a_layout_has_the_final_widths(grid: Grid, width: Int) {
  spec space = button.space_in(grid.columns, grid.options, window_for(width))
  spec widths = arranging.final_widths(grid.columns, space)
  claim flexing.are_final(grid.columns, widths, space)
  claim if grid.layout(width) returns laid_out {
    every placed in laid_out.table { placed.width == flexing.width_or_zero(widths, placed.index) }
  }
}

internal proof fn the_same_columns_are_no_narrower(grid: Grid, narrow: Int, wide: Int) {
  require narrow <= wide

  claim if grid.layout(narrow) returns before {
    if grid.layout(wide) returns after {
      if every now in after.table { before.table.any(was => was.id == now.id) } {
        every was in before.table {
          every now in after.table {
            if now.id == was.id { now.width >= was.width }
          }
        }
      }
    }
  }

  a_wider_window_leaves_no_less(grid, narrow, wide)
  a_layout_has_the_final_widths(grid, narrow)
  a_layout_has_the_final_widths(grid, wide)
  less = button.space_in(grid.columns, grid.options, window_for(narrow))
  more = button.space_in(grid.columns, grid.options, window_for(wide))
  if grid.layout(narrow) returns before {
    if grid.layout(wide) returns after {
      if every now in after.table { before.table.any(was => was.id == now.id) } {
        // Columns with the same id have the same index.
        prove every was in before.table { grid.index_by_id.get(was.id) == was.index }
        prove every now in after.table { grid.index_by_id.get(now.id) == now.index }
        prove every now in after.table { before.table.any(was => was.index == now.index) }
        flexing.widening_takes_nothing_away(
          grid.columns,
          arranging.final_widths(grid.columns, less),
          arranging.final_widths(grid.columns, more),
          less,
          more,
        )
      }
    }
  }
}

internal proof fn a_raised_column_stays(low: Grid, high: Grid, raised: Int, width: Int) {
  require high.ranks_higher(raised, before: low)

  spec window = window_for(width)
  claim if low.shows(raised, window) { high.shows(raised, window) }

  if 0 <= raised < low.columns.size {
    button.less_ahead_hides_nothing(
      low.columns,
      high.columns,
      low.options,
      window_for(width),
      raised,
    )
  }
}

// The methods that change a column's width rest on this.
proof fn only_less_important_move(before: Grid, after: Grid, changed: Int) {
  require after.options == before.options, after.columns.size == before.columns.size
  require every index, state in before.columns {
    after.columns[index].declared == state.declared
      and (index == changed or after.columns[index] == state)
  }

  claim every index in 0..before.columns.size {
    every window: Width {
      if not is_ahead(before.columns, changed, index) {
        after.shows(index, window) == before.shows(index, window)
      }
    }
  } by {
    if not is_ahead(before.columns, changed, index) {
      // Neither the change nor undoing it hides the column.
      button.less_ahead_hides_nothing(before.columns, after.columns, before.options, window, index)
      button.less_ahead_hides_nothing(after.columns, before.columns, before.options, window, index)
    }
  }
}
