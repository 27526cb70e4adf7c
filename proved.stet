// Rules about the calls that a user makes. This file is only here for their proofs.

import ./datagrid { Grid }

// A window's size and a scroll position are measured, so they may be any numbers.
pub fn any_window_can_be_drawn(grid: Grid, window: Int, scroll: Int) -> Bool {
  claim never panics
  claim result

  layout = grid.layout(window)
  _ = layout.view(scroll)
  layout.viewport + layout.button_width == window.clamp(0, 0xffff_ffff)
}

pub proof fn narrowing_never_brings_a_column_back(grid: Grid, wide: Int, narrow: Int) {
  require narrow <= wide

  claim if grid.layout(wide) returns before {
    if grid.layout(narrow) returns after {
      every hidden in before.detail {
        after.detail.any(still => still.id == hidden.id)
          and not after.table.any(placed => placed.id == hidden.id)
      }
    }
  }

  datagrid.hidden_columns_stay_hidden(grid, wide, narrow)
}

pub proof fn widening_never_narrows_a_column(grid: Grid, narrow: Int, wide: Int) {
  require narrow <= wide

  claim if grid.layout(narrow) returns before {
    if grid.layout(wide) returns after {
      // No column has come back from the detail row.
      if every now in after.table { before.table.any(was => was.id == now.id) } {
        every was in before.table {
          every now in after.table {
            if now.id == was.id { now.width >= was.width }
          }
        }
      }
    }
  }

  datagrid.the_same_columns_are_no_narrower(grid, narrow, wide)
}

pub proof fn raising_a_priority_never_hides_a_column(
  low: Grid,
  high: Grid,
  raised: Int,
  window: Int,
) {
  require high.ranks_higher(raised, before: low)

  claim if low.layout(window) returns before {
    if high.layout(window) returns after {
      if before.table.any(placed => placed.index == raised) {
        after.table.any(placed => placed.index == raised)
      }
    }
  }

  datagrid.a_raised_column_stays(low, high, raised, window)
}

pub proof fn every_pixel_can_be_scrolled_to(grid: Grid, window: Int, position: Int, pixel: Int) {
  claim if grid.layout(window) returns layout {
    if layout.viewport > 0 and layout.table.get(position) is some(placed) {
      if 0 <= pixel < placed.width {
        // This asks for the pixel to be the first one after the left pins.
        if layout.view(placed.offset + pixel - layout.left_width) returns view {
          view.columns.any(seen => {
            seen.column == placed and seen.frame.start <= seen.frame.x + pixel < seen.frame.end
          })
        }
      }
    }
  }
}
