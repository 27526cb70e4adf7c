// Takes the columns through each step of a layout in turn: fitting, flexing, placing, pinning and
// headers.

import ./column { ColumnState, Width, most_columns }
import ./fitting
import ./flexing
import ./headers
import ./layout { Layout }
import ./options { Options }
import ./pinning
import ./placing
import ./promises
import ./space { Space }

pub fn arrange(columns: [ColumnState], options: Options, space: Space) -> Layout {
  proved require columns.size <= most_columns

  // Grid.layout makes the same promises. They're much quicker to prove here, beside the steps.
  claim promises.has_each_column_once(result, columns)
  claim promises.has_only_declared_columns(result, columns)
  claim promises.pins_leave_the_minimum(result, options)
  claim promises.pins_as_asked(result, columns, options)
  claim promises.is_in_order(result, columns)
  claim headers.are_headers_of(result.header_rows, result.table, columns)

  // Its other promises follow from these.
  claim result.viewport == space.viewport and result.button_width == space.button_width
  claim result.width == result.table.sum(each => each.width)
  claim result.left_width + result.right_width == pinning.pinned_total(result.table)
  claim every index in 0..columns.size {
    stays = fitting.stays(columns, index, space)
    result.table.any(each => each.index == index) == stays
      and result.detail.any(each => each.index == index) != stays
  }

  claim result.detail.is_empty()
    == every index in 0..columns.size { fitting.stays(columns, index, space) }
  claim result.width == flexing.total(final_widths(columns, space))
  claim every each in result.table {
    final_widths(columns, space).get(each.index) is some(some(width)) and each.width == width
  }

  widths = final_widths(columns, space)
  var placed = placing.place(columns, widths)
  pinning.pin_within(edit placed, columns, space.viewport - max(options.min_scrolling_width, 1))
  header_rows = headers.header_rows(placed, columns)
  layout.assemble(columns, space, placed, placing.detail_row(columns, widths), header_rows)
}

// Returns a width for each column, or none if it goes to the detail row.
pub fn final_widths(columns: [ColumnState], space: Space) -> List<Width?> {
  proved require columns.size <= most_columns

  claim never panics
  claim terminates

  claim flexing.are_final(columns, result, space)
  claim flexing.total(result) <= space.room
    or flexing.total(result) == fitting.total_width(columns, space)
  claim every index in 0..columns.size {
    if fitting.stays(columns, index, space) and not fitting.has_room(columns, index, space) {
      flexing.total(result) > space.room
    }
  } by {
    flexing.a_kept_column_overflows(columns, result, space, index)
  }

  claim if columns.sum(state => state.wanted_width()) <= space.room {
    every index, state in columns {
      if state.is_flexible() and result.get(index) is some(some(width)) {
        width >= state.wanted_width()
      }
    }
  }

  widths = flexing.flex(columns, fitting.fit(columns, space), space)

  // These give the claims on the total, and on having room for every column.
  proof flexing.flexing_stays_within_room(columns, widths, space)
  proof flexing.none_gives_way_given_room(columns, widths, space)
  widths
}
