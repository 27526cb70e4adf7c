// Where everything goes at one viewport width.

part proofs/layout

import ./button
import ./column { ColumnState, Side, Width, most_columns }
import ./fitting
import ./flexing
import ./headers { Span }
import ./options { Options }
import ./pinning
import ./placing { Hidden, Placed, lie_side_by_side, right_edge }
import ./scrolling { View }
import ./space { Space }

pub type Layout {
  pub readonly viewport: Width,  // What's left for the columns. Any button starts here.
  pub readonly button_width: Width,  // This is 0 while the detail row is empty.
  pub readonly table: List<Placed>,  // From left to right.
  pub readonly detail: List<Hidden>,  // In the order that they were declared.
  pub readonly header_rows: List<List<Span>>,  // The groups' headers, from the top row down.
  pub readonly width: Int,  // Of the whole table, which may be more or less than the viewport.
  pub readonly left_width: Int,  // Of the columns that are pinned on the left.
  pub readonly right_width: Int,
}
  claim lie_side_by_side(@table) and @width == right_edge(@table)
  claim every placed in @table { placed.width >= 1 and @is_in_its_part(placed) }
  claim every row in @header_rows {
    every span in row { is_over_its_columns(span, @table) }
  }
  claim @left_width >= 0
    and @right_width >= 0
    and @left_width + @right_width <= min(@viewport, @width)

// Returns how much of the viewport the pinned columns leave. If the table is narrower than the
// viewport, that includes the spare room past its right edge.
pub fn Layout.scrolling_width(self) -> Int { @viewport - @left_width - @right_width }

// Returns the scroll position at which the table's right edge is in sight.
pub fn Layout.max_scroll(self) -> Int { max(@width - @viewport, 0) }

// Returns what's in sight at a scroll position. One past either end, which a touch screen or a
// resize can leave behind, counts as that end.
pub fn Layout.view(self, scroll: Int) -> View {
  claim result.scroll == max(min(scroll, @width - @viewport), 0)
  claim every seen in result.columns {
    @table.has(seen.column) and scrolling.is_framed(seen, self, result.scroll)
  }

  claim scrolling.leaves_nothing_out(result, self)
  claim scrolling.fill(result.columns, min(@viewport, @width))
  claim scrolling.headers_follow_columns(result, self)

  scrolling.view_at(self, scroll)
}

internal fn arrange(columns: [ColumnState], options: Options, space: Space) -> Layout {
  proved require columns.size <= most_columns

  claim every index in 0..columns.size {
    result.table.count(each => each.index == index)
        + result.detail.count(each => each.index == index)
      == 1
  }

  claim every index in 0..columns.size {
    stays = fitting.stays(columns, index, space.fitting_room)
    result.table.any(each => each.index == index) == stays
      and result.detail.any(each => each.index == index) != stays
  }

  claim result.detail.is_empty() == button.all_stay(columns, space.fitting_room)
  claim result.width == flexing.total(final_widths(columns, space))
  claim every each in result.table {
    final_widths(columns, space).get(each.index) is some(some(width)) and each.width == width
  }

  widths = final_widths(columns, space)
  var placed = placing.place(columns, widths)
  pinning.pin_within(edit placed, columns, space.viewport - max(options.min_scrolling_width, 1))
  header_rows = headers.header_rows(placed, columns)

  proof parts_follow_pins(placed)
  proof spans_follow_columns(header_rows, placed, columns)

  Layout {
    viewport: space.viewport,
    button_width: space.button_width,
    detail: placing.detail_row(columns, widths),
    header_rows,
    width: placed.sum(each => each.width),
    left_width: pinned_width(placed, :left),
    right_width: pinned_width(placed, :right),
    table: placed,
  }
}

// Returns a width for each column, or none if it goes to the detail row.
internal fn final_widths(columns: [ColumnState], space: Space) -> List<Width?> {
  proved require columns.size <= most_columns

  claim never panics
  claim terminates

  claim flexing.are_final(columns, result, space)
  claim flexing.total(result) <= space.room
    or flexing.total(result) == fitting.total_width(columns, space.room, space.fitting_room)
  claim every index in 0..columns.size {
    if fitting.stays(columns, index, space.fitting_room)
        and not fitting.stays(columns, index, space.room) {
      flexing.total(result) > space.room
    }
  } by {
    flexing.a_kept_column_overflows(columns, result, space, index)
  }

  claim if columns.sum(state => state.wanted_width()) <= space.room {
    every index, state in columns {
      if state.is_flexible() and result.get(index) is some(some(width)) {
        width >= state.wanted_width()
      }
    }
  }

  Space { viewport, room, fitting_room, .. } = space
  widths = flexing.flex(columns, fitting.fit(columns, room, fitting_room), viewport, room)

  // These give the claims on the total, and on having room for every column.
  proof flexing.flexing_stays_within_room(columns, widths, space)
  proof flexing.none_gives_way_given_room(columns, widths, space)
  widths
}

fn pinned_width(placed: [Placed], side: Side) -> Int {
  proved require placed.size <= most_columns

  placed.sum(each => if each.pin == side { each.width } else { 0 })
}

// The table has three parts: what's pinned on the left, what scrolls, and what's pinned on the
// right.
pub spec fn Layout.is_in_its_part(self, placed: Placed) -> Bool {
  is_in_part(placed, @left_width, @width - @right_width, @width)
}

spec fn is_in_part(placed: Placed, left_end: Int, right_start: Int, width: Int) -> Bool {
  end = placed.offset + placed.width
  match placed.pin {
    some(:left) => 0 <= placed.offset and end <= left_end
    none => left_end <= placed.offset and end <= right_start
    some(:right) => right_start <= placed.offset and end <= width
  }
}

// A span starts and ends with its columns, and is pinned as they are.
pub spec fn is_over_its_columns(span: Span, placed: [Placed]) -> Bool {
  end = span.first + span.count
  span.first < end <= placed.size
    and span.width >= 1
    and span.offset == placed[span.first].offset
    and span.offset + span.width == placed[end - 1].offset + placed[end - 1].width
    and every at in span.first..end { placed[at].pin == span.pin }
}
