// Where everything goes at one viewport width.

part proofs/layout

import ./button { Space }
import ./column { ColumnState, Side, Width, most_columns, widest }
import ./fitting
import ./flexing { width_or_zero }
import ./headers { Span }
import ./pinning
import ./scrolling { View }

pub data Options {
  // How much wider than the viewport the table may get before columns give way.
  scroll_allowance: Width = 0,
  // How much of the viewport the pinned columns have to leave for the rest. 0 counts as 1, or
  // there'd be nowhere to scroll them into sight.
  min_scrolling_width: Width = 120,
  // The room for the button that opens the detail row, while any column is in there.
  button_width: Width = 0,
}

// A column in the table.
pub data Placed {
  id: Text,
  index: Size,  // Its position among the declared columns.
  offset: Int,  // The distance from the table's left edge to its own, before any scrolling.
  width: Width,
  pin: Side? = none,  // This is none if the column scrolls, even if it asked to be pinned.
}

// A column in the detail row.
pub data Hidden {
  id: Text,
  index: Size,  // Its position among the declared columns.
}

pub type Layout {
  pub readonly viewport: Width,  // What's left for the columns. Any button starts here.
  pub readonly button_width: Width,  // This is 0 while the detail row is empty.
  pub readonly table: List<Placed>,  // From left to right.
  pub readonly detail: List<Hidden>,  // In the order that they were declared.
  pub readonly header_rows: List<List<Span>>,  // The groups' headers, from the top row down.
  pub readonly width: Int,  // Of the whole table, which may be more or less than the viewport.
  pub readonly left_width: Int,  // Of the columns that are pinned on the left.
  pub readonly right_width: Int,
}
  claim lie_side_by_side(@table) and @width == right_edge(@table)
  claim every placed in @table { placed.width >= 1 and @is_in_its_part(placed) }
  claim every row in @header_rows {
    every span in row { is_over_its_columns(span, @table) }
  }
  claim @left_width >= 0
    and @right_width >= 0
    and @left_width + @right_width <= min(@viewport, @width)

// Returns how much of the viewport the pinned columns leave. If the table is narrower than the
// viewport, that includes the spare room past its right edge.
pub fn Layout.scrolling_width(self) -> Int { @viewport - @left_width - @right_width }

// Returns the scroll position at which the table's right edge is in sight.
pub fn Layout.max_scroll(self) -> Int { max(@width - @viewport, 0) }

// Returns what's in sight at a scroll position. One past either end, which a touch screen or a
// resize can leave behind, counts as that end.
pub fn Layout.view(self, scroll: Int) -> View {
  claim result.scroll == max(min(scroll, @width - @viewport), 0)
  claim every seen in result.columns {
    @table.has(seen.column) and scrolling.is_framed(seen, self, result.scroll)
  }

  claim scrolling.leaves_nothing_out(result, self)
  claim scrolling.fill(result.columns, min(@viewport, @width))
  claim scrolling.headers_follow_columns(result, self)

  scrolling.view_at(self, scroll)
}

internal fn arrange(columns: [ColumnState], options: Options, space: Space) -> Layout {
  proved require columns.size <= most_columns

  claim every index in 0..columns.size {
    result.table.count(each => each.index == index)
        + result.detail.count(each => each.index == index)
      == 1
  }

  claim every index in 0..columns.size {
    stays = fitting.stays(columns, index, space.fitting_room)
    result.table.any(each => each.index == index) == stays
      and result.detail.any(each => each.index == index) != stays
  }

  claim result.detail.is_empty() == button.all_stay(columns, space.fitting_room)
  claim result.width == flexing.total(final_widths(columns, space))
  claim every each in result.table {
    final_widths(columns, space).get(each.index) is some(some(width)) and each.width == width
  }

  widths = final_widths(columns, space)
  var placed = place(columns, widths)
  pinning.pin_within(edit placed, columns, space.viewport - max(options.min_scrolling_width, 1))
  header_rows = headers.header_rows(placed, columns)

  proof parts_follow_pins(placed)
  proof spans_follow_columns(header_rows, placed, columns)

  Layout {
    viewport: space.viewport,
    button_width: space.button_width,
    detail: detail_row(columns, widths),
    header_rows,
    width: placed.sum(each => each.width),
    left_width: pinned_width(placed, :left),
    right_width: pinned_width(placed, :right),
    table: placed,
  }
}

// Returns a width for each column, or none if it goes to the detail row.
internal fn final_widths(columns: [ColumnState], space: Space) -> List<Width?> {
  proved require columns.size <= most_columns

  claim never panics
  claim terminates

  claim flexing.are_final(columns, result, space)
  claim flexing.total(result) <= space.room
    or flexing.total(result) == fitting.total_width(columns, space.room, space.fitting_room)
  claim every index in 0..columns.size {
    if fitting.stays(columns, index, space.fitting_room)
        and not fitting.stays(columns, index, space.room) {
      flexing.total(result) > space.room
    }
  } by {
    flexing.a_kept_column_overflows(columns, result, space, index)
  }

  claim if columns.sum(state => state.wanted_width()) <= space.room {
    every index, state in columns {
      if state.is_flexible() and result.get(index) is some(some(width)) {
        width >= state.wanted_width()
      }
    }
  }

  Space { viewport, room, fitting_room, .. } = space
  widths = flexing.flex(columns, fitting.fit(columns, room, fitting_room), viewport, room)

  // These give the claims on the total, and on having room for every column.
  proof flexing.flexing_stays_within_room(columns, widths, space)
  proof flexing.none_gives_way_given_room(columns, widths, space)
  widths
}

// Lines up the columns that have a width: those for the left side, the unpinned, and those for the
// right, each in the order that they were declared.
fn place(columns: [ColumnState], widths: [Width?]) -> List<Placed> {
  require widths.size == columns.size
  proved require columns.size <= most_columns

  claim every index in 0..columns.size {
    result.count(each => each.index == index) == Int(widths[index] is not none)
  }

  claim every each in result { is_placed_from(each, columns, widths) }
  claim result.size <= columns.size
  claim right_edge(result) == flexing.total(widths)
  claim lie_side_by_side(result)
  claim are_in_order(result, columns)

  var placed = List<Placed>(), offset = 0
  pins = [some(Side.left), none, some(Side.right)]
  for part, pin in pins {
    invariant every each in placed { rank_of(each, columns).0 < part }
    invariant offset == width_before(columns, widths, part, 0)
    invariant placed.size <= columns.count(each => part_of(each.declared.pin) < part)
    invariant 0 <= offset <= placed.size * widest

    for index, state in columns {
      invariant every other in 0..columns.size {
        placed.count(each => each.index == other) == Int(
          widths[other] is not none
            and part_of(columns[other].declared.pin) < part + Int(other < index)
        )
      }

      invariant lie_side_by_side(placed) and offset == right_edge(placed)
      invariant offset == width_before(columns, widths, part, index)
      invariant are_in_order(placed, columns)

      // No column is placed twice, so the offset can't overflow.
      invariant placed.size
        <= columns.count(each => part_of(each.declared.pin) < part)
          + columns[..index].count(each => part_of(each.declared.pin) == part)
      invariant 0 <= offset <= placed.size * widest

      // So this column belongs after all that have been placed.
      invariant every each in placed { rank_of(each, columns) < (part, index) }

      proof one_more_width(columns, widths, part, index)
      if state.declared.pin == pin and widths[index] is some(width) {
        proof not_all_are_placed(columns, part, index)
        placed.push(Placed { id: state.declared.id, index, offset, width })
        offset += width
      }
    }
  }

  placed
}

fn detail_row(columns: [ColumnState], widths: [Width?]) -> List<Hidden> {
  require widths.size == columns.size

  claim every index in 0..columns.size {
    result.count(each => each.index == index) == Int(widths[index] is none)
  }

  claim every each in result {
    each.index < columns.size and each.id == columns[each.index].declared.id
  }

  claim every at in 1..result.size { result[at - 1].index < result[at].index }
  claim result.is_empty() == every index in 0..columns.size { widths[index] is not none }

  var detail = List<Hidden>()
  for index, state in columns {
    // Each hidden column so far is listed once.
    invariant every other in 0..columns.size {
      detail.count(each => each.index == other) == Int(other < index and widths[other] is none)
    }

    invariant every each in detail { each.index < index }

    if widths[index] is none { detail.push(Hidden { id: state.declared.id, index }) }
  }

  detail
}

fn pinned_width(placed: [Placed], side: Side) -> Int {
  proved require placed.size <= most_columns

  placed.sum(each => if each.pin == side { each.width } else { 0 })
}

// The table has three parts: what's pinned on the left, what scrolls, and what's pinned on the
// right.
pub spec fn Layout.is_in_its_part(self, placed: Placed) -> Bool {
  is_in_part(placed, @left_width, @width - @right_width, @width)
}

spec fn is_in_part(placed: Placed, left_end: Int, right_start: Int, width: Int) -> Bool {
  end = placed.offset + placed.width
  match placed.pin {
    some(:left) => 0 <= placed.offset and end <= left_end
    none => left_end <= placed.offset and end <= right_start
    some(:right) => right_start <= placed.offset and end <= width
  }
}

// A span starts and ends with its columns, and is pinned as they are.
pub spec fn is_over_its_columns(span: Span, placed: [Placed]) -> Bool {
  end = span.first + span.count
  span.first < end <= placed.size
    and span.width >= 1
    and span.offset == placed[span.first].offset
    and span.offset + span.width == placed[end - 1].offset + placed[end - 1].width
    and every at in span.first..end { placed[at].pin == span.pin }
}

pub spec fn part_of(pin: Side?) -> Int {
  match pin {
    some(:left) => 0
    none => 1
    some(:right) => 2
  }
}

// Those that ask for the left come first and those for the right last, each in declared order.
pub spec fn are_in_order(placed: [Placed], columns: [ColumnState]) -> Bool {
  every at in 1..placed.size {
    rank_of(placed[at - 1], columns) < rank_of(placed[at], columns)
  }
}

spec fn rank_of(placed: Placed, columns: [ColumnState]) -> (Int, Int) {
  state = columns.get(placed.index) else return (0, 0)
  (part_of(state.declared.pin), placed.index)
}

spec fn is_placed_from(placed: Placed, columns: [ColumnState], widths: [Width?]) -> Bool {
  placed.index < min(columns.size, widths.size)
    and placed.id == columns[placed.index].declared.id
    and widths[placed.index] == placed.width
    and placed.pin is none
}

// Each column starts where the one before it ends, and the first starts at 0.
pub spec fn lie_side_by_side(placed: [Placed]) -> Bool {
  every position, each in placed { each.offset == right_edge(placed[..position]) }
}

pub spec fn right_edge(placed: [Placed]) -> Int {
  if placed.size == 0 {
    0
  } else {
    placed[placed.size - 1].offset + placed[placed.size - 1].width
  }
}
