// Where everything goes in one window. Its `view` is in scrolling.stet, which is a part of this
// module because all of a type's methods have to be in one.

part scrolling, proofs/layout, proofs/scrolling

import ./column { ColumnState, Side, Width, most_columns }
import ./headers { Span }
import ./pinning
import ./placing { Hidden, Placed, lie_side_by_side, right_edge }
import ./space { Space }

pub type Layout {
  pub readonly viewport: Width,  // What's left for the columns. Any button starts here.
  pub readonly button_width: Width,  // This is 0 while the detail row is empty.
  pub readonly table: List<Placed>,  // From left to right.
  pub readonly detail: List<Hidden>,  // In the order that they were declared.
  pub readonly header_rows: List<List<Span>>,  // The groups' headers, from the top row down.
  pub readonly width: Int,  // Of the whole table, which may be more or less than the viewport.
  pub readonly left_width: Int,  // Of the columns that are pinned on the left.
  pub readonly right_width: Int,
}
  claim lie_side_by_side(@table) and @width == right_edge(@table)
  claim every placed in @table { placed.width >= 1 and @is_in_its_part(placed) }
  claim every row in @header_rows {
    every span in row { is_over_its_columns(span, @table) }
  }
  claim @left_width >= 0
    and @right_width >= 0
    and @left_width + @right_width <= min(@viewport, @width)

// Returns how much of the viewport the pinned columns leave. If the table is narrower than the
// viewport, that includes the spare room past its right edge.
pub fn Layout.scrolling_width(self) -> Int { @viewport - @left_width - @right_width }

// Returns the scroll position at which the table's right edge is in sight.
pub fn Layout.max_scroll(self) -> Int { max(@width - @viewport, 0) }

// Puts the results of arranging.stet's steps together, and measures the table and its pinned parts.
pub fn assemble(
  columns: [ColumnState],
  space: Space,
  take table: List<Placed>,
  take detail: List<Hidden>,
  take header_rows: List<List<Span>>,
) -> Layout {
  proved require table.size <= most_columns, every placed in table { placed.width >= 1 }
  proved require lie_side_by_side(table), headers.are_headers_of(header_rows, table, columns)
  proved require pinning.pins_are_at_the_ends(table), pinning.pinned_total(table) <= space.viewport

  proof parts_follow_pins(table)
  proof spans_follow_columns(header_rows, table, columns)

  Layout {
    viewport: space.viewport,
    button_width: space.button_width,
    detail,
    header_rows,
    width: table.sum(placed => placed.width),
    left_width: pinned_width(table, :left),
    right_width: pinned_width(table, :right),
    table,
  }
}

fn pinned_width(placed: [Placed], side: Side) -> Int {
  proved require placed.size <= most_columns

  placed.sum(each => if each.pin == side { each.width } else { 0 })
}

// The table has three parts: what's pinned on the left, what scrolls, and what's pinned on the
// right.
pub spec fn Layout.is_in_its_part(self, placed: Placed) -> Bool {
  is_in_part(placed, @left_width, @width - @right_width, @width)
}

spec fn is_in_part(placed: Placed, left_end: Int, right_start: Int, width: Int) -> Bool {
  end = placed.offset + placed.width
  match placed.pin {
    some(:left) => 0 <= placed.offset and end <= left_end
    none => left_end <= placed.offset and end <= right_start
    some(:right) => right_start <= placed.offset and end <= width
  }
}

// A span starts and ends with its columns, and is pinned as they are.
spec fn is_over_its_columns(span: Span, placed: [Placed]) -> Bool {
  end = span.first + span.count
  span.first < end <= placed.size
    and span.width >= 1
    and span.offset == placed[span.first].offset
    and span.offset + span.width == placed[end - 1].offset + placed[end - 1].width
    and every at in span.first..end { placed[at].pin == span.pin }
}
