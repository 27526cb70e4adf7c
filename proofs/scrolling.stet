part of layout

// Where a point of the table is on screen. One that's out of sight is at the edge that hides it.
spec fn on_screen(layout: Layout, scroll: Int, offset: Int) -> Int {
  if offset <= layout.left_width { return offset }
  if offset >= layout.width - layout.right_width {
    return offset - max(layout.width - layout.viewport, 0)
  }

  min(max(offset - scroll, layout.left_width), layout.viewport - layout.right_width)
}

// The table's first `count` columns fill the screen up to where the last of them ends.
proof fn columns_fill_the_screen(layout: Layout, scroll: Int, count: Int) {
  require 0 <= count <= layout.table.size, 0 <= scroll <= max(layout.width - layout.viewport, 0)
  decreases count

  spec seen = layout.table[..count].filter_map(column => visible_column(layout, scroll, column))
  spec end = on_screen(layout, scroll, right_edge(layout.table[..count]))
  spec scrolling_end = min(layout.viewport, layout.width) - layout.right_width
  claim fill(seen, end)
  claim drawn_width(seen, pinned: true) == min(end, layout.left_width) + max(end - scrolling_end, 0)
  claim drawn_width(seen, pinned: false) == end - drawn_width(seen, pinned: true)

  if count > 0 { columns_fill_the_screen(layout, scroll, count - 1) }
}

spec fn lies_in_its_part(span: Span, layout: Layout) -> Bool {
  end = span.offset + span.width
  match span.pin {
    some(:left) => end <= layout.left_width
    none => layout.left_width <= span.offset and end <= layout.width - layout.right_width
    some(:right) => layout.width - layout.right_width <= span.offset
  }
}

// `spans` has each span of the row that takes up any of the screen, cut to what it takes up.
spec fn are_in_sight(spans: [VisibleSpan], row: [Span], layout: Layout, scroll: Int) -> Bool {
  every seen in spans {
    span = seen.span
    row.has(span)
      and is_cut_to_screen(seen.frame, layout, scroll, span.pin, span.offset, span.width)
  }
    and every span in row {
      end = span.offset + span.width
      if on_screen(layout, scroll, span.offset) < on_screen(layout, scroll, end) {
        spans.any(seen => seen.span == span)
      }
    }
}

// The frame is what's in sight of that stretch of the table.
spec fn is_cut_to_screen(
  frame: Frame,
  layout: Layout,
  scroll: Int,
  pin: Side?,
  offset: Int,
  width: Int,
) -> Bool {
  moved = match pin {
    some(:left) => 0
    some(:right) => max(layout.width - layout.viewport, 0)
    none => scroll
  }

  frame.x == offset - moved
    and on_screen(layout, scroll, offset)
      == frame.start
      < frame.end
      == on_screen(layout, scroll, offset + width)
}

proof fn columns_are_apart(table: [Placed], earlier: Int, later: Int) {
  require lie_side_by_side(table), 0 <= earlier < table.size, 0 <= later < table.size
  decreases later

  claim if earlier < later {
    table[earlier].offset + table[earlier].width <= table[later].offset
  }

  if earlier < later { columns_are_apart(table, earlier, later - 1) }
}

// A column is either wholly under a span, and pinned as it is, or wholly to one side.
spec fn is_in_or_out(column: Placed, span: Span) -> Bool {
  if is_under(column, span) {
    column.pin == span.pin and column.offset + column.width <= span.offset + span.width
  } else {
    column.offset + column.width <= span.offset or span.offset + span.width <= column.offset
  }
}

proof fn no_column_straddles(layout: Layout, span: Span) {
  require is_over_its_columns(span, layout.table)

  claim every at, column in layout.table { is_in_or_out(column, span) } by {
    // The column may be on either side of the span's first column, and of its last.
    columns_are_apart(layout.table, at, span.first)
    columns_are_apart(layout.table, span.first, at)
    columns_are_apart(layout.table, at, span.first + span.count - 1)
    columns_are_apart(layout.table, span.first + span.count - 1, at)
  }
}

proof fn spans_stay_over_columns(
  layout: Layout,
  scroll: Int,
  row: [Span],
  spans: [VisibleSpan],
  columns: [VisibleColumn],
) {
  require 0 <= scroll <= max(layout.width - layout.viewport, 0)
  require every span in row { is_over_its_columns(span, layout.table) }
  require every below in columns {
    layout.table.has(below.column)
      and is_cut_to_screen(
        below.frame, layout, scroll, below.column.pin, below.column.offset, below.column.width,
      )
  }

  require are_in_sight(spans, row, layout, scroll)

  claim are_over_their_columns(spans, row, columns, min(layout.viewport, layout.width))

  prove every span in row {
    every below in columns { is_in_or_out(below.column, span) }
  } by {
    no_column_straddles(layout, span)
  }
}
