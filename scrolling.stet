// What can be seen of a layout at one horizontal scroll position.

part of layout

// Where a column or a span is on screen, measured from the viewport's left edge.
pub data Frame {
  x: Int,  // Its left edge, which may be out of sight.
  // Only start..end can be seen. The rest is outside the viewport, or under a pinned column.
  start: Int,
  end: Int,
}

pub data VisibleColumn { column: Placed, frame: Frame }
pub data VisibleSpan { span: Span, frame: Frame }

// The columns and spans that are at least partly in sight, from left to right.
pub data View { scroll: Int, columns: List<VisibleColumn>, header_rows: List<List<VisibleSpan>> }

// Returns what's in sight at a scroll position. One past either end, which a touch screen or a
// resize can leave behind, counts as that end.
pub fn Layout.view(self, scroll: Int) -> View {
  claim result.scroll == max(min(scroll, @width - @viewport), 0)
  claim every seen in result.columns {
    @table.has(seen.column) and is_framed(seen, self, result.scroll)
  }

  claim leaves_nothing_out(result, self)

  // The columns fill the viewport as far as the table reaches, and none is drawn over another.
  claim fill(result.columns, min(@viewport, @width))

  // The scrolling columns get all that the pinned ones leave, if they're wide enough to fill it.
  claim drawn_width(result.columns, pinned: true) == @left_width + @right_width
  claim drawn_width(result.columns, pinned: false)
    == min(@viewport, @width) - @left_width - @right_width

  claim headers_follow_columns(result, self)

  scrolled = scroll.clamp(0, @max_scroll())
  columns = @table.filter_map(column => visible_column(self, scrolled, column))
  proof columns_fill_the_screen(self, scrolled, @table.size)

  header_rows = @header_rows.map(row => visible_spans(self, scrolled, row))
  prove every depth, row in @header_rows {
    are_over_their_columns(header_rows[depth], row, columns, min(@viewport, @width))
  } by {
    spans_stay_over_columns(self, scrolled, row, header_rows[depth], columns)
  }

  View { scroll: scrolled, columns, header_rows }
}

fn visible_column(layout: Layout, scroll: Int, column: Placed) -> VisibleColumn? {
  require scroll >= 0, 0 <= column.offset <= layout.width - column.width

  frame = try frame_of(layout, scroll, column.pin, column.offset, column.width)
  VisibleColumn { column, frame }
}

fn visible_spans(layout: Layout, scroll: Int, row: [Span]) -> List<VisibleSpan> {
  proved require 0 <= scroll <= max(layout.width - layout.viewport, 0)
  proved require every span in row { is_over_its_columns(span, layout.table) }

  claim are_in_sight(result, row, layout, scroll)

  prove every span in row {
    0 <= span.offset < span.offset + span.width <= layout.width and lies_in_its_part(span, layout)
  }

  row.filter_map(span => {
    frame = try frame_of(layout, scroll, span.pin, span.offset, span.width)
    VisibleSpan { span, frame }
  })
}

// Returns none if that stretch of the table is out of sight.
fn frame_of(layout: Layout, scroll: Int, pin: Side?, offset: Int, width: Int) -> Frame? {
  require scroll >= 0, offset >= 0, 0 <= width <= layout.width - offset

  x = offset - match pin {
    some(:left) => 0
    some(:right) => layout.max_scroll()
    none => scroll
  }

  if pin is not none { return Frame { x, start: x, end: x + width } }
  start = max(x, layout.left_width)
  end = min(x + width, layout.viewport - layout.right_width)
  if start < end { Frame { x, start, end } } else { none }
}

// A pinned column is wholly in sight wherever the table is scrolled to, and the others move with
// it.
spec fn is_framed(seen: VisibleColumn, layout: Layout, scroll: Int) -> Bool {
  Frame { x, start, end } = seen.frame
  column = seen.column
  is_whole = start == x and end == x + column.width
  x <= start < end <= x + column.width and match column.pin {
    some(:left) => is_whole and x == column.offset
    some(:right) =>
      is_whole and min(layout.viewport, layout.width) - x == layout.width - column.offset
    none => x == column.offset - scroll
  }
}

// The view has each pinned column, and all that's scrolled to between the pins of any other.
spec fn leaves_nothing_out(view: View, layout: Layout) -> Bool {
  every column in layout.table {
    x = column.offset - view.scroll
    start = max(x, layout.left_width)
    end = min(x + column.width, layout.viewport - layout.right_width)
    if column.pin is not none {
      view.columns.any(seen => seen.column == column)
    } else if start < end {
      view.columns.any(seen => {
        seen.column == column and seen.frame.start == start and seen.frame.end == end
      })
    } else {
      true
    }
  }
}

// Each row of headers is drawn over the columns that it belongs to.
spec fn headers_follow_columns(view: View, layout: Layout) -> Bool {
  view.header_rows.size == layout.header_rows.size and every depth, row in layout.header_rows {
    are_over_their_columns(
      view.header_rows[depth],
      row,
      view.columns,
      min(layout.viewport, layout.width),
    )
  }
}

// Every column in sight has its span over it, and no span is over another's column or past `end`.
spec fn are_over_their_columns(
  spans: [VisibleSpan],
  row: [Span],
  columns: [VisibleColumn],
  end: Int,
) -> Bool {
  every span in row {
    every below in columns {
      if is_under(below.column, span) { spans.any(seen => seen.span == span) }
    }
  }
    and every seen in spans {
      row.has(seen.span)
        and 0 <= seen.frame.start < seen.frame.end <= end
        and every below in columns { lines_up(seen, below) }
    }
}

// A span moves with a column of its own and covers what's in sight of it, and keeps off any other.
spec fn lines_up(seen: VisibleSpan, below: VisibleColumn) -> Bool {
  if is_under(below.column, seen.span) {
    seen.frame.x - seen.span.offset == below.frame.x - below.column.offset
      and seen.frame.start <= below.frame.start
      and below.frame.end <= seen.frame.end
  } else {
    below.frame.end <= seen.frame.start or seen.frame.end <= below.frame.start
  }
}

spec fn is_under(column: Placed, span: Span) -> Bool {
  span.offset <= column.offset < span.offset + span.width
}

// What's in sight of the columns runs from 0 to `end`, with no gap or overlap.
spec fn fill(columns: [VisibleColumn], end: Int) -> Bool {
  end_of(columns) == end
    and every position, seen in columns { seen.frame.start == end_of(columns[..position]) }
}

spec fn end_of(columns: [VisibleColumn]) -> Int {
  if columns.size == 0 { 0 } else { columns[columns.size - 1].frame.end }
}

// How much of the screen goes to the pinned columns, or to the others.
pub spec fn drawn_width(columns: [VisibleColumn], pinned: Bool) -> Int {
  columns.sum(seen => if (seen.column.pin is not none) == pinned {
    seen.frame.end - seen.frame.start
  } else {
    0
  })
}
