// What can be seen of a layout at one horizontal scroll position.

import ./column { Side }
import ./headers { Span }
import ./layout { Layout, Placed }

// Where a column or a span is on screen, measured from the viewport's left edge.
pub data Frame {
  x: Int,  // Its left edge, which may be out of sight.
  // Only start..end can be seen. The rest is outside the viewport, or under a pinned column.
  start: Int,
  end: Int,
}

pub data VisibleColumn { column: Placed, frame: Frame }
pub data VisibleSpan { span: Span, frame: Frame }

// The columns and spans that are at least partly in sight, from left to right.
pub data View { scroll: Int, columns: List<VisibleColumn>, header_rows: List<List<VisibleSpan>> }

pub fn view_at(layout: Layout, requested: Int) -> View {
  scroll = requested.clamp(0, layout.max_scroll())
  columns = layout.table.filter_map(column => {
    frame = try frame_of(layout, scroll, column.pin, column.offset, column.width)
    VisibleColumn { column, frame }
  })

  header_rows = layout.header_rows.map(row => row.filter_map(span => {
    frame = try frame_of(layout, scroll, span.pin, span.offset, span.width)
    VisibleSpan { span, frame }
  }))

  View { scroll, columns, header_rows }
}

// Returns none if that stretch of the table is out of sight.
fn frame_of(layout: Layout, scroll: Int, pin: Side?, offset: Int, width: Int) -> Frame? {
  x = offset - match pin {
    some(:left) => 0
    some(:right) => layout.max_scroll()
    none => scroll
  }

  if pin is not none { return Frame { x, start: x, end: x + width } }
  start = max(x, layout.left_width)
  end = min(x + width, layout.viewport - layout.right_width)
  if start < end { Frame { x, start, end } } else { none }
}
