part of scrolling

// Where a point of the table is on screen. One that's out of sight is at the edge that hides it.
spec fn on_screen(layout: Layout, scroll: Int, offset: Int) -> Int {
  if offset <= layout.left_width { return offset }
  if offset >= layout.width - layout.right_width {
    return offset - max(layout.width - layout.viewport, 0)
  }

  min(max(offset - scroll, layout.left_width), layout.viewport - layout.right_width)
}

// The table's first `count` columns fill the screen up to where the last of them ends.
proof fn columns_fill_the_screen(layout: Layout, scroll: Int, count: Int) {
  require 0 <= count <= layout.table.size, 0 <= scroll <= max(layout.width - layout.viewport, 0)
  decreases count

  spec seen = layout.table[..count].filter_map(column => visible_column(layout, scroll, column))
  spec end = on_screen(layout, scroll, right_edge(layout.table[..count]))
  spec scrolling_end = min(layout.viewport, layout.width) - layout.right_width
  claim fill(seen, end)
  claim drawn_width(seen, pinned: true) == min(end, layout.left_width) + max(end - scrolling_end, 0)
  claim drawn_width(seen, pinned: false) == end - drawn_width(seen, pinned: true)

  if count > 0 { columns_fill_the_screen(layout, scroll, count - 1) }
}
