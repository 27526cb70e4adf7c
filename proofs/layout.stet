part of layout

// The columns that are pinned on a side fill that end of the table, and the rest lie between.
proof fn parts_follow_pins(placed: [Placed]) {
  require lie_side_by_side(placed), pinning.pins_are_at_the_ends(placed)

  spec width = placed.sum(each => each.width)
  spec left = placed.sum(each => if each.pin == :left { each.width } else { 0 })
  spec right = placed.sum(each => if each.pin == :right { each.width } else { 0 })
  claim width == right_edge(placed)
  claim left + right <= width and left + right == pinning.pinned_total(placed)
  claim every each in placed { is_in_part(each, left, width - right, width) }

  if placed.size > 0 { parts_follow_pins(placed[..placed.size - 1]) }
}

proof fn spans_follow_columns(rows: [List<Span>], placed: [Placed], columns: [ColumnState]) {
  require lie_side_by_side(placed), headers.are_headers_of(rows, placed, columns)
  require every each in placed { each.width >= 1 }

  claim every row in rows {
    every span in row { is_over_its_columns(span, placed) }
  } by {
    placing.widths_add_up(placed, span.first, span.first + span.count)
  }
}
