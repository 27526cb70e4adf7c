part of layout

// The columns that are pinned on a side fill that end of the table, and the rest lie between.
proof fn parts_follow_pins(placed: [Placed]) {
  require lie_side_by_side(placed), pinning.pins_are_at_the_ends(placed)

  spec width = placed.sum(each => each.width)
  spec left = placed.sum(each => if each.pin == :left { each.width } else { 0 })
  spec right = placed.sum(each => if each.pin == :right { each.width } else { 0 })
  claim width == right_edge(placed)
  claim left + right <= width and left + right == pinning.pinned_total(placed)
  claim every each in placed { is_in_part(each, left, width - right, width) }

  if placed.size > 0 { parts_follow_pins(placed[..placed.size - 1]) }
}

// While the column at `index` is still to be placed, fewer than all of them have been.
proof fn not_all_are_placed(columns: [ColumnState], part: Int, index: Int) {
  require 0 <= index < columns.size, part_of(columns[index].declared.pin) == part

  claim columns.count(each => part_of(each.declared.pin) < part)
      + columns[..index].count(each => part_of(each.declared.pin) == part)
    < columns.size
}

proof fn spans_follow_columns(rows: [List<Span>], placed: [Placed], columns: [ColumnState]) {
  require lie_side_by_side(placed), headers.are_headers_of(rows, placed, columns)
  require every each in placed { each.width >= 1 }

  claim every row in rows {
    every span in row { is_over_its_columns(span, placed) }
  } by {
    widths_add_up(placed, span.first, span.first + span.count)
  }
}

// The widths of a run of columns add up to the distance from its left edge to its right.
proof fn widths_add_up(placed: [Placed], first: Int, end: Int) {
  require lie_side_by_side(placed), 0 <= first < end <= placed.size
  decreases end

  claim placed[first].offset + placed[first..end].sum(each => each.width)
    == right_edge(placed[..end])

  if end > first + 1 { widths_add_up(placed, first, end - 1) }
}

// The total width of the columns in earlier parts, and of those before `end` in this one.
spec fn width_before(columns: [ColumnState], widths: [Width?], part: Int, end: Int) -> Int {
  range_list(0, columns.size).sum(index => width_if_before(columns, widths, index, part, end))
}

spec fn width_if_before(
  columns: [ColumnState],
  widths: [Width?],
  index: Int,
  part: Int,
  end: Int,
) -> Int {
  state = columns.get(index) else return 0
  if (part_of(state.declared.pin), index) < (part, end) { width_or_zero(widths, index) } else { 0 }
}

proof fn one_more_width(columns: [ColumnState], widths: [Width?], part: Int, at: Int) {
  require 0 <= at < columns.size

  claim width_before(columns, widths, part, at + 1)
    == width_before(columns, widths, part, at)
      + if part_of(columns[at].declared.pin) == part { width_or_zero(widths, at) } else { 0 }

  sum_differs_at(
    range_list(0, columns.size),
    at,
    index => width_if_before(columns, widths, index, part, at),
    index => width_if_before(columns, widths, index, part, at + 1),
  )
}
