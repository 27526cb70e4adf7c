part of placing

// While the column at `index` is still to be placed, fewer than all of them have been.
proof fn not_all_are_placed(columns: [ColumnState], part: Int, index: Int) {
  require 0 <= index < columns.size, part_of(columns[index].declared.pin) == part

  claim columns.count(each => part_of(each.declared.pin) < part)
      + columns[..index].count(each => part_of(each.declared.pin) == part)
    < columns.size
}

// The total width of the columns in earlier parts, and of those before `end` in this one.
spec fn width_before(columns: [ColumnState], widths: [Width?], part: Int, end: Int) -> Int {
  range_list(0, columns.size).sum(index => width_if_before(columns, widths, index, part, end))
}

spec fn width_if_before(
  columns: [ColumnState],
  widths: [Width?],
  index: Int,
  part: Int,
  end: Int,
) -> Int {
  state = columns.get(index) else return 0
  if (part_of(state.declared.pin), index) < (part, end) { width_or_zero(widths, index) } else { 0 }
}

proof fn one_more_width(columns: [ColumnState], widths: [Width?], part: Int, at: Int) {
  require 0 <= at < columns.size

  claim width_before(columns, widths, part, at + 1)
    == width_before(columns, widths, part, at)
      + if part_of(columns[at].declared.pin) == part { width_or_zero(widths, at) } else { 0 }

  sum_differs_at(
    range_list(0, columns.size),
    at,
    index => width_if_before(columns, widths, index, part, at),
    index => width_if_before(columns, widths, index, part, at + 1),
  )
}

// The widths of a run of columns add up to the distance from its left edge to its right.
pub proof fn widths_add_up(placed: [Placed], first: Int, end: Int) {
  require lie_side_by_side(placed), 0 <= first < end <= placed.size
  decreases end

  claim placed[first].offset + placed[first..end].sum(each => each.width)
    == right_edge(placed[..end])

  if end > first + 1 { widths_add_up(placed, first, end - 1) }
}
