// Lemmas about kept columns.

part of fitting

// Keeping the most important column needs every column's minimum, and no more.
proof fn needed_to_keep_the_first(columns: [ColumnState], order: [Int]) {
  require is_by_importance(columns, order)

  claim if order.size > 0 {
    columns.sum(state => state.declared.min_width) == needed_to_keep(columns, order[0])
  }

  if order.size > 0 {
    prove every index in 0..columns.size { not is_ahead(columns, index, order[0]) }
  }
}

// Keeping the next column needs more, by what this one reserves above its minimum.
proof fn needed_to_keep_the_next(columns: [ColumnState], order: [Int], rank: Int) {
  require is_by_importance(columns, order), 0 <= rank < order.size

  claim if rank + 1 < order.size {
    state = columns[order[rank]]
    needed_to_keep(columns, order[rank + 1]) - needed_to_keep(columns, order[rank])
      == state.reserved_width() - state.declared.min_width
  }

  if rank + 1 < order.size {
    // Only the column at `rank` is ahead of the next one and not of this one.
    prove every index in 0..columns.size {
      index == order[rank]
        or is_ahead(columns, index, order[rank]) == is_ahead(columns, index, order[rank + 1])
    }
  }
}

proof fn the_next_is_kept_if_any_is(columns: [ColumnState], order: [Int], rank: Int, space: Space) {
  require is_by_importance(columns, order), 0 <= rank < order.size

  claim is_ahead_of_kept(columns, order[rank], space)
    == (rank + 1 < order.size and is_kept(columns, order[rank + 1], space))

  if rank + 1 < order.size {
    prove every other in 0..columns.size {
      if is_ahead(columns, order[rank], other) {
        needed_to_keep(columns, order[rank + 1]) <= needed_to_keep(columns, other)
      }
    } by {
      those_behind_need_more(columns, order[rank + 1], other)
    }
  }
}

proof fn those_behind_need_more(columns: [ColumnState], a: Int, b: Int) {
  claim if a == b or is_ahead(columns, a, b) {
    needed_to_keep(columns, a) <= needed_to_keep(columns, b)
  }
}

// Keeping a column needs the room in which it would stay, and the minimums of any behind it too.
proof fn keeping_needs_room_to_stay(columns: [ColumnState], index: Int) {
  require 0 <= index < columns.size

  claim room_to_stay(columns, index) <= needed_to_keep(columns, index)
  claim if every other in 0..columns.size { not is_ahead(columns, index, other) } {
    room_to_stay(columns, index) == needed_to_keep(columns, index)
  }

  claim every behind in 0..columns.size {
    if is_ahead(columns, index, behind) {
      room_to_stay(columns, index) < needed_to_keep(columns, index)
    }
  } by {
    sum_is_less(
      columns.size,
      behind,
      other => reserved_up_to(columns, other, index, columns[index].declared.min_width),
      other => needed_by(columns, other, index),
    )
  }

  add_own_width(columns, index, columns[index].declared.min_width)
}

spec fn room_to_stay(columns: [ColumnState], index: Int) -> Int {
  state = columns.get(index) else return 0
  reserved_ahead(columns, index) + state.declared.min_width
}

// With no button, a column that's kept has room anyway.
pub proof fn keeping_needs_a_button(columns: [ColumnState], space: Space) {
  require space.button_width == 0

  claim every index in 0..columns.size {
    stays(columns, index, space) == has_room(columns, index, space)
  } by {
    // The room that keeps it is then the room that it has.
    keeping_needs_room_to_stay(columns, index)
  }
}

// If all the columns have room without the button, then they'd all stay beside it.
pub proof fn all_would_stay_beside_the_button(
  columns: [ColumnState],
  whole: Space,
  divided: Space,
  index: Int,
) {
  require 0 <= index < columns.size, divided.room + divided.button_width == whole.room
  require every other in 0..columns.size { has_room(columns, other, whole) }

  claim stays(columns, index, divided)

  // The least important column is kept if it needs to be, and this one needs no more than it does.
  last = least_important(columns, columns.size)
  those_behind_need_more(columns, index, last)
  keeping_needs_room_to_stay(columns, last)
  those_behind_have_more_ahead(columns, index, last)
}

// The index of the least important of the first `count` columns.
spec fn least_important(columns: [ColumnState], count: Int) -> Int {
  decreases count
  claim 0 <= result < max(count, 1)
  claim if count <= columns.size {
    every other in 0..count { not is_ahead(columns, result, other) }
  }

  if count <= 1 { return 0 }
  least = least_important(columns, count - 1)
  if is_ahead(columns, least, count - 1) { count - 1 } else { least }
}

// If any column is hidden, then a kept one would have had room to spare without the button.
pub proof fn keeping_leaves_room_for_the_hidden(columns: [ColumnState], kept: Int, space: Space) {
  require 0 <= kept < columns.size

  claim every hidden in 0..columns.size {
    if is_kept(columns, kept, space) and not stays(columns, hidden, space) {
      room_to_stay(columns, kept) < space.room + space.button_width
    }
  } by {
    those_behind_need_more(columns, hidden, kept)
    keeping_needs_room_to_stay(columns, kept)
  }
}
