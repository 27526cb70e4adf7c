part of fitting

// In order of importance, the columns that are ahead of one are just those that come before it.
proof fn sorted_prefix_is_ahead(columns: [ColumnState], order: [Int], rank: Int) {
  require 0 <= rank < order.size, is_by_importance(columns, order)

  claim order[..rank].sum(other => reserved(columns, other)) == reserved_ahead(columns, order[rank])

  index = order[rank]
  prove order[rank..].sum(other => reserved_if_ahead(columns, other, index)) == 0
}

// What `other` reserves if it's ahead of the column at `index`, or `own` if it is that column.
spec fn reserved_up_to(columns: [ColumnState], other: Int, index: Int, own: Int) -> Int {
  reserved_if_ahead(columns, other, index) + if other == index { own } else { 0 }
}

// Turns a column's width plus what's reserved ahead of it into one sum over all the columns, which
// can then be compared with another such sum.
proof fn add_own_width(columns: [ColumnState], index: Int, own: Int) {
  require 0 <= index < columns.size

  claim range_list(0, columns.size).sum(other => reserved_up_to(columns, other, index, own))
    == reserved_ahead(columns, index) + own

  sum_differs_at(
    range_list(0, columns.size),
    index,
    other => reserved_if_ahead(columns, other, index),
    other => reserved_up_to(columns, other, index, own),
  )
}

// If a column stays, so does every more important one. Any of those that has room has the width
// that it reserves.
proof fn more_important_columns_stay(columns: [ColumnState], a: Int, b: Int, space: Space) {
  claim if is_ahead(columns, a, b) and stays(columns, b, space) {
    stays(columns, a, space)
      and if has_room(columns, a, space) { width_in(columns, a, space) == reserved(columns, a) }
  }

  claim if is_ahead(columns, a, b) and has_room(columns, b, space) { has_room(columns, a, space) }

  those_behind_have_more_ahead(columns, a, b)
  those_behind_need_more(columns, a, b)
}

// A column only leaves once all the less important ones have.
pub proof fn columns_leave_in_order(columns: [ColumnState], space: Space) {
  claim every a in 0..columns.size {
    every b in 0..columns.size {
      if is_ahead(columns, a, b) and stays(columns, b, space) { stays(columns, a, space) }
    }
  } by {
    more_important_columns_stay(columns, a, b, space)
  }
}

proof fn those_behind_have_more_ahead(columns: [ColumnState], a: Int, b: Int) {
  claim if is_ahead(columns, a, b) {
    reserved_ahead(columns, a) + reserved(columns, a) <= reserved_ahead(columns, b)
  }

  if is_ahead(columns, a, b) { add_own_width(columns, a, reserved(columns, a)) }
}

// With room for all that the columns want, each of them stays and has what it reserves.
pub proof fn all_stay_given_room(columns: [ColumnState], space: Space) {
  claim if columns.sum(state => state.wanted_width()) <= space.room {
    every index, state in columns {
      has_room(columns, index, space) and width_in(columns, index, space) == state.reserved_width()
    }
  }
}

pub proof fn some_column_stays(columns: [ColumnState], space: Space) {
  claim columns.size == 0 or any index in 0..columns.size { has_room(columns, index, space) }

  if columns.size > 0 {
    first = most_important(columns, columns.size)
    prove reserved_ahead(columns, first) == 0
  }
}

// The index of the most important of the first `count` columns.
spec fn most_important(columns: [ColumnState], count: Int) -> Int {
  decreases count
  claim 0 <= result < max(count, 1)
  claim if count <= columns.size {
    every other in 0..count { not is_ahead(columns, other, result) }
  }

  if count <= 1 { return 0 }
  best = most_important(columns, count - 1)
  if is_ahead(columns, count - 1, best) { count - 1 } else { best }
}

pub spec fn shown_width(columns: [ColumnState], index: Int, space: Space) -> Int {
  if stays(columns, index, space) { width_in(columns, index, space) } else { 0 }
}

pub spec fn total_width(columns: [ColumnState], space: Space) -> Int {
  range_list(0, columns.size).sum(index => shown_width(columns, index, space))
}

pub spec fn is_last_to_stay(columns: [ColumnState], last: Int, space: Space) -> Bool {
  stays(columns, last, space) and every other in 0..columns.size {
    not (is_ahead(columns, last, other) and stays(columns, other, space))
  }
}

// Of the columns that stay, all but the least important have the width that they reserve, or less
// if they're only kept.
pub proof fn table_ends_with_the_last_to_stay(columns: [ColumnState], space: Space) {
  claim every last in 0..columns.size {
    if is_last_to_stay(columns, last, space) {
      most = reserved_ahead(columns, last) + width_in(columns, last, space)
      total_width(columns, space) <= most
        and if has_room(columns, last, space) { total_width(columns, space) == most }
    }
  } by {
    // Those ahead of it stay, and those behind it have left.
    prove every other in 0..columns.size {
      shown = shown_width(columns, other, space)
      other == last
        or shown == reserved_if_ahead(columns, other, last)
        or (shown < reserved_if_ahead(columns, other, last) and not has_room(columns, last, space))
    } by {
      more_important_columns_stay(columns, other, last, space)
    }

    // So the table is those ahead of it, and its own width.
    add_own_width(columns, last, width_in(columns, last, space))
  }
}

// If a column stays with no room for it, the table is wider than the room. This goes back to the
// most important such column, since those ahead of that one have all that they reserve.
pub proof fn no_room_means_overflow(columns: [ColumnState], index: Int, space: Space) {
  require stays(columns, index, space), not has_room(columns, index, space)
  decreases reserved_ahead(columns, index)

  claim total_width(columns, space) > space.room

  indexes = range_list(0, columns.size)
  earlier = indexes.find_where(other => {
    is_ahead(columns, other, index) and not has_room(columns, other, space)
  })

  if earlier is some(other) {
    those_behind_have_more_ahead(columns, other, index)
    no_room_means_overflow(columns, other, space)
  } else {
    prove every other in 0..columns.size {
      if is_ahead(columns, other, index) {
        shown_width(columns, other, space) == reserved(columns, other)
      }
    } by {
      more_important_columns_stay(columns, other, index, space)
    }

    minimum = columns[index].declared.min_width
    add_own_width(columns, index, minimum)
    sum_le(
      indexes,
      other => reserved_up_to(columns, other, index, minimum),
      other => shown_width(columns, other, space),
    )
  }
}

// A column only has less than it reserves if the table takes up all of the room.
pub proof fn only_a_full_table_is_squeezed(columns: [ColumnState], index: Int, space: Space) {
  spec is_squeezed =
    stays(columns, index, space) and width_in(columns, index, space) < reserved(columns, index)
  claim if is_squeezed { total_width(columns, space) >= space.room }

  if is_squeezed and not has_room(columns, index, space) {
    no_room_means_overflow(columns, index, space)
  } else if is_squeezed {
    table_ends_with_the_last_to_stay(columns, space)
  }
}

pub proof fn sum_is_less(count: Int, at: Int, f: fn(Int) -> Int, g: fn(Int) -> Int) {
  require 0 <= at < count, f(at) < g(at), every index in 0..count { f(index) <= g(index) }

  claim range_list(0, count).sum(f) < range_list(0, count).sum(g)
}
