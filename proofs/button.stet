part of button

spec fn is_by_importance(columns: [ColumnState], order: [Int]) -> Bool {
  is_permutation(order, range_list(0, columns.size)) and every later in 0..order.size {
    every earlier in 0..later { not is_ahead(columns, order[later], order[earlier]) }
  }
}

proof fn the_last_is_least_important(columns: [ColumnState], order: [Int]) {
  require is_by_importance(columns, order), order.size > 0

  claim order[order.size - 1] == least_important(columns, columns.size)

  least = least_important(columns, columns.size)
  prove range_list(0, columns.size)[least] == least
}

proof fn nothing_is_put_back_at_first(columns: [ColumnState], order: [Int]) {
  require is_by_importance(columns, order), order.size > 0

  claim order.sum(index => needed_by(columns, index, order[0]))
    == needed_before_drag(columns, order[0])
  claim every index in 0..columns.size { not is_ahead(columns, index, order[0]) }
}

proof fn one_more_is_put_back(columns: [ColumnState], order: [Int], rank: Int) {
  require is_by_importance(columns, order), 0 <= rank < order.size

  claim if rank + 1 < order.size {
    state = columns[order[rank]]
    needed_before_drag(columns, order[rank + 1]) - needed_before_drag(columns, order[rank])
      == if state.manual_width is some(width) { width - state.declared.min_width } else { 0 }
  }

  if rank + 1 < order.size {
    // Only the column at `rank` is ahead of the next one and not of this one.
    prove every index in 0..columns.size {
      index == order[rank]
        or is_ahead(columns, index, order[rank]) == is_ahead(columns, index, order[rank + 1])
    }

    sum_differs_at(
      range_list(0, columns.size),
      order[rank],
      index => needed_by(columns, index, order[rank]),
      index => needed_by(columns, index, order[rank + 1]),
    )
  }
}

proof fn later_drags_need_more(columns: [ColumnState], a: Int, b: Int) {
  claim if a == b or is_ahead(columns, a, b) {
    needed_before_drag(columns, a) <= needed_before_drag(columns, b)
  }
}

// All the columns need at least the room that any one of them does. For the last, it's the same.
proof fn all_need_more_than_one(columns: [ColumnState], index: Int) {
  require 0 <= index < columns.size

  spec last = least_important(columns, columns.size)
  claim room_to_stay(columns, index) <= needed_before_drag(columns, index)
  claim if index == last {
    room_to_stay(columns, index) == needed_before_drag(columns, index)
  }

  indexes = range_list(0, columns.size)
  minimum = columns[index].declared.min_width
  sum_differs_at(
    indexes,
    index,
    other => fitting.reserved_if_ahead(columns, other, index),
    other => fitting.reserved_if_ahead(columns, other, index)
      + if other == index { minimum } else { 0 },
  )
  sum_le(
    indexes,
    other => fitting.reserved_if_ahead(columns, other, index)
      + if other == index { minimum } else { 0 },
    other => needed_by(columns, other, index),
  )
}

pub proof fn widening_leaves_no_less(
  columns: [ColumnState],
  options: Options,
  narrow: Width,
  wide: Width,
) {
  require narrow <= wide

  claim narrow - width_taken(columns, options, narrow) <= wide - width_taken(columns, options, wide)
  claim fitting_room_in(columns, options, narrow) <= fitting_room_in(columns, options, wide)
}

// If the room was stretched to keep a column, then that one is the last to stay.
pub proof fn only_a_drag_stretches_the_room(
  columns: [ColumnState],
  options: Options,
  window: Width,
  last: Int,
) {
  require 0 <= last < columns.size

  spec room = fitting_room_in(columns, options, window)
  claim if fitting.is_last_to_stay(columns, last, room) {
    room == window - width_taken(columns, options, window) + options.scroll_allowance
      or columns[last].declared.always_shown
      or columns[last].manual_width is not none
  }

  prove every index in 0..columns.size {
    if is_ahead(columns, index, last) {
      room_to_stay(columns, index) <= reserved_ahead(columns, last)
    }
  }
}

pub proof fn a_dragged_column_stays(
  before: [ColumnState],
  after: [ColumnState],
  options: Options,
  dragged: Int,
  window: Width,
) {
  require 0 <= dragged < before.size, after.size == before.size
  require after[dragged].manual_width is not none
  require every index, state in before {
    after[index].declared == state.declared and (index == dragged or after[index] == state)
  }

  claim reserved_ahead(after, dragged) == reserved_ahead(before, dragged)
  claim if fitting.stays(before, dragged, fitting_room_in(before, options, window)) {
    fitting.stays(after, dragged, fitting_room_in(after, options, window))
  }

  full_room = window + options.scroll_allowance
  last = least_important(before, before.size)
  prove least_important(after, after.size) == last
  prove reserved_ahead(after, dragged) == reserved_ahead(before, dragged)
  prove needed_before_drag(after, dragged) <= needed_before_drag(before, dragged)

  // It may have stayed for its own drag or a less important one's, or because they all did.
  prove every other in 0..before.size {
    if room_to_stay(before, dragged) <= room_to_stay(before, other) {
      needed_before_drag(before, dragged) <= needed_before_drag(before, other)
    }
  } by {
    fitting.those_behind_have_more_ahead(before, other, dragged)
    later_drags_need_more(before, dragged, other)
  }

  later_drags_need_more(before, dragged, last)
  all_need_more_than_one(before, last)
  fitting.those_behind_have_more_ahead(before, dragged, last)
}
