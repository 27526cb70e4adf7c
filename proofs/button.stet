part of button

proof fn nothing_is_put_back_at_first(columns: [ColumnState], order: [Int]) {
  require is_by_importance(columns, order)

  claim if order.size > 0 {
    columns.sum(state => state.declared.min_width) == needed_to_keep(columns, order[0])
  }

  if order.size > 0 {
    prove every index in 0..columns.size { not is_ahead(columns, index, order[0]) }
  }
}

proof fn one_more_is_put_back(columns: [ColumnState], order: [Int], rank: Int) {
  require is_by_importance(columns, order), 0 <= rank < order.size

  claim if rank + 1 < order.size {
    state = columns[order[rank]]
    needed_to_keep(columns, order[rank + 1]) - needed_to_keep(columns, order[rank])
      == state.reserved_width() - state.declared.min_width
  }

  if rank + 1 < order.size {
    // Only the column at `rank` is ahead of the next one and not of this one.
    prove every index in 0..columns.size {
      index == order[rank]
        or is_ahead(columns, index, order[rank]) == is_ahead(columns, index, order[rank + 1])
    }
  }
}

proof fn those_behind_need_more(columns: [ColumnState], a: Int, b: Int) {
  claim if a == b or is_ahead(columns, a, b) {
    needed_to_keep(columns, a) <= needed_to_keep(columns, b)
  }
}

// Keeping a column needs the room in which it would stay, and the minimums of any behind it too.
proof fn keeping_needs_room_to_stay(columns: [ColumnState], index: Int) {
  require 0 <= index < columns.size

  claim room_to_stay(columns, index) <= needed_to_keep(columns, index)
  claim if every other in 0..columns.size { not is_ahead(columns, index, other) } {
    room_to_stay(columns, index) == needed_to_keep(columns, index)
  }

  claim every behind in 0..columns.size {
    if is_ahead(columns, index, behind) {
      room_to_stay(columns, index) < needed_to_keep(columns, index)
    }
  } by {
    fitting.sum_is_less(
      columns.size,
      behind,
      other => reserved_up_to(columns, other, index, columns[index].declared.min_width),
      other => needed_by(columns, other, index),
    )
  }

  fitting.add_own_width(columns, index, columns[index].declared.min_width)
}

pub proof fn widening_leaves_no_less(
  columns: [ColumnState],
  options: Options,
  narrow: Width,
  wide: Width,
) {
  require narrow <= wide

  claim narrow - width_taken(columns, options, narrow) <= wide - width_taken(columns, options, wide)
  claim fitting_room_in(columns, options, narrow) <= fitting_room_in(columns, options, wide)
}

// The index of the least important of the first `count` columns.
spec fn least_important(columns: [ColumnState], count: Int) -> Int {
  decreases count
  claim 0 <= result < max(count, 1)
  claim if count <= columns.size {
    every other in 0..count { not is_ahead(columns, result, other) }
  }

  if count <= 1 { return 0 }
  least = least_important(columns, count - 1)
  if is_ahead(columns, least, count - 1) { count - 1 } else { least }
}

// A column stays just if it's kept or the button leaves it room. That's so even if the button's
// width is taken off when there's no button, since any column that then lacks room is kept.
pub proof fn stays_by_room_or_is_kept(
  columns: [ColumnState],
  options: Options,
  window: Width,
  index: Int,
) {
  require 0 <= index < columns.size

  spec full_room = window + options.scroll_allowance
  spec stays = fitting.stays(columns, index, fitting_room_in(columns, options, window))
  spec kept = is_kept(columns, index, full_room)
  claim stays
    == (kept or fitting.stays(columns, index, full_room - width_taken(columns, options, window)))
  claim stays
    == (kept or fitting.stays(columns, index, full_room - min(options.button_width, window)))

  // The room that's stretched for one column only lets in those ahead of it, which are kept too.
  prove every other in 0..columns.size {
    if room_to_stay(columns, index) <= room_to_stay(columns, other) {
      needed_to_keep(columns, index) <= needed_to_keep(columns, other)
    }
  } by {
    fitting.those_behind_have_more_ahead(columns, other, index)
    those_behind_need_more(columns, index, other)
  }

  // With no button the least important column stays, and this one needs no more than that does.
  last = least_important(columns, columns.size)
  those_behind_need_more(columns, index, last)
  keeping_needs_room_to_stay(columns, last)
  fitting.those_behind_have_more_ahead(columns, index, last)
}

// If the room was stretched to keep a column, then that one is the last to stay, and it doesn't
// reach the end of the full room.
pub proof fn only_keeping_stretches_the_room(
  columns: [ColumnState],
  options: Options,
  window: Width,
  last: Int,
) {
  require 0 <= last < columns.size

  spec full_room = window + options.scroll_allowance
  spec room = full_room - width_taken(columns, options, window)
  spec fitting_room = fitting_room_in(columns, options, window)
  claim if fitting.is_last_to_stay(columns, last, fitting_room) {
    if fitting.stays(columns, last, room) {
      fitting_room == room
        or columns[last].declared.always_shown
        or fitting_room == columns[last].declared.min_width
    } else {
      room_to_stay(columns, last) < full_room
    }
  }

  prove every index in 0..columns.size {
    if is_ahead(columns, index, last) {
      room_to_stay(columns, index) <= reserved_ahead(columns, last)
    }
  } by {
    fitting.those_behind_have_more_ahead(columns, index, last)
  }

  // There's a button, so some column is hidden, and its minimum is part of the full room.
  stays_by_room_or_is_kept(columns, options, window, last)
  keeping_needs_room_to_stay(columns, last)

  prove every index in 0..columns.size {
    if is_ahead(columns, index, last) and fitting.stays(columns, last, full_room) {
      fitting.stays(columns, index, full_room)
    }
  }
}

// A column that stays still does if only it and less important ones change their widths, or if it
// moves up the ranking.
pub proof fn less_ahead_hides_nothing(
  before: [ColumnState],
  after: [ColumnState],
  options: Options,
  window: Width,
  index: Int,
) {
  require 0 <= index < before.size, after.size == before.size
  require after[index].declared.always_shown == before[index].declared.always_shown
  require every other in 0..before.size {
    after[other].declared.min_width == before[other].declared.min_width
      and if is_ahead(after, other, index) {
        is_ahead(before, other, index)
          and after[other].reserved_width() == before[other].reserved_width()
      }
  }

  claim if fitting.stays(before, index, fitting_room_in(before, options, window)) {
    fitting.stays(after, index, fitting_room_in(after, options, window))
  }

  prove reserved_ahead(after, index) <= reserved_ahead(before, index)
  prove needed_to_keep(after, index) <= needed_to_keep(before, index)

  stays_by_room_or_is_kept(before, options, window, index)
  stays_by_room_or_is_kept(after, options, window, index)
}
