// Divides the window between the columns and the button that opens the detail row.

part proofs/button

import ./column { ColumnState, Width, by_importance, most_columns }
import ./fitting { is_ahead, reserved_ahead }
import ./layout { Options }

pub data Space {
  button_width: Width,
  viewport: Width,  // What the button leaves.
  room: Int,        // That, plus the scroll allowance.
  // Decides which columns stay. It's only more than `room` to keep one for a drag.
  fitting_room: Int,
} where viewport <= room <= fitting_room

pub fn divide(columns: [ColumnState], options: Options, window: Width) -> Space {
  proved require columns.size <= most_columns

  claim result == space_in(columns, options, window)

  // There's only a button if a column would be in the detail row even without it.
  full_room = window + options.scroll_allowance
  if options.button_width == 0 or fitting.fit(columns, full_room).all(width => width is not none) {
    return Space { button_width: 0, viewport: window, room: full_room, fitting_room: full_room }
  }

  button_width = min(options.button_width, window)
  room = full_room - button_width
  fitting_room = max(room, room_for_drags(columns, full_room))
  Space { button_width, viewport: window - button_width, room, fitting_room }
}

// A drag that pushes a column out brings in the button, which mustn't then push out the dragged
// one. This starts with every hand-set width at its minimum, and puts them back in order of
// importance. While all the columns still fit in `full_room`, the next one's drag could have begun
// with no button. Returns the least room in which the last of those stays, or 0 if there's none.
fn room_for_drags(columns: [ColumnState], full_room: Int) -> Int {
  proved require columns.size <= most_columns

  claim result == least_room_for_drags(columns, full_room, columns.size)

  order = by_importance(columns)
  last = order.last() else return 0
  proof the_last_is_least_important(columns, order)
  proof nothing_is_put_back_at_first(columns, order)
  var needed_by_all = order.sum(index => width_before_drag(columns[index], is_last: index == last))
  var taken = 0, room = 0
  for rank, index in order {
    invariant taken == order[..rank].sum(other => fitting.reserved(columns, other))
    invariant rank == order.size or needed_by_all == needed_before_drag(columns, order[rank])
    invariant 0 <= room <= taken
    invariant room == 0 or any other in 0..columns.size {
      could_be_dragged(columns, other, full_room) and room == room_to_stay(columns, other)
    }

    invariant every done in order[..rank] {
      if could_be_dragged(columns, done, full_room) { room_to_stay(columns, done) <= room }
    }

    proof fitting.sorted_prefix_is_ahead(columns, order, rank)
    proof one_more_is_put_back(columns, order, rank)
    if needed_by_all > full_room {
      prove every later in order[rank..] { needed_before_drag(columns, later) > full_room } by {
        later_drags_need_more(columns, index, later)
      }

      break
    }

    state = columns[index]
    if state.manual_width is some(width) {
      room = taken + state.declared.min_width
      needed_by_all += width - state.declared.min_width
    }

    taken += state.reserved_width()
  }

  room
}

// The least important column only needs its minimum in order to stay.
fn width_before_drag(state: ColumnState, is_last: Bool) -> Width {
  if is_last or state.manual_width is not none {
    state.declared.min_width
  } else {
    state.reserved_width()
  }
}

pub spec fn space_in(columns: [ColumnState], options: Options, window: Width) -> Space {
  button_width = width_taken(columns, options, window)
  Space {
    button_width,
    viewport: window - button_width,
    room: window - button_width + options.scroll_allowance,
    fitting_room: fitting_room_in(columns, options, window),
  }
}

pub spec fn width_taken(columns: [ColumnState], options: Options, window: Width) -> Int {
  if all_stay(columns, window + options.scroll_allowance) {
    0
  } else {
    min(options.button_width, window)
  }
}

pub spec fn all_stay(columns: [ColumnState], room: Int) -> Bool {
  every index in 0..columns.size { fitting.stays(columns, index, room) }
}

// The room that the button leaves, or just enough more for any column that could be in a drag.
pub spec fn fitting_room_in(columns: [ColumnState], options: Options, window: Width) -> Int {
  opaque
  spec full_room = window + options.scroll_allowance
  claim full_room - width_taken(columns, options, window) <= result <= full_room

  max(
    window + options.scroll_allowance - width_taken(columns, options, window),
    least_room_for_drags(columns, window + options.scroll_allowance, columns.size),
  )
}

// The least room in which those of the first `count` columns stay that could be in a drag.
spec fn least_room_for_drags(columns: [ColumnState], full_room: Int, count: Int) -> Int {
  decreases count
  claim 0 <= result <= max(full_room, 0)
  claim every index in 0..count {
    if could_be_dragged(columns, index, full_room) { room_to_stay(columns, index) <= result }
  }

  claim result == 0 or any index in 0..count {
    could_be_dragged(columns, index, full_room) and result == room_to_stay(columns, index)
  }

  if count <= 0 { return 0 }
  others = least_room_for_drags(columns, full_room, count - 1)
  if not could_be_dragged(columns, count - 1, full_room) { return others }
  proof all_need_more_than_one(columns, count - 1)
  max(others, room_to_stay(columns, count - 1))
}

spec fn room_to_stay(columns: [ColumnState], index: Int) -> Int {
  state = columns.get(index) else return 0
  reserved_ahead(columns, index) + state.declared.min_width
}

spec fn could_be_dragged(columns: [ColumnState], index: Int, full_room: Int) -> Bool {
  columns.get(index) is some(state)
    and state.manual_width is not none
    and needed_before_drag(columns, index) <= full_room
}

// The room in which all the columns would stay, if every hand-set width but those of the columns
// ahead of `dragged` were at its minimum.
spec fn needed_before_drag(columns: [ColumnState], dragged: Int) -> Int {
  range_list(0, columns.size).sum(index => needed_by(columns, index, dragged))
}

spec fn needed_by(columns: [ColumnState], index: Int, dragged: Int) -> Int {
  state = columns.get(index) else return 0
  is_undone = state.manual_width is not none and not is_ahead(columns, index, dragged)
  if is_undone or index == least_important(columns, columns.size) {
    state.declared.min_width
  } else {
    state.reserved_width()
  }
}

// The index of the least important of the first `count` columns.
spec fn least_important(columns: [ColumnState], count: Int) -> Int {
  decreases count
  claim 0 <= result < max(count, 1)
  claim if count <= columns.size {
    every other in 0..count { not is_ahead(columns, result, other) }
  }

  if count <= 1 { return 0 }
  least = least_important(columns, count - 1)
  if is_ahead(columns, least, count - 1) { count - 1 } else { least }
}
