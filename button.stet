// Divides the window between the columns and the button that opens the detail row.

import ./column { ColumnState, Width, by_importance, most_columns }
import ./fitting
import ./layout { Options }

pub data Space {
  button_width: Width,
  viewport: Width,  // What the button leaves.
  room: Int,        // That, plus the scroll allowance.
  // Decides which columns stay. It's only more than `room` to keep one for a drag.
  fitting_room: Int,
} where viewport <= room <= fitting_room

pub fn divide(columns: [ColumnState], options: Options, window: Width) -> Space {
  proved require columns.size <= most_columns

  // There's only a button if a column would be in the detail row even without it.
  full_room = window + options.scroll_allowance
  if options.button_width == 0 or fitting.fit(columns, full_room).all(width => width is not none) {
    return Space { button_width: 0, viewport: window, room: full_room, fitting_room: full_room }
  }

  button_width = min(options.button_width, window)
  room = full_room - button_width
  fitting_room = max(room, room_for_drags(columns, full_room))
  Space { button_width, viewport: window - button_width, room, fitting_room }
}

// A drag that pushes a column out brings in the button, which mustn't then push out the dragged
// one. This starts with every hand-set width at its minimum, and puts them back in order of
// importance. While all the columns still fit in `full_room`, the next one's drag could have begun
// with no button. Returns the least room in which the last of those stays, or 0 if there's none.
fn room_for_drags(columns: [ColumnState], full_room: Int) -> Int {
  proved require columns.size <= most_columns

  order = by_importance(columns)
  last = order.last() else return 0
  var needed_by_all = order.sum(index => width_before_drag(columns[index], is_last: index == last))
  var taken = 0, room = 0
  for index in order {
    if needed_by_all > full_room { break }

    state = columns[index]
    if state.manual_width is some(width) {
      room = taken + state.declared.min_width
      needed_by_all += width - state.declared.min_width
    }

    taken += state.reserved_width()
  }

  room
}

// The least important column only needs its minimum in order to stay.
fn width_before_drag(state: ColumnState, is_last: Bool) -> Width {
  if is_last or state.manual_width is not none {
    state.declared.min_width
  } else {
    state.reserved_width()
  }
}
