// Divides the window between the columns and the button that opens the detail row.

part proofs/button

import ./column { ColumnState, Width, by_importance, is_ahead, is_by_importance, most_columns }
import ./fitting { reserved_ahead, reserved_up_to }
import ./options { Options }
import ./space { Space }

pub fn divide(columns: [ColumnState], options: Options, window: Width) -> Space {
  proved require columns.size <= most_columns

  claim result == space_in(columns, options, window)

  // There's only a button if a column would be in the detail row even without it.
  full_room = window + options.scroll_allowance
  if options.button_width == 0
      or fitting.fit(columns, full_room, full_room).all(width => width is not none) {
    return Space { button_width: 0, viewport: window, room: full_room, fitting_room: full_room }
  }

  button_width = min(options.button_width, window)
  room = full_room - button_width
  fitting_room = max(room, room_for_kept(columns, full_room))
  Space { button_width, viewport: window - button_width, room, fitting_room }
}

// Widening a column can push another out and bring in the button, which mustn't then push out the
// wider one. This starts with every column at its minimum, and puts back what they reserve in order
// of importance. While they all still fit in `full_room`, the next one is kept. Returns the least
// room in which the last of those stays, or 0 if there's none.
fn room_for_kept(columns: [ColumnState], full_room: Int) -> Int {
  proved require columns.size <= most_columns, full_room >= 0

  claim result == least_room_for_kept(columns, full_room, columns.size)

  order = by_importance(columns)
  proof nothing_is_put_back_at_first(columns, order)
  var spare = full_room - columns.sum(state => state.declared.min_width)
  var taken = 0, room = 0
  for rank, index in order {
    invariant taken == order[..rank].sum(other => fitting.reserved(columns, other))
    invariant rank == order.size or spare == full_room - needed_to_keep(columns, order[rank])
    invariant 0 <= room <= taken
    invariant room == 0 or any other in 0..columns.size {
      is_kept(columns, other, full_room) and room == room_to_stay(columns, other)
    }

    invariant every done in order[..rank] { room_to_stay(columns, done) <= room }

    proof fitting.sorted_prefix_is_ahead(columns, order, rank)
    proof one_more_is_put_back(columns, order, rank)
    if spare < 0 {
      prove every later in order[rank..] { needed_to_keep(columns, later) > full_room } by {
        those_behind_need_more(columns, index, later)
      }

      break
    }

    state = columns[index]
    room = taken + state.declared.min_width
    spare -= state.reserved_width() - state.declared.min_width
    taken += state.reserved_width()
  }

  room
}

pub spec fn space_in(columns: [ColumnState], options: Options, window: Width) -> Space {
  button_width = width_taken(columns, options, window)
  Space {
    button_width,
    viewport: window - button_width,
    room: window - button_width + options.scroll_allowance,
    fitting_room: fitting_room_in(columns, options, window),
  }
}

pub spec fn width_taken(columns: [ColumnState], options: Options, window: Width) -> Int {
  if all_stay(columns, window + options.scroll_allowance) {
    0
  } else {
    min(options.button_width, window)
  }
}

pub spec fn all_stay(columns: [ColumnState], room: Int) -> Bool {
  every index in 0..columns.size { fitting.stays(columns, index, room) }
}

// Whether all the columns would fit in `full_room`, with this one and the less important ones at
// their minimums. Their own widths have no say in it.
pub spec fn is_kept(columns: [ColumnState], index: Int, full_room: Int) -> Bool {
  0 <= index < columns.size and needed_to_keep(columns, index) <= full_room
}

spec fn needed_to_keep(columns: [ColumnState], kept: Int) -> Int {
  range_list(0, columns.size).sum(index => needed_by(columns, index, kept))
}

spec fn needed_by(columns: [ColumnState], index: Int, kept: Int) -> Int {
  state = columns.get(index) else return 0
  if is_ahead(columns, index, kept) { state.reserved_width() } else { state.declared.min_width }
}

// The room that the button leaves, or just enough more for every column that's kept.
pub spec fn fitting_room_in(columns: [ColumnState], options: Options, window: Width) -> Int {
  opaque
  spec full_room = window + options.scroll_allowance
  claim full_room - width_taken(columns, options, window) <= result <= full_room

  max(
    window + options.scroll_allowance - width_taken(columns, options, window),
    least_room_for_kept(columns, window + options.scroll_allowance, columns.size),
  )
}

// The least room in which those of the first `count` columns stay that are kept.
spec fn least_room_for_kept(columns: [ColumnState], full_room: Int, count: Int) -> Int {
  decreases count
  claim 0 <= result <= max(full_room, 0)
  claim every index in 0..count {
    if is_kept(columns, index, full_room) { room_to_stay(columns, index) <= result }
  }

  claim result == 0 or any index in 0..count {
    is_kept(columns, index, full_room) and result == room_to_stay(columns, index)
  }

  if count <= 0 { return 0 }
  others = least_room_for_kept(columns, full_room, count - 1)
  if not is_kept(columns, count - 1, full_room) { return others }
  proof keeping_needs_room_to_stay(columns, count - 1)
  max(others, room_to_stay(columns, count - 1))
}

spec fn room_to_stay(columns: [ColumnState], index: Int) -> Int {
  state = columns.get(index) else return 0
  reserved_ahead(columns, index) + state.declared.min_width
}
