// Decides which columns stay in the table, and the width that each of them is sure of.
//
// The columns reserve their widths in order of importance. The first one that can't have its own
// makes do with what's left, down to its minimum, and those after it go to the detail row. One that
// can give way only reserves its minimum, and flexing.stet shares out the room that's left.

part proofs/fitting

import ./column { ColumnState, Width, by_importance, is_ahead, is_by_importance, most_columns }

// Returns a width for each column, or none if it goes to the detail row. The columns stay as if
// they had `fitting_room`, but one that wouldn't stay in `room` is as narrow as it may be.
pub fn fit(columns: [ColumnState], room: Int, fitting_room: Int) -> List<Width?> {
  proved require columns.size <= most_columns, 0 <= room <= fitting_room

  claim result.size == columns.size
  claim every index, state in columns {
    (result[index] is not none) == stays(columns, index, fitting_room)
      and if result[index] is some(width) {
        state.allows(width) and width == width_in(columns, index, room, fitting_room)
      }
  }

  taken = room_taken_ahead(columns)
  List.filled_by(columns.size, index => {
    fitted_width(columns[index], taken[index], room, fitting_room)
  })
}

// Returns, for each column, the total width that the more important ones reserve.
fn room_taken_ahead(columns: [ColumnState]) -> List<Int> {
  proved require columns.size <= most_columns

  claim result.size == columns.size
  claim every index in 0..columns.size { result[index] == reserved_ahead(columns, index) }

  order = by_importance(columns)
  var taken = List.filled(columns.size, 0), total = 0
  for rank, index in order {
    invariant total == order[..rank].sum(other => reserved(columns, other))
    invariant every done in order[..rank] { taken[done] == reserved_ahead(columns, done) }

    proof sorted_prefix_is_ahead(columns, order, rank)
    taken[index] = total
    total += columns[index].reserved_width()
  }

  taken
}

fn fitted_width(state: ColumnState, taken: Int, room: Int, fitting_room: Int) -> Width? {
  proved require taken >= 0, 0 <= room <= fitting_room

  declared = state.declared
  if declared.always_shown { return state.wanted_width() }

  // This asks for the minimum even if the width was set by hand, or else a column could vanish
  // while it's being dragged. The most important column stays so that there's a row to open.
  is_most_important = taken == 0
  if room - taken < declared.min_width and not is_most_important {
    if fitting_room - taken < declared.min_width { return none }
    return state.manual_width else declared.min_width
  }

  state.manual_width else state.limited(min(state.reserved_width(), fitting_room - taken))
}

// Whether the column at `index` is in the table when there's that much room.
pub spec fn stays(columns: [ColumnState], index: Int, room: Int) -> Bool {
  ahead = reserved_ahead(columns, index)
  columns.get(index) is some(state)
    and (state.declared.always_shown or ahead == 0 or ahead + state.declared.min_width <= room)
}

// The width that a column is sure of if it stays. One that can be squeezed gets no more than the
// others left it.
pub spec fn width_in(columns: [ColumnState], index: Int, room: Int, fitting_room: Int) -> Int {
  state = columns.get(index) else return 0
  if state.declared.always_shown or state.manual_width is not none { return state.wanted_width() }
  if not stays(columns, index, room) { return state.declared.min_width }
  left = fitting_room - reserved_ahead(columns, index)
  max(min(state.reserved_width(), left), state.declared.min_width)
}

pub spec fn reserved_ahead(columns: [ColumnState], index: Int) -> Int {
  range_list(0, columns.size).sum(other => reserved_if_ahead(columns, other, index))
}

pub spec fn reserved_if_ahead(columns: [ColumnState], other: Int, index: Int) -> Int {
  if is_ahead(columns, other, index) { reserved(columns, other) } else { 0 }
}

pub spec fn reserved(columns: [ColumnState], index: Int) -> Int {
  if columns.get(index) is some(state) { state.reserved_width() } else { 0 }
}
