// Decides which columns stay in the table, and how wide they are.
//
// The columns take the width that they want in order of importance. The first one that can't have
// it makes do with what's left, down to its minimum, and those after it go to the detail row.

import ./column { ColumnState, Width, outranks }

// Returns a width for each column, or none if it goes to the detail row.
pub fn fit(columns: [ColumnState], room: Int) -> List<Width?> {
  taken = room_taken_ahead(columns)
  List.filled_by(columns.size, index => fitted_width(columns[index], taken[index], room))
}

// Returns, for each column, the total width that the more important ones want.
fn room_taken_ahead(columns: [ColumnState]) -> List<Int> {
  var by_importance = List.filled_by(columns.size, index => index)
  by_importance.sort_with((a, b) => outranks(columns, a, b))

  var taken = List.filled(columns.size, 0), total = 0
  for index in by_importance {
    taken[index] = total
    total += columns[index].wanted_width()
  }

  taken
}

fn fitted_width(state: ColumnState, taken: Int, room: Int) -> Width? {
  declared = state.declared
  if declared.always_shown { return state.wanted_width() }

  // This asks for the minimum even if the width was set by hand, or else a column could vanish
  // while it's being dragged. The most important column stays so that there's a row to open.
  is_most_important = taken == 0
  if room - taken < declared.min_width and not is_most_important { return none }
  state.manual_width else declared.limited(min(state.wanted_width(), room - taken))
}
