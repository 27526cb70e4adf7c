// Decides which columns stay in the table, and the width that each of them is sure of.
//
// The columns reserve their widths in order of importance. The first one that can't have its own
// makes do with what's left, down to its minimum, and those after it have no room. One that can
// give way only reserves its minimum, and flexing.stet shares out the room that's left.
//
// A column with no room goes to the detail row, unless it's *kept*: all the columns would fit
// without the button, if it and the less important ones were at their minimums. That stops a change
// to its own width from hiding it, by pushing another out and so bringing in the button. A column
// that's only kept is as narrow as it may be. The table scrolls to make up the difference, and no
// more important column is squeezed for it.

part proofs/fitting, proofs/keeping

import ./column {
  ColumnState, Width, by_importance, is_ahead, is_by_importance, most_columns, widest,
}
import ./space { Space }

// Returns a width for each column, or none if it goes to the detail row.
pub fn fit(columns: [ColumnState], space: Space) -> List<Width?> {
  proved require columns.size <= most_columns

  claim result.size == columns.size
  claim every index in 0..columns.size { is_fitted(columns, index, result[index], space) }

  order = by_importance(columns)
  var widths = List<Width?>.filled(columns.size, none)
  var ahead = 0, behind = columns.sum(state => state.declared.min_width)
  proof needed_to_keep_the_first(columns, order)
  for rank, index in order {
    invariant ahead == order[..rank].sum(other => reserved(columns, other))
    invariant 0 <= ahead <= rank * widest
    invariant rank == order.size or ahead + behind == needed_to_keep(columns, order[rank])
    invariant every done in order[..rank] { is_fitted(columns, done, widths[done], space) }
    invariant every later in order[rank..] { widths[later] is none }

    proof sorted_prefix_is_ahead(columns, order, rank)
    proof needed_to_keep_the_next(columns, order, rank)
    proof keeping_needs_room_to_stay(columns, index)
    proof the_next_is_kept_if_any_is(columns, order, rank, space)

    state = columns[index]
    reserving = state.reserved_width()
    behind -= state.declared.min_width
    prove (behind > 0) == (rank + 1 < order.size)
    width = fitted_width(state, reserving, ahead, behind, space)
    prove is_fitted(columns, index, width, space)
    if width is none {
      // None of the less important ones stays either.
      prove every later in order[rank..] { not stays(columns, later, space) } by {
        more_important_columns_stay(columns, index, later, space)
      }

      break
    }

    widths[index] = width
    ahead += reserving
  }

  widths
}

// The column asks for `reserving`. The more important ones have reserved `ahead`, and the less
// important ones' minimums add up to `behind`.
fn fitted_width(
  state: ColumnState,
  reserving: Width,
  ahead: Int,
  behind: Int,
  space: Space,
) -> Width? {
  proved require 0 <= ahead <= (most_columns - 1) * widest, behind >= 0

  declared = state.declared
  available = space.room - ahead
  if available >= reserving or declared.always_shown { return reserving }

  // This asks for the minimum even if the width was set by hand, or else a column could vanish
  // while it's being dragged. The most important column stays so that there's a row to open.
  finds_room = available >= declared.min_width or ahead == 0
  without_button = available + space.button_width
  is_this_kept = without_button - declared.min_width >= behind
  is_next_kept = behind > 0 and without_button - reserving >= behind

  if not (finds_room or is_this_kept) { return none }
  if finds_room and is_next_kept { return reserving }
  state.manual_width else state.limited(available)
}

// The column has a width just if it stays, and it's the one that the rules give.
spec fn is_fitted(columns: [ColumnState], index: Int, fitted: Width?, space: Space) -> Bool {
  (fitted is not none) == stays(columns, index, space)
    and if fitted is some(width) {
      columns.get(index) is some(state)
        and state.allows(width)
        and width == width_in(columns, index, space)
    }
}

// Whether the column at `index` is in the table.
pub spec fn stays(columns: [ColumnState], index: Int, space: Space) -> Bool {
  has_room(columns, index, space) or is_kept(columns, index, space)
}

// Whether its minimum fits in the room that more important columns leave. There's always room for
// the most important column, and for one that's always shown.
pub spec fn has_room(columns: [ColumnState], index: Int, space: Space) -> Bool {
  ahead = reserved_ahead(columns, index)
  columns.get(index) is some(state)
    and (state.declared.always_shown
      or ahead == 0
      or ahead + state.declared.min_width <= space.room)
}

// Whether all the columns would fit without the button, with this one and the less important ones
// at their minimums. Their own widths have no say in it.
pub spec fn is_kept(columns: [ColumnState], index: Int, space: Space) -> Bool {
  0 <= index < columns.size and needed_to_keep(columns, index) <= space.room + space.button_width
}

spec fn is_ahead_of_kept(columns: [ColumnState], index: Int, space: Space) -> Bool {
  any other in 0..columns.size {
    is_ahead(columns, index, other) and is_kept(columns, other, space)
  }
}

// The width that a column is sure of if it stays. One that can be squeezed gets no more than the
// others left it, unless it's ahead of one that's kept.
pub spec fn width_in(columns: [ColumnState], index: Int, space: Space) -> Int {
  state = columns.get(index) else return 0
  if state.declared.always_shown or state.manual_width is not none { return state.wanted_width() }
  if not has_room(columns, index, space) { return state.declared.min_width }
  if is_ahead_of_kept(columns, index, space) { return state.reserved_width() }
  spare = space.room - reserved_ahead(columns, index)
  max(min(state.reserved_width(), spare), state.declared.min_width)
}

pub spec fn needed_to_keep(columns: [ColumnState], kept: Int) -> Int {
  range_list(0, columns.size).sum(index => needed_by(columns, index, kept))
}

spec fn needed_by(columns: [ColumnState], index: Int, kept: Int) -> Int {
  state = columns.get(index) else return 0
  if is_ahead(columns, index, kept) { state.reserved_width() } else { state.declared.min_width }
}

pub spec fn reserved_ahead(columns: [ColumnState], index: Int) -> Int {
  range_list(0, columns.size).sum(other => reserved_if_ahead(columns, other, index))
}

spec fn reserved_if_ahead(columns: [ColumnState], other: Int, index: Int) -> Int {
  if is_ahead(columns, other, index) { reserved(columns, other) } else { 0 }
}

pub spec fn reserved(columns: [ColumnState], index: Int) -> Int {
  if columns.get(index) is some(state) { state.reserved_width() } else { 0 }
}
