// Lines up the columns that stay in the table, and lists the others for the detail row.

part proofs/placing

import ./column { ColumnState, Side, Width, most_columns, widest }
import ./flexing { width_or_zero }

// A column in the table.
pub data Placed {
  id: Text,
  index: Size,  // Its position among the declared columns.
  offset: Int,  // The distance from the table's left edge to its own, before any scrolling.
  width: Width,
  pin: Side? = none,  // This is none if the column scrolls, even if it asked to be pinned.
}

// A column in the detail row.
pub data Hidden {
  id: Text,
  index: Size,  // Its position among the declared columns.
}

// Lines up the columns that have a width: those for the left side, the unpinned, and those for the
// right, each in the order that they were declared.
pub fn place(columns: [ColumnState], widths: [Width?]) -> List<Placed> {
  require widths.size == columns.size
  proved require columns.size <= most_columns

  claim every index in 0..columns.size {
    result.count(each => each.index == index) == Int(widths[index] is not none)
  }

  claim every each in result { is_placed_from(each, columns, widths) }
  claim result.size <= columns.size
  claim right_edge(result) == flexing.total(widths)
  claim lie_side_by_side(result)
  claim are_in_order(result, columns)

  var placed = List<Placed>(), offset = 0
  pins = [some(Side.left), none, some(Side.right)]
  for part, pin in pins {
    invariant every each in placed { rank_of(each, columns).0 < part }
    invariant offset == width_before(columns, widths, part, 0)
    invariant placed.size <= columns.count(each => part_of(each.declared.pin) < part)
    invariant 0 <= offset <= placed.size * widest

    for index, state in columns {
      invariant every other in 0..columns.size {
        placed.count(each => each.index == other) == Int(
          widths[other] is not none
            and part_of(columns[other].declared.pin) < part + Int(other < index)
        )
      }

      invariant lie_side_by_side(placed) and offset == right_edge(placed)
      invariant offset == width_before(columns, widths, part, index)
      invariant are_in_order(placed, columns)

      // No column is placed twice, so the offset can't overflow.
      invariant placed.size
        <= columns.count(each => part_of(each.declared.pin) < part)
          + columns[..index].count(each => part_of(each.declared.pin) == part)
      invariant 0 <= offset <= placed.size * widest

      // So this column belongs after all that have been placed.
      invariant every each in placed { rank_of(each, columns) < (part, index) }

      proof one_more_width(columns, widths, part, index)
      if state.declared.pin == pin and widths[index] is some(width) {
        proof not_all_are_placed(columns, part, index)
        placed.push(Placed { id: state.declared.id, index, offset, width })
        offset += width
      }
    }
  }

  placed
}

pub fn detail_row(columns: [ColumnState], widths: [Width?]) -> List<Hidden> {
  require widths.size == columns.size

  claim every index in 0..columns.size {
    result.count(each => each.index == index) == Int(widths[index] is none)
  }

  claim every each in result {
    each.index < columns.size and each.id == columns[each.index].declared.id
  }

  claim every at in 1..result.size { result[at - 1].index < result[at].index }
  claim result.is_empty() == every index in 0..columns.size { widths[index] is not none }

  var detail = List<Hidden>()
  for index, state in columns {
    // Each hidden column so far is listed once.
    invariant every other in 0..columns.size {
      detail.count(each => each.index == other) == Int(other < index and widths[other] is none)
    }

    invariant every each in detail { each.index < index }

    if widths[index] is none { detail.push(Hidden { id: state.declared.id, index }) }
  }

  detail
}

pub spec fn part_of(pin: Side?) -> Int {
  match pin {
    some(:left) => 0
    none => 1
    some(:right) => 2
  }
}

// Those that ask for the left come first and those for the right last, each in declared order.
pub spec fn are_in_order(placed: [Placed], columns: [ColumnState]) -> Bool {
  every at in 1..placed.size {
    rank_of(placed[at - 1], columns) < rank_of(placed[at], columns)
  }
}

spec fn rank_of(placed: Placed, columns: [ColumnState]) -> (Int, Int) {
  state = columns.get(placed.index) else return (0, 0)
  (part_of(state.declared.pin), placed.index)
}

spec fn is_placed_from(placed: Placed, columns: [ColumnState], widths: [Width?]) -> Bool {
  placed.index < min(columns.size, widths.size)
    and placed.id == columns[placed.index].declared.id
    and widths[placed.index] == placed.width
    and placed.pin is none
}

// Each column starts where the one before it ends, and the first starts at 0.
pub spec fn lie_side_by_side(placed: [Placed]) -> Bool {
  every position, each in placed { each.offset == right_edge(placed[..position]) }
}

pub spec fn right_edge(placed: [Placed]) -> Int {
  if placed.size == 0 {
    0
  } else {
    placed[placed.size - 1].offset + placed[placed.size - 1].width
  }
}
