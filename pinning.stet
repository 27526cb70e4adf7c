// Decides which of the columns that ask to be pinned really are.

import ./column { ColumnState, outranks }
import ./placing { Placed, part_of }

// Pins as many columns as fit in `room`. It works inward from the table's two edges, so a column
// that's refused is next to the scrolling part, and joins it without changing places.
pub fn pin_within(edit placed: [Placed], columns: [ColumnState], room: Int) {
  require every each in placed { each.pin is none }
  proved require every each in placed { each.index < columns.size }

  claim pinned_total(placed) <= max(room, 0)
  claim differ_only_in_pins(placed, old placed)
  claim pins_are_at_the_ends(placed)
  claim has_no_room_for_more(placed, columns, room)
  claim every each in placed {
    each.pin is none or each.pin == columns[each.index].declared.pin
  }

  // The columns in start..end aren't pinned yet.
  var start = 0, end = placed.size, spare = room
  while start < end {
    invariant every position in 0..start { placed[position].pin == :left }
    invariant every position in start..end { placed[position].pin is none }
    invariant every position in end..placed.size { placed[position].pin == :right }
    invariant pinned_total(placed) == room - spare and spare >= min(room, 0)

    left = placed[start]
    right = placed[end - 1]
    can_pin_left = columns[left.index].declared.pin == :left and left.width <= spare
    can_pin_right = columns[right.index].declared.pin == :right and right.width <= spare

    if can_pin_left and (not can_pin_right or outranks(columns, left.index, right.index)) {
      spare -= left.width
      placed[start].pin = :left
      start += 1
    } else if can_pin_right {
      spare -= right.width
      placed[end - 1].pin = :right
      end -= 1
    } else {
      break
    }
  }
}

pub spec fn pinned_total(placed: [Placed]) -> Int {
  placed.sum(each => if each.pin is none { 0 } else { each.width })
}

pub spec fn differ_only_in_pins(a: [Placed], b: [Placed]) -> Bool {
  a.size == b.size and every position, each in a { each == Placed { ..b[position], pin: each.pin } }
}

pub spec fn pins_are_at_the_ends(placed: [Placed]) -> Bool {
  every later in 0..placed.size {
    every earlier in 0..later { part_of(placed[earlier].pin) <= part_of(placed[later].pin) }
  }
}

// If the outermost scrolling column on a side asked to be pinned there, it doesn't fit in `room`.
pub spec fn has_no_room_for_more(placed: [Placed], columns: [ColumnState], room: Int) -> Bool {
  every at, each in placed {
    if each.pin is none and pinned_total(placed) + each.width <= room {
      columns.get(each.index) is some(state) and match state.declared.pin {
        some(:left) => at > 0 and placed[at - 1].pin is none
        some(:right) => at + 1 < placed.size and placed[at + 1].pin is none
        none => true
      }
    }
  }
}
