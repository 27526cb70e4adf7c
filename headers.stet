// Works out the spans of grouped headers.

import ./column { ColumnState, Side }
import ./layout { Placed }

// A group's header, over neighboring columns of the table.
pub data Span {
  label: Text,
  first: Size,  // The position of its leftmost column in the layout's table.
  count: Size,
  offset: Int,
  width: Int,
  pin: Side?,
}

// Returns a row of spans for each level of grouping in the table, outermost first.
pub fn header_rows(placed: [Placed], columns: [ColumnState]) -> List<List<Span>> {
  var rows = List<List<Span>>()
  for position, current in placed {
    groups = columns[current.index].declared.groups

    // A span can't be part pinned and part scrolling, so a group is split where the pins end.
    continued = if position > 0 and placed[position - 1].pin == current.pin {
      shared_depth(columns[placed[position - 1].index].declared.groups, groups)
    } else {
      0
    }

    rows.grow_to(groups.size, [])
    for depth, label in groups {
      edit row = rows[depth]
      if depth >= continued {
        row.push(Span {
          label,
          first: position,
          count: 0,
          offset: current.offset,
          width: 0,
          pin: current.pin,
        })
      }

      edit span = row[row.size - 1]
      span.count += 1
      span.width += current.width
    }
  }

  rows
}

// Counts the levels, from the outermost, at which two columns are in the same group.
fn shared_depth(a: [Text], b: [Text]) -> Size {
  var depth = 0
  while depth < a.size and depth < b.size and a[depth] == b[depth] { depth += 1 }
  depth
}
