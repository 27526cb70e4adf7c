// Works out the spans of grouped headers.

import ./column { ColumnState, Side, most_columns }
import ./placing { Placed }

// A group's header, over neighboring columns of the table.
pub data Span {
  label: Text,
  first: Size,  // The position of its leftmost column in the layout's table.
  count: Size,
  offset: Int,
  width: Int,
  pin: Side?,
}

// Returns a row of spans for each level of grouping in the table, outermost first.
pub fn header_rows(placed: [Placed], columns: [ColumnState]) -> List<List<Span>> {
  proved require every each in placed { each.index < columns.size }
  proved require placed.size <= most_columns

  claim are_headers_of(result, placed, columns)

  var rows = List<List<Span>>()
  for position, current in placed {
    invariant every at in 0..position { groups_at(placed, columns, at).size <= rows.size }

    // Each row has the spans of the columns so far.
    invariant every depth, row in rows {
      row.size > 0 and spans_cover(row, depth, placed, columns, position)
    }

    groups = columns[current.index].declared.groups

    // A span can't be part pinned and part scrolling, so a group is split where the pins end.
    continued = if position > 0 and placed[position - 1].pin == current.pin {
      shared_depth(columns[placed[position - 1].index].declared.groups, groups)
    } else {
      0
    }

    prove every depth in 0..groups.size {
      joins_previous(placed, columns, position, depth) == (depth < continued)
    }

    spec before = rows
    rows.grow_to(groups.size, [])
    for depth, label in groups {
      // The rows above `depth` have taken in this column, and the rest haven't yet.
      invariant rows.size == max(before.size, groups.size)
      invariant every level in 0..depth {
        rows[level].size > 0 and spans_cover(rows[level], level, placed, columns, position + 1)
      }

      invariant every level in depth..rows.size {
        (level >= before.size or rows[level].size > 0)
          and spans_cover(rows[level], level, placed, columns, position)
      }

      edit row = rows[depth]
      if depth >= continued {
        row.push(Span {
          label,
          first: position,
          count: 0,
          offset: current.offset,
          width: 0,
          pin: current.pin,
        })
      }

      edit span = row[row.size - 1]
      span.count += 1
      span.width += current.width
    }
  }

  rows
}

// Counts the levels, from the outermost, at which two columns are in the same group.
fn shared_depth(a: [Text], b: [Text]) -> Size {
  claim result <= min(a.size, b.size) and every level in 0..result { a[level] == b[level] }
  claim result == min(a.size, b.size) or a[result] != b[result]

  var depth = 0
  while depth < a.size and depth < b.size and a[depth] == b[depth] { depth += 1 }
  depth
}

// There's a row for each level of grouping in the table, whose spans are over just the right
// columns.
pub spec fn are_headers_of(rows: [List<Span>], placed: [Placed], columns: [ColumnState]) -> Bool {
  every at in 0..placed.size { groups_at(placed, columns, at).size <= rows.size }
    and every depth, row in rows {
      row.size > 0 and spans_cover(row, depth, placed, columns, placed.size)
    }
}

// Of the columns before `end`, each that has a group at this depth is under one span, and the rest
// are under none.
spec fn spans_cover(
  row: [Span],
  depth: Int,
  placed: [Placed],
  columns: [ColumnState],
  end: Int,
) -> Bool {
  end_of(row) <= end
    and every at in end_of(row)..end { groups_at(placed, columns, at).size <= depth }
    and every number, span in row {
      end_of(row[..number]) <= span.first
        and every at in end_of(row[..number])..span.first {
          groups_at(placed, columns, at).size <= depth
        }
        and is_run(span, depth, placed, columns)
    }
}

spec fn end_of(row: [Span]) -> Int {
  if row.size == 0 { 0 } else { row[row.size - 1].first + row[row.size - 1].count }
}

// The span starts where its group does, and has the label, the pin and the extent of its columns.
spec fn is_run(span: Span, depth: Int, placed: [Placed], columns: [ColumnState]) -> Bool {
  end = span.first + span.count
  span.first < end <= placed.size
    and span.offset == placed[span.first].offset
    and span.width == placed[span.first..end].sum(each => each.width)
    and every at in span.first..end {
      groups_at(placed, columns, at).get(depth) == span.label
        and placed[at].pin == span.pin
        and joins_previous(placed, columns, at, depth) == (at > span.first)
    }
}

// A column shares a span with the one before it if their pins and groups agree down to that depth.
spec fn joins_previous(placed: [Placed], columns: [ColumnState], at: Int, depth: Int) -> Bool {
  own = groups_at(placed, columns, at)
  previous = groups_at(placed, columns, at - 1)
  0 < at < placed.size
    and placed[at].pin == placed[at - 1].pin
    and depth < min(own.size, previous.size)
    and every level in 0..=depth { own[level] == previous[level] }
}

spec fn groups_at(placed: [Placed], columns: [ColumnState], at: Int) -> [Text] {
  each = placed.get(at) else return []
  state = columns.get(each.index) else return []
  state.declared.groups
}
