part of fitting

// In order of importance, the columns that are ahead of one are just those that come before it.
proof fn sorted_prefix_is_ahead(columns: [ColumnState], order: [Int], rank: Int) {
  require 0 <= rank < order.size, is_permutation(order, range_list(0, columns.size))
  require every later in 0..order.size {
    every earlier in 0..later { not is_ahead(columns, order[later], order[earlier]) }
  }

  claim order[..rank].sum(other => wanted(columns, other)) == wanted_ahead(columns, order[rank])

  index = order[rank]
  permutation_sum(
    order,
    range_list(0, columns.size),
    other => wanted_if_ahead(columns, other, index),
  )
  sum_same(
    order[..rank],
    other => wanted(columns, other),
    other => wanted_if_ahead(columns, other, index),
  )
  prove order[rank..].sum(other => wanted_if_ahead(columns, other, index)) == 0
  sum_join(order[..rank], order[rank..], other => wanted_if_ahead(columns, other, index))
}

// If a column stays, so does every more important one.
pub proof fn more_important_columns_stay(columns: [ColumnState], a: Int, b: Int, room: Int) {
  claim if is_ahead(columns, a, b) and stays(columns, b, room) { stays(columns, a, room) }

  if is_ahead(columns, a, b) {
    indexes = range_list(0, columns.size)
    sum_differs_at(
      indexes,
      a,
      other => wanted_if_ahead(columns, other, a),
      other => wanted_if_ahead(columns, other, a) + if other == a { wanted(columns, a) } else { 0 },
    )
    sum_le(
      indexes,
      other => wanted_if_ahead(columns, other, a) + if other == a { wanted(columns, a) } else { 0 },
      other => wanted_if_ahead(columns, other, b),
    )
  }
}

// What's ahead of a column doesn't depend on its own width.
pub proof fn own_width_is_not_ahead(before: [ColumnState], after: [ColumnState], index: Int) {
  require before.size == after.size
  require every other, state in before {
    state.declared == after[other].declared and (other == index or state == after[other])
  }

  claim wanted_ahead(before, index) == wanted_ahead(after, index)

  sum_same(
    range_list(0, before.size),
    other => wanted_if_ahead(before, other, index),
    other => wanted_if_ahead(after, other, index),
  )
}
