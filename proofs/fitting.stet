part of fitting

// In order of importance, the columns that are ahead of one are just those that come before it.
proof fn sorted_prefix_is_ahead(columns: [ColumnState], order: [Int], rank: Int) {
  require 0 <= rank < order.size, is_permutation(order, range_list(0, columns.size))
  require every later in 0..order.size {
    every earlier in 0..later { not is_ahead(columns, order[later], order[earlier]) }
  }

  claim order[..rank].sum(other => wanted(columns, other)) == wanted_ahead(columns, order[rank])

  index = order[rank]
  sum_same(
    order[..rank],
    other => wanted(columns, other),
    other => wanted_if_ahead(columns, other, index),
  )
  prove order[rank..].sum(other => wanted_if_ahead(columns, other, index)) == 0
}

// If a column stays, so does every more important one.
pub proof fn more_important_columns_stay(columns: [ColumnState], a: Int, b: Int, room: Int) {
  claim if is_ahead(columns, a, b) and stays(columns, b, room) { stays(columns, a, room) }

  if is_ahead(columns, a, b) {
    indexes = range_list(0, columns.size)
    sum_differs_at(
      indexes,
      a,
      other => wanted_if_ahead(columns, other, a),
      other => wanted_if_ahead(columns, other, a) + if other == a { wanted(columns, a) } else { 0 },
    )
    sum_le(
      indexes,
      other => wanted_if_ahead(columns, other, a) + if other == a { wanted(columns, a) } else { 0 },
      other => wanted_if_ahead(columns, other, b),
    )
  }
}
