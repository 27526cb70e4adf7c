part of flexing

// What `take_turns` says, in terms of two leeways.
spec fn are_fair(a: Leeway, a_width: Int, b: Leeway, b_width: Int, wins_tie: Bool) -> Bool {
  a_width <= a.least
    or b_width >= b.most
    or is_due_first(
      Standing { width: a_width - 1, natural: a.start, share: a.share },
      Standing { width: b_width, natural: b.start, share: b.share },
      wins_tie,
    )
}

// Any two widths from one level to the next are fair, so long as a tie went to its winner.
proof fn levels_are_fair(
  a: Leeway,
  a_width: Int,
  b: Leeway,
  b_width: Int,
  level: Level,
  wins_tie: Bool,
) {
  require level <= top_level
  require a_width <= a.width_at(level + 1), b.width_at(level) <= b_width
  require wins_tie or a_width <= a.width_at(level) or b_width >= b.width_at(level + 1)

  claim are_fair(a, a_width, b, b_width, wins_tie)

  a_gain = a_width - 1 - a.start
  b_gain = b_width - b.start
  if a_gain >= 0 and b_gain >= 0 and b_width < b.most {
    if wins_tie {
      gains_in_one_level_tie(a_gain, a.share, b_gain, b.share, level)
    } else if a_width <= a.width_at(level) {
      earlier_gain_is_less(a_gain, a.share, b_gain, b.share, level)
    } else {
      earlier_gain_is_less(a_gain, a.share, b_gain, b.share, level + 1)
    }
  }
}

proof fn earlier_gain_is_less(a_gain: Int, a_share: Int, b_gain: Int, b_share: Int, level: Int) {
  require a_share >= 1, b_share >= 1
  require a_gain * levels_per_pixel < level * a_share, b_gain * levels_per_pixel >= level * b_share

  claim a_gain * b_share < b_gain * a_share
}

// Levels are too fine for a greater gain / share to come in the same one as a lesser.
proof fn gains_in_one_level_tie(a_gain: Int, a_share: Int, b_gain: Int, b_share: Int, level: Int) {
  require 1 <= a_share <= largest_share, 1 <= b_share <= largest_share
  require a_gain * levels_per_pixel < (level + 1) * a_share,
    b_gain * levels_per_pixel >= level * b_share

  claim a_gain * b_share <= b_gain * a_share
}

// An earlier place in `order` is the same as being more important.
proof fn fair_leeways_take_turns(
  columns: [ColumnState],
  fitted: [Width?],
  leeways: [Leeway],
  order: [Int],
  widths: [Width],
) {
  require fitted.size == columns.size, leeways.size == columns.size, widths.size == columns.size
  require every index, state in columns { leeways[index] == leeway_of(state, fitted[index]) }
  require is_by_importance(columns, order)
  require every i, a in order {
    every j, b in order {
      are_fair(leeways[a], widths[a], leeways[b], widths[b], i < j)
    }
  }

  claim every a in 0..columns.size {
    every b in 0..columns.size {
      fitted[a] is none or fitted[b] is none or take_turns(columns, a, widths[a], b, widths[b])
    }
  }
}

// A table is only wider than its room if every column has just the width that `fitting` gave it.
pub proof fn flexing_stays_within_room(columns: [ColumnState], widths: [Width?], space: Space) {
  require are_final(columns, widths, space)

  claim total(widths) <= space.room or total(widths) == fitting.total_width(columns, space)
}

// Flexing doesn't make room for a column that's only kept.
pub proof fn a_kept_column_overflows(
  columns: [ColumnState],
  widths: [Width?],
  space: Space,
  kept: Int,
) {
  require are_final(columns, widths, space)
  require fitting.stays(columns, kept, space), not fitting.has_room(columns, kept, space)

  claim total(widths) > space.room

  fitting.no_room_means_overflow(columns, kept, space)
}

pub proof fn none_gives_way_given_room(columns: [ColumnState], widths: [Width?], space: Space) {
  require are_final(columns, widths, space)

  spec all_fit = columns.sum(state => state.wanted_width()) <= space.room
  claim every index, state in columns {
    if all_fit and state.is_flexible() and widths.get(index) is some(some(width)) {
      width >= state.wanted_width()
    }
  } by {
    // If it had given way, no other would have filled, and there'd be room to spare.
    if width_or_zero(widths, index) < wanted(columns, index) {
      prove every other in 0..columns.size {
        width_or_zero(widths, other) <= wanted(columns, other)
      }

      fitting.sum_is_less(
        columns.size,
        index,
        other => width_or_zero(widths, other),
        other => wanted(columns, other),
      )
    }
  }
}

spec fn wanted(columns: [ColumnState], index: Int) -> Int {
  if columns.get(index) is some(state) { state.wanted_width() } else { 0 }
}

// If the same columns stay in two windows, none is narrower in the wider one.
pub proof fn widening_takes_nothing_away(
  columns: [ColumnState],
  before: [Width?],
  after: [Width?],
  narrow: Space,
  wide: Space,
) {
  require is_within(narrow, wide)
  require are_final(columns, before, narrow), are_final(columns, after, wide)
  require every index in 0..columns.size {
    fitting.stays(columns, index, narrow) == fitting.stays(columns, index, wide)
  }

  claim every index in 0..columns.size {
    width_or_zero(after, index) >= width_or_zero(before, index)
  } by {
    column_is_no_narrower(columns, before, after, narrow, wide, index)
  }
}

// This supposes that the column at `index` got narrower, and shows that it can't have.
proof fn column_is_no_narrower(
  columns: [ColumnState],
  before: [Width?],
  after: [Width?],
  narrow: Space,
  wide: Space,
  index: Int,
) {
  require is_within(narrow, wide), 0 <= index < columns.size
  require are_final(columns, before, narrow), are_final(columns, after, wide)
  require every other in 0..columns.size { (before[other] is none) == (after[other] is none) }

  claim width_or_zero(after, index) >= width_or_zero(before, index)

  if width_or_zero(after, index) < width_or_zero(before, index) {
    prove columns[index].is_flexible() and total(before) <= narrow.room

    // It hadn't given way entirely, so no column was squeezed.
    fitting.sum_is_less(
      columns.size,
      index,
      other => fitting.shown_width(columns, other, narrow),
      other => width_or_zero(before, other),
    )
    prove every other in 0..columns.size {
      if not columns[other].is_flexible() {
        width_or_zero(after, other) <= width_or_zero(before, other)
      }
    } by {
      fitting.only_a_full_table_is_squeezed(columns, other, narrow)
    }

    // No flexible one took its pixel, since only one of the two can be due it first.
    prove every other in 0..columns.size {
      if columns[other].is_flexible() {
        width_or_zero(after, other) <= width_or_zero(before, other)
      }
    } by {
      turns_are_never_reversed(
        columns,
        index,
        width_or_zero(before, index),
        width_or_zero(after, index),
        other,
        width_or_zero(before, other),
        width_or_zero(after, other),
      )
    }

    // So the table would have shrunk, and left room that the column could have had.
    fitting.sum_is_less(
      columns.size,
      index,
      other => width_or_zero(after, other),
      other => width_or_zero(before, other),
    )
  }
}

proof fn turns_are_never_reversed(
  columns: [ColumnState],
  a: Int,
  a_before: Int,
  a_after: Int,
  b: Int,
  b_before: Int,
  b_after: Int,
) {
  require 0 <= a < columns.size,
    0 <= b < columns.size,
    columns[a].is_flexible(),
    columns[b].is_flexible()

  claim if columns[a].reserved_width() <= a_after < a_before <= columns[a].declared.max_width
      and columns[b].reserved_width() <= b_before < b_after <= columns[b].declared.max_width {
    not (take_turns(columns, a, a_before, b, b_before)
      and take_turns(columns, b, b_after, a, a_after))
  }
}
