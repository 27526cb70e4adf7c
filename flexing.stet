// Stretches the flexible columns to fill the viewport, or has them give way when room is short.
//
// The rules move one pixel at a time, which could take billions of steps. Instead, one level sets
// every column's width at once, and raising it adds pixels in the rules' order. So this searches
// for the highest level that fits, and only goes pixel by pixel to settle the last tie.

part proofs/flexing

import ./column {
  ColumnState, Width, by_importance, is_ahead, is_by_importance, largest_share, most_columns,
  widest,
}
import ./fitting
import ./space { Space, is_within }

// A column with a share of 1 gains a pixel in this many levels. Two values of gain / share that
// differ at all are then at least a level apart, so only exact equals gain at the same level.
const levels_per_pixel = largest_share * largest_share

// At level 0 no column has flexed. At these two, each has flexed as far as it can.
const bottom_level = -widest
const top_level = widest * levels_per_pixel

type Level = Int where bottom_level <= it <= top_level + 1

// The widths that flexing may give a column, and the one that it starts from.
data Leeway { least: Width, start: Width, most: Width, share: Int }
  where least <= start <= most and 1 <= share <= largest_share

// Takes the widths from `fitting.fit`, and returns the final ones.
pub fn flex(columns: [ColumnState], take fitted: List<Width?>, space: Space) -> List<Width?> {
  proved require columns.size <= most_columns, fitted.size == columns.size

  claim result.size == columns.size
  claim every index, state in columns {
    (result[index] is none) == (fitted[index] is none)
      and (state.is_flexible() or result[index] == fitted[index])
  }

  claim every index, state in columns {
    if state.is_flexible() and result[index] is some(width) {
      flexes_as_needed(state, width, total(result), space)
    }
  }

  claim every a in 0..columns.size {
    every b in 0..columns.size {
      if result[a] is some(a_width) and result[b] is some(b_width) {
        take_turns(columns, a, a_width, b, b_width)
      }
    }
  }

  if not columns.any(state => state.is_flexible()) { return fitted }

  leeways = List.filled_by(columns.size, index => leeway_of(columns[index], fitted[index]))
  target = total_at(leeways, 0).clamp(space.viewport, space.room)
  order = by_importance(columns)
  widths = share_out(leeways, order, target)
  flexed = List.filled_by(columns.size, index => fitted[index].map(_ => widths[index]))

  prove every index in 0..columns.size { width_or_zero(flexed, index) == widths[index] }
  prove total(flexed) == widths.sum()
  proof fair_leeways_take_turns(columns, fitted, leeways, order, widths)
  flexed
}

fn leeway_of(state: ColumnState, fitted: Width?) -> Leeway {
  width = fitted else return rigid(0)  // A column in the detail row takes no room.
  if not state.is_flexible() { return rigid(width) }
  Leeway {
    least: state.reserved_width(),
    start: state.wanted_width(),
    most: state.declared.max_width,
    share: state.declared.share,
  }
}

fn rigid(width: Width) -> Leeway { Leeway { least: width, start: width, most: width, share: 1 } }

// Returns widths whose total is as close to `target` as they can get. Ties go to the earlier index
// in `order`.
fn share_out(leeways: [Leeway], order: [Int], target: Int) -> List<Width> {
  proved require leeways.size <= most_columns, target >= 0
  proved require is_permutation(order, range_list(0, leeways.size))

  claim result.size == leeways.size
  claim every index, leeway in leeways {
    width = result[index]
    leeway.least <= width <= leeway.most
      and (width == leeway.least or result.sum() <= target)
      and (width == leeway.most or result.sum() >= target)
  }

  claim every index, leeway in leeways {
    (result[index] <= leeway.start or total_at(leeways, 0) < target)
      and (result[index] >= leeway.start or total_at(leeways, 0) > target)
  }

  claim every i, a in order {
    every j, b in order {
      are_fair(leeways[a], result[a], leeways[b], result[b], i < j)
    }
  }

  level = highest_level_within(leeways, target)
  widths = settle_tie(leeways, order, level, target)
  prove every i, a in order {
    every j, b in order {
      are_fair(leeways[a], widths[a], leeways[b], widths[b], i < j)
    }
  } by {
    levels_are_fair(leeways[a], widths[a], leeways[b], widths[b], level, i < j)
  }

  widths
}

// Starts from the widths at `level`, and raises them in `order` to those at the next, until their
// total reaches `target`.
fn settle_tie(leeways: [Leeway], order: [Int], level: Level, target: Int) -> List<Width> {
  proved require leeways.size <= most_columns, target >= 0, level <= top_level
  proved require is_permutation(order, range_list(0, leeways.size))

  claim result.size == leeways.size
  claim every index, leeway in leeways {
    leeway.width_at(level) <= result[index] <= leeway.width_at(level + 1)
  }

  claim result.sum() == max(total_at(leeways, level), min(target, total_at(leeways, level + 1)))
  claim every j, b in order {
    every i in 0..j {
      result[b] == leeways[b].width_at(level)
        or result[order[i]] == leeways[order[i]].width_at(level + 1)
    }
  }

  var widths = leeways.map(leeway => leeway.width_at(level))
  var spare = target - total_at(leeways, level)
  for rank, index in order {
    invariant widths.sum() + spare == target
    invariant spare >= 0 or widths.sum() == total_at(leeways, level)

    // Those before `rank` have been raised for as long as there were pixels to spare.
    invariant every j in rank..order.size { widths[order[j]] == leeways[order[j]].width_at(level) }
    invariant spare <= 0
      or every i in 0..rank { widths[order[i]] == leeways[order[i]].width_at(level + 1) }

    // So none has been raised ahead of an earlier one.
    invariant every j, b in order {
      every i in 0..j {
        widths[b] == leeways[b].width_at(level)
          or widths[order[i]] == leeways[order[i]].width_at(level + 1)
      }
    }

    next = leeways[index].width_at(level + 1)
    if spare > 0 and next > widths[index] {
      widths[index] = next
      spare -= 1
    }
  }

  widths
}

// Returns the highest level whose total is at most `target`, or else the lowest level of all.
fn highest_level_within(leeways: [Leeway], target: Int) -> Level {
  proved require leeways.size <= most_columns

  claim result <= top_level
  claim result == bottom_level or total_at(leeways, result) <= target
  claim result == top_level or total_at(leeways, result + 1) > target

  var low = bottom_level, high = top_level + 1
  while high - low > 1 {
    invariant bottom_level <= low < high <= top_level + 1

    // The total fits at `low` and not at `high`, unless they're still at the ends.
    invariant low == bottom_level or total_at(leeways, low) <= target
    invariant high > top_level or total_at(leeways, high) > target

    middle = low + (high - low) / 2
    if total_at(leeways, middle) <= target { low = middle } else { high = middle }
  }

  low
}

fn total_at(leeways: [Leeway], level: Level) -> Int {
  proved require leeways.size <= most_columns

  leeways.sum(leeway => leeway.width_at(level))
}

// Each level below 0 lowers a ceiling by a pixel, so the widest columns give way first.
fn Leeway.width_at(self, level: Level) -> Width {
  if level < 0 { return (widest + level).clamp(@least, @start) }
  min(@start + (level * @share).ceil_div(levels_per_pixel), @most)
}

// Whether these are the widths that the rules give, with none for a column in the detail row.
pub spec fn are_final(columns: [ColumnState], widths: [Width?], space: Space) -> Bool {
  opaque
  widths.size == columns.size
    and every index, state in columns {
      (widths[index] is not none) == fitting.stays(columns, index, space)
        and if widths[index] is some(width) {
          if state.is_flexible() {
            flexes_as_needed(state, width, total(widths), space)
          } else {
            width == fitting.width_in(columns, index, space)
          }
        }
    }
    and every a in 0..columns.size {
      every b in 0..columns.size {
        if widths[a] is some(a_width) and widths[b] is some(b_width) {
          take_turns(columns, a, a_width, b, b_width)
        }
      }
    }
}

// A flexible column has flexed as far as a table of that width calls for, and no further.
pub spec fn flexes_as_needed(
  state: ColumnState,
  width: Int,
  table_width: Int,
  space: Space,
) -> Bool {
  natural = state.wanted_width()
  least = if state.declared.always_shown { natural } else { state.declared.min_width }
  least <= width <= state.declared.max_width
    and (table_width >= space.viewport or width == state.declared.max_width)
    and (table_width <= space.viewport or width <= natural)
    and (table_width >= space.room or width >= natural)
    and (table_width <= space.room or width == least)
}

// If both columns are flexible, the last pixel that `a` has isn't one that `b` was due first.
pub spec fn take_turns(columns: [ColumnState], a: Int, a_width: Int, b: Int, b_width: Int) -> Bool {
  opaque
  first = columns.get(a) else return true
  second = columns.get(b) else return true
  if not (first.is_flexible() and second.is_flexible()) { return true }
  if a_width <= first.reserved_width() or b_width >= second.declared.max_width { return true }
  is_due_first(
    Standing { width: a_width - 1, natural: first.wanted_width(), share: first.declared.share },
    Standing { width: b_width, natural: second.wanted_width(), share: second.declared.share },
    wins_tie: is_ahead(columns, a, b),
  )
}

spec data Standing { width: Int, natural: Int, share: Int }

// Whether `a` is due another pixel before `b` is.
spec fn is_due_first(a: Standing, b: Standing, wins_tie: Bool) -> Bool {
  // No column fills while another gives way, and the wider one gives way first.
  if (a.width < a.natural) != (b.width < b.natural) { return a.width < a.natural }
  if a.width < a.natural {
    return a.width < b.width or (a.width == b.width and wins_tie)
  }

  // To compare the gains divided by their shares, this multiplies each by the other's share.
  lead = (a.width - a.natural) * b.share - (b.width - b.natural) * a.share
  lead < 0 or (lead == 0 and wins_tie)
}

pub spec fn total(widths: [Width?]) -> Int {
  range_list(0, widths.size).sum(index => width_or_zero(widths, index))
}

pub spec fn width_or_zero(widths: [Width?], index: Int) -> Int {
  if widths.get(index) is some(some(width)) { width } else { 0 }
}
