// Stretches the flexible columns to fill the viewport, or has them give way when room is short.
//
// The rules move one pixel at a time, which could take billions of steps. Instead, one level sets
// every column's width at once, and raising it adds pixels in the rules' order. So this searches
// for the highest level that fits, and only goes pixel by pixel to settle the last tie.

import ./column { ColumnState, Width, by_importance, largest_share, most_columns, widest }

// A column with a share of 1 gains a pixel in this many levels. Two values of gain / share that
// differ at all are then at least a level apart, so only exact equals gain at the same level.
const levels_per_pixel = largest_share * largest_share

// At level 0 no column has flexed. At these two, each has flexed as far as it can.
const bottom_level = -widest
const top_level = widest * levels_per_pixel

// The widths that flexing may give a column, and the one that it starts from.
data Leeway { least: Width, start: Width, most: Width, share: Int }
  where least <= start <= most and 1 <= share <= largest_share

// Takes the widths from `fitting.fit`, and returns the final ones. `room` is the viewport plus the
// scroll allowance.
pub fn flex(
  columns: [ColumnState],
  take fitted: List<Width?>,
  viewport: Width,
  room: Int,
) -> List<Width?> {
  proved require columns.size <= most_columns, fitted.size == columns.size, viewport <= room

  if not columns.any(state => state.is_flexible()) { return fitted }

  leeways = List.filled_by(columns.size, index => leeway_of(columns[index], fitted[index]))
  target = total_at(leeways, 0).clamp(viewport, room)
  widths = share_out(leeways, by_importance(columns), target)
  List.filled_by(columns.size, index => fitted[index].map(_ => widths[index]))
}

fn leeway_of(state: ColumnState, fitted: Width?) -> Leeway {
  width = fitted else return rigid(0)  // A column in the detail row takes no room.
  if not state.is_flexible() { return rigid(width) }
  Leeway {
    least: state.reserved_width(),
    start: state.wanted_width(),
    most: state.declared.max_width,
    share: state.declared.share,
  }
}

fn rigid(width: Width) -> Leeway { Leeway { least: width, start: width, most: width, share: 1 } }

// Returns widths whose total is as close to `target` as they can get. Ties go to the earlier index
// in `order`.
fn share_out(leeways: [Leeway], order: [Int], target: Int) -> List<Width> {
  level = highest_level_within(leeways, target)
  var widths = leeways.map(leeway => leeway.width_at(level))
  var spare = target - total_at(leeways, level)
  for index in order {
    next = leeways[index].width_at(level + 1)
    if spare > 0 and next > widths[index] {
      widths[index] = next
      spare -= 1
    }
  }

  widths
}

// Returns the highest level whose total is at most `target`, or else the lowest level of all.
fn highest_level_within(leeways: [Leeway], target: Int) -> Int {
  var low = bottom_level, high = top_level + 1
  while high - low > 1 {
    middle = low + (high - low) / 2
    if total_at(leeways, middle) <= target { low = middle } else { high = middle }
  }

  low
}

fn total_at(leeways: [Leeway], level: Int) -> Int { leeways.sum(leeway => leeway.width_at(level)) }

// Each level below 0 lowers a ceiling by a pixel, so the widest columns give way first.
fn Leeway.width_at(self, level: Int) -> Width {
  if level < 0 { return (widest + level).clamp(@least, @start) }
  min(@start + (level * @share).ceil_div(levels_per_pixel), @most)
}
