// Stretches the flexible columns to fill the viewport.
//
// The rule hands out one pixel at a time, which could take billions of steps. Instead, one level
// sets every column's width at once, and raising it adds pixels in the rule's order. So this
// searches for the highest level that fits, and only goes pixel by pixel to settle the last tie.

import ./column { ColumnState, Width, by_importance, largest_share, most_columns, widest }

// A column with a share of 1 gains a pixel in this many levels. Two values of gain / share that
// differ at all are then at least a level apart, so only exact equals gain at the same level.
const levels_per_pixel = largest_share * largest_share

// At level 0 every column has its natural width, and at this one, its maximum.
const top_level = widest * levels_per_pixel

// The widths that flexing may give a column, and the one that it starts from.
data Leeway { start: Width, most: Width, share: Int }
  where start <= most and 1 <= share <= largest_share

// Takes the widths from `fitting.fit`, and returns the final ones.
pub fn flex(columns: [ColumnState], take fitted: List<Width?>, viewport: Width) -> List<Width?> {
  proved require columns.size <= most_columns, fitted.size == columns.size

  if not columns.any(state => state.is_flexible()) { return fitted }

  leeways = List.filled_by(columns.size, index => leeway_of(columns[index], fitted[index]))
  target = max(total_at(leeways, 0), viewport)
  widths = share_out(leeways, by_importance(columns), target)
  List.filled_by(columns.size, index => fitted[index].map(_ => widths[index]))
}

fn leeway_of(state: ColumnState, fitted: Width?) -> Leeway {
  start = fitted else return rigid(0)  // A column in the detail row takes no room.
  if not state.is_flexible() { return rigid(start) }
  Leeway { start, most: state.declared.max_width, share: state.declared.share }
}

fn rigid(width: Width) -> Leeway { Leeway { start: width, most: width, share: 1 } }

// Returns widths whose total is as close to `target` as they can get. Ties go to the earlier index
// in `order`.
fn share_out(leeways: [Leeway], order: [Int], target: Int) -> List<Width> {
  level = highest_level_within(leeways, target)
  var widths = leeways.map(leeway => leeway.width_at(level))
  var spare = target - total_at(leeways, level)
  for index in order {
    next = leeways[index].width_at(level + 1)
    if spare > 0 and next > widths[index] {
      widths[index] = next
      spare -= 1
    }
  }

  widths
}

// Returns the highest level whose total is at most `target`.
fn highest_level_within(leeways: [Leeway], target: Int) -> Int {
  var low = 0, high = top_level + 1
  while high - low > 1 {
    middle = low + (high - low) / 2
    if total_at(leeways, middle) <= target { low = middle } else { high = middle }
  }

  low
}

fn total_at(leeways: [Leeway], level: Int) -> Int { leeways.sum(leeway => leeway.width_at(level)) }

fn Leeway.width_at(self, level: Int) -> Width {
  min(@start + (level * @share).ceil_div(levels_per_pixel), @most)
}
