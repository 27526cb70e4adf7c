// Works out how wide a column's content typically is.

import ./column { Width }

// Returns the width of the widest cell that isn't an outlier, or 0 if no cell has content.
//
// An outlier is among the widest tenth of the cells, and is more than half as wide again as any of
// the rest. A plain percentile would cut off cells that are only a little wider than the others,
// and the usual fences on quartiles would cut off up to a quarter of a column that's mostly
// uniform.
pub fn typical_width(cells: [Width]) -> Width {
  // Empty cells fit anywhere, and would make every entry of a sparse column look like an outlier.
  var filled = cells.filter(cell => cell > 0)
  if filled.is_empty() { return 0 }
  filled.sort()

  // Of two cells, there's no telling which is the odd one.
  suspects = if filled.size < 3 { 0 } else { filled.size.ceil_div(10) }
  ordinary = filled[filled.size - suspects - 1]
  filled[filled.partition_point(cell => 2 * cell <= 3 * ordinary) - 1]
}
