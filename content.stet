// Works out how wide a column's content typically is.

part proofs/content

import ./column { Width }

// Returns the width of the widest cell that isn't an outlier, or 0 if no cell has content.
//
// An outlier is among the widest tenth of the cells, and is more than half as wide again as any of
// the rest. A plain percentile would cut off cells that are only a little wider than the others,
// and the usual fences on quartiles would cut off up to a quarter of a column that's mostly
// uniform.
pub fn typical_width(cells: [Width]) -> Width {
  claim is_typical(result, cells)

  // At most a tenth of the cells that have content are cut off, rounded up.
  claim 10 * cells.count(cell => cell > result) < cells.count(cell => cell > 0) + 10

  // However huge a tenth of them are, the column is at most half as wide again as the others.
  claim every limit: Width {
    if 10 * cells.count(cell => cell > limit) <= cells.count(cell => cell > 0) {
      2 * result <= 3 * limit
    }
  }

  // Empty cells fit anywhere, and would make every entry of a sparse column look like an outlier.
  var filled = cells.filter(cell => cell > 0)
  if filled.is_empty() { return 0 }
  filled.sort()

  // Of two cells, there's no telling which is the odd one.
  suspects = if filled.size < 3 { 0 } else { filled.size.ceil_div(10) }
  ordinary = filled[filled.size - suspects - 1]

  // The claims count cells, and these steps turn each count into a comparison with `ordinary`.
  spec rank = filled.size - suspects - 1
  prove filled.size == cells.count(cell => cell > 0)
  prove every width: Width {
    if width > 0 and suspects > 0 { is_outlier(width, cells) == (2 * width > 3 * ordinary) }
  } by {
    passes_by_rank(cells, filled, rank, cell => 3 * cell >= 2 * width)
  }

  prove every limit: Width {
    (ordinary > limit) == (cells.count(cell => cell > limit) > suspects)
  } by {
    passes_by_rank(cells, filled, rank, cell => cell > limit)
  }

  filled[filled.partition_point(cell => 2 * cell <= 3 * ordinary) - 1]
}

// Whether `width` is that of the widest cell that isn't an outlier, or 0 if no cell has content.
pub spec fn is_typical(width: Int, cells: [Width]) -> Bool {
  (width == 0 or (cells.any(cell => cell == width) and not is_outlier(width, cells)))
    and every cell in cells { cell <= width or is_outlier(cell, cells) }
}

// The cells that reach two thirds of this width, itself included, are all in the widest tenth.
spec fn is_outlier(width: Int, cells: [Width]) -> Bool {
  filled = cells.count(cell => cell > 0)
  filled >= 3 and 10 * cells.count(cell => 3 * cell >= 2 * width) < filled + 10
}
