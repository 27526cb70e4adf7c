part of content

// A cell of the sorted sample passes a test of width just when enough of all the cells do.
proof fn passes_by_rank(cells: [Width], filled: [Width], rank: Int, passes: fn(Width) -> Bool) {
  require 0 <= rank < filled.size, is_permutation(filled, cells.filter(cell => cell > 0))
  require every cell in cells {
    if passes(cell) { cell > 0 }
  }

  require every later in 0..filled.size {
    every earlier in 0..later {
      if passes(filled[earlier]) { passes(filled[later]) }
    }
  }

  claim passes(filled[rank]) == (cells.count(passes) >= filled.size - rank)

  if passes(filled[rank]) {
    prove filled[rank..].count(passes) == filled.size - rank
  } else {
    prove filled[..rank + 1].count(passes) == 0
  }
}
