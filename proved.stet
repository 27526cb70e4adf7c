// A rule that compares two layouts. This file is only here for its proof.

import ./datagrid { Grid, Width }

pub proof fn narrowing_never_brings_a_column_back(grid: Grid, wide: Width, narrow: Width) {
  require narrow <= wide

  claim if grid.layout(wide) returns before {
    if grid.layout(narrow) returns after {
      every hidden in before.detail {
        after.detail.any(still => still.id == hidden.id)
          and not after.table.any(placed => placed.id == hidden.id)
      }
    }
  }
}
