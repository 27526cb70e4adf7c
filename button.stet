// Decides how much of the viewport goes to the button that opens the detail row.

import ./column { ColumnState, Width, most_columns }
import ./fitting
import ./layout { Options }

// There's only a button if a column would be in the detail row even without it.
pub fn width_taken(columns: [ColumnState], options: Options, viewport: Width) -> Width {
  proved require columns.size <= most_columns

  if options.button_width == 0 { return 0 }
  fitted = fitting.fit(columns, viewport + options.scroll_allowance)
  if fitted.any(width => width is none) { min(options.button_width, viewport) } else { 0 }
}
