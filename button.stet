// Decides whether there's a button to open the detail row, and takes its width from the window.
// Which columns stay beside it, the kept ones included, is up to fitting.stet.

part proofs/button

import ./column { ColumnState, Width, is_ahead, most_columns }
import ./fitting
import ./options { Options }
import ./space { Space, is_within }

// There's only a button if a column would be in the detail row even without it.
pub fn divide(columns: [ColumnState], options: Options, window: Width) -> Space {
  proved require columns.size <= most_columns

  claim result == space_in(columns, options, window)

  whole = Space { button_width: 0, viewport: window, room: window + options.scroll_allowance }
  proof fitting.keeping_needs_a_button(columns, whole)
  if options.button_width == 0 or fitting.fit(columns, whole).all(width => width is not none) {
    return whole
  }

  button_width = min(options.button_width, window)
  Space { button_width, viewport: window - button_width, room: whole.room - button_width }
}

pub spec fn space_in(columns: [ColumnState], options: Options, window: Width) -> Space {
  if is_needed(columns, options, window) {
    with_button(options, window)
  } else {
    without_button(options, window)
  }
}

// Whether some column has no room even in the whole window.
pub spec fn is_needed(columns: [ColumnState], options: Options, window: Width) -> Bool {
  any index in 0..columns.size {
    not fitting.has_room(columns, index, without_button(options, window))
  }
}

pub spec fn without_button(options: Options, window: Width) -> Space {
  Space { button_width: 0, viewport: window, room: window + options.scroll_allowance }
}

spec fn with_button(options: Options, window: Width) -> Space {
  viewport = max(window - options.button_width, 0)
  Space { button_width: window - viewport, viewport, room: viewport + options.scroll_allowance }
}
