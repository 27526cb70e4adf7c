// What a caller declares about the table as a whole.

import ./column { Width }

pub data Options {
  // How much wider than the viewport the table may get before columns give way.
  scroll_allowance: Width = 0,
  // How much of the viewport the pinned columns have to leave for the rest. 0 counts as 1, or
  // there'd be nowhere to scroll them into sight.
  min_scrolling_width: Width = 120,
  // What the button that opens the detail row takes of the window, while any column is in there.
  button_width: Width = 0,
}
