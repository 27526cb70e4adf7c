// How a window is divided between the columns and the button.
//
// The *window* is the whole width that's passed to `Grid.layout`. The *viewport* is what the button
// leaves of it, and the *room* is the viewport plus the scroll allowance.

import ./column { Width, widest }

pub data Space { button_width: Width, viewport: Width, room: Int }
  where viewport <= room <= viewport + widest

// The second is as wide as the first in every way.
pub spec fn is_within(narrow: Space, wide: Space) -> Bool {
  narrow.viewport <= wide.viewport
    and narrow.room <= wide.room
    and narrow.room + narrow.button_width <= wide.room + wide.button_width
}
