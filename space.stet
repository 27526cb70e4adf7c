// How a window is divided between the columns and the button.

import ./column { Width }

pub data Space {
  button_width: Width,
  viewport: Width,  // What the button leaves.
  room: Int,        // That, plus the scroll allowance.
  // Decides which columns stay. It's only more than `room` to keep one that the button would hide.
  fitting_room: Int,
} where viewport <= room <= fitting_room
