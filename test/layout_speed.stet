// Times layouts of flexible columns, with and without a button. Moving one pixel at a time would
// miss these limits by far, and they're loose enough for a slow or busy machine.

import datagrid { Column, Grid, Options, Width }

const monitor = 2560
const largest_window = 4_294_967_295

fn flexible_grid(count: Int, options: Options = Options {}) -> Grid {
  columns = List.filled_by(count, index => Column {
    id: "c{index}",
    priority: index * 7919 % 101,
    header_width: 60 + index * 31 % 200,
    share: 1 + index * 37 % 1000,
  })

  Grid(columns, options)
}

// Returns the least time that this many layouts took, out of several tries.
fn time_layouts(grid: Grid, window: Width, count: Int) -> Duration {
  var least = 1h
  for _ in 0..20 {
    start = Clock.monotonic()
    for step in 0..count {
      layout = grid.layout(window - step)
      if layout.width + layout.button_width != window - step { panic("the table doesn't fit") }
    }

    least = min(least, Clock.monotonic() - start)
  }

  Console.print("{count} at a window of {window}: {least}")
  least
}

fn main() -> u8 {
  few = flexible_grid(10)
  is_steady = time_layouts(few, largest_window, 200) <= time_layouts(few, monitor, 200) * 4

  // Most are hidden on a monitor, they all give way at the next window, and they fill the last.
  many = flexible_grid(16_384)
  is_quick =
    [monitor, 1_500_000, largest_window].all(window => { time_layouts(many, window, 1) <= 100ms })

  // At 660,000 there's a button, and the search for the kept columns passes thousands.
  var dragged = flexible_grid(16_384, Options { button_width: 44 })
  for index in 0..8192 { dragged.resize("c{index * 2}", 41) }
  is_quick_with_button =
    [monitor, 660_000, largest_window].all(window => { time_layouts(dragged, window, 1) <= 100ms })

  if is_steady and is_quick and is_quick_with_button { 0 } else { 1 }
}
