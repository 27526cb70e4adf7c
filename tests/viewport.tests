import datagrid { Column, Grid, Layout, Options }
import ./helpers { hidden, widths }

const padding = 16

fn three_columns() -> Grid {
  Grid(
    [
      Column { id: "a", priority: 3, min_width: 80, header_width: 200 },
      Column { id: "b", priority: 2, min_width: 60, header_width: 150 },
      Column { id: "c", priority: 1, min_width: 40 },
    ],
    Options { button_width: 44 },
  )
}

fn in_panel(width: Int) -> Layout { three_columns().layout(width - padding) }

test "a collapsed panel is laid out as a viewport of 0" {
  layout = in_panel(0)
  expect layout == three_columns().layout(0)
  expect widths(layout) == "a:80" and hidden(layout) == "b c"
  expect layout.button_width == 0 and layout.viewport == 0
}

test "a viewport above the largest width counts as that width" {
  layout = in_panel(4_294_967_296 + padding)
  expect layout == three_columns().layout(4_294_967_295)
  expect layout.viewport == 4_294_967_295
}

test "the extreme numbers count as the nearest width too" {
  grid = three_columns()
  expect grid.layout(each(-1, Int.min_value())) == grid.layout(0)
  expect grid.layout(Int.max_value()) == grid.layout(4_294_967_295)
}
