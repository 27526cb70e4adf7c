import datagrid { Grid, Layout }
import ./helpers { a, b, c, hidden, widths, with_button }

const padding = 16

fn three_columns() -> Grid { Grid([a, b, c], with_button) }

fn in_panel(width: Int) -> Layout { three_columns().layout(width - padding) }

test "a collapsed panel is laid out as a window of 0" {
  layout = in_panel(0)
  expect layout == three_columns().layout(0)
  expect widths(layout) == "a:80" and hidden(layout) == "b c"
  expect layout.button_width == 0 and layout.viewport == 0
}

test "a window above the largest width counts as that width" {
  layout = in_panel(4_294_967_296 + padding)
  expect layout == three_columns().layout(4_294_967_295)
  expect layout.viewport == 4_294_967_295
}

test "the extreme numbers count as the nearest width too" {
  grid = three_columns()
  expect grid.layout(each(-1, Int.min_value())) == grid.layout(0)
  expect grid.layout(Int.max_value()) == grid.layout(4_294_967_295)
}
