import datagrid { Column, Grid, UnknownColumn }
import ./helpers { a, b, widths, with_button }

fn one_column() -> Grid { Grid([Column { id: "a", min_width: 50, max_width: 300 }]) }

test "a width set by hand outlasts new samples and any window, until it's reset" {
  var grid = one_column()
  grid.resize("a", 222)
  grid.set_samples("a", [120])
  expect widths(grid.layout(each(0, 100, 222, 5000))) == "a:222"
  expect grid.manual_width("a") == 222

  grid.reset_width("a")
  expect widths(grid.layout(1000)) == "a:120"
  expect grid.manual_width("a") is none
}

test "a drag stops at the column's limits" {
  var grid = one_column()
  grid.resize("a", each(49, -20, Int.min_value()))
  expect grid.manual_width("a") == 50
  grid.resize("a", each(301, Int.max_value()))
  expect grid.manual_width("a") == 300
}

test "an unknown column can't be resized" {
  var grid = one_column()
  expect grid.resize("b", 90) fails UnknownColumn { id: "b" }
  expect grid.reset_width("b") fails UnknownColumn { id: "b" }
  expect grid.manual_width("b") fails UnknownColumn { id: "b" }
}

test "each column has its own width set by hand" {
  var grid = Grid([Column { id: "a" }, Column { id: "b" }, Column { id: "c" }])
  grid.resize("b", 70)
  grid.resize("c", 90)
  expect grid.manual_width("a") is none
  expect grid.manual_width("b") == 70 and grid.manual_width("c") == 90

  grid.reset_width("b")
  expect grid.manual_width("b") is none and grid.manual_width("c") == 90
}

test "a resized column's left edge moves" {
  var grid = Grid([Column { ..a, share: 1 }, b], with_button)
  before = grid.layout(1000).table[1]
  expect before.width == 150 and before.offset == 850

  grid.resize("b", 200)
  after = grid.layout(1000).table[1]
  expect after.width == 200 and after.offset == 800
}
