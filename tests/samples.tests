import datagrid { Column, Grid, UnknownColumn, Width }
import ./helpers { a, b, c, widths, with_button }

test "a column fits its latest samples, within its header and limits" {
  var grid = Grid([Column { id: "a", header_width: 60, max_width: 200 }, Column { id: "b" }])
  grid.set_samples("a", [90, 110, 2000, 100])
  expect widths(grid.layout(1000)) == "a:110 b:40"
  grid.set_samples("a", [500, 510])
  expect widths(grid.layout(1000)) == "a:200 b:40"
  grid.set_samples("a", [45, 50])
  expect widths(grid.layout(1000)) == "a:60 b:40"
}

test "samples for an unknown column are refused" {
  var grid = Grid([Column { id: "a" }])
  expect grid.set_samples("A", [90]) fails UnknownColumn { id: "A" }
  expect "{UnknownColumn { id: "A" }}" == `no column has the id "A"`
}

test "samples with no content replace the old ones too" {
  var grid = Grid([Column { id: "a", header_width: 60 }])
  grid.set_samples("a", [150])
  grid.set_samples("a", List.filled(each(0, 1, 5), Width(0)))
  expect widths(grid.layout(1000)) == "a:60"
}

test "every cell of a long sample counts, wherever it is" {
  var cells = List.filled(10_000, Width(100))
  cells[each(0, 100, 5001, 9999)] = 150

  var grid = Grid([Column { id: "a" }])
  grid.set_samples("a", cells)
  expect widths(grid.layout(1000)) == "a:150"
}

test "new samples move where filling starts" {
  var grid = Grid([Column { ..a, share: 1 }, Column { ..b, share: 1 }, c], with_button)
  expect widths(grid.layout(600)) == "a:305 b:255 c:40"

  grid.set_samples("b", [240, 250, 900])
  expect widths(grid.layout(600)) == "a:255 b:305 c:40"
  expect widths(grid.layout(450)) == "a:200 b:210 c:40"
}
