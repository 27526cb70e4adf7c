// Which columns stay beside the button, though it leaves them no room.

import datagrid { Column, Grid, Layout, Options }
import ./helpers { hidden, widths }

const a = Column { id: "a", priority: 3, min_width: 80, header_width: 200 }
const b = Column { id: "b", priority: 2, min_width: 60, header_width: 150 }
const c = Column { id: "c", priority: 1, min_width: 40 }
const options = Options { button_width: 44 }

// The table, the detail row, the viewport that's left and how far the table scrolls.
fn summary(layout: Layout) -> (Text, Text, Int, Int) {
  (widths(layout), hidden(layout), layout.viewport, layout.max_scroll())
}

test "a dragged column stays when more rows load" {
  thin = Column { ..c, min_width: 16 }
  var grid = Grid([a, b, thin, Column { ..thin, id: "d", priority: 0 }], options)
  grid.resize("b", 60)
  expect summary(grid.layout(292)) == ("a:200 b:60 c:16 d:16", "", 292, 0)

  grid.resize("b", 100)
  dragged = grid.layout(292)
  expect summary(dragged) == ("a:200 b:100", "c d", 248, 52)

  grid.set_samples("c", [17])
  expect grid.layout(292) == dragged
  expect summary(grid.layout(291)) == ("a:200", "b c d", 247, 0)
}

test "a column stays when its width is reset" {
  var grid = Grid([a, b, c], options)
  grid.resize("b", 60)
  expect summary(grid.layout(300)) == ("a:200 b:60 c:40", "", 300, 0)

  grid.reset_width("b")
  expect summary(grid.layout(300)) == ("a:200 b:60", "c", 256, 4)
}

test "a column stays when it's given a wider sample" {
  var grid = Grid([a, Column { ..b, header_width: 60 }, c], options)
  expect summary(grid.layout(300)) == ("a:200 b:60 c:40", "", 300, 0)

  grid.set_samples("b", [61])
  expect summary(grid.layout(300)) == ("a:200 b:60", "c", 256, 4)
}

test "a column stays when it's ranked higher" {
  lowest = Grid([a, Column { ..b, priority: 0 }, c], options)
  expect summary(lowest.layout(300)) == ("a:200 b:60 c:40", "", 300, 0)
  expect summary(Grid([a, b, c], options).layout(300)) == ("a:200 b:60", "c", 256, 4)
}
