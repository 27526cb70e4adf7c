// Which columns stay beside the button, though it leaves them no room.

import datagrid { Column, Grid, Layout, Options }
import ./helpers { hidden, widths }

const a = Column { id: "a", priority: 3, min_width: 80, header_width: 200 }
const b = Column { id: "b", priority: 2, min_width: 60, header_width: 150 }
const c = Column { id: "c", priority: 1, min_width: 40 }
const options = Options { button_width: 44 }

// The table, the detail row, the viewport that's left and how far the table scrolls.
fn summary(layout: Layout) -> (Text, Text, Int, Int) {
  (widths(layout), hidden(layout), layout.viewport, layout.max_scroll())
}

test "a dragged column stays when more rows load" {
  thin = Column { ..c, min_width: 16 }
  var grid = Grid([a, b, thin, Column { ..thin, id: "d", priority: 0 }], options)
  grid.resize("b", 60)
  expect summary(grid.layout(292)) == ("a:200 b:60 c:16 d:16", "", 292, 0)

  grid.resize("b", 100)
  dragged = grid.layout(292)
  expect summary(dragged) == ("a:200 b:100", "c d", 248, 52)

  grid.set_samples("c", [17])
  expect grid.layout(292) == dragged
  expect summary(grid.layout(291)) == ("a:200", "b c d", 247, 0)
}

test "a column stays when its width is reset" {
  var grid = Grid([a, b, c], options)
  grid.resize("b", 60)
  expect summary(grid.layout(300)) == ("a:200 b:60 c:40", "", 300, 0)

  grid.reset_width("b")
  expect summary(grid.layout(300)) == ("a:200 b:60", "c", 256, 4)
}

test "a column stays when it's given a wider sample" {
  var grid = Grid([a, Column { ..b, header_width: 60 }, c], options)
  expect summary(grid.layout(300)) == ("a:200 b:60 c:40", "", 300, 0)

  grid.set_samples("b", [61])
  expect summary(grid.layout(300)) == ("a:200 b:60", "c", 256, 4)
}

test "a column stays when it's ranked higher" {
  lowest = Grid([a, Column { ..b, priority: 0 }, c], options)
  expect summary(lowest.layout(300)) == ("a:200 b:60 c:40", "", 300, 0)
  expect summary(Grid([a, b, c], options).layout(300)) == ("a:200 b:60", "c", 256, 4)
}

test "a column is kept from the window in which it and the rest would fit at their minimums" {
  grid = Grid([a, b, c], options)
  expect summary(grid.layout(299)) == ("a:200", "b c", 255, 0)
  expect summary(grid.layout(300)) == ("a:200 b:60", "c", 256, 4)
  expect summary(grid.layout(303)) == ("a:200 b:60", "c", 259, 1)
  expect summary(grid.layout(304)) == ("a:200 b:60", "c", 260, 0)
  expect summary(grid.layout(305)) == ("a:200 b:61", "c", 261, 0)
}

test "a width set by hand is kept in the same windows" {
  var grid = Grid([a, b, c], options)
  grid.resize("b", 900)
  expect summary(grid.layout(299)) == ("a:200", "b c", 255, 0)
  expect summary(grid.layout(300)) == ("a:200 b:900", "c", 256, 844)
}

test "flexible columns give way for a kept one" {
  grid = Grid([Column { ..a, share: 1 }, b, c], options)
  expect summary(grid.layout(180)) == ("a:80 b:60", "c", 136, 4)
  expect summary(grid.layout(179)) == ("a:135", "b c", 135, 0)
}

test "a kept column makes the table scroll past its allowance" {
  grid = Grid([a, b, c], Options { ..options, scroll_allowance: 100 })
  expect summary(grid.layout(200)) == ("a:200 b:60", "c", 156, 104)
  expect summary(grid.layout(199)) == ("a:200", "b c", 155, 45)
}

test "each column that's only kept has its minimum, and one with room isn't narrowed for it" {
  thin = Column { id: "b", min_width: 10, header_width: 20 }
  grid = Grid(
    [a, thin, Column { ..thin, id: "c", header_width: 90 }, Column { ..thin, id: "d" }],
    options,
  )

  expect summary(grid.layout(253)) == ("a:200 b:10 c:10", "d", 209, 11)
  expect summary(grid.layout(254)) == ("a:200 b:20 c:10", "d", 210, 20)
}

test "the most important column isn't narrowed for a kept one, even with no room of its own" {
  thin = Column { id: "a", min_width: 20, header_width: 30 }
  grid = Grid([thin, Column { ..thin, id: "b" }, Column { id: "c", min_width: 1 }], options)
  expect summary(grid.layout(51)) == ("a:30 b:20", "c", 7, 43)
}
