import datagrid { Column, Grid, Options, UnknownColumn }
import ./helpers { a, b, c, fixed, hidden, pins, plain, widths, with_button }

fn both_sides() -> Grid {
  Grid(
    [
      fixed("y", :right),
      fixed("m"),
      fixed("a", :left),
      Column { ..fixed("z", :right), priority: 1 },
      fixed("b", :left),
    ],
    Options { min_scrolling_width: 150 },
  )
}

// Pins are given up from the inside, and the columns never change places.
expect pins(both_sides().layout(550)) == "<a <b m y> z>"
expect pins(both_sides().layout(549)) == "<a b m y> z>"
expect pins(both_sides().layout(449)) == "a b m y> z>"
expect pins(both_sides().layout(250)) == "a b m y z>"
expect pins(both_sides().layout(249)) == "a b m y z"
expect pins(both_sides().layout(0)) == "a b m y z"

test "the viewport is split among the three parts" {
  layout = both_sides().layout(470)
  expect (layout.left_width, layout.scrolling_width(), layout.right_width) == (100, 170, 200)
}

test "a pinned column that's dragged too wide keeps its width, and scrolls" {
  var grid = Grid([fixed("a", :left), fixed("m"), fixed("z", :right)])
  grid.resize("a", 390)
  layout = grid.layout(500)
  expect pins(layout) == "a m z>" and layout.table[0].width == 390
}

test "being pinned doesn't keep a column out of the detail row" {
  layout = Grid([Column { ..plain("a"), pin: :left }, fixed("b", :left), fixed("m")]).layout(220)
  expect pins(layout) == "<b m" and hidden(layout) == "a"
}

test "a column can be pinned and unpinned, and keeps its width" {
  var grid = Grid([fixed("a"), fixed("b"), fixed("c")])
  grid.resize("b", 77)
  grid.set_pin("b", :right)
  expect pins(grid.layout(500)) == "a c b>" and grid.layout(500).right_width == 77
  grid.set_pin("b", none)
  expect pins(grid.layout(500)) == "a b c"
  expect grid.set_pin("d", :left) fails UnknownColumn { id: "d" }
}

test "a table that doesn't fill the viewport leaves the spare room past its right pins" {
  layout = Grid([fixed("a", :left), Column { id: "m" }, fixed("z", :right)]).layout(1000)
  expect pins(layout) == "<a m z>"
  expect layout.view(0).columns.map(seen => seen.frame.x) == [0, 100, 140]
  expect layout.scrolling_width() == 800 and layout.max_scroll() == 0
}

test "a column that's dragged out of its pin can scroll out of sight" {
  var grid = Grid([Column { ..fixed("m"), header_width: 900 }, fixed("z", :right)])
  grid.resize("z", 255)
  expect grid.layout(375).view(0).columns.map(seen => seen.column.id) == ["m", "z"]
  grid.resize("z", 256)
  expect grid.layout(375).view(0).columns.map(seen => seen.column.id) == ["m"]
}

test "a minimum scrolling width of 0 counts as 1" {
  grid = Grid([Column { ..a, pin: :left }, b], Options {
    min_scrolling_width: 0,
    scroll_allowance: 500,
    button_width: 44,
  })

  unpinned = grid.layout(200)
  expect unpinned.view(150).columns.any(seen => seen.column.id == "b")
  expect pins(unpinned) == "a b" and widths(unpinned) == "a:200 b:150"
  expect unpinned.max_scroll() == 150

  pinned = grid.layout(201)
  expect pins(pinned) == "<a b" and pinned.scrolling_width() == 1
}

test "narrowing brings a pin back" {
  columns = [Column { ..a, pin: :left }, b, Column { ..c, pin: :right }]
  grid = Grid(columns.map(column => Column { ..column, always_shown: true }), with_button)
  expect pins(grid.layout(360)) == "<a b c>"
  expect pins(grid.layout(each(359, 320))) == "<a b c"
  expect pins(grid.layout(each(319, 160))) == "a b c>"
  expect pins(grid.layout(159)) == "a b c"
}

test "pins don't reorder the detail row" {
  grid = Grid([a, Column { ..b, pin: :right }, Column { ..c, pin: :left }], with_button)
  expect widths(grid.layout(390)) == "c:40 a:200 b:150"
  expect widths(grid.layout(250)) == "a:200" and hidden(grid.layout(250)) == "b c"
}
