import datagrid { Column, Grid, Options }
import ./helpers { a, b, c, hidden, plain, widths, with_button }

fn ranked(options: Options = Options {}) -> Grid {
  Grid(
    [
      Column { ..plain("mid"), priority: 2 },
      Column { ..plain("low"), priority: 1 },
      Column { ..plain("top"), priority: 3 },
    ],
    options,
  )
}

fn in_window(window: Int) -> (Text, Text) {
  layout = ranked().layout(window)
  (widths(layout), hidden(layout))
}

// The least important column shrinks to its minimum and then leaves, but the last one stays.
expect in_window(300) == ("mid:100 low:100 top:100", "")
expect in_window(299) == ("mid:100 low:99 top:100", "")
expect in_window(240) == ("mid:100 low:40 top:100", "")
expect in_window(239) == ("mid:100 top:100", "low")
expect in_window(140) == ("mid:40 top:100", "low")
expect in_window(139) == ("top:100", "mid low")
expect in_window(70) == ("top:70", "mid low")
expect in_window(0) == ("top:40", "mid low")

test "of equal priorities, the last declared leaves first" {
  expect hidden(Grid([plain("a"), plain("b"), plain("c")]).layout(200)) == "c"
}

test "priorities may be any numbers" {
  grid = Grid([
    Column { ..plain("least"), priority: Int.min_value() },
    Column { ..plain("most"), priority: Int.max_value() },
  ])

  expect hidden(grid.layout(100)) == "least"
}

test "a small column doesn't take the room that a more important one left" {
  grid = Grid([plain("a"), Column { id: "wide", min_width: 200 }, Column { id: "tiny" }])
  expect hidden(grid.layout(299)) == "wide tiny"
}

test "columns that are always shown keep their width, whatever their priority" {
  layout = Grid([
    Column { ..plain("a"), priority: 9 },
    Column { ..plain("b"), always_shown: true },
    Column { ..plain("c"), always_shown: true },
  ]).layout(150)

  expect widths(layout) == "b:100 c:100" and hidden(layout) == "a"
}

test "a scroll allowance puts off the move to the detail row" {
  grid = ranked(Options { scroll_allowance: 100 })
  expect hidden(grid.layout(140)) == ""
  expect hidden(grid.layout(139)) == "low"
}

test "dragging a column wider pushes out only less important ones" {
  var grid = ranked()
  grid.resize("mid", 900)
  expect widths(grid.layout(300)) == "mid:900 top:100"
}

test "dragging a column narrower makes room for less important ones" {
  var grid = ranked()
  grid.resize("top", 50)
  expect widths(grid.layout(200)) == "mid:100 low:50 top:50"
}

test "a column comes back from the detail row at the width set by hand" {
  var grid = ranked()
  grid.resize("low", 170)
  expect hidden(grid.layout(200)) == "low"
  expect widths(grid.layout(240)) == "mid:100 low:170 top:100"
}

test "a column that was widened by hand stays while its minimum fits, and the table scrolls" {
  var grid = Grid([Column { id: "name", header_width: 200 }, Column { id: "note" }])
  grid.resize("note", 900)
  expect widths(grid.layout(375)) == "name:200 note:900" and grid.layout(375).max_scroll() == 725
  expect hidden(grid.layout(239)) == "note"
}

test "changes to hidden columns wait for them" {
  var grid = Grid([a, b, c], with_button)
  before = grid.layout(250)
  expect widths(before) == "a:200" and hidden(before) == "b c"

  grid.set_samples("b", [160, 170])
  grid.resize("c", 55)
  expect grid.layout(250) == before
  expect widths(grid.layout(425)) == "a:200 b:170 c:55"
}
