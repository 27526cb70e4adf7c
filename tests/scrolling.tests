import datagrid { Column, Frame, Grid, Layout }
import ./helpers { fixed }

// The table is 600 wide, with 100 pinned on each side.
fn wide_table(window: Int) -> Layout {
  Grid([
    fixed("a", :left),
    Column { ..fixed("m"), groups: ["G"] },
    Column { ..fixed("n"), groups: ["G"] },
    fixed("o"),
    Column { ..fixed("p"), groups: ["H"] },
    fixed("z", :right),
  ]).layout(window)
}

// Lists the columns in sight, each with its x.
fn seen(window: Int, scroll: Int) -> Text {
  wide_table(window).view(scroll).columns.map(each => "{each.column.id}@{each.frame.x}").join(" ")
}

// A column that's wholly under a pinned one is out of sight.
expect seen(400, 0) == "a@0 m@100 n@200 z@300"
expect seen(400, 1) == "a@0 m@99 n@199 o@299 z@300"
expect seen(400, 99) == "a@0 m@1 n@101 o@201 z@300"
expect seen(400, 100) == "a@0 n@100 o@200 z@300"
expect seen(400, 200) == "a@0 o@100 p@200 z@300"

// A column that has lost its pin scrolls.
expect seen(250, 350) == "a@0 p@50 z@150"
expect seen(250, 0) == "a@0 m@100 n@200"
expect seen(0, 0) == ""

// A table that's narrower than the viewport stays in one piece.
expect seen(900, 50) == "a@0 m@100 n@200 o@300 p@400 z@500"

test "a position past either end counts as that end" {
  layout = wide_table(400)
  expect layout.max_scroll() == 200
  expect layout.view(each(-1, Int.min_value())) == layout.view(0)
  expect layout.view(each(201, Int.max_value())) == layout.view(200)
}

test "spans scroll and are cut off with their columns" {
  view = wide_table(400).view(130)
  expect view.header_rows[0].map(each => each.frame)
    == [Frame { x: -30, start: 100, end: 170 }, Frame { x: 270, start: 270, end: 300 }]

  expect wide_table(400).view(200).header_rows[0].map(each => each.span.label) == ["H"]
}

test "a spreadsheet's worth of the widest columns doesn't overflow" {
  widest = Column { id: "" }.max_width
  layout = Grid(List.filled_by(16_384, index => Column {
    ..fixed("c{index}"),
    header_width: widest,
  })).layout(1920)

  expect layout.width == 16_384 * widest
  expect layout.view(layout.max_scroll()).columns.map(each => each.column.id) == ["c16383"]
}
