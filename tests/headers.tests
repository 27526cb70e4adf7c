import datagrid { Column, Grid, Span }
import ./helpers { fixed, plain, spans }

fn grouped(id: Str, take groups: List<Text>) -> Column { Column { ..plain(id), groups } }

test "a span covers its group's columns" {
  layout =
    Grid([plain("id"), grouped("street", ["Address"]), grouped("city", ["Address"])]).layout(290)

  expect layout.header_rows.size == 1
  expect layout.header_rows[0]
    == [Span { label: "Address", first: 1, count: 2, offset: 100, width: 190, pin: none }]
}

test "groups with one label under different parents stay apart" {
  grid = Grid([
    grouped("a", ["2025", "Sales"]),
    grouped("b", ["2026", "Sales"]),
    grouped("c", ["2026", "Sales"]),
    grouped("d", ["2026"]),
  ])

  expect spans(grid.layout(400)) == ["2025:0..1 2026:1..4", "Sales:0..1 Sales:1..3"]
}

test "neighbors share a span at every level that they have in common" {
  grid = Grid([
    grouped("a", ["2026", "Q1", "Jan", "Week 1"]),
    grouped("b", ["2026", "Q1", "Jan", "Week 1"]),
    grouped("c", ["2026", "Q1", "Jan", "Week 2"]),
    grouped("d", ["2026", "Q1", "Feb", "Week 2"]),
  ])

  expect spans(grid.layout(400))
    == ["2026:0..4", "Q1:0..4", "Jan:0..3 Feb:3..4", "Week 1:0..2 Week 2:2..3 Week 2:3..4"]
}

test "spans close up and rows go as columns leave" {
  grid = Grid([
    Column { ..plain("id"), priority: 1 },
    grouped("a", ["G"]),
    Column { ..grouped("b", ["H", "I"]), priority: -1 },
    grouped("c", ["G"]),
  ])

  expect spans(grid.layout(400)) == ["G:1..2 H:2..3 G:3..4", "I:2..3"]
  expect spans(grid.layout(300)) == ["G:1..3"]
  expect spans(grid.layout(200)) == ["G:1..2"]
  expect spans(grid.layout(100)).is_empty()
}

test "a group is split for as long as only a part of it is pinned" {
  grid =
    Grid([Column { ..fixed("a", :left), groups: ["G"] }, Column { ..fixed("b"), groups: ["G"] }])

  expect spans(grid.layout(220)) == ["G:0..1 G:1..2"]
  expect grid.layout(220).header_rows[0][0].pin == :left
  expect spans(grid.layout(219)) == ["G:0..2"]
}
