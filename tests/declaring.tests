import datagrid { Column, Grid, InvalidColumn }
import ./helpers { widths }

test "columns lie side by side, as wide as their headers and limits say" {
  layout = Grid([
    Column { id: "a", header_width: 70 },
    Column { id: "b", header_width: 10, min_width: 50 },
    Column { id: "c", header_width: 300, max_width: 90 },
  ]).layout(1000)

  expect widths(layout) == "a:70 b:50 c:90"
  expect layout.table.map(placed => placed.offset) == [0, 70, 120]
  expect layout.width == 210
}

test "a grid may have no columns" {
  layout = Grid([]).layout(each(0, 500))
  expect layout.table.is_empty() and layout.width == 0
}

test "two columns can't share an id" {
  expect Grid([Column { id: "a" }, Column { id: "b" }, Column { id: "a" }]) fails :duplicate_id("a")
  expect "{InvalidColumn.duplicate_id("a")}" == `two columns have the id "a"`
}

test "limits have to allow a width that can be seen" {
  expect Grid([Column { id: "a", min_width: 51, max_width: 50 }]) fails :invalid_limits("a")
  expect Grid([Column { id: "a", min_width: 0 }]) fails :invalid_limits("a")
  expect widths(Grid([Column { id: "a", min_width: 1, max_width: 1 }]).layout(9)) == "a:1"
  expect "{InvalidColumn.invalid_limits("a")}"
    == `column "a" needs a min_width from 1 to its max_width`
}

test "a failure names the column at fault, wherever it is" {
  expect Grid([Column { id: "a" }, Column { id: "b" }, Column { id: "b" }]) fails :duplicate_id("b")
  expect Grid([Column { id: "a" }, Column { id: "b", max_width: 24 }]) fails :invalid_limits("b")
}

test "a share has to be from 0 to 1,000" {
  share = each(-1, 1001, Int.min_value(), Int.max_value())
  valid = Column { id: "a", share: each(0, 1000) }
  expect Grid([valid, Column { id: "b", share }]) fails :invalid_share("b")
  expect "{InvalidColumn.invalid_share("b")}" == `column "b" needs a share from 0 to 1000`
}
