import datagrid { Column, Frame, Grid, Options }
import ./helpers { flexible_a, flexible_b, hidden, wide_c, widths }

fn in_window(window: Int) -> (Text, Text) {
  layout = Grid([flexible_a, flexible_b, wide_c]).layout(window)
  (widths(layout), hidden(layout))
}

// Each spare pixel goes to the column that has gained least for its share.
expect in_window(450) == ("a:200 b:150 c:100", "")
expect in_window(451) == ("a:201 b:150 c:100", "")
expect in_window(452) == ("a:201 b:151 c:100", "")
expect in_window(453) == ("a:202 b:151 c:100", "")
expect in_window(454) == ("a:203 b:151 c:100", "")
expect in_window(750) == ("a:400 b:250 c:100", "")
expect in_window(4_294_967_295) == ("a:2863311430 b:1431655765 c:100", "")

test "the others fill what a column at its maximum can't, and a right pin reaches the edge" {
  layout = Grid([
    Column { ..flexible_a, max_width: 260 },
    flexible_b,
    Column { ..wide_c, pin: :right },
  ]).layout(750)
  expect widths(layout) == "a:260 b:390 c:100"
  expect layout.view(0).columns[2].frame == Frame { x: 650, start: 650, end: 750 }
}

test "the room stays empty if no column can grow" {
  layout = Grid([
    Column { ..flexible_a, max_width: 260 },
    Column { ..flexible_b, max_width: 200 },
    Column { ..wide_c, pin: :right },
  ]).layout(750)

  expect widths(layout) == "a:260 b:200 c:100"
  expect layout.view(0).columns[2].frame == Frame { x: 460, start: 460, end: 560 }
}

test "the scroll allowance is never filled" {
  layout = Grid([flexible_a, flexible_b, wide_c], Options { scroll_allowance: 100 }).layout(750)
  expect widths(layout) == "a:400 b:250 c:100" and layout.max_scroll() == 0
}

test "a column that's always shown or pinned fills too" {
  first = each(Column { ..flexible_a, always_shown: true }, Column { ..flexible_a, pin: :left })
  layout = Grid([first, flexible_b, wide_c]).layout(750)
  expect widths(layout) == "a:400 b:250 c:100" and layout.table[0].pin == first.pin
}

test "filling may cost a column its pin, in a table that doesn't scroll" {
  layout = Grid([Column { ..flexible_a, pin: :left }, wide_c]).layout(750)
  expect widths(layout) == "a:650 c:100"
  expect layout.table[0].pin is none and layout.max_scroll() == 0
}

test "the largest share leaves a small one its first pixel" {
  expect widths(Grid([flexible_a, Column { ..flexible_b, share: 1000 }, wide_c]).layout(750))
    == "a:201 b:449 c:100"
}

test "any share takes a column from the least width to the greatest" {
  grid = Grid([Column { id: "a", min_width: 1, share: each(1, 1000) }])
  expect widths(grid.layout(4_294_967_295)) == "a:4294967295"
}

test "gains are divided exactly, however close they come" {
  grid = Grid([Column { ..flexible_a, share: 1000 }, Column { ..flexible_b, share: 999 }])

  // 998 / 999 is less than 999 / 1,000 by about a millionth. A tie would go to a.
  expect widths(grid.layout(2347)) == "a:1199 b:1148"
  expect widths(grid.layout(2348)) == "a:1199 b:1149"
}

test "a column isn't flexible while it has a width set by hand" {
  var grid = Grid([flexible_a, flexible_b, wide_c])
  grid.resize("a", 300)
  expect widths(grid.layout(750)) == "a:300 b:350 c:100"
  expect widths(grid.layout(500)) == "a:300 b:100 c:100"
  expect widths(grid.layout(400)) == "a:300 b:100" and hidden(grid.layout(400)) == "c"
  expect grid.manual_width("b") is none

  grid.reset_width("a")
  expect widths(grid.layout(750)) == "a:400 b:250 c:100"
}

// The widest flexible column gives way first, and of equals, the least important.
expect in_window(420) == ("a:170 b:150 c:100", "")
expect in_window(399) == ("a:150 b:149 c:100", "")
expect in_window(300) == ("a:100 b:100 c:100", "")
expect in_window(250) == ("a:80 b:70 c:100", "")

// Only when they're at their minimums is another column squeezed or hidden.
expect in_window(200) == ("a:80 b:60 c:60", "")
expect in_window(190) == ("a:80 b:60 c:50", "")
expect in_window(189) == ("a:95 b:94", "c")
expect in_window(139) == ("a:139", "b c")
expect in_window(50) == ("a:80", "b c")
expect Grid([flexible_a, flexible_b, wide_c]).layout(50).max_scroll() == 30

test "columns only give way once the scroll allowance is used up" {
  grid = Grid([flexible_a, flexible_b, wide_c], Options { scroll_allowance: 100 })
  expect widths(grid.layout(400)) == "a:200 b:150 c:100" and grid.layout(400).max_scroll() == 50
  expect widths(grid.layout(300)) == "a:150 b:150 c:100" and grid.layout(300).max_scroll() == 100
}

test "a column that's always shown never gives way" {
  grid = Grid([Column { ..flexible_a, always_shown: true }, flexible_b, wide_c])
  expect widths(grid.layout(400)) == "a:200 b:100 c:100"
  expect widths(grid.layout(300)) == "a:200 b:100" and hidden(grid.layout(300)) == "c"
  expect widths(grid.layout(50)) == "a:200" and grid.layout(50).max_scroll() == 150
}

test "the column that's being dragged stays, and the table scrolls once none can give way" {
  var grid = Grid([flexible_a, flexible_b, wide_c])
  grid.resize("b", 900)
  expect widths(grid.layout(1000)) == "a:100 b:900"
  expect widths(grid.layout(375)) == "a:80 b:900" and grid.layout(375).max_scroll() == 605
}

test "columns give way from the greatest width to the least" {
  huge = Column { id: "a", min_width: 1, header_width: 4_294_967_295, share: 1 }
  grid = Grid([huge, Column { ..huge, id: "b" }], Options { scroll_allowance: 4_294_967_295 })
  expect widths(grid.layout(4_294_967_294)) == "a:4294967295 b:4294967294"
  expect widths(Grid([huge, Column { ..huge, id: "b" }]).layout(3)) == "a:2 b:1"
}

test "16,384 columns share a small window or the largest, and the first get the odd pixels" {
  grid = Grid(List.filled_by(16_384, index => Column { ..flexible_a, id: "c{index}" }))
  (window, width) = each((16_384 * 100 + 7, 100), (4_294_967_295, 262_143))
  layout = grid.layout(window)
  expect layout.width == window and layout.detail.is_empty()
  for index, placed in layout.table { expect placed.width == width + Int(index < window % 16_384) }
}
