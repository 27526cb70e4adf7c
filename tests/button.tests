import datagrid { Column, Frame, Grid, Options }
import ./helpers { a, b, c, flexible_a, flexible_b, hidden, summary, wide_c, widths, with_button }

test "there's no button while every column is in the table" {
  grid = Grid([flexible_a, flexible_b, wide_c], with_button)
  expect summary(grid.layout(750)) == "a:400 b:250 c:100, viewport 750"
  expect summary(grid.layout(190)) == "a:80 b:60 c:50, viewport 190"
}

test "the button appears with the first hidden column, unless its width is left at 0" {
  expect summary(Grid([flexible_a, flexible_b, wide_c], with_button).layout(189))
    == "a:80 b:65, hidden c, viewport 145, button 44"
  expect summary(Grid([flexible_a, flexible_b, wide_c]).layout(189))
    == "a:95 b:94, hidden c, viewport 189"
}

test "another column leaves to make room for the button" {
  grid = Grid([flexible_a, flexible_b, wide_c], with_button)
  expect summary(grid.layout(184)) == "a:80 b:60, hidden c, viewport 140, button 44"
  expect summary(grid.layout(183)) == "a:139, hidden b c, viewport 139, button 44"
}

test "when no more room can be made, the table scrolls beside the button" {
  layout = Grid([flexible_a, flexible_b, wide_c], with_button).layout(100)
  expect summary(layout) == "a:80, hidden b c, viewport 56, button 44, scrolls 24"
  for scroll in -1..=25 {
    expect layout.view(scroll).columns.map(seen => (seen.frame.start, seen.frame.end)) == [(0, 56)]
  }
}

test "the button takes the whole of a window that's too narrow for it" {
  window = each(0, 30, 44)
  layout = Grid([flexible_a, flexible_b, wide_c], with_button).layout(window)
  expect widths(layout) == "a:80" and hidden(layout) == "b c"
  expect layout.viewport == 0 and layout.button_width == window
  expect layout.view(each(0, 40, 80)).columns.is_empty()
}

test "the scroll allowance is used up before the button appears, and goes by what it leaves" {
  grid = Grid([flexible_a, flexible_b, wide_c], Options { ..with_button, scroll_allowance: 100 })
  expect summary(grid.layout(90)) == "a:80 b:60 c:50, viewport 90, scrolls 100"
  expect summary(grid.layout(89)) == "a:80 b:65, hidden c, viewport 45, button 44, scrolls 100"
}

test "with no shares, the least important column narrows for the button" {
  grid = Grid([a, b, wide_c], with_button)
  expect summary(grid.layout(400)) == "a:200 b:150 c:50, viewport 400"
  expect summary(grid.layout(399)) == "a:200 b:150, hidden c, viewport 355, button 44"
  expect summary(grid.layout(375)) == "a:200 b:131, hidden c, viewport 331, button 44"
}

test "a pin has to leave the scrolling part its minimum beside the button" {
  grid = Grid([Column { ..a, pin: :left }, b, wide_c], with_button)
  pinned = grid.layout(364)
  expect summary(pinned) == "a:200 b:120, hidden c, viewport 320, button 44"
  expect pinned.table[0].pin == :left and pinned.scrolling_width() == 120

  unpinned = grid.layout(363)
  expect widths(unpinned) == "a:200 b:119" and unpinned.table[0].pin is none
}

test "a right pin ends where the button starts" {
  layout = Grid([a, Column { ..b, pin: :right }, wide_c], with_button).layout(320)
  seen = layout.view(0).columns[1]
  expect seen.column.pin == :right and seen.frame == Frame { x: 200, start: 200, end: 276 }
  expect layout.viewport == 276
}

test "a group's header stops at the button" {
  layout = Grid(
    [Column { ..flexible_a, groups: ["g"] }, Column { ..flexible_b, groups: ["g"] }],
    with_button,
  ).layout(100)
  expect layout.view(10).header_rows[0].map(seen => seen.frame)
    == [Frame { x: -10, start: 0, end: 56 }]
}

test "a table that scrolls with nothing hidden has no button" {
  shown = [Column { ..flexible_a, always_shown: true }, Column { ..flexible_b, always_shown: true }]
  expect summary(Grid(shown, with_button).layout(50)) == "a:200 b:150, viewport 50, scrolls 300"
  expect summary(Grid([flexible_a], with_button).layout(50)) == "a:80, viewport 50, scrolls 30"
  expect summary(Grid([], with_button).layout(50)) == ", viewport 50"
}

test "the button may be as wide as the largest window" {
  widest = 4_294_967_295
  huge = Column { id: "huge", priority: 9, min_width: widest }
  layout = Grid([huge, wide_c], Options { button_width: widest }).layout(widest)
  expect summary(layout) == "huge:{widest}, hidden c, viewport 0, button {widest}, scrolls {widest}"
}

test "a drag sends the button away, and brings it back" {
  var grid = Grid([a, c], with_button)
  expect summary(grid.layout(230)) == "a:186, hidden c, viewport 186, button 44"
  grid.resize("a", 190)
  expect summary(grid.layout(230)) == "a:190 c:40, viewport 230"
  grid.resize("a", 191)
  expect summary(grid.layout(230)) == "a:191, hidden c, viewport 186, button 44, scrolls 5"
}
