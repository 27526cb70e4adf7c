import datagrid { Column, Frame, Grid, Layout, Options }
import ./helpers { hidden, widths }

const a = Column { id: "a", priority: 3, min_width: 80, header_width: 200, share: 2 }
const b = Column { id: "b", priority: 2, min_width: 60, header_width: 150, share: 1 }
const c = Column { id: "c", priority: 1, min_width: 50, header_width: 100 }
const rigid_a = Column { ..a, share: 0 }
const rigid_b = Column { ..b, share: 0 }
const options = Options { button_width: 44 }

// The table, the detail row, the viewport that's left and the button's width.
fn summary(layout: Layout) -> (Text, Text, Int, Int) {
  (widths(layout), hidden(layout), layout.viewport, layout.button_width)
}

test "there's no button while every column is in the table" {
  grid = Grid([a, b, c], options)
  expect summary(grid.layout(750)) == ("a:400 b:250 c:100", "", 750, 0)
  expect summary(grid.layout(190)) == ("a:80 b:60 c:50", "", 190, 0)
}

test "the button appears with the first hidden column, unless its width is left at 0" {
  expect summary(Grid([a, b, c], options).layout(189)) == ("a:80 b:65", "c", 145, 44)
  expect summary(Grid([a, b, c]).layout(189)) == ("a:95 b:94", "c", 189, 0)
}

test "another column leaves to make room for the button" {
  grid = Grid([a, b, c], options)
  expect summary(grid.layout(184)) == ("a:80 b:60", "c", 140, 44)
  expect summary(grid.layout(183)) == ("a:139", "b c", 139, 44)
}

test "when no more room can be made, the table scrolls beside the button" {
  layout = Grid([a, b, c], options).layout(100)
  expect summary(layout) == ("a:80", "b c", 56, 44) and layout.max_scroll() == 24
  for scroll in -1..=25 {
    expect layout.view(scroll).columns.map(seen => (seen.frame.start, seen.frame.end)) == [(0, 56)]
  }
}

test "the button takes the whole of a viewport that's too narrow for it" {
  viewport = each(0, 30, 44)
  layout = Grid([a, b, c], options).layout(viewport)
  expect summary(layout) == ("a:80", "b c", 0, viewport)
  expect layout.view(each(0, 40, 80)).columns.is_empty()
}

test "the scroll allowance is used up before the button appears, and goes by what it leaves" {
  grid = Grid([a, b, c], Options { ..options, scroll_allowance: 100 })
  expect summary(grid.layout(90)) == ("a:80 b:60 c:50", "", 90, 0)
  expect summary(grid.layout(89)) == ("a:80 b:65", "c", 45, 44)
  expect grid.layout(each(90, 89)).max_scroll() == 100
}

test "with no shares, the least important column narrows for the button" {
  grid = Grid([rigid_a, rigid_b, c], options)
  expect summary(grid.layout(400)) == ("a:200 b:150 c:50", "", 400, 0)
  expect summary(grid.layout(399)) == ("a:200 b:150", "c", 355, 44)
  expect summary(grid.layout(375)) == ("a:200 b:131", "c", 331, 44)
}

test "a pin has to leave the scrolling part its minimum beside the button" {
  grid = Grid([Column { ..rigid_a, pin: :left }, rigid_b, c], options)
  pinned = grid.layout(364)
  expect summary(pinned) == ("a:200 b:120", "c", 320, 44)
  expect pinned.table[0].pin == :left and pinned.scrolling_width() == 120

  unpinned = grid.layout(363)
  expect widths(unpinned) == "a:200 b:119" and unpinned.table[0].pin is none
}

test "a right pin ends where the button starts" {
  layout = Grid([rigid_a, Column { ..rigid_b, pin: :right }, c], options).layout(320)
  seen = layout.view(0).columns[1]
  expect seen.column.pin == :right and seen.frame == Frame { x: 200, start: 200, end: 276 }
  expect layout.viewport == 276
}

test "a group's header stops at the button" {
  layout = Grid([Column { ..a, groups: ["g"] }, Column { ..b, groups: ["g"] }], options).layout(100)
  expect layout.view(10).header_rows[0].map(seen => seen.frame)
    == [Frame { x: -10, start: 0, end: 56 }]
}

test "a table that scrolls with nothing hidden has no button" {
  shown = [Column { ..a, always_shown: true }, Column { ..b, always_shown: true }]
  expect summary(Grid(shown, options).layout(50)) == ("a:200 b:150", "", 50, 0)
  expect summary(Grid([a], options).layout(50)) == ("a:80", "", 50, 0)
  expect summary(Grid([], options).layout(50)) == ("", "", 50, 0)
}

test "the button may be as wide as the largest viewport" {
  widest = 4_294_967_295
  huge = Column { id: "huge", priority: 9, min_width: widest }
  layout = Grid([huge, c], Options { button_width: widest }).layout(widest)
  expect summary(layout) == ("huge:4294967295", "c", 0, widest)
}

// These have no shares, and fill a viewport of 300 with the last two at their minimums.
fn tight_grid() -> Grid {
  Grid([rigid_a, Column { ..rigid_b, header_width: 60 }, Column { ..c, min_width: 40 }], options)
}

test "the button that a drag brings in doesn't hide the dragged column" {
  var grid = tight_grid()
  expect summary(grid.layout(300)) == ("a:200 b:60 c:40", "", 300, 0)

  grid.resize("b", 61)
  layout = grid.layout(300)
  expect summary(layout) == ("a:200 b:61", "c", 256, 44) and layout.max_scroll() == 5
  expect layout.view(0).columns[1].frame == Frame { x: 200, start: 200, end: 256 }
}

test "the button hides a column that isn't kept, whatever width was set by hand" {
  var grid = tight_grid()
  grid.resize("b", each(60, 61, 900))
  expect summary(grid.layout(299)) == ("a:200", "b c", 255, 44)
}

test "a column that's kept along with a dragged one can be dragged too" {
  thin = Column { id: "b", min_width: 10 }
  var grid = Grid([rigid_a, thin, Column { ..thin, id: "c" }, Column { ..thin, id: "d" }], options)
  grid.resize("c", 30)
  expect summary(grid.layout(230)) == ("a:200 b:10 c:30", "d", 186, 44)

  grid.resize("b", 11)
  expect summary(grid.layout(230)) == ("a:200 b:11", "c d", 186, 44)
}

test "flexible columns give way to a dragged one that stays beside the button" {
  var grid = Grid([a, b, Column { ..c, min_width: 40 }], options)
  grid.resize("b", 61)
  expect summary(grid.layout(180)) == ("a:80 b:61", "c", 136, 44)
}

test "narrowing a column that's kept beside the button can make room for them all" {
  var grid = Grid([rigid_a, rigid_b, Column { ..c, min_width: 40 }], options)
  expect summary(grid.layout(300)) == ("a:200 b:60", "c", 256, 44)

  grid.resize("b", 60)
  expect summary(grid.layout(300)) == ("a:200 b:60 c:40", "", 300, 0)
}
