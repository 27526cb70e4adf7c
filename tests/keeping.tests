// Which columns stay beside the button, though it leaves them no room.

import datagrid { Column, Frame, Grid, Options }
import ./helpers { a, b, c, flexible_a, flexible_b, pins, spans, summary, with_button }

const narrow_b = Column { ..b, header_width: 60 }  // Its natural width is its minimum.
const squeezable_c = Column { ..c, header_width: 100 }

test "the button that a drag brings in doesn't hide the dragged column" {
  var grid = Grid([a, narrow_b, squeezable_c], with_button)
  expect summary(grid.layout(300)) == "a:200 b:60 c:40, viewport 300"

  grid.resize("b", 61)
  layout = grid.layout(300)
  expect summary(layout) == "a:200 b:61, hidden c, viewport 256, button 44, scrolls 5"
  expect layout.view(0).columns[1].frame == Frame { x: 200, start: 200, end: 256 }
}

test "a column that's kept along with a dragged one can be dragged too" {
  thin = Column { id: "b", min_width: 10 }
  var grid = Grid([a, thin, Column { ..thin, id: "c" }, Column { ..thin, id: "d" }], with_button)
  grid.resize("c", 30)
  expect summary(grid.layout(230))
    == "a:200 b:10 c:30, hidden d, viewport 186, button 44, scrolls 54"

  grid.resize("b", 11)
  expect summary(grid.layout(230)) == "a:200 b:11, hidden c d, viewport 186, button 44, scrolls 25"
}

test "a dragged column stays when more rows load" {
  thin = Column { ..c, min_width: 16 }
  var grid = Grid([a, b, thin, Column { ..thin, id: "d", priority: 0 }], with_button)
  grid.resize("b", 60)
  expect summary(grid.layout(292)) == "a:200 b:60 c:16 d:16, viewport 292"

  grid.resize("b", 100)
  dragged = grid.layout(292)
  expect summary(dragged) == "a:200 b:100, hidden c d, viewport 248, button 44, scrolls 52"

  grid.set_samples("c", [17])
  expect grid.layout(292) == dragged
  expect summary(grid.layout(291)) == "a:200, hidden b c d, viewport 247, button 44"
}

test "narrowing a kept column can make room for them all, and it stays when its width is reset" {
  var grid = Grid([a, b, each(c, squeezable_c)], with_button)
  kept = grid.layout(300)
  expect summary(kept) == "a:200 b:60, hidden c, viewport 256, button 44, scrolls 4"

  grid.resize("b", 60)
  expect summary(grid.layout(300)) == "a:200 b:60 c:40, viewport 300"

  grid.reset_width("b")
  expect grid.layout(300) == kept
}

test "a column stays when it's given a wider sample" {
  var grid = Grid([a, narrow_b, c], with_button)
  expect summary(grid.layout(300)) == "a:200 b:60 c:40, viewport 300"

  grid.set_samples("b", [61])
  expect summary(grid.layout(300)) == "a:200 b:60, hidden c, viewport 256, button 44, scrolls 4"
}

test "a column stays when it's ranked higher" {
  lowest = Grid([a, Column { ..b, priority: 0 }, c], with_button)
  expect summary(lowest.layout(300)) == "a:200 b:60 c:40, viewport 300"
  expect summary(Grid([a, b, c], with_button).layout(300))
    == "a:200 b:60, hidden c, viewport 256, button 44, scrolls 4"
}

test "a column is kept from the window in which it and the rest would fit at their minimums" {
  grid = Grid([a, b, c], with_button)
  expect summary(grid.layout(299)) == "a:200, hidden b c, viewport 255, button 44"
  expect summary(grid.layout(300)) == "a:200 b:60, hidden c, viewport 256, button 44, scrolls 4"
  expect summary(grid.layout(303)) == "a:200 b:60, hidden c, viewport 259, button 44, scrolls 1"
  expect summary(grid.layout(304)) == "a:200 b:60, hidden c, viewport 260, button 44"
  expect summary(grid.layout(305)) == "a:200 b:61, hidden c, viewport 261, button 44"
}

test "a width set by hand is kept in the same windows" {
  var grid = Grid([a, each(b, narrow_b), each(c, squeezable_c)], with_button)
  for width in [60, 61, 900] {
    grid.resize("b", width)
    expect summary(grid.layout(299)) == "a:200, hidden b c, viewport 255, button 44"
  }

  expect summary(grid.layout(300)) == "a:200 b:900, hidden c, viewport 256, button 44, scrolls 844"
}

test "flexible columns give way for a kept one" {
  grid = Grid([Column { ..a, share: 1 }, b, c], with_button)
  expect summary(grid.layout(180)) == "a:80 b:60, hidden c, viewport 136, button 44, scrolls 4"
  expect summary(grid.layout(179)) == "a:135, hidden b c, viewport 135, button 44"
}

test "flexible columns give way for a kept one that's being dragged" {
  var grid = Grid([flexible_a, flexible_b, squeezable_c], with_button)
  grid.resize("b", 61)
  expect summary(grid.layout(180)) == "a:80 b:61, hidden c, viewport 136, button 44, scrolls 5"
}

test "a kept column makes the table scroll past its allowance" {
  grid = Grid([a, b, c], Options { ..with_button, scroll_allowance: 100 })
  expect summary(grid.layout(200)) == "a:200 b:60, hidden c, viewport 156, button 44, scrolls 104"
  expect summary(grid.layout(199)) == "a:200, hidden b c, viewport 155, button 44, scrolls 45"
}

test "each column that's only kept has its minimum, and one with room isn't narrowed for it" {
  thin = Column { id: "b", min_width: 10, header_width: 20 }
  grid = Grid(
    [a, thin, Column { ..thin, id: "c", header_width: 90 }, Column { ..thin, id: "d" }],
    with_button,
  )

  expect summary(grid.layout(253))
    == "a:200 b:10 c:10, hidden d, viewport 209, button 44, scrolls 11"
  expect summary(grid.layout(254))
    == "a:200 b:20 c:10, hidden d, viewport 210, button 44, scrolls 20"
}

test "the most important column isn't narrowed for a kept one, even with no room of its own" {
  thin = Column { id: "a", min_width: 20, header_width: 30 }
  grid = Grid([thin, Column { ..thin, id: "b" }, Column { id: "c", min_width: 1 }], with_button)
  expect summary(grid.layout(51)) == "a:30 b:20, hidden c, viewport 7, button 44, scrolls 43"
}

test "a flexible column is kept" {
  d = Column { id: "d", min_width: 1 }
  grid = Grid([a, Column { ..b, share: 1 }, Column { ..c, header_width: 90 }, d], with_button)
  expect summary(grid.layout(301))
    == "a:200 b:60 c:40, hidden d, viewport 257, button 44, scrolls 43"
  expect summary(grid.layout(300)) == "a:200, hidden b c d, viewport 256, button 44"
}

test "a kept column holds its pin" {
  columns = [Column { ..a, groups: ["G"] }, Column { ..b, groups: ["G"], pin: :right }, c]
  layout = Grid(columns, with_button).layout(300)
  expect summary(layout) == "a:200 b:60, hidden c, viewport 256, button 44, scrolls 4"
  expect pins(layout) == "a b>" and spans(layout) == ["G:0..1 G:1..2"]

  view = layout.view(each(0, 4))
  in_sight = [(0, 196), (196, 256)]
  expect view.columns.map(seen => (seen.frame.start, seen.frame.end)) == in_sight
  expect view.header_rows[0].map(seen => (seen.frame.start, seen.frame.end)) == in_sight
}
