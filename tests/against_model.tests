// Checks the layouts and views of random sessions against the slow model.

import datagrid { Column, Frame, Grid, Layout, Options, Side, VisibleSpan }
import ./model { Known, Model, expected_button, expected_pins, expected_widths, paint }
import ./sessions {
  Few, Limits, Recipe, Step, play, widest_window, with_and_without_button, without_shares,
}

fn side_order(side: Side?) -> Int {
  match side {
    some(:left) => 0
    none => 1
    some(:right) => 2
  }
}

fn check_columns(model: Model, layout: Layout, window: Int) {
  expect layout.button_width == expected_button(model, window)
  expect layout.viewport == window - layout.button_width

  expected = expected_widths(model, window)
  all = List.filled_by(model.known.size, index => index)
  order = all
    .filter(index => expected.has(index))
    .sorted_by(index => side_order(model.known[index].column.pin))

  expect layout.table.map(placed => Int(placed.index)) == order
  expect layout.detail.map(entry => entry.id)
    == all.filter(index => not expected.has(index)).map(index => "c{index}")

  var edge = 0
  for placed in layout.table {
    expect placed.id == "c{placed.index}" and placed.offset == edge
    expect expected.get(placed.index) == Int(placed.width)
    edge += placed.width
  }

  expect layout.width == edge
}

fn check_pins(model: Model, layout: Layout) {
  pinned = layout.table.filter(placed => placed.pin is not none)
  spare = layout.viewport - model.least_scrolling() - pinned.sum(each => each.width)
  expect pinned.is_empty() or spare >= 0
  expect pinned.all(placed => placed.pin == model.known[placed.index].column.pin)
  expect layout.table.map(placed => side_order(placed.pin)).is_sorted()

  // No pin is refused that there's room for.
  unpinned = layout.table.filter(placed => placed.pin is none)
  for (next, side) in [(unpinned.first(), Side.left), (unpinned.last(), Side.right)] {
    if next is some(placed) and model.known[placed.index].column.pin == side {
      expect placed.width > spare
    }
  }

  expect layout.table.map(placed => placed.pin) == expected_pins(model, layout)
  expect layout.left_width == pinned.filter(each => each.pin == :left).sum(each => each.width)
  expect layout.right_width == pinned.filter(each => each.pin == :right).sum(each => each.width)
}

fn check_headers(model: Model, layout: Layout) {
  paths = layout.table.map(placed => model.known[placed.index].column.groups)
  expect layout.header_rows.size == (paths.map(path => path.size).max() else 0)
  for depth, row in layout.header_rows {
    runs = List
      .filled_by(paths.size, position => position)
      .chunks_by(position => (layout.table[position].pin, paths[position].first_items(depth + 1)))
      .filter(run => paths[run[0]].size > depth)

    expect row.size == runs.size
    for at, span in row {
      run = runs[at]
      first = layout.table[run[0]]
      expect span.label == paths[run[0]][depth] and span.pin == first.pin
      expect span.first == run[0] and span.count == run.size and span.offset == first.offset
      expect span.width == run.sum(position => layout.table[position].width)
    }
  }
}

test "every layout follows the rules" (recipes: List<Recipe>, limits: Limits, steps: List<Step>) {
  session = play(each(recipes, without_shares(recipes)), with_and_without_button(limits), steps)
  for known in session.model.known {
    width = session.grid.manual_width(known.column.id)
    expect width.map(it => Int(it)) == known.manual.map(_ => known.wanted())
  }

  for window in 0..=widest_window {
    layout = session.grid.layout(window)
    check_columns(session.model, layout, window)
    check_pins(session.model, layout)
    check_headers(session.model, layout)
  }
}

type Share = Int where 0 <= it <= 1000
type Pixels = Int where 1 <= it <= 400
type RealWindow = Int where 0 <= it <= 4000

test "columns of any share flex by the rules at a real window's size" (
  drawn: List<(Share, Pixels, Pixels, Few)>,
  window: RealWindow,
) {
  columns = List.filled_by(min(drawn.size, 10), index => {
    (share, min_width, header_width, priority) = drawn[index]
    Column { id: "c{index}", share, min_width, header_width, priority }
  })

  model = Model { known: columns.map(column => Known { column }), options: Options {} }
  check_columns(model, Grid(columns).layout(window), window)
}

type SmallWindow = Int where 0 <= it <= widest_window

test "a view has just the pixels that a screen would show" (
  recipes: List<Recipe>,
  limits: Limits,
  steps: List<Step>,
  window: SmallWindow,
) {
  session = play(each(recipes, without_shares(recipes)), with_and_without_button(limits), steps)
  layout = session.grid.layout(window)
  viewport = window - expected_button(session.model, window)
  for scroll in 0..=max(layout.width - viewport, 0) {
    view = layout.view(scroll)
    var screen = List<(Int, Int)>()
    for seen in view.columns {
      position = layout.table.find(seen.column) else panic("a view's column is in the table")
      expect screen.size == seen.frame.start < seen.frame.end
      for x in seen.frame.start..seen.frame.end { screen.push((position, x - seen.frame.x)) }
    }

    expect view.scroll == scroll and screen == paint(layout, scroll)
    expect screen.size <= viewport

    // The pinned columns leave the scrolling part its minimum on screen.
    pinned = screen.count(pixel => layout.table[pixel.0].pin is not none)
    expect viewport - pinned >= min(session.model.least_scrolling(), viewport)

    // A span is in sight exactly where its columns are.
    expect view.header_rows.size == layout.header_rows.size
    for depth, row in layout.header_rows {
      expected = row.filter_map(span => {
        start = try screen.find_where(pixel => 0 <= pixel.0 - span.first < span.count)
        last = try screen.find_last_where(pixel => 0 <= pixel.0 - span.first < span.count)
        pixel = screen[start]
        x = start - pixel.1 - (layout.table[pixel.0].offset - span.offset)
        VisibleSpan { span, frame: Frame { x, start, end: last + 1 } }
      })

      expect view.header_rows[depth] == expected
    }
  }
}
