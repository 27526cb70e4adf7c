// Plays random sessions on small grids, and checks the layouts against slow, plain statements of
// the rules, which share no code with the package.

import datagrid { Column, Frame, Grid, Layout, Options, Side, VisibleSpan, Width }

// Small numbers make ties and exact fits common.
type Few = Int where 0 <= it <= 2
type Small = Int where 0 <= it <= 12
type Cells = List<Small> where it.size <= 25

// Groups are mostly the same, so that neighbors often share several levels of them.
type Depth = Int where 0 <= it <= 5
type Groups { depth: Depth, odd_level: Depth? }

type Recipe {
  priority: Few,
  always_shown: Few,  // One in three is.
  extra_minimum: Few,
  range: Small,
  header_width: Small,
  pin: Side?,
  groups: Groups,
  share: Small,
}

// The scroll allowance, the scrolling part's minimum and the button's width.
type Limits = (Small, Small, Small)

type Step = sample(u8, Cells) | resize(u8, Small) | reset(u8) | pin(u8, Side?)

// What the user has said about one column.
type Known { column: Column, cells: List<Int> = [], manual: Int? = none }

type Session { grid: Grid, known: List<Known>, options: Options }

const widest_viewport = 60

fn declare(index: Int, recipe: Recipe) -> Column {
  Column {
    id: "c{index}",
    priority: recipe.priority,
    always_shown: recipe.always_shown == 2,
    min_width: 1 + recipe.extra_minimum,
    max_width: 1 + recipe.extra_minimum + recipe.range,
    header_width: recipe.header_width,
    pin: recipe.pin,
    groups: List.filled_by(recipe.groups.depth, level => if recipe.groups.odd_level == level {
      "h"
    } else {
      "g"
    }),
    share: recipe.share,
  }
}

// Few random grids would have no shares at all, so each session is played without them too.
fn without_shares(recipes: [Recipe]) -> List<Recipe> {
  recipes.map(recipe => Recipe { ..recipe, share: 0 })
}

// Few would have no button either.
fn with_and_without_button(limits: Limits) -> Limits { (limits.0, limits.1, each(limits.2, 0)) }

fn play(recipes: [Recipe], limits: Limits, steps: [Step]) -> Session {
  columns = List.filled_by(min(recipes.size, 10), index => declare(index, recipes[index]))
  options = Options {
    scroll_allowance: limits.0,
    min_scrolling_width: limits.1,
    button_width: limits.2,
  }

  var grid = Grid(columns, options), known = columns.map(column => Known { column })
  for step in steps {
    if known.is_empty() { break }
    pick = match step {
      :sample(n, _) | :resize(n, _) | :reset(n) | :pin(n, _) => Int(n)
    }

    edit picked = known[pick % columns.size]
    match step {
      :sample(_, cells) => {
        grid.set_samples(picked.column.id, cells.map(cell => Width(cell)))
        picked.cells = cells.map(cell => Int(cell))
      }
      :resize(_, width) => {
        grid.resize(picked.column.id, width)
        picked.manual = width
      }
      :reset(_) => {
        grid.reset_width(picked.column.id)
        picked.manual = none
      }
      :pin(_, side) => {
        grid.set_pin(picked.column.id, side)
        picked.column.pin = side
      }
    }
  }

  Session { grid, known, options }
}

// Sets the widest tenth aside, and takes back those that are close to the rest.
fn Known.content(self) -> Int {
  var rest = @cells.filter(cell => cell > 0).sorted(), aside = List<Int>()
  count = rest.size
  while count >= 3 and 10 * aside.size < count { aside.push(rest.pop() else break) }
  ordinary = rest.max() else 0
  aside.filter(cell => cell <= ordinary + ordinary / 2).max() else ordinary
}

fn Known.wanted(self) -> Int {
  width = @manual else max(@content(), @column.header_width)
  min(max(width, @column.min_width), @column.max_width)
}

fn Known.is_flexible(self) -> Bool { @column.share != 0 and @manual is none }

// What a column counts as, in the room that it takes from less important ones.
fn Known.counted(self) -> Int {
  if @is_flexible() and not @column.always_shown { @column.min_width } else { @wanted() }
}

// Starts with every column, and squeezes or drops the least important until they fit, or it's one
// of the `kept`. The flexible ones that stay are at their natural widths.
fn starting_widths(session: Session, viewport: Int, kept: [Int] = []) -> Map<Int, Int> {
  known = session.known
  var widths = Map.of_pairs(List.filled_by(known.size, index => (index, known[index].wanted())))
  loop {
    optional = widths.keys().filter(index => not known[index].column.always_shown)
    least = optional.min_by(index => (known[index].column.priority, -index)) else break
    others = widths.keys().filter(index => index != least).sum(index => known[index].counted())
    left_over = viewport + session.options.scroll_allowance - others
    minimum = known[least].column.min_width
    if left_over >= minimum or widths.size == 1 or kept.has(least) {
      can_be_squeezed = known[least].manual is none and not known[least].is_flexible()
      if can_be_squeezed and left_over < known[least].wanted() {
        widths[least] = max(left_over, minimum)
      }

      break
    }

    _ = widths.swap_remove(least)
  }

  widths
}

fn expected_button(session: Session, viewport: Int) -> Int {
  all_stay = starting_widths(session, viewport).size == session.known.size
  if all_stay { 0 } else { min(session.options.button_width, viewport) }
}

fn Session.importance(self, index: Int) -> (Bool, Int, Int) {
  (@known[index].column.always_shown, @known[index].column.priority, -index)
}

// Whether all the columns fit without the button, once this one and the less important ones are at
// their minimums.
fn is_kept(session: Session, index: Int, window: Int) -> Bool {
  pictured = List.filled_by(session.known.size, other => {
    known = session.known[other]
    is_ahead = session.importance(other) > session.importance(index)
    if is_ahead { known.counted() } else { known.column.min_width }
  })

  pictured.sum() <= window + session.options.scroll_allowance
}

// Moves one pixel at a time.
fn expected_widths(session: Session, window: Int) -> Map<Int, Int> {
  known = session.known
  natural = known.map(each => each.wanted())
  viewport = window - expected_button(session, window)
  kept = List.filled_by(known.size, index => index).filter(index => is_kept(session, index, window))
  with_room = starting_widths(session, viewport)

  var widths = starting_widths(session, viewport, kept)
  for index in kept {
    is_only_kept = not with_room.has(index)
    if is_only_kept and known[index].manual is none {
      widths[index] = known[index].column.min_width
    }
  }

  flexible = widths.keys().filter(index => known[index].is_flexible())

  while widths.values().sum() > viewport + session.options.scroll_allowance {
    giving = flexible.filter(index => {
      not known[index].column.always_shown and widths[index] > known[index].column.min_width
    })

    widest = giving.filter(index => giving.all(other => widths[index] >= widths[other]))
    next = widest.min_by(index => session.importance(index)) else break
    widths[next] -= 1
  }

  while widths.values().sum() < viewport {
    growing = flexible.filter(index => widths[index] < known[index].column.max_width)
    behind = growing.filter(index => growing.all(other => {
      (widths[index] - natural[index]) * known[other].column.share
        <= (widths[other] - natural[other]) * known[index].column.share
    }))

    next = behind.max_by(index => session.importance(index)) else break
    widths[next] += 1
  }

  widths
}

fn side_order(side: Side?) -> Int {
  match side {
    some(:left) => 0
    none => 1
    some(:right) => 2
  }
}

fn check_columns(session: Session, layout: Layout, viewport: Int) {
  expect layout.button_width == expected_button(session, viewport)
  expect layout.viewport == viewport - layout.button_width

  expected = expected_widths(session, viewport)
  all = List.filled_by(session.known.size, index => index)
  order = all
    .filter(index => expected.has(index))
    .sorted_by(index => side_order(session.known[index].column.pin))

  expect layout.table.map(placed => Int(placed.index)) == order
  expect layout.detail.map(entry => entry.id)
    == all.filter(index => not expected.has(index)).map(index => "c{index}")

  var edge = 0
  for placed in layout.table {
    expect placed.id == "c{placed.index}" and placed.offset == edge
    expect expected.get(placed.index) == Int(placed.width)
    edge += placed.width
  }

  expect layout.width == edge
}

fn Session.least_scrolling(self) -> Int {
  if @options.min_scrolling_width == 0 { 1 } else { @options.min_scrolling_width }
}

// Each side's columns queue for a pin from the outside in. Of the two at the front, the more
// important one that there's room for goes next.
fn expected_pins(session: Session, layout: Layout) -> List<Side?> {
  columns = layout.table.map(placed => session.known[placed.index].column)
  var pins = List<Side?>.filled(columns.size, none)
  var spare = layout.viewport - session.least_scrolling()
  loop {
    waiting = List.filled_by(columns.size, at => at).filter(at => pins[at] is none)
    fronts = [
      waiting.find_where(at => columns[at].pin == :left),
      waiting.find_last_where(at => columns[at].pin == :right),
    ].filter_map(found => waiting[try found])

    next = fronts
        .filter(at => layout.table[at].width <= spare)
        .max_by(at => session.importance(layout.table[at].index))
      else break

    pins[next] = columns[next].pin
    spare -= layout.table[next].width
  }

  pins
}

fn check_pins(session: Session, layout: Layout) {
  pinned = layout.table.filter(placed => placed.pin is not none)
  spare = layout.viewport - session.least_scrolling() - pinned.sum(each => each.width)
  expect pinned.is_empty() or spare >= 0
  expect pinned.all(placed => placed.pin == session.known[placed.index].column.pin)
  expect layout.table.map(placed => side_order(placed.pin)).is_sorted()

  // No pin is refused that there's room for.
  unpinned = layout.table.filter(placed => placed.pin is none)
  for (next, side) in [(unpinned.first(), Side.left), (unpinned.last(), Side.right)] {
    if next is some(placed) and session.known[placed.index].column.pin == side {
      expect placed.width > spare
    }
  }

  expect layout.table.map(placed => placed.pin) == expected_pins(session, layout)
  expect layout.left_width == pinned.filter(each => each.pin == :left).sum(each => each.width)
  expect layout.right_width == pinned.filter(each => each.pin == :right).sum(each => each.width)
}

fn check_headers(session: Session, layout: Layout) {
  paths = layout.table.map(placed => session.known[placed.index].column.groups)
  expect layout.header_rows.size == (paths.map(path => path.size).max() else 0)
  for depth, row in layout.header_rows {
    runs = List
      .filled_by(paths.size, position => position)
      .chunks_by(position => (layout.table[position].pin, paths[position].first_items(depth + 1)))
      .filter(run => paths[run[0]].size > depth)

    expect row.size == runs.size
    for at, span in row {
      run = runs[at]
      first = layout.table[run[0]]
      expect span.label == paths[run[0]][depth] and span.pin == first.pin
      expect span.first == run[0] and span.count == run.size and span.offset == first.offset
      expect span.width == run.sum(position => layout.table[position].width)
    }
  }
}

test "every layout follows the rules" (recipes: List<Recipe>, limits: Limits, steps: List<Step>) {
  session = play(each(recipes, without_shares(recipes)), with_and_without_button(limits), steps)
  for known in session.known {
    width = session.grid.manual_width(known.column.id)
    expect width.map(it => Int(it)) == known.manual.map(_ => known.wanted())
  }

  for viewport in 0..=widest_viewport {
    layout = session.grid.layout(viewport)
    check_columns(session, layout, viewport)
    check_pins(session, layout)
    check_headers(session, layout)
  }
}

// This doesn't use the model, so it would also catch a fault in the rules themselves.
test "widening a window leaves no gap, and takes nothing away" (
  recipes: List<Recipe>,
  limits: Limits,
  steps: List<Step>,
) {
  session = play(recipes, with_and_without_button(limits), steps)
  for viewport in 1..=widest_viewport {
    before = session.grid.layout(viewport - 1)
    layout = session.grid.layout(viewport)
    expect layout.detail.all(entry => before.detail.has(entry))

    for position, placed in layout.table {
      known = session.known[placed.index]
      can_grow = known.is_flexible() and placed.width < known.column.max_width
      if can_grow { expect layout.width + layout.button_width >= viewport }
      if layout.max_scroll() > 0 { expect placed.width <= known.wanted() }
      if layout.detail == before.detail { expect placed.width >= before.table[position].width }
    }
  }
}

type Share = Int where 0 <= it <= 1000
type Pixels = Int where 1 <= it <= 400
type Window = Int where 0 <= it <= 4000

test "columns of any share flex by the rules at a real window's size" (
  drawn: List<(Share, Pixels, Pixels, Few)>,
  viewport: Window,
) {
  columns = List.filled_by(min(drawn.size, 10), index => {
    (share, min_width, header_width, priority) = drawn[index]
    Column { id: "c{index}", share, min_width, header_width, priority }
  })

  known = columns.map(column => Known { column })
  session = Session { grid: Grid(columns), known, options: Options {} }
  check_columns(session, session.grid.layout(viewport), viewport)
}

// Paints the viewport one pixel at a time, with the pinned columns on top. Each pixel holds the
// position of its column in the table, and how far into that column it is.
fn paint(layout: Layout, scroll: Int) -> List<(Int, Int)> {
  var strip = List<(Int, Int)>()
  for position, placed in layout.table {
    for pixel in 0..placed.width { strip.push((position, pixel)) }
  }

  var screen = copy strip[scroll..].first_items(layout.viewport)
  for at, pixel in strip {
    pin = layout.table[pixel.0].pin
    if pin == :left { screen[at] = pixel }
    if pin == :right { screen[screen.size - (strip.size - at)] = pixel }
  }

  screen
}

type Viewport = Int where 0 <= it <= widest_viewport

test "a view has just the pixels that a screen would show" (
  recipes: List<Recipe>,
  limits: Limits,
  steps: List<Step>,
  viewport: Viewport,
) {
  session = play(each(recipes, without_shares(recipes)), with_and_without_button(limits), steps)
  layout = session.grid.layout(viewport)
  left = viewport - expected_button(session, viewport)
  for scroll in 0..=max(layout.width - left, 0) {
    view = layout.view(scroll)
    var screen = List<(Int, Int)>()
    for seen in view.columns {
      position = layout.table.find(seen.column) else panic("a view's column is in the table")
      expect screen.size == seen.frame.start < seen.frame.end
      for x in seen.frame.start..seen.frame.end { screen.push((position, x - seen.frame.x)) }
    }

    expect view.scroll == scroll and screen == paint(layout, scroll)
    expect screen.size <= left

    // The pinned columns leave the scrolling part its minimum on screen.
    pinned = screen.count(pixel => layout.table[pixel.0].pin is not none)
    expect left - pinned >= min(session.least_scrolling(), left)

    // A span is in sight exactly where its columns are.
    expect view.header_rows.size == layout.header_rows.size
    for depth, row in layout.header_rows {
      expected = row.filter_map(span => {
        start = try screen.find_where(pixel => 0 <= pixel.0 - span.first < span.count)
        last = try screen.find_last_where(pixel => 0 <= pixel.0 - span.first < span.count)
        pixel = screen[start]
        x = start - pixel.1 - (layout.table[pixel.0].offset - span.offset)
        VisibleSpan { span, frame: Frame { x, start, end: last + 1 } }
      })

      expect view.header_rows[depth] == expected
    }
  }
}

// This doesn't use the model either.
test "scrolling brings every pixel of the table into sight" (
  recipes: List<Recipe>,
  limits: Limits,
  steps: List<Step>,
) {
  session = play(recipes.first_items(4), (limits.0, each(limits.1, 0), limits.2), steps)
  for viewport in 0..=widest_viewport {
    layout = session.grid.layout(viewport)
    if layout.viewport == 0 { continue }
    var reached = Set<Int>()
    for scroll in 0..=layout.max_scroll() {
      for seen in layout.view(scroll).columns {
        for x in seen.frame.start..seen.frame.end {
          reached.add(seen.column.offset + x - seen.frame.x)
        }
      }
    }

    expect reached == Set.of(List.filled_by(layout.width, offset => offset))
  }
}

test "a change to a column's width only moves less important ones in or out" (
  recipes: List<Recipe>,
  limits: Limits,
  steps: List<Step>,
  width: Small,
) {
  session = play(each(recipes, without_shares(recipes)).first_items(5), limits, steps)
  for index, known in session.known {
    var reset = copy session.grid, sampled = copy session.grid, dragged = copy session.grid
    reset.reset_width(known.column.id)
    sampled.set_samples(known.column.id, [width])
    var changed: List<Grid> = [reset, sampled]
    for to in [width, known.column.min_width, known.wanted() + 1, known.column.max_width] {
      dragged.resize(known.column.id, to)
      changed.push(dragged)
    }

    for viewport in 0..=widest_viewport {
      before = hidden_down_to(session, index, session.grid.layout(viewport))
      expect before.is_empty() or before.has(known.column.id)
      for grid in changed {
        expect hidden_down_to(session, index, grid.layout(viewport)) == before
      }
    }
  }
}

// The hidden columns that are at least as important as the one at `index`.
fn hidden_down_to(session: Session, index: Int, layout: Layout) -> List<Text> {
  layout.detail
    .filter(entry => session.importance(entry.index) >= session.importance(index))
    .map(entry => entry.id)
}
