// A slow, plain statement of the rules, which shares no code with the package. Keep it that way, or
// one slip would change both.

import datagrid { Column, Layout, Options, Side }

// What the user has said about one column.
pub data Known { column: Column, cells: List<Int> = [], manual: Int? = none }

pub data Model { known: List<Known>, options: Options }

// Sets the widest tenth aside, and takes back those that are close to the rest.
fn Known.content(self) -> Int {
  var rest = @cells.filter(cell => cell > 0).sorted(), aside = List<Int>()
  count = rest.size
  while count >= 3 and 10 * aside.size < count { aside.push(rest.pop() else break) }
  ordinary = rest.max() else 0
  aside.filter(cell => cell <= ordinary + ordinary / 2).max() else ordinary
}

pub fn Known.wanted(self) -> Int {
  width = @manual else max(@content(), @column.header_width)
  min(max(width, @column.min_width), @column.max_width)
}

pub fn Known.is_flexible(self) -> Bool { @column.share != 0 and @manual is none }

// What a column counts as, in the room that it takes from less important ones.
fn Known.counted(self) -> Int {
  if @is_flexible() and not @column.always_shown { @column.min_width } else { @wanted() }
}

pub fn Model.importance(self, index: Int) -> (Bool, Int, Int) {
  (@known[index].column.always_shown, @known[index].column.priority, -index)
}

pub fn Model.least_scrolling(self) -> Int {
  if @options.min_scrolling_width == 0 { 1 } else { @options.min_scrolling_width }
}

// Starts with every column, and squeezes or drops the least important until they fit, or it's one
// of the `kept`. The flexible ones that stay are at their natural widths.
fn starting_widths(model: Model, viewport: Int, kept: [Int] = []) -> Map<Int, Int> {
  known = model.known
  var widths = Map.of_pairs(List.filled_by(known.size, index => (index, known[index].wanted())))
  loop {
    optional = widths.keys().filter(index => not known[index].column.always_shown)
    least = optional.min_by(index => (known[index].column.priority, -index)) else break
    others = widths.keys().filter(index => index != least).sum(index => known[index].counted())
    left_over = viewport + model.options.scroll_allowance - others
    minimum = known[least].column.min_width
    if left_over >= minimum or widths.size == 1 or kept.has(least) {
      can_be_squeezed = known[least].manual is none and not known[least].is_flexible()
      if can_be_squeezed and left_over < known[least].wanted() {
        widths[least] = max(left_over, minimum)
      }

      break
    }

    _ = widths.swap_remove(least)
  }

  widths
}

pub fn expected_button(model: Model, window: Int) -> Int {
  all_stay = starting_widths(model, window).size == model.known.size
  if all_stay { 0 } else { min(model.options.button_width, window) }
}

// Whether all the columns fit without the button, once this one and the less important ones are at
// their minimums.
fn is_kept(model: Model, index: Int, window: Int) -> Bool {
  pictured = List.filled_by(model.known.size, other => {
    known = model.known[other]
    is_ahead = model.importance(other) > model.importance(index)
    if is_ahead { known.counted() } else { known.column.min_width }
  })

  pictured.sum() <= window + model.options.scroll_allowance
}

// Moves one pixel at a time.
pub fn expected_widths(model: Model, window: Int) -> Map<Int, Int> {
  known = model.known
  natural = known.map(each => each.wanted())
  viewport = window - expected_button(model, window)
  kept = List.filled_by(known.size, index => index).filter(index => is_kept(model, index, window))
  with_room = starting_widths(model, viewport)

  var widths = starting_widths(model, viewport, kept)
  for index in kept {
    is_only_kept = not with_room.has(index)
    if is_only_kept and known[index].manual is none {
      widths[index] = known[index].column.min_width
    }
  }

  flexible = widths.keys().filter(index => known[index].is_flexible())

  while widths.values().sum() > viewport + model.options.scroll_allowance {
    giving = flexible.filter(index => {
      not known[index].column.always_shown and widths[index] > known[index].column.min_width
    })

    widest = giving.filter(index => giving.all(other => widths[index] >= widths[other]))
    next = widest.min_by(index => model.importance(index)) else break
    widths[next] -= 1
  }

  while widths.values().sum() < viewport {
    growing = flexible.filter(index => widths[index] < known[index].column.max_width)
    behind = growing.filter(index => growing.all(other => {
      (widths[index] - natural[index]) * known[other].column.share
        <= (widths[other] - natural[other]) * known[index].column.share
    }))

    next = behind.max_by(index => model.importance(index)) else break
    widths[next] += 1
  }

  widths
}

// Each side's columns queue for a pin from the outside in. Of the two at the front, the more
// important one that there's room for goes next.
pub fn expected_pins(model: Model, layout: Layout) -> List<Side?> {
  columns = layout.table.map(placed => model.known[placed.index].column)
  var pins = List<Side?>.filled(columns.size, none)
  var spare = layout.viewport - model.least_scrolling()
  loop {
    waiting = List.filled_by(columns.size, at => at).filter(at => pins[at] is none)
    fronts = [
      waiting.find_where(at => columns[at].pin == :left),
      waiting.find_last_where(at => columns[at].pin == :right),
    ].filter_map(found => waiting[try found])

    next = fronts
        .filter(at => layout.table[at].width <= spare)
        .max_by(at => model.importance(layout.table[at].index))
      else break

    pins[next] = columns[next].pin
    spare -= layout.table[next].width
  }

  pins
}

// Paints the viewport one pixel at a time, with the pinned columns on top. Each pixel holds the
// position of its column in the table, and how far into that column it is.
pub fn paint(layout: Layout, scroll: Int) -> List<(Int, Int)> {
  var strip = List<(Int, Int)>()
  for position, placed in layout.table {
    for pixel in 0..placed.width { strip.push((position, pixel)) }
  }

  var screen = copy strip[scroll..].first_items(layout.viewport)
  for at, pixel in strip {
    pin = layout.table[pixel.0].pin
    if pin == :left { screen[at] = pixel }
    if pin == :right { screen[screen.size - (strip.size - at)] = pixel }
  }

  screen
}
