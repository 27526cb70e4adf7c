// Manages the widths of an interactive table's columns. Declare them in a Grid, and ask it for a
// Layout whenever the window or a column is resized.

pub module

must not panic

part proofs/datagrid

import ./arranging
import ./button
import ./column { ColumnState, is_ahead, largest_share, most_columns, widest }
import ./content
import ./fitting
import ./flexing
import ./headers
import ./layout
import ./options
import ./placing
import ./promises
import ./space { is_within }

pub type Width = column.Width
pub type Side = column.Side
pub type Column = column.Column
pub type Options = options.Options
pub type Layout = layout.Layout
pub type Placed = placing.Placed
pub type Hidden = placing.Hidden
pub type Span = headers.Span
pub type View = layout.View
pub type VisibleColumn = layout.VisibleColumn
pub type VisibleSpan = layout.VisibleSpan
pub type Frame = layout.Frame

// Each case holds the id of the column at fault.
pub type InvalidColumn = duplicate_id(Text) | invalid_limits(Text) | invalid_share(Text)

InvalidColumn is Shown {
  fn text(self) -> Text {
    match self {
      :duplicate_id(id) => "two columns have the id \"{id}\""
      :invalid_limits(id) => "column \"{id}\" needs a min_width from 1 to its max_width"
      :invalid_share(id) => "column \"{id}\" needs a share from 0 to {largest_share}"
    }
  }
}

pub data UnknownColumn { id: Text }

UnknownColumn is Shown {
  fn text(self) -> Text { "no column has the id \"{@id}\"" }
}

pub type Grid { columns: List<ColumnState>, index_by_id: Map<Text, Size>, options: Options }
  claim @columns.size <= most_columns
  claim every id, index in @index_by_id {
    index < @columns.size and @columns[index].declared.id == id
  }
  claim every index, state in @columns { @index_by_id.get(state.declared.id) == index }
  // No other call changes a width that was set by hand, and nor can one that's added later.
  claim every pub method except [resize, reset_width] {
    every state in old @columns {
      every now in @columns {
        if now.declared.id == state.declared.id { now.manual_width == state.manual_width }
      }
    }
  }

pub fn Grid.new(columns: [Column], options: Options = Options {}) -> Grid fails InvalidColumn {
  require columns.size <= most_columns

  claim succeeds
    == (columns.all_distinct(declared => declared.id)
      and every declared in columns { 1 <= declared.min_width <= declared.max_width }
      and every declared in columns { 0 <= declared.share <= 1000 })

  claim if fails :duplicate_id(id) { columns.count(declared => declared.id == id) > 1 }
  claim if fails :invalid_limits(id) {
    any declared in columns {
      declared.id == id and not (1 <= declared.min_width <= declared.max_width)
    }
  }

  claim if fails :invalid_share(id) {
    any declared in columns { declared.id == id and not (0 <= declared.share <= 1000) }
  }

  claim if succeeds {
    result.options == options
      and result.columns.size == columns.size
      and every index, declared in columns {
        state = result.columns[index]
        state.declared == declared and state.content_width == 0 and state.manual_width is none
      }
  }

  var states = List<ColumnState>(), index_by_id = Map<Text, Size>()
  for index, declared in columns {
    if index_by_id.has(declared.id) { fail :duplicate_id(declared.id) }
    if not declared.has_valid_limits() { fail :invalid_limits(declared.id) }
    if not declared.has_valid_share() { fail :invalid_share(declared.id) }
    index_by_id[declared.id] = index
    states.push(ColumnState { declared })
  }

  Grid { columns: states, index_by_id, options }
}

// Fits a column to the widths of some of its cells, padding included, in place of any earlier
// samples. Outliers are ignored, and so are empty cells, which have a width of 0.
pub fn Grid.set_samples(edit self, id: Str, cells: [Width]) fails UnknownColumn {
  claim succeeds == (old self).has_column(id)
  claim if fails UnknownColumn { id: unknown } { unknown == id }
  claim @is_unchanged_from(old self, except: id)
  claim @moves_only_less_important(old self, than: id)
  claim every index, before in old @columns {
    if before.declared.id == id {
      fitted = @columns[index].content_width
      content.is_typical(fitted, cells)
        and @columns[index] == ColumnState { ..before, content_width: fitted }
    }
  }

  index = @index_of(id)
  @columns[index].content_width = content.typical_width(cells)
  proof only_less_important_move(old self, self, index)
}

// Sets a column's width by hand. A drag can go past the column's limits, or even its left edge, so
// the width stops at the nearest limit. The column keeps it until the next resize or reset_width.
pub fn Grid.resize(edit self, id: Str, width: Int) fails UnknownColumn {
  claim succeeds == (old self).has_column(id)
  claim if fails UnknownColumn { id: unknown } { unknown == id }
  claim @is_unchanged_from(old self, except: id)
  claim @moves_only_less_important(old self, than: id)
  claim every index, before in old @columns {
    if before.declared.id == id {
      nearest = min(max(width, before.declared.min_width), before.declared.max_width)
      @columns[index] == ColumnState { ..before, manual_width: nearest }
    }
  }

  index = @index_of(id)
  @columns[index].manual_width = @columns[index].limited(width)
  proof only_less_important_move(old self, self, index)
}

// Forgets a width that was set by hand, so that the column fits its content again.
pub fn Grid.reset_width(edit self, id: Str) fails UnknownColumn {
  claim succeeds == (old self).has_column(id)
  claim if fails UnknownColumn { id: unknown } { unknown == id }
  claim @is_unchanged_from(old self, except: id)
  claim @moves_only_less_important(old self, than: id)
  claim every index, before in old @columns {
    if before.declared.id == id {
      @columns[index] == ColumnState { ..before, manual_width: none }
    }
  }

  index = @index_of(id)
  @columns[index].manual_width = none
  proof only_less_important_move(old self, self, index)
}

// Returns the width that was set by hand, if any. To restore it in a later session, call resize.
pub fn Grid.manual_width(self, id: Str) -> Width? fails UnknownColumn {
  claim succeeds == @has_column(id)
  claim if fails UnknownColumn { id: unknown } { unknown == id }
  claim if succeeds {
    every state in @columns {
      if state.declared.id == id { result == state.manual_width }
    }
  }

  @columns[@index_of(id)].manual_width
}

// Pins a column to a side, or with none, returns it to its place among the unpinned columns.
pub fn Grid.set_pin(edit self, id: Str, side: Side?) fails UnknownColumn {
  claim succeeds == (old self).has_column(id)
  claim if fails UnknownColumn { id: unknown } { unknown == id }
  claim @is_unchanged_from(old self, except: id)
  claim every index, before in old @columns {
    if before.declared.id == id {
      @columns[index] == ColumnState { ..before, declared: Column { ..before.declared, pin: side } }
    }
  }

  index = @index_of(id)
  @columns[index].declared.pin = side
}

// Lays the columns out in a window. `viewport` is the window's whole width, and the layout's own
// `viewport` is what the button leaves of that. A width below 0 counts as 0, and one above the
// largest as the largest. Nothing is remembered between calls, so a window that returns to a width
// returns to the same layout.
//
// promises.stet spells out the claims. Those that compare two layouts are in proved.stet, such as
// SPEC.md's that narrowing never brings a column back. The rest of SPEC.md's come first here.
pub fn Grid.layout(self, viewport: Int) -> Layout {
  spec window = window_for(viewport)
  spec space = button.space_in(@columns, @options, window)

  // Every column is in either the table or the detail row, never both, and nothing else is.
  claim promises.has_each_column_once(result, @columns)
  claim promises.has_only_declared_columns(result, @columns)

  // A width set by hand survives in any window, and every column is within its limits.
  claim promises.respects_limits_and_manual_widths(result, @columns)

  // Pinned columns leave the scrolling part its minimum, or else the whole viewport. They leave it
  // on screen too, wherever the table is scrolled to.
  claim promises.pins_leave_the_minimum(result, @options)
  claim every scroll: Int {
    if result.view(scroll) returns view { promises.pins_leave_it_on_screen(view, result, @options) }
  }

  // The button has its width just while a column is hidden, and the viewport is the rest.
  claim promises.button_has_its_width(result, @options, window)
    and result.viewport == space.viewport

  // It never hides a column when all would have stayed without it.
  claim result.detail.is_empty() != button.is_needed(@columns, @options, window)

  // Nothing is drawn over it, wherever the table is scrolled to.
  claim every scroll: Int {
    if result.view(scroll) returns view { promises.keeps_off_the_button(view, result) }
  }

  // A column stays just if the button leaves it room, or it's kept. At least one does.
  claim promises.shows_those_that_stay(result, @columns, space)
  claim result.table.is_empty() == @columns.is_empty()

  // No column is hidden in favor of a less important one.
  claim promises.hides_the_least_important(result, @columns)

  // Nothing is hidden or squeezed while there's room for it all without the button.
  claim if @columns.sum(state => state.wanted_width()) <= window + @options.scroll_allowance {
    promises.has_every_column_in_full(result, @columns)
  }

  // Each column is squeezed or flexed just as far as it has to be, and they add up to the table.
  claim promises.widths_follow_the_rules(result, @columns, space)
  claim result.width == result.table.sum(placed => placed.width)

  // Every pixel that flexible columns gain or give up is in the rules' order.
  claim promises.flexible_columns_take_turns(result, @columns)

  // No room is left empty that a flexible column could fill, and none fills a table that scrolls.
  claim if result.width < result.viewport { promises.none_can_grow(result, @columns) }
  claim if result.max_scroll() > 0 { promises.none_is_stretched(result, @columns) }

  // The table only scrolls past its allowance if its least important column can't be narrowed.
  claim if result.width > space.room { promises.the_last_cannot_narrow(result, @columns, space) }

  // A column that's only kept is as narrow as it may be, and the table scrolls a little for it.
  claim promises.kept_columns_scroll_little(result, @columns, space)

  // The columns for each side, the unpinned ones and the hidden ones are each in declared order.
  claim promises.is_in_order(result, @columns)

  // A column is only pinned to the side that it asked for, and only refused for lack of room.
  claim promises.pins_as_asked(result, @columns, @options)

  // Each run of neighbors in a group has one span, at every level.
  claim headers.are_headers_of(result.header_rows, result.table, @columns)

  proof button.all_stay_unless_it_is_needed(@columns, @options, window)
  proof button.kept_columns_lack_less_than_it_takes(@columns, @options, window)
  proof fitting.some_column_stays(@columns, space)
  proof fitting.columns_leave_in_order(@columns, space)
  proof fitting.all_stay_given_room(@columns, button.without_button(@options, window))
  proof fitting.table_ends_with_the_last_to_stay(@columns, space)

  divided = button.divide(@columns, @options, viewport.clamp(0, widest))
  arranging.arrange(@columns, @options, divided)
}

fn Grid.index_of(self, id: Str) -> Size fails UnknownColumn {
  @index_by_id.get(id) else fail UnknownColumn { id }
}

spec fn window_for(viewport: Int) -> Width { min(max(viewport, 0), widest) }

spec fn Grid.has_column(self, id: Str) -> Bool { @columns.any(state => state.declared.id == id) }

// The options are the same, and so is everything about each column but `except`. If no column has
// that id, then nothing has changed.
spec fn Grid.is_unchanged_from(self, before: Grid, except: Str) -> Bool {
  @options == before.options
    and @columns.size == before.columns.size
    and every index, state in before.columns {
      state.declared.id == except or @columns[index] == state
    }
}

// In every window, the column `than` and all the more important ones are where they were before,
// whether that's the table or the detail row.
spec fn Grid.moves_only_less_important(self, before: Grid, than: Str) -> Bool {
  every changed, state in before.columns {
    every index in 0..before.columns.size {
      if state.declared.id == than and not is_ahead(before.columns, changed, index) {
        every window: Width { @shows(index, window) == before.shows(index, window) }
      }
    }
  }
}

// The only difference from `before` is that the column at `raised` may have a higher priority.
internal spec fn Grid.ranks_higher(self, raised: Int, before: Grid) -> Bool {
  @options == before.options
    and @columns.size == before.columns.size
    and every index, state in before.columns {
      priority = @columns[index].declared.priority
      @columns[index] == ColumnState { ..state, declared: Column { ..state.declared, priority } }
        and priority >= state.declared.priority
        and (index == raised or priority == state.declared.priority)
    }
}

spec fn Grid.shows(self, index: Int, window: Width) -> Bool {
  fitting.stays(@columns, index, button.space_in(@columns, @options, window))
}
