// Manages the widths of an interactive table's columns. Declare them in a Grid, and ask it for a
// Layout whenever the window or a column is resized.

pub module

must not panic

part proofs/datagrid

import ./arranging
import ./button
import ./column { ColumnState, is_ahead, largest_share, most_columns, widest }
import ./content
import ./fitting
import ./flexing
import ./headers
import ./layout
import ./options
import ./pinning
import ./placing
import ./space { is_within }

pub type Width = column.Width
pub type Side = column.Side
pub type Column = column.Column
pub type Options = options.Options
pub type Layout = layout.Layout
pub type Placed = placing.Placed
pub type Hidden = placing.Hidden
pub type Span = headers.Span
pub type View = layout.View
pub type VisibleColumn = layout.VisibleColumn
pub type VisibleSpan = layout.VisibleSpan
pub type Frame = layout.Frame

// Each case holds the id of the column at fault.
pub type InvalidColumn = duplicate_id(Text) | invalid_limits(Text) | invalid_share(Text)

InvalidColumn is Shown {
  fn text(self) -> Text {
    match self {
      :duplicate_id(id) => "two columns have the id \"{id}\""
      :invalid_limits(id) => "column \"{id}\" needs a min_width from 1 to its max_width"
      :invalid_share(id) => "column \"{id}\" needs a share from 0 to {largest_share}"
    }
  }
}

pub data UnknownColumn { id: Text }

UnknownColumn is Shown {
  fn text(self) -> Text { "no column has the id \"{@id}\"" }
}

pub type Grid { columns: List<ColumnState>, index_by_id: Map<Text, Size>, options: Options }
  claim @columns.size <= most_columns
  claim every id, index in @index_by_id {
    index < @columns.size and @columns[index].declared.id == id
  }
  claim every index, state in @columns { @index_by_id.get(state.declared.id) == index }
  // No other call changes a width that was set by hand, and nor can one that's added later.
  claim every pub method except [resize, reset_width] {
    every state in old @columns {
      every now in @columns {
        if now.declared.id == state.declared.id { now.manual_width == state.manual_width }
      }
    }
  }

pub fn Grid.new(columns: [Column], options: Options = Options {}) -> Grid fails InvalidColumn {
  require columns.size <= most_columns

  claim succeeds
    == (columns.all_distinct(declared => declared.id)
      and every declared in columns { 1 <= declared.min_width <= declared.max_width }
      and every declared in columns { 0 <= declared.share <= 1000 })

  claim if fails :duplicate_id(id) { columns.count(declared => declared.id == id) > 1 }
  claim if fails :invalid_limits(id) {
    any declared in columns {
      declared.id == id and not (1 <= declared.min_width <= declared.max_width)
    }
  }

  claim if fails :invalid_share(id) {
    any declared in columns { declared.id == id and not (0 <= declared.share <= 1000) }
  }

  claim if succeeds {
    result.options == options
      and result.columns.size == columns.size
      and every index, declared in columns {
        state = result.columns[index]
        state.declared == declared and state.content_width == 0 and state.manual_width is none
      }
  }

  var states = List<ColumnState>(), index_by_id = Map<Text, Size>()
  for index, declared in columns {
    if index_by_id.has(declared.id) { fail :duplicate_id(declared.id) }
    if not declared.has_valid_limits() { fail :invalid_limits(declared.id) }
    if not declared.has_valid_share() { fail :invalid_share(declared.id) }
    index_by_id[declared.id] = index
    states.push(ColumnState { declared })
  }

  Grid { columns: states, index_by_id, options }
}

// Fits a column to the widths of some of its cells, padding included, in place of any earlier
// samples. Outliers are ignored, and so are empty cells, which have a width of 0.
pub fn Grid.set_samples(edit self, id: Str, cells: [Width]) fails UnknownColumn {
  claim succeeds == (old self).has_column(id)
  claim if fails UnknownColumn { id: unknown } { unknown == id }
  claim @is_unchanged_from(old self, except: id)
  claim @moves_only_less_important(old self, than: id)
  claim every index, before in old @columns {
    if before.declared.id == id {
      fitted = @columns[index].content_width
      content.is_typical(fitted, cells)
        and @columns[index] == ColumnState { ..before, content_width: fitted }
    }
  }

  index = @index_of(id)
  @columns[index].content_width = content.typical_width(cells)
  proof only_less_important_move(old self, self, index)
}

// Sets a column's width by hand. A drag can go past the column's limits, or even its left edge, so
// the width stops at the nearest limit. The column keeps it until the next resize or reset_width.
pub fn Grid.resize(edit self, id: Str, width: Int) fails UnknownColumn {
  claim succeeds == (old self).has_column(id)
  claim if fails UnknownColumn { id: unknown } { unknown == id }
  claim @is_unchanged_from(old self, except: id)
  claim @moves_only_less_important(old self, than: id)
  claim every index, before in old @columns {
    if before.declared.id == id {
      nearest = min(max(width, before.declared.min_width), before.declared.max_width)
      @columns[index] == ColumnState { ..before, manual_width: nearest }
    }
  }

  index = @index_of(id)
  @columns[index].manual_width = @columns[index].limited(width)
  proof only_less_important_move(old self, self, index)
}

// Forgets a width that was set by hand, so that the column fits its content again.
pub fn Grid.reset_width(edit self, id: Str) fails UnknownColumn {
  claim succeeds == (old self).has_column(id)
  claim if fails UnknownColumn { id: unknown } { unknown == id }
  claim @is_unchanged_from(old self, except: id)
  claim @moves_only_less_important(old self, than: id)
  claim every index, before in old @columns {
    if before.declared.id == id {
      @columns[index] == ColumnState { ..before, manual_width: none }
    }
  }

  index = @index_of(id)
  @columns[index].manual_width = none
  proof only_less_important_move(old self, self, index)
}

// Returns the width that was set by hand, if any. To restore it in a later session, call resize.
pub fn Grid.manual_width(self, id: Str) -> Width? fails UnknownColumn {
  claim succeeds == @has_column(id)
  claim if fails UnknownColumn { id: unknown } { unknown == id }
  claim if succeeds {
    every state in @columns {
      if state.declared.id == id { result == state.manual_width }
    }
  }

  @columns[@index_of(id)].manual_width
}

// Pins a column to a side, or with none, returns it to its place among the unpinned columns.
pub fn Grid.set_pin(edit self, id: Str, side: Side?) fails UnknownColumn {
  claim succeeds == (old self).has_column(id)
  claim if fails UnknownColumn { id: unknown } { unknown == id }
  claim @is_unchanged_from(old self, except: id)
  claim every index, before in old @columns {
    if before.declared.id == id {
      @columns[index] == ColumnState { ..before, declared: Column { ..before.declared, pin: side } }
    }
  }

  index = @index_of(id)
  @columns[index].declared.pin = side
}

// Lays the columns out in a viewport of the given width, less the button's if any is in the detail
// row. Nothing is remembered between calls, so a window that returns to a width returns to the same
// layout. A viewport below 0 counts as 0, and one above the largest width as that width.
pub fn Grid.layout(self, viewport: Int) -> Layout {
  spec window = window_for(viewport)
  spec space = button.space_in(@columns, @options, window)
  spec least_scrolling = max(@options.min_scrolling_width, 1)

  // The button has its room just while a column is in the detail row.
  claim result.button_width
    == if result.detail.is_empty() { 0 } else { min(@options.button_width, window) }
  claim result.viewport == space.viewport and space.viewport == window - result.button_width

  // It never hides a column when all would have stayed without it.
  claim result.detail.is_empty() != button.is_needed(@columns, @options, window)

  // Nothing is drawn over it, wherever the table is scrolled to.
  claim every scroll: Int {
    if result.view(scroll) returns view {
      view.columns.all(seen => seen.frame.end <= space.viewport)
        and every row in view.header_rows { row.all(seen => seen.frame.end <= space.viewport) }
    }
  }

  // Every column is in exactly one place.
  claim every index in 0..@columns.size {
    result.table.count(placed => placed.index == index)
        + result.detail.count(hidden => hidden.index == index)
      == 1
  }

  // A column stays just if the button leaves it room, or it's kept.
  claim every index in 0..@columns.size {
    result.table.any(placed => placed.index == index) == @shows(index, window)
      and result.detail.any(hidden => hidden.index == index) != @shows(index, window)
  }

  // No column is hidden in favor of a less important one. Of equals, the last declared leaves
  // first.
  claim every hidden in result.detail {
    declared = @columns[hidden.index].declared
    not declared.always_shown and every placed in result.table {
      other = @columns[placed.index].declared
      other.always_shown
        or other.priority > declared.priority
        or (other.priority == declared.priority and placed.index < hidden.index)
    }
  }

  claim every hidden in result.detail {
    hidden.index < @columns.size and hidden.id == @columns[hidden.index].declared.id
  }

  claim every placed in result.table {
    placed.index < @columns.size
      and placed.id == @columns[placed.index].declared.id
      and @columns[placed.index].allows(placed.width)
      and if @columns[placed.index].is_flexible() {
        flexing.flexes_as_needed(@columns[placed.index], placed.width, result.width, space)
      } else {
        placed.width == fitting.width_in(@columns, placed.index, space)
      }
  }

  // These let a proof compare two layouts.
  spec widths = arranging.final_widths(@columns, space)
  claim flexing.are_final(@columns, widths, space)
  claim every placed in result.table { placed.width == flexing.width_or_zero(widths, placed.index) }

  // Every pixel that flexible columns gain or give up is in the rules' order.
  claim every a in result.table {
    every b in result.table {
      flexing.take_turns(@columns, a.index, a.width, b.index, b.width)
    }
  }

  // No room is left empty that a flexible column could fill.
  claim every placed in result.table {
    state = @columns[placed.index]
    if state.is_flexible() and placed.width < state.declared.max_width {
      result.width >= space.viewport
    }
  }

  // No column is stretched in a table that scrolls.
  claim if result.max_scroll() > 0 {
    every placed in result.table { placed.width <= @columns[placed.index].wanted_width() }
  }

  // Nothing is hidden or squeezed while there's room for it all, and the table is never emptied.
  claim if @columns.sum(state => state.wanted_width()) <= window + @options.scroll_allowance {
    every index in 0..@columns.size { result.table.any(placed => placed.index == index) }
      and every placed in result.table {
        state = @columns[placed.index]
        placed.width == state.wanted_width()
          or (state.is_flexible() and placed.width > state.wanted_width())
      }
  }

  // The table only scrolls past its allowance if its least important column can't give way: it's
  // always shown, or its width was set by hand, or it's at its minimum and is alone or only kept.
  claim if result.width > space.room {
    every last in result.table {
      if not result.table.any(other => is_ahead(@columns, last.index, other.index)) {
        state = @columns[last.index]
        state.declared.always_shown
          or state.manual_width is not none
          or result.width == state.declared.min_width
          or (last.width == state.declared.min_width
            and not fitting.has_room(@columns, last.index, space))
      }
    }
  }

  // A column that only stays because it's kept is as narrow as it may be, and the table scrolls
  // past its allowance. It's by less than the button's width, plus what the least important column
  // was widened by hand.
  claim every placed in result.table {
    if not fitting.has_room(@columns, placed.index, space) {
      state = @columns[placed.index]
      placed.width == (state.manual_width else state.declared.min_width)
        and result.width > space.room
        and if not result.table.any(other => is_ahead(@columns, placed.index, other.index)) {
          result.width - space.room < result.button_width + placed.width - state.declared.min_width
        }
    }
  }

  claim result.table.is_empty() == @columns.is_empty()

  claim placing.are_in_order(result.table, @columns)
  claim every at in 1..result.detail.size { result.detail[at - 1].index < result.detail[at].index }

  claim headers.are_headers_of(result.header_rows, result.table, @columns)

  // A column is only ever pinned to the side that it asked for.
  claim every placed in result.table {
    placed.pin is none or placed.pin == @columns[placed.index].declared.pin
  }

  // A pin is only refused for lack of room.
  claim pinning.has_no_room_for_more(result.table, @columns, space.viewport - least_scrolling)

  claim result.width == result.table.sum(placed => placed.width)

  // The pinned columns leave the scrolling part its minimum, or else the whole viewport.
  spec pinned = result.table.sum(placed => if placed.pin is none { 0 } else { placed.width })
  claim space.viewport - pinned >= min(least_scrolling, space.viewport)
  claim result.scrolling_width() == space.viewport - pinned

  // Less than the minimum is between them only if the whole table fits, so nothing has to scroll.
  claim result.width - pinned >= min(least_scrolling, space.viewport)
    or result.width <= space.viewport

  // They leave it on screen too, wherever the table is scrolled to. The scrolling columns are drawn
  // over at least that much of it, unless they're narrower than that all together.
  claim every scroll: Int {
    if result.view(scroll) returns view {
      minimum = min(least_scrolling, space.viewport)
      space.viewport - layout.drawn_width(view.columns, pinned: true) >= minimum
        and layout.drawn_width(view.columns, pinned: false) >= min(minimum, result.width - pinned)
    }
  }

  prove every a in 0..@columns.size {
    every b in 0..@columns.size {
      if is_ahead(@columns, a, b) and @shows(b, window) { @shows(a, window) }
    }
  } by {
    fitting.more_important_columns_stay(@columns, a, b, space)
  }

  prove every last in 0..@columns.size {
    if fitting.is_last_to_stay(@columns, last, space) {
      total = fitting.total_width(@columns, space)
      most = fitting.reserved_ahead(@columns, last) + fitting.width_in(@columns, last, space)
      if fitting.has_room(@columns, last, space) {
        total == most
      } else {
        total <= most
          and fitting.reserved_ahead(@columns, last) + @columns[last].declared.min_width
            < window + @options.scroll_allowance
      }
    }
  } by {
    fitting.table_ends_with_the_last_to_stay(@columns, last, space)
    button.a_kept_column_lacks_less_than_it_takes(@columns, @options, window, last)
  }

  proof button.all_stay_unless_it_is_needed(@columns, @options, window)
  proof fitting.some_column_stays(@columns, space)
  proof fitting.all_stay_given_room(@columns, button.without_button(@options, window))

  arranging.arrange(
    @columns,
    @options,
    button.divide(@columns, @options, viewport.clamp(0, widest)),
  )
}

fn Grid.index_of(self, id: Str) -> Size fails UnknownColumn {
  @index_by_id.get(id) else fail UnknownColumn { id }
}

spec fn window_for(viewport: Int) -> Width { min(max(viewport, 0), widest) }

spec fn Grid.has_column(self, id: Str) -> Bool { @columns.any(state => state.declared.id == id) }

// The options are the same, and so is everything about each column but `except`. If no column has
// that id, then nothing has changed.
spec fn Grid.is_unchanged_from(self, before: Grid, except: Str) -> Bool {
  @options == before.options
    and @columns.size == before.columns.size
    and every index, state in before.columns {
      state.declared.id == except or @columns[index] == state
    }
}

// In every window, the column `than` and all the more important ones are where they were before,
// whether that's the table or the detail row.
spec fn Grid.moves_only_less_important(self, before: Grid, than: Str) -> Bool {
  every changed, state in before.columns {
    every index in 0..before.columns.size {
      if state.declared.id == than and not is_ahead(before.columns, changed, index) {
        every window: Width { @shows(index, window) == before.shows(index, window) }
      }
    }
  }
}

// The only difference from `before` is that the column at `raised` may have a higher priority.
internal spec fn Grid.ranks_higher(self, raised: Int, before: Grid) -> Bool {
  @options == before.options
    and @columns.size == before.columns.size
    and every index, state in before.columns {
      priority = @columns[index].declared.priority
      @columns[index] == ColumnState { ..state, declared: Column { ..state.declared, priority } }
        and priority >= state.declared.priority
        and (index == raised or priority == state.declared.priority)
    }
}

spec fn Grid.shows(self, index: Int, window: Width) -> Bool {
  fitting.stays(@columns, index, button.space_in(@columns, @options, window))
}
