// Spells out what `Grid.layout` promises, in the order that it claims them. Only claims use these.

import ./column { ColumnState, Width, is_ahead }
import ./fitting
import ./flexing
import ./layout { Layout, View, drawn_width }
import ./options { Options }
import ./pinning
import ./placing { Placed }
import ./space { Space }

pub spec fn has_each_column_once(layout: Layout, columns: [ColumnState]) -> Bool {
  every index in 0..columns.size {
    layout.table.count(placed => placed.index == index)
        + layout.detail.count(hidden => hidden.index == index)
      == 1
  }
}

pub spec fn has_only_declared_columns(layout: Layout, columns: [ColumnState]) -> Bool {
  every placed in layout.table {
    columns.get(placed.index) is some(state) and placed.id == state.declared.id
  }
    and every hidden in layout.detail {
      columns.get(hidden.index) is some(state) and hidden.id == state.declared.id
    }
}

pub spec fn respects_limits_and_manual_widths(layout: Layout, columns: [ColumnState]) -> Bool {
  every placed in layout.table {
    columns.get(placed.index) is some(state) and state.allows(placed.width)
  }
}

pub spec fn pins_leave_the_minimum(layout: Layout, options: Options) -> Bool {
  minimum = min(least_scrolling(options), layout.viewport)
  pinned = pinning.pinned_total(layout.table)
  layout.viewport - pinned >= minimum
    and layout.scrolling_width() == layout.viewport - pinned
    // Less than that is between them only if the whole table fits, so nothing has to scroll.
    and (layout.width - pinned >= minimum or layout.width <= layout.viewport)
}

// The scrolling columns are drawn over at least the minimum, unless they're narrower all together.
pub spec fn pins_leave_it_on_screen(view: View, layout: Layout, options: Options) -> Bool {
  minimum = min(least_scrolling(options), layout.viewport)
  pinned = pinning.pinned_total(layout.table)
  layout.viewport - drawn_width(view.columns, pinned: true) >= minimum
    and drawn_width(view.columns, pinned: false) >= min(minimum, layout.width - pinned)
}

pub spec fn button_has_its_width(layout: Layout, options: Options, window: Width) -> Bool {
  layout.button_width
      == (if layout.detail.is_empty() { 0 } else { min(options.button_width, window) })
    and layout.viewport == window - layout.button_width
}

pub spec fn keeps_off_the_button(view: View, layout: Layout) -> Bool {
  view.columns.all(seen => seen.frame.end <= layout.viewport)
    and every row in view.header_rows { row.all(seen => seen.frame.end <= layout.viewport) }
}

pub spec fn shows_those_that_stay(layout: Layout, columns: [ColumnState], space: Space) -> Bool {
  every index in 0..columns.size {
    stays = fitting.stays(columns, index, space)
    layout.table.any(placed => placed.index == index) == stays
      and layout.detail.any(hidden => hidden.index == index) != stays
  }
}

// This spells out importance again, so that a slip in `is_ahead` would show.
pub spec fn hides_the_least_important(layout: Layout, columns: [ColumnState]) -> Bool {
  every hidden in layout.detail {
    columns.get(hidden.index) is some(own)
      and not own.declared.always_shown
      and every placed in layout.table {
        columns.get(placed.index) is some(other)
          and (other.declared.always_shown
            or other.declared.priority > own.declared.priority
            or (other.declared.priority == own.declared.priority and placed.index < hidden.index))
      }
  }
}

pub spec fn has_every_column_in_full(layout: Layout, columns: [ColumnState]) -> Bool {
  every index in 0..columns.size { layout.table.any(placed => placed.index == index) }
    and every placed in layout.table {
      columns.get(placed.index) is some(state)
        and (placed.width == state.wanted_width()
          or (state.is_flexible() and placed.width > state.wanted_width()))
    }
}

pub spec fn widths_follow_the_rules(layout: Layout, columns: [ColumnState], space: Space) -> Bool {
  every placed in layout.table {
    columns.get(placed.index) is some(state)
      and if state.is_flexible() {
        flexing.flexes_as_needed(state, placed.width, layout.width, space)
      } else {
        placed.width == fitting.width_in(columns, placed.index, space)
      }
  }
}

pub spec fn flexible_columns_take_turns(layout: Layout, columns: [ColumnState]) -> Bool {
  every a in layout.table {
    every b in layout.table {
      flexing.take_turns(columns, a.index, a.width, b.index, b.width)
    }
  }
}

pub spec fn none_can_grow(layout: Layout, columns: [ColumnState]) -> Bool {
  every placed in layout.table {
    columns.get(placed.index) is some(state)
      and not (state.is_flexible() and placed.width < state.declared.max_width)
  }
}

pub spec fn none_is_stretched(layout: Layout, columns: [ColumnState]) -> Bool {
  every placed in layout.table {
    columns.get(placed.index) is some(state) and placed.width <= state.wanted_width()
  }
}

// The table's least important column is always shown, or its width was set by hand, or it's at its
// minimum and is alone or only kept.
pub spec fn the_last_cannot_narrow(layout: Layout, columns: [ColumnState], space: Space) -> Bool {
  every last in layout.table {
    if is_least_important(last, layout, columns) {
      columns.get(last.index) is some(state)
        and (state.declared.always_shown
          or state.manual_width is not none
          or layout.width == state.declared.min_width
          or (last.width == state.declared.min_width
            and not fitting.has_room(columns, last.index, space)))
    }
  }
}

// The table scrolls past its allowance by less than the button's width, plus what its least
// important column was widened by hand.
pub spec fn kept_columns_scroll_little(
  layout: Layout,
  columns: [ColumnState],
  space: Space,
) -> Bool {
  every placed in layout.table {
    if not fitting.has_room(columns, placed.index, space) {
      columns.get(placed.index) is some(state)
        and placed.width == (state.manual_width else state.declared.min_width)
        and layout.width > space.room
        and if is_least_important(placed, layout, columns) {
          layout.width - space.room < layout.button_width + placed.width - state.declared.min_width
        }
    }
  }
}

pub spec fn is_in_order(layout: Layout, columns: [ColumnState]) -> Bool {
  placing.are_in_order(layout.table, columns)
    and every at in 1..layout.detail.size { layout.detail[at - 1].index < layout.detail[at].index }
}

pub spec fn pins_as_asked(layout: Layout, columns: [ColumnState], options: Options) -> Bool {
  every placed in layout.table {
    placed.pin is none
      or (columns.get(placed.index) is some(state) and placed.pin == state.declared.pin)
  }
    and pinning.has_no_room_for_more(
      layout.table,
      columns,
      layout.viewport - least_scrolling(options),
    )
}

spec fn least_scrolling(options: Options) -> Int { max(options.min_scrolling_width, 1) }

spec fn is_least_important(placed: Placed, layout: Layout, columns: [ColumnState]) -> Bool {
  not layout.table.any(other => is_ahead(columns, placed.index, other.index))
}
