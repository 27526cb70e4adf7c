part of button

// The button takes no more than the window gained.
pub proof fn widening_leaves_no_less(
  columns: [ColumnState],
  options: Options,
  narrow: Width,
  wide: Width,
) {
  require narrow <= wide

  claim is_within(space_in(columns, options, narrow), space_in(columns, options, wide))
}

// The button hides no column unless one has no room even without it.
pub proof fn all_stay_unless_it_is_needed(columns: [ColumnState], options: Options, window: Width) {
  claim is_needed(columns, options, window) != every index in 0..columns.size {
    fitting.stays(columns, index, space_in(columns, options, window))
  }
}

// To tell whether a column stays, there's no need to know whether there's a button: if there's
// none, every column would stay beside one too.
proof fn staying_is_as_if_beside_the_button(
  columns: [ColumnState],
  options: Options,
  window: Width,
  index: Int,
) {
  require 0 <= index < columns.size

  claim fitting.stays(columns, index, space_in(columns, options, window))
    == fitting.stays(columns, index, with_button(options, window))

  if not is_needed(columns, options, window) {
    fitting.all_would_stay_beside_the_button(
      columns,
      without_button(options, window),
      with_button(options, window),
      index,
    )
  }
}

// A column that stays still does if only it and less important ones change their widths, or if it
// moves up the ranking.
pub proof fn less_ahead_hides_nothing(
  before: [ColumnState],
  after: [ColumnState],
  options: Options,
  window: Width,
  index: Int,
) {
  require 0 <= index < before.size, after.size == before.size
  require after[index].declared.always_shown == before[index].declared.always_shown
  require every other in 0..before.size {
    after[other].declared.min_width == before[other].declared.min_width
      and if is_ahead(after, other, index) {
        is_ahead(before, other, index)
          and after[other].reserved_width() == before[other].reserved_width()
      }
  }

  claim if fitting.stays(before, index, space_in(before, options, window)) {
    fitting.stays(after, index, space_in(after, options, window))
  }

  prove fitting.reserved_ahead(after, index) <= fitting.reserved_ahead(before, index)
  prove fitting.needed_to_keep(after, index) <= fitting.needed_to_keep(before, index)

  staying_is_as_if_beside_the_button(before, options, window, index)
  staying_is_as_if_beside_the_button(after, options, window, index)
}

// The button is only there while some column is hidden, and that one's minimum counts toward
// keeping the others. So a kept column lacks less room than the button takes.
pub proof fn kept_columns_lack_less_than_it_takes(
  columns: [ColumnState],
  options: Options,
  window: Width,
) {
  spec space = space_in(columns, options, window)
  claim every kept, state in columns {
    if fitting.stays(columns, kept, space) and not fitting.has_room(columns, kept, space) {
      fitting.reserved_ahead(columns, kept) + state.declared.min_width
        < space.room + space.button_width
    }
  } by {
    all_stay_unless_it_is_needed(columns, options, window)
    fitting.keeping_leaves_room_for_the_hidden(columns, kept, space)
  }
}
