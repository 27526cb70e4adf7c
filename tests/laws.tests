// Laws that the layouts of any session keep. They don't compare them with the model's, so they'd
// also catch a fault in the rules themselves. They only ask it about a single column: what width it
// wants, whether it's flexible, and how important it is.

import datagrid { Grid, Layout }
import ./sessions {
  Limits, Recipe, Session, Small, Step, play, widest_window, with_and_without_button,
  without_shares,
}

test "widening a window leaves no gap, and takes nothing away" (
  recipes: List<Recipe>,
  limits: Limits,
  steps: List<Step>,
) {
  session = play(recipes, with_and_without_button(limits), steps)
  for window in 1..=widest_window {
    before = session.grid.layout(window - 1)
    layout = session.grid.layout(window)
    expect layout.detail.all(entry => before.detail.has(entry))

    for position, placed in layout.table {
      known = session.model.known[placed.index]
      can_grow = known.is_flexible() and placed.width < known.column.max_width
      if can_grow { expect layout.width + layout.button_width >= window }
      if layout.max_scroll() > 0 { expect placed.width <= known.wanted() }
      if layout.detail == before.detail { expect placed.width >= before.table[position].width }
    }
  }
}

test "scrolling brings every pixel of the table into sight" (
  recipes: List<Recipe>,
  limits: Limits,
  steps: List<Step>,
) {
  session = play(recipes.first_items(4), (limits.0, each(limits.1, 0), limits.2), steps)
  for window in 0..=widest_window {
    layout = session.grid.layout(window)
    if layout.viewport == 0 { continue }
    var reached = Set<Int>()
    for scroll in 0..=layout.max_scroll() {
      for seen in layout.view(scroll).columns {
        for x in seen.frame.start..seen.frame.end {
          reached.add(seen.column.offset + x - seen.frame.x)
        }
      }
    }

    expect reached == Set.of(List.filled_by(layout.width, offset => offset))
  }
}

test "a change to a column's width only moves less important ones in or out" (
  recipes: List<Recipe>,
  limits: Limits,
  steps: List<Step>,
  width: Small,
) {
  session = play(each(recipes, without_shares(recipes)).first_items(5), limits, steps)
  for index, known in session.model.known {
    var reset = copy session.grid, sampled = copy session.grid, dragged = copy session.grid
    reset.reset_width(known.column.id)
    sampled.set_samples(known.column.id, [width])
    var changed: List<Grid> = [reset, sampled]
    for to in [width, known.column.min_width, known.wanted() + 1, known.column.max_width] {
      dragged.resize(known.column.id, to)
      changed.push(dragged)
    }

    for window in 0..=widest_window {
      before = hidden_down_to(session, index, session.grid.layout(window))
      expect before.is_empty() or before.has(known.column.id)
      for grid in changed {
        expect hidden_down_to(session, index, grid.layout(window)) == before
      }
    }
  }
}

// The hidden columns that are at least as important as the one at `index`.
fn hidden_down_to(session: Session, index: Int, layout: Layout) -> List<Text> {
  layout.detail
    .filter(entry => session.model.importance(entry.index) >= session.model.importance(index))
    .map(entry => entry.id)
}
