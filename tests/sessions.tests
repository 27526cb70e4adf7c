// Draws random sessions on small grids, and plays each on a Grid and on the model.
// against_model.tests and laws.tests check what comes of them.

import datagrid { Column, Grid, Options, Side, Width }
import ./model { Known, Model }

// Small numbers make ties and exact fits common.
pub type Few = Int where 0 <= it <= 2
pub type Small = Int where 0 <= it <= 12
type Cells = List<Small> where it.size <= 25

// Groups are mostly the same, so that neighbors often share several levels of them.
type Depth = Int where 0 <= it <= 5
type Groups { depth: Depth, odd_level: Depth? }

pub type Recipe {
  priority: Few,
  always_shown: Few,  // One in three is.
  extra_minimum: Few,
  range: Small,
  header_width: Small,
  pin: Side?,
  groups: Groups,
  share: Small,
}

// The scroll allowance, the scrolling part's minimum and the button's width.
pub type Limits = (Small, Small, Small)

pub type Step = sample(u8, Cells) | resize(u8, Small) | reset(u8) | pin(u8, Side?)

pub data Session { grid: Grid, model: Model }

pub const widest_window = 60

fn declare(index: Int, recipe: Recipe) -> Column {
  Column {
    id: "c{index}",
    priority: recipe.priority,
    always_shown: recipe.always_shown == 2,
    min_width: 1 + recipe.extra_minimum,
    max_width: 1 + recipe.extra_minimum + recipe.range,
    header_width: recipe.header_width,
    pin: recipe.pin,
    groups: List.filled_by(recipe.groups.depth, level => if recipe.groups.odd_level == level {
      "h"
    } else {
      "g"
    }),
    share: recipe.share,
  }
}

// Few random grids would have no shares at all, so each session is played without them too.
pub fn without_shares(recipes: [Recipe]) -> List<Recipe> {
  recipes.map(recipe => Recipe { ..recipe, share: 0 })
}

// Few would have no button either.
pub fn with_and_without_button(limits: Limits) -> Limits { (limits.0, limits.1, each(limits.2, 0)) }

pub fn play(recipes: [Recipe], limits: Limits, steps: [Step]) -> Session {
  columns = List.filled_by(min(recipes.size, 10), index => declare(index, recipes[index]))
  options = Options {
    scroll_allowance: limits.0,
    min_scrolling_width: limits.1,
    button_width: limits.2,
  }

  var grid = Grid(columns, options), known = columns.map(column => Known { column })
  for step in steps {
    if known.is_empty() { break }
    pick = match step {
      :sample(n, _) | :resize(n, _) | :reset(n) | :pin(n, _) => Int(n)
    }

    edit picked = known[pick % columns.size]
    match step {
      :sample(_, cells) => {
        grid.set_samples(picked.column.id, cells.map(cell => Width(cell)))
        picked.cells = cells.map(cell => Int(cell))
      }
      :resize(_, width) => {
        grid.resize(picked.column.id, width)
        picked.manual = width
      }
      :reset(_) => {
        grid.reset_width(picked.column.id)
        picked.manual = none
      }
      :pin(_, side) => {
        grid.set_pin(picked.column.id, side)
        picked.column.pin = side
      }
    }
  }

  Session { grid, model: Model { known, options } }
}
