// Manages the widths of an interactive table's columns. Declare them in a Grid, and ask it for a
// Layout whenever the window or a column is resized.

pub module

import ./column { ColumnState }
import ./layout

pub type Width = column.Width
pub type Column = column.Column
pub type Layout = layout.Layout
pub type Placed = layout.Placed

// Each case holds the id of the column at fault.
pub type InvalidColumn = duplicate_id(Text) | invalid_limits(Text)

InvalidColumn is Shown {
  fn text(self) -> Text {
    match self {
      :duplicate_id(id) => "two columns have the id \"{id}\""
      :invalid_limits(id) => "column \"{id}\" needs a min_width from 1 to its max_width"
    }
  }
}

pub type Grid { columns: List<ColumnState>, index_by_id: Map<Text, Size> }

pub fn Grid.new(columns: [Column]) -> Grid fails InvalidColumn {
  var states = List<ColumnState>(), index_by_id = Map<Text, Size>()
  for index, declared in columns {
    if index_by_id.has(declared.id) { fail :duplicate_id(declared.id) }
    if not declared.has_valid_limits() { fail :invalid_limits(declared.id) }
    index_by_id[declared.id] = index
    states.push(ColumnState { declared })
  }

  Grid { columns: states, index_by_id }
}

// Lays the columns out in a viewport of the given width. Nothing is remembered between calls, so a
// window that returns to a width returns to the same layout.
pub fn Grid.layout(self, viewport: Width) -> Layout { layout.arrange(@columns, viewport) }
