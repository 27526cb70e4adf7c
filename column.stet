// What a caller declares about a column, and what the grid has learned about it since.

// No screen comes near this.
pub const widest = 0xffff_ffff

// Any more of the widest columns would add up to more than an Int holds.
pub const most_columns = 1 << 31

pub const largest_share = 1000

// A whole number of pixels, or of any other unit that's used throughout.
pub type Width = Int where 0 <= it <= widest

pub type Side = left | right

pub data Column {
  id: Text,
  // As room shrinks, the lowest priority leaves first. Of equals, the one declared last does.
  priority: Int = 0,
  // Keeps the column out of the detail row at its full width, even if the table has to scroll.
  always_shown: Bool = false,
  min_width: Width = 40,
  max_width: Width = widest,
  // The room that the column's own title needs. Unlike a cell, it's never treated as an outlier.
  header_width: Width = 0,
  // Moves the column to that side, where it stays put while the others scroll.
  pin: Side? = none,
  // The labels of the headers above its own, outermost first, as in ["2026", "Q1"].
  groups: List<Text> = [],
  // From 0 to 1,000. Above 0, the column is flexible: it takes that share of any spare room, and
  // gives way when there's too little.
  share: Int = 0,
}

pub fn Column.has_valid_limits(self) -> Bool { 1 <= @min_width <= @max_width }

pub fn Column.has_valid_share(self) -> Bool { 0 <= @share <= largest_share }

pub data ColumnState {
  declared: Column,
  content_width: Width = 0,  // What its typical cells need.
  manual_width: Width? = none,
}
  where declared.has_valid_limits()
    and declared.has_valid_share()
    and (if manual_width is some(width) {
      declared.min_width <= width <= declared.max_width
    } else {
      true
    })

// Returns the width within the column's limits that's closest to the given one.
pub fn ColumnState.limited(self, width: Int) -> Width {
  width.clamp(@declared.min_width, @declared.max_width)
}

pub fn ColumnState.is_flexible(self) -> Bool {
  claim result == not (@declared.share == 0 or @manual_width is not none)

  @declared.share > 0 and @manual_width is none
}

// Returns the width that was set by hand, or else the column's natural width.
pub fn ColumnState.wanted_width(self) -> Width {
  claim @allows(result)

  // Short of its maximum, the header and the content both fit, and there's no room to spare.
  claim if @manual_width is none {
    (result == @declared.max_width
        or (result >= @content_width and result >= @declared.header_width))
      and (result == @declared.min_width
        or result <= @content_width
        or result <= @declared.header_width)
  }

  @manual_width else @limited(max(@content_width, @declared.header_width))
}

// Returns the width that the column keeps, however short of room the less important ones are.
pub fn ColumnState.reserved_width(self) -> Width {
  claim result
    == if @declared.share == 0 or @manual_width is not none or @declared.always_shown {
      @wanted_width()
    } else {
      @declared.min_width
    }

  can_give_way = @is_flexible() and not @declared.always_shown
  if can_give_way { @declared.min_width } else { @wanted_width() }
}

// Whether a width respects both the column's limits and any width that was set by hand.
pub spec fn ColumnState.allows(self, width: Int) -> Bool {
  @declared.min_width <= width <= @declared.max_width
    and (@manual_width is none or @manual_width == width)
}

// Whether the column at index `a` is more important than the one at `b`.
pub fn outranks(columns: [ColumnState], a: Int, b: Int) -> Bool {
  require 0 <= a < columns.size, 0 <= b < columns.size

  first = columns[a].declared
  second = columns[b].declared
  if first.always_shown != second.always_shown { return first.always_shown }
  if first.priority != second.priority { return first.priority > second.priority }
  a < b
}

// Returns the columns' indexes, starting with the most important.
pub fn by_importance(columns: [ColumnState]) -> List<Int> {
  var order = List.filled_by(columns.size, index => index)
  order.sort_with((a, b) => outranks(columns, a, b))
  order
}

// What `outranks` has to work out. The claims use this, so that a slip in one can't change both.
pub spec fn is_ahead(columns: [ColumnState], a: Int, b: Int) -> Bool {
  columns.get(a) is some(first)
    and columns.get(b) is some(second)
    and (Int(first.declared.always_shown), first.declared.priority, b)
      > (Int(second.declared.always_shown), second.declared.priority, a)
}

// `order` has each column's index once, starting with the most important.
pub spec fn is_by_importance(columns: [ColumnState], order: [Int]) -> Bool {
  is_permutation(order, range_list(0, columns.size)) and every later in 0..order.size {
    every earlier in 0..later { not is_ahead(columns, order[later], order[earlier]) }
  }
}
