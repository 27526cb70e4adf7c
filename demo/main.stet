// Draws one table of orders at several widths. Here the unit of width is a character.

import datagrid { Column, Frame, Grid, Layout, Options }

const titles: List<Text> = ["Order", "Name", "City", "Item", "Note", "Total"]

const orders: List<List<Text>> = [
  ["1041", "Ada Okafor", "Lagos", "Desk lamp", "Gift", "$49"],
  [
    "1042",
    "Jun Sato",
    "Sapporo",
    "Bookshelf",
    "Ring twice, and if nobody comes try next door",
    "$180",
  ],
  ["1043", "Marta Silva", "Porto", "Armchair", "Call first", "$420"],
]

// A cell has a border on its left, and a space on each side of its text.
const padding = 3

// It ends each row while any column is in the detail row.
const button = "| + "

fn declare(index: Int) -> Column {
  Column { id: titles[index], header_width: titles[index].size + padding, min_width: 8 }
}

// With a share above 0 the text columns are flexible, and a note takes four times a name's share.
fn order_grid(options: Options, share: Int = 0) -> Grid {
  var grid = Grid(
    [
      Column { ..declare(0), always_shown: true, pin: :left },
      Column { ..declare(1), priority: 3, groups: ["Customer"], share },
      Column { ..declare(2), priority: 1, groups: ["Customer"] },
      Column { ..declare(3), priority: 2, share },
      Column { ..declare(4), share: 4 * share },
      Column { ..declare(5), always_shown: true, pin: :right },
    ],
    options,
  )

  for index, title in titles {
    grid.set_samples(title, orders.map(order => order[index].size + padding))
  }

  grid
}

// Adds the part of a cell that's in sight to a line.
fn draw_cell(edit line: Text, text: Str, width: Int, frame: Frame) {
  room = width - padding
  shown = if text.size > room { "{text[..room - 1]}~" } else { text.pad_end(room) }
  line = line.pad_end(frame.start)
  line.add("| {shown} "[frame.start - frame.x..frame.end - frame.x])
}

// A group's label stays at the start of the part that's in sight.
fn draw_label(edit line: Text, label: Str, frame: Frame) {
  width = frame.end - frame.start
  line = line.pad_end(frame.start)
  line.add("| {label}".pad_end(width).first_bytes(width))
}

// The button starts where the layout's viewport ends.
fn draw_button(edit line: Text, text: Str, layout: Layout) {
  if layout.button_width == 0 { return }
  line = line.pad_end(layout.viewport)
  line.add(text.pad_end(layout.button_width).first_bytes(layout.button_width))
}

fn draw(caption: Str, grid: Grid, window: Int, scroll: Int = 0) {
  layout = grid.layout(window)
  view = layout.view(scroll)
  Console.print("{caption}, {window} wide")
  for row in view.header_rows {
    var line = ""
    for seen in row { draw_label(edit line, seen.span.label, seen.frame) }

    Console.print("{line}|")
  }

  for number, cells in [titles] + orders {
    var line = ""
    for seen in view.columns {
      draw_cell(edit line, cells[seen.column.index], seen.column.width, seen.frame)
    }

    draw_button(edit line, if number == 0 { "|" } else { button }, layout)
    Console.print("{line}|")
    if number > 0 and not layout.detail.is_empty() {
      for hidden in layout.detail { Console.print("    {hidden.id}: {cells[hidden.index]}") }
    }
  }

  Console.print("")
}

fn main() {
  var grid = order_grid(Options { min_scrolling_width: 12 })
  draw("Monitor", grid, 80)
  draw("Phone", grid, 42)

  grid.resize("Name", 22)
  draw("Name dragged wider", grid, 72)

  scrolling = order_grid(Options { min_scrolling_width: 12, scroll_allowance: 100 })
  draw("Allowed to scroll, and scrolled by 14", scrolling, 42, 14)

  flexible = order_grid(Options { min_scrolling_width: 12 }, share: 1)
  draw("Flexible columns fill the monitor", flexible, 80)
  draw("They give way, so that all six fit", flexible, 56)
  draw("They make room for the city on the phone", flexible, 42)

  with_button = order_grid(Options { min_scrolling_width: 12, button_width: button.size }, share: 1)
  draw("No button while all six fit", with_button, 56)
  draw("The button opens the detail row on the phone", with_button, 42)
}
