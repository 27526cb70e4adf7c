expect typical_width([]) == 0
expect typical_width([0, 0]) == 0
expect typical_width([70]) == 70
expect typical_width([900, 70]) == 900
expect typical_width([60, 900, 70]) == 70
expect typical_width([0xffff_ffff, 0xffff_ffff, 0xffff_ffff]) == 0xffff_ffff

fn repeated(count: Int, width: Width) -> List<Width> { List.filled(count, width) }

test "a cell is an outlier once it's more than half as wide again as the rest" {
  expect typical_width(repeated(9, 100) + repeated(1, 150)) == 150
  expect typical_width(repeated(9, 100) + repeated(1, 151)) == 100
}

test "wide cells are typical once they're more than a tenth" {
  expect typical_width(repeated(10, 400) + repeated(90, 50)) == 50
  expect typical_width(repeated(11, 400) + repeated(89, 50)) == 400
  expect typical_width(repeated(2, 5000) + repeated(8, 100)) == 5000
}

test "a column that's mostly empty fits the cells that aren't" {
  expect typical_width(repeated(97, 0) + [200, 220, 180]) == 220
}

test "nine in ten cells fit, and the width is that of a real cell" (cells: List<Width>) {
  width = typical_width(cells)
  expect cells.count(cell => cell > width) <= cells.size.ceil_div(10)
  expect cells.is_empty() or cells.has(width)
}

type Ordinary = Int where 1 <= it <= 300

test "a huge cell neither stretches a column nor narrows it" (cells: List<Ordinary>) {
  if cells.size < 2 { return }
  ordinary: List<Width> = cells.map(cell => Width(cell))
  expect typical_width(ordinary) <= typical_width(ordinary + [5000]) <= 300
}
