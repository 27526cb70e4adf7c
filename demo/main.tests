import system { FakeLog, FakeStdout }

fn drawn_lines() -> List<Text> {
  var stdout = FakeStdout.new()
  code = with Console = edit stdout, Log = FakeLog.new() { main() }
  expect code == 0
  stdout.out.utf8_lossy().lines().map(line => "{line}")
}

test "the demo draws a long note, a detail row and a scrolled table" {
  lines = drawn_lines()
  expect lines.has("| 1042  | Jun Sato    | Sapporo | Bookshelf | Ring twic~ | $180  |")
  expect lines.has("| 1041  | Ada Okafor  | Desk lamp | $49   |") and lines.has("    City: Lagos")
  expect lines.has("        | Customer|")
  expect lines.has("| 1041  | Lagos   | Desk lamp | Gi| $49   |")
}

test "the demo's flexible columns fill a monitor, give way, and make room on a phone" {
  lines = drawn_lines()
  expect lines.has(
    "| 1042  | Jun Sato       | Sapporo | Bookshelf    | Ring twice, and if~ | $180  |"
  )

  expect lines.has("| 1042  | Jun Sa~ | Sapporo | Booksh~ | Ring t~ | $180  |")
  expect lines.has("| 1042  | Jun ~ | Sapporo | Book~ | $180  |")
}

test "the demo draws the button at the right end, and only while a column is hidden" {
  lines = drawn_lines()
  monitor = lines.find("No button while all six fit, 56 wide") else panic("it's drawn")
  expect lines[monitor + 4] == "| 1042  | Jun Sa~ | Sapporo | Booksh~ | Ring t~ | $180  |"
  expect lines.has("| Order | Name     | Item     | Total |   |")
  expect lines.has("| 1042  | Jun Sato | Bookshe~ | $180  | + |")
}
