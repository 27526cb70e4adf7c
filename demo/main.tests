import system { FakeLog, FakeStdout }

test "the demo draws a long note, a detail row and a scrolled table" {
  var stdout = FakeStdout.new()
  code = with Console = edit stdout, Log = FakeLog.new() { main() }
  expect code == 0

  lines = stdout.out.utf8_lossy().lines().map(line => "{line}")
  expect lines.has("| 1042  | Jun Sato    | Sapporo | Bookshelf | Ring twic~ | $180  |")
  expect lines.has("| 1041  | Ada Okafor  | Desk lamp | $49   |") and lines.has("    City: Lagos")
  expect lines.has("        | Customer|")
  expect lines.has("| 1041  | Lagos   | Desk lamp | Gi| $49   |")
}
