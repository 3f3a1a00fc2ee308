import system { FakeLog, FakeStdout }

test "the slipped wheel lands with its neighbor, the jam is reported, and the match is drawn" {
  var stdout = FakeStdout.new()
  code = with Console = edit stdout, Log = FakeLog.new() { main() }
  printed = stdout.out.utf8_lossy()
  expect code == 0
  expect printed.contains("HOME [ ][1]  AWAY [ ][3]  [1][S][T]  *\n  HOME [1][2]")
  expect printed.contains("the wheel at position 3 has no 'E'") and printed.contains("Jammed: [3]")
  expect printed.contains("HOME [2][0]  AWAY [2][0]  [2][N][D]  *\n\nOn the next pitch")
}

test "a goal lands before the message that set off first" {
  var stdout = FakeStdout.new()
  _ = with Console = edit stdout, Log = FakeLog.new() { main() }
  printed = stdout.out.utf8_lossy()
  expect printed.cut_text("\nOn the third pitch").0.lines().last_items(3) == [
    "  HOME [ ][3]  AWAY [ ][0]  [S][A][ ][E]  *",
    "  HOME [ ][3]  AWAY [ ][0]  [T][E][A][E]  ***",
    "  HOME [ ][3]  AWAY [ ][0]  [T][E][A][S]  *",
  ]
}

test "names and scores change sides when the teams change ends" {
  var stdout = FakeStdout.new()
  _ = with Console = edit stdout, Log = FakeLog.new() { main() }
  expect stdout.out.utf8_lossy().lines().last_items(4) == [
    "  [O][A][K] [1][2]  -  [E][L][M] [ ][7]",
    "",
    "The teams change ends, and so do their names and scores.",
    "  [E][L][M] [ ][7]  -  [O][A][K] [1][2]",
  ]
}
