import system { FakeStdout }

test "the plow skips jobs in snow, and breaks no promise until the whiteout" {
  var stdout = FakeStdout.new()
  with Console = edit stdout { _ = main() }

  (before, after) = stdout.out.utf8_lossy().cut_text("whiteout")
  expect before.contains("position: 26 hit, 14 missed, 0 broken so far")
  expect not before.contains(" broke ")
  expect after is some(rest)
    and rest.contains("2053 ms: radar #82 broke 2 of 3 with -+-\n    against blade #102")
}
