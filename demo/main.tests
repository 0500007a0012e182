import system { FakeStdout }

// What's printed before the plow sets out, and after.
fn output() -> (Text, Text) {
  var stdout = FakeStdout.new()
  with Console = edit stdout { _ = main() }

  (outlook, drive) = stdout.out.utf8_lossy().cut_text("\nclear, from 0 ms")
  (outlook, drive else panic("the plow sets out"))
}

test "the demo begins with each weather's verdict and the radar's headroom" {
  (outlook, _) = output()
  expect outlook == """
    clear for ever: safe
    snow for ever: safe
    whiteout for ever: broken
      53 ms: radar #2 broke 2 of 3 with -+-
        against blade #2, due at 60 with 0 to spare
        against spreader #1, due at 80 with 2 to spare
        against position #1, due at 100 with 2 to spare
    clearing for ever: safe
    radar's headroom: up to 16 ms
      stopped by 17 ms, which is broken
      195 ms: blade #9 broke 4 of 5 with -+++-
        against radar #7, due at 200 with 0 to spare
    """
}

test "the plow skips jobs in snow, and breaks no promise until the whiteout" {
  (_, drive) = output()
  (before, after) = drive.cut_text("whiteout")
  expect before.contains("position: 25 hit, 15 missed, 0 broken so far")
  expect not before.contains(" broke ")
  expect after is some(rest)
    and rest.contains("2053 ms: radar #82 broke 2 of 3 with -+-\n    against blade #102")
}
