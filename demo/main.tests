import system { FakeLog, FakeStdout }

test "the demo prices three shapes, and reports the conflict" {
  var stdout = FakeStdout.new()
  code = with Console = edit stdout, Log = FakeLog.new() { main() }
  expect code == 0
  expect stdout.out.utf8_lossy().lines().first_items(6) == [
    "loading Sample",
    "so far: 1",
    "so far: 13",
    "so far: 88",
    "total: 88",
    "GiftSquare is refused: Shape and Gift have unrelated defaults for price/0",
  ]
}
