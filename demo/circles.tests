import system { FakeLog, FakeStdout }

test "the example prints what its comments say" {
  var stdout = FakeStdout.new()
  code = with Console = edit stdout, Log = FakeLog.new() { main() }
  expect code == 0
  expect stdout.out.utf8_lossy() == """
    1 community
    [1, 2, 3]
    [3, 4, 5]
    3 is in 2 circles
    3 and 5 share [3, 4, 5]

    """
}
