import system { FakeLog, FakeStdout }

test "the example prints what its comments say" {
  var stdout = FakeStdout.new()
  code = with Console = edit stdout, Log = FakeLog.new() { main() }
  expect code == 0 and stdout.out.utf8_lossy() == "1 and 4 score 1.82\n"
}
