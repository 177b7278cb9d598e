import system { FakeLog, FakeStdout }

test "the demo settles on its three best peers, close to what they ask" {
  var stdout = FakeStdout.new()
  code = with Console = edit stdout, Log = FakeLog.new() { main() }
  expect code == 0
  expect stdout.out.utf8_lossy()
    .contains("  200    ?20      6     27     37      .      .    200\n")
}
