import system { FakeLog, FakeStdout }

test "the caption is never blank, and never has half of a correction" {
  var stdout = FakeStdout.new()
  code = with Console = edit stdout, Log = FakeLog.new() { main() }
  expect code == 0
  expect stdout.out.utf8_lossy() == """
    [I] [scream] (0 held)
    I scream (0 held)
    I scream (2 held)
    I scream (1 held)
    I scream [is] (2 held)
    ice cream is [best] (0 held)

    """
}
