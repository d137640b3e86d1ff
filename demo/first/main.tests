import system { FakeLog, FakeStdout }

test "the first example prints what README.md shows" {
  var stdout = FakeStdout.new()
  code = with Console = edit stdout, Log = FakeLog.new() { main() }
  expect code == 0
  expect stdout.out.utf8_lossy() == """
    maybe the
    maybe cap
    commit the (agreement)
    maybe cat
    commit cat (max_delay)
    correct word 0 to a
    commit sat (final_guess)

    """
}
