import system { FakeLog, FakeStdout }

test "the caption only grows, and what was misheard comes as corrections" {
  var stdout = FakeStdout.new()
  code = with Console = edit stdout, Log = FakeLog.new() { main() }
  expect code == 0
  expect stdout.out.utf8_lossy() == """
    600ms  [I] [scream]
    900ms  I scream [is]
             committed: I (agreement)
             committed: scream (agreement)
     1.2s  I scream is [best]
             correction: word 0, I, is now ice
             correction: word 1, scream, is now cream
             committed: is (agreement)
     1.5s  I scream is best [surfed]
             committed: best (agreement)
     1.8s  I scream is best [served]
     2.1s  I scream is best [serfed] [cold]
     2.4s  I scream is best serfed [cold]
             committed: serfed (max_delay)
     2.5s  I scream is best serfed cold
             correction: word 4, serfed, is now served
             committed: cold (agreement)

    """
}
