// A window that cuts one of several equal words. The times in the texts are in ms.

import settled { Guess, Settler, Token }
import ../core/helpers { spoken, timed }
import ./viewer { Viewer }

// What a user has after these tokens have committed, and then a final guess.
fn after(committed: [Token], from: Duration, line: Str) -> Viewer {
  var settler = Settler.new(), viewer = Viewer {}
  for now in [1500ms, 2s] {
    viewer.apply(settler.offer(Guess { from: 0s, tokens: committed }, now))
  }

  viewer.apply(settler.offer(Guess { from, tokens: timed(line), is_final: true }, 2500ms))
  viewer
}

fn Viewer.is_just(self, line: Str) -> Bool {
  @committed.join(" ") == line and @readings == @committed.map(text => List.filled(1, text))
}

test "a digit isn't lost when the window cuts an equal one" {
  expect after(spoken("dial five five"), 400ms, "five 600-900, five 900-1200, six 1200-1500")
    .is_just("dial five five five six")
}

test "nor is it released twice when the window hears the end of the cut one" {
  committed = timed("dial 0-300, five 300-800, five 800-1000")
  expect after(committed, 700ms, "five 700-800, five 800-1000").is_just("dial five five")
}
