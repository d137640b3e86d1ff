// Tokens that `from` has passed, after an earlier one in the list that reaches into the window, as
// when a writer goes back to cross a t. The times in the texts are in ms.

import settled { Guess, Policy, Settler, Token }
import ../core/helpers { timed }
import ./viewer { Viewer }

data Writing { settler: Settler = Settler.new(), viewer: Viewer = Viewer {} }

fn Writing.offer(edit self, now: Duration, line: Str, from: Duration = 0s, is_final: Bool = false) {
  @viewer.apply(@settler.offer(Guess { from, tokens: timed(line), is_final }, now))
}

fn Writing.is_just(self, line: Str) -> Bool {
  @viewer.committed.join(" ") == line
    and @viewer.readings == @viewer.committed.map(text => List.filled(1, text))
}

const ten = "t 0-1500, e 300-700, n 700-1100"

test "letters aren't lost when the writer goes back to cross a t" {
  var writing = Writing {}
  writing.offer(1500ms, ten)
  if each(false, true) { writing.offer(2s, ten) }
  writing.offer(2500ms, "t 0-1500, s 2000-2400", 1200ms, is_final: true)
  expect writing.is_just("t e n s")
}

const the_big_cat = "the 0-500, big 2800-3300, cat 600-1200, sat 1300-1900"

test "nor are words when the writer goes back to add one" {
  var writing = Writing {}
  writing.offer(3500ms, the_big_cat)
  writing.offer(4200ms, "big 2800-3300, down 3600-4200", 2500ms, is_final: true)
  expect writing.is_just("the big cat sat down")
}
