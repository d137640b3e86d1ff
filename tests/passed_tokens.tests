// Tokens that `from` has passed, after an earlier one in the list that reaches into the window, as
// when a writer goes back to cross a t. The times in the texts are in ms.

import settled { Guess, Policy, Settler, Token }
import ../core/helpers { timed }
import ./viewer { Viewer }

data Writing { settler: Settler = Settler.new(), viewer: Viewer = Viewer {} }

fn Writing.offer(edit self, now: Duration, line: Str, from: Duration = 0s, is_final: Bool = false) {
  @viewer.apply(@settler.offer(Guess { from, tokens: timed(line), is_final }, now))
}

fn Writing.is_just(self, line: Str) -> Bool {
  @viewer.committed.join(" ") == line
    and @viewer.readings == @viewer.committed.map(text => List.filled(1, text))
}

const ten = "t 0-1500, e 300-700, n 700-1100"

test "letters aren't lost when the writer goes back to cross a t" {
  var writing = Writing {}
  writing.offer(1500ms, ten)
  if each(false, true) { writing.offer(2s, ten) }
  writing.offer(2500ms, "t 0-1500, s 2000-2400", 1200ms, is_final: true)
  expect writing.is_just("t e n s")
}

const the_big_cat = "the 0-500, big 2800-3300, cat 600-1200, sat 1300-1900"

test "nor are words when the writer goes back to add one" {
  var writing = Writing {}
  writing.offer(3500ms, the_big_cat)
  writing.offer(4200ms, "big 2800-3300, down 3600-4200", 2500ms, is_final: true)
  expect writing.is_just("the big cat sat down")
}

// What a window's guess makes of a token that reaches into it.
type Hearing = unchanged | clipped | respelled | missed

// A stroke is passed, or else it ends inside the window, and may be wholly inside.
type Stroke = passed | crossed(Hearing) | added(Hearing)
type Letter = t | e

const window_start = 1m

test "passed tokens keep their places and readings, and new ones come after them all" (
  strokes: List<(Letter, Stroke)>,
  last: Letter,
  new_letters: List<Letter>,
  committed: u8,
) {
  var written = List<Token>(), tokens = List<Token>(), expected = List<Text>()
  var are_heard = List<Bool>()
  for i, (letter, stroke) in strokes.first_items(20) + [(last, Stroke.passed)] {
    (start, late) = (window_start - 2100ms + 100ms * i, window_start + 200ms * (i + 1))
    (token, hearing) = match stroke {
      :passed => (Token { text: letter.name, start, end: start + 100ms }, Hearing.missed)
      :crossed(hearing) => (Token { text: letter.name, start, end: late }, hearing)
      :added(hearing) => (Token { text: letter.name, start: late - 150ms, end: late }, hearing)
    }

    written.push(token)
    are_heard.push(hearing is :unchanged | :clipped)
    expected.push(if hearing == :respelled { "other" } else { token.text })
    match hearing {
      :unchanged => tokens.push(token)
      :clipped => tokens.push(Token { ..token, start: max(token.start, window_start) })
      :respelled => tokens.push(Token { ..token, text: "other" })
      :missed => {}
    }
  }

  // A new letter that's nearer could be an old one that has moved.
  for i, letter in new_letters {
    start = window_start + 5s + 100ms * i
    tokens.push(Token { text: letter.name, start, end: start + 100ms })
  }

  var settler = Settler.new(Policy { guesses: 9 }), viewer = Viewer {}
  done = Int(committed) % (written.size + 1)
  viewer.apply(settler.offer(Guess { from: 0s, tokens: written[..done], is_final: true }, 0s))
  viewer.apply(settler.offer(Guess { from: 0s, tokens: written }, 0s))
  update = settler.offer(Guess { from: window_start, tokens }, 0s)
  viewer.apply(update)

  expect viewer.readings == expected[..done].map(text => List.filled(1, text))
  expect viewer.tentative == expected[done..] + new_letters.map(letter => letter.name)
  for i, is_heard in are_heard[done..] {
    expect update.tentative[i].guesses == if is_heard { 2 } else { 1 }
  }
}
