// Tokens that `from` has passed, after an earlier one in the list that reaches into the window, as
// when a writer goes back to cross a t. The times in the texts are in ms.

import settled { Guess, Policy, Settler, Token }
import ../core/helpers { timed }
import ./session { Session, shown }
import ./viewer { Viewer }

const ten = "t 0-1500, e 300-700, n 700-1100"

test "letters aren't lost when the writer goes back to cross a t" {
  var session = Session.new()
  _ = session.hear(1500ms, ten)
  if each(false, true) { _ = session.hear(2s, ten) }
  _ = session.hear(2500ms, "t 0-1500, s 2000-2400", from: 1200ms, is_final: true)
  expect session.viewer.is_just("t e n s")
}

test "a crossed t that's respelled takes the place of that one letter" {
  var session = Session.new()
  _ = session.hear(1500ms, ten, is_final: true)
  update = session.hear(2500ms, "p 0-1500, s 2000-2400", from: 1200ms, is_final: true)
  expect shown(update) == "s | [0 t>p]" and session.viewer.corrected() == ["p", "e", "n", "s"]
}

const the_big_cat = "the 0-500, big 2800-3300, cat 600-1200, sat 1300-1900"

test "words aren't lost when the writer goes back to add one" {
  var session = Session.new()
  _ = session.hear(3500ms, the_big_cat)
  _ = session.hear(4200ms, "big 2800-3300, down 3600-4200", from: 2500ms, is_final: true)
  expect session.viewer.is_just("the big cat sat down")
}

// What a window's guess makes of a token that reaches into it.
type Hearing = unchanged | clipped | respelled | missed

// A stroke is passed, or else it ends inside the window, and may be wholly inside.
type Stroke = passed | crossed(Hearing) | added(Hearing)
type Letter = t | e

const window_start = 1m

test "passed tokens keep their places and readings, and new ones come after them all" (
  strokes: List<(Letter, Stroke)>,
  last: Letter,
  new_letters: List<Letter>,
  committed: u8,
) {
  var written = List<Token>(), tokens = List<Token>(), expected = List<Text>()
  var are_heard = List<Bool>()
  for i, (letter, stroke) in strokes.first_items(20) + [(last, Stroke.passed)] {
    (start, late) = (window_start - 2100ms + 100ms * i, window_start + 200ms * (i + 1))
    (token, hearing) = match stroke {
      :passed => (Token { text: letter.name, start, end: start + 100ms }, Hearing.missed)
      :crossed(hearing) => (Token { text: letter.name, start, end: late }, hearing)
      :added(hearing) =>
        (Token { text: letter.name, start: late + 5s, end: late + 5100ms }, hearing)
    }

    // One that's wholly inside the window and is missed after another that's heard is deleted.
    if stroke == :added(:missed) and not tokens.is_empty() { continue }

    written.push(token)
    are_heard.push(hearing is :unchanged | :clipped)
    expected.push(if hearing == :respelled { "other" } else { token.text })
    match hearing {
      :unchanged => tokens.push(token)
      :clipped => tokens.push(Token { ..token, start: max(token.start, window_start) })
      :respelled => tokens.push(Token { ..token, text: "other" })
      :missed => {}
    }
  }

  // A guess that begins with old letters at new times could be those, moved.
  var new = new_letters.map(letter => "{letter.name}")
  if tokens.is_empty() { new.insert(0, "s") }
  for i, text in new {
    start = window_start + 10s + 100ms * i
    tokens.push(Token { text, start, end: start + 100ms })
  }

  var settler = Settler.new(Policy { guesses: 9 }), viewer = Viewer {}
  done = Int(committed) % (written.size + 1)
  viewer.apply(settler.offer(Guess { from: 0s, tokens: written[..done], is_final: true }, 0s))
  viewer.apply(settler.offer(Guess { from: 0s, tokens: written }, 0s))
  update = settler.offer(Guess { from: window_start, tokens }, 0s)
  viewer.apply(update)

  expect viewer.readings == expected[..done].map(text => List.filled(1, text))
  expect viewer.tentative == expected[done..] + new
  for i, is_heard in are_heard[done..] {
    expect update.tentative[i].guesses == if is_heard { 2 } else { 1 }
  }
}

test "words that had committed before the writer added one keep their readings" {
  var session = Session.new()
  _ = session.hear(2s, "the 0-500, cat 600-1200, sat 1300-1900", is_final: true)
  _ = session.hear(3500ms, the_big_cat)
  _ = session.hear(4200ms, "big 2800-3300, down 3600-4200", from: 2500ms, is_final: true)
  expect session.viewer.readings == [["the"], ["big", "cat"], ["sat"], ["down"]]
}

test "a new letter that's like a passed one comes after it, however near it is" {
  var session = Session.new()
  _ = session.hear(1500ms, ten, is_final: each(false, true))
  _ = session.hear(2500ms, "t 0-1500, e 1500-1700, n 1700-1900", from: 1200ms, is_final: true)
  expect session.viewer.is_just("t e n e n")
}

test "passed letters that have moved into the window along with the t aren't repeated" {
  var session = Session.new()
  _ = session.hear(1500ms, ten, is_final: true)
  _ = session.hear(
    2500ms,
    "t 600-2100, e 900-1300, n 1300-1700, s 2600-3000",
    from: 1200ms,
    is_final: true,
  )
  expect session.viewer.is_just("t e n s")
}

test "two t's that one stroke crosses both come once" {
  var session = Session.new()
  _ = session.hear(2s, "t 600-1750, t 1050-1750", is_final: each(false, true))
  _ = session.hear(2s, "t 1050-1750, t 1050-1750", from: 1050ms, is_final: true)
  expect session.viewer.is_just("t t")
}

test "a held correction gains a guess for the letter that's heard again, and not for a passed one" {
  var settler = Settler.new(Policy { correction_guesses: 9 })
  _ = settler.offer(Guess { from: 0s, tokens: timed(ten), is_final: true }, 0s)
  _ = settler.offer(Guess { from: 0s, tokens: timed("f 0-1500, a 300-700, n 700-1100") }, 0s)
  update = settler.offer(Guess { from: 1200ms, tokens: timed("f 0-1500") }, 0s)
  expect update.held.map(each => (each.index, each.guesses)) == [(0, 2), (1, 1)]
}

test "a guess that has a later t unchanged hasn't moved, though it spells the old letters" {
  var session = Session.new()
  _ = session.hear(3s, "t 2000-2100, t 2200-2300, e 300-700")
  _ = session.hear(4s, "t 2200-2300, t 3000-3100, e 3100-3200", from: 1200ms, is_final: true)
  expect session.viewer.is_just("t t e t e")
}

test "two cut t's that end together come once, whichever of them a guess has" {
  var session = Session.new()
  _ = session.hear(2s, "t 100-1500, t 900-1500, e 1500-1900", is_final: each(false, true))
  _ = session.hear(2s, "t 1300-1500, e 1500-1900", from: 1300ms)
  _ = session.hear(2s, "t 100-1500, t 1300-1500, e 1500-1900", from: 1300ms, is_final: true)
  expect session.viewer.is_just("t t e")
}

test "a guess that was joined by its places adds nothing when it's sent again" {
  var session = Session.new(Policy { max_shift: 0s })
  _ = session.hear(1s, "b 0-400", is_final: true)
  for _ in 0..2 {
    _ = session.hear(1s, "b 700-700, b 400-400", from: 100ms, is_final: true)
  }

  expect session.viewer.readings == [["b", "b"]]
}

test "three t's that end together come once, when the last starts just where the window does" {
  var session = Session.new()
  _ = session.hear(2s, "t 100-1500, t 600-1500, t 1100-1500", is_final: each(false, true))
  _ = session.hear(2s, "t 1100-1500, t 1100-1500, t 1100-1500", from: 1100ms, is_final: true)
  expect session.viewer.is_just("t t t")
}

test "a cut letter that comes back isn't a respelling of another that ends with it" {
  var session = Session.new()
  _ = session.hear(2s, "t 100-1500, f 600-1500, e 1500-1900", is_final: true)
  for letter in ["f", "t"] {
    _ = session.hear(2s, "{letter} 1100-1500, e 1500-1900", from: 1100ms)
  }

  expect session.viewer.is_just("t f e")
}

test "a respelling that's like a cut letter further on is only a correction" {
  var session = Session.new()
  _ = session.hear(2s, "f 100-1500, e 200-1700, t 600-1500", is_final: true)
  for letter in ["f", "t"] {
    _ = session.hear(2s, "{letter} 1100-1500, e 200-1700", from: 1100ms)
  }

  expect session.viewer.readings == [["t"], ["e"], ["t"]] and session.viewer.tentative == []
}

test "a guess that's like the tokens that were kept adds nothing when it's sent again" {
  var session = Session.new(Policy { guesses: 1, min_age: 0s, max_shift: 0s })
  _ = session.hear(0s, "b 900-900, c 300-300, c 0-0, c 300-300")
  for (from, line) in [
    (100ms, "a 100-400"),
    (200ms, ""),
    (400ms, "c 400-400, a 400-400"),
    (400ms, "a 700-700, b 700-700, c 700-700"),
    (500ms, ""),
  ] {
    _ = session.hear(0s, line, from)
  }

  line = "a 500-600, a 1100-1100, c 500-500"
  _ = session.hear(0s, line, from: 500ms, is_final: true)
  before = copy session.viewer
  _ = session.hear(0s, line, from: 500ms, is_final: true)
  expect session.viewer == before
}

test "a dot that's written just where the window starts stays, however often the t is heard" {
  var session = Session.new()
  _ = session.hear(2s, "t 600-1300, . 1200-1200")
  for _ in 0..2 {
    _ = session.hear(2s, "t 1200-1300", from: 1200ms, is_final: true)
  }

  expect session.viewer.is_just("t .")
}
