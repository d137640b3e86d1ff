// A window that moves into a word, committed or tentative, at any point of it. The times in the
// texts are in ms.

import settled { Policy, Token }
import ../core/helpers { spoken, timed, word_at }
import ./session { Session, agreed_on, having_heard, on_the_mat, quick, shown }

test "a committed word that the window cuts isn't deleted" {
  var session = agreed_on(timed(on_the_mat))
  expect shown(session.hear(1200ms, "map 600-900, today 900-1200", from: 400ms))
    == "| today [2 mat>map]"
}

test "a word that's wholly inside the window can still be deleted" {
  var session = agreed_on(timed(on_the_mat))
  expect shown(session.hear(1200ms, "the 300-600, today 900-1200", from: 100ms))
    == "| today [2 mat>]"
}

test "a cut word is corrected by what's in its time, in that guess or a later one" {
  var session = agreed_on(timed("on 0-300, the 300-600"))
  if each(false, true) { expect shown(session.hear(1s, "", from: 400ms)) == "|" }
  expect shown(session.hear(1s, "a {each("399-600", "400-651")}, mat 600-900", from: 400ms))
    == "| mat [1 the>a]"
}

test "a cut word keeps its reading when only a later guess lacks it" {
  var session = agreed_on(timed(on_the_mat))
  _ = session.hear(
    1s,
    "{each("the 300-600", "the 400-600", "a 400-600")}, mat 600-900",
    from: 400ms,
  )
  expect shown(session.hear(1s, "map 600-900", from: each(400ms, 420ms))) == "| [2 mat>map]"
}

test "a cut word keeps all of a reading that has several parts" {
  var session = agreed_on(timed("recognize 0-900, speech 900-1200"))
  _ = session.say(1s, "wreck a nice speech")
  expect shown(session.hear(1s, "beach 900-1200", from: each(100ms, 400ms))) == "| [1 speech>beach]"
}

test "a word isn't cut when only an insertion before it is" {
  var session = agreed_on(timed("cat 300-600"))
  _ = session.say(1s, "big cat")
  expect shown(session.hear(1s, "sat 600-900", from: 100ms)) == "| sat [0 cat>big]"
}

test "a part of a cut reading isn't kept ahead of a word that comes before it" {
  var session = agreed_on(timed("cat 600-900"))
  _ = session.say(1s, "the _ bat")
  expect shown(session.hear(1s, "big 300-600", from: 300ms)) == "| [0 cat>the big]"
}

test "a cut word that has only moved isn't repeated" {
  (next, start) = each(("", 650ms), ("mat 600-900", 650ms), ("mat 600-900", 3s))
  var session = agreed_on(timed("on 0-300, the 300-600"), timed(next))
  tokens = spoken(each("the mat", "on the mat"), start)
  update = session.offer(1s, tokens, from: 400ms, is_final: true)
  expect update.committed.map(each => each.token.text) == ["mat"]
}

test "without its next word, a cut word can come back up to max_shift after its end" {
  var session = agreed_on(timed("on 0-300, the 300-600"))
  start = each(1100, 1101, 3000)
  expect shown(session.hear(1s, "the {start}-3300, mat 3300-3600", from: 400ms))
    == if start == 1100 { "| mat" } else { "| the mat" }
}

test "a cut word that comes back later than max_shift is new, even with the word before it" {
  var session = agreed_on(timed("on 0-300, the 300-600"))
  expect shown(session.hear(1s, "on 3000-3300, the 3300-3600", from: each(400ms, 600ms)))
    == "| on the"
}

test "a later word with the same text isn't taken for a cut one" {
  var session = agreed_on(timed(on_the_mat))
  (line, expected) = each(
    ("map 600-900, the 900-1200", "| the [2 mat>map]"),
    ("rug 600-900, by 900-1200, the 1200-1500", "| by the [2 mat>rug]"),
  )
  expect shown(session.hear(1500ms, line, from: 400ms)) == expected
}

test "the window can cut the first of two equal words" {
  guess = "no 600-900, more 900-1200"
  var session = agreed_on(timed("oh 0-300, no 300-600, no 600-900"))
  expect shown(session.hear(1s, guess, from: 400ms)) == "| more"
  session = agreed_on(timed("oh 0-300, no 300-600"), timed("no 600-900"))
  expect shown(session.hear(1s, guess, from: 400ms)) == "no | more"
}

test "a word that's respelled where it stands isn't released twice, wherever the window cuts it" {
  var session = Session.new(quick)
  is_committed = each(false, true)
  for _ in 0..if is_committed { 2 } else { 1 } { _ = session.hear(1s, "on 0-300, their 300-600") }
  expect shown(
    session.hear(1s, "there 300-600, mat 600-900", from: each(400ms, 500ms), is_final: true)
  ) == if is_committed { "mat | [1 their>there]" } else { "on there mat |" }
}

test "a tentative word that the window cuts isn't lost" {
  var session = Session.new(quick)
  _ = session.hear(600ms, "the 0-300, cat 300-600")

  tokens = timed("sat 600-900, down 900-1200")
  update = session.offer(1200ms, tokens, from: 400ms, is_final: true)
  expect shown(update) == "the cat sat down |"
  expect update.committed.all(each => each.reason == :final_guess)
}

test "a cut tentative word gains no guess, and is still kept once it has committed" {
  var session = Session.new(quick)
  _ = session.hear(600ms, "cat 300-600")
  for _ in 0..2 {
    expect shown(session.hear(1s, "sat 600-900", from: 400ms)) == "| cat sat"
  }

  expect session.settler.tentative.map(each => (each.guesses, each.since)) == [(1, 600ms), (2, 1s)]
  expect shown(session.tick(4600ms)) == "cat sat |"
  expect shown(session.hear(5s, "sad 600-900", from: 400ms)) == "| [1 sat>sad]"
}

test "a word that takes the time of a cut one isn't kept in its stead" {
  var session = Session.new(Policy { guesses: 9 })
  _ = session.hear(1s, "cat 300-600, sat 600-900")
  expect shown(session.hear(1s, "sat 400-800, down 800-1200", from: 400ms)) == "| cat sat down"
  expect shown(session.hear(1s, "town 800-1200", from: 400ms)) == "| cat town"
}

type Fate = kept | respelled | dropped
type Offset = Int where 1 <= it <= 299
type Jitter = Int where 0 <= it <= 50

test "the words that the window has reached stay in the corrected text" (
  cut: u8,
  offset: Offset,
  later: List<(Fate, Jitter)>,
  has_new_word: Bool,
) {
  words = List.filled_by(Int(cut) + 1 + later.size, slot => word_at(slot, "w{slot}"))
  var session = having_heard(words, each(0, Int(cut), words.size))

  var tokens = List<Token>()
  for i, (fate, jitter) in later {
    if fate == :dropped { continue }
    word = words[Int(cut) + 1 + i]
    text = if fate == :kept { word.text } else { "wrong{i}" }
    tokens.push(Token { ..word, text, start: word.start - 1ms * jitter })
  }

  if has_new_word { tokens.push(word_at(words.size, "new")) }
  from = words[cut].start + 1ms * offset
  _ = session.offer(0s, tokens, from)

  // Words just inside the window stay too, if the guess begins with the one after them.
  var staying = Int(cut) + 1
  if words.find_where(word => word.text == tokens.first()?.text) is some(first)
      and words[first - 1].start < from + session.settler.policy.max_shift {
    staying = first
  }

  expect session.viewer.corrected() == (words[..staying] + tokens).map(word => word.text)
}

// What a guess makes of the cut word.
type Hearing = nothing | whole | clipped | respelled
type Slide = Int where 0 <= it <= 60

test "a cut word is there once, as it was last heard, however often it comes and goes" (
  offset: Offset,
  steps: List<(Hearing, Slide)>,
) {
  cut = each(0, 1)
  var words = List.filled_by(cut + 1, slot => word_at(slot, "w{slot}"))
  var session = having_heard(words, each(0..=words.size))
  var from = words[cut].start + 1ms * offset
  for i, (hearing, slide) in steps {
    if hearing == :respelled { words[cut].text = "other{i}" }
    front: List<Token> = match hearing {
      :nothing => []
      :whole | :respelled => [words[cut]]
      :clipped => [Token { ..words[cut], start: from }]
    }

    // The next word is never the same twice, so it doesn't show where the guess begins.
    next = word_at(cut + 1, "next{i}")
    _ = session.offer(0s, front + [next], from)
    expect session.viewer.corrected() == (words + [next]).map(word => word.text)
    from = min(from + 1ms * slide, words[cut].end - 1ms)
  }
}
