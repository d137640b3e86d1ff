// What a window hears of the end of a word that it cuts. The times in the texts are in ms.

import settled { Policy, Token }
import ../core/helpers { timed, word_at }
import ./session { Session, agreed_on, having_heard, quick, shown }

const we_recognize = "we 0-300, recognize 300-1200"
const the_cat_sat = "the 0-300, cat 300-600, sat 600-900"

test "a scrap of a cut word isn't released" {
  var session = agreed_on(timed(we_recognize), now: 1200ms)
  tokens = timed("nice 900-1200, speech 1200-1600")
  update = session.offer(1700ms, tokens, from: 900ms, is_final: true)
  expect shown(update) == "speech |" and update.committed[0].index == 2
}

test "a scrap doesn't replace its word" {
  var session = agreed_on(timed(the_cat_sat))
  expect shown(session.hear(1200ms, "at 400-600, sat 600-900, down 900-1200", from: 400ms))
    == "| down"

  tokens = timed("it 500-620, sat 620-900, down 900-1200")
  update = session.offer(1300ms, tokens, from: 500ms)
  expect shown(update) == "down |" and update.committed[0].reason == :agreement
}

test "a word stays cut after it's heard from the start of the window" {
  var session = agreed_on(timed(we_recognize), now: 1200ms)
  expect shown(session.hear(1600ms, "recognize 700-1200, speech 1200-1600", from: 700ms))
    == "| speech"

  tokens = timed("a 700-900, nice 900-1200, speech 1200-1600")
  update = session.offer(1700ms, tokens, from: 700ms)
  expect shown(update) == "speech |" and update.committed[0].reason == :agreement
}

test "a respelling of all of a word isn't a scrap, and nor is another word that has moved" {
  (from, line, expected) = each(
    (400ms, "cap 300-600, sat 600-900", "| [1 cat>cap]"),
    (350ms, "cap 350-600, sat 600-900", "| [1 cat>cap]"),
    (400ms, "sat 400-640, down 640-940", "| down"),
  )
  var session = agreed_on(timed(the_cat_sat))
  expect shown(session.hear(1200ms, line, from)) == expected
}

test "a scrap neither replaces a tentative word nor counts toward it" {
  var session = Session.new(quick)
  _ = session.hear(600ms, "the 0-300, cat 300-600")
  expect shown(session.hear(1200ms, "at 400-600, sat 600-900", from: 400ms)) == "| the cat sat"
  expect session.settler.tentative.all(each => each.guesses == 1)

  update = session.tick(4600ms)
  expect shown(update) == "the cat | sat"
    and update.committed.all(each => each.reason == :max_delay)
}

test "a tentative word stays cut when it's renumbered, respelled or committed" {
  var session = Session.new(Policy { guesses: 9 })
  _ = session.hear(1s, "cat 300-600")
  (line, text) = each(("uh 390-420, cat 420-600", "uh cat"), ("cap 380-600", "cap"))
  _ = session.hear(1s, line, from: 400ms)
  if each(false, true) { expect shown(session.tick(5s)) == "{text} |" }
  expect not shown(session.hear(5s, "it 450-600, sat 600-900", from: 400ms)).contains("it")
}

test "a word has scraps when it has been respelled, split or deleted" {
  var session = agreed_on(timed(we_recognize), now: 1200ms)
  reading = each(", recognise 300-1200", ", wreck 300-600, a 600-900, nice 900-1200", "")
  _ = session.hear(2s, "we 0-300{reading}")
  expect shown(session.hear(2s, "ice 800-1200, speech 1200-1600", from: 500ms)) == "| speech"
}

test "a word that was inserted in a reading has scraps, but the one after it doesn't" {
  var session = agreed_on(timed("cat 300-600"))
  _ = session.say(1s, "big cat")
  if each(false, true) {
    _ = session.hear(1s, "big 100-300, cat 300-600", from: 100ms)
  }

  expect shown(session.hear(1s, "pig 100-300, bat 300-600", from: 100ms)) == "| [0 cat>big bat]"
}

test "a scrap goes by where its word was last heard to end" {
  var session = agreed_on(timed(we_recognize), now: 1200ms)
  end = each(1000, 1400)
  _ = session.hear(2s, "recognize 700-{end}", from: 700ms)
  expect shown(session.hear(2s, "ice 1000-1400", from: 700ms)).contains("ice") == (end == 1000)
}

test "a word that was first heard across `from` is kept by a scrap, and can still be deleted" {
  var session = Session.new(quick)
  _ = session.hear(1s, "cat 300-600", from: 400ms)
  (scrap, expected) = each(("at 400-600, ", "| cat sat"), ("", "| sat"))
  expect shown(session.hear(1s, "{scrap}sat 600-900", from: 400ms)) == expected
}

test "a scrap is still one when its guess has displaced the word, and is sent again" {
  var session = Session.new(quick)
  _ = session.hear(1s, "cat 300-600")
  for expected in ["sat |", "|"] {
    expect shown(session.hear(1s, "a 400-450, sat 450-700", from: 400ms, is_final: true))
      == expected
  }
}

test "a scrap is still one when its guess has displaced the word that showed that it hadn't moved" {
  var session = Session.new(Policy { guesses: 1, min_age: 0s, max_shift: 0s })
  for line in ["c 0-0", "a 300-300, c 300-400, b 0-500"] { _ = session.hear(0s, line) }
  line = "a 100-100, a 100-100, c 400-400"
  _ = session.hear(0s, line, from: 100ms, is_final: true)
  expect shown(session.hear(0s, line, from: 100ms, is_final: true)) == "|"
}

test "a misheard word that lands on a cut one isn't a scrap, if the guess has moved" {
  var session = agreed_on(timed("{the_cat_sat}, down 900-1200"), now: 1200ms)
  expect shown(session.hear(2s, "sad 400-600, down 600-900", from: 400ms)) == "| [2 sat>sad]"
}

test "a new word with an old one's text doesn't show that the guess has moved" {
  var session = agreed_on(timed(we_recognize), now: 1200ms)
  expect shown(session.hear(2s, "nice 900-1200, we 1200-1500", from: 900ms)) == "| we"
}

// Times are drawn in steps of 25 ms, so that they often fall just on a limit.
type Steps = Int where 0 <= it <= 16
type Name = noise | w0 | w2 | w3 | w4 | w7

data Piece { name: Name, start: Steps, length: Steps }

fn is_scrap(token: Token, words: [Token], from: Duration) -> Bool {
  is_remembered = words.any(word => {
    word.text == token.text and token.start < word.end + 500ms and word.start < token.end + 500ms
  })

  not is_remembered and words.any(word => {
    word.start + 50ms < from <= token.start < word.end and token.end <= word.end + 50ms
  })
}

test "a guess is taken as if it lacked its scraps, and nothing else" (
  cut: Steps,
  pieces: List<Piece>,
) {
  words = List.filled_by(8, slot => word_at(slot, "w{slot}"))
  var session = having_heard(words, each(0, 3, 4, 8))
  from = words[3].start + 25ms * cut
  tokens = pieces.map(piece => {
    start = from + 25ms * (piece.start - 1)
    Token { text: piece.name.name, start, end: max(start, from) + 25ms * piece.length }
  }) + words[5..7]

  rest = tokens[(tokens.find_where(token => not is_scrap(token, words, from)) else tokens.size)..]
  var plain = copy session
  expect session.offer(0s, tokens, from) == plain.offer(0s, rest, from)
  expect session.viewer.corrected().last_items(rest.size) == rest.map(token => token.text)
}
