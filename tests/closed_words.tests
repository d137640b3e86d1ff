// When a segment closes the words before it, and what a closed word does to later guesses, which
// should be nothing. The times in the texts are in ms.

import settled { Guess, Policy, Settler, Token }
import ../core/helpers { timed }
import ./session { Session, agreed_on, by_count, on_the_mat, quick, shown }

test "a new segment leaves the earlier ones alone, even if it has the same words" {
  var session = Session.new(by_count)
  _ = session.say(0s, "thank you", is_final: true)
  expect shown(session.say(0s, "_ _ thank you", from: 600ms, is_final: true)) == "thank you |"
  expect shown(session.say(0s, "all", from: 1800ms, is_final: true)) == "all |"
}

test "a final guess that's sent again releases nothing" {
  var session = Session.new(by_count)
  expect shown(session.say(0s, "thank you", from: 5s, is_final: true)) == "thank you |"
  expect shown(session.say(0s, "thank you", from: 5s, is_final: true)) == "|"
}

test "the first word of a segment can be deleted" {
  var session = Session.new(by_count)
  _ = session.say(0s, "um hello", from: 5s)
  expect shown(session.say(0s, "_ hello", from: 5s)) == "hello |"
}

test "a segment after a final guess can begin with the word that the last one ended with" {
  var session = Session.new(quick)
  _ = session.hear(900ms, "four 0-300, five 300-600, five 600-900", is_final: true)
  tokens = timed("five 1000-1300, five 1300-1600, six 1600-1900")
  update = session.offer(2s, tokens, from: 1s, is_final: true)
  expect shown(update) == "five five six |"
  expect update.committed.map(each => each.index) == [3, 4, 5]
  expect shown(session.offer(2100ms, tokens, from: 1s, is_final: true)) == "|"
}

test "words that an empty guess has closed stay closed" {
  var session = Session.new(quick)
  _ = session.hear(600ms, "like 0-300, that. 300-600", is_final: true)
  expect shown(session.hear(700ms, "", from: 600ms)) == "|"
  expect shown(session.hear(1100ms, "That 800-1100", from: 600ms)) == "| That"
  expect shown(session.hear(1400ms, "That 800-1100, works 1100-1400", from: 600ms))
    == "That | works"
}

test "without a final guess, a word that's heard again nearby is the same word" {
  var session = agreed_on(timed(on_the_mat))
  expect shown(session.hear(1500ms, "mat 900-1200, today 1200-1500", from: 900ms)) == "| today"
}

test "after a final guess, a word heard again nearby is the same word if `from` overlaps it" {
  var session = Session.new(quick)
  _ = session.hear(900ms, on_the_mat, is_final: true)
  expect shown(session.hear(1500ms, "mat 800-1100, today 1100-1400", from: 800ms)) == "| today"
}

test "only the next guess after a final one can close its words" {
  var session = Session.new(quick)
  _ = session.hear(900ms, on_the_mat, is_final: true)
  _ = session.hear(1s, on_the_mat)
  expect shown(session.hear(1500ms, "mat 900-1200, today 1200-1500", from: 900ms)) == "| today"
}

test "closing goes by where a word was last heard, however it was spelled" {
  end = each(800, 1000)
  early = each(0ms, 1ms)
  var session = agreed_on(timed("mat 600-900"))
  _ = session.hear(1s, "{each("mat", "map")} 600-{end}", is_final: true)
  _ = session.hear(1500ms, "mat 1000-1300", from: 1ms * end - early)
  expect session.settler.tentative.size == if early == 0ms { 1 } else { 0 }
}

test "a word that the final guess dropped still counts, from when it was last heard" {
  var session = agreed_on(timed(on_the_mat))
  _ = session.hear(1s, "on 0-300, the 300-600", is_final: true)
  expect shown(session.hear(1500ms, "mat 600-900, today 900-1200", from: 600ms))
    == "| today [2 mat>mat]"
}

fn after_oh_hello() -> Session {
  var session = Session.new(quick)
  expect shown(session.hear(600ms, "oh 0-300, hello 300-600", is_final: true)) == "oh hello |"
  session
}

test "a segment's last word isn't released again when the next one begins with it" {
  var session = after_oh_hello()
  expect shown(session.hear(900ms, "hello 300-600, there 600-900", from: 600ms)) == "| there"

  tokens = timed("hello 320-620, there 620-900")
  update = session.offer(1s, tokens, from: 600ms, is_final: true)
  expect shown(update) == "there |"
  expect update.committed.map(each => (each.index, each.reason)) == [(2, :agreement)]
}

test "a segment's last word is released again if it's really said again" {
  var session = after_oh_hello()
  tokens = timed("hello 560-900, there 900-1200")
  update = session.offer(1200ms, tokens, from: 600ms, is_final: true)
  expect shown(update) == "hello there |"
  expect update.committed.map(each => each.index) == [2, 3]
}

test "a token is in a closed word's time by its middle, not by its text or the segment's start" {
  var session = after_oh_hello()
  (from, end) = (each(600ms, 700ms), each(799, 800))
  expect shown(session.hear(1s, "yellow 400-{end}", from))
    == if end == 800 { "| yellow" } else { "|" }
}

test "a token in closed time is left out only at the front, and only if a word has been closed" {
  var session = after_oh_hello()
  expect shown(session.hear(1s, "there 600-900, hello 300-600", from: 600ms)) == "| there hello"

  session = Session.new(quick)
  _ = session.hear(1s, "", is_final: true)
  tokens: List<Token> = [Token { text: "hello", start: -900ms, end: 600ms }]
  expect shown(session.offer(1s, tokens, from: 600ms)) == "| hello"
}

test "a guess is refused as it was given, with the tokens that would be left out" {
  var session = after_oh_hello()
  expect session.hear(1s, "hello 300-599", from: 600ms) fails :span_is_before_window(0)
  expect session.hear(1s, "hello 300-600, there 900-700", from: 600ms) fails :span_is_backward(1)
}

type Length = Int where 1 <= it <= 900
type Percent = Int where 0 <= it <= 99
type Word = yes | no

// The last closed word under any text, and later by less than half of its length.
data Echo { word: Word, delay: Percent }
data Draft { echoes: List<Echo>, words: List<(Word, Length)>, is_final: Bool }

fn Echo.of_word(self, last: Token) -> Token {
  delay = (last.end - last.start) * @delay / 200
  Token { text: @word.name, start: last.start + delay, end: last.end + delay }
}

// Each word has its own length, in ms.
fn end_to_end(words: [(Word, Length)], start: Duration) -> List<Token> {
  var tokens = List<Token>(), end = start
  for (word, length) in words {
    tokens.push(Token { text: word.name, start: end, end: end + 1ms * length })
    end += 1ms * length
  }

  tokens
}

test "hearing a closed word in its old place makes no difference to any update" (
  earlier: List<(Word, Length)>,
  last_word: (Word, Length),
  drafts: List<Draft>,
) {
  closed = end_to_end(earlier + [last_word], 0s)
  last = closed[earlier.size]
  var settler = Settler.new(Policy { min_age: 0s })
  (is_final, final_until) = each<(Bool, Duration?)>((true, none), (false, last.end))
  _ = settler.offer(Guess { from: 0s, tokens: closed, is_final, final_until }, 0s)

  var plain = copy settler
  for draft in drafts {
    guess = Guess {
      from: last.end,
      tokens: end_to_end(draft.words, last.end),
      is_final: draft.is_final,
    }

    tokens = draft.echoes.map(echo => echo.of_word(last)) + guess.tokens
    expect settler.offer(Guess { ..guess, tokens }, 0s) == plain.offer(guess, 0s)
  }
}

type Slide = Int where 0 <= it <= 400

// `alone` never hears the closed words. The later ones may be committed or tentative.
test "after final_until closes some words, the others go on as if those were never said" (
  earlier: List<(Word, Length)>,
  last_word: (Word, Length),
  later: List<(Word, Length)>,
  drafts: List<(Slide, Draft)>,
) {
  closed = end_to_end(earlier + [last_word], 0s)
  var from = closed[earlier.size].end
  rest = end_to_end(later, from)
  policy = Policy { min_age: 0s, correction_guesses: each(1, 2) }
  var settler = Settler.new(policy), alone = Settler.new(policy)
  for _ in 0..each(1, 2) {
    _ = settler.offer(Guess { from: 0s, tokens: closed + rest, final_until: from }, 0s)
    _ = alone.offer(Guess { from: 0s, tokens: rest }, 0s)
  }

  for (slide, draft) in drafts {
    from += 1ms * slide
    guess = Guess { from, tokens: end_to_end(draft.words, from), is_final: draft.is_final }
    var expected = alone.offer(guess, 0s)
    for edit each in expected.committed { each.index += closed.size }
    for edit each in expected.corrections { each.index += closed.size }
    for edit each in expected.held { each.index += closed.size }
    expect settler.offer(guess, 0s) == expected
  }
}
