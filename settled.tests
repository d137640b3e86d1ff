// The main job, the refusals, and what a settler forgets. The other subjects each have a file in
// tests/, and share the helpers in tests/session.tests and core/helpers.tests.

import ./core/helpers { spoken, timed }
import ./tests/session { Session, agreed_on, by_count, described, shown }

test "words commit as the guesses agree on them" {
  var session = Session.new(by_count)
  expect shown(session.say(0s, "I scream")) == "| I scream"
  expect shown(session.say(0s, "I stream the")) == "I | stream the"
  expect shown(session.say(0s, "I stream the game")) == "stream the | game"
  expect shown(session.say(0s, "I stream the games live", is_final: true)) == "games live |"
}

test "each committed token has its index and its reason" {
  var session = Session.new(Policy { ..by_count, max_delay: 1s })
  _ = session.say(0s, "a")
  first = session.say(1600ms, "a b c").committed
  last = session.say(1600ms, "a b d", is_final: true).committed
  expect (first + last).map(each => (each.index, each.reason))
    == [(0, :agreement), (1, :max_delay), (2, :final_guess)]
}

test "a word keeps its record while the ones before it change" {
  var session = Session.new(by_count)
  _ = session.say(1s, "a cat")
  expect shown(session.say(2s, "the big cat")) == "| the big cat"
  expect session.settler.tentative.map(each => (each.guesses, each.since))
    == [(1, 2s), (1, 2s), (2, 1s)]
}

test "a word starts again if it misses a guess or changes at all" {
  var session = Session.new(by_count)
  _ = session.say(0s, "cat")
  _ = session.say(0s, each("", "bat", "Cat", "cat."))
  expect shown(session.say(0s, "cat")) == "| cat"
}

test "a word that's said twice has to earn its agreement twice" {
  var session = Session.new(by_count)
  _ = session.say(0s, "very")
  expect shown(session.say(0s, "very very")) == "very | very"
  expect shown(session.say(0s, "very very very")) == "very | very"
}

test "a word that changes with every guess commits at its maximum delay" {
  var session = Session.new(Policy { ..by_count, max_delay: 2s })
  expect shown(session.say(1s, "their cat")) == "| their cat"
  expect shown(session.say(2s, "there cat")) == "| there cat"
  expect shown(session.say(2300ms, "they're cat")) == "they're cat |"
}

test "with no max_delay, a word commits as soon as it has ended" {
  var session = Session.new(Policy { max_delay: 0s })
  expect described(session.say(450ms, "the cat")) == ["max_delay the 1@450", "tentative cat 1@450"]
  expect described(session.tick(599ms)) == ["tentative cat 1@450"]
  expect described(session.tick(600ms)) == ["max_delay cat 1@450"]
}

test "a tick adds age and delay, but no agreement" {
  var session = Session.new()
  _ = session.say(1s, "a")
  expect shown(session.say(1100ms, "a b")) == "| a b"
  expect shown(session.tick(1500ms)) == "a | b"
  expect shown(session.tick(4599ms)) == "| b"
  expect shown(session.tick(4600ms)) == "b |"
}

test "the parts of a word commit together" {
  var session = Session.new(by_count)
  tokens =
    spoken("so un like ly").map(each => { Token { ..each, is_boundary: each.text is "so" | "ly" } })

  _ = session.offer(0s, tokens[..3])
  expect shown(session.offer(0s, tokens)) == "so | un like ly"
  expect shown(session.offer(0s, tokens)) == "un like ly |"
}

test "a call from the past and a backward span are refused" {
  var session = Session.new(by_count)
  _ = session.say(2s, "a")
  expect session.say(1s, "a") fails :time_went_back(2s)
  expect session.tick(1s) fails :time_went_back(2s)

  tokens = spoken("a") + [Token { text: "b", start: 2s, end: 1s }]
  expect session.offer(3s, tokens) fails :span_is_backward(1)
  expect shown(session.say(2s, "a b")) == "a | b"
}

test "what the window has passed is forgotten" {
  var session = Session.new(by_count)
  for i in 0..1000 {
    _ = session.say(0s, "w{i} w{i + 1}", from: 300ms * i, is_final: true)
  }

  expect session.settler.ledger.count() == 1001 and session.settler.ledger.entries.size == 4
}

test "a guess that reaches back before the window is refused" {
  var session = Session.new(by_count)
  _ = session.say(0s, "a", from: 1s)
  expect session.say(0s, "a") fails :window_went_back(1s)
  expect session.offer(0s, spoken("a"), from: 1s) fails :span_is_before_window(0)
}

test "each refusal says what was wrong" {
  var session = Session.new()
  _ = session.hear(2s, "a 1000-1300", from: 1s)

  var refusals = List<Text>()
  _ = session.tick(1500ms) catch e { refusals.push("{e}") }
  for (from, line) in [(500ms, "a 500-800"), (1s, "a 1000-1300, b 1600-1500"), (1s, "a 500-900")] {
    _ = session.hear(2s, line, from) catch e { refusals.push("{e}") }
  }

  expect refusals == [
    "the time is before 2s, which an earlier call gave",
    "the guess is from before 1s, where the last one started",
    "token 1 of the guess ends before it starts",
    "token 0 of the guess ends before the guess starts",
  ]
}

test "closing waits for the word that ends last, even if it's earlier in the list or forgotten" {
  var session = agreed_on(timed("hum 0-2000, a 100-200, b 1200-1500"))

  // It's forgotten only if it has been deleted, since a guess could otherwise hear it again.
  is_deleted = each(false, true)
  if is_deleted { _ = session.hear(2s, "a 100-200, b 1200-1500") }
  _ = session.hear(2s, "b 1200-1500", from: 1100ms, is_final: true)
  expect session.settler.ledger.forgotten == if is_deleted { 2 } else { 0 }
  expect shown(session.hear(2s, "b 1500-1800", from: 1500ms)) == "|"
}

// These let a test in another file look inside a settler.

pub fn ledger_of(settler: Settler) -> Ledger { settler.ledger }

pub fn text_of(settler: Settler) -> List<Token> { settler.heard() }

pub fn left_out_by(settler: Settler, guess: Guess) -> Size { settler.left_out(guess) }
