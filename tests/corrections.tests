// Examples of guesses from 0s that move, drop, split or reorder committed words. The times in the
// texts are in ms.

import settled { Token }
import ../core/helpers { spoken, timed }
import ./session { Session, agreed_on, by_count, shown }

test "committed words aren't repeated when their times move" {
  var session = Session.new(by_count)
  _ = session.say(0s, "_ _ the cat", is_final: true)
  expect shown(session.say(0s, each("the cat sat", "_ _ _ _ _ _ the cat sat"))) == "| sat"
}

test "time is ignored if the guess begins with all that's committed" {
  var session = Session.new(by_count)
  _ = session.say(0s, "_ no", is_final: true)
  expect shown(session.say(0s, "no no no")) == "| no no"
}

test "a disagreement with a committed word is only a correction" {
  var session = Session.new(by_count)
  _ = session.say(0s, "I scream", is_final: true)
  expect shown(session.say(0s, "ice cream is")) == "| is [0 I>ice] [1 scream>cream]"
  expect shown(session.say(0s, "ice cream is good")) == "is | good"
}

test "a guess that loses committed words doesn't bring them back as new" {
  var session = Session.new(by_count)
  _ = session.say(0s, "a b", is_final: true)
  expect shown(session.say(0s, "")) == "| [0 a>] [1 b>]"
  expect shown(session.say(0s, "_ a b c", is_final: true)) == "c | [0 a>a] [1 b>b]"
}

test "a tentative word that moves into a dropped word's time is still released" {
  var session = Session.new(by_count)
  _ = session.say(0s, "the um", is_final: true)
  _ = session.say(0s, "the um cat")
  expect shown(session.say(0s, "the cat")) == "cat | [1 um>]"
}

test "the same words are divided in the same way, whatever their times" {
  var session = Session.new(by_count)
  _ = session.offer(0s, [Token { text: "a", start: 0s, end: 600ms }], is_final: true)
  expect shown(session.say(0s, "b b", is_final: true)) == "| [0 a>b b]"
  expect shown(session.say(0s, "_ b b", is_final: true)) == "|"
}

test "a word that's split at a single moment isn't released by sending the guess again" {
  var session = Session.new(by_count)
  a = Token { text: "a", start: 0s, end: 0s }
  b = Token { ..a, text: "b" }
  _ = session.offer(0s, [a], is_final: true)
  expect shown(session.offer(0s, [b, b], is_final: true)) == "| [0 a>b b]"
  expect shown(session.offer(0s, [b, b], is_final: true)) == "|"
}

test "a committed word that changes places with later ones isn't released again" {
  var session = Session.new(by_count)
  _ = session.say(0s, "well I really", is_final: true)
  expect shown(session.say(0s, "I really well do", is_final: true))
    == "do | [0 well>] [2 really>really well]"
}

test "a correction's words aren't released as new when the guess moves and grows" {
  (committed, reading) = each(
    ("well 0-300, I 300-600, really 600-900", "I really well"),
    ("cat 900-1200", "the big old cat"),
    ("recognize 0-900", "wreck a nice"),
  )
  var session = agreed_on(timed(committed))
  _ = session.say(1s, reading)
  tokens = spoken("{reading} now", each(300ms, 3s))
  expect shown(session.offer(1s, tokens, is_final: true)) == "now |"
}

test "a digit isn't lost when the guess gains punctuation and moves back" {
  var session = agreed_on(timed("five 300-600, five 600-900"))
  expect shown(session.say(1s, "Five, five, five.", is_final: true))
    == "five. | [0 five>Five,] [1 five>five,]"
}

test "a word isn't repeated when the guess moves, and has an insertion or a swap too" {
  (line, expected) = each(
    ("the very big old cat sat down", "down | [1 cat>very big old cat]"),
    ("the cat very very nearly sat down", "down | [2 sat>very very nearly sat]"),
    ("the sat cat down", "down | [1 cat>] [2 sat>sat cat]"),
  )
  var session = agreed_on(timed("the 0-300, cat 300-600, sat 600-900"))
  tokens = spoken(line, each(0s, 1s, 1h))
  expect shown(session.offer(1s, tokens, is_final: true)) == expected
}

test "a word that takes in a pause, or gives one up, doesn't move the next" {
  (was, end) = each((300, 1000), (1000, 300))
  var session = agreed_on(timed("well 0-{was}, cat 1000-1300"))
  expect shown(session.hear(1s, "well 0-{end}, bat 1000-1300, sat 1300-1600, down 1600-1900"))
    == "| sat down [1 cat>bat]"
}

test "a committed word that's back in its own place isn't repeated, whatever stood in for it" {
  var session = agreed_on(timed("the 0-300, cat 900-1200"))
  reading = each("", ", fat 300-600")
  _ = session.hear(1s, "the 0-300{reading}")
  _ = session.hear(1s, "the 0-300{reading}, uh 1200-1300")
  expect shown(
    session.hear(
      1s,
      "the 0-300{reading}, uh 1200-1300, cat 900-1200, sat 1300-1600",
      is_final: true,
    )
  ).starts_with("sat |")
}
