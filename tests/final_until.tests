// Examples of guesses that are final up to a time. The times in the texts are in ms.

import settled { Policy, Token }
import ../core/helpers { line_of, spoken, timed, written }
import ./session { Session, described }

const slow = Policy { guesses: 3, min_age: 0s, correction_guesses: 3 }

test "the words that end by final_until commit, with no allowance" {
  var session = Session.new(slow)
  (until, cat) = each((600ms, "final_guess"), (599ms, "tentative"))
  expect described(session.say(1200ms, "the cat sat down", until: until)) == [
    "final_guess the 1@1200",
    "{cat} cat 1@1200",
    "tentative sat 1@1200",
    "tentative down 1@1200",
  ]
}

test "final_until makes no difference to a final guess" {
  var session = Session.new(slow)
  expect described(session.say(1200ms, "the cat sat down", is_final: true, until: 0s))
    == ["the", "cat", "sat", "down"].map(text => "final_guess {text} 1@1200")
}

test "a guess is counted before its final_until applies, and agreement is the first reason" {
  var session = Session.new(slow)
  _ = session.say(300ms, "the")
  _ = session.say(600ms, "the cat")
  expect described(session.say(1200ms, "the cat sat down", until: 900ms)) == [
    "agreement the 3@300",
    "final_guess cat 2@600",
    "final_guess sat 1@1200",
    "tentative down 1@1200",
  ]
}

test "the words after final_until keep their records, and can commit in the same call" {
  var session = Session.new(slow)
  for now in [900ms, 1000ms] { _ = session.say(now, "a cat sat") }
  expect described(session.say(1100ms, "the cat sat", until: 300ms))
    == ["final_guess the 1@1100", "agreement cat 3@900", "agreement sat 3@900"]
}

test "final_until comes before the maximum delay as a reason" {
  var session = Session.new(slow)
  expect described(session.say(4600ms, "the cat sat", until: 300ms))
    == ["final_guess the 1@4600", "max_delay cat 1@4600", "tentative sat 1@4600"]
}

test "final_until doesn't wait for a boundary" {
  var session = Session.new(slow)
  expect described(session.offer(900ms, written("c a t"), until: 600ms))
    == ["final_guess c 1@900", "final_guess a 1@900", "tentative t 1@900"]
}

test "an agreed letter waits for its boundary only if it ends after final_until" {
  var session = Session.new(slow)
  for now in [900ms, 1000ms] { _ = session.offer(now, written("c a t")) }
  expect described(session.offer(1100ms, written("c a p"), until: 300ms))
    == ["agreement c 3@900", "tentative a 3@900", "tentative p 1@1100"]
}

test "final_until commits the words that are kept from before the window" {
  var session = Session.new(slow)
  _ = session.say(600ms, "the cat")
  expect described(
    session.hear(1800ms, "sat 1200-1500, down 1500-1800", from: 1200ms, until: 1500ms)
  )
    == [
      "final_guess the 1@600",
      "final_guess cat 1@600",
      "final_guess sat 1@1800",
      "tentative down 1@1800",
    ]
}

test "final_until may be before `from`, or before the input" {
  var session = Session.new(slow)
  _ = session.say(600ms, "the cat")
  (until, the) = each((300ms, "final_guess"), (-1h, "tentative"))
  expect described(session.hear(1500ms, "sat 1200-1500", from: 1200ms, until: until))
    == ["{the} the 1@600", "tentative cat 1@600", "tentative sat 1@1500"]
}

test "a word that ends by final_until waits behind a later-ending one that has no reason" {
  var session = Session.new(slow)
  tokens = timed("the 0-300, long 300-900, cat 400-600")
  expect described(session.offer(900ms, tokens, until: 600ms))
    == ["final_guess the 1@900", "tentative long 1@900", "tentative cat 1@900"]

  // That call's final_until isn't remembered for it.
  expect described(session.tick(950ms)) == ["tentative long 1@900", "tentative cat 1@900"]
  _ = session.offer(1000ms, tokens)
  (until, cap) = each((some(600ms), "final_guess"), (none, "tentative"))
  expect described(session.hear(1100ms, "the 0-300, long 300-900, cap 400-600", until: until))
    == ["agreement long 3@900", "{cap} cap 1@1100"]
}

test "final_until closes nothing if `from` doesn't reach it" {
  var session = Session.new(slow)
  _ = session.say(600ms, "the cat", until: 1h)
  expect described(session.hear(1200ms, "cat 600-900, sat 900-1200", from: 600ms))
    == ["tentative sat 1@1200"]
}

fn finished(tokens: [Token]) -> Session {
  var session = Session.new(slow)
  _ = session.offer(1200ms, tokens, is_final: true)
  session
}

test "the corrections that end by final_until are released" {
  var session = finished(spoken("the cat sat down"))
  _ = session.say(1300ms, "a cat sat town")
  expect described(session.say(1400ms, "a cat sat town", until: 600ms))
    == ["final_guess 0 the>a 2@1300", "held 3 down>town 2@1300"]
}

test "a deletion ends where its word did" {
  var session = finished(spoken("the cat sat down"))
  expect described(session.say(1300ms, "the _ sat down", until: 599ms)) == ["held 1 cat> 1@1300"]
  expect described(session.say(1400ms, "the _ sat down", until: 600ms))
    == ["final_guess 1 cat> 2@1300"]
}

test "final_until speaks for its own call, and its words can still be corrected" {
  var session = Session.new(slow)
  expect described(session.say(600ms, "the cat", until: 5s))
    == ["final_guess the 1@600", "final_guess cat 1@600"]
  expect described(session.say(900ms, "the cap sat"))
    == ["tentative sat 1@900", "held 1 cat>cap 1@900"]
  expect described(session.say(1000ms, "the cap sat", until: 300ms))
    == ["tentative sat 2@900", "held 1 cat>cap 2@900"]
}

test "a correction ends at the latest end in its reading" {
  var session = finished(spoken("the cat sat"))
  (reading, end) = each(
    ("cap 300-550", 550ms),
    ("cap 300-640", 640ms),
    ("ca 300-450, t 450-600", 600ms),
    ("ca 300-620, t 400-500", 620ms),
  )

  tokens = timed("the 0-300, {reading}, sat 600-900")
  texts = line_of(timed(reading))
  expect described(session.offer(1300ms, tokens, until: end - 1ms)) == ["held 1 cat>{texts} 1@1300"]
  expect described(session.offer(1400ms, tokens, until: end))
    == ["final_guess 1 cat>{texts} 2@1300"]
}

test "a deleted word ends where its last reading did, however later guesses move" {
  var session = finished(spoken("the cat sat"))
  (reading, end) =
    each(("cat 300-550", 550ms), ("cap 300-640", 640ms), ("ca 300-450, t 450-580", 580ms))
  _ = session.hear(1200ms, "the 0-300, {reading}, sat 600-900")
  _ = session.say(1300ms, "the _ sat")
  moved = timed("the 100-400, sat 700-1000")
  expect described(session.offer(1400ms, moved, until: end - 1ms)) == ["held 1 cat> 2@1300"]
  _ = session.offer(1500ms, moved[1..], from: 700ms, until: end - 1ms)
  expect described(session.offer(1600ms, moved[1..], from: 700ms, until: end))
    == ["final_guess 1 cat> 2@1300"]
}

test "a correction keeps its end when the window has left its word far behind" {
  var session = finished(spoken("the cat sat"))
  (line, reading) = each(("the cap sat", "cap"), ("the _ sat", ""))
  _ = session.say(1300ms, line)
  expect described(session.offer(3s, [], from: 3s, until: 599ms)) == ["held 1 cat>{reading} 1@1300"]
  expect described(session.offer(3s, [], from: 3s, until: 600ms))
    == ["final_guess 1 cat>{reading} 1@1300"]
}

test "final_until doesn't split a group" {
  var session = finished(spoken("the cat sat"))
  expect described(session.say(1300ms, "a cap sat", until: 300ms))
    == ["held 0 the>a 1@1300", "held 1 cat>cap 1@1300"]
  expect described(session.say(1400ms, "a cap sat", until: 600ms))
    == ["final_guess 0 the>a 2@1300", "final_guess 1 cat>cap 2@1300"]

  var letters = finished(written("c a t"))
  expect described(letters.offer(1300ms, written("b a d"), until: 600ms))
    == ["held 0 c>b 1@1300", "held 2 t>d 1@1300"]
}

test "a group is released if what ends after final_until has agreement" {
  var session = finished(spoken("the cat sat"))
  for now in [1300ms, 1400ms] { _ = session.say(now, "the cap sat") }
  expect described(session.say(1500ms, "a cap sat", until: 300ms))
    == ["final_guess 0 the>a 1@1500", "agreement 1 cat>cap 3@1300"]
}

test "a group that final_until only partly covers is released if it's overdue" {
  var session = finished(spoken("the cat sat"))
  _ = session.say(1300ms, "a cap sat")
  expect described(session.say(5300ms, "a cap sat", until: 300ms))
    == ["final_guess 0 the>a 2@1300", "max_delay 1 cat>cap 2@1300"]
}

const well_i_think = "well 0-300, I 300-400, think 400-700"

test "a window that starts at final_until doesn't take new words for old ones" {
  var session = Session.new()
  expect described(session.hear(700ms, well_i_think, until: 700ms))
    == ["well", "I", "think"].map(text => "final_guess {text} 1@700")

  tokens = timed("I 700-800, know 800-1100, you 1100-1400")
  expect described(session.offer(1400ms, tokens, from: 700ms, is_final: true))
    == ["I", "know", "you"].map(text => "final_guess {text} 1@1400")
}

test "a window that starts before final_until closes nothing" {
  var session = Session.new()
  _ = session.hear(700ms, well_i_think, until: 700ms)
  expect described(session.hear(1400ms, "thank 400-700", from: 400ms))
    == ["agreement 2 think>thank 1@1400"]
}

const that_hat = "I 0-200, know 200-500, that 500-700, hat 700-900, works 900-1200"

test "the tentative words after the closed ones keep their records" {
  var session = Session.new()
  expect described(session.hear(1200ms, that_hat, until: 700ms))[..3]
    == ["I", "know", "that"].map(text => "final_guess {text} 1@1200")
  expect described(session.hear(1700ms, "that 700-900, works 900-1200", from: 700ms))
    == ["tentative that 1@1700", "tentative works 2@1200"]
}

test "the committed words after the closed ones can still be corrected" {
  var session = Session.new()
  for now in [1200ms, 1700ms] { _ = session.hear(now, that_hat, until: 700ms) }
  expect described(session.hear(1800ms, "that 700-900, works 900-1200", from: 700ms))
    == ["agreement 3 hat>that 1@1800"]
}

test "a correction that's held for a word is still released once it's closed" {
  var session = Session.new(Policy { correction_guesses: 3 })
  _ = session.say(600ms, "the cat", is_final: true)
  expect described(session.say(700ms, "a cap", until: 300ms))
    == ["held 0 the>a 1@700", "held 1 cat>cap 1@700"]
  expect described(session.hear(800ms, "cap 300-600", from: 300ms, until: 600ms))
    == ["final_guess 0 the>a 1@700", "final_guess 1 cat>cap 2@700"]
}

test "a closed word's held correction waits for its group's maximum delay" {
  var session = Session.new(Policy { correction_guesses: 3 })
  _ = session.say(600ms, "the cat", is_final: true)
  _ = session.say(700ms, "a cap", until: 300ms)

  held: List<Text> = ["held 0 the>a 1@700", "held 1 cat>cap 2@700"]
  expect described(session.hear(800ms, "cap 300-600", from: 300ms)) == held
  expect described(session.tick(4699ms)) == held
  expect described(session.tick(4700ms)) == ["max_delay 0 the>a 1@700", "max_delay 1 cat>cap 2@700"]
}

test "an empty guess closes words by final_until, and a later one leaves out their time" {
  var session = Session.new()
  _ = session.say(600ms, "the cat", until: 600ms)
  expect described(session.say(1200ms, "", from: 600ms)) == []

  update = session.hear(1500ms, "cap 300-600, cat 700-1000", from: 600ms, is_final: true)
  expect described(update) == ["final_guess cat 1@1500"] and update.committed[0].index == 2
}

// Whether a guess from there takes "cat" for a new word.
fn Session.has_closed_cat(edit self, from: Duration = 600ms) -> Bool {
  described(@hear(2s, "cat 700-1000", from)).has("tentative cat 1@2000")
}

test "only the next guess closes words, whatever ticks come between" {
  var session = Session.new(slow)
  _ = session.say(600ms, "the cat", until: 600ms)
  _ = session.tick(700ms)
  is_next = each(true, false)
  if not is_next { _ = session.say(800ms, "the cat") }
  expect session.has_closed_cat() == is_next
}

test "a guess closes words by final_until only if its `from` is later than the last" {
  var session = Session.new(slow)
  _ = session.hear(600ms, "cat 300-600", from: 600ms, until: 600ms)
  from = each(600ms, 601ms)
  expect session.has_closed_cat(from) == (from > 600ms)
}

test "closing goes by where a word was last heard, and stops at the first that ends later" {
  var session = finished(spoken("the cat"))
  (line, is_closed) = each(
    ("the 0-300, cat 300-600", true),
    ("the 0-300, cat 300-601", false),
    ("the 0-300, cap 300-601", false),
    ("the 0-601, cat 300-600", false),
    ("the 0-300", true),
  )

  _ = session.hear(1300ms, line, until: 600ms)
  expect session.has_closed_cat(700ms) == is_closed
}

test "the final_until of a final guess closes nothing" {
  var session = Session.new(slow)
  is_final = each(false, true)
  _ = session.hear(900ms, "cat 300-600, hum 1500-1800", is_final: is_final, until: 600ms)
  tokens = timed("cat 700-1000, hum 1500-1800")
  expect described(session.offer(2s, tokens, from: 600ms)).has("tentative cat 1@2000")
    == not is_final
}
