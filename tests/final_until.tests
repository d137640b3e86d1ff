// Examples of guesses that are final up to a time. The times in the texts are in ms.

import settled { Guess, Policy, Settler, Token, Update }
import ../core/helpers { line_of, spoken, timed, written }

const slow = Policy { guesses: 3, min_age: 0s, correction_guesses: 3 }

// An update's words, and then its corrections. "cat 2@600" has 2 guesses since 600, and "1>cap"
// reads word 1 as "cap".
fn described(update: Update) -> List<Text> {
  update.committed.map(each => "{each.reason} {each.token.text} {each.guesses}@{each.since.ms()}")
    + update.tentative.map(each => "tentative {each.token.text} {each.guesses}@{each.since.ms()}")
    + update.corrections.map(each => {
      "{each.reason} {each.index}>{line_of(each.reading)} {each.guesses}@{each.since.ms()}"
    })
    + update.held.map(each => {
      "held {each.index}>{line_of(each.reading)} {each.guesses}@{each.since.ms()}"
    })
}

fn Settler.hear(
  edit self,
  now: Duration,
  tokens: [Token],
  until: Duration? = none,
  from: Duration = 0s,
  is_final: Bool = false,
) -> List<Text> {
  described(@offer(Guess { from, tokens, is_final, final_until: until }, now))
}

fn Settler.say(edit self, now: Duration, line: Str, until: Duration? = none) -> List<Text> {
  @hear(now, spoken(line), until)
}

test "the words that end by final_until commit, with no allowance" {
  var settler = Settler.new(slow)
  (until, cat) = each((600ms, "final_guess"), (599ms, "tentative"))
  expect settler.say(1200ms, "the cat sat down", until) == [
    "final_guess the 1@1200",
    "{cat} cat 1@1200",
    "tentative sat 1@1200",
    "tentative down 1@1200",
  ]
}

test "final_until makes no difference to a final guess" {
  var settler = Settler.new(slow)
  expect settler.hear(1200ms, spoken("the cat sat down"), 0s, is_final: true)
    == ["the", "cat", "sat", "down"].map(text => "final_guess {text} 1@1200")
}

test "the guess is counted first, and agreement is the first reason" {
  var settler = Settler.new(slow)
  _ = settler.say(300ms, "the")
  _ = settler.say(600ms, "the cat")
  expect settler.say(1200ms, "the cat sat down", 900ms) == [
    "agreement the 3@300",
    "final_guess cat 2@600",
    "final_guess sat 1@1200",
    "tentative down 1@1200",
  ]
}

test "later words keep their records, and can commit in the same call" {
  var settler = Settler.new(slow)
  for now in [900ms, 1000ms] { _ = settler.say(now, "a cat sat") }
  expect settler.say(1100ms, "the cat sat", 300ms)
    == ["final_guess the 1@1100", "agreement cat 3@900", "agreement sat 3@900"]
}

test "final_until comes before the maximum delay as a reason" {
  var settler = Settler.new(slow)
  expect settler.say(4600ms, "the cat sat", 300ms)
    == ["final_guess the 1@4600", "max_delay cat 1@4600", "tentative sat 1@4600"]
}

test "final_until doesn't wait for a boundary" {
  var settler = Settler.new(slow)
  expect settler.hear(900ms, written("c a t"), 600ms)
    == ["final_guess c 1@900", "final_guess a 1@900", "tentative t 1@900"]
}

test "an agreed letter waits for its boundary only if it ends after final_until" {
  var settler = Settler.new(slow)
  for now in [900ms, 1000ms] { _ = settler.hear(now, written("c a t")) }
  expect settler.hear(1100ms, written("c a p"), 300ms)
    == ["agreement c 3@900", "tentative a 3@900", "tentative p 1@1100"]
}

test "words that are kept from before the window commit too" {
  var settler = Settler.new(slow)
  _ = settler.say(600ms, "the cat")
  expect settler.hear(1800ms, timed("sat 1200-1500, down 1500-1800"), 1500ms, from: 1200ms) == [
    "final_guess the 1@600",
    "final_guess cat 1@600",
    "final_guess sat 1@1800",
    "tentative down 1@1800",
  ]
}

test "final_until may be before `from`, or before the input" {
  var settler = Settler.new(slow)
  _ = settler.say(600ms, "the cat")
  (until, the) = each((300ms, "final_guess"), (-1h, "tentative"))
  expect settler.hear(1500ms, timed("sat 1200-1500"), until, from: 1200ms)
    == ["{the} the 1@600", "tentative cat 1@600", "tentative sat 1@1500"]
}

test "a word that ends by final_until waits behind a later-ending one that has no reason" {
  var settler = Settler.new(slow)
  tokens = timed("the 0-300, long 300-900, cat 400-600")
  expect settler.hear(900ms, tokens, 600ms)
    == ["final_guess the 1@900", "tentative long 1@900", "tentative cat 1@900"]

  // That call's final_until isn't remembered for it.
  expect described(settler.tick(950ms)) == ["tentative long 1@900", "tentative cat 1@900"]
  _ = settler.hear(1000ms, tokens)
  (until, cap) = each((some(600ms), "final_guess"), (none, "tentative"))
  expect settler.hear(1100ms, timed("the 0-300, long 300-900, cap 400-600"), until)
    == ["agreement long 3@900", "{cap} cap 1@1100"]
}

test "final_until closes nothing if `from` doesn't reach it" {
  var settler = Settler.new(slow)
  _ = settler.say(600ms, "the cat", 1h)
  expect settler.hear(1200ms, timed("cat 600-900, sat 900-1200"), from: 600ms)
    == ["tentative sat 1@1200"]
}

fn finished(tokens: [Token]) -> Settler {
  var settler = Settler.new(slow)
  _ = settler.hear(1200ms, tokens, is_final: true)
  settler
}

test "the corrections that end by final_until are released" {
  var settler = finished(spoken("the cat sat down"))
  _ = settler.say(1300ms, "a cat sat town")
  expect settler.say(1400ms, "a cat sat town", 600ms)
    == ["final_guess 0>a 2@1300", "held 3>town 2@1300"]
}

test "a deletion ends where its word did" {
  var settler = finished(spoken("the cat sat down"))
  expect settler.say(1300ms, "the _ sat down", 599ms) == ["held 1> 1@1300"]
  expect settler.say(1400ms, "the _ sat down", 600ms) == ["final_guess 1> 2@1300"]
}

test "final_until speaks for its own call, and its words can still be corrected" {
  var settler = Settler.new(slow)
  expect settler.say(600ms, "the cat", 5s) == ["final_guess the 1@600", "final_guess cat 1@600"]
  expect settler.say(900ms, "the cap sat") == ["tentative sat 1@900", "held 1>cap 1@900"]
  expect settler.say(1000ms, "the cap sat", 300ms) == ["tentative sat 2@900", "held 1>cap 2@900"]
}

test "a correction ends at the latest end in its reading" {
  var settler = finished(spoken("the cat sat"))
  (reading, end) = each(
    ("cap 300-550", 550ms),
    ("cap 300-640", 640ms),
    ("ca 300-450, t 450-600", 600ms),
    ("ca 300-620, t 400-500", 620ms),
  )

  tokens = timed("the 0-300, {reading}, sat 600-900")
  texts = line_of(timed(reading))
  expect settler.hear(1300ms, tokens, end - 1ms) == ["held 1>{texts} 1@1300"]
  expect settler.hear(1400ms, tokens, end) == ["final_guess 1>{texts} 2@1300"]
}

test "a deleted word ends where its last reading did, however later guesses move" {
  var settler = finished(spoken("the cat sat"))
  (reading, end) =
    each(("cat 300-550", 550ms), ("cap 300-640", 640ms), ("ca 300-450, t 450-580", 580ms))
  _ = settler.hear(1200ms, timed("the 0-300, {reading}, sat 600-900"))
  _ = settler.say(1300ms, "the _ sat")
  moved = timed("the 100-400, sat 700-1000")
  expect settler.hear(1400ms, moved, end - 1ms) == ["held 1> 2@1300"]
  _ = settler.hear(1500ms, moved[1..], end - 1ms, from: 700ms)
  expect settler.hear(1600ms, moved[1..], end, from: 700ms) == ["final_guess 1> 2@1300"]
}

test "a correction keeps its end when the window has left its word far behind" {
  var settler = finished(spoken("the cat sat"))
  (line, reading) = each(("the cap sat", "cap"), ("the _ sat", ""))
  _ = settler.say(1300ms, line)
  expect settler.hear(3s, [], 599ms, from: 3s) == ["held 1>{reading} 1@1300"]
  expect settler.hear(3s, [], 600ms, from: 3s) == ["final_guess 1>{reading} 1@1300"]
}

test "final_until doesn't split a group" {
  var settler = finished(spoken("the cat sat"))
  expect settler.say(1300ms, "a cap sat", 300ms) == ["held 0>a 1@1300", "held 1>cap 1@1300"]
  expect settler.say(1400ms, "a cap sat", 600ms)
    == ["final_guess 0>a 2@1300", "final_guess 1>cap 2@1300"]

  var letters = finished(written("c a t"))
  expect letters.hear(1300ms, written("b a d"), 600ms) == ["held 0>b 1@1300", "held 2>d 1@1300"]
}

test "a group is released if what ends after final_until has agreement" {
  var settler = finished(spoken("the cat sat"))
  for now in [1300ms, 1400ms] { _ = settler.say(now, "the cap sat") }
  expect settler.say(1500ms, "a cap sat", 300ms)
    == ["final_guess 0>a 1@1500", "agreement 1>cap 3@1300"]
}

test "or if the group is overdue" {
  var settler = finished(spoken("the cat sat"))
  _ = settler.say(1300ms, "a cap sat")
  expect settler.say(5300ms, "a cap sat", 300ms)
    == ["final_guess 0>a 2@1300", "max_delay 1>cap 2@1300"]
}

const well_i_think = "well 0-300, I 300-400, think 400-700"

test "a window that starts at final_until doesn't take new words for old ones" {
  var settler = Settler.new()
  expect settler.hear(700ms, timed(well_i_think), 700ms)
    == ["well", "I", "think"].map(text => "final_guess {text} 1@700")

  tokens = timed("I 700-800, know 800-1100, you 1100-1400")
  expect settler.hear(1400ms, tokens, from: 700ms, is_final: true)
    == ["I", "know", "you"].map(text => "final_guess {text} 1@1400")
}

test "a window that starts before it closes nothing" {
  var settler = Settler.new()
  _ = settler.hear(700ms, timed(well_i_think), 700ms)
  expect settler.hear(1400ms, timed("thank 400-700"), from: 400ms) == ["agreement 2>thank 1@1400"]
}

const that_hat = "I 0-200, know 200-500, that 500-700, hat 700-900, works 900-1200"

test "the tentative words after the closed ones keep their records" {
  var settler = Settler.new()
  expect settler.hear(1200ms, timed(that_hat), 700ms)[..3]
    == ["I", "know", "that"].map(text => "final_guess {text} 1@1200")
  expect settler.hear(1700ms, timed("that 700-900, works 900-1200"), from: 700ms)
    == ["tentative that 1@1700", "tentative works 2@1200"]
}

test "the committed words after them can still be corrected" {
  var settler = Settler.new()
  for now in [1200ms, 1700ms] { _ = settler.hear(now, timed(that_hat), 700ms) }
  expect settler.hear(1800ms, timed("that 700-900, works 900-1200"), from: 700ms)
    == ["agreement 3>that 1@1800"]
}

test "a correction that's held for a word is still released once it's closed" {
  var settler = Settler.new(Policy { correction_guesses: 3 })
  _ = settler.hear(600ms, spoken("the cat"), is_final: true)
  expect settler.say(700ms, "a cap", 300ms) == ["held 0>a 1@700", "held 1>cap 1@700"]
  expect settler.hear(800ms, timed("cap 300-600"), 600ms, from: 300ms)
    == ["final_guess 0>a 1@700", "final_guess 1>cap 2@700"]
}

// Whether a guess from there takes "cat" for a new word.
fn Settler.has_closed_cat(edit self, from: Duration = 600ms) -> Bool {
  @hear(2s, timed("cat 700-1000"), from: from).has("tentative cat 1@2000")
}

test "only the next guess closes words, whatever ticks come between" {
  var settler = Settler.new(slow)
  _ = settler.say(600ms, "the cat", 600ms)
  _ = settler.tick(700ms)
  is_next = each(true, false)
  if not is_next { _ = settler.say(800ms, "the cat") }
  expect settler.has_closed_cat() == is_next
}

test "and only if its `from` is later than the last" {
  var settler = Settler.new(slow)
  _ = settler.hear(600ms, timed("cat 300-600"), 600ms, from: 600ms)
  from = each(600ms, 601ms)
  expect settler.has_closed_cat(from) == (from > 600ms)
}

test "closing goes by where a word was last heard, and stops at the first that ends later" {
  var settler = finished(spoken("the cat"))
  (line, is_closed) = each(
    ("the 0-300, cat 300-600", true),
    ("the 0-300, cat 300-601", false),
    ("the 0-300, cap 300-601", false),
    ("the 0-601, cat 300-600", false),
    ("the 0-300", true),
  )

  _ = settler.hear(1300ms, timed(line), 600ms)
  expect settler.has_closed_cat(700ms) == is_closed
}

test "the final_until of a final guess closes nothing" {
  var settler = Settler.new(slow)
  is_final = each(false, true)
  _ = settler.hear(900ms, timed("cat 300-600, hum 1500-1800"), 600ms, is_final: is_final)
  tokens = timed("cat 700-1000, hum 1500-1800")
  expect settler.hear(2s, tokens, from: 600ms).has("tentative cat 1@2000") == not is_final
}
