// Examples of corrections that wait until they've settled. The times in the texts are in ms.

import settled { Policy }
import ../core/helpers { spoken, timed, written }
import ./session { Session, agreed_on, corrections_in }

const patient = Policy { guesses: 2, min_age: 0s, correction_guesses: 2, correction_age: 300ms }

fn the_cat_sat(policy: Policy = patient) -> Session {
  agreed_on(spoken("the cat sat"), policy: policy)
}

test "a correction that changes back is never sent" {
  var session = the_cat_sat()
  expect corrections_in(session.say(1200ms, "the cap sat")) == ["held 1 cat>cap 1@1200"]
  expect corrections_in(session.say(1300ms, ""))
    == ["held 0 the> 1@1300", "held 1 cat> 1@1300", "held 2 sat> 1@1300"]
  expect corrections_in(session.say(1400ms, "the cat sat down")) == []
  expect session.settler.tentative.map(each => each.token.text) == ["down"]
}

test "a correction takes both enough guesses and enough time, and has its latest times" {
  var session = the_cat_sat()
  expect corrections_in(session.say(1200ms, "the cap sat down")) == ["held 1 cat>cap 1@1200"]

  tokens = timed("the 0-300, cap 320-620, sat 600-900, down 900-1200")
  again = session.offer(1300ms, tokens)
  expect again.committed.map(each => each.token.text) == ["down"]
  expect corrections_in(again) == ["held 1 cat>cap 2@1200"] and again.held[0].reading == [tokens[1]]
  expect corrections_in(session.tick(1499ms)) == ["held 1 cat>cap 2@1200"]

  due = session.tick(1500ms)
  expect corrections_in(due) == ["agreement 1 cat>cap 2@1200"]
  expect due.corrections[0].reading == [tokens[1]]
  expect corrections_in(session.say(1600ms, "the cat sat down")) == ["held 1 cat>cat 1@1600"]
}

test "a correction that the window passes gains no guess, and waits for its maximum delay" {
  var session = the_cat_sat()
  held: List<Text> = ["held 1 cat>cap 1@1200"]
  expect corrections_in(session.say(1200ms, "the cap sat")) == held
  expect corrections_in(session.hear(1500ms, "at 400-600, sat 600-900", from: 400ms)) == held
  expect corrections_in(session.hear(2000ms, "on 1500-1800", from: 1500ms)) == held

  due = session.tick(5200ms)
  expect corrections_in(due) == ["max_delay 1 cat>cap 1@1200"]
  expect due.tentative.map(each => each.token.text) == ["on"]
}

test "a deletion is agreed on by a guess that could have heard the word" {
  var session = the_cat_sat()
  expect corrections_in(session.say(1200ms, "the _ sat")) == ["held 1 cat> 1@1200"]
  expect corrections_in(session.say(1500ms, "the _ sat")) == ["agreement 1 cat> 2@1200"]
}

test "a deletion that the window passes waits for a final guess" {
  var session = the_cat_sat()
  expect corrections_in(session.say(1200ms, "the _ sat")) == ["held 1 cat> 1@1200"]
  expect corrections_in(session.hear(1500ms, "sat 600-900", from: 600ms)) == ["held 1 cat> 1@1200"]
  expect corrections_in(session.hear(1600ms, "sat 600-900", from: 600ms, is_final: true))
    == ["final_guess 1 cat> 1@1200"]
}

test "with the defaults, each correction comes at once" {
  var session = the_cat_sat(Policy { guesses: 2, min_age: 0s })
  expect corrections_in(session.say(1200ms, "the cap sat")) == ["agreement 1 cat>cap 1@1200"]
  expect corrections_in(session.say(1300ms, ""))
    == ["agreement 0 the> 1@1300", "agreement 1 cat> 1@1300", "agreement 2 sat> 1@1300"]
  expect corrections_in(session.say(1400ms, "the cat sat down"))
    == ["agreement 0 the>the 1@1400", "agreement 1 cat>cat 1@1400", "agreement 2 sat>sat 1@1400"]
}

test "a deletion counts until `from` is over 50 ms past where the word last started" {
  (line, start) = each(
    ("the 0-300, cat 300-600, sat 600-900", 300ms),
    ("the 0-300, cat 380-600, sat 600-900", 380ms),
    ("the 0-300, cap 380-600, sat 600-900", 380ms),
    ("the 0-200, cap 200-600, sat 600-900", 200ms),
    ("the 0-200, big 200-300, cat 300-600, sat 600-900", 300ms),
    ("the 0-200, big 200-290, cap 300-600, sat 600-900", 300ms),
    ("the 0-300, ca 300-450, t 450-600, sat 600-900", 300ms),
  )

  var session = the_cat_sat()
  _ = session.hear(1100ms, line)
  _ = session.hear(1200ms, "the 0-200, sat 600-900")
  (past, guesses) = each((50ms, 2), (51ms, 1))
  expect corrections_in(session.hear(1300ms, "sat 600-900", from: start + past))
    == ["held 1 cat> {guesses}@1200"]
}

test "a deleted word's start doesn't move with the guesses that lack it" {
  var session = the_cat_sat()
  _ = session.say(1200ms, "the _ sat")
  expect corrections_in(session.hear(1300ms, "the 100-400, sat 700-1000")) == ["held 1 cat> 2@1200"]
  expect corrections_in(session.hear(1400ms, "sat 700-1000", from: 400ms)) == ["held 1 cat> 2@1200"]
}

test "a reading is heard again if any of its tokens is" {
  var session = the_cat_sat()
  _ = session.hear(1200ms, "the 0-300, ca 300-450, t 450-600, sat 600-900")
  expect corrections_in(session.hear(1300ms, "t 450-600, sat 600-900", from: 450ms))
    == ["held 1 cat>ca t 2@1200"]
  expect corrections_in(session.hear(1400ms, "sat 600-900", from: 600ms))
    == ["held 1 cat>ca t 2@1200"]
}

test "the maximum delay starts again after a correction is dropped or released" {
  var session = the_cat_sat()
  _ = session.say(1200ms, "the cap sat")
  _ = session.say(1500ms, each("the cat sat", "the cap sat"))
  _ = session.say(2000ms, "the cab sat")
  expect corrections_in(session.say(5999ms, "the can sat")) == ["held 1 cat>can 1@5999"]
  expect corrections_in(session.tick(6000ms)) == ["max_delay 1 cat>can 1@5999"]
}

test "a refused call changes nothing that's held" {
  var session = the_cat_sat()
  _ = session.say(1200ms, "the cap sat")
  expect session.say(1199ms, "the cap sat") fails :time_went_back(1200ms)
  expect session.hear(9s, "the 0-300, cap 600-300") fails :span_is_backward(1)
  expect corrections_in(session.tick(1200ms)) == ["held 1 cat>cap 1@1200"]
}

test "a final guess releases what's held from before its window, ahead of the next segment" {
  var session = the_cat_sat()
  _ = session.say(1200ms, "the cap sat")
  expect corrections_in(session.hear(2300ms, "on 2000-2300", from: 2s, is_final: true))
    == ["final_guess 1 cat>cap 1@1200"]
  expect corrections_in(session.hear(2600ms, "it 2300-2600", from: 2300ms)) == []
  expect corrections_in(session.tick(1h)) == []
}

test "a group is overdue when any of its words is, however the readings have changed" {
  var session = the_cat_sat()
  expect corrections_in(session.say(1200ms, "the cap sat")) == ["held 1 cat>cap 1@1200"]
  expect corrections_in(session.say(3000ms, "the cab sat")) == ["held 1 cat>cab 1@3000"]

  held: List<Text> = ["held 1 cat>cap 1@5100", "held 2 sat>sit 1@5100"]
  expect corrections_in(session.say(5100ms, "the cap sit")) == held
  expect corrections_in(session.tick(5199ms)) == held
  expect corrections_in(session.tick(5200ms))
    == ["max_delay 1 cat>cap 1@5100", "max_delay 2 sat>sit 1@5100"]
}

test "the corrections of neighboring words are released together" {
  var session = the_cat_sat()
  expect corrections_in(session.say(1200ms, "a cap sat"))
    == ["held 0 the>a 1@1200", "held 1 cat>cap 1@1200"]
  expect corrections_in(session.say(1500ms, "a cab sat"))
    == ["held 0 the>a 2@1200", "held 1 cat>cab 1@1500"]
  expect corrections_in(session.say(1800ms, "a cab sat"))
    == ["agreement 0 the>a 3@1200", "agreement 1 cat>cab 2@1500"]
}

test "a word between two corrections parts them" {
  var session = the_cat_sat()
  expect corrections_in(session.say(1200ms, "a cat sit"))
    == ["held 0 the>a 1@1200", "held 2 sat>sit 1@1200"]
  expect corrections_in(session.say(1500ms, "a cat set"))
    == ["agreement 0 the>a 2@1200", "held 2 sat>set 1@1500"]
}

test "a correction that's dropped no longer links its neighbors, or makes them overdue" {
  var session = the_cat_sat()
  _ = session.say(1200ms, "the cap sat")
  _ = session.say(4900ms, "a cap sit")
  expect corrections_in(session.say(5200ms, "a cat set"))
    == ["agreement 0 the>a 2@4900", "held 2 sat>set 1@5200"]
}

test "the corrections of one word's letters are released together" {
  var session = agreed_on(written("c a t"), policy: patient)
  expect corrections_in(session.offer(1200ms, written("b a d")))
    == ["held 0 c>b 1@1200", "held 2 t>d 1@1200"]
  expect corrections_in(session.offer(1500ms, written("b a g")))
    == ["held 0 c>b 2@1200", "held 2 t>g 1@1500"]
  expect corrections_in(session.offer(1600ms, written("b a g"), is_final: true))
    == ["agreement 0 c>b 3@1200", "final_guess 2 t>g 2@1500"]
}

test "corrections are linked by the boundaries as they were committed" {
  var letters = agreed_on(written("c a t"), policy: patient)
  var words = agreed_on(spoken("c a t"), policy: patient)
  _ = letters.say(1200ms, "b a d")
  expect corrections_in(letters.say(1500ms, "b a g")) == ["held 0 c>b 2@1200", "held 2 t>g 1@1500"]
  _ = words.offer(1200ms, written("b a d"))
  expect corrections_in(words.offer(1500ms, written("b a g")))
    == ["agreement 0 c>b 2@1200", "held 2 t>g 1@1500"]
}

test "a correction that the window has left far behind still links to a new one" {
  var session = agreed_on(written("c a p t i o n s"), policy: patient)
  _ = session.offer(2400ms, written("k a p t i o n s"))
  expect corrections_in(session.offer(2500ms, written("n s", 1800ms), from: 1800ms))
    == ["held 0 c>k 1@2400"]
  _ = session.offer(2600ms, written("n z", 1800ms), from: 1800ms)
  expect corrections_in(session.offer(2900ms, written("n z", 1800ms), from: 1800ms))
    == ["held 0 c>k 1@2400", "held 7 s>z 2@2600"]
  expect corrections_in(session.tick(6400ms))
    == ["max_delay 0 c>k 1@2400", "agreement 7 s>z 2@2600"]
}

test "what's shown can lag behind a new word that replaced it" {
  var session = agreed_on(spoken("pay twenty"), policy: patient)
  update = session.hear(1200ms, "pay 0-300, $25 300-1000")
  expect corrections_in(update) == ["held 1 twenty> 1@1200"]
  expect update.tentative.map(each => each.token.text) == ["$25"]
}
