// Examples of corrections that wait until they've settled. The times in the texts are in ms.

import settled { Guess, Policy, Settler, Token, Update }
import ../core/helpers { line_of, spoken, timed, written }

const patient = Policy { guesses: 2, min_age: 0s, correction_guesses: 2, correction_age: 300ms }

// The corrections of an update. "1 cat>cap 2@1200" is about word 1, and has 2 guesses since 1200.
fn described(update: Update) -> List<Text> {
  released = update.corrections.map(each => {
    record = "{each.guesses}@{each.since.ms()}"
    "{each.reason} {each.index} {each.committed}>{line_of(each.reading)} {record}"
  })

  released + update.held.map(each => {
    "held {each.index} {each.committed}>{line_of(each.reading)} {each.guesses}@{each.since.ms()}"
  })
}

fn Settler.say(edit self, now: Duration, line: Str) -> List<Text> {
  described(@offer(Guess { from: 0s, tokens: spoken(line) }, now))
}

fn Settler.hear(
  edit self,
  now: Duration,
  line: Str,
  from: Duration = 0s,
  is_final: Bool = false,
) -> List<Text> {
  described(@offer(Guess { from, tokens: timed(line), is_final }, now))
}

fn agreed_on(tokens: [Token], policy: Policy = patient) -> Settler {
  var settler = Settler.new(policy)
  _ = settler.offer(Guess { from: 0s, tokens }, 900ms)
  expect settler.offer(Guess { from: 0s, tokens }, 1000ms).committed.size == tokens.size
  settler
}

fn the_cat_sat(policy: Policy = patient) -> Settler { agreed_on(spoken("the cat sat"), policy) }

test "a correction that changes back is never sent" {
  var settler = the_cat_sat()
  expect settler.say(1200ms, "the cap sat") == ["held 1 cat>cap 1@1200"]
  expect settler.say(1300ms, "")
    == ["held 0 the> 1@1300", "held 1 cat> 1@1300", "held 2 sat> 1@1300"]
  expect settler.say(1400ms, "the cat sat down") == []
  expect settler.tentative.map(each => each.token.text) == ["down"]
}

test "a correction takes both enough guesses and enough time, and has its latest times" {
  var settler = the_cat_sat()
  expect settler.say(1200ms, "the cap sat down") == ["held 1 cat>cap 1@1200"]

  tokens = timed("the 0-300, cap 320-620, sat 600-900, down 900-1200")
  again = settler.offer(Guess { from: 0s, tokens }, 1300ms)
  expect again.committed.map(each => each.token.text) == ["down"]
  expect described(again) == ["held 1 cat>cap 2@1200"] and again.held[0].reading == [tokens[1]]
  expect described(settler.tick(1499ms)) == ["held 1 cat>cap 2@1200"]

  due = settler.tick(1500ms)
  expect described(due) == ["agreement 1 cat>cap 2@1200"]
  expect due.corrections[0].reading == [tokens[1]]
  expect settler.say(1600ms, "the cat sat down") == ["held 1 cat>cat 1@1600"]
}

test "a correction that the window passes gains no guess, and waits for its maximum delay" {
  var settler = the_cat_sat()
  held: List<Text> = ["held 1 cat>cap 1@1200"]
  expect settler.say(1200ms, "the cap sat") == held
  expect settler.hear(1500ms, "at 400-600, sat 600-900", 400ms) == held
  expect settler.hear(2000ms, "on 1500-1800", 1500ms) == held

  due = settler.tick(5200ms)
  expect described(due) == ["max_delay 1 cat>cap 1@1200"]
  expect due.tentative.map(each => each.token.text) == ["on"]
}

test "a deletion is agreed on by a guess that could have heard the word" {
  var settler = the_cat_sat()
  expect settler.say(1200ms, "the _ sat") == ["held 1 cat> 1@1200"]
  expect settler.say(1500ms, "the _ sat") == ["agreement 1 cat> 2@1200"]
}

test "a deletion that the window passes waits for a final guess" {
  var settler = the_cat_sat()
  expect settler.say(1200ms, "the _ sat") == ["held 1 cat> 1@1200"]
  expect settler.hear(1500ms, "sat 600-900", 600ms) == ["held 1 cat> 1@1200"]
  expect settler.hear(1600ms, "sat 600-900", 600ms, is_final: true) == ["final_guess 1 cat> 1@1200"]
}

test "with the defaults, each correction comes at once" {
  var settler = the_cat_sat(Policy { guesses: 2, min_age: 0s })
  expect settler.say(1200ms, "the cap sat") == ["agreement 1 cat>cap 1@1200"]
  expect settler.say(1300ms, "")
    == ["agreement 0 the> 1@1300", "agreement 1 cat> 1@1300", "agreement 2 sat> 1@1300"]
  expect settler.say(1400ms, "the cat sat down")
    == ["agreement 0 the>the 1@1400", "agreement 1 cat>cat 1@1400", "agreement 2 sat>sat 1@1400"]
}

test "a deletion counts until `from` is over 50 ms past where the word last started" {
  (line, start) = each(
    ("the 0-300, cat 300-600, sat 600-900", 300ms),
    ("the 0-300, cat 380-600, sat 600-900", 380ms),
    ("the 0-300, cap 380-600, sat 600-900", 380ms),
    ("the 0-200, cap 200-600, sat 600-900", 200ms),
    ("the 0-200, big 200-300, cat 300-600, sat 600-900", 300ms),
    ("the 0-200, big 200-290, cap 300-600, sat 600-900", 300ms),
    ("the 0-300, ca 300-450, t 450-600, sat 600-900", 300ms),
  )

  var settler = the_cat_sat()
  _ = settler.hear(1100ms, line)
  _ = settler.hear(1200ms, "the 0-200, sat 600-900")
  (past, guesses) = each((50ms, 2), (51ms, 1))
  expect settler.hear(1300ms, "sat 600-900", start + past) == ["held 1 cat> {guesses}@1200"]
}

test "a deleted word's start doesn't move with the guesses that lack it" {
  var settler = the_cat_sat()
  _ = settler.say(1200ms, "the _ sat")
  expect settler.hear(1300ms, "the 100-400, sat 700-1000") == ["held 1 cat> 2@1200"]
  expect settler.hear(1400ms, "sat 700-1000", 400ms) == ["held 1 cat> 2@1200"]
}

test "a reading is heard again if any of its tokens is" {
  var settler = the_cat_sat()
  _ = settler.hear(1200ms, "the 0-300, ca 300-450, t 450-600, sat 600-900")
  expect settler.hear(1300ms, "t 450-600, sat 600-900", 450ms) == ["held 1 cat>ca t 2@1200"]
  expect settler.hear(1400ms, "sat 600-900", 600ms) == ["held 1 cat>ca t 2@1200"]
}

test "the maximum delay starts again after a correction is dropped or released" {
  var settler = the_cat_sat()
  _ = settler.say(1200ms, "the cap sat")
  _ = settler.say(1500ms, each("the cat sat", "the cap sat"))
  _ = settler.say(2000ms, "the cab sat")
  expect settler.say(5999ms, "the can sat") == ["held 1 cat>can 1@5999"]
  expect described(settler.tick(6000ms)) == ["max_delay 1 cat>can 1@5999"]
}

test "a refused call changes nothing that's held" {
  var settler = the_cat_sat()
  _ = settler.say(1200ms, "the cap sat")
  expect settler.say(1199ms, "the cap sat") fails :time_went_back(1200ms)
  expect settler.hear(9s, "the 0-300, cap 600-300") fails :span_is_backward(1)
  expect described(settler.tick(1200ms)) == ["held 1 cat>cap 1@1200"]
}

test "a final guess releases what's held from before its window, ahead of the next segment" {
  var settler = the_cat_sat()
  _ = settler.say(1200ms, "the cap sat")
  expect settler.hear(2300ms, "on 2000-2300", 2s, is_final: true)
    == ["final_guess 1 cat>cap 1@1200"]
  expect settler.hear(2600ms, "it 2300-2600", 2300ms) == []
  expect described(settler.tick(1h)) == []
}

test "a group is overdue when any of its words is, however the readings have changed" {
  var settler = the_cat_sat()
  expect settler.say(1200ms, "the cap sat") == ["held 1 cat>cap 1@1200"]
  expect settler.say(3000ms, "the cab sat") == ["held 1 cat>cab 1@3000"]

  held: List<Text> = ["held 1 cat>cap 1@5100", "held 2 sat>sit 1@5100"]
  expect settler.say(5100ms, "the cap sit") == held
  expect described(settler.tick(5199ms)) == held
  expect described(settler.tick(5200ms))
    == ["max_delay 1 cat>cap 1@5100", "max_delay 2 sat>sit 1@5100"]
}

test "neighbors are released together" {
  var settler = the_cat_sat()
  expect settler.say(1200ms, "a cap sat") == ["held 0 the>a 1@1200", "held 1 cat>cap 1@1200"]
  expect settler.say(1500ms, "a cab sat") == ["held 0 the>a 2@1200", "held 1 cat>cab 1@1500"]
  expect settler.say(1800ms, "a cab sat")
    == ["agreement 0 the>a 3@1200", "agreement 1 cat>cab 2@1500"]
}

test "a word between two corrections parts them" {
  var settler = the_cat_sat()
  expect settler.say(1200ms, "a cat sit") == ["held 0 the>a 1@1200", "held 2 sat>sit 1@1200"]
  expect settler.say(1500ms, "a cat set") == ["agreement 0 the>a 2@1200", "held 2 sat>set 1@1500"]
}

test "a correction that's dropped no longer links its neighbors, or makes them overdue" {
  var settler = the_cat_sat()
  _ = settler.say(1200ms, "the cap sat")
  _ = settler.say(4900ms, "a cap sit")
  expect settler.say(5200ms, "a cat set") == ["agreement 0 the>a 2@4900", "held 2 sat>set 1@5200"]
}

fn Settler.write(
  edit self,
  now: Duration,
  line: Str,
  from: Duration = 0s,
  is_final: Bool = false,
) -> List<Text> {
  described(@offer(Guess { from, tokens: written(line, from), is_final }, now))
}

test "the letters of a word are released together" {
  var settler = agreed_on(written("c a t"))
  expect settler.write(1200ms, "b a d") == ["held 0 c>b 1@1200", "held 2 t>d 1@1200"]
  expect settler.write(1500ms, "b a g") == ["held 0 c>b 2@1200", "held 2 t>g 1@1500"]
  expect settler.write(1600ms, "b a g", is_final: true)
    == ["agreement 0 c>b 3@1200", "final_guess 2 t>g 2@1500"]
}

test "links go by the boundaries as they were committed" {
  var letters = agreed_on(written("c a t")), words = agreed_on(spoken("c a t"))
  _ = letters.say(1200ms, "b a d")
  expect letters.say(1500ms, "b a g") == ["held 0 c>b 2@1200", "held 2 t>g 1@1500"]
  _ = words.write(1200ms, "b a d")
  expect words.write(1500ms, "b a g") == ["agreement 0 c>b 2@1200", "held 2 t>g 1@1500"]
}

test "a correction that the window has left far behind still links to a new one" {
  var settler = agreed_on(written("c a p t i o n s"))
  _ = settler.write(2400ms, "k a p t i o n s")
  expect settler.write(2500ms, "n s", 1800ms) == ["held 0 c>k 1@2400"]
  _ = settler.write(2600ms, "n z", 1800ms)
  expect settler.write(2900ms, "n z", 1800ms) == ["held 0 c>k 1@2400", "held 7 s>z 2@2600"]
  expect described(settler.tick(6400ms)) == ["max_delay 0 c>k 1@2400", "agreement 7 s>z 2@2600"]
}

test "what's shown can lag behind a new word that replaced it" {
  var settler = agreed_on(spoken("pay twenty"))
  update = settler.offer(Guess { from: 0s, tokens: timed("pay 0-300, $25 300-1000") }, 1200ms)
  expect described(update) == ["held 1 twenty> 1@1200"]
  expect update.tentative.map(each => each.token.text) == ["$25"]
}
