// Corrections that wait until they've settled: first examples, and then a slow model. The times in
// the texts are in ms.

import random
import settled {
  Correction, Count, Guess, Held, Policy, Reason, Settler, Token, Update, ledger_of, left_out_by,
  text_of,
}
import ../core/helpers { line_of, spoken, timed, written }
import ./session { Session, agreed_on, corrections_in }

const patient = Policy { guesses: 2, min_age: 0s, correction_guesses: 2, correction_age: 300ms }

fn the_cat_sat(policy: Policy = patient) -> Session {
  agreed_on(spoken("the cat sat"), policy: policy)
}

test "a correction that changes back is never sent" {
  var session = the_cat_sat()
  expect corrections_in(session.say(1200ms, "the cap sat")) == ["held 1 cat>cap 1@1200"]
  expect corrections_in(session.say(1300ms, ""))
    == ["held 0 the> 1@1300", "held 1 cat> 1@1300", "held 2 sat> 1@1300"]
  expect corrections_in(session.say(1400ms, "the cat sat down")) == []
  expect session.settler.tentative.map(each => each.token.text) == ["down"]
}

test "a correction takes both enough guesses and enough time, and has its latest times" {
  var session = the_cat_sat()
  expect corrections_in(session.say(1200ms, "the cap sat down")) == ["held 1 cat>cap 1@1200"]

  tokens = timed("the 0-300, cap 320-620, sat 600-900, down 900-1200")
  again = session.offer(1300ms, tokens)
  expect again.committed.map(each => each.token.text) == ["down"]
  expect corrections_in(again) == ["held 1 cat>cap 2@1200"] and again.held[0].reading == [tokens[1]]
  expect corrections_in(session.tick(1499ms)) == ["held 1 cat>cap 2@1200"]

  due = session.tick(1500ms)
  expect corrections_in(due) == ["agreement 1 cat>cap 2@1200"]
  expect due.corrections[0].reading == [tokens[1]]
  expect corrections_in(session.say(1600ms, "the cat sat down")) == ["held 1 cat>cat 1@1600"]
}

test "a correction that the window passes gains no guess, and waits for its maximum delay" {
  var session = the_cat_sat()
  held: List<Text> = ["held 1 cat>cap 1@1200"]
  expect corrections_in(session.say(1200ms, "the cap sat")) == held
  expect corrections_in(session.hear(1500ms, "at 400-600, sat 600-900", from: 400ms)) == held
  expect corrections_in(session.hear(2000ms, "on 1500-1800", from: 1500ms)) == held

  due = session.tick(5200ms)
  expect corrections_in(due) == ["max_delay 1 cat>cap 1@1200"]
  expect due.tentative.map(each => each.token.text) == ["on"]
}

test "a deletion is agreed on by a guess that could have heard the word" {
  var session = the_cat_sat()
  expect corrections_in(session.say(1200ms, "the _ sat")) == ["held 1 cat> 1@1200"]
  expect corrections_in(session.say(1500ms, "the _ sat")) == ["agreement 1 cat> 2@1200"]
}

test "a deletion that the window passes waits for a final guess" {
  var session = the_cat_sat()
  expect corrections_in(session.say(1200ms, "the _ sat")) == ["held 1 cat> 1@1200"]
  expect corrections_in(session.hear(1500ms, "sat 600-900", from: 600ms)) == ["held 1 cat> 1@1200"]
  expect corrections_in(session.hear(1600ms, "sat 600-900", from: 600ms, is_final: true))
    == ["final_guess 1 cat> 1@1200"]
}

test "with the defaults, each correction comes at once" {
  var session = the_cat_sat(Policy { guesses: 2, min_age: 0s })
  expect corrections_in(session.say(1200ms, "the cap sat")) == ["agreement 1 cat>cap 1@1200"]
  expect corrections_in(session.say(1300ms, ""))
    == ["agreement 0 the> 1@1300", "agreement 1 cat> 1@1300", "agreement 2 sat> 1@1300"]
  expect corrections_in(session.say(1400ms, "the cat sat down"))
    == ["agreement 0 the>the 1@1400", "agreement 1 cat>cat 1@1400", "agreement 2 sat>sat 1@1400"]
}

test "a deletion counts until `from` is over 50 ms past where the word last started" {
  (line, start) = each(
    ("the 0-300, cat 300-600, sat 600-900", 300ms),
    ("the 0-300, cat 380-600, sat 600-900", 380ms),
    ("the 0-300, cap 380-600, sat 600-900", 380ms),
    ("the 0-200, cap 200-600, sat 600-900", 200ms),
    ("the 0-200, big 200-300, cat 300-600, sat 600-900", 300ms),
    ("the 0-200, big 200-290, cap 300-600, sat 600-900", 300ms),
    ("the 0-300, ca 300-450, t 450-600, sat 600-900", 300ms),
  )

  var session = the_cat_sat()
  _ = session.hear(1100ms, line)
  _ = session.hear(1200ms, "the 0-200, sat 600-900")
  (past, guesses) = each((50ms, 2), (51ms, 1))
  expect corrections_in(session.hear(1300ms, "sat 600-900", from: start + past))
    == ["held 1 cat> {guesses}@1200"]
}

test "a deleted word's start doesn't move with the guesses that lack it" {
  var session = the_cat_sat()
  _ = session.say(1200ms, "the _ sat")
  expect corrections_in(session.hear(1300ms, "the 100-400, sat 700-1000")) == ["held 1 cat> 2@1200"]
  expect corrections_in(session.hear(1400ms, "sat 700-1000", from: 400ms)) == ["held 1 cat> 2@1200"]
}

test "a reading is heard again if any of its tokens is" {
  var session = the_cat_sat()
  _ = session.hear(1200ms, "the 0-300, ca 300-450, t 450-600, sat 600-900")
  expect corrections_in(session.hear(1300ms, "t 450-600, sat 600-900", from: 450ms))
    == ["held 1 cat>ca t 2@1200"]
  expect corrections_in(session.hear(1400ms, "sat 600-900", from: 600ms))
    == ["held 1 cat>ca t 2@1200"]
}

test "the maximum delay starts again after a correction is dropped or released" {
  var session = the_cat_sat()
  _ = session.say(1200ms, "the cap sat")
  _ = session.say(1500ms, each("the cat sat", "the cap sat"))
  _ = session.say(2000ms, "the cab sat")
  expect corrections_in(session.say(5999ms, "the can sat")) == ["held 1 cat>can 1@5999"]
  expect corrections_in(session.tick(6000ms)) == ["max_delay 1 cat>can 1@5999"]
}

test "a refused call changes nothing that's held" {
  var session = the_cat_sat()
  _ = session.say(1200ms, "the cap sat")
  expect session.say(1199ms, "the cap sat") fails :time_went_back(1200ms)
  expect session.hear(9s, "the 0-300, cap 600-300") fails :span_is_backward(1)
  expect corrections_in(session.tick(1200ms)) == ["held 1 cat>cap 1@1200"]
}

test "a final guess releases what's held from before its window, ahead of the next segment" {
  var session = the_cat_sat()
  _ = session.say(1200ms, "the cap sat")
  expect corrections_in(session.hear(2300ms, "on 2000-2300", from: 2s, is_final: true))
    == ["final_guess 1 cat>cap 1@1200"]
  expect corrections_in(session.hear(2600ms, "it 2300-2600", from: 2300ms)) == []
  expect corrections_in(session.tick(1h)) == []
}

test "a group is overdue when any of its words is, however the readings have changed" {
  var session = the_cat_sat()
  expect corrections_in(session.say(1200ms, "the cap sat")) == ["held 1 cat>cap 1@1200"]
  expect corrections_in(session.say(3000ms, "the cab sat")) == ["held 1 cat>cab 1@3000"]

  held: List<Text> = ["held 1 cat>cap 1@5100", "held 2 sat>sit 1@5100"]
  expect corrections_in(session.say(5100ms, "the cap sit")) == held
  expect corrections_in(session.tick(5199ms)) == held
  expect corrections_in(session.tick(5200ms))
    == ["max_delay 1 cat>cap 1@5100", "max_delay 2 sat>sit 1@5100"]
}

test "the corrections of neighboring words are released together" {
  var session = the_cat_sat()
  expect corrections_in(session.say(1200ms, "a cap sat"))
    == ["held 0 the>a 1@1200", "held 1 cat>cap 1@1200"]
  expect corrections_in(session.say(1500ms, "a cab sat"))
    == ["held 0 the>a 2@1200", "held 1 cat>cab 1@1500"]
  expect corrections_in(session.say(1800ms, "a cab sat"))
    == ["agreement 0 the>a 3@1200", "agreement 1 cat>cab 2@1500"]
}

test "a word between two corrections parts them" {
  var session = the_cat_sat()
  expect corrections_in(session.say(1200ms, "a cat sit"))
    == ["held 0 the>a 1@1200", "held 2 sat>sit 1@1200"]
  expect corrections_in(session.say(1500ms, "a cat set"))
    == ["agreement 0 the>a 2@1200", "held 2 sat>set 1@1500"]
}

test "a correction that's dropped no longer links its neighbors, or makes them overdue" {
  var session = the_cat_sat()
  _ = session.say(1200ms, "the cap sat")
  _ = session.say(4900ms, "a cap sit")
  expect corrections_in(session.say(5200ms, "a cat set"))
    == ["agreement 0 the>a 2@4900", "held 2 sat>set 1@5200"]
}

test "the corrections of one word's letters are released together" {
  var session = agreed_on(written("c a t"), policy: patient)
  expect corrections_in(session.offer(1200ms, written("b a d")))
    == ["held 0 c>b 1@1200", "held 2 t>d 1@1200"]
  expect corrections_in(session.offer(1500ms, written("b a g")))
    == ["held 0 c>b 2@1200", "held 2 t>g 1@1500"]
  expect corrections_in(session.offer(1600ms, written("b a g"), is_final: true))
    == ["agreement 0 c>b 3@1200", "final_guess 2 t>g 2@1500"]
}

test "corrections are linked by the boundaries as they were committed" {
  var letters = agreed_on(written("c a t"), policy: patient)
  var words = agreed_on(spoken("c a t"), policy: patient)
  _ = letters.say(1200ms, "b a d")
  expect corrections_in(letters.say(1500ms, "b a g")) == ["held 0 c>b 2@1200", "held 2 t>g 1@1500"]
  _ = words.offer(1200ms, written("b a d"))
  expect corrections_in(words.offer(1500ms, written("b a g")))
    == ["agreement 0 c>b 2@1200", "held 2 t>g 1@1500"]
}

test "a correction that the window has left far behind still links to a new one" {
  var session = agreed_on(written("c a p t i o n s"), policy: patient)
  _ = session.offer(2400ms, written("k a p t i o n s"))
  expect corrections_in(session.offer(2500ms, written("n s", 1800ms), from: 1800ms))
    == ["held 0 c>k 1@2400"]
  _ = session.offer(2600ms, written("n z", 1800ms), from: 1800ms)
  expect corrections_in(session.offer(2900ms, written("n z", 1800ms), from: 1800ms))
    == ["held 0 c>k 1@2400", "held 7 s>z 2@2600"]
  expect corrections_in(session.tick(6400ms))
    == ["max_delay 0 c>k 1@2400", "agreement 7 s>z 2@2600"]
}

test "what's shown can lag behind a new word that replaced it" {
  var session = agreed_on(spoken("pay twenty"), policy: patient)
  update = session.hear(1200ms, "pay 0-300, $25 300-1000")
  expect corrections_in(update) == ["held 1 twenty> 1@1200"]
  expect update.tentative.map(each => each.token.text) == ["$25"]
}

// A slow model of held corrections, from the tickets' words. It remembers every committed word.
data ModelWord {
  committed: Token,
  shown: Text,
  reading: List<Token>,
  last_start: Duration,
  last_end: Duration,
  // These mean nothing unless the word is held.
  guesses: Count = 1,
  since: Duration = 0s,
  began: Duration = 0s,
}

fn ModelWord.is_held(self) -> Bool { line_of(@reading) != @shown }

data Model { policy: Policy, words: List<ModelWord> = [] }

// `plain` holds nothing, and has just taken these tokens of a guess.
fn Model.hear(edit self, plain: Settler, taken: [Token], from: Duration, now: Duration) {
  // They're at the end of the text, though old ones may be among them.
  var own = List<Int>(), end = 0
  for at, token in reverse text_of(plain) {
    if own.size < taken.size and token == taken[taken.size - 1 - own.size] { own.push(at) }
  }

  ledger = ledger_of(plain)
  for index, edit word in @words {
    was = copy word
    if ledger.entries.get(index - ledger.forgotten) is some(entry) {
      word.reading = entry.reading
      end += entry.reading.size

      // Which of several tokens starts the word is left to the examples.
      if word.reading.size > 1 { word.last_start = entry.heard_from }
      if word.reading is [only] { word.last_start = only.start }
      if word.reading.map(token => token.end).max() is some(latest) { word.last_end = latest }
    }

    is_heard = if word.reading.is_empty() {
      from <= word.last_start + 50ms
    } else {
      index >= ledger.forgotten and own.any(at => end - word.reading.size <= at < end)
    }

    if not was.is_held() { word.began = now }
    if line_of(word.reading) != line_of(was.reading) {
      (word.guesses, word.since) = (1, now)
    } else if is_heard {
      word.guesses += 1
    }
  }
}

fn Model.held_indexes(self) -> List<Size> {
  List.filled_by(@words.size, i => Size(i)).filter(i => @words[i].is_held())
}

fn Model.group_of(self, index: Size) -> List<Size> {
  var group: List<Size> = [index]
  held = @held_indexes()
  while held.first_where(other => {
    not group.has(other)
      and group.any(member => @are_linked(min(member, other), max(member, other)))
  }) is some(linked) {
    group.push(linked)
  }

  group
}

fn Model.are_linked(self, earlier: Int, later: Int) -> Bool {
  later == earlier + 1 or @words[earlier..later].all(word => not word.committed.is_boundary)
}

fn Model.reason(self, word: ModelWord, group: [Size], now: Duration, guess: Guess?) -> Reason? {
  if word.guesses >= @policy.correction_guesses and now >= word.since + @policy.correction_age {
    return :agreement
  }

  if guess?.is_final == true { return :final_guess }
  if guess?.final_until is some(until) and word.last_end <= until { return :final_guess }
  if group.any(i => now >= @words[i].began + @policy.max_delay) { return :max_delay }
  none
}

// What a call should return, given what it returns with nothing held. A tick has no guess.
fn Model.update(edit self, plain: Update, now: Duration, guess: Guess?) -> Update {
  var update = Update { ..plain, corrections: [], held: [] }
  for index in @held_indexes() {
    ModelWord { reading, guesses, since, .. } = @words[index]
    committed = @words[index].committed.text
    group = @group_of(index)
    if group.all(i => @reason(@words[i], group, now, guess) is not none)
        and @reason(@words[index], group, now, guess) is some(reason) {
      update.corrections.push(Correction { index, committed, reading, reason, guesses, since })
    } else {
      update.held.push(Held { index, committed, reading, guesses, since })
    }
  }

  for each in update.corrections { @words[each.index].shown = line_of(each.reading) }
  for token in plain.committed.map(each => each.token) {
    @words.push(ModelWord {
      committed: token,
      shown: token.text,
      reading: [token],
      last_start: token.start,
      last_end: token.end,
    })
  }

  update
}

// What a recognizer makes of the i-th 300 ms: the word, a respelling, two halves, or nothing.
fn rendering(i: Int, edit rng: random.Rng) -> List<Token> {
  (start, end) = (300ms * i + 10ms * rng.below(7), 300ms * (i + 1))
  word = Token { text: "w{i % 5}", start, end, is_boundary: rng.below(2) == 0 }
  match rng.below(6) {
    0 => []
    1 => [Token { ..word, text: "x{i}" }]
    2 => [
      Token { ..word, text: "y", end: end - 150ms },
      Token { ..word, text: "z", start: end - 150ms },
    ]
    else => [word]
  }
}

fn compare_with_model(seed: u64) {
  var rng = random.new(seed)
  plain_policy = Policy {
    guesses: 1 + rng.below(2),
    min_age: 0s,
    max_delay: 500ms * rng.below(8),
    max_shift: 500ms * rng.below(2),
  }

  policy = Policy {
    ..plain_policy,
    correction_guesses: 1 + rng.below(4),
    correction_age: 200ms * rng.below(4),
  }

  var settler = Settler.new(policy), plain = Settler.new(plain_policy), model = Model { policy }
  var parts = List<List<Token>>(), now = 0s, from = 0s
  window = each(1h, 2s, 900ms)
  is_partly_final = each(false, true)
  for _ in 0..60 {
    now += 50ms * rng.below(5)
    if rng.below(5) == 0 {
      expect settler.tick(now) == model.update(plain.tick(now), now, none)
      continue
    }

    while 300ms * parts.size < now { parts.push(rendering(parts.size, edit rng)) }
    for i in 0..parts.size {
      if rng.below(6) == 0 { parts[i] = rendering(i, edit rng) }
    }

    from = max(from, now - window)
    tokens = parts
      .flat_map(part => part)
      .filter(token => token.end > from and rng.below(30) > 0)
      .map(token => Token { ..token, start: max(token.start, from) })
    var guess = Guess { from, tokens, is_final: rng.below(20) == 0 }
    if is_partly_final and rng.below(3) == 0 {
      guess.final_until = 150ms * rng.below(2 * parts.size + 2) - 1ms * rng.below(2)
    }

    taken = tokens[left_out_by(plain, guess)..]
    at_once = plain.offer(guess, now)
    model.hear(plain, taken, from, now)
    expect at_once.held == []
    expect settler.offer(guess, now) == model.update(at_once, now, guess)

    // Some final guesses end a segment.
    if guess.is_final and rng.below(2) == 0 { from = 300ms * parts.size }
  }
}

test "held corrections agree with the model, and change no other word" (seed: u64) {
  compare_with_model(seed)
}

test "held corrections agree with the model when the guess has a token just like one that's kept" {
  compare_with_model(4509477853371899511)
}
