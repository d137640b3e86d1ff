import random
import ./core/helpers { line_of, spoken, timed }
import ./tests/session { Session, agreed_on, by_count, on_the_mat, quick, shown }

test "words commit as the guesses agree on them" {
  var session = Session.new(by_count)
  expect shown(session.say(0s, "I scream")) == "| I scream"
  expect shown(session.say(0s, "I stream the")) == "I | stream the"
  expect shown(session.say(0s, "I stream the game")) == "stream the | game"
  expect shown(session.say(0s, "I stream the games live", is_final: true)) == "games live |"
}

test "each committed token has its index and its reason" {
  var session = Session.new(Policy { ..by_count, max_delay: 1s })
  _ = session.say(0s, "a")
  first = session.say(1600ms, "a b c").committed
  last = session.say(1600ms, "a b d", is_final: true).committed
  expect (first + last).map(each => (each.index, each.reason))
    == [(0, :agreement), (1, :max_delay), (2, :final_guess)]
}

test "a word keeps its record while the ones before it change" {
  var session = Session.new(by_count)
  _ = session.say(1s, "a cat")
  expect shown(session.say(2s, "the big cat")) == "| the big cat"
  expect session.settler.tentative.map(each => (each.guesses, each.since))
    == [(1, 2s), (1, 2s), (2, 1s)]
}

test "a word starts again if it misses a guess or changes at all" {
  var session = Session.new(by_count)
  _ = session.say(0s, "cat")
  _ = session.say(0s, each("", "bat", "Cat", "cat."))
  expect shown(session.say(0s, "cat")) == "| cat"
}

test "a word that's said twice has to earn its agreement twice" {
  var session = Session.new(by_count)
  _ = session.say(0s, "very")
  expect shown(session.say(0s, "very very")) == "very | very"
  expect shown(session.say(0s, "very very very")) == "very | very"
}

test "a word that changes with every guess commits at its maximum delay" {
  var session = Session.new(Policy { ..by_count, max_delay: 2s })
  expect shown(session.say(1s, "their cat")) == "| their cat"
  expect shown(session.say(2s, "there cat")) == "| there cat"
  expect shown(session.say(2300ms, "they're cat")) == "they're cat |"
}

test "a tick adds age and delay, but no agreement" {
  var session = Session.new()
  _ = session.say(1s, "a")
  expect shown(session.say(1100ms, "a b")) == "| a b"
  expect shown(session.tick(1500ms)) == "a | b"
  expect shown(session.tick(4599ms)) == "| b"
  expect shown(session.tick(4600ms)) == "b |"
}

test "the parts of a word commit together" {
  var session = Session.new(by_count)
  tokens =
    spoken("so un like ly").map(each => { Token { ..each, is_boundary: each.text is "so" | "ly" } })

  _ = session.offer(0s, tokens[..3])
  expect shown(session.offer(0s, tokens)) == "so | un like ly"
  expect shown(session.offer(0s, tokens)) == "un like ly |"
}

test "a call from the past and a backward span are refused" {
  var session = Session.new(by_count)
  _ = session.say(2s, "a")
  expect session.say(1s, "a") fails :time_went_back(2s)
  expect session.tick(1s) fails :time_went_back(2s)

  tokens = spoken("a") + [Token { text: "b", start: 2s, end: 1s }]
  expect session.offer(3s, tokens) fails :span_is_backward(1)
  expect shown(session.say(2s, "a b")) == "a | b"
}

test "what the window has passed is forgotten" {
  var session = Session.new(by_count)
  for i in 0..1000 {
    _ = session.say(0s, "w{i} w{i + 1}", from: 300ms * i, is_final: true)
  }

  expect session.settler.ledger.count() == 1001 and session.settler.ledger.entries.size == 4
}

test "a guess that reaches back before the window is refused" {
  var session = Session.new(by_count)
  _ = session.say(0s, "a", from: 1s)
  expect session.say(0s, "a") fails :window_went_back(1s)
  expect session.offer(0s, spoken("a"), from: 1s) fails :span_is_before_window(0)
}

test "the word that ends last needn't be the last one, nor still be remembered" {
  var session = agreed_on(timed("hum 0-2000, a 100-200, b 1200-1500"))

  // It's forgotten only if it has been deleted, since a guess could otherwise hear it again.
  is_deleted = each(false, true)
  if is_deleted { _ = session.hear(2s, "a 100-200, b 1200-1500") }
  _ = session.hear(2s, "b 1200-1500", from: 1100ms, is_final: true)
  expect session.settler.ledger.forgotten == if is_deleted { 2 } else { 0 }
  expect shown(session.hear(2s, "b 1500-1800", from: 1500ms)) == "|"
}

// A slow model of held corrections, from the tickets' words. It remembers every committed word.
data ModelWord {
  committed: Token,
  shown: Text,
  reading: List<Token>,
  last_start: Duration,
  last_end: Duration,
  // These mean nothing unless the word is held.
  guesses: Count = 1,
  since: Duration = 0s,
  began: Duration = 0s,
}

fn ModelWord.is_held(self) -> Bool { line_of(@reading) != @shown }

data Model { policy: Policy, words: List<ModelWord> = [] }

// `plain` holds nothing, and has just taken these tokens of a guess.
fn Model.hear(edit self, plain: Settler, taken: [Token], from: Duration, now: Duration) {
  // They're at the end of the text, though old ones may be among them.
  var own = List<Int>(), end = 0
  for at, token in reverse plain.heard() {
    if own.size < taken.size and token == taken[taken.size - 1 - own.size] { own.push(at) }
  }

  for index, edit word in @words {
    was = copy word
    if plain.ledger.entries.get(index - plain.ledger.forgotten) is some(entry) {
      word.reading = entry.reading
      end += entry.reading.size

      // Which of several tokens starts the word is left to the examples.
      if word.reading.size > 1 { word.last_start = entry.heard_from }
      if word.reading is [only] { word.last_start = only.start }
      if word.reading.map(token => token.end).max() is some(latest) { word.last_end = latest }
    }

    is_heard = if word.reading.is_empty() {
      from <= word.last_start + 50ms
    } else {
      index >= plain.ledger.forgotten and own.any(at => end - word.reading.size <= at < end)
    }

    if not was.is_held() { word.began = now }
    if line_of(word.reading) != line_of(was.reading) {
      (word.guesses, word.since) = (1, now)
    } else if is_heard {
      word.guesses += 1
    }
  }
}

fn Model.held_indexes(self) -> List<Size> {
  List.filled_by(@words.size, i => Size(i)).filter(i => @words[i].is_held())
}

fn Model.group_of(self, index: Size) -> List<Size> {
  var group: List<Size> = [index]
  held = @held_indexes()
  while held.first_where(other => {
    not group.has(other)
      and group.any(member => @are_linked(min(member, other), max(member, other)))
  }) is some(linked) {
    group.push(linked)
  }

  group
}

fn Model.are_linked(self, earlier: Int, later: Int) -> Bool {
  later == earlier + 1 or @words[earlier..later].all(word => not word.committed.is_boundary)
}

fn Model.reason(self, word: ModelWord, group: [Size], now: Duration, guess: Guess?) -> Reason? {
  if word.guesses >= @policy.correction_guesses and now >= word.since + @policy.correction_age {
    return :agreement
  }

  if guess?.is_final == true { return :final_guess }
  if guess?.final_until is some(until) and word.last_end <= until { return :final_guess }
  if group.any(i => now >= @words[i].began + @policy.max_delay) { return :max_delay }
  none
}

// What a call should return, given what it returns with nothing held. A tick has no guess.
fn Model.update(edit self, plain: Update, now: Duration, guess: Guess?) -> Update {
  var update = Update { ..plain, corrections: [], held: [] }
  for index in @held_indexes() {
    ModelWord { reading, guesses, since, .. } = @words[index]
    committed = @words[index].committed.text
    group = @group_of(index)
    if group.all(i => @reason(@words[i], group, now, guess) is not none)
        and @reason(@words[index], group, now, guess) is some(reason) {
      update.corrections.push(Correction { index, committed, reading, reason, guesses, since })
    } else {
      update.held.push(Held { index, committed, reading, guesses, since })
    }
  }

  for each in update.corrections { @words[each.index].shown = line_of(each.reading) }
  for token in plain.committed.map(each => each.token) {
    @words.push(ModelWord {
      committed: token,
      shown: token.text,
      reading: [token],
      last_start: token.start,
      last_end: token.end,
    })
  }

  update
}

// What a recognizer makes of the i-th 300 ms: the word, a respelling, two halves, or nothing.
fn rendering(i: Int, edit rng: random.Rng) -> List<Token> {
  (start, end) = (300ms * i + 10ms * rng.below(7), 300ms * (i + 1))
  word = Token { text: "w{i % 5}", start, end, is_boundary: rng.below(2) == 0 }
  match rng.below(6) {
    0 => []
    1 => [Token { ..word, text: "x{i}" }]
    2 => [
      Token { ..word, text: "y", end: end - 150ms },
      Token { ..word, text: "z", start: end - 150ms },
    ]
    else => [word]
  }
}

fn compare_with_model(seed: u64) {
  var rng = random.new(seed)
  plain_policy = Policy {
    guesses: 1 + rng.below(2),
    min_age: 0s,
    max_delay: 500ms * rng.below(8),
    max_shift: 500ms * rng.below(2),
  }

  policy = Policy {
    ..plain_policy,
    correction_guesses: 1 + rng.below(4),
    correction_age: 200ms * rng.below(4),
  }

  var settler = Settler.new(policy), plain = Settler.new(plain_policy), model = Model { policy }
  var parts = List<List<Token>>(), now = 0s, from = 0s
  window = each(1h, 2s, 900ms)
  is_partly_final = each(false, true)
  for _ in 0..60 {
    now += 50ms * rng.below(5)
    if rng.below(5) == 0 {
      expect settler.tick(now) == model.update(plain.tick(now), now, none)
      continue
    }

    while 300ms * parts.size < now { parts.push(rendering(parts.size, edit rng)) }
    for i in 0..parts.size {
      if rng.below(6) == 0 { parts[i] = rendering(i, edit rng) }
    }

    from = max(from, now - window)
    tokens = parts
      .flat_map(part => part)
      .filter(token => token.end > from and rng.below(30) > 0)
      .map(token => Token { ..token, start: max(token.start, from) })
    var guess = Guess { from, tokens, is_final: rng.below(20) == 0 }
    if is_partly_final and rng.below(3) == 0 {
      guess.final_until = 150ms * rng.below(2 * parts.size + 2) - 1ms * rng.below(2)
    }

    taken = tokens[plain.left_out(guess)..]
    at_once = plain.offer(guess, now)
    model.hear(plain, taken, from, now)
    expect at_once.held == []
    expect settler.offer(guess, now) == model.update(at_once, now, guess)

    // Some final guesses end a segment.
    if guess.is_final and rng.below(2) == 0 { from = 300ms * parts.size }
  }
}

test "held corrections agree with the model, and change no other word" (seed: u64) {
  compare_with_model(seed)
}

test "held corrections agree with the model when the guess has a token just like one that's kept" {
  compare_with_model(4509477853371899511)
}

type Tenths = Int where 0 <= it <= 12
type Spelling = a | b | c

data Piece { spelling: Spelling, start: Tenths, length: Tenths }
data Draft { slide: Tenths, pieces: List<Piece>, is_final: Bool }

test "after any guesses, one that only respells a committed word releases none" (
  drafts: List<Draft>,
  choice: u8,
  spelling: Spelling?,
) {
  var settler = Settler.new(by_count), from = 0s
  for Draft { slide, pieces, is_final } in drafts {
    from += 100ms * slide
    tokens = pieces.map(piece => {
      start = from + 300ms * (piece.start - 1)
      Token { text: piece.spelling.name, start, end: max(start, from) + 100ms * piece.length }
    })

    _ = settler.offer(Guess { from, tokens, is_final }, 0s)
    words = settler.ledger.entries
      .filter(entry => entry.reading.size == 1)
      .flat_map(entry => entry.reading)
      .filter(word => tokens.count(token => token == word) == 1)
      .filter(word => settler.heard().count(token => token == word) == 1)
    if words.is_empty() { continue }

    word = words[Int(choice) % words.size]
    respelled = tokens.map(token => if token == word {
      Token { ..token, text: spelling?.name else "z" }
    } else {
      token
    })

    // If the new spelling is a scrap, the guess is taken to lack the word instead.
    guess = Guess { from, tokens: respelled }
    if settler.left_out(guess) != settler.left_out(Guess { from, tokens }) { continue }

    // One that's taken at its word can free what other readings have, but not the respelling.
    if from == 0s and settler.ledger.is_confirmed_by(respelled) {
      expect tokens.find(word) is some(at) and at < settler.ledger.entries.size
      continue
    }

    var next = copy settler
    update = next.offer(guess, 0s)
    expect update.committed.size + update.tentative.size <= settler.tentative.size
  }
}
