import random
import ./core/helpers { line_of, spoken, timed }
import ./tests/session { Session, agreed_on, by_count, on_the_mat, quick, shown }

test "words commit as the guesses agree on them" {
  var session = Session.new(by_count)
  expect shown(session.say(0s, "I scream")) == "| I scream"
  expect shown(session.say(0s, "I stream the")) == "I | stream the"
  expect shown(session.say(0s, "I stream the game")) == "stream the | game"
  expect shown(session.say(0s, "I stream the games live", is_final: true)) == "games live |"
}

test "each committed token has its index and its reason" {
  var session = Session.new(Policy { ..by_count, max_delay: 1s })
  _ = session.say(0s, "a")
  first = session.say(1600ms, "a b c").committed
  last = session.say(1600ms, "a b d", is_final: true).committed
  expect (first + last).map(each => (each.index, each.reason))
    == [(0, :agreement), (1, :max_delay), (2, :final_guess)]
}

test "a word keeps its record while the ones before it change" {
  var session = Session.new(by_count)
  _ = session.say(1s, "a cat")
  expect shown(session.say(2s, "the big cat")) == "| the big cat"
  expect session.settler.tentative.map(each => (each.guesses, each.since))
    == [(1, 2s), (1, 2s), (2, 1s)]
}

test "a word starts again if it misses a guess or changes at all" {
  var session = Session.new(by_count)
  _ = session.say(0s, "cat")
  _ = session.say(0s, each("", "bat", "Cat", "cat."))
  expect shown(session.say(0s, "cat")) == "| cat"
}

test "a word that's said twice has to earn its agreement twice" {
  var session = Session.new(by_count)
  _ = session.say(0s, "very")
  expect shown(session.say(0s, "very very")) == "very | very"
  expect shown(session.say(0s, "very very very")) == "very | very"
}

test "a word that changes with every guess commits at its maximum delay" {
  var session = Session.new(Policy { ..by_count, max_delay: 2s })
  expect shown(session.say(1s, "their cat")) == "| their cat"
  expect shown(session.say(2s, "there cat")) == "| there cat"
  expect shown(session.say(2300ms, "they're cat")) == "they're cat |"
}

test "a tick adds age and delay, but no agreement" {
  var session = Session.new()
  _ = session.say(1s, "a")
  expect shown(session.say(1100ms, "a b")) == "| a b"
  expect shown(session.tick(1500ms)) == "a | b"
  expect shown(session.tick(4599ms)) == "| b"
  expect shown(session.tick(4600ms)) == "b |"
}

test "the parts of a word commit together" {
  var session = Session.new(by_count)
  tokens =
    spoken("so un like ly").map(each => { Token { ..each, is_boundary: each.text is "so" | "ly" } })

  _ = session.offer(0s, tokens[..3])
  expect shown(session.offer(0s, tokens)) == "so | un like ly"
  expect shown(session.offer(0s, tokens)) == "un like ly |"
}

test "a call from the past and a backward span are refused" {
  var session = Session.new(by_count)
  _ = session.say(2s, "a")
  expect session.say(1s, "a") fails :time_went_back(2s)
  expect session.tick(1s) fails :time_went_back(2s)

  tokens = spoken("a") + [Token { text: "b", start: 2s, end: 1s }]
  expect session.offer(3s, tokens) fails :span_is_backward(1)
  expect shown(session.say(2s, "a b")) == "a | b"
}

test "what the window has passed is forgotten" {
  var session = Session.new(by_count)
  for i in 0..1000 {
    _ = session.say(0s, "w{i} w{i + 1}", from: 300ms * i, is_final: true)
  }

  expect session.settler.ledger.count() == 1001 and session.settler.ledger.entries.size == 4
}

test "a guess that reaches back before the window is refused" {
  var session = Session.new(by_count)
  _ = session.say(0s, "a", from: 1s)
  expect session.say(0s, "a") fails :window_went_back(1s)
  expect session.offer(0s, spoken("a"), from: 1s) fails :span_is_before_window(0)
}

test "the word that ends last needn't be the last one, nor still be remembered" {
  var session = agreed_on(timed("hum 0-2000, a 100-200, b 1200-1500"))

  // It's forgotten only if it has been deleted, since a guess could otherwise hear it again.
  is_deleted = each(false, true)
  if is_deleted { _ = session.hear(2s, "a 100-200, b 1200-1500") }
  _ = session.hear(2s, "b 1200-1500", from: 1100ms, is_final: true)
  expect session.settler.ledger.forgotten == if is_deleted { 2 } else { 0 }
  expect shown(session.hear(2s, "b 1500-1800", from: 1500ms)) == "|"
}

test "a committed word that the window cuts isn't deleted" {
  var session = agreed_on(timed(on_the_mat))
  expect shown(session.hear(1200ms, "map 600-900, today 900-1200", from: 400ms))
    == "| today [2 mat>map]"
}

test "a word that's wholly inside the window can still be deleted" {
  var session = agreed_on(timed(on_the_mat))
  expect shown(session.hear(1200ms, "the 300-600, today 900-1200", from: 100ms))
    == "| today [2 mat>]"
}

test "a cut word is corrected by what's in its time, in that guess or a later one" {
  var session = agreed_on(timed("on 0-300, the 300-600"))
  if each(false, true) { expect shown(session.hear(1s, "", from: 400ms)) == "|" }
  expect shown(session.hear(1s, "a {each("399-600", "400-651")}, mat 600-900", from: 400ms))
    == "| mat [1 the>a]"
}

test "a cut word keeps its reading when only a later guess lacks it" {
  var session = agreed_on(timed(on_the_mat))
  _ = session.hear(
    1s,
    "{each("the 300-600", "the 400-600", "a 400-600")}, mat 600-900",
    from: 400ms,
  )
  expect shown(session.hear(1s, "map 600-900", from: each(400ms, 420ms))) == "| [2 mat>map]"
}

test "a cut word keeps all of a reading that has several parts" {
  var session = agreed_on(timed("recognize 0-900, speech 900-1200"))
  _ = session.say(1s, "wreck a nice speech")
  expect shown(session.hear(1s, "beach 900-1200", from: each(100ms, 400ms))) == "| [1 speech>beach]"
}

test "a word isn't cut when only an insertion before it is" {
  var session = agreed_on(timed("cat 300-600"))
  _ = session.say(1s, "big cat")
  expect shown(session.hear(1s, "sat 600-900", from: 100ms)) == "| sat [0 cat>big]"
}

test "a part of a cut reading isn't kept ahead of a word that comes before it" {
  var session = agreed_on(timed("cat 600-900"))
  _ = session.say(1s, "the _ bat")
  expect shown(session.hear(1s, "big 300-600", from: 300ms)) == "| [0 cat>the big]"
}

test "a cut word that has only moved isn't repeated" {
  (next, start) = each(("", 650ms), ("mat 600-900", 650ms), ("mat 600-900", 3s))
  var session = agreed_on(timed("on 0-300, the 300-600"), timed(next))
  tokens = spoken(each("the mat", "on the mat"), start)
  update = session.offer(1s, tokens, from: 400ms, is_final: true)
  expect update.committed.map(each => each.token.text) == ["mat"]
}

test "without its next word, a cut word can come back up to max_shift after its end" {
  var session = agreed_on(timed("on 0-300, the 300-600"))
  start = each(1100, 1101, 3000)
  expect shown(session.hear(1s, "the {start}-3300, mat 3300-3600", from: 400ms))
    == if start == 1100 { "| mat" } else { "| the mat" }
}

test "a cut word that comes back later than max_shift is new, even with the word before it" {
  var session = agreed_on(timed("on 0-300, the 300-600"))
  expect shown(session.hear(1s, "on 3000-3300, the 3300-3600", from: each(400ms, 600ms)))
    == "| on the"
}

test "a later word with the same text isn't taken for a cut one" {
  var session = agreed_on(timed(on_the_mat))
  (line, expected) = each(
    ("map 600-900, the 900-1200", "| the [2 mat>map]"),
    ("rug 600-900, by 900-1200, the 1200-1500", "| by the [2 mat>rug]"),
  )
  expect shown(session.hear(1500ms, line, from: 400ms)) == expected
}

test "the window can cut the first of two equal words" {
  guess = "no 600-900, more 900-1200"
  var session = agreed_on(timed("oh 0-300, no 300-600, no 600-900"))
  expect shown(session.hear(1s, guess, from: 400ms)) == "| more"
  session = agreed_on(timed("oh 0-300, no 300-600"), timed("no 600-900"))
  expect shown(session.hear(1s, guess, from: 400ms)) == "no | more"
}

test "a word that's respelled where it stands isn't released twice, wherever the window cuts it" {
  var session = Session.new(quick)
  is_committed = each(false, true)
  for _ in 0..if is_committed { 2 } else { 1 } { _ = session.hear(1s, "on 0-300, their 300-600") }
  expect shown(
    session.hear(1s, "there 300-600, mat 600-900", from: each(400ms, 500ms), is_final: true)
  ) == if is_committed { "mat | [1 their>there]" } else { "on there mat |" }
}

test "a tentative word that the window cuts isn't lost" {
  var session = Session.new(quick)
  _ = session.hear(600ms, "the 0-300, cat 300-600")

  tokens = timed("sat 600-900, down 900-1200")
  update = session.offer(1200ms, tokens, from: 400ms, is_final: true)
  expect shown(update) == "the cat sat down |"
  expect update.committed.all(each => each.reason == :final_guess)
}

test "a cut tentative word gains no guess, and is still kept once it has committed" {
  var session = Session.new(quick)
  _ = session.hear(600ms, "cat 300-600")
  for _ in 0..2 {
    expect shown(session.hear(1s, "sat 600-900", from: 400ms)) == "| cat sat"
  }

  expect session.settler.tentative.map(each => (each.guesses, each.since)) == [(1, 600ms), (2, 1s)]
  expect shown(session.tick(4600ms)) == "cat sat |"
  expect shown(session.hear(5s, "sad 600-900", from: 400ms)) == "| [1 sat>sad]"
}

test "a word that takes the time of a cut one isn't kept in its stead" {
  var session = Session.new(Policy { guesses: 9 })
  _ = session.hear(1s, "cat 300-600, sat 600-900")
  expect shown(session.hear(1s, "sat 400-800, down 800-1200", from: 400ms)) == "| cat sat down"
  expect shown(session.hear(1s, "town 800-1200", from: 400ms)) == "| cat town"
}

const we_recognize = "we 0-300, recognize 300-1200"
const the_cat_sat = "the 0-300, cat 300-600, sat 600-900"

test "a scrap of a cut word isn't released" {
  var session = agreed_on(timed(we_recognize), now: 1200ms)
  tokens = timed("nice 900-1200, speech 1200-1600")
  update = session.offer(1700ms, tokens, from: 900ms, is_final: true)
  expect shown(update) == "speech |" and update.committed[0].index == 2
}

test "a scrap doesn't replace its word" {
  var session = agreed_on(timed(the_cat_sat))
  expect shown(session.hear(1200ms, "at 400-600, sat 600-900, down 900-1200", from: 400ms))
    == "| down"

  tokens = timed("it 500-620, sat 620-900, down 900-1200")
  update = session.offer(1300ms, tokens, from: 500ms)
  expect shown(update) == "down |" and update.committed[0].reason == :agreement
}

test "a word stays cut after it's heard from the start of the window" {
  var session = agreed_on(timed(we_recognize), now: 1200ms)
  expect shown(session.hear(1600ms, "recognize 700-1200, speech 1200-1600", from: 700ms))
    == "| speech"

  tokens = timed("a 700-900, nice 900-1200, speech 1200-1600")
  update = session.offer(1700ms, tokens, from: 700ms)
  expect shown(update) == "speech |" and update.committed[0].reason == :agreement
}

test "a respelling of all of a word isn't a scrap, and nor is another word that has moved" {
  (from, line, expected) = each(
    (400ms, "cap 300-600, sat 600-900", "| [1 cat>cap]"),
    (350ms, "cap 350-600, sat 600-900", "| [1 cat>cap]"),
    (400ms, "sat 400-640, down 640-940", "| down"),
  )
  var session = agreed_on(timed(the_cat_sat))
  expect shown(session.hear(1200ms, line, from)) == expected
}

test "a scrap neither replaces a tentative word nor counts toward it" {
  var session = Session.new(quick)
  _ = session.hear(600ms, "the 0-300, cat 300-600")
  expect shown(session.hear(1200ms, "at 400-600, sat 600-900", from: 400ms)) == "| the cat sat"
  expect session.settler.tentative.all(each => each.guesses == 1)

  update = session.tick(4600ms)
  expect shown(update) == "the cat | sat"
    and update.committed.all(each => each.reason == :max_delay)
}

test "a tentative word stays cut when it's renumbered, respelled or committed" {
  var session = Session.new(Policy { guesses: 9 })
  _ = session.hear(1s, "cat 300-600")
  (line, text) = each(("uh 390-420, cat 420-600", "uh cat"), ("cap 380-600", "cap"))
  _ = session.hear(1s, line, from: 400ms)
  if each(false, true) { expect shown(session.tick(5s)) == "{text} |" }
  expect not shown(session.hear(5s, "it 450-600, sat 600-900", from: 400ms)).contains("it")
}

test "a word has scraps when it has been respelled, split or deleted" {
  var session = agreed_on(timed(we_recognize), now: 1200ms)
  reading = each(", recognise 300-1200", ", wreck 300-600, a 600-900, nice 900-1200", "")
  _ = session.hear(2s, "we 0-300{reading}")
  expect shown(session.hear(2s, "ice 800-1200, speech 1200-1600", from: 500ms)) == "| speech"
}

test "a word that was inserted in a reading has scraps, but the one after it doesn't" {
  var session = agreed_on(timed("cat 300-600"))
  _ = session.say(1s, "big cat")
  if each(false, true) {
    _ = session.hear(1s, "big 100-300, cat 300-600", from: 100ms)
  }

  expect shown(session.hear(1s, "pig 100-300, bat 300-600", from: 100ms)) == "| [0 cat>big bat]"
}

test "a scrap goes by where its word was last heard to end" {
  var session = agreed_on(timed(we_recognize), now: 1200ms)
  end = each(1000, 1400)
  _ = session.hear(2s, "recognize 700-{end}", from: 700ms)
  expect shown(session.hear(2s, "ice 1000-1400", from: 700ms)).contains("ice") == (end == 1000)
}

test "a word that was first heard across `from` is kept by a scrap, and can still be deleted" {
  var session = Session.new(quick)
  _ = session.hear(1s, "cat 300-600", from: 400ms)
  (scrap, expected) = each(("at 400-600, ", "| cat sat"), ("", "| sat"))
  expect shown(session.hear(1s, "{scrap}sat 600-900", from: 400ms)) == expected
}

test "a scrap is still one when its guess has displaced the word, and is sent again" {
  var session = Session.new(quick)
  _ = session.hear(1s, "cat 300-600")
  for expected in ["sat |", "|"] {
    expect shown(session.hear(1s, "a 400-450, sat 450-700", from: 400ms, is_final: true))
      == expected
  }
}

test "a scrap is still one when its guess has displaced the word that showed that it hadn't moved" {
  var session = Session.new(Policy { guesses: 1, min_age: 0s, max_shift: 0s })
  for line in ["c 0-0", "a 300-300, c 300-400, b 0-500"] { _ = session.hear(0s, line) }
  line = "a 100-100, a 100-100, c 400-400"
  _ = session.hear(0s, line, from: 100ms, is_final: true)
  expect shown(session.hear(0s, line, from: 100ms, is_final: true)) == "|"
}

test "a misheard word that lands on a cut one isn't a scrap, if the guess has moved" {
  var session = agreed_on(timed("{the_cat_sat}, down 900-1200"), now: 1200ms)
  expect shown(session.hear(2s, "sad 400-600, down 600-900", from: 400ms)) == "| [2 sat>sad]"
}

test "a new word with an old one's text doesn't show that the guess has moved" {
  var session = agreed_on(timed(we_recognize), now: 1200ms)
  expect shown(session.hear(2s, "nice 900-1200, we 1200-1500", from: 900ms)) == "| we"
}

// A slow model of held corrections, from the tickets' words. It remembers every committed word.
data ModelWord {
  committed: Token,
  shown: Text,
  reading: List<Token>,
  last_start: Duration,
  last_end: Duration,
  // These mean nothing unless the word is held.
  guesses: Count = 1,
  since: Duration = 0s,
  began: Duration = 0s,
}

fn ModelWord.is_held(self) -> Bool { line_of(@reading) != @shown }

data Model { policy: Policy, words: List<ModelWord> = [] }

// `plain` holds nothing, and has just taken these tokens of a guess.
fn Model.hear(edit self, plain: Settler, taken: [Token], from: Duration, now: Duration) {
  // They're at the end of the text, though old ones may be among them.
  var own = List<Int>(), end = 0
  for at, token in reverse plain.heard() {
    if own.size < taken.size and token == taken[taken.size - 1 - own.size] { own.push(at) }
  }

  for index, edit word in @words {
    was = copy word
    if plain.ledger.entries.get(index - plain.ledger.forgotten) is some(entry) {
      word.reading = entry.reading
      end += entry.reading.size

      // Which of several tokens starts the word is left to the examples.
      if word.reading.size > 1 { word.last_start = entry.heard_from }
      if word.reading is [only] { word.last_start = only.start }
      if word.reading.map(token => token.end).max() is some(latest) { word.last_end = latest }
    }

    is_heard = if word.reading.is_empty() {
      from <= word.last_start + 50ms
    } else {
      index >= plain.ledger.forgotten and own.any(at => end - word.reading.size <= at < end)
    }

    if not was.is_held() { word.began = now }
    if line_of(word.reading) != line_of(was.reading) {
      (word.guesses, word.since) = (1, now)
    } else if is_heard {
      word.guesses += 1
    }
  }
}

fn Model.held_indexes(self) -> List<Size> {
  List.filled_by(@words.size, i => Size(i)).filter(i => @words[i].is_held())
}

fn Model.group_of(self, index: Size) -> List<Size> {
  var group: List<Size> = [index]
  held = @held_indexes()
  while held.first_where(other => {
    not group.has(other)
      and group.any(member => @are_linked(min(member, other), max(member, other)))
  }) is some(linked) {
    group.push(linked)
  }

  group
}

fn Model.are_linked(self, earlier: Int, later: Int) -> Bool {
  later == earlier + 1 or @words[earlier..later].all(word => not word.committed.is_boundary)
}

fn Model.reason(self, word: ModelWord, group: [Size], now: Duration, guess: Guess?) -> Reason? {
  if word.guesses >= @policy.correction_guesses and now >= word.since + @policy.correction_age {
    return :agreement
  }

  if guess?.is_final == true { return :final_guess }
  if guess?.final_until is some(until) and word.last_end <= until { return :final_guess }
  if group.any(i => now >= @words[i].began + @policy.max_delay) { return :max_delay }
  none
}

// What a call should return, given what it returns with nothing held. A tick has no guess.
fn Model.update(edit self, plain: Update, now: Duration, guess: Guess?) -> Update {
  var update = Update { ..plain, corrections: [], held: [] }
  for index in @held_indexes() {
    ModelWord { reading, guesses, since, .. } = @words[index]
    committed = @words[index].committed.text
    group = @group_of(index)
    if group.all(i => @reason(@words[i], group, now, guess) is not none)
        and @reason(@words[index], group, now, guess) is some(reason) {
      update.corrections.push(Correction { index, committed, reading, reason, guesses, since })
    } else {
      update.held.push(Held { index, committed, reading, guesses, since })
    }
  }

  for each in update.corrections { @words[each.index].shown = line_of(each.reading) }
  for token in plain.committed.map(each => each.token) {
    @words.push(ModelWord {
      committed: token,
      shown: token.text,
      reading: [token],
      last_start: token.start,
      last_end: token.end,
    })
  }

  update
}

// What a recognizer makes of the i-th 300 ms: the word, a respelling, two halves, or nothing.
fn rendering(i: Int, edit rng: random.Rng) -> List<Token> {
  (start, end) = (300ms * i + 10ms * rng.below(7), 300ms * (i + 1))
  word = Token { text: "w{i % 5}", start, end, is_boundary: rng.below(2) == 0 }
  match rng.below(6) {
    0 => []
    1 => [Token { ..word, text: "x{i}" }]
    2 => [
      Token { ..word, text: "y", end: end - 150ms },
      Token { ..word, text: "z", start: end - 150ms },
    ]
    else => [word]
  }
}

fn compare_with_model(seed: u64) {
  var rng = random.new(seed)
  plain_policy = Policy {
    guesses: 1 + rng.below(2),
    min_age: 0s,
    max_delay: 500ms * rng.below(8),
    max_shift: 500ms * rng.below(2),
  }

  policy = Policy {
    ..plain_policy,
    correction_guesses: 1 + rng.below(4),
    correction_age: 200ms * rng.below(4),
  }

  var settler = Settler.new(policy), plain = Settler.new(plain_policy), model = Model { policy }
  var parts = List<List<Token>>(), now = 0s, from = 0s
  window = each(1h, 2s, 900ms)
  is_partly_final = each(false, true)
  for _ in 0..60 {
    now += 50ms * rng.below(5)
    if rng.below(5) == 0 {
      expect settler.tick(now) == model.update(plain.tick(now), now, none)
      continue
    }

    while 300ms * parts.size < now { parts.push(rendering(parts.size, edit rng)) }
    for i in 0..parts.size {
      if rng.below(6) == 0 { parts[i] = rendering(i, edit rng) }
    }

    from = max(from, now - window)
    tokens = parts
      .flat_map(part => part)
      .filter(token => token.end > from and rng.below(30) > 0)
      .map(token => Token { ..token, start: max(token.start, from) })
    var guess = Guess { from, tokens, is_final: rng.below(20) == 0 }
    if is_partly_final and rng.below(3) == 0 {
      guess.final_until = 150ms * rng.below(2 * parts.size + 2) - 1ms * rng.below(2)
    }

    taken = tokens[plain.left_out(guess)..]
    at_once = plain.offer(guess, now)
    model.hear(plain, taken, from, now)
    expect at_once.held == []
    expect settler.offer(guess, now) == model.update(at_once, now, guess)

    // Some final guesses end a segment.
    if guess.is_final and rng.below(2) == 0 { from = 300ms * parts.size }
  }
}

test "held corrections agree with the model, and change no other word" (seed: u64) {
  compare_with_model(seed)
}

test "held corrections agree with the model when the guess has a token just like one that's kept" {
  compare_with_model(4509477853371899511)
}

type Tenths = Int where 0 <= it <= 12
type Spelling = a | b | c

data Piece { spelling: Spelling, start: Tenths, length: Tenths }
data Draft { slide: Tenths, pieces: List<Piece>, is_final: Bool }

test "after any guesses, one that only respells a committed word releases none" (
  drafts: List<Draft>,
  choice: u8,
  spelling: Spelling?,
) {
  var settler = Settler.new(by_count), from = 0s
  for Draft { slide, pieces, is_final } in drafts {
    from += 100ms * slide
    tokens = pieces.map(piece => {
      start = from + 300ms * (piece.start - 1)
      Token { text: piece.spelling.name, start, end: max(start, from) + 100ms * piece.length }
    })

    _ = settler.offer(Guess { from, tokens, is_final }, 0s)
    words = settler.ledger.entries
      .filter(entry => entry.reading.size == 1)
      .flat_map(entry => entry.reading)
      .filter(word => tokens.count(token => token == word) == 1)
      .filter(word => settler.heard().count(token => token == word) == 1)
    if words.is_empty() { continue }

    word = words[Int(choice) % words.size]
    respelled = tokens.map(token => if token == word {
      Token { ..token, text: spelling?.name else "z" }
    } else {
      token
    })

    // If the new spelling is a scrap, the guess is taken to lack the word instead.
    guess = Guess { from, tokens: respelled }
    if settler.left_out(guess) != settler.left_out(Guess { from, tokens }) { continue }

    // One that's taken at its word can free what other readings have, but not the respelling.
    if from == 0s and settler.ledger.is_confirmed_by(respelled) {
      expect tokens.find(word) is some(at) and at < settler.ledger.entries.size
      continue
    }

    var next = copy settler
    update = next.offer(guess, 0s)
    expect update.committed.size + update.tentative.size <= settler.tentative.size
  }
}
