// Committed words that are respelled where they stand. The times in the texts are in ms.

import random
import settled { Guess, Settler, Token, ledger_of, left_out_by, text_of }
import ../core/helpers { timed }
import ./session { Session, agreed_on, by_count, quick, shown }
import ./viewer { Viewer }

const want_to = "want 0-300, to 300-400"
const go_to_bed = "go 400-600, to 600-700, bed 700-1000"

test "a respelled word doesn't swallow the tentative ones" {
  var session = Session.new(quick)
  _ = session.hear(400ms, want_to)
  expect shown(session.hear(1s, "{want_to}, {go_to_bed}")) == "want to | go to bed"

  tokens = timed("want 0-300, two 300-400, {go_to_bed}")
  update = session.offer(1200ms, tokens)
  expect shown(update) == "go to bed | [1 to>two]"
  expect update.committed.all(each => each.reason == :agreement and each.since == 1s)
}

test "a respelled word doesn't swallow a new one with its old spelling, if times move a little" {
  var session = Session.new(quick)
  _ = session.hear(400ms, want_to)
  _ = session.hear(600ms, "{want_to}, go 400-600")
  expect shown(session.hear(1s, "want 20-310, two 310-420, go 420-590, to 590-700, bed 700-1000"))
    == "go | to bed [1 to>two]"
}

test "a word has kept its place if it moves by 50 ms, and no more" {
  start = each(450, 451)
  var session = agreed_on(timed(want_to), timed("go 400-600"))
  expect shown(session.hear(1s, "want 0-300, a 300-400, go {start}-650, to 650-700"))
    == if start == 450 { "go | to [1 to>a]" } else { "| [1 to>a go to]" }
}

test "words that are split, joined or dropped as well don't swallow the next ones" {
  (front, corrections) = each(
    ("wanna 0-400", "[0 want>wanna] [1 to>]"),
    ("want 0-300, t 300-350, oo 350-400", "[1 to>t oo]"),
    ("won't 0-300, two 300-400", "[0 want>won't] [1 to>two]"),
    ("two 300-400", "[0 want>] [1 to>two]"),
  )
  var session = agreed_on(timed(want_to), timed(go_to_bed))
  expect shown(session.hear(1s, "{front}, {go_to_bed}")) == "go to bed | {corrections}"
}

test "a word that's kept in its place keeps its record when the one before it changes too" {
  var session = agreed_on(timed(want_to), timed("goo 400-600, to 600-700"))
  expect shown(session.hear(1s, "want 0-300, a 300-400, {go_to_bed}")) == "| go to bed [1 to>a]"
  expect session.settler.tentative.map(each => each.guesses) == [1, 2, 1]
}

test "a committed word that's kept in its place protects the new words too" {
  var session = agreed_on(timed("{want_to}, go 400-600"))
  expect shown(session.hear(1s, "want 0-300, a 300-400, {go_to_bed}")) == "| to bed [1 to>a]"
}

test "with no word after it that's kept, a word is respelled if the spellings are close" {
  var session = agreed_on(timed(want_to), timed(each("", "goo 400-600")))
  expect shown(session.hear(1s, "want 0-300, two 300-400, {go_to_bed}")) == "| go to bed [1 to>two]"
}

test "a word stays respelled when its old spelling turns up in a later guess" {
  var session = agreed_on(timed(want_to))
  expect shown(session.hear(1s, "want 0-300, two 300-400")) == "| [1 to>two]"
  expect shown(session.hear(1s, "want 0-300, two 300-400, {go_to_bed}")) == "| go to bed"
}

test "the last committed word isn't repeated when an insertion takes its place" {
  inserted = each("big", "big old", "fat")
  var session = agreed_on(timed("the 0-300, cat 300-600"), timed(each("", "sat 600-900")))
  expect shown(session.say(1s, "the {inserted} cat")) == "| [1 cat>{inserted} cat]"
}

test "a committed word that moves into the place of an equal one isn't repeated" {
  var session = agreed_on(timed("four 0-300, five 300-600"), timed("five 600-900"))
  expect shown(session.say(1s, "_ for five five")) == "five | [0 four>for]"
}

test "a committed word isn't repeated when one before it is respelled, and the guess has moved" {
  var session = agreed_on(
    timed("one 0-300, two 300-600, two 600-900, six 900-1200"),
    timed("two 1200-1500, six 1500-1800"),
  )
  expect shown(session.say(1s, "_ _ one two won six two six six")).starts_with("two six | six [")
}

test "a committed word that leaves its place empty and follows a tentative one isn't repeated" {
  var session = agreed_on(timed("a 0-300, b 300-600"), timed("c 600-900"))
  expect shown(session.say(1s, "a _ c b")) == "| [1 b>c b]"
}

test "words that all have one span aren't taken to have kept their places" {
  var session = agreed_on(timed("the 0-900, cat 0-900, saw 0-900"), timed("the 0-900"))
  expect shown(session.hear(1s, "the 0-900, bat 0-900, saw 0-900, a 0-900")) == "| a [1 cat>bat]"
}

test "a word can be respelled at the very start of a window" {
  var session = agreed_on(timed(want_to), timed(go_to_bed))
  expect shown(session.hear(1s, "two 300-400, {go_to_bed}", from: each(300ms, 360ms)))
    == "go to bed | [1 to>two]"
}

// The rest use a recognizer that keeps its words in their places, and respells committed ones. It
// has few words, so a later word often has the old spelling, or the new one.

const vocabulary: List<Text> = ["to", "two", "go"]

fn any_word(edit rng: random.Rng) -> Text { vocabulary[rng.below(vocabulary.size)] }

// Adds one to three words, of which some follow a pause.
fn speak(edit words: List<Token>, edit rng: random.Rng) {
  for _ in 0..=rng.below(3) {
    start = (words.last()?.end else 0s) + if rng.below(5) == 0 { 700ms } else { 0s }
    words.push(Token { text: any_word(edit rng), start, end: start + 100ms * (1 + rng.below(4)) })
  }
}

fn jittered(words: [Token], edit rng: random.Rng) -> List<Token> {
  words.map(word => {
    Token { ..word, start: word.start + 1ms * rng.below(51), end: word.end + 1ms * rng.below(51) }
  })
}

test "respelling a word corrects that word alone, and the others commit in their turn" (seed: u64) {
  var rng = random.new(seed), settler = Settler.new(by_count), viewer = Viewer {}
  var words = List<Token>()
  for _ in 0..12 {
    if not viewer.committed.is_empty() {
      at = viewer.committed.size - 1 - rng.below(min(viewer.committed.size, 4))
      words[at].text = any_word(edit rng)
    }

    heard_before = words.size
    speak(edit words, edit rng)
    viewer.apply(settler.offer(Guess { from: 0s, tokens: jittered(words, edit rng) }, 0s))

    expect viewer.committed.size == heard_before
    for at, reading in viewer.readings { expect reading == [words[at].text] }
  }
}

fn respell_several_at_once(seed: u64) {
  var rng = random.new(seed), settler = Settler.new(by_count), viewer = Viewer {}
  var words = List<Token>()
  for _ in 0..12 {
    heard_before = words.map(word => word.text)
    speak(edit words, edit rng)
    var tokens = copy words
    for at in 0..viewer.committed.size {
      if rng.below(3) == 0 { tokens[at].text = "wrong{rng.below(1000)}" }
    }

    viewer.apply(settler.offer(Guess { from: 0s, tokens }, 0s))
    expect viewer.committed == heard_before
    for at, reading in viewer.readings { expect reading == [tokens[at].text] }
  }
}

test "respelling several words at once corrects those alone, and the others commit in their turn" (
  seed: u64,
) {
  respell_several_at_once(seed)
}

test "a run in which one wrong spelling turns up in two places" {
  respell_several_at_once(281470682443360)
}

test "the word that's respelled can be the first of a window" (seed: u64) {
  // The window never has the first word, so no guess begins with all the committed texts.
  var rng = random.new(seed), settler = Settler.new(by_count), viewer = Viewer {}
  var words: List<Token> = [Token { text: "well", start: 0s, end: 300ms }]
  for _ in 0..3 {
    speak(edit words, edit rng)
    viewer.apply(settler.offer(Guess { from: 0s, tokens: words }, 0s))
  }

  first = 1 + rng.below(viewer.committed.size - 1)
  words[first].text = any_word(edit rng)
  from = words[first].start + 1ms * rng.below(100)
  viewer.apply(settler.offer(Guess { from, tokens: jittered(words[first..], edit rng) }, 0s))

  expect viewer.committed.size == words.size and viewer.tentative == []
  for at, reading in viewer.readings { expect reading == [words[at].text] }
}

test "a word that has grown since it committed isn't released twice when it's respelled" {
  var settler = Settler.new(), viewer = Viewer {}
  for end in [500, 1000, 2000] {
    tokens = timed("I 0-300, eight 300-{end}")
    viewer.apply(settler.offer(Guess { from: 0s, tokens }, 1ms * end))
  }

  tokens = timed("I 0-300, ate 300-2000")
  viewer.apply(settler.offer(Guess { from: 0s, tokens, is_final: true }, 2500ms))
  expect viewer == Viewer { committed: ["I", "eight"], readings: [["I"], ["ate"]] }
}

// A guess gives each word a pause before it and a length, whatever it had in the last.
fn retimed(words: [Token], edit rng: random.Rng) -> List<Token> {
  var tokens = List<Token>()
  for word in words {
    start = (tokens.last()?.end else 0s) + if rng.below(4) == 0 { 100ms * rng.below(9) } else { 0s }
    tokens.push(Token { ..word, start, end: start + 100ms * (1 + rng.below(20)) })
  }

  tokens
}

test "respelling a word where it was last heard only corrects it, however its span has changed" (
  seed: u64,
) {
  var rng = random.new(seed), settler = Settler.new(by_count), viewer = Viewer {}
  var words = List<Token>(), first = 0, from = 0s
  speak(edit words, edit rng)
  speak(edit words, edit rng)
  viewer.apply(settler.offer(Guess { from, tokens: words, is_final: true }, 0s))
  for draft in 0..8 {
    if from == 0s {
      words = retimed(words, edit rng)
      viewer.apply(settler.offer(Guess { from, tokens: words }, 0s))
    }

    // The last few guesses are those of a window, which starts at a word or in it.
    if draft >= 5 {
      first += rng.below(words.size - first)
      from = max(from, words[first].start + 50ms * rng.below(2))
    }

    at = first + rng.below(words.size - first)
    words[at].text = if rng.below(2) == 0 { any_word(edit rng) } else { "other{draft}" }
    viewer.apply(settler.offer(Guess { from, tokens: words[first..] }, 0s))
    expect viewer.tentative == [] and viewer.committed.size == words.size
    expect viewer.readings == words.map(word => List.filled(1, word.text))
  }
}

type Length = Int where 100 <= it <= 3000

test "a word that has grown is respelled just as if it never had" (first: Length, growth: Length) {
  end = 300 + first + growth
  line = each(
    "ate 300-{end}",
    "ate 340-{end - 40}",
    "ate 300-{end}, it {end}-{end + 300}",
    "ate 300-{end + 60}, it {end + 60}-{end + 300}, all {end + 300}-{end + 600}",
  )

  grown = timed("I 0-300, eight 300-{end}")
  var settler = Settler.new(), steady = Settler.new()
  _ = settler.offer(
    Guess { from: 0s, tokens: timed("I 0-300, eight 300-{300 + first}"), is_final: true },
    0s,
  )
  _ = settler.offer(Guess { from: 0s, tokens: grown }, 0s)
  _ = steady.offer(Guess { from: 0s, tokens: grown, is_final: true }, 0s)

  guess = Guess { from: 0s, tokens: timed("I 0-300, {line}"), is_final: true }
  expect settler.offer(guess, 0s) == steady.offer(guess, 0s)
}

test "new words in the time that a word had grown into are still new" {
  var settler = Settler.new(), viewer = Viewer {}
  for end in [500, 2000] {
    tokens = timed("I 0-300, eight 300-{end}")
    viewer.apply(settler.offer(Guess { from: 0s, tokens, is_final: true }, 0s))
  }

  tokens = timed("I 0-300, ate 300-500, everything 500-2000")
  viewer.apply(settler.offer(Guess { from: 0s, tokens, is_final: true }, 0s))
  expect viewer.committed == ["I", "eight", "everything"] and viewer.readings[1] == ["ate"]
}

type Tenths = Int where 0 <= it <= 12
type Spelling = a | b | c

data Piece { spelling: Spelling, start: Tenths, length: Tenths }
data Draft { slide: Tenths, pieces: List<Piece>, is_final: Bool }

test "after any guesses, one that only respells a committed word releases none" (
  drafts: List<Draft>,
  choice: u8,
  spelling: Spelling?,
) {
  var settler = Settler.new(by_count), from = 0s
  for Draft { slide, pieces, is_final } in drafts {
    from += 100ms * slide
    tokens = pieces.map(piece => {
      start = from + 300ms * (piece.start - 1)
      Token { text: piece.spelling.name, start, end: max(start, from) + 100ms * piece.length }
    })

    _ = settler.offer(Guess { from, tokens, is_final }, 0s)
    ledger = ledger_of(settler)
    words = ledger.entries
      .filter(entry => entry.reading.size == 1)
      .flat_map(entry => entry.reading)
      .filter(word => tokens.count(token => token == word) == 1)
      .filter(word => text_of(settler).count(token => token == word) == 1)
    if words.is_empty() { continue }

    word = words[Int(choice) % words.size]
    respelled = tokens.map(token => if token == word {
      Token { ..token, text: spelling?.name else "z" }
    } else {
      token
    })

    // If the new spelling is a scrap, the guess is taken to lack the word instead.
    guess = Guess { from, tokens: respelled }
    if left_out_by(settler, guess) != left_out_by(settler, Guess { from, tokens }) { continue }

    // One that's taken at its word can free what other readings have, but not the respelling.
    if from == 0s and ledger.is_confirmed_by(respelled) {
      expect tokens.find(word) is some(at) and at < ledger.entries.size
      continue
    }

    var next = copy settler
    update = next.offer(guess, 0s)
    expect update.committed.size + update.tentative.size <= settler.tentative.size
  }
}
