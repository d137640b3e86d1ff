// A recognizer that keeps its words in their places, and respells committed ones. It has few words,
// so a later word often has the old spelling, or the new one.

import random
import settled { Guess, Policy, Settler, Token }
import ../core/helpers { timed }
import ./viewer { Viewer }

const policy = Policy { guesses: 2, min_age: 0s, max_delay: 1000h }
const vocabulary: List<Text> = ["to", "two", "go"]

fn any_word(edit rng: random.Rng) -> Text { vocabulary[rng.below(vocabulary.size)] }

// Adds one to three words, of which some follow a pause.
fn speak(edit words: List<Token>, edit rng: random.Rng) {
  for _ in 0..=rng.below(3) {
    start = (words.last()?.end else 0s) + if rng.below(5) == 0 { 700ms } else { 0s }
    words.push(Token { text: any_word(edit rng), start, end: start + 100ms * (1 + rng.below(4)) })
  }
}

fn jittered(words: [Token], edit rng: random.Rng) -> List<Token> {
  words.map(word => {
    Token { ..word, start: word.start + 1ms * rng.below(51), end: word.end + 1ms * rng.below(51) }
  })
}

test "respelling a word corrects that word alone, and the others commit in their turn" (seed: u64) {
  var rng = random.new(seed), settler = Settler.new(policy), viewer = Viewer {}
  var words = List<Token>()
  for _ in 0..12 {
    if not viewer.committed.is_empty() {
      at = viewer.committed.size - 1 - rng.below(min(viewer.committed.size, 4))
      words[at].text = any_word(edit rng)
    }

    heard_before = words.size
    speak(edit words, edit rng)
    viewer.apply(settler.offer(Guess { from: 0s, tokens: jittered(words, edit rng) }, 0s))

    expect viewer.committed.size == heard_before
    for at, reading in viewer.readings { expect reading == [words[at].text] }
  }
}

fn respell_several_at_once(seed: u64) {
  var rng = random.new(seed), settler = Settler.new(policy), viewer = Viewer {}
  var words = List<Token>()
  for _ in 0..12 {
    heard_before = words.map(word => word.text)
    speak(edit words, edit rng)
    var tokens = copy words
    for at in 0..viewer.committed.size {
      if rng.below(3) == 0 { tokens[at].text = "wrong{rng.below(1000)}" }
    }

    viewer.apply(settler.offer(Guess { from: 0s, tokens }, 0s))
    expect viewer.committed == heard_before
    for at, reading in viewer.readings { expect reading == [tokens[at].text] }
  }
}

test "so does respelling several words at once" (seed: u64) { respell_several_at_once(seed) }

test "a run in which one wrong spelling turns up in two places" {
  respell_several_at_once(281470682443360)
}

test "the word that's respelled can be the first of a window" (seed: u64) {
  // The window never has the first word, so no guess begins with all the committed texts.
  var rng = random.new(seed), settler = Settler.new(policy), viewer = Viewer {}
  var words: List<Token> = [Token { text: "well", start: 0s, end: 300ms }]
  for _ in 0..3 {
    speak(edit words, edit rng)
    viewer.apply(settler.offer(Guess { from: 0s, tokens: words }, 0s))
  }

  first = 1 + rng.below(viewer.committed.size - 1)
  words[first].text = any_word(edit rng)
  from = words[first].start + 1ms * rng.below(100)
  viewer.apply(settler.offer(Guess { from, tokens: jittered(words[first..], edit rng) }, 0s))

  expect viewer.committed.size == words.size and viewer.tentative == []
  for at, reading in viewer.readings { expect reading == [words[at].text] }
}

test "a word that has grown since it committed isn't released twice when it's respelled" {
  var settler = Settler.new(), viewer = Viewer {}
  for end in [500, 1000, 2000] {
    tokens = timed("I 0-300, eight 300-{end}")
    viewer.apply(settler.offer(Guess { from: 0s, tokens }, 1ms * end))
  }

  tokens = timed("I 0-300, ate 300-2000")
  viewer.apply(settler.offer(Guess { from: 0s, tokens, is_final: true }, 2500ms))
  expect viewer == Viewer { committed: ["I", "eight"], readings: [["I"], ["ate"]] }
}
