// A recognizer that's never wrong, and has so few words that they keep coming again. Each window
// has a whole word of the last guess, and otherwise starts anywhere.

import random
import settled { Guess, Policy, Settler, Token }
import ../core/helpers { timed }
import ./viewer { Viewer }

const vocabulary: List<Text> = ["five", "five", "six", "ten"]

// Times are drawn in steps of 50 ms, so that they often coincide.
fn steps(edit rng: random.Rng, most: Int) -> Duration { 50ms * rng.below(most + 1) }

// Words of any lengths, of which some follow a pause.
fn speech(edit rng: random.Rng) -> List<Token> {
  var words = List<Token>()
  for _ in 0..20 {
    start = (words.last()?.end else 0s) + if rng.below(4) == 0 { steps(edit rng, 20) } else { 0s }
    text = vocabulary[rng.below(vocabulary.size)]
    words.push(Token { text, start, end: start + 100ms + steps(edit rng, 14) })
  }

  words
}

// A word that reaches into the window is missed, or is heard whole or from the window's start.
fn hear(word: Token, from: Duration, edit rng: random.Rng) -> List<Token> {
  if word.start >= from { return [word] }
  if word.end < from { return [] }
  match rng.below(if word.end > from { 3 } else { 2 }) {
    0 => []
    1 => [word]
    else => [Token { ..word, start: from }]
  }
}

fn expect_each_once(words: [Token], edit rng: random.Rng) {
  // With more guesses than a word ever gets, it's still tentative when it's cut.
  policy = Policy { guesses: [1, 2, 1000][rng.below(3)], min_age: 0s, max_delay: 1000h }
  var settler = Settler.new(policy), viewer = Viewer {}, from = 0s, said = 0
  while viewer.committed.size < words.size {
    latest = words[..said].map(word => word.start).max() else 0s
    if rng.below(4) > 0 {
      from = min(from + steps(edit rng, 30) + 1ms * rng.below(2), latest)
    }

    said = min(said + rng.below(4), words.size)

    var guess = Guess {
      from,
      tokens: words[..said].flat_map(word => hear(word, from, edit rng)),
      is_final: said == words.size,
    }

    if rng.below(4) == 0 { guess.final_until = from + steps(edit rng, 20) }
    update = settler.offer(guess, 0s)
    viewer.apply(update)
    expect update.corrections == [] and viewer.corrected() == words[..said].map(word => word.text)
  }
}

test "every word comes once and in order, wherever the window starts" (seed: u64) {
  var rng = random.new(seed)
  expect_each_once(speech(edit rng), edit rng)
}

fn handwriting(edit rng: random.Rng) -> List<Token> {
  var letters = speech(edit rng)
  for edit letter in letters {
    if rng.below(4) == 0 { letter.end += steps(edit rng, 40) }
  }

  letters
}

test "every letter comes once and in order, though the writer goes back to finish some" (
  seed: u64,
) {
  var rng = random.new(seed)
  expect_each_once(handwriting(edit rng), edit rng)
}

test "a run in which a word that ends at `from` comes and goes" {
  var settler = Settler.new(Policy { guesses: 9 })
  words = timed("five 900-1100, six 1100-1450, five 1450-1550, five 1850-2500, ten 2500-2800")
  _ = settler.offer(Guess { from: 0s, tokens: words[..3] }, 0s)
  for tokens in [words[1..4], words[2..4], words[2..]] {
    _ = settler.offer(Guess { from: 1450ms, tokens }, 0s)
  }

  expect settler.tentative.map(each => each.token) == words
}

test "a run in which very short words are within 50 ms of each other's places" {
  var settler = Settler.new()
  words = timed("five 1000-1050, ten 1050-1100, ten 1100-1120")
  _ = settler.offer(Guess { from: 0s, tokens: words[..2], is_final: true }, 0s)
  update = settler.offer(Guess { from: 1050ms, tokens: words[1..] }, 0s)
  expect update.corrections == [] and update.tentative.map(each => each.token) == words[2..]
}

test "a run in which two cut letters end 50 ms apart, and only one of them is closed" {
  var rng = random.new(15999123716656836340)
  expect_each_once(handwriting(edit rng), edit rng)
}
