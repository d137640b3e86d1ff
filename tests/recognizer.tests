// A made-up recognizer, whose true input is known, so that a repeated or lost word can be seen.

import random
import settled { Guess, Policy, Settler, Token }
import ./viewer { Viewer }

const word_time = 300ms
const word_count = 40

data Faults {
  // The chance that a word is misheard in a guess, and again that it's left out.
  percent: Int = 0,
  // Each guess moves as a whole by up to this much, and each word by up to `jitter` more.
  shift: Duration = 0s,
  jitter: Duration = 0s,
  // How many words a guess covers at most.
  window: Int = word_count,
}

fn up_to(edit rng: random.Rng, most: Duration) -> Duration { 1ms * rng.below(most.ms() + 1) }

// There's a guess after each word. The last one is final, and has no wrong words.
fn listen(truth: [Text], faults: Faults, seed: u64) -> Viewer {
  var rng = random.new(seed), viewer = Viewer {}
  var settler = Settler.new(Policy { guesses: 2, min_age: 0s, max_delay: 2s })
  for heard in 1..=truth.size {
    is_final = heard == truth.size
    first = max(heard - faults.window, 0)
    shift = up_to(edit rng, faults.shift)
    var tokens = List<Token>()
    for i in first..heard {
      roll = if is_final { 100 } else { rng.below(100) }
      if roll < faults.percent { continue }
      text = if roll < 2 * faults.percent { "wrong{heard}x{i}" } else { truth[i] }
      start = word_time * i + shift + up_to(edit rng, faults.jitter)
      tokens.push(Token { text, start, end: start + word_time })
    }

    viewer.apply(
      settler.offer(Guess { from: word_time * first, tokens, is_final }, word_time * heard)
    )
  }

  viewer
}

fn different_words() -> List<Text> { List.filled_by(word_count, i => "{i}") }

fn few_words(seed: u64) -> List<Text> {
  var rng = random.new(seed)
  List.filled_by(word_count, _ => if rng.below(3) == 0 { "yes" } else { "no" })
}

test "right words come out exactly once, however their times jump" (seed: u64) {
  truth = few_words(seed)
  expect listen(truth, Faults { shift: 1h, jitter: 1s }, seed).committed == truth
}

test "repeated words come out exactly once through a sliding window" (seed: u64) {
  truth = few_words(seed)
  expect listen(truth, Faults { jitter: 100ms, window: 8 }, seed).committed == truth
}

test "different words come out exactly once through a window that they slip out of" (seed: u64) {
  truth = different_words()
  viewer = listen(truth, Faults { shift: 500ms, jitter: 100ms, window: 8 }, seed)
  expect viewer.committed == truth and viewer.corrected() == truth
}

test "mistakes and moving times don't repeat a word" (seed: u64) {
  truth = different_words()
  viewer = listen(truth, Faults { percent: 15, shift: 400ms, jitter: 100ms }, seed)
  expect Set.of(viewer.committed).size == viewer.committed.size
  expect viewer.corrected() == truth
}

test "nor do they through a sliding window" (seed: u64) {
  faults = Faults { percent: 15, shift: 400ms, jitter: 100ms, window: 8 }
  committed = listen(different_words(), faults, seed).committed
  expect Set.of(committed).size == committed.size
}

test "runs that once repeated a word" {
  faults = Faults { percent: 15, shift: 400ms, jitter: 100ms, window: 8 }
  committed = listen(different_words(), faults, each(4909, 10680, 47017, 90451, 135082)).committed
  expect Set.of(committed).size == committed.size
}
