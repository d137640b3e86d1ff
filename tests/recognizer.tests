// A made-up recognizer, whose true input is known, so that a repeated or lost word can be seen.

import random
import settled { Guess, Policy, Settler, Token }
import ./viewer { Viewer }

const word_time = 300ms
const word_count = 40

data Faults {
  // The chances, in percent, that a word is left out of a guess, and that it's misheard.
  dropped: Int = 0,
  misheard: Int = 0,
  // Each guess moves as a whole by up to this much, and each word by up to `jitter` more.
  shift: Duration = 0s,
  jitter: Duration = 0s,
  // How many words a guess covers at most.
  window: Int = word_count,
}

// What became of one of the true words.
data Fate {
  // Whether every guess that covered it had it right.
  is_plain: Bool = true,
  // Its text in the last guess that covered it, if that one had it.
  last_text: Text? = none,
}

data Run {
  viewer: Viewer = Viewer {},
  // Which of the true words each committed token was a guess at.
  released: List<Int> = [],
  fates: List<Fate>,
}

fn up_to(edit rng: random.Rng, most: Duration) -> Duration { 1ms * rng.below(most.ms() + 1) }

// There's a guess after each word. The last one is final, and has no wrong words.
fn listen(truth: [Text], faults: Faults, seed: u64) -> Run {
  var rng = random.new(seed), run = Run { fates: List.filled(truth.size, Fate {}) }
  var settler = Settler.new(Policy { guesses: 2, min_age: 0s, max_delay: 2s })
  var sources = Map<(Text, Duration), Int>()
  for heard in 1..=truth.size {
    is_final = heard == truth.size
    first = max(heard - faults.window, 0)
    shift = up_to(edit rng, faults.shift)
    var tokens = List<Token>()
    for i in first..heard {
      roll = if is_final { 100 } else { rng.below(100) }
      if roll < faults.dropped {
        run.fates[i] = Fate { is_plain: false }
        continue
      }

      text = if roll < faults.dropped + faults.misheard { "wrong{heard}x{i}" } else { truth[i] }
      start = word_time * i + shift + up_to(edit rng, faults.jitter)
      tokens.push(Token { text, start, end: start + word_time })
      sources[(text, start)] = i
      run.fates[i] = Fate { is_plain: run.fates[i].is_plain and text == truth[i], last_text: text }
    }

    update = settler.offer(Guess { from: word_time * first, tokens, is_final }, word_time * heard)
    run.viewer.apply(update)
    for each in update.committed {
      source = sources.get((each.token.text, each.token.start)) else panic("no guess had it")
      run.released.push(source)
    }
  }

  run
}

data Errors {
  // Words that were released again or out of spoken order, under any spelling.
  repeated: Int = 0,
  // Words that every guess had right, and that were never released.
  lost: Int = 0,
  // Words that the corrected text has too many, and too few. It should have each word as the last
  // guess that covered it did.
  extra: Int = 0,
  missing: Int = 0,
}

fn Run.errors(self) -> Errors {
  var errors = Errors {}, latest = -1
  for source in @released {
    if source <= latest { errors.repeated += 1 }
    latest = max(latest, source)
  }

  for i, fate in @fates {
    if fate.is_plain and not @released.has(i) { errors.lost += 1 }
  }

  corrected = @viewer.corrected()
  expected = @fates.filter_map(fate => fate.last_text)
  shared = shared_size(corrected, expected)
  Errors { ..errors, extra: corrected.size - shared, missing: expected.size - shared }
}

// The most words that two texts have in common, in the same order.
fn shared_size(a: [Text], b: [Text]) -> Int {
  var most = List.filled(a.size + 1, List.filled(b.size + 1, 0))
  for i, x in a {
    for j, y in b {
      most[i + 1][j + 1] = if x == y { most[i][j] + 1 } else { max(most[i][j + 1], most[i + 1][j]) }
    }
  }

  most[a.size][b.size]
}

fn different_words() -> List<Text> { List.filled_by(word_count, i => "{i}") }

fn few_words(seed: u64) -> List<Text> {
  var rng = random.new(seed)
  List.filled_by(word_count, _ => if rng.below(3) == 0 { "yes" } else { "no" })
}

test "right words come out exactly once, however their times jump" (seed: u64) {
  truth = few_words(seed)
  expect listen(truth, Faults { shift: 1h, jitter: 1s }, seed).viewer.committed == truth
}

test "repeated words come out exactly once through a sliding window" (seed: u64) {
  truth = few_words(seed)
  expect listen(truth, Faults { jitter: 100ms, window: 8 }, seed).viewer.committed == truth
}

test "different words come out exactly once through a window that they slip out of" (seed: u64) {
  truth = different_words()
  viewer = listen(truth, Faults { shift: 500ms, jitter: 100ms, window: 8 }, seed).viewer
  expect viewer.committed == truth and viewer.corrected() == truth
}

const mistakes = Faults { dropped: 15, misheard: 15, jitter: 50ms }
const moving_mistakes = Faults { ..mistakes, shift: 400ms, jitter: 100ms }

fn Run.has_no_text_twice(self) -> Bool { Set.of(@viewer.committed).size == @viewer.committed.size }

// Of the different words, those that were released as they were spoken come once each, in order.
fn Run.is_in_spoken_order(self) -> Bool {
  @has_no_text_twice() and @viewer.committed.filter_map(text => text.to_int()).is_sorted()
}

test "mistakes don't repeat, reorder or lose a word that stays in its place" (seed: u64) {
  expect listen(different_words(), mistakes, seed).errors() == Errors {}
}

test "nor do misheard words in a sliding window, and the corrected text is right" (seed: u64) {
  faults = Faults { ..mistakes, dropped: 0, window: 8 }
  expect listen(different_words(), faults, seed).errors() == Errors {}
}

test "nor do dropped words in a sliding window" (seed: u64) {
  run = listen(different_words(), Faults { ..mistakes, window: 8 }, seed)
  expect run.is_in_spoken_order() and run.errors().lost == 0
}

test "mistakes and moving times don't repeat or lose a word" (seed: u64) {
  truth = different_words()
  run = listen(truth, moving_mistakes, seed)
  expect run.has_no_text_twice() and run.errors().lost == 0
  expect run.viewer.corrected() == truth
}

const moving_window = Faults { ..moving_mistakes, window: 8 }

test "nor do they repeat one through a sliding window" (seed: u64) {
  expect listen(different_words(), moving_window, seed).has_no_text_twice()
}

test "runs that once repeated a word" {
  seed: u64 = each(4909, 10680, 47017, 90451, 135082)
  expect listen(different_words(), moving_window, seed).has_no_text_twice()
}
