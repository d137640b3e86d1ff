// A made-up recognizer, whose true input is known, so that a repeated or lost word can be seen.

import random
import settled { Committed, Guess, Policy, Settler, Token }
import ./viewer { Viewer }

const word_time = 300ms
const word_count = 40

data Faults {
  // The chances, in percent, that a word is left out of a guess, and that it's misheard.
  dropped: Int = 0,
  misheard: Int = 0,
  // Whether those two mistakes are made only in words that have been committed.
  spares_new_words: Bool = false,
  // The chance that a word comes after a short noise, which is never heard again.
  inserted: Int = 0,
  // What a misheard word can become. If there are none, it's a word that's never heard again.
  wrong_words: List<Text> = [],
  // Each guess moves as a whole by up to this much, and each word by up to `jitter` more.
  shift: Duration = 0s,
  jitter: Duration = 0s,
  // How many words a guess covers at most.
  window: Int = word_count,
  // If this is given, each guess is final until this long before it arrives.
  final_lag: Duration? = none,
}

// What became of one of the true words.
data Fate {
  // Whether every guess that covered it had it right.
  is_plain: Bool = true,
  // Its text in the last guess that covered it, if that one had it.
  last_text: Text? = none,
}

data Run {
  viewer: Viewer = Viewer {},
  // Which of the true words each committed token was a guess at.
  released: List<Int> = [],
  commits: List<Committed> = [],
  fates: List<Fate>,
}

fn up_to(edit rng: random.Rng, most: Duration) -> Duration { 1ms * rng.below(most.ms() + 1) }

// There's a guess after each word. The last one is final, and has no wrong words.
fn listen(truth: [Text], faults: Faults, seed: u64, max_delay: Duration = 2s) -> Run {
  var rng = random.new(seed), run = Run { fates: List.filled(truth.size, Fate {}) }
  var settler = Settler.new(Policy { guesses: 2, min_age: 0s, max_delay })
  var sources = Map<(Text, Duration), Int>()
  for heard in 1..=truth.size {
    is_final = heard == truth.size
    first = max(heard - faults.window, 0)
    shift = up_to(edit rng, faults.shift)
    var tokens = List<Token>()
    for i in first..heard {
      is_spared = is_final or (faults.spares_new_words and i >= run.released.size)
      roll = if is_spared { 100 } else { rng.below(100) }
      if roll < faults.dropped {
        run.fates[i] = Fate { is_plain: false }
        continue
      }

      var text = truth[i]
      if roll < faults.dropped + faults.misheard {
        text = rng.choice(faults.wrong_words) else "wrong{heard}x{i}"
      }

      start = word_time * i + shift + up_to(edit rng, faults.jitter)
      if faults.inserted > 0 and rng.below(100) < faults.inserted {
        noise = Token { text: "noise{heard}x{i}", start, end: start + 10ms }
        tokens.push(noise)
        sources[(noise.text, start)] = i
      }

      tokens.push(Token { text, start, end: start + word_time })
      sources[(text, start)] = i
      run.fates[i] = Fate { is_plain: run.fates[i].is_plain and text == truth[i], last_text: text }
    }

    now = word_time * heard
    final_until = faults.final_lag.map(lag => now - lag)
    update = settler.offer(Guess { from: word_time * first, tokens, is_final, final_until }, now)
    run.viewer.apply(update)
    for each in update.committed {
      source = sources.get((each.token.text, each.token.start)) else panic("no guess had it")
      run.released.push(source)
      run.commits.push(each)
    }
  }

  run
}

data Errors {
  // Words that were released again or out of spoken order, under any spelling. This goes by which
  // word it was, so it also counts a word that only stands in for an equal one.
  repeated: Int = 0,
  // Words that every guess had right, and that were never released.
  lost: Int = 0,
  // Words that the corrected text has too many, and too few. It should have each word as the last
  // guess that covered it did.
  extra: Int = 0,
  missing: Int = 0,
}

fn Run.errors(self) -> Errors {
  var errors = Errors {}, latest = -1
  for source in @released {
    if source <= latest { errors.repeated += 1 }
    latest = max(latest, source)
  }

  for i, fate in @fates {
    if fate.is_plain and not @released.has(i) { errors.lost += 1 }
  }

  corrected = @viewer.corrected()
  expected = @fates.filter_map(fate => fate.last_text)
  shared = shared_size(corrected, expected)
  Errors { ..errors, extra: corrected.size - shared, missing: expected.size - shared }
}

// The most words that two texts have in common, in the same order.
fn shared_size(a: [Text], b: [Text]) -> Int {
  var most = List.filled(a.size + 1, List.filled(b.size + 1, 0))
  for i, x in a {
    for j, y in b {
      most[i + 1][j + 1] = if x == y { most[i][j] + 1 } else { max(most[i][j + 1], most[i + 1][j]) }
    }
  }

  most[a.size][b.size]
}

fn different_words() -> List<Text> { List.filled_by(word_count, i => "{i}") }

fn few_words(seed: u64) -> List<Text> {
  var rng = random.new(seed)
  List.filled_by(word_count, _ => if rng.below(3) == 0 { "yes" } else { "no" })
}

const digits: List<Text> = ["0", "1", "2", "3", "4", "5", "6", "7", "8", "9"]

fn dictated_digits(seed: u64) -> List<Text> {
  var rng = random.new(~seed)
  List.filled_by(word_count, _ => digits[rng.below(digits.size)])
}

test "right words come out exactly once, however their times jump" (seed: u64) {
  truth = few_words(seed)
  expect listen(truth, Faults { shift: 1h, jitter: 1s }, seed).viewer.committed == truth
}

test "repeated words come out exactly once through a sliding window" (seed: u64) {
  truth = few_words(seed)
  expect listen(truth, Faults { jitter: 100ms, window: 8 }, seed).viewer.committed == truth
}

test "different words come out exactly once through a window that they slip out of" (seed: u64) {
  truth = different_words()
  viewer = listen(truth, Faults { shift: 500ms, jitter: 100ms, window: 8 }, seed).viewer
  expect viewer.committed == truth and viewer.corrected() == truth
}

test "a run in which a word that was kept seemed to end after the next" {
  faults = Faults { shift: 500ms, jitter: 100ms, window: 8 }
  expect listen(different_words(), faults, 545460846692).viewer.corrected() == different_words()
}

test "a right word commits with the second guess that has it, however its times move" (seed: u64) {
  (truth, faults) = each(
    (different_words(), Faults { shift: 1h, jitter: 1s }),
    (different_words(), Faults { shift: 500ms, jitter: 100ms, window: 8 }),
    (few_words(seed), Faults { jitter: 100ms, window: 8 }),
  )
  for i, commit in listen(truth, faults, seed).commits[..word_count - 1] {
    expect (commit.reason, commit.guesses, commit.since) == (:agreement, 2, word_time * (i + 1))
  }
}

const mistakes = Faults { dropped: 15, misheard: 15, jitter: 50ms }
const moving_mistakes = Faults { ..mistakes, shift: 400ms, jitter: 100ms }
const still_window = Faults { ..mistakes, window: 8 }
const moving_window = Faults { ..moving_mistakes, window: 8 }

fn Run.has_no_text_twice(self) -> Bool { Set.of(@viewer.committed).size == @viewer.committed.size }

// Of the different words, those that were released as they were spoken come once each, in order.
fn Run.is_in_spoken_order(self) -> Bool {
  @has_no_text_twice() and @viewer.committed.filter_map(text => text.to_int()).is_sorted()
}

test "mistakes don't repeat, reorder or lose a word that stays in its place" (seed: u64) {
  expect listen(different_words(), mistakes, seed).errors() == Errors {}
}

test "misheard words in a sliding window cause no error, even in the corrected text" (seed: u64) {
  faults = Faults { ..still_window, dropped: 0 }
  expect listen(different_words(), faults, seed).errors() == Errors {}
}

test "dropped words in a sliding window don't repeat, reorder or lose a word" (seed: u64) {
  // A word that's dropped at the start of the window is kept, so the corrected text can have extra.
  errors = listen(different_words(), still_window, seed).errors()
  expect errors == Errors { extra: errors.extra }
}

test "a word that stays in its place never comes twice, whatever is heard around it" (seed: u64) {
  // Close spellings make the words next to a missing one look like respellings of it.
  truth = different_words().map(text => "word{text}")
  faults = Faults { ..mistakes, dropped: 30, inserted: 20, window: each(8, word_count) }
  expect listen(truth, faults, seed).has_no_text_twice()
}

test "repeated words come out exactly once, in order, if committed ones are misheard" (seed: u64) {
  truth = few_words(seed)
  faults = Faults { ..mistakes, dropped: 0, spares_new_words: true, window: each(8, word_count) }
  expect listen(truth, faults, seed).viewer.committed == truth
}

test "mistakes and moving times don't repeat or lose a word" (seed: u64) {
  truth = different_words()
  run = listen(truth, moving_mistakes, seed)
  expect run.has_no_text_twice() and run.errors().lost == 0
  expect run.viewer.corrected() == truth
}

test "mistakes and moving times don't repeat or reorder a word through a sliding window" (
  seed: u64,
) {
  expect listen(different_words(), moving_window, seed).is_in_spoken_order()
}

test "runs that once released two spellings of a word, or had the corrected text out of order" {
  errors = listen(different_words(), still_window, each(54, 132, 3756, 4141)).errors()
  expect errors == Errors { extra: errors.extra }
}

test "runs in which a respelled word seemed to reach across `from`" {
  seed: u64 = each(956, 9098, 10282, 24224, 695660071484887963)
  errors = listen(different_words(), still_window, seed).errors()
  expect errors == Errors { extra: errors.extra }
}

test "runs that once repeated or reordered a word" {
  seed: u64 = each(4909, 10680, 22259, 23105, 47017, 90451, 135082)
  expect listen(different_words(), moving_window, seed).is_in_spoken_order()
}

// A guess that has none of the committed words can't show how far they've moved, and a word that
// was missed can then come late. That happens in run 7176, and in no other of the first 50,000.
test "whole guesses with mistakes and moving times give the words in spoken order" {
  for seed in 0..200 {
    expect listen(different_words(), moving_mistakes, u64(seed)).is_in_spoken_order()
  }

  expect listen(different_words(), moving_mistakes, 7176).errors() == Errors { repeated: 1 }
}

test "final_until loses no word, and releases those that as short a delay would" (seed: u64) {
  (truth, lag) = (different_words(), each(0s, 250ms, 550ms))
  faults = each(mistakes, Faults { ..still_window, dropped: 0 })
  run = listen(truth, Faults { ..faults, final_lag: lag }, seed)
  expect run.viewer == listen(truth, faults, seed, max_delay: lag).viewer

  // The next test has why another spelling of a word can come.
  errors = run.errors()
  expect run.is_in_spoken_order() and errors == Errors { repeated: errors.repeated }
}

// A misheard word's span follows its neighbor's, and so can drift and pass that on. In this run the
// drift is 180 ms, and "33" is released again in a wrong spelling. README.md gives that limit.
test "a word that's committed early can come again, respelled, in a run of mistakes" {
  (faults, max_delay) = each((Faults { ..mistakes, final_lag: 550ms }, 2s), (mistakes, 550ms))
  run = listen(different_words(), faults, u64.max_value(), max_delay)
  expect run.errors() == Errors { repeated: 1 }
}

// With these faults, which word is which can only be a guess, so the errors are counted over the
// same 100 runs, which have 4000 words. If a count falls, write the new one here. If it rises, the
// change has made some answers worse, and its message should say what that buys.
type Speech = different | yes_or_no | dictated

fn errors_in(speech: Speech, faults: Faults) -> Text {
  all = List.filled_by(100, run => {
    seed = u64(run)
    (truth, wrong_words) = match speech {
      :different => (different_words(), List<Text>())
      :yes_or_no => (few_words(seed), List<Text>())
      :dictated => (dictated_digits(seed), digits)
    }

    listen(truth, Faults { ..faults, wrong_words }, seed).errors()
  })

  repeated = all.sum(each => each.repeated)
  lost = all.sum(each => each.lost)
  extra = all.sum(each => each.extra)
  missing = all.sum(each => each.missing)
  "{repeated} repeated, {lost} lost, {extra} extra, {missing} missing"
}

test errors_in {
  :different, moving_mistakes => "1 repeated, 0 lost, 0 extra, 0 missing"
  :different, still_window    => "0 repeated, 0 lost, 227 extra, 0 missing"
  :different, moving_window   => "0 repeated, 0 lost, 210 extra, 351 missing"
  :yes_or_no, mistakes        => "180 repeated, 20 lost, 0 extra, 0 missing"
  :yes_or_no, moving_mistakes => "204 repeated, 35 lost, 0 extra, 0 missing"
  :yes_or_no, still_window    => "133 repeated, 52 lost, 246 extra, 207 missing"
  :yes_or_no, moving_window   => "68 repeated, 125 lost, 163 extra, 1110 missing"
  :dictated, mistakes         => "72 repeated, 10 lost, 0 extra, 0 missing"
  :dictated, moving_mistakes  => "78 repeated, 13 lost, 0 extra, 0 missing"
  :dictated, still_window     => "86 repeated, 8 lost, 279 extra, 103 missing"
  :dictated, moving_window    => "76 repeated, 19 lost, 224 extra, 597 missing"
}
