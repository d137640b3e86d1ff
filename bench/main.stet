// Times the package on long inputs.

import settled { Guess, Policy, Settler, Token }

const word_time = 300ms

// Words first..end of a long talk. In each draft, a different one in every `wrong_every` is wrong.
fn words(first: Int, end: Int, draft: Int, wrong_every: Int) -> List<Token> {
  List.filled_by(end - first, offset => {
    i = first + offset
    text = if (i + draft) % wrong_every == 0 { "wrong{draft}" } else { "word{i * i % 997}" }
    Token { text, start: word_time * i, end: word_time * (i + 1) }
  })
}

fn timed(name: Str, work: fn() fails settled.Refusal) {
  start = Clock.monotonic()
  work()
  Console.print("{name}: {(Clock.monotonic() - start).ms()} ms")
}

fn revise_whole(size: Int, wrong_every: Int) {
  var settler = Settler.new()
  _ = settler.offer(Guess { tokens: words(0, size, 0, size), from: 0s, is_final: true }, 0s)
  guess = Guess { tokens: words(0, size + 5, 1, wrong_every), from: 0s }
  timed("One guess of {size} words, with 1 in {wrong_every} revised", () => {
    _ = settler.offer(guess, 0s)
  })
}

fn cut_whole(size: Int, wrong_every: Int) {
  var settler = Settler.new()
  _ = settler.offer(Guess { tokens: words(0, size, 1, 1_000_000), from: 0s, is_final: true }, 0s)
  guess = Guess { tokens: words(1, size + 5, 1, wrong_every), from: 100ms }
  timed("One window of {size} words that cuts the first, with 1 in {wrong_every} revised", () => {
    _ = settler.offer(guess, 0s)
  })
}

// The first token ends last, as a t that's crossed does.
fn cross_first(size: Int) {
  var settler = Settler.new(), tokens = words(0, size, 1, 1_000_000)
  tokens[0].end = word_time * size
  _ = settler.offer(Guess { tokens, from: 0s, is_final: true }, 0s)
  from = word_time * size - 1ms
  guess = Guess { tokens: tokens[..1] + words(size, 2 * size, 1, 1_000_000), from }
  timed("One window that keeps {size} passed words among as many new ones", () => {
    _ = settler.offer(guess, 0s)
  })
}

const patient = Policy { correction_guesses: 2, correction_age: 300ms }

fn hold_whole(size: Int) {
  var settler = Settler.new(patient)
  _ = settler.offer(Guess { tokens: words(0, size, 0, size), from: 0s, is_final: true }, 0s)
  empty = Guess { tokens: [], from: 0s }
  timed("Two empty guesses and a tick, which hold and release {size} corrections", () => {
    for _ in 0..2 { _ = settler.offer(empty, 0s) }
    _ = settler.tick(1s)
  })
}

fn finish_in_halves(size: Int) {
  var settler = Settler.new(Policy { correction_guesses: 9 })
  timed("Four guesses, whose final_until commits {size} words and then deletes them", () => {
    for (heard, finished) in [(size, size / 2), (size, size), (0, size / 2), (0, size)] {
      tokens = words(0, heard, 0, size)
      _ = settler.offer(Guess { tokens, from: 0s, final_until: word_time * finished }, 0s)
    }
  })
}

// Each window starts `cut` into a word.
fn caption_a_day(policy: Policy, cut: Duration = 0s, wrong_every: Int = 20) {
  var settler = Settler.new(policy)
  for end in 1..=288_000 {
    first = max(end - 30, 0)
    guess = Guess { tokens: words(first, end, end, wrong_every), from: word_time * first + cut }
    _ = settler.offer(guess, word_time * end)
  }
}

fn main() {
  timed("A day of speech, in 288000 guesses of 30 words", () => caption_a_day(Policy {}))
  timed("The same, with held corrections", () => caption_a_day(patient))
  timed("The same, with windows that cut a word", () => caption_a_day(Policy {}, 100ms))
  timed("And with few revisions", () => caption_a_day(Policy {}, 100ms, 5000))
  for wrong_every in [5000, 20, 1] { revise_whole(12_000, wrong_every) }
  hold_whole(12_000)
  finish_in_halves(12_000)
  for wrong_every in [1_000_000, 20, 1] { cut_whole(12_000, wrong_every) }
  cross_first(12_000)
}
