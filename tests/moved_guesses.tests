// The same guesses are offered twice, with other times. Their words are all different, so the times
// should make no difference to what's released.

import random
import settled { Guess, Policy, Settler, Token }
import ../core/helpers { spoken }
import ./viewer { Viewer }

const policy = Policy { guesses: 2, min_age: 0s, max_delay: 1000h }
const word_time = 300ms

// This leaves room for a guess to move back.
const lead_in = 1m

// Inserts, drops, replaces or swaps words, or leaves them alone. A "_" is a silence. The word
// "kept" always comes second, so that every guess shows how far it has moved.
fn revise(edit words: List<Text>, draft: Int, may_swap: Bool, edit rng: random.Rng) {
  at = rng.below(words.size)
  if words[at] == "kept" { return }
  match rng.below(5) {
    0 if at > 0 => words[at] = "_"
    1 => words[at] = "r{draft}"
    2 if at > 0 => {
      for i in 0..=rng.below(4) { words.insert(at, "{draft}{i}") }
    }
    3 if may_swap and at > 2 => words.swap(at - 1, at)
    else => {}
  }
}

fn drafts(may_swap: Bool, edit rng: random.Rng) -> List<Text> {
  var words: List<Text> = ["first", "kept"], lines = List<Text>()
  for draft in 0..8 {
    if draft >= 2 { revise(edit words, draft, may_swap, edit rng) }
    if rng.below(2) == 0 { words.push("w{draft}") }
    lines.push(words.join(" "))
  }

  lines
}

// What a user sees if the guesses stay still, and if they jump by more than max_shift.
fn still_and_moved(seed: u64, from: Duration, may_swap: Bool) -> (Viewer, Viewer) {
  var rng = random.new(seed), still = Settler.new(policy), viewer = Viewer {}

  // With a later `from`, a word from before the window is still remembered.
  if from > 0s {
    for _ in 0..2 {
      viewer.apply(still.offer(Guess { from: 0s, tokens: spoken("passed") }, 0s))
    }
  }

  var moving = copy still, moved_viewer = copy viewer
  for line in drafts(may_swap, edit rng) {
    move = 501ms * (rng.below(13) - 6)
    viewer.apply(still.offer(Guess { from, tokens: spoken(line, lead_in) }, 0s))
    moved_viewer.apply(moving.offer(Guess { from, tokens: spoken(line, lead_in + move) }, 0s))
  }

  (viewer, moved_viewer)
}

test "it makes no difference how far each guess jumps as a whole" (seed: u64) {
  (still, moved) = still_and_moved(seed, each(0s, word_time), may_swap: false)
  expect moved.committed == still.committed and moved.tentative == still.tentative
}

// Either of two words that change places can be taken to have moved, so the answers can differ.
test "a jump of the whole guess repeats no word, even if words change places too" (seed: u64) {
  (still, moved) = still_and_moved(seed, each(0s, word_time), may_swap: true)
  if Set.of(still.committed).size == still.committed.size {
    expect Set.of(moved.committed).size == moved.committed.size
  }
}

type Pause = Int where 0 <= it <= 3000

test "it makes no difference whether a word's span takes in the pause after it" (
  pauses: List<(Pause, Bool, Bool)>,
) {
  var first = List<Token>(), second = List<Token>(), start = 0s
  for i, (pause, is_in_first, is_in_second) in pauses {
    word = Token { text: "word{i}", start, end: start + word_time }
    start = word.end + 1ms * pause
    first.push(if is_in_first { Token { ..word, end: start } } else { word })
    second.push(if is_in_second { Token { ..word, end: start } } else { word })
  }

  var settler = Settler.new(policy)
  _ = settler.offer(Guess { from: 0s, tokens: first + spoken("cat", start), is_final: true }, 0s)
  update = settler.offer(Guess { from: 0s, tokens: second + spoken("dog sat", start) }, 0s)
  expect update.tentative.map(each => each.token.text) == ["sat"]
}

test "a run in which a deleted word seemed to have grown, because the guess had jumped" {
  (still, moved) = still_and_moved(12662384593467921301, 0s, may_swap: false)
  expect moved.committed == still.committed
}
