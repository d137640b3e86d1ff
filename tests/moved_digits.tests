// One guess that respells a committed word and also moves all the times, in a dictation that has
// only three different digits.

import random
import settled { Guess, Policy, Settler }
import ../core/helpers { spoken }
import ./viewer { Viewer }

const policy = Policy { guesses: 2, min_age: 0s, max_delay: 1000h }
const digits: List<Text> = ["one", "two", "six"]
const word_time = 300ms

// This leaves room for a guess to move back.
const lead_in = 3s

// The first `committed` words have been released, the first `heard` have been in a guess, and the
// rest are new.
data Dictation { words: List<Text>, committed: Size, heard: Size }

fn dictation(edit rng: random.Rng) -> Dictation {
  committed = 3 + rng.below(4)
  heard = committed + rng.below(3)
  words = List.filled_by(heard + rng.below(3), _ => digits[rng.below(digits.size)])
  Dictation { words, committed, heard }
}

// The final guess has `spelling` for the word at `at`, and comes `move` later. If `first` isn't 0,
// its window starts at that word. Returns how many words too many have then been released.
fn Dictation.surplus(self, at: Size, spelling: Str, move: Duration, first: Size = 0) -> Int {
  var settler = Settler.new(policy), viewer = Viewer {}
  for size in [@committed, @heard] {
    tokens = spoken(@words[..size].join(" "), lead_in)
    viewer.apply(settler.offer(Guess { from: 0s, tokens }, 0s))
  }

  var words = copy @words
  words[at] = spelling
  start = lead_in + word_time * first
  from = if first == 0 { 0s } else { start + min(move, 0s) }
  tokens = spoken(words[first..].join(" "), start + move)
  viewer.apply(settler.offer(Guess { from, tokens, is_final: true }, 0s))

  // Whatever the answer, nothing is taken back, and the corrected text ends with the guess.
  expect viewer.committed[..@committed] == @words[..@committed]
  expect viewer.corrected().last_items(tokens.size) == words[first..]
  viewer.committed.size - @words.size
}

type Move = Int where -3000 <= it <= 3000

test "a new spelling before the last committed word repeats nothing, however far all move" (
  seed: u64,
  move: Move,
) {
  var rng = random.new(seed)
  said = dictation(edit rng)
  at = rng.below(said.committed - 1)
  expect said.surplus(at, "won", 1ms * move) <= 0

  // A move by whole words puts words in each other's places.
  for words in 1..=3 { expect said.surplus(at, "won", word_time * words) <= 0 }
}

// Moving back by half a word or more brings a later word nearer to a committed one's old place.
type ShortOrLaterMove = Int where -149 <= it <= 3000

test "a new spelling in a moved guess loses nothing, if the old spelling isn't said again" (
  seed: u64,
  move: ShortOrLaterMove,
) {
  var rng = random.new(seed), said = dictation(edit rng)
  at = rng.below(said.committed - 1)
  others = digits.filter(digit => digit != said.words[at])
  for edit word in said.words[said.committed..] { word = others[rng.below(others.size)] }
  expect said.surplus(at, "won", 1ms * move) == 0
}

// When one digit becomes another, the answer can only be a guess: "one two" turning into "two two"
// a word later may as well have lost a word and gained one. So the wrong answers are counted, over
// the same 1000 dictations. If a count falls, write the new one here. If it rises, the change has
// made some answers worse, and its message should say what that buys.
type Coverage = whole | window

fn errors_after(move: Duration, coverage: Coverage) -> Text {
  surpluses = List.filled_by(1000, seed => {
    var rng = random.new(u64(seed))
    said = dictation(edit rng)
    first = if coverage == :whole { 0 } else { 1 + rng.below(said.committed - 1) }
    at = first + rng.below(said.committed - first)
    others = digits.filter(digit => digit != said.words[at])
    said.surplus(at, others[rng.below(others.size)], move, first)
  })

  "{surpluses.sum(each => max(each, 0))} too many, {surpluses.sum(each => max(-each, 0))} too few"
}

test errors_after {
  -600ms, :whole  => "0 too many, 679 too few"
  -300ms, :whole  => "0 too many, 548 too few"
  -100ms, :whole  => "0 too many, 306 too few"
  0s, :whole      => "0 too many, 27 too few"
  100ms, :whole   => "0 too many, 306 too few"
  300ms, :whole   => "205 too many, 187 too few"
  600ms, :whole   => "156 too many, 119 too few"
  2s, :whole      => "166 too many, 109 too few"
  -600ms, :window => "3 too many, 1160 too few"
  -300ms, :window => "81 too many, 777 too few"
  -100ms, :window => "183 too many, 531 too few"
  0s, :window     => "4 too many, 103 too few"
  100ms, :window  => "183 too many, 523 too few"
  300ms, :window  => "418 too many, 359 too few"
  600ms, :window  => "443 too many, 271 too few"
  2s, :window     => "295 too many, 283 too few"
}
