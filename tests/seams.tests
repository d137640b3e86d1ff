// Where the guess of a window joins what was heard before it.

import settled { Guess, Policy, Settler, Token }
import ./viewer { Viewer }

type Length = Int where 120 <= it <= 900
type Percent = Int where 0 <= it <= 99
type Move = Int where -3000 <= it <= 0

fn moved(word: Token, move: Duration) -> Token {
  Token { ..word, start: word.start + move, end: word.end + move }
}

// The window starts anywhere among words of any lengths. Its guess may also move back, and mishear
// its first word, but it shares two more with the last guess.
test "each word comes once, and the corrected text has it as it was last heard" (
  before: List<Length>,
  shared_lengths: [Length; 3],
  cut: Percent,
  move: Move,
  is_misheard: Bool,
  committed: u8,
) {
  var words = List<Token>(), end = 10s
  for i, length in before + shared_lengths + [300] {
    words.push(Token { text: "w{i}", start: end, end: end + 1ms * length })
    end += 1ms * length
  }

  var settler = Settler.new(Policy { min_age: 0s, max_delay: 1000h }), viewer = Viewer {}
  heard = words[..words.size - 1]
  for tokens in [heard[..Int(committed) % words.size], heard] {
    viewer.apply(settler.offer(Guess { from: 0s, tokens }, 0s))
  }

  released = copy viewer.committed
  if is_misheard { words[before.size].text = "wrong" }
  tokens = words[before.size..].map(word => moved(word, 1ms * move))
  from = tokens[0].start + (tokens[0].end - tokens[0].start) * cut / 100
  viewer.apply(settler.offer(Guess { from, tokens, is_final: true }, 0s))

  texts = words.map(word => word.text)
  expect viewer.committed == released + texts[released.size..]
  expect viewer.corrected() == texts
}

type Fate = kept | respelled | dropped
type Jump = Int where 0 <= it <= 3000
type Gap = Int where 0 <= it <= 499

test "the last word is known when it slips into the window, whatever became of the others" (
  fates: List<Fate>,
  jump: Jump,
  gap: Gap,
) {
  words = List.filled_by(fates.size + 1, i => Token {
    text: "w{i}",
    start: 300ms * i,
    end: 300ms * (i + 1),
  })

  var revised = List<Token>()
  for i, fate in [Fate.kept] + fates {
    text = if fate == :respelled { "other{i}" } else { words[i].text }
    if fate != :dropped { revised.push(moved(Token { ..words[i], text }, 1ms * jump)) }
  }

  var settler = Settler.new()
  _ = settler.offer(Guess { from: 0s, tokens: words, is_final: true }, 0s)
  _ = settler.offer(Guess { from: 0s, tokens: revised }, 0s)
  again = moved(revised[revised.size - 1], 300ms + 1ms * gap)
  update = settler.offer(Guess { from: again.start, tokens: [again], is_final: true }, 0s)
  expect update.committed == [] and update.corrections == []
}
