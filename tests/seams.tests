// A window that starts anywhere among words of any lengths, whose guess may also move and mishear
// its first word. Two more words that the guesses share show where they join.

import settled { Guess, Policy, Settler, Token }
import ./viewer { Viewer }

type Length = Int where 120 <= it <= 900
type Percent = Int where 0 <= it <= 99
type Move = Int where -3000 <= it <= 0

test "each word comes once, and the corrected text has it as it was last heard" (
  before: List<Length>,
  shared_lengths: [Length; 3],
  cut: Percent,
  move: Move,
  is_misheard: Bool,
  committed: u8,
) {
  var words = List<Token>(), end = 10s
  for i, length in before + shared_lengths + [300] {
    words.push(Token { text: "w{i}", start: end, end: end + 1ms * length })
    end += 1ms * length
  }

  var settler = Settler.new(Policy { min_age: 0s, max_delay: 1000h }), viewer = Viewer {}
  heard = words[..words.size - 1]
  for tokens in [heard[..Int(committed) % words.size], heard] {
    viewer.apply(settler.offer(Guess { from: 0s, tokens }, 0s))
  }

  released = copy viewer.committed
  if is_misheard { words[before.size].text = "wrong" }
  tokens = words[before.size..].map(word => {
    Token { ..word, start: word.start + 1ms * move, end: word.end + 1ms * move }
  })

  from = tokens[0].start + (tokens[0].end - tokens[0].start) * cut / 100
  viewer.apply(settler.offer(Guess { from, tokens, is_final: true }, 0s))

  texts = words.map(word => word.text)
  expect viewer.committed == released + texts[released.size..]
  expect viewer.corrected() == texts
}
