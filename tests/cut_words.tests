// A window that moves into a committed word, at any point of it.

import settled { Guess, Settler, Token }
import ./viewer { Viewer }

type Fate = kept | respelled | dropped
type Offset = Int where 1 <= it <= 299
type Jitter = Int where 0 <= it <= 50

fn word_at(slot: Int, text: Str) -> Token {
  Token { text, start: 300ms * slot, end: 300ms * (slot + 1) }
}

test "the words that the window has reached stay in the corrected text" (
  cut: u8,
  offset: Offset,
  later: List<(Fate, Jitter)>,
  has_new_word: Bool,
) {
  words = List.filled_by(Int(cut) + 1 + later.size, slot => word_at(slot, "w{slot}"))
  var settler = Settler.new(), viewer = Viewer {}
  viewer.apply(settler.offer(Guess { from: 0s, tokens: words, is_final: true }, 0s))

  var tokens = List<Token>()
  for i, (fate, jitter) in later {
    if fate == :dropped { continue }
    word = words[Int(cut) + 1 + i]
    text = if fate == :kept { word.text } else { "wrong{i}" }
    tokens.push(Token { ..word, text, start: word.start - 1ms * jitter })
  }

  if has_new_word { tokens.push(word_at(words.size, "new")) }
  from = words[cut].start + 1ms * offset
  viewer.apply(settler.offer(Guess { from, tokens }, 0s))

  // Words just inside the window stay too, if the guess begins with the one after them.
  var staying = Int(cut) + 1
  if words.find_where(word => word.text == tokens.first()?.text) is some(first)
      and words[first - 1].start < from + settler.policy.max_shift {
    staying = first
  }

  expect viewer.corrected() == (words[..staying] + tokens).map(word => word.text)
}
