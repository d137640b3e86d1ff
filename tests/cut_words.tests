// A window that moves into a word, committed or tentative, at any point of it.

import settled { Guess, Settler, Token }
import ./viewer { Viewer }

type Fate = kept | respelled | dropped
type Offset = Int where 1 <= it <= 299
type Jitter = Int where 0 <= it <= 50

fn word_at(slot: Int, text: Str) -> Token {
  Token { text, start: 300ms * slot, end: 300ms * (slot + 1) }
}

// The first `committed` of the words are committed, and the others have had one guess.
fn having_heard(words: [Token], committed: Int) -> (Settler, Viewer) {
  var settler = Settler.new(), viewer = Viewer {}
  viewer.apply(settler.offer(Guess { from: 0s, tokens: words[..committed], is_final: true }, 0s))
  if committed < words.size {
    viewer.apply(settler.offer(Guess { from: 0s, tokens: words }, 0s))
  }

  (settler, viewer)
}

test "the words that the window has reached stay in the corrected text" (
  cut: u8,
  offset: Offset,
  later: List<(Fate, Jitter)>,
  has_new_word: Bool,
) {
  words = List.filled_by(Int(cut) + 1 + later.size, slot => word_at(slot, "w{slot}"))
  var (settler, viewer) = having_heard(words, each(0, Int(cut), words.size))

  var tokens = List<Token>()
  for i, (fate, jitter) in later {
    if fate == :dropped { continue }
    word = words[Int(cut) + 1 + i]
    text = if fate == :kept { word.text } else { "wrong{i}" }
    tokens.push(Token { ..word, text, start: word.start - 1ms * jitter })
  }

  if has_new_word { tokens.push(word_at(words.size, "new")) }
  from = words[cut].start + 1ms * offset
  viewer.apply(settler.offer(Guess { from, tokens }, 0s))

  // Words just inside the window stay too, if the guess begins with the one after them.
  var staying = Int(cut) + 1
  if words.find_where(word => word.text == tokens.first()?.text) is some(first)
      and words[first - 1].start < from + settler.policy.max_shift {
    staying = first
  }

  expect viewer.corrected() == (words[..staying] + tokens).map(word => word.text)
}

// What a guess makes of the cut word.
type Hearing = nothing | whole | clipped | respelled
type Slide = Int where 0 <= it <= 60

test "a cut word is there once, as it was last heard, however often it comes and goes" (
  offset: Offset,
  steps: List<(Hearing, Slide)>,
) {
  cut = each(0, 1)
  var words = List.filled_by(cut + 1, slot => word_at(slot, "w{slot}"))
  var (settler, viewer) = having_heard(words, each(0..=words.size))
  var from = words[cut].start + 1ms * offset
  for i, (hearing, slide) in steps {
    if hearing == :respelled { words[cut].text = "other{i}" }
    front: List<Token> = match hearing {
      :nothing => []
      :whole | :respelled => [words[cut]]
      :clipped => [Token { ..words[cut], start: from }]
    }

    // The next word is never the same twice, so it doesn't show where the guess begins.
    next = word_at(cut + 1, "next{i}")
    viewer.apply(settler.offer(Guess { from, tokens: front + [next] }, 0s))
    expect viewer.corrected() == (words + [next]).map(word => word.text)
    from = min(from + 1ms * slide, words[cut].end - 1ms)
  }
}
