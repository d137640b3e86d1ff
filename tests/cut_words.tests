// A window that moves into a word, committed or tentative, at any point of it.

import settled { Guess, Settler, Token }
import ./viewer { Viewer }

type Fate = kept | respelled | dropped
type Offset = Int where 1 <= it <= 299
type Jitter = Int where 0 <= it <= 50

fn word_at(slot: Int, text: Str) -> Token {
  Token { text, start: 300ms * slot, end: 300ms * (slot + 1) }
}

// The first `committed` of the words are committed, and the others have had one guess.
fn having_heard(words: [Token], committed: Int) -> (Settler, Viewer) {
  var settler = Settler.new(), viewer = Viewer {}
  viewer.apply(settler.offer(Guess { from: 0s, tokens: words[..committed], is_final: true }, 0s))
  if committed < words.size {
    viewer.apply(settler.offer(Guess { from: 0s, tokens: words }, 0s))
  }

  (settler, viewer)
}

test "the words that the window has reached stay in the corrected text" (
  cut: u8,
  offset: Offset,
  later: List<(Fate, Jitter)>,
  has_new_word: Bool,
) {
  words = List.filled_by(Int(cut) + 1 + later.size, slot => word_at(slot, "w{slot}"))
  var (settler, viewer) = having_heard(words, each(0, Int(cut), words.size))

  var tokens = List<Token>()
  for i, (fate, jitter) in later {
    if fate == :dropped { continue }
    word = words[Int(cut) + 1 + i]
    text = if fate == :kept { word.text } else { "wrong{i}" }
    tokens.push(Token { ..word, text, start: word.start - 1ms * jitter })
  }

  if has_new_word { tokens.push(word_at(words.size, "new")) }
  from = words[cut].start + 1ms * offset
  viewer.apply(settler.offer(Guess { from, tokens }, 0s))

  // Words just inside the window stay too, if the guess begins with the one after them.
  var staying = Int(cut) + 1
  if words.find_where(word => word.text == tokens.first()?.text) is some(first)
      and words[first - 1].start < from + settler.policy.max_shift {
    staying = first
  }

  expect viewer.corrected() == (words[..staying] + tokens).map(word => word.text)
}

// What a guess makes of the cut word.
type Hearing = nothing | whole | clipped | respelled
type Slide = Int where 0 <= it <= 60

test "a cut word is there once, as it was last heard, however often it comes and goes" (
  offset: Offset,
  steps: List<(Hearing, Slide)>,
) {
  cut = each(0, 1)
  var words = List.filled_by(cut + 1, slot => word_at(slot, "w{slot}"))
  var (settler, viewer) = having_heard(words, each(0..=words.size))
  var from = words[cut].start + 1ms * offset
  for i, (hearing, slide) in steps {
    if hearing == :respelled { words[cut].text = "other{i}" }
    front: List<Token> = match hearing {
      :nothing => []
      :whole | :respelled => [words[cut]]
      :clipped => [Token { ..words[cut], start: from }]
    }

    // The next word is never the same twice, so it doesn't show where the guess begins.
    next = word_at(cut + 1, "next{i}")
    viewer.apply(settler.offer(Guess { from, tokens: front + [next] }, 0s))
    expect viewer.corrected() == (words + [next]).map(word => word.text)
    from = min(from + 1ms * slide, words[cut].end - 1ms)
  }
}

// Times are drawn in steps of 25 ms, so that they often fall just on a limit.
type Steps = Int where 0 <= it <= 16
type Name = noise | w0 | w2 | w3 | w4 | w7

data Piece { name: Name, start: Steps, length: Steps }

fn is_scrap(token: Token, words: [Token], from: Duration) -> Bool {
  is_remembered = words.any(word => {
    word.text == token.text and token.start < word.end + 500ms and word.start < token.end + 500ms
  })

  not is_remembered and words.any(word => {
    word.start + 50ms < from <= token.start < word.end and token.end <= word.end + 50ms
  })
}

test "a guess is taken as if it lacked its scraps, and nothing else" (
  cut: Steps,
  pieces: List<Piece>,
) {
  words = List.filled_by(8, slot => word_at(slot, "w{slot}"))
  var (settler, viewer) = having_heard(words, each(0, 3, 4, 8))
  from = words[3].start + 25ms * cut
  tokens = pieces.map(piece => {
    start = from + 25ms * (piece.start - 1)
    Token { text: piece.name.name, start, end: max(start, from) + 25ms * piece.length }
  }) + words[5..7]

  rest = tokens[(tokens.find_where(token => not is_scrap(token, words, from)) else tokens.size)..]
  var plain = copy settler
  update = settler.offer(Guess { from, tokens }, 0s)
  expect update == plain.offer(Guess { from, tokens: rest }, 0s)

  viewer.apply(update)
  expect viewer.corrected().last_items(rest.size) == rest.map(token => token.text)
}
