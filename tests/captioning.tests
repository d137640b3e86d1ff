// Captioning through a fixed window, which starts wherever it happens to. The recognizer is right
// about every word that it hears in full, so the captions should be just what was said.

import random
import settled { Guess, Policy, Settler, Token }
import ./viewer { Viewer }

// Words of any lengths, of which some follow a pause.
fn speech(edit rng: random.Rng) -> List<Token> {
  var words = List<Token>()
  for i in 0..20 {
    start = (words.last()?.end else 0s) + if rng.below(5) == 0 { 1ms * rng.below(800) } else { 0s }
    words.push(Token { text: "w{i}", start, end: start + 1ms * (120 + rng.below(781)) })
  }

  words
}

// A cut word is missed, or is heard from the start of the window as itself or as one or two scraps.
fn hear(word: Token, from: Duration, edit rng: random.Rng) -> List<Token> {
  if word.start >= from { return [word] }

  end = word.end + 1ms * rng.below(51)
  middle = from + (word.end - from) / 2
  match rng.below(if from - word.start > 50ms { 4 } else { 2 }) {
    0 => []
    1 => [Token { ..word, start: from }]
    2 => [Token { text: "scrap", start: from, end }]
    else => [
      Token { text: "bit", start: from, end: middle },
      Token { text: "scrap", start: middle, end },
    ]
  }
}

test "the captions have each word once, and no scrap of one" (seed: u64) {
  // With more guesses than a word ever gets, it's still tentative when it's cut.
  policy = Policy { guesses: each(2, 1000), min_age: 0s }
  (length, step) = each((6s, 250ms), (1500ms, 250ms), (1500ms, 40ms))

  var rng = random.new(seed), settler = Settler.new(policy), viewer = Viewer {}, now = 0s
  words = speech(edit rng)
  while viewer.committed.size < words.size {
    // Some windows are heard more than once.
    if rng.below(4) > 0 { now += step }
    from = max(now - length, 0s)
    said = words.filter(word => word.end <= now)
    tokens = said.filter(word => word.end > from).flat_map(word => hear(word, from, edit rng))

    update = settler.offer(Guess { from, tokens, is_final: said.size == words.size }, now)
    viewer.apply(update)
    expect update.corrections == [] and viewer.corrected() == said.map(word => word.text)
  }
}
