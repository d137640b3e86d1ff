// What a closed word does to later guesses, which should be nothing.

import settled { Guess, Policy, Settler, Token }

type Length = Int where 1 <= it <= 900
type Percent = Int where 0 <= it <= 99
type Word = yes | no

// The last closed word under any text, and later by less than half of its length.
data Echo { word: Word, delay: Percent }
data Draft { echoes: List<Echo>, words: List<(Word, Length)>, is_final: Bool }

fn Echo.of_word(self, last: Token) -> Token {
  delay = (last.end - last.start) * @delay / 200
  Token { text: @word.name, start: last.start + delay, end: last.end + delay }
}

// Each word has its own length, in ms.
fn end_to_end(words: [(Word, Length)], start: Duration) -> List<Token> {
  var tokens = List<Token>(), end = start
  for (word, length) in words {
    tokens.push(Token { text: word.name, start: end, end: end + 1ms * length })
    end += 1ms * length
  }

  tokens
}

test "hearing a closed word in its old place makes no difference to any update" (
  earlier: List<(Word, Length)>,
  last_word: (Word, Length),
  drafts: List<Draft>,
) {
  closed = end_to_end(earlier + [last_word], 0s)
  last = closed[earlier.size]
  var settler = Settler.new(Policy { min_age: 0s })
  (is_final, final_until) = each<(Bool, Duration?)>((true, none), (false, last.end))
  _ = settler.offer(Guess { from: 0s, tokens: closed, is_final, final_until }, 0s)

  var plain = copy settler
  for draft in drafts {
    guess = Guess {
      from: last.end,
      tokens: end_to_end(draft.words, last.end),
      is_final: draft.is_final,
    }

    tokens = draft.echoes.map(echo => echo.of_word(last)) + guess.tokens
    expect settler.offer(Guess { ..guess, tokens }, 0s) == plain.offer(guess, 0s)
  }
}

type Slide = Int where 0 <= it <= 400

// `alone` never hears the closed words. The later ones may be committed or tentative.
test "after final_until closes some words, the others go on as if those were never said" (
  earlier: List<(Word, Length)>,
  last_word: (Word, Length),
  later: List<(Word, Length)>,
  drafts: List<(Slide, Draft)>,
) {
  closed = end_to_end(earlier + [last_word], 0s)
  var from = closed[earlier.size].end
  rest = end_to_end(later, from)
  policy = Policy { min_age: 0s, correction_guesses: each(1, 2) }
  var settler = Settler.new(policy), alone = Settler.new(policy)
  for _ in 0..each(1, 2) {
    _ = settler.offer(Guess { from: 0s, tokens: closed + rest, final_until: from }, 0s)
    _ = alone.offer(Guess { from: 0s, tokens: rest }, 0s)
  }

  for (slide, draft) in drafts {
    from += 1ms * slide
    guess = Guess { from, tokens: end_to_end(draft.words, from), is_final: draft.is_final }
    var expected = alone.offer(guess, 0s)
    for edit each in expected.committed { each.index += closed.size }
    for edit each in expected.corrections { each.index += closed.size }
    for edit each in expected.held { each.index += closed.size }
    expect settler.offer(guess, 0s) == expected
  }
}
