// A segment whose guesses begin by hearing the end of the last one again.

import settled { Guess, Policy, Settler, Token }

type Length = Int where 1 <= it <= 900
type Percent = Int where 0 <= it <= 99
type Word = yes | no

// The last closed word under any text, and later by less than half of its length.
data Echo { word: Word, delay: Percent }
data Draft { echoes: List<Echo>, words: List<(Word, Length)>, is_final: Bool }

fn Echo.of_word(self, last: Token) -> Token {
  delay = (last.end - last.start) * @delay / 200
  Token { text: @word.name, start: last.start + delay, end: last.end + delay }
}

fn spoken(words: [(Word, Length)], start: Duration) -> List<Token> {
  var tokens = List<Token>(), end = start
  for (word, length) in words {
    tokens.push(Token { text: word.name, start: end, end: end + 1ms * length })
    end += 1ms * length
  }

  tokens
}

test "hearing a closed word in its old place makes no difference to any update" (
  earlier: List<(Word, Length)>,
  last_word: (Word, Length),
  drafts: List<Draft>,
) {
  closed = spoken(earlier + [last_word], 0s)
  last = closed[earlier.size]
  var settler = Settler.new(Policy { min_age: 0s })
  _ = settler.offer(Guess { from: 0s, tokens: closed, is_final: true }, 0s)

  var plain = copy settler
  for draft in drafts {
    guess = Guess {
      from: last.end,
      tokens: spoken(draft.words, last.end),
      is_final: draft.is_final,
    }

    tokens = draft.echoes.map(echo => echo.of_word(last)) + guess.tokens
    expect settler.offer(Guess { ..guess, tokens }, 0s) == plain.offer(guess, 0s)
  }
}
