# settled
A Stet package for output that keeps being revised, such as live captions or handwriting recognition. You pass in each guess, as tokens with time spans. You get back the tokens that have settled, the tentative remainder, and corrections where a guess disagrees with what was already released.

Add it with `stet add PATH/TO/THIS/FOLDER local/settled`.

```stet
import local/settled { Guess, Policy, Settler, Token }

fn word(text: Str, start: Duration) -> Token { Token { text, start, end: start + 300ms } }

fn main() {
  var settler = Settler.new(Policy { guesses: 2, min_age: 200ms, max_delay: 3s })
  _ = settler.offer(Guess { from: 0s, tokens: [word("the", 0s), word("cap", 300ms)] }, 600ms)

  tokens: List<Token> = [word("the", 50ms), word("cat", 350ms)]
  update = settler.offer(Guess { from: 0s, tokens }, 900ms)
  for each in update.committed { Console.print("{each.token.text}: {each.reason}") }  // the: agreement
  for each in update.tentative { Console.print("{each.token.text}?") }  // cat?

  // While no guess comes, tick regularly.
  for each in settler.tick(4s).committed { Console.print("{each.token.text}: {each.reason}") }  // cat: max_delay
}
```

demo/main.stet is a longer example, with corrections.

## Using it
Every time is a Duration **from the start of the input**, including the `now` that you pass to `offer` and `tick`. The package reads no clock. If you process a recording, let `now` be how much of it has been heard.

**A guess** has its tokens in order, `is_final`, and `from`, which is the time where it starts to cover the input.

| If the recognizer | `from` is |
|-|-|
| always gives the whole sequence | `0s` |
| starts afresh after each final guess | the start of the current segment |
| slides a window along | the start of the window |

A final guess doesn't start a new sequence by itself. If you leave `from` at 0s for the last two, the earlier words look deleted, and new ones may be mistaken for them.

**A token** commits when it has a reason, and all the tokens before it have one too.

| Reason | When |
|-|-|
| `:agreement` | `policy.guesses` guesses in a row (2) have had it, and the first was at least `policy.min_age` ago (500 ms) |
| `:final_guess` | the guess is final |
| `:max_delay` | its span ended at least `policy.max_delay` ago (4 s) |

**Boundaries.** Give a token `is_boundary: false` if a release shouldn't stop after it, as inside a word or a phrase. Only a final guess or the maximum delay overrides that.

**An update** has three lists.
- `committed` follows what you already have. Each has an `index`, a `token` and a `reason`.
- `tentative` replaces the last such list. Each says how many `guesses` it has survived, and `since` when.
- `corrections` each say that the committed token at `index` now has the `reading` of zero or more tokens. To show corrected text, keep a list for each index, and replace it with the reading. To show text that never changes, ignore them.

**Refusals.** A call fails, and changes nothing, if `now` or `from` goes back, or a token ends before it starts or before `from`.

**A respelled word.** If a guess respells a committed word where it stands, and still has the tentative words with the same texts and times (give or take 50 ms), that's a correction of that word alone. The tentative words keep their records and commit in their turn, even if a later word has the old spelling. But a guess that begins with all the committed texts is taken at its word.

**A new segment.** If the next guess after a final one has a later `from`, which is at or after the end of every committed word as it was last heard, the earlier words are closed. No token of that guess or a later one is taken for a closed word, and no closed word is corrected again. So segments that each end in a final guess, and don't overlap, release just the words that each would release alone.

**A word that the window cuts.** When `from` moves past the start of a committed word, and the guess has neither that word nor anything in its time, the word keeps its reading.

**Moved, or said again?** Tokens are recognized mainly by their text and order, so a whole guess can move by any amount. Where neither that nor the rules above decide, it remains a guess: a word that's within `policy.max_shift` (500 ms) of a committed one that the guess lacks is taken to be that word.
- A word that's really said twice, on both sides of a new `from`, is released once if there was no final guess, or if `from` overlaps a committed word.
- If a committed word is dropped, or is replaced and no word after it keeps its place, a later word with its text can be taken for it. The words up to that one then arrive as a correction. A close spelling in the word's own place, such as "two" for "to", prevents that, unless the old spelling comes right next.
- If a guess revises committed words and also moves equal words into each other's places, they can look as if they had stayed, and one can be released again.

**Cost.** Committed tokens are forgotten once `from` has passed them. A guess of 30 words takes 15 to 30 µs. With `from` at 0s nothing is forgotten, and the cost is the length times the number of disagreements: for an hour of speech, up to 15 ms with a few, 0.3 s with 1 word in 20, and 1.5 s and 150 MB if every word differs. bench/main.stet measures these.

## What's proved
For every call that returns:
- Committed tokens are numbered consecutively, and none is withdrawn or changes its text or its number.
- If `from` is 0s and a guess begins with the committed texts, just the rest of it is committed or tentative, whatever its times.
- The committed tokens' readings, followed by the tentative tokens, end with exactly the guess, and are exactly the guess if `from` is 0s. So nothing commits ahead of an earlier tentative token. There's a correction for just those readings whose texts changed.
- A guess that closes the earlier words is all committed or tentative, and neither it nor a later one corrects them. Keeping track of when each word was last heard, which decides whether a guess closes them, is only tested.
- Each reason is true of the token's span, count and age, and a release stops at a boundary unless it was forced.
- A token's count grows by at most one with each guess, and never with a tick. Its count and age come only from a tentative token with the same text.
- Nothing is tentative after a final guess. An overdue token, or an agreed one at a boundary, waits only behind a token that has no reason yet.
- A call is refused in just the cases above, and then changes nothing.

## What's only tested
Deciding which token of a new guess is which earlier one. That includes that a surviving token's count does grow, the rules for respelled words and words that the window cuts, that a segment goes on just as it would alone, and that no word is repeated when a guess both revises committed words and moves them, or when `from` moves. The tests use examples, senseless generated guesses, and made-up recognizers that respell, mishear, drop and move words whose truth is known. A word that moves by more than `max_shift` while the words around it change too, or that's respelled and moved out of its old span, can look new and be released again.

Forgetting old tokens is also only tested. Some indexes and counts are checked at run time.
