// Tracks how long each tentative token has survived.

import ./align { are_in_order }
import ./release { Tentative }
import ./token { Token }

// Returns guess[start..] as tentative tokens. One that continues a token of `before`, with exactly
// the same text, adds to that token's record, and the others start afresh. The tokens
// before guess[seam] were kept from earlier guesses, so this one doesn't count toward them.
pub fn carry_over(
  before: [Tentative],
  partners: [Size?],
  guess: [Token],
  start: Size,
  seam: Size,
  now: Duration,
) -> List<Tentative> {
  proved require partners.size == before.size and are_in_order(partners, guess.size)
  proved require start <= guess.size
  claim result.map(each => each.token) == guess[start..]
  claim every at, each in result {
    is_fresh(each, now)
      or any i, was in before { partners[i] == start + at and continues(each, was) }
  }

  var after = guess[start..].map(token => Tentative { token, guesses: 1, since: now })
  for i, was in before {
    partner = partners[i] else continue
    token = guess[partner]
    if partner >= start and token.text == was.token.text {
      guesses = if partner < seam { was.guesses } else { was.guesses + 1 }
      after[partner - start] = Tentative { token, guesses, since: was.since }
    }
  }

  after
}

pub spec fn is_fresh(token: Tentative, now: Duration) -> Bool {
  token.guesses == 1 and token.since == now
}

pub spec fn continues(after: Tentative, before: Tentative) -> Bool {
  after.token.text == before.token.text
    and after.since == before.since
    and before.guesses <= after.guesses <= before.guesses + 1
}
