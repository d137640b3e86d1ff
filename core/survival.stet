// Tracks how long each tentative token has survived.

import ./align { are_in_order }
import ./release { Tentative }
import ./token { Token }
import ./window { Window }

// Returns text[start..] as tentative tokens. One that continues a token of `before`, with exactly
// the same text, adds to that token's record, and the others start afresh. This guess
// doesn't count toward the tokens that the window has kept from earlier ones.
pub fn carry_over(
  before: [Tentative],
  partners: [Size?],
  text: [Token],
  start: Size,
  window: Window,
  now: Duration,
) -> List<Tentative> {
  proved require partners.size == before.size and are_in_order(partners, text.size)
  proved require start <= text.size
  claim result.map(each => each.token) == text[start..]
  claim every at, each in result {
    is_fresh(each, now)
      or any i, was in before { partners[i] == start + at and continues(each, was) }
  }

  claim every i, was in before {
    if partners[i] is some(at) and at >= start and text[at].text == was.token.text {
      inherits(result[at - start], was, window.is_from_guess(at))
    }
  }

  var after = text[start..].map(token => Tentative { token, guesses: 1, since: now })
  for i, was in before {
    partner = partners[i] else continue
    token = text[partner]
    if partner >= start and token.text == was.token.text {
      guesses = if window.is_from_guess(partner) { was.guesses + 1 } else { was.guesses }
      after[partner - start] = Tentative { token, guesses, since: was.since }
    }
  }

  after
}

// How many of the tentative tokens are plainly the first of `tokens`.
pub fn steady_size(before: [Tentative], tokens: [Token]) -> Size {
  claim result <= min(before.size, tokens.size)
  claim every i in 0..before.size { (i < result) == is_steady(before, tokens, i) }

  if tokens.size == before.size and every i, was in before { tokens[i].text == was.token.text } {
    return before.size
  }

  for i, was in before {
    token = tokens.get(i) else return i
    if token.text != was.token.text or not token.has_place_of(was.token) { return i }
  }

  before.size
}

pub spec fn is_fresh(token: Tentative, now: Duration) -> Bool {
  token.guesses == 1 and token.since == now
}

pub spec fn continues(after: Tentative, before: Tentative) -> Bool {
  after.token.text == before.token.text
    and after.since == before.since
    and before.guesses <= after.guesses <= before.guesses + 1
}

// A token keeps its age, and gains a guess just if the guess covered it.
pub spec fn inherits(after: Tentative, before: Tentative, is_covered: Bool) -> Bool {
  after.since == before.since and after.guesses == before.guesses + if is_covered { 1 } else { 0 }
}

// Whether before[i] is plainly tokens[i]: neither it nor any token before it has changed, or the
// two lists have just the same texts.
pub spec fn is_steady(before: [Tentative], tokens: [Token], i: Int) -> Bool {
  0 <= i < min(before.size, tokens.size)
    and ((every k in 0..=i { tokens[k].is_unchanged_from(before[k].token) })
      or (tokens.size == before.size
        and every k, was in before { tokens[k].text == was.token.text }))
}

// Each steady token has inherited its record. They begin at the position `open` of the text.
pub spec fn keep_records(
  before: [Tentative],
  after: [Tentative],
  window: Window,
  open: Int,
) -> Bool {
  every i, each in after {
    if is_steady(before, after.map(record => record.token), i) {
      inherits(
        each,
        before[i],
        open + i >= window.seam and not window.kept.any(at => at == open + i),
      )
    }
  }
}
