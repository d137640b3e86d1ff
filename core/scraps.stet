// Finds the tokens to leave out at the front of a window's guess. Those only hear a closed word
// again, or are scraps: what the recognizer makes of the end of a word that `from` has cut.

import ./cuts { Cuts, is_cut_deeply }
import ./ledger { Ledger }
import ./release { Tentative }
import ./token { Token, place_tolerance }

// How many tokens at the front of the guess are left out. closed_until is the latest end of a
// closed word, and the ledger has only the words that aren't closed.
pub fn left_out(
  guess: [Token],
  from: Duration,
  closed_until: Duration?,
  cuts: Cuts,
  ledger: Ledger,
  tentative: [Tentative],
  max_shift: Duration,
) -> Size {
  claim result <= guess.size and (from > 0s or result == 0)
  claim if from > 0s and guess.get(result) is some(next) {
    not is_closed_out(next, closed_until)
      and if is_plain_scrap(next, ledger, tentative, from) {
        has_a_moved_word(guess, ledger.readings() + tentative.map(each => each.token))
      }
  }

  claim every each in guess[..result] {
    is_closed_out(each, closed_until)
      or (each.start >= from
        and (cuts.scraps.has(each) or may_be_scrap(each, ledger, tentative, from, max_shift)))
  }

  if from <= 0s { return 0 }
  stale = count_leading(guess, each => is_stale(each, from, closed_until, cuts))
  rest = guess[stale..]
  scraps = count_leading(rest, each => {
    is_stale(each, from, closed_until, cuts)
      or is_scrap(each, cuts, ledger, tentative, from, max_shift)
  })

  if scraps == 0 { return stale }
  heard = ledger.heard() + tentative.map(each => each.token)
  if has_landed_on_a_cut(rest, scraps, heard, from) { stale } else { stale + scraps }
}

fn count_leading(tokens: [Token], holds: pure fn(Token) -> Bool) -> Size {
  tokens.find_where(each => not holds(each)) else tokens.size
}

// Whether a token at the front is left out even if its guess has moved.
fn is_stale(token: Token, from: Duration, closed_until: Duration?, cuts: Cuts) -> Bool {
  is_closed_out(token, closed_until) or (token.start >= from and cuts.scraps.has(token))
}

// Whether most of a token is in the time of the closed words.
fn is_closed_out(token: Token, closed_until: Duration?) -> Bool {
  closed_until is some(end) and token.middle() < end
}

// Whether a token is a scrap of a cut word, if only scraps come before it.
fn is_scrap(
  token: Token,
  cuts: Cuts,
  ledger: Ledger,
  tentative: [Tentative],
  from: Duration,
  max_shift: Duration,
) -> Bool {
  claim if is_plain_scrap(token, ledger, tentative, from) { result }
  claim if result { may_be_scrap(token, ledger, tentative, from, max_shift) }

  word_of(token, cuts, ledger, tentative, from) is not none
    and not tentative.any(each => is_again(token, each.token, max_shift))
    and not ledger.entries.any(entry => {
      is_again(token, entry.as_last_heard(), max_shift)
        or entry.reading.any(each => is_again(token, each, max_shift))
    })
}

// The index of the last cut word that this token could be a scrap of.
pub fn word_of(
  token: Token,
  cuts: Cuts,
  ledger: Ledger,
  tentative: [Tentative],
  from: Duration,
) -> Size? {
  claim if fits_in_a_plain_cut(token, ledger, tentative, from) { result is not none }
  claim if result is not none { fits_in_any(token, ledger, tentative, from) }

  for i, each in reverse tentative {
    index = ledger.count() + i
    if has_scrap(each.token, cuts.starts.get(index), token, from) { return index }
  }

  for i, entry in reverse ledger.entries {
    index = ledger.forgotten + i
    if has_scrap(entry.as_last_heard(), cuts.starts.get(index), token, from)
        or entry.reading.any(part => has_scrap(part, cuts.start_of(part), token, from)) {
      return index
    }
  }

  none
}

// Whether `from` has cut a word, and the token is something else in what's left of its time.
fn has_scrap(word: Token, earlier_start: Duration?, token: Token, from: Duration) -> Bool {
  is_cut_deeply(word.start, earlier_start, from)
    and from <= token.start < word.end
    and token.end - word.end <= place_tolerance
    and not token.is_like(word)
}

// A word that keeps its place is itself, even with no max_shift.
fn is_again(token: Token, word: Token, max_shift: Duration) -> Bool {
  (token.is_near(word, max_shift) or token.has_place_of(word)) and token.is_like(word)
}

// Whether a guess has moved, so that its first `size` tokens may only have landed on a cut word.
// That's so if one of them is followed by a word from inside the window, and no word is in its
// place. A word from before the window doesn't show it, since that may have been said again.
fn has_landed_on_a_cut(guess: [Token], size: Size, heard: [Token], from: Duration) -> Bool {
  claim if result { has_a_moved_word(guess, heard) }

  others = guess[1..]
  is_next_moved = others.first_items(size).any(each => {
    heard.any(was => was.start >= from and not has_stayed(was, each) and was.is_like(each))
  })

  if not is_next_moved { return false }

  by_key = heard.group_by(was => was.key())
  not others.any(
    each => by_key.get(each.key()) is some(same) and same.any(was => has_stayed(was, each))
  )
}

fn has_stayed(was: Token, token: Token) -> Bool { was.shift_to(token).abs() <= place_tolerance }

pub spec fn has_a_moved_word(guess: [Token], heard: [Token]) -> Bool {
  any each in guess {
    any was in heard { was.is_like(each) and was.shift_to(each).abs() > 50ms }
  }
}

// Whether a token has the times of a scrap of this word, and is another word.
spec fn fits_in(token: Token, word: Token, from: Duration) -> Bool {
  from <= token.start < word.end and token.end - word.end <= 50ms and not token.is_like(word)
}

spec fn fits_in_any(token: Token, ledger: Ledger, tentative: [Tentative], from: Duration) -> Bool {
  (any each in tentative { fits_in(token, each.token, from) }) or any entry in ledger.entries {
    fits_in(token, entry.as_last_heard(), from)
      or any word in entry.reading { fits_in(token, word, from) }
  }
}

// Whether it fits in a word of the text that still starts over 50 ms before `from`.
spec fn fits_in_a_plain_cut(
  token: Token,
  ledger: Ledger,
  tentative: [Tentative],
  from: Duration,
) -> Bool {
  (any each in tentative {
    from - each.token.start > 50ms and fits_in(token, each.token, from)
  })
    or any entry in ledger.entries {
      any word in entry.reading { from - word.start > 50ms and fits_in(token, word, from) }
    }
}

// A token is surely a scrap if it's also like no remembered word, at any time.
pub spec fn is_plain_scrap(
  token: Token,
  ledger: Ledger,
  tentative: [Tentative],
  from: Duration,
) -> Bool {
  fits_in_a_plain_cut(token, ledger, tentative, from)
    and (every each in tentative { not token.is_like(each.token) })
    and every entry in ledger.entries { not entry.is_known_as(token) }
}

// It can be one only if it fits in a remembered word, and isn't a word of the text within
// max_shift.
pub spec fn may_be_scrap(
  token: Token,
  ledger: Ledger,
  tentative: [Tentative],
  from: Duration,
  max_shift: Duration,
) -> Bool {
  fits_in_any(token, ledger, tentative, from)
    and (every each in tentative { not token.could_be(each.token, max_shift) })
    and every entry in ledger.entries {
      every word in entry.reading { not token.could_be(word, max_shift) }
    }
}
