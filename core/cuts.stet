// Knows which words the window has cut, and which tokens are only scraps of them.

import ./division { Division }
import ./ledger { Entry, Ledger }
import ./release { Tentative }
import ./token { Token, place_tolerance }

// A cut word is often heard again from the start of the window, and then its times no longer show
// that it was cut. So this keeps what they were.
pub data Cuts {
  // The earliest start that each word has had before `from`, by its index. The tentative words are
  // numbered after the committed ones.
  starts: Map<Size, Duration> = Map(),
  // The same for the tokens of the readings, which have no index of their own.
  parts: List<Token> = [],
  // The latest guess's scraps. They're still scraps if it's sent again, whatever the rest of it did
  // to their word.
  scraps: List<Token> = [],
}

// Takes note of the words that start before `from`, before a guess revises them.
pub fn Cuts.note(edit self, ledger: Ledger, tentative: [Tentative], from: Duration) {
  @starts.retain((index, _) => index >= ledger.forgotten)
  @parts.retain(part => part.end > from)
  for i, entry in ledger.entries {
    @note_start(ledger.forgotten + i, entry.as_last_heard().start, from)
    for part in entry.reading {
      if part.start < from < part.end and part.start < (@start_of(part) else from) {
        @parts.push(part)
      }
    }
  }

  for i, each in tentative { @note_start(ledger.count() + i, each.token.start, from) }
}

fn Cuts.note_start(edit self, index: Size, start: Duration, from: Duration) {
  if start < from { @starts[index] = min(start, @starts.get(index) else start) }
}

fn Cuts.start_of(self, part: Token) -> Duration? {
  @parts.last_where(was => was.is_in_time_of(part) and was.is_like(part))?.start
}

// A guess can renumber the tentative words, which follow the `committed` ones.
pub fn Cuts.renumber(edit self, committed: Size, heir_of: fn(Size) -> Size?) {
  moved = @starts.filter((index, _) => index >= committed)
  @starts.retain((index, _) => index < committed)
  for index, start in moved {
    if heir_of(index - committed) is some(heir) { @starts[committed + heir] = start }
  }
}

// Whether `from` cuts the word at this index, which was last heard in this span. That may be just
// what the window had left of it.
fn Cuts.cuts(self, index: Size, start: Duration, end: Duration, from: Duration) -> Bool {
  from < end and (start < from or (start - from <= place_tolerance and @starts.has(index)))
}

// Whether `from` cuts each token of the readings, and then each tentative one.
pub fn Cuts.cut_tokens(self, ledger: Ledger, tentative: [Tentative], from: Duration) -> List<Bool> {
  var are_cut = List<Bool>()
  for i, entry in ledger.entries {
    for part in entry.reading {
      are_cut.push(@cuts(ledger.forgotten + i, part.start, part.end, from))
    }
  }

  for i, each in tentative {
    are_cut.push(@cuts(ledger.count() + i, each.token.start, each.token.end, from))
  }

  are_cut
}

// Whether a division of the text takes a token for a cut word, though it starts more than max_shift
// after that word's end, and the next word doesn't come with it.
pub fn Cuts.is_any_too_late(
  self,
  parts: Division,
  text: [Token],
  ledger: Ledger,
  tentative: [Tentative],
  from: Duration,
  max_shift: Duration,
) -> Bool {
  claim if result {
    has_a_late_word(text, ledger.entries, tentative, from, max_shift)
  }

  for i, entry in ledger.entries {
    index = ledger.forgotten + i
    is_cut = entry.reading.any(part => @cuts(index, part.start, part.end, from))
      or (entry.reading.is_empty() and @cuts(index, entry.heard_from, entry.heard_until, from))
    if is_cut
        and parts.reading(text, i).last() is some(token)
        and token.start - entry.heard_until > max_shift
        and (token.is_like(entry.token) or entry.reading.any(each => token.is_like(each))) {
      later = ledger.entries[i + 1..].first_where(each => not each.reading.is_empty())
      next = later?.reading.first() else tentative.first()?.token
      if not is_there(next, text, parts.ends[i]) { return true }
    }
  }

  any i, each in tentative {
    word = each.token
    @cuts(ledger.count() + i, word.start, word.end, from)
      and parts.partners[i] is some(at)
      and text[at].start - word.end > max_shift
      and text[at].is_like(word)
      and not is_there(tentative.get(i + 1)?.token, text, at + 1)
  }
}

fn is_there(word: Token?, text: [Token], at: Size) -> Bool {
  word is some(was) and text.get(at) is some(token) and token.is_like(was)
}

// The index of the last cut word that this token could be a scrap of.
pub fn Cuts.word_of(
  self,
  token: Token,
  ledger: Ledger,
  tentative: [Tentative],
  from: Duration,
) -> Size? {
  claim if fits_in_a_plain_cut(token, ledger, tentative, from) { result is not none }
  claim if result is not none { fits_in_any(token, ledger, tentative, from) }

  for i, each in reverse tentative {
    index = ledger.count() + i
    if is_cut_to(each.token, @starts.get(index), token, from) { return index }
  }

  for i, entry in reverse ledger.entries {
    index = ledger.forgotten + i
    if is_cut_to(entry.as_last_heard(), @starts.get(index), token, from)
        or entry.reading.any(part => is_cut_to(part, @start_of(part), token, from)) {
      return index
    }
  }

  none
}

// Whether `from` has cut a word, and the token is something else in what's left of its time.
fn is_cut_to(word: Token, earlier_start: Duration?, token: Token, from: Duration) -> Bool {
  from - min(word.start, earlier_start else word.start) > place_tolerance
    and from <= token.start < word.end
    and token.end - word.end <= place_tolerance
    and not token.is_like(word)
}

pub fn Cuts.was_scrap(self, token: Token, from: Duration) -> Bool {
  token.start >= from and @scraps.has(token)
}

// Whether a token is a scrap of a cut word, if only scraps come before it.
pub fn Cuts.is_scrap(
  self,
  token: Token,
  ledger: Ledger,
  tentative: [Tentative],
  from: Duration,
  max_shift: Duration,
) -> Bool {
  claim if is_plain_scrap(token, ledger, tentative, from) { result }
  claim if result { may_be_scrap(token, ledger, tentative, from, max_shift) }

  @word_of(token, ledger, tentative, from) is not none
    and not tentative.any(each => is_again(token, each.token, max_shift))
    and not ledger.entries.any(entry => {
      is_again(token, entry.as_last_heard(), max_shift)
        or entry.reading.any(each => is_again(token, each, max_shift))
    })
}

// A word that keeps its place is itself, even with no max_shift.
fn is_again(token: Token, word: Token, max_shift: Duration) -> Bool {
  (token.is_near(word, max_shift) or token.has_place_of(word)) and token.is_like(word)
}

// Whether a guess has moved, so that its first `size` tokens may only have landed on a cut word.
// That's so if one of them is followed by a word from inside the window, and no word is in its
// place. A word from before the window doesn't show it, since that may have been said again.
pub fn has_landed_on_a_cut(guess: [Token], size: Size, heard: [Token], from: Duration) -> Bool {
  claim if result { has_a_moved_word(guess, heard) }

  others = guess[1..]
  is_next_moved = others.first_items(size).any(each => {
    heard.any(was => was.start >= from and not has_stayed(was, each) and was.is_like(each))
  })

  if not is_next_moved { return false }

  by_key = heard.group_by(was => was.key())
  not others.any(
    each => by_key.get(each.key()) is some(same) and same.any(was => has_stayed(was, each))
  )
}

fn has_stayed(was: Token, token: Token) -> Bool { was.shift_to(token).abs() <= place_tolerance }

pub spec fn has_a_moved_word(guess: [Token], heard: [Token]) -> Bool {
  any each in guess {
    any was in heard { was.is_like(each) and was.shift_to(each).abs() > 50ms }
  }
}

// Whether the text has a word that started by 50 ms after `from`, more than max_shift after its
// end.
pub spec fn has_a_late_word(
  text: [Token],
  entries: [Entry],
  tentative: [Tentative],
  from: Duration,
  max_shift: Duration,
) -> Bool {
  any token in text {
    (any each in tentative {
      each.token.start - from <= 50ms
        and token.start - each.token.end > max_shift
        and token.is_like(each.token)
    })
      or any entry in entries {
        (entry.heard_from - from <= 50ms or any part in entry.reading { part.start - from <= 50ms })
          and token.start - entry.heard_until > max_shift
          and entry.is_known_as(token)
      }
  }
}

// Whether a token has the times of a scrap of this word, and is another word.
spec fn fits_in(token: Token, word: Token, from: Duration) -> Bool {
  from <= token.start < word.end and token.end - word.end <= 50ms and not token.is_like(word)
}

spec fn fits_in_any(token: Token, ledger: Ledger, tentative: [Tentative], from: Duration) -> Bool {
  (any each in tentative { fits_in(token, each.token, from) }) or any entry in ledger.entries {
    fits_in(token, entry.as_last_heard(), from)
      or any word in entry.reading { fits_in(token, word, from) }
  }
}

// Whether it fits in a word of the text that still starts over 50 ms before `from`.
spec fn fits_in_a_plain_cut(
  token: Token,
  ledger: Ledger,
  tentative: [Tentative],
  from: Duration,
) -> Bool {
  (any each in tentative {
    from - each.token.start > 50ms and fits_in(token, each.token, from)
  })
    or any entry in ledger.entries {
      any word in entry.reading { from - word.start > 50ms and fits_in(token, word, from) }
    }
}

// A token is surely a scrap if it's also like no remembered word, at any time.
pub spec fn is_plain_scrap(
  token: Token,
  ledger: Ledger,
  tentative: [Tentative],
  from: Duration,
) -> Bool {
  fits_in_a_plain_cut(token, ledger, tentative, from)
    and (every each in tentative { not token.is_like(each.token) })
    and every entry in ledger.entries { not entry.is_known_as(token) }
}

// It can be one only if it fits in a remembered word, and isn't a word of the text within
// max_shift.
pub spec fn may_be_scrap(
  token: Token,
  ledger: Ledger,
  tentative: [Tentative],
  from: Duration,
  max_shift: Duration,
) -> Bool {
  fits_in_any(token, ledger, tentative, from)
    and (every each in tentative { not token.could_be(each.token, max_shift) })
    and every entry in ledger.entries {
      every word in entry.reading { not token.could_be(word, max_shift) }
    }
}
