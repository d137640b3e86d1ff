// Knows which words the window has cut.
//
// "Is this word cut?" has five answers, which are all here. They differ because a wrong yes or no
// costs something different in each place that asks.

import ./division { Division }
import ./ledger { Entry, Ledger }
import ./release { Tentative }
import ./token { Token, place_tolerance }
import ./window { Window }

// A cut word is often heard again from the start of the window, and then its times no longer show
// that it was cut. So this keeps what they were.
pub data Cuts {
  // The earliest start that each word has had before `from`, by its index. The tentative words are
  // numbered after the committed ones.
  starts: Map<Size, Duration> = Map(),
  // The same for the tokens of the readings, which have no index of their own.
  parts: List<Token> = [],
  // The latest guess's scraps. They're still scraps if it's sent again, whatever the rest of it did
  // to their word.
  scraps: List<Token> = [],
}

// Takes note of the words that start before `from`, before a guess revises them.
pub fn Cuts.note(edit self, ledger: Ledger, tentative: [Tentative], from: Duration) {
  @starts.retain((index, _) => index >= ledger.forgotten)
  @parts.retain(part => part.end > from)
  for i, entry in ledger.entries {
    @note_start(ledger.forgotten + i, entry.as_last_heard().start, from)
    for part in entry.reading {
      if part.start < from < part.end and part.start < (@start_of(part) else from) {
        @parts.push(part)
      }
    }
  }

  for i, each in tentative { @note_start(ledger.count() + i, each.token.start, from) }
}

fn Cuts.note_start(edit self, index: Size, start: Duration, from: Duration) {
  if start < from { @starts[index] = min(start, @starts.get(index) else start) }
}

pub fn Cuts.start_of(self, part: Token) -> Duration? {
  @parts.last_where(was => was.is_in_time_of(part) and was.is_like(part))?.start
}

// A guess can renumber the tentative words, which follow the `committed` ones.
pub fn Cuts.renumber(edit self, committed: Size, heir_of: fn(Size) -> Size?) {
  moved = @starts.filter((index, _) => index >= committed)
  @starts.retain((index, _) => index < committed)
  for index, start in moved {
    if heir_of(index - committed) is some(heir) { @starts[committed + heir] = start }
  }
}

// The exact answer, for choosing which token is which: `from` is inside the word at this index. It
// was last heard in this span, which may be just what the window had left of it.
fn Cuts.is_cut(self, index: Size, start: Duration, end: Duration, from: Duration) -> Bool {
  from < end and (start < from or (may_be_cut(start, from) and @starts.has(index)))
}

// The strictest answer, for scraps, since a wrong yes drops a token. A word that has lost no more
// than 50 ms since its earliest start can be heard in full, so another text there is a respelling.
pub fn is_cut_deeply(start: Duration, earlier_start: Duration?, from: Duration) -> Bool {
  from - min(start, earlier_start else start) > place_tolerance
}

// A loose answer, for a word that `from` is known to have reached. It may have been heard from the
// window's start since then, and a wrong yes only stops it from moving far without its next word.
pub fn may_be_cut(start: Duration, from: Duration) -> Bool { start - from <= place_tolerance }

// The answer for keeping a token that a guess lacks. The recognizer can't hear all of a passed
// token any more than a cut one, so that counts too.
pub fn is_cut_or_passed(token: Token, is_cut: Bool, from: Duration) -> Bool {
  is_cut or token.start < from or token.end <= from
}

// The loosest answer, for whether to go by places, since a wrong yes is harmless when the guess
// hasn't moved. It also counts a word that's deleted or split, and one that ends at about `from`,
// if this guess begins with it or an earlier one of this window did.
pub fn is_any_cut(
  are_cut: [Bool],
  entries: [Entry],
  heard: [Token],
  guess: [Token],
  window: Window,
) -> Bool {
  from = window.from
  are_cut.has(true)
    or entries.any(entry => entry.heard_from < from < entry.heard_until)
    or (guess.first() is some(first) and first.end - from <= place_tolerance)
    or (heard.get(min(window.seam, window.behind)) is some(first) and first.start < from)
}

// Whether `from` cuts each token of the readings, and then each tentative one.
pub fn Cuts.cut_tokens(self, ledger: Ledger, tentative: [Tentative], from: Duration) -> List<Bool> {
  claim if @cuts_any(ledger, tentative, from) { result.has(true) }

  var are_cut = List<Bool>()
  for i, entry in ledger.entries {
    for part in entry.reading {
      are_cut.push(@is_cut(ledger.forgotten + i, part.start, part.end, from))
    }
  }

  for i, each in tentative {
    are_cut.push(@is_cut(ledger.count() + i, each.token.start, each.token.end, from))
  }

  are_cut
}

// Whether a division of the text takes a token for a cut word, though it starts more than max_shift
// after that word's end, and the next word doesn't come with it.
pub fn Cuts.is_any_too_late(
  self,
  parts: Division,
  text: [Token],
  ledger: Ledger,
  tentative: [Tentative],
  from: Duration,
  max_shift: Duration,
) -> Bool {
  claim if result {
    has_a_late_word(text, ledger.entries, tentative, from, max_shift)
      and (@cuts_any(ledger, tentative, from)
        or any entry in ledger.entries { entry.reading.size == 0 })
  }

  for i, entry in ledger.entries {
    index = ledger.forgotten + i
    is_cut = entry.reading.any(part => @is_cut(index, part.start, part.end, from))
      or (entry.reading.is_empty() and @is_cut(index, entry.heard_from, entry.heard_until, from))
    if is_cut
        and parts.reading(text, i).last() is some(token)
        and token.start - entry.heard_until > max_shift
        and (token.is_like(entry.token) or entry.reading.any(each => token.is_like(each))) {
      later = ledger.entries[i + 1..].first_where(each => not each.reading.is_empty())
      next = later?.reading.first() else tentative.first()?.token
      if not is_there(next, text, parts.ends[i]) { return true }
    }
  }

  any i, each in tentative {
    word = each.token
    @is_cut(ledger.count() + i, word.start, word.end, from)
      and parts.partners[i] is some(at)
      and text[at].start - word.end > max_shift
      and text[at].is_like(word)
      and not is_there(tentative.get(i + 1)?.token, text, at + 1)
  }
}

fn is_there(word: Token?, text: [Token], at: Size) -> Bool {
  word is some(was) and text.get(at) is some(token) and token.is_like(was)
}

// Whether the text has a word that started by 50 ms after `from`, more than max_shift after its
// end.
pub spec fn has_a_late_word(
  text: [Token],
  entries: [Entry],
  tentative: [Tentative],
  from: Duration,
  max_shift: Duration,
) -> Bool {
  any token in text {
    (any each in tentative {
      each.token.start - from <= 50ms
        and token.start - each.token.end > max_shift
        and token.is_like(each.token)
    })
      or any entry in entries {
        (entry.heard_from - from <= 50ms or any part in entry.reading { part.start - from <= 50ms })
          and token.start - entry.heard_until > max_shift
          and entry.is_known_as(token)
      }
  }
}

// Whether `from` cuts any token of the text.
pub spec fn Cuts.cuts_any(self, ledger: Ledger, tentative: [Tentative], from: Duration) -> Bool {
  (any i, entry in ledger.entries { @cuts_one_of(ledger.forgotten + i, entry.reading, from) })
    or any i, each in tentative {
      @cuts(ledger.forgotten + ledger.entries.size + i, each.token, from)
    }
}

spec fn Cuts.cuts_one_of(self, index: Int, parts: [Token], from: Duration) -> Bool {
  any part in parts { @cuts(index, part, from) }
}

spec fn Cuts.cuts(self, index: Int, token: Token, from: Duration) -> Bool {
  was_cut = Size.of(index) is some(key) and @starts.has(key)
  from < token.end and (token.start < from or (token.start - from <= 50ms and was_cut))
}
