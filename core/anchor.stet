// An anchor is a word that a guess keeps in its place, and so shows that the committed words before
// it have been respelled and not moved. It's a tentative word, or the last committed one.
//
// The tokens before text[seam] were kept from earlier guesses, so their places show nothing.

import ./align { Known }
import ./ledger { Entry, Ledger, readings_of }
import ./token { Token, have_same_texts, place_tolerance }

// How many tokens of the text, and how many tentative ones, come before the point where an anchor
// shows that the committed words are over.
pub data Split { in_text: Size, tentative: Size }

// The first split that has fewer than `limit` tokens of the text before it.
pub fn find_split(
  text: [Token],
  seam: Size,
  limit: Size,
  ledger: Ledger,
  tentative: [Known],
) -> Split? {
  // Most tokens end too early to be a tentative one, and needn't be compared with each.
  earliest = tentative.min_by(each => each.token.end)?.token.end

  // A place shows nothing if an earlier word has it too, as when a whole phrase has one span.
  for at in seam..limit {
    token = text[at]
    if at > seam
        and is_last_committed(text[at - 1], token, ledger)
        and readings_at(text[at - 1], ledger) == 1 {
      return Split { in_text: at, tentative: 0 }
    }

    if earliest is some(end)
        and token.end >= end - place_tolerance
        and tentative.find_where(each => is_in_place(each.token, token)) is some(i)
        and readings_at(token, ledger) == 0 {
      return Split { in_text: at, tentative: i }
    }
  }

  none
}

// Whether the text has the words of the readings one for one up to an anchor, each either as it
// was or respelled in its own time. If one has gone to another's place, they may have moved along.
pub fn is_respelled_in_place(
  text: [Token],
  seam: Size,
  ledger: Ledger,
  tentative: [Known],
) -> Bool {
  claim if result { seam <= ledger.readings().size < text.size }
  claim if result {
    every at, was in ledger.readings() { text[at].is_like(was) or text[at].is_in_time_of(was) }
  }

  claim if stays_in_place(ledger.entries, tentative.first()?.token, text, seam) { result }

  open = ledger.heard_size()
  next = text.get(open) else return false
  is_anchored = (open >= seam
      and tentative.first() is some(first)
      and is_in_place(first.token, next))
    or (open > seam and is_last_committed(text[open - 1], next, ledger))
  if not is_anchored { return false }

  var at = 0, gone = Set<Text>(), arrived = Set<Text>()
  spec heard = ledger.readings()
  for i, entry in ledger.entries {
    invariant at == readings_of(ledger.entries[..i]).size
    invariant every j in 0..at { text[j].is_like(heard[j]) or text[j].is_in_time_of(heard[j]) }

    invariant are_respellings(gone, heard, text, at) and are_respellings(arrived, text, heard, at)

    for k, was in entry.reading {
      invariant at == readings_of(ledger.entries[..i]).size + k
      invariant every j in 0..at { text[j].is_like(heard[j]) or text[j].is_in_time_of(heard[j]) }

      invariant are_respellings(gone, heard, text, at) and are_respellings(arrived, text, heard, at)

      prove at < heard.size and heard[at] == was
      token = text[at]
      at += 1
      if token.is_like(was) { continue }
      if not token.is_in_time_of(was) { return false }
      if was.is_like(entry.token) { _ = gone.add(was.key()) }
      if not token.is_like(entry.token) { _ = arrived.add(token.key()) }
    }
  }

  not gone.has_any(arrived)
}

// Whether the anchor at `split` is only a word that has moved into the place of an equal one.
// That's so if the guess begins at another time, and has all the words that were heard one for one,
// with at most one committed word respelled, and the split is among the committed ones.
pub fn has_moved_along(
  text: [Token],
  seam: Size,
  split: Split,
  ledger: Ledger,
  tentative: [Known],
) -> Bool {
  heard = ledger.heard()
  if split.in_text >= heard.size or text.size < heard.size + tentative.size { return false }

  var respelled = 0
  for at, was in heard {
    if not text[at].is_like(was) { respelled += 1 }
  }

  respelled <= 1
    and not text[seam].is_in_time_of(heard[seam])
    and every i, each in tentative { text[heard.size + i].is_like(each.token) }
}

// Whether the text has just the tokens that were heard, in their places, and differs at most in
// the spelling of one of the first `committed`.
pub fn only_respells(text: [Token], heard: [Token], committed: Int) -> Bool {
  claim if result {
    text.size == heard.size and every at, was in heard { text[at].has_place_of(was) }
  }

  claim if respells_one(heard, committed, text) { result }

  if text.size != heard.size or any at, was in heard { not text[at].has_place_of(was) } {
    return false
  }

  for at, was in heard.first_items(max(committed, 0)) {
    if text[at].text != was.text { return have_same_texts(text[at + 1..], heard[at + 1..]) }
  }

  have_same_texts(text, heard)
}

// Whether it's the same word, with the same times give or take 50 ms.
pub fn is_in_place(was: Token, token: Token) -> Bool {
  token.has_place_of(was) and token.is_like(was)
}

// Whether `token` is the last committed word, in its place and spelled much the same. Another word
// there may be an insertion that has pushed it along, and so may this one if `next` is that word.
fn is_last_committed(token: Token, next: Token, ledger: Ledger) -> Bool {
  last = ledger.entries.last() else return false
  place = last.reading.last() else return false
  token.has_place_of(place) and token.resembles(last.token) and not next.is_like(last.token)
}

fn readings_at(place: Token, ledger: Ledger) -> Size {
  ledger.entries.count(entry => entry.reading.any(each => each.has_place_of(place)))
}

// The text has the readings one for one, each word as it was or respelled in its own time, and no
// word has taken another's old spelling. The first tentative word, or else the last committed one,
// is unchanged.
pub spec fn stays_in_place(entries: [Entry], next: Token?, text: [Token], seam: Int) -> Bool {
  heard = readings_of(entries)
  open = heard.size
  if not 0 <= seam <= open < text.size { return false }

  keeps_next = next is some(was) and text[open].is_unchanged_from(was)
  keeps_last = seam < open
    and entries.last() is some(last)
    and last.reading.last() is some(was)
    and was.text == last.token.text
    and text[open - 1].is_unchanged_from(was)
    and not text[open].is_like(last.token)

  (keeps_next or keeps_last) and every at, was in heard {
    text[at].is_like(was)
      or (text[at].is_in_time_of(was) and every other in 0..open {
        text[other].is_like(heard[other]) or not text[at].is_like(heard[other])
      })
  }
}

// The text has the same tokens, give or take 50 ms, but for the spelling of one of the first
// `committed`.
pub spec fn respells_one(heard: [Token], committed: Int, text: [Token]) -> Bool {
  text.size == heard.size and any respelled in 0..committed {
    every at, was in heard {
      (at == respelled or text[at].text == was.text)
        and (text[at].start - was.start).abs() <= 50ms
        and (text[at].end - was.end).abs() <= 50ms
    }
  }
}

// Each key is that of a token among the first `count` of `own`, where `other` has a different word.
spec fn are_respellings(keys: Set<Text>, own: [Token], other: [Token], count: Int) -> Bool {
  count <= min(own.size, other.size) and every key in keys {
    any at in 0..count {
      own[at].key() == key and own[at].text != other[at].text and own[at].key() != other[at].key()
    }
  }
}
