// Divides a new text among the committed tokens and the tentative ones.

import ./align { Known, are_in_order }
import ./anchor
import ./ledger {
  Entry, Ledger, are_confirmed, are_ends, end_as_before, has_readings, is_any_back_in,
  is_any_stray_in, may_end_at, move_at_most, readings_of, spare_passed, take_in_strays,
}
import ./release { Tentative }
import ./survival { is_steady }
import ./token { Token, have_same_texts }

pub data Division {
  // Where in the text each committed token's reading ends.
  ends: List<Size>,
  // Where in the text each tentative token is.
  partners: List<Size?>,
  // How much later the first token that was found is now.
  first_shift: Duration = 0s,
}

// Where the tokens that aren't committed begin.
pub fn Division.open(self) -> Size { @ends.last() else 0 }

pub fn Division.reading(self, text: [Token], i: Int) -> [Token] {
  text[if i == 0 { 0 } else { @ends[i - 1] }..@ends[i]]
}

// How many tentative tokens were found, and aren't part of a reading.
fn Division.survivors(self) -> Size {
  @partners.count(partner => partner is some(at) and at >= @open())
}

// Where among the open tokens tentative[i] is. If it wasn't found, it has been respelled as any new
// token in its time.
pub fn Division.heir_of(self, i: Size, tentative: [Tentative], text: [Token]) -> Size? {
  at = try (@partners[i] else @new_in_time_of(tentative[i].token, text))
  Size.of(at - @open())
}

fn Division.new_in_time_of(self, was: Token, text: [Token]) -> Size? {
  for at in @open()..text.size {
    if text[at].is_in_time_of(was) and not @partners.has(at) { return at }
  }

  none
}

// The tokens before text[seam] were kept from earlier guesses. is_whole says that there are none,
// and that nothing before it has been forgotten unless it's closed.
pub fn divide(
  text: [Token],
  seam: Size,
  is_whole: Bool,
  ledger: Ledger,
  tentative: [Tentative],
  max_shift: Duration,
) -> Division {
  proved require seam <= text.size
  claim result.ends.size == ledger.entries.size and are_ends(result.ends, text.size)
  claim result.partners.size == tentative.size and are_in_order(result.partners, text.size)
  claim spare_passed(ledger.entries, seam, result.ends)
  claim is_open_from(ledger.entries, tentative, text, seam, is_whole, result.open())
  claim (is_whole and are_confirmed(ledger.entries, text))
    or keeps_readings(ledger.entries, text, result.open())
  claim every i in 0..tentative.size {
    if is_steady(tentative, text[result.open()..], i) { result.partners[i] == result.open() + i }
  }

  claim result.open() <= seam
    or takes_no_more(ledger.entries, tentative.map(each => each.token), text, result.open())
  claim if seam == 0 and is_whole and ledger.is_confirmed_by(text) {
    every i, end in result.ends { end == i + 1 }
  }

  known = tentative.map(each => Known { token: each.token, is_committed: false })
  heard = ledger.heard() + tentative.map(each => each.token)
  shift = align.far_shift(heard[seam..], text[seam..], max_shift)

  // A text that begins with all of the committed texts is taken at its word, whatever its times.
  // In a window, the readings themselves can begin with the few that are remembered.
  is_at_its_word = ledger.is_confirmed_by(text)
    and ledger.has_one_each_before(seam)
    and (is_whole or ledger.heard_size() <= ledger.entries.size or not ledger.are_readings_in(text))
  var parts = if is_at_its_word {
    one_each = List.filled_by(ledger.entries.size, i => Size(i + 1))
    after_committed(text, one_each, known, max_shift, shift)
  } else if have_same_texts(text, heard) or anchor.only_respells(text, heard, ledger.heard_size()) {
    as_before(text, seam, ledger, heard)
  } else if anchor.is_respelled_in_place(text, seam, ledger, known) {
    proof may_end_at_a_reading(ledger.entries, text, ledger.readings().size)
    anchored(text, ledger, ledger.ends(), known, max_shift, 0s)
  } else {
    realigned(text, seam, ledger, known, max_shift, shift)
  }

  parts.pair_steady(text, tentative)
  parts
}

// Aligns the text, but holds to what's known of the readings without that.
fn realigned(
  text: [Token],
  seam: Size,
  ledger: Ledger,
  tentative: [Known],
  max_shift: Duration,
  shift: Duration,
) -> Division {
  proved require seam <= text.size and every each in tentative { each.alias is none }
  spec entries = ledger.entries
  spec size = readings_of(entries).size
  claim result.ends.size == entries.size and are_ends(result.ends, text.size)
  claim result.partners.size == tentative.size and are_in_order(result.partners, text.size)
  claim spare_passed(entries, seam, result.ends) and keeps_readings(entries, text, result.open())
  claim if seam > size {
    result.open() == size or is_any_back_in(entries, text[seam..])
  }

  claim if seam == 0 and goes_on_from(entries, tentative.first()?.token, text) {
    result.open() == size
      or is_any_stray_in(entries, text[size..])
      or is_any_back_in(entries, text[size..])
  }

  claim result.open() <= seam
    or takes_no_more(entries, tentative.map(each => each.token), text, result.open())

  var aligned = up_to_anchor(text, seam, ledger, tentative, max_shift, shift)
  ledger.keep_passed(text, seam, edit aligned.ends)
  open = ledger.heard_size()
  if aligned.open() == open or not ledger.are_readings_in(text) { return aligned }

  // Readings whose words are all there don't shrink, and grow only if their end is in doubt. It
  // always is after a seam, which may have been put in the wrong place.
  if aligned.open() > open and (seam > 0 or not is_end_certain(ledger, tentative, text[open..])) {
    return aligned
  }

  proof may_end_at_a_reading(entries, text, size)
  stayed = anchored(text, ledger, ledger.ends(), tentative, max_shift, shift)
  Division { ..stayed, first_shift: aligned.first_shift }
}

// Whether the readings end with the last committed word, or `rest` begins with the first tentative
// one. A missing word that has come back could have pushed equal ones along, so it leaves a doubt.
fn is_end_certain(ledger: Ledger, tentative: [Known], rest: [Token]) -> Bool {
  if ledger.has_any_back_in(rest) { return false }
  if tentative.first() is some(was) and rest.first() is some(next) and next.is_like(was.token) {
    return true
  }

  ledger.entries.last() is some(last)
    and last.reading.last() is some(end)
    and end.is_like(last.token)
}

// An alignment weighs all the tokens against each other, so it can lose track of some that plainly
// haven't changed. Whatever it found, those are paired with themselves.
pub fn Division.pair_steady(edit self, text: [Token], tentative: [Tentative]) {
  proved require @partners.size == tentative.size
    and are_in_order(@partners, text.size)
    and @open() <= text.size
  claim @ends == old @ends
    and @partners.size == tentative.size
    and are_in_order(@partners, text.size)
  claim every i in 0..tentative.size {
    if is_steady(tentative, text[@open()..], i) { @partners[i] == @open() + i }
  }

  open = @open()
  steady = survival.steady_size(tentative, text[open..])
  @partners = List.filled_by(tentative.size, i => {
    if i < steady {
      some(Size(open + i))
    } else if @partners[i] is some(at) and at >= open + steady {
      some(at)
    } else {
      none
    }
  })
}

// Looks for the tentative tokens after the readings.
fn after_committed(
  text: [Token],
  take ends: List<Size>,
  tentative: [Known],
  max_shift: Duration,
  shift: Duration,
) -> Division {
  proved require are_ends(ends, text.size)
  claim result.ends == old ends
  claim result.partners.size == tentative.size and are_in_order(result.partners, text.size)

  open = ends.last() else 0
  partners = align.find_partners(tentative, text[open..], max_shift, shift)
  Division { ends, partners: partners.map(partner => partner.map(at => Size(open + at))) }
}

// An anchor shows that the readings haven't moved, so a replaced token isn't looked for after them.
fn anchored(
  text: [Token],
  ledger: Ledger,
  take ends: List<Size>,
  tentative: [Known],
  max_shift: Duration,
  shift: Duration,
) -> Division {
  proved require ends.size == ledger.entries.size and are_ends(ends, text.size)
  spec open = (old ends).last() else 0
  claim result.ends.size == ledger.entries.size and are_ends(result.ends, text.size)
  claim result.partners.size == tentative.size and are_in_order(result.partners, text.size)
  claim result.open() == open
    or (result.open() > 0
      and any entry in ledger.entries { entry.is_known_as(text[result.open() - 1]) })
  claim if end_as_before(ledger.entries, old ends) {
    result.open() == open or is_any_stray_in(ledger.entries, text[open..])
  }

  claim every i, end in result.ends {
    end == (old ends)[i] or (end > (old ends)[i] and i == result.ends.size - 1)
  }

  take_in_strays(
    ledger.entries,
    text,
    edit ends,
    (entry, at) => entry.could_be(text[at], shift, max_shift),
    (entry, reading, at) => entry.is_unreplaced(reading, text[at], text),
  )
  after_committed(text, ends, tentative, max_shift, shift)
}

// Aligning the same words again could settle a close call the other way, and so could aligning a
// respelling that changes nothing else.
fn as_before(text: [Token], seam: Size, ledger: Ledger, heard: [Token]) -> Division {
  proved require ledger.readings().is_prefix_of(heard) and text.size == heard.size
  proved require every at, was in heard { text[at].text == was.text or text[at].has_place_of(was) }

  claim every limit: Duration { may_end_at(ledger.entries, text, result.open(), limit) }

  proof may_end_at_a_reading(ledger.entries, text, ledger.readings().size)
  ends = ledger.ends()
  open = ends.last() else 0
  Division {
    ends,
    partners: List.filled_by(heard.size - open, i => some(Size(open + i))),
    first_shift: if seam < text.size { heard[seam].shift_to(text[seam]) } else { 0s },
  }
}

// An alignment goes by text, so it can pair a respelled token with a later word that has its old
// spelling. If the readings then take in an anchor, only the part before that is aligned.
fn up_to_anchor(
  text: [Token],
  seam: Size,
  ledger: Ledger,
  tentative: [Known],
  max_shift: Duration,
  shift: Duration,
) -> Division {
  proved require every each in tentative { each.alias is none }
  claim result.ends.size == ledger.entries.size and are_ends(result.ends, text.size)
  claim result.partners.size == tentative.size and are_in_order(result.partners, text.size)
  claim takes_no_more(ledger.entries, tentative.map(each => each.token), text, result.open())

  moved = by_alignment(text, seam, ledger, tentative, max_shift, shift)
  placed = text.map(token => token.moved_by(-shift))
  split = anchor.find_split(placed, seam, moved.open(), ledger, tentative) else return moved
  if anchor.has_moved_along(placed, seam, split, ledger, tentative) { return moved }

  front = by_alignment(
    text[..split.in_text],
    seam,
    ledger,
    tentative[..split.tentative],
    max_shift,
    shift,
  )
  stayed = anchored(text, ledger, front.ends, tentative, max_shift, shift)
  if is_moving_likelier(placed, ledger, moved, stayed) { return moved }
  Division { ..stayed, first_shift: front.first_shift }
}

// An anchor can be false, as when "five five" moves by one word. Staying then deletes a committed
// token. Moving is likelier if it saves that token and loses no more tentative ones, or if it finds
// the same word, and nothing has taken its place.
fn is_moving_likelier(text: [Token], ledger: Ledger, moved: Division, stayed: Division) -> Bool {
  loses_no_more = moved.survivors() >= stayed.survivors()
  any i, entry in ledger.entries {
    stayed.reading(text, i).is_empty() and moved.reading(text, i).any(each => {
      loses_no_more or (each.is_like(entry.token) and entry.is_silent_in(text))
    })
  }
}

fn by_alignment(
  text: [Token],
  seam: Size,
  ledger: Ledger,
  tentative: [Known],
  max_shift: Duration,
  shift: Duration,
) -> Division {
  proved require every each in tentative { each.alias is none }
  claim result.ends.size == ledger.entries.size and are_ends(result.ends, text.size)
  claim takes_no_more(ledger.entries, tentative.map(each => each.token), text, result.open())

  known = ledger.known() + tentative
  partners = align.find_partners(known, text, max_shift, shift)
  first_shift = align.first_shift(known, text, seam, partners)
  var ends = ledger.ends_in(text, seam, partners, first_shift)
  take_in_strays(
    ledger.entries,
    text,
    edit ends,
    (entry, at) => entry.could_be(text[at], shift, max_shift),
    (_, _, _) => true,
  )
  Division { ends, partners: partners[ends.size..], first_shift }
}

// The readings and the partners are in order, what's before the seam is spared, and the tentative
// tokens that plainly haven't changed are paired with themselves.
pub spec fn Division.fits(
  self,
  text: [Token],
  seam: Int,
  entries: [Entry],
  tentative: [Tentative],
) -> Bool {
  @ends.size == entries.size
    and are_ends(@ends, text.size)
    and @partners.size == tentative.size
    and are_in_order(@partners, text.size)
    and spare_passed(entries, seam, @ends)
    and every i in 0..tentative.size {
      if is_steady(tentative, text[@open()..], i) { @partners[i] == @open() + i }
    }
}

// The readings end at text[open], and the rest is free to be released. This says where that is,
// in the cases that aren't left to an alignment.
pub spec fn is_open_from(
  entries: [Entry],
  tentative: [Tentative],
  text: [Token],
  seam: Int,
  is_whole: Bool,
  open: Int,
) -> Bool {
  heard = readings_of(entries)
  if not 0 <= seam <= text.size { return false }

  // Tentative tokens that the window has passed stay open, unless a committed word would be
  // repeated.
  if seam > heard.size {
    return open == heard.size or is_any_back_in(entries, text[seam..])
  }

  // A text that begins with the committed texts is taken at its word, whatever its times. Only a
  // whole one is, if that would shorten readings that it still has.
  would_shorten = has_readings(entries, text) and heard.size > entries.size
  if are_confirmed(entries, text)
      and ledger.have_one_each(entries, seam)
      and (is_whole or not would_shorten) {
    return open == entries.size
  }

  // So is one that has the same texts as the last.
  if text.map(each => each.text)
      == (heard + tentative.map(each => each.token)).map(each => each.text) {
    return open == heard.size
  }

  // A respelling of one committed word, in its place, is just that.
  if anchor.respells_one(heard + tentative.map(each => each.token), heard.size, text) {
    return open == heard.size
  }

  // Standing corrections and respellings take no later word, unless it's one that was dropped, or
  // is back in its own place.
  if anchor.stays_in_place(entries, tentative.first()?.token, text, seam) {
    return open == heard.size or is_any_stray_in(entries, text[heard.size..])
  }

  // If the times have changed too, it can be any that was missing.
  if seam == 0 and goes_on_from(entries, tentative.first()?.token, text) {
    rest = text[heard.size..]
    open == heard.size or is_any_stray_in(entries, rest) or is_any_back_in(entries, rest)
  }
}

// If the text begins with the words of the readings, none of those is open.
pub spec fn keeps_readings(entries: [Entry], text: [Token], open: Int) -> Bool {
  if has_readings(entries, text) { open >= readings_of(entries).size }
}

// The text has the words of the readings, at any times. They end with the last committed word, or
// the first tentative one follows them.
spec fn goes_on_from(entries: [Entry], next: Token?, text: [Token]) -> Bool {
  keeps_last =
    entries.last() is some(last) and last.reading.last() is some(was) and was.is_like(last.token)
  keeps_next =
    next is some(was) and text.get(readings_of(entries).size) is some(token) and token.is_like(was)
  has_readings(entries, text) and (keeps_last or keeps_next)
}

// However a text is divided, the readings take in no token after the last that they have a reason
// to, given a limit on how far any word has moved.
pub spec fn takes_no_more(entries: [Entry], tentative: [Token], text: [Token], open: Int) -> Bool {
  every limit: Duration {
    if move_at_most(entries, text, limit)
        and every was in tentative { was.moves_at_most(text, limit) } {
      may_end_at(entries, text, open, limit)
    }
  }
}

// The readings have a reason to end after any token that's much as one of theirs was.
pub proof fn may_end_at_a_reading(entries: [Entry], text: [Token], end: Int) {
  spec heard = readings_of(entries)
  claim every at, was in heard {
    if 0 < end <= text.size and (text[end - 1].is_like(was) or text[end - 1].is_in_time_of(was)) {
      every limit: Duration { may_end_at(entries, text, end, limit) }
    }
  } by {
    ledger.is_in_a_reading(entries, at)
  }
}
