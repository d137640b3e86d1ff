// Divides a new guess among the committed tokens and the tentative ones.

import ./align { Known, are_in_order }
import ./anchor
import ./ledger {
  Entry, Ledger, are_confirmed, are_ends, end_as_before, has_readings, is_any_back_in,
  is_any_stray_in, may_end_at, next_partner, readings_of, spare_passed,
}
import ./places { Placed }
import ./release { Tentative }
import ./survival { is_steady }
import ./token { Token, have_same_texts }

pub data Division {
  // Where in the guess each committed token's reading ends.
  ends: List<Size>,
  // Where in the guess each tentative token is.
  partners: List<Size?>,
  // How much later the first token that was found is now.
  first_shift: Duration = 0s,
}

// Where the tokens that aren't committed begin.
pub fn Division.open(self) -> Size { @ends.last() else 0 }

pub fn Division.reading(self, guess: [Token], i: Int) -> [Token] {
  guess[if i == 0 { 0 } else { @ends[i - 1] }..@ends[i]]
}

// How many tentative tokens were found, and aren't part of a reading.
fn Division.survivors(self) -> Size {
  @partners.count(partner => partner is some(at) and at >= @open())
}

// Where among the open tokens tentative[i] is. If it wasn't found, it has been respelled as any new
// token in its time.
pub fn Division.heir_of(self, i: Size, tentative: [Tentative], guess: [Token]) -> Size? {
  at = try (@partners[i] else @new_in_time_of(tentative[i].token, guess))
  Size.of(at - @open())
}

fn Division.new_in_time_of(self, was: Token, guess: [Token]) -> Size? {
  for at in @open()..guess.size {
    if guess[at].is_in_time_of(was) and not @partners.has(at) { return at }
  }

  none
}

// The tokens before guess[seam] were kept from earlier guesses. A whole guess has none of those,
// and nothing before it has been forgotten unless it's closed.
pub fn divide(
  guess: [Token],
  seam: Size,
  is_whole: Bool,
  ledger: Ledger,
  tentative: [Tentative],
  max_shift: Duration,
) -> Division {
  proved require seam <= guess.size
  claim result.ends.size == ledger.entries.size and are_ends(result.ends, guess.size)
  claim result.partners.size == tentative.size and are_in_order(result.partners, guess.size)
  claim spare_passed(ledger.entries, seam, result.ends)
  claim is_open_from(ledger.entries, tentative, guess, seam, is_whole, result.open())
  claim (is_whole and are_confirmed(ledger.entries, guess))
    or keeps_readings(ledger.entries, guess, result.open())
  claim every i in 0..tentative.size {
    if is_steady(tentative, guess[result.open()..], i) { result.partners[i] == result.open() + i }
  }

  claim result.open() <= seam
    or takes_no_more(ledger.entries, tentative.map(each => each.token), guess, result.open())
  claim if seam == 0 and is_whole and ledger.is_confirmed_by(guess) {
    every i, end in result.ends { end == i + 1 }
  }

  known = tentative.map(each => Known { token: each.token, is_committed: false })
  heard = ledger.heard() + tentative.map(each => each.token)
  shift = align.far_shift(heard[seam..], guess[seam..], max_shift)

  // A guess that begins with all of the committed texts is taken at its word, whatever its times.
  // In a window, the readings themselves can begin with the few that are remembered.
  is_at_its_word = ledger.is_confirmed_by(guess)
    and ledger.has_one_each_before(seam)
    and (is_whole or ledger.heard_size() <= ledger.entries.size or not ledger.is_kept_in(guess))
  var parts = if is_at_its_word {
    one_each = List.filled_by(ledger.entries.size, i => Size(i + 1))
    after_committed(guess, one_each, known, max_shift, shift)
  } else if have_same_texts(guess, heard)
      or anchor.only_respells(guess, heard, ledger.heard_size()) {
    as_before(guess, seam, ledger, heard)
  } else if anchor.is_respelled_in_place(guess, seam, ledger, known) {
    proof may_end_as_before(ledger.entries, guess)
    anchored(guess, ledger, ledger.ends(), known, max_shift, 0s)
  } else {
    realigned(guess, seam, ledger, known, max_shift, shift)
  }

  parts.pair_steady(guess, tentative)
  parts
}

// Divides a text in which the first old tokens have been found by their places. They stay in their
// own readings. The words after them are looked for in the usual way, in the rest of the text.
pub fn divide_placed(
  placed: Placed,
  from: Duration,
  ledger: Ledger,
  tentative: [Tentative],
  max_shift: Duration,
) -> Division {
  proved require placed.seam <= placed.text.size and are_in_order(placed.places, placed.text.size)
  claim result.fits(placed.text, placed.seam, ledger.entries, tentative)
  claim placed.seam <= ledger.readings().size
    or result.open() == ledger.readings().size
    or is_any_back_in(ledger.entries, placed.text[placed.seam..])

  Placed { text, places, .. } = placed
  ends = ends_by_places(placed, from, ledger, max_shift)
  start = max(ends.last() else 0, (places.filter_map(place => place).last() else -1) + 1)
  found = places[min(ledger.heard_size(), places.size)..]
  rest = divide(
    text[start..],
    0,
    false,
    ledger.without_first(ends.size),
    tentative[found.size..],
    max_shift,
  )

  var parts = Division {
    ends: ends + rest.ends.map(end => Size(start + end)),
    partners: found + rest.partners.map(partner => partner.map(at => Size(start + at))),
  }

  parts.take_in_unplaced(placed, from, ledger.entries[..ends.size], max_shift)
  ledger.keep_passed(text, placed.seam, edit parts.ends)
  parts.pair_steady(text, tentative)
  parts
}

// Where the readings end, up to the last word that has a place or starts before the window.
fn ends_by_places(
  placed: Placed,
  from: Duration,
  ledger: Ledger,
  max_shift: Duration,
) -> List<Size> {
  proved require are_in_order(placed.places, placed.text.size)
  claim result.size <= ledger.entries.size and are_ends(result, placed.text.size)

  Placed { text, places, .. } = placed

  // Each reading ends with its partner or after it, and no later than its stop.
  var partners = List<Size?>(), stops = List<Size>(), end: Size = 0, at: Size = 0
  for i, entry in ledger.entries {
    invariant partners.size == i and end <= text.size and are_in_order(partners, end)
    invariant every k in at..places.size {
      if places[k] is some(later) { end <= later }
    }

    is_inside = entry.heard_from >= from
    if at == places.size and is_inside { break }

    start = end
    own = places[at..at + entry.reading.size]
    at += own.size
    if own.filter_map(place => place).last() is some(last) { end = last + 1 }

    if next_partner(places[at..]) is some(stop) {
      stops.push(stop)
      if not text[start..end].any(each => each.is_like(entry.token))
          and text[end..stop].find_where(each => {
            if is_inside { each.is_like(entry.token) } else { entry.could_be(each, 0s, max_shift) }
          }) is some(back) {
        end += back + 1
      }
    } else {
      // What follows the last place is new, unless it's in the time of a word that has changed.
      is_as_before = end > start and entry.reading[own.size - 1].is_like(text[end - 1])
      stops.push(if is_as_before { end } else { text.size })
    }

    partners.push(if end > start { some(end - 1) } else { none })
  }

  size = partners.size
  partners.grow_to(ledger.entries.size, none)
  var ends = ledger.ends_in(text, placed.seam, partners, 0s), stop = text.size
  ends.truncate(size)
  for i in reverse 0..ends.size {
    invariant ends.size == size
      and are_ends(ends[..i], text.size)
      and are_ends(ends[i..], text.size)
    invariant stop <= text.size and every k in i..ends.size { stop <= ends[k] }

    stop = min(stop, min(ends[i], stops[i]))
    ends[i] = stop
  }

  ends
}

// Stretches the last reading to take in a committed word that its own reading lacks, as
// take_in_strays does. A token that has a place of its own isn't such a word.
fn Division.take_in_unplaced(
  edit self,
  placed: Placed,
  from: Duration,
  entries: [Entry],
  max_shift: Duration,
) {
  proved require are_ends(@ends, placed.text.size)
  claim @ends.size == (old @ends).size and are_ends(@ends, placed.text.size)
  claim @partners == old @partners

  text = placed.text
  var stretched = @open()
  for i, entry in entries {
    reading = @reading(text, i)
    if reading.any(each => each.is_like(entry.token)) { continue }
    for at in @open()..text.size {
      if not entry.could_be(text[at], 0s, max_shift) or placed.places.has(at) { continue }
      is_stray = if entry.heard_from < from {
        at < placed.steady_from
      } else {
        (reading.is_empty() and entry.is_silent_in(text))
          or entry.is_back_in_place(reading, text[at])
      }

      if is_stray { stretched = max(stretched, at + 1) }
      break
    }
  }

  if stretched > @open() { @ends[@ends.size - 1] = stretched }
}

// Aligns the guess, but holds to what's known of the readings without that.
fn realigned(
  guess: [Token],
  seam: Size,
  ledger: Ledger,
  tentative: [Known],
  max_shift: Duration,
  shift: Duration,
) -> Division {
  proved require seam <= guess.size and every each in tentative { each.alias is none }
  spec entries = ledger.entries
  spec size = readings_of(entries).size
  claim result.ends.size == entries.size and are_ends(result.ends, guess.size)
  claim result.partners.size == tentative.size and are_in_order(result.partners, guess.size)
  claim spare_passed(entries, seam, result.ends) and keeps_readings(entries, guess, result.open())
  claim if seam > size {
    result.open() == size or is_any_back_in(entries, guess[seam..])
  }

  claim if seam == 0 and goes_on_from(entries, tentative.first()?.token, guess) {
    result.open() == size
      or is_any_stray_in(entries, guess[size..])
      or is_any_back_in(entries, guess[size..])
  }

  claim result.open() <= seam
    or takes_no_more(entries, tentative.map(each => each.token), guess, result.open())

  var aligned = up_to_anchor(guess, seam, ledger, tentative, max_shift, shift)
  ledger.keep_passed(guess, seam, edit aligned.ends)
  open = ledger.heard_size()
  if aligned.open() == open or not ledger.is_kept_in(guess) { return aligned }

  // Readings whose words are all there don't shrink, and grow only if their end is in doubt. It
  // always is after a seam, which may have been put in the wrong place.
  if aligned.open() > open and (seam > 0 or not is_end_certain(ledger, tentative, guess[open..])) {
    return aligned
  }

  proof may_end_as_before(entries, guess)
  kept = anchored(guess, ledger, ledger.ends(), tentative, max_shift, shift)
  Division { ..kept, first_shift: aligned.first_shift }
}

// Whether the readings end with the last committed word, or `rest` begins with the first tentative
// one. A missing word that has come back could have pushed equal ones along, so it leaves a doubt.
fn is_end_certain(ledger: Ledger, tentative: [Known], rest: [Token]) -> Bool {
  if ledger.has_any_back_in(rest) { return false }
  if tentative.first() is some(was) and rest.first() is some(next) and next.is_like(was.token) {
    return true
  }

  ledger.entries.last() is some(last)
    and last.reading.last() is some(end)
    and end.is_like(last.token)
}

// An alignment weighs all the tokens against each other, so it can lose track of some that plainly
// haven't changed. Whatever it found, those are paired with themselves.
fn Division.pair_steady(edit self, guess: [Token], tentative: [Tentative]) {
  proved require @partners.size == tentative.size
    and are_in_order(@partners, guess.size)
    and @open() <= guess.size
  claim @ends == old @ends
    and @partners.size == tentative.size
    and are_in_order(@partners, guess.size)
  claim every i in 0..tentative.size {
    if is_steady(tentative, guess[@open()..], i) { @partners[i] == @open() + i }
  }

  open = @open()
  steady = survival.steady_size(tentative, guess[open..])
  @partners = List.filled_by(tentative.size, i => {
    if i < steady {
      some(Size(open + i))
    } else if @partners[i] is some(at) and at >= open + steady {
      some(at)
    } else {
      none
    }
  })
}

// Looks for the tentative tokens after the readings.
fn after_committed(
  guess: [Token],
  take ends: List<Size>,
  tentative: [Known],
  max_shift: Duration,
  shift: Duration,
) -> Division {
  proved require are_ends(ends, guess.size)
  claim result.ends == old ends
  claim result.partners.size == tentative.size and are_in_order(result.partners, guess.size)

  open = ends.last() else 0
  partners = align.find_partners(tentative, guess[open..], max_shift, shift)
  Division { ends, partners: partners.map(partner => partner.map(at => Size(open + at))) }
}

// An anchor shows that the readings haven't moved, so a replaced token isn't looked for after them.
fn anchored(
  guess: [Token],
  ledger: Ledger,
  take ends: List<Size>,
  tentative: [Known],
  max_shift: Duration,
  shift: Duration,
) -> Division {
  proved require ends.size == ledger.entries.size and are_ends(ends, guess.size)
  spec open = (old ends).last() else 0
  claim result.ends.size == ledger.entries.size and are_ends(result.ends, guess.size)
  claim result.partners.size == tentative.size and are_in_order(result.partners, guess.size)
  claim result.open() == open
    or (result.open() > 0
      and any entry in ledger.entries { entry.is_known_as(guess[result.open() - 1]) })
  claim if end_as_before(ledger.entries, old ends) {
    result.open() == open or is_any_stray_in(ledger.entries, guess[open..])
  }

  claim every i, end in result.ends {
    end == (old ends)[i] or (end > (old ends)[i] and i == result.ends.size - 1)
  }

  ledger.take_in_strays(guess, edit ends, max_shift, shift, only_dropped: true)
  after_committed(guess, ends, tentative, max_shift, shift)
}

// Aligning the same words again could settle a close call the other way, and so could aligning a
// respelling that changes nothing else.
fn as_before(guess: [Token], seam: Size, ledger: Ledger, heard: [Token]) -> Division {
  proved require ledger.readings().is_prefix_of(heard) and guess.size == heard.size
  proved require every at, was in heard {
    guess[at].text == was.text or guess[at].has_place_of(was)
  }

  claim every limit: Duration { may_end_at(ledger.entries, guess, result.open(), limit) }

  proof may_end_as_before(ledger.entries, guess)
  ends = ledger.ends()
  open = ends.last() else 0
  Division {
    ends,
    partners: List.filled_by(heard.size - open, i => some(Size(open + i))),
    first_shift: if seam < guess.size { heard[seam].shift_to(guess[seam]) } else { 0s },
  }
}

// An alignment goes by text, so it can pair a respelled token with a later word that has its old
// spelling. If the readings then take in an anchor, only the part before that is aligned.
fn up_to_anchor(
  guess: [Token],
  seam: Size,
  ledger: Ledger,
  tentative: [Known],
  max_shift: Duration,
  shift: Duration,
) -> Division {
  proved require every each in tentative { each.alias is none }
  claim result.ends.size == ledger.entries.size and are_ends(result.ends, guess.size)
  claim result.partners.size == tentative.size and are_in_order(result.partners, guess.size)
  claim takes_no_more(ledger.entries, tentative.map(each => each.token), guess, result.open())

  moved = by_alignment(guess, seam, ledger, tentative, max_shift, shift)
  placed = guess.map(token => token.moved_by(-shift))
  split = anchor.find_split(placed, seam, moved.open(), ledger, tentative) else return moved
  if anchor.has_moved_along(placed, seam, split, ledger, tentative) { return moved }

  front = by_alignment(
    guess[..split.guessed],
    seam,
    ledger,
    tentative[..split.tentative],
    max_shift,
    shift,
  )
  stayed = anchored(guess, ledger, front.ends, tentative, max_shift, shift)
  if has_moved(placed, ledger, moved, stayed) { return moved }
  Division { ..stayed, first_shift: front.first_shift }
}

// An anchor can be false, as when "five five" moves by one word. Staying then deletes a committed
// token. Moving is likelier if it saves that token and loses no more tentative ones, or if it finds
// the same word, and nothing has taken its place.
fn has_moved(guess: [Token], ledger: Ledger, moved: Division, stayed: Division) -> Bool {
  loses_no_more = moved.survivors() >= stayed.survivors()
  any i, entry in ledger.entries {
    stayed.reading(guess, i).is_empty() and moved.reading(guess, i).any(each => {
      loses_no_more or (each.is_like(entry.token) and entry.is_silent_in(guess))
    })
  }
}

fn by_alignment(
  guess: [Token],
  seam: Size,
  ledger: Ledger,
  tentative: [Known],
  max_shift: Duration,
  shift: Duration,
) -> Division {
  proved require every each in tentative { each.alias is none }
  claim result.ends.size == ledger.entries.size and are_ends(result.ends, guess.size)
  claim takes_no_more(ledger.entries, tentative.map(each => each.token), guess, result.open())

  known = ledger.known() + tentative
  partners = align.find_partners(known, guess, max_shift, shift)
  first_shift = align.first_shift(known, guess, seam, partners)
  var ends = ledger.ends_in(guess, seam, partners, first_shift)
  ledger.take_in_strays(guess, edit ends, max_shift, shift)
  Division { ends, partners: partners[ends.size..], first_shift }
}

// The readings and the partners are in order, what's before the seam is spared, and the tentative
// tokens that plainly haven't changed are paired with themselves.
pub spec fn Division.fits(
  self,
  guess: [Token],
  seam: Int,
  entries: [Entry],
  tentative: [Tentative],
) -> Bool {
  @ends.size == entries.size
    and are_ends(@ends, guess.size)
    and @partners.size == tentative.size
    and are_in_order(@partners, guess.size)
    and spare_passed(entries, seam, @ends)
    and every i in 0..tentative.size {
      if is_steady(tentative, guess[@open()..], i) { @partners[i] == @open() + i }
    }
}

// The readings end at guess[open], and the rest is free to be released. This says where that is,
// in the cases that aren't left to an alignment.
pub spec fn is_open_from(
  entries: [Entry],
  tentative: [Tentative],
  guess: [Token],
  seam: Int,
  is_whole: Bool,
  open: Int,
) -> Bool {
  heard = readings_of(entries)
  if not 0 <= seam <= guess.size { return false }

  // Tentative tokens that the window has passed stay open, unless a committed word would be
  // repeated.
  if seam > heard.size {
    return open == heard.size or is_any_back_in(entries, guess[seam..])
  }

  // A guess that begins with the committed texts is taken at its word, whatever its times. Only a
  // whole one is, if that would shorten readings that it still has.
  would_shorten = has_readings(entries, guess) and heard.size > entries.size
  if are_confirmed(entries, guess)
      and ledger.have_one_each(entries, seam)
      and (is_whole or not would_shorten) {
    return open == entries.size
  }

  // So is one that has the same texts as the last.
  if guess.map(each => each.text)
      == (heard + tentative.map(each => each.token)).map(each => each.text) {
    return open == heard.size
  }

  // A respelling of one committed word, in its place, is just that.
  if anchor.respells_one(heard + tentative.map(each => each.token), heard.size, guess) {
    return open == heard.size
  }

  // Standing corrections and respellings take no later word, unless it's one that was dropped, or
  // is back in its own place.
  if anchor.stays_in_place(entries, tentative.first()?.token, guess, seam) {
    return open == heard.size or is_any_stray_in(entries, guess[heard.size..])
  }

  // If the times have changed too, it can be any that was missing.
  if seam == 0 and goes_on_from(entries, tentative.first()?.token, guess) {
    rest = guess[heard.size..]
    open == heard.size or is_any_stray_in(entries, rest) or is_any_back_in(entries, rest)
  }
}

// If the guess begins with the words of the readings, none of those is open.
pub spec fn keeps_readings(entries: [Entry], guess: [Token], open: Int) -> Bool {
  if has_readings(entries, guess) { open >= readings_of(entries).size }
}

// The guess has the words of the readings, at any times. They end with the last committed word, or
// the first tentative one follows them.
spec fn goes_on_from(entries: [Entry], next: Token?, guess: [Token]) -> Bool {
  keeps_last =
    entries.last() is some(last) and last.reading.last() is some(was) and was.is_like(last.token)
  keeps_next =
    next is some(was) and guess.get(readings_of(entries).size) is some(token) and token.is_like(was)
  has_readings(entries, guess) and (keeps_last or keeps_next)
}

// However a guess is divided, the readings take in no token after the last that they have a reason
// to, given a limit on how far any word has moved.
pub spec fn takes_no_more(entries: [Entry], tentative: [Token], guess: [Token], open: Int) -> Bool {
  every limit: Duration {
    if ledger.move_at_most(entries, guess, limit)
        and every was in tentative { was.moves_at_most(guess, limit) } {
      may_end_at(entries, guess, open, limit)
    }
  }
}

// The readings have a reason to end where they did, if their last token is much as it was.
proof fn may_end_as_before(entries: [Entry], guess: [Token]) {
  spec heard = readings_of(entries)
  spec last = heard.size - 1

  require heard.size <= guess.size
  require last < 0 or guess[last].is_like(heard[last]) or guess[last].is_in_time_of(heard[last])

  claim every limit: Duration { may_end_at(entries, guess, heard.size, limit) }

  if last >= 0 { ledger.is_in_a_reading(entries, last) }
}
