// Divides a text that was joined by places. The old tokens that were found stay in their own
// readings, and division.stet looks for the words after them in the rest of the text.

import ./align { are_in_order }
import ./division { Division, divide, may_end_at_a_reading, takes_no_more }
import ./ledger {
  Entry, Ledger, are_ends, is_any_back_in, is_any_stray_in, may_end_at, move_at_most, next_partner,
  readings_of, take_in_strays,
}
import ./places { Placed, are_places_of, moved_up }
import ./plain
import ./release { Tentative }
import ./token { Token }

pub fn divide_placed(
  placed: Placed,
  from: Duration,
  ledger: Ledger,
  tentative: [Tentative],
  max_shift: Duration,
) -> Division {
  spec waiting = tentative.map(each => each.token)
  spec size = ledger.readings().size
  proved require placed.is_of(ledger.readings() + waiting)
  claim result.fits(placed.text, placed.seam, ledger.entries, tentative)
  claim result.open() <= placed.seam
    or takes_no_more(ledger.entries, waiting, placed.text, result.open())
  claim placed.seam <= size
    or result.open() == size
    or is_any_back_in(ledger.entries, placed.text[placed.seam..])
  claim if placed.is_one_for_one(size + tentative.size, placed.seam) {
    end_in_place(ledger.entries, tentative.size, placed.text, placed.seam, result.open())
  }

  claim every first in 0..placed.places.size {
    if placed.is_one_for_one(size + tentative.size, first)
        and has_words_in_place(ledger.entries, placed, first, from) {
      result.open() <= placed.seam + placed.places.size - first
    }
  }

  ends = ends_by_places(placed, from, ledger, max_shift)
  var parts = with_the_rest(ends, placed, ledger, tentative, max_shift)
  look_for_strays(ledger.entries[..ends.size], placed, edit parts.ends, from, max_shift)
  proof plain.uncorrected_have_one_each(ledger.entries)
  ledger.keep_passed(placed.text, placed.seam, edit parts.ends)
  parts.pair_steady(placed.text, tentative)
  parts
}

// Adds the words that have no ends or places yet, as they're found in the rest of the text.
fn with_the_rest(
  ends: [Size],
  placed: Placed,
  ledger: Ledger,
  tentative: [Tentative],
  max_shift: Duration,
) -> Division {
  spec waiting = tentative.map(each => each.token)
  proved require placed.is_of(ledger.readings() + waiting)
  proved require ends.size <= ledger.entries.size and are_ends(ends, placed.text.size)
  proved require ends.size == ledger.entries.size or placed.places.size <= ledger.readings().size
  claim result.ends.size == ledger.entries.size and are_ends(result.ends, placed.text.size)
  claim result.partners.size == tentative.size and are_in_order(result.partners, placed.text.size)
  claim result.ends[..ends.size] == ends and result.open() >= (ends.last() else 0)
  claim if takes_no_more(ledger.entries, waiting, placed.text, ends.last() else 0) {
    takes_no_more(ledger.entries, waiting, placed.text, result.open())
  }

  Placed { text, places, .. } = placed
  start = max(ends.last() else 0, (places.filter_map(place => place).last() else -1) + 1)
  found = places[min(ledger.heard_size(), places.size)..]
  rest = divide(
    text[start..],
    0,
    false,
    ledger.without_first(ends.size),
    tentative[found.size..],
    max_shift,
  )

  proof rest_takes_no_more(ledger.entries, ends.size, waiting, found.size, text, start, rest.open())
  prove if ends.size < ledger.entries.size and start > (ends.last() else 0) {
    any was in ledger.readings() {
      text[start - 1].is_like(was) or text[start - 1].is_in_time_of(was)
    }
  }

  proof may_end_at_a_reading(ledger.entries, text, start)
  Division {
    ends: ends + rest.ends.map(end => Size(start + end)),
    partners: found + rest.partners.map(partner => partner.map(at => Size(start + at))),
  }
}

// Takes in these entries' strays. A token that has a place of its own isn't one, and a word from
// before the window can't come after the tokens that haven't moved.
fn look_for_strays(
  entries: [Entry],
  placed: Placed,
  edit ends: List<Size>,
  from: Duration,
  max_shift: Duration,
) {
  proved require entries.size <= ends.size and are_ends(ends, placed.text.size)

  Placed { text, places, steady_from, .. } = placed
  take_in_strays(
    entries,
    text,
    edit ends,
    (entry, at) => entry.could_be(text[at], 0s, max_shift) and not places.has(at),
    (entry, reading, at) => {
      if entry.heard_from < from {
        at < steady_from
      } else {
        entry.is_unreplaced(reading, text[at], text)
      }
    },
  )
}

// Where the readings end, up to the last word that has a place or starts before the window.
fn ends_by_places(
  placed: Placed,
  from: Duration,
  ledger: Ledger,
  max_shift: Duration,
) -> List<Size> {
  proved require are_in_order(placed.places, placed.text.size)
  spec readings = ledger.readings()
  proved require are_places_of(readings, placed.text, placed.places.first_items(readings.size))
  claim result.size <= ledger.entries.size and are_ends(result, placed.text.size)
  claim result.size == ledger.entries.size or placed.places.size <= readings.size
  claim every first in 0..placed.places.size {
    if placed.is_one_for_one(placed.places.size, first) and readings.size <= placed.places.size {
      (result.last() else 0) >= moved_up(readings.size, placed.seam, first)
        and if ends_plainly(
          ledger.entries,
          placed.places.size,
          placed.text,
          moved_up(readings.size, placed.seam, first),
        ) {
          result.size == ledger.entries.size
            and end_one_for_one(ledger.entries, result, placed.seam, first)
        }
    }
  }

  claim every limit: Duration {
    if move_at_most(ledger.entries, placed.text, limit) {
      may_end_at(ledger.entries, placed.text, result.last() else 0, limit)
    }
  }

  Placed { text, places, .. } = placed

  // Each reading ends with its partner or after it, and no later than its stop.
  var partners = List<Size?>(), stops = List<Size>(), end: Size = 0, at: Size = 0

  // For the proof, these are the ends just after the partners.
  spec var lows = List<Size>()
  for i, entry in ledger.entries {
    invariant lows.size == i and (lows.last() else 0) == end and are_ends(lows, end)
    invariant every k, low in lows {
      k < stops.size
        and low <= stops[k]
        and (low == 0 or any j, partner in partners { j <= k and partner == low - 1 })
    }

    invariant every first in 0..places.size {
      if placed.is_one_for_one(places.size, first) and readings.size <= places.size {
        end == moved_up(at, placed.seam, first)
          and end_one_for_one(ledger.entries, lows, placed.seam, first)
          and if ends_plainly(
            ledger.entries,
            places.size,
            text,
            moved_up(readings.size, placed.seam, first),
          ) {
            stops == lows
          }
      }
    }

    invariant partners.size == i and end <= text.size and are_in_order(partners, end)
    invariant every k in at..places.size {
      if places[k] is some(later) { end <= later }
    }

    invariant at == readings_of(ledger.entries[..i]).size and stops.size == i
    invariant every limit: Duration { may_end_at(ledger.entries, text, end, limit) }

    is_inside = entry.heard_from >= from
    if at == places.size and is_inside { break }

    start = end
    own = places[at..at + entry.reading.size]
    at += own.size
    prove every k, was in entry.reading { readings[at - own.size + k] == was }
    if own.filter_map(place => place).last() is some(last) { end = last + 1 }

    prove at == readings_of(ledger.entries[..i + 1]).size and at <= readings.size
    prove every first in 0..places.size {
      if placed.is_one_for_one(places.size, first) {
        end == moved_up(at, placed.seam, first)
          and if at < places.size { next_partner(places[at..]) == end }
      }
    } by {
      places_follow_on(placed, first, at - own.size, at)
    }

    if next_partner(places[at..]) is some(stop) {
      stops.push(stop)
      if not text[start..end].any(each => each.is_like(entry.token))
          and text[end..stop].find_where(each => {
            if is_inside { each.is_like(entry.token) } else { entry.could_be(each, 0s, max_shift) }
          }) is some(back) {
        end += back + 1
      }
    } else {
      // What follows the last place is new, unless it's in the time of a word that has changed.
      is_as_before = end > start and entry.reading[own.size - 1].is_like(text[end - 1])
      stops.push(if is_as_before { end } else { text.size })
    }

    partners.push(if end > start { some(end - 1) } else { none })
    spec lows += [end]
  }

  size = partners.size
  partners.grow_to(ledger.entries.size, none)
  var ends = ledger.ends_in(text, placed.seam, partners, 0s), stop = text.size
  ends.truncate(size)
  spec widest = ends
  for i in reverse 0..ends.size {
    invariant ends.size == size
      and are_ends(ends[..i], text.size)
      and are_ends(ends[i..], text.size)
    invariant stop <= text.size and every k in i..ends.size { stop <= ends[k] }

    invariant (every k in i..size { lows[k] <= ends[k] <= stops[k] })
      and every k in 0..i { lows[k] <= stop }
    invariant if i < size {
      ends[size - 1] == min(widest[size - 1], stops[size - 1])
    } else {
      stop == text.size
    }

    stop = min(stop, min(ends[i], stops[i]))
    ends[i] = stop
  }

  ends
}

// The readings of a text that has their tokens in place lose none of those. Where their end is
// plain, they take no later word either, unless it's one that was dropped or is back in its own
// place.
pub spec fn end_in_place(
  entries: [Entry],
  tentative_size: Int,
  text: [Token],
  seam: Int,
  open: Int,
) -> Bool {
  size = readings_of(entries).size
  if seam <= size {
    size <= open <= text.size
      and if ends_plainly(entries, size + tentative_size, text, size) {
        open == size or is_any_stray_in(entries, text[size..])
      }
  }
}

// Whether something shows where the readings end, if that's at text[open] and the old text had
// `size` tokens: a tentative token follows them, or their last is the same word as before, or the
// last of all.
spec fn ends_plainly(entries: [Entry], size: Int, text: [Token], open: Int) -> Bool {
  readings_of(entries).size < size
    or (entries.last() is some(last)
      and last.reading.last() is some(was)
      and 0 < open <= text.size
      and (open == text.size or was.is_like(text[open - 1])))
}

// No correction stands, and the text has each committed word, but for those between the seam and
// `first`, which started before the window.
spec fn has_words_in_place(entries: [Entry], placed: Placed, first: Int, from: Duration) -> Bool {
  plain.are_uncorrected(entries) and every i, entry in entries {
    if placed.seam <= i < first {
      entry.heard_from < from
    } else {
      placed.text.get(moved_up(i + 1, placed.seam, first) - 1)?.text == entry.token.text
    }
  }
}

// Each of the first readings ends where it did, apart from the gap between the seam and `first`.
spec fn end_one_for_one(entries: [Entry], ends: [Size], seam: Int, first: Int) -> Bool {
  ends.size <= entries.size and every i, end in ends {
    end == moved_up(readings_of(entries[..i + 1]).size, seam, first)
  }
}

// A limit on what the later words take of the rest of a text is one for all the words and all of
// it.
proof fn rest_takes_no_more(
  entries: [Entry],
  first: Int,
  tentative: [Token],
  found: Int,
  text: [Token],
  start: Int,
  open: Int,
) {
  require 0 <= first <= entries.size and 0 <= found <= tentative.size and 0 <= start <= text.size
  claim if open > 0 and takes_no_more(entries[first..], tentative[found..], text[start..], open) {
    takes_no_more(entries, tentative, text, start + open)
  }
}

// Among places that are one for one, a stretch of old tokens ends after its last place, and at the
// next one.
proof fn places_follow_on(placed: Placed, first: Int, start: Int, end: Int) {
  spec places = placed.places
  spec seam = placed.seam

  require 0 <= start <= end <= places.size

  claim if placed.is_one_for_one(places.size, first) {
    moved_up(end, seam, first)
      == if places[start..end].filter_map(place => place).last() is some(last) {
        last + 1
      } else {
        moved_up(start, seam, first)
      }
  }

  claim if placed.is_one_for_one(places.size, first) and end < places.size {
    next_partner(places[end..]) is some(next) and next == moved_up(end, seam, first)
  }

  if not placed.is_one_for_one(places.size, first) { return }

  last = if end > first { end - 1 } else { min(end, seam) - 1 }
  if last >= start {
    prove places[start..end] == places[start..last] + [places[last]] + places[last + 1..end]
  }
}
