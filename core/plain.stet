// The terms for a sliding window's plainest guess, which has the last one's words from inside the
// window unchanged, and then only new ones. This has no code that runs.

import ./ledger { Entry, readings_of }
import ./places { is_any_overtaken, stays_put }
import ./token { Token }

// No correction stands, and the guess begins with heard[first..].
pub spec fn goes_on_plainly(
  entries: [Entry],
  heard: [Token],
  first: Int,
  guess: [Token],
  from: Duration,
) -> Bool {
  are_uncorrected(entries)
    and has_window_unchanged(heard, first, guess, from)
    and not is_any_overtaken(heard, from)
    and (heard[first].start < from or begins_unmistakably(heard, first, guess))
}

pub spec fn are_uncorrected(entries: [Entry]) -> Bool {
  every entry in entries {
    entry.reading.size == 1 and entry.reading[0].text == entry.token.text
  }
}

// The guess has all the old tokens that start inside the window, unchanged, and there's at least
// one. Before those it can have ones that reach into the window, whole or clipped.
pub spec fn has_window_unchanged(
  heard: [Token],
  first: Int,
  guess: [Token],
  from: Duration,
) -> Bool {
  stays_put(heard, first, guess, from)
    and heard[heard.size - 1].start >= from
    and every at, was in heard {
      if at < first {
        was.start < from
      } else {
        guess[at - first].text == was.text
          and (was.start < from or guess[at - first].is_unchanged_from(was))
      }
    }
}

// The guess's first token overlaps heard[first]. It's further from every other old token, and isn't
// in the time of one.
pub spec fn begins_unmistakably(heard: [Token], first: Int, guess: [Token]) -> Bool {
  0 <= first < heard.size
    and guess.size > 0
    and guess[0].start < heard[first].end
    and heard[first].start < guess[0].end
    and every at, was in heard {
      at == first
        or (not guess[0].is_in_time_of(was)
          and was.distance_to(guess[0]) > heard[first].distance_to(guess[0]))
    }
}

// Ordinary words meet those conditions. They don't overlap and last at least 110 ms, the guess has
// just those that start inside the window, and the later words start after them, give or take 50
// ms.
pub proof fn ordinary_words_are_plain(
  entries: [Entry],
  heard: [Token],
  first: Int,
  guess: [Token],
  from: Duration,
) {
  require are_uncorrected(entries) and 0 <= first < heard.size and heard.size - first <= guess.size
  require every at, was in heard {
    was.end - was.start >= 110ms
      and (at < first) == (was.start < from)
      and every k in 0..at { heard[k].end <= was.start }
  }

  require every i, token in guess {
    if heard.get(first + i) is some(was) {
      token.is_unchanged_from(was)
    } else {
      heard[heard.size - 1].end - 50ms <= token.start <= token.end
    }
  }

  claim goes_on_plainly(entries, heard, first, guess, from)
}

// If no correction stands, each committed word has one token of the text.
pub proof fn uncorrected_have_one_each(entries: [Entry]) {
  claim if are_uncorrected(entries) {
    readings_of(entries).size == entries.size
      and (every i in 0..=entries.size { readings_of(entries[..i]).size == i })
      and every i, entry in entries { readings_of(entries)[i] == entry.reading[0] }
  }

  if entries.size > 0 { uncorrected_have_one_each(entries[..entries.size - 1]) }
}
