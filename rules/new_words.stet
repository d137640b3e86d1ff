// Where the readings end and the new words begin. If that's too early, a word is released twice,
// and if it's too late, a new word vanishes into a correction.

part of settled

// All that follows the readings is committed or tentative.
spec fn Settler.ends_with_open_tokens(self, update: Update) -> Bool {
  @open_at(update) >= 0 and open_tokens(update) == @spelled()[@open_at(update)..]
}

// Nothing is repeated: if a guess from 0s begins with what's committed, just the rest of it is new.
spec fn Call.repeats_nothing_from_0s(self, update: Update) -> Bool {
  entries = @before.ledger.entries
  if @guess.from == 0s and ledger.are_confirmed(entries, @tokens) {
    open_tokens(update) == @tokens[entries.size..]
  }
}

// In a window's plainest guess, the new words are committed or tentative, however it's joined.
spec fn Call.leaves_later_words_open(self, after: Settler, update: Update) -> Bool {
  entries = @before.entries_left_in(after)
  heard = ledger.readings_of(entries) + @before.tentative.map(each => each.token)
  if @guess.from > 0s and @before.window.is_from_guess(@before.spelled().size - 1) {
    every first in 0..heard.size {
      if plain.goes_on_plainly(entries, heard, first, @tokens, @guess.from) {
        later = @tokens[heard.size - first..]
        open_tokens(update).last_items(later.size) == later
      }
    }
  }
}

// In any segment or window, the readings end where the cases in is_open_from say.
spec fn Call.ends_readings_by_rule(self, after: Settler, update: Update) -> Bool {
  after.window.is_placed()
    or division.is_open_from(
      @before.entries_left_in(after),
      @before.tentative,
      after.spelled(),
      after.window.seam,
      after.window.is_whole(after.ledger),
      after.open_at(update),
    )
}

// What came in a correction isn't released too: while the text has the words of the readings, they
// stay there, whatever their times. Only a guess that's taken at its word can free one.
spec fn Call.releases_no_reading(self, after: Settler, update: Update) -> Bool {
  entries = @before.entries_left_in(after)
  after.window.is_placed()
    or (after.window.is_whole(after.ledger) and ledger.are_confirmed(entries, @tokens))
    or division.keeps_readings(entries, after.spelled(), after.open_at(update))
}

// The two rules above go by texts, so they're false of some guesses that are joined by places, as
// tests/equal_words.tests shows. This is their counterpart, for a guess that has the old tokens
// from its seam on in their own places. The readings keep their tokens, and take no new word.
spec fn Call.ends_readings_in_place(self, after: Settler, update: Update) -> Bool {
  entries = @before.entries_left_in(after)
  heard = ledger.readings_of(entries) + @before.tentative.map(each => each.token)
  if after.window.way == :all_places
      and places.stays_put(heard, after.window.seam, @tokens, @guess.from) {
    placed_division.end_in_place(
      entries,
      @before.tentative.size,
      after.spelled(),
      after.window.seam,
      after.open_at(update),
    )
  }
}

// Even where that's left to an alignment, the readings don't reach a word that's unlike theirs and
// is later than they could have moved to, unless they have a reason to take one after it.
spec fn Call.limits_the_readings(self, after: Settler, update: Update) -> Bool {
  after.open_at(update) <= after.window.seam
    or division.takes_no_more(
      @before.entries_left_in(after),
      @before.tentative.map(each => each.token),
      after.spelled(),
      after.open_at(update),
    )
}
