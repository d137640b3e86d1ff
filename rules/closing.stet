// Which words a guess closes and forgets, and what becomes of them.

part of settled

// The words that a guess closes are forgotten, so they stay closed. Later guesses go by the latest
// end of one, until more words are closed.
spec fn Call.closes_finished_words(self, after: Settler) -> Bool {
  after.window.closed_until == @before.closed_time(@guess)
    and if @before.count_closed_by(@guess) is some(count) {
      after.window.closed_words == @before.ledger.forgotten + count
        and after.ledger.forgotten >= after.window.closed_words
    }
}

// How many of the remembered words the guess closes. That's none if it neither begins a segment nor
// closes a word, remembered or not.
spec fn Settler.count_closed_by(self, guess: Guess) -> Size? {
  if @begins_segment(guess) { return @ledger.entries.size }
  :until(until) = @finality else return none
  count =
    @ledger.entries.find_where(entry => not entry.heard_until <= until) else @ledger.entries.size
  is_any_closed = @ledger.forgotten_until <= until and (count > 0 or @ledger.forgotten > 0)
  if guess.from > @window.from and guess.from >= until and is_any_closed { count } else { none }
}

// Whether the last guess was final, and this one starts after all the committed words.
spec fn Settler.begins_segment(self, guess: Guess) -> Bool {
  @finality == :whole
    and guess.from > @window.from
    and guess.from >= @ledger.forgotten_until
    and every entry in @ledger.entries { guess.from >= entry.heard_until }
}

// The latest end of a word that's closed, by this guess or earlier.
spec fn Settler.closed_time(self, guess: Guess) -> Duration? {
  count = @count_closed_by(guess) else return @window.closed_until
  if @ledger.forgotten + count == 0 { return none }
  max(
    @ledger.forgotten_until,
    @ledger.entries[..count].map(entry => entry.heard_until).max() else @ledger.forgotten_until,
  )
}

// A guess that begins a segment is all new, and doesn't begin in the place of a word that it
// closes.
spec fn Call.begins_segment_afresh(self, update: Update) -> Bool {
  if @before.begins_segment(@guess) {
    open_tokens(update) == @tokens
      and update.corrections == []
      and update.held == []
      and if open_tokens(update).first() is some(first) {
        every entry in @before.ledger.entries { not first.is_mostly_before(entry.heard_until) }
      }
  }
}

// No guess gives a forgotten word a new reading.
spec fn Call.rereads_no_forgotten_word(self, after: Settler, update: Update) -> Bool {
  @before.holding.has_all_before(after.ledger.forgotten, update.corrections, update.held)
}

// Beyond those that it closes, a guess forgets words only up to one that ended max_shift before its
// window, however it was spelled and wherever it has moved to.
spec fn Call.forgets_only_old_words(self, after: Settler) -> Bool {
  dropped = after.ledger.forgotten - @before.ledger.forgotten
  dropped == (@before.count_closed_by(@guess) else 0)
    or @before.ledger.entries[dropped - 1].has_ended_by(@guess.from - @before.policy.max_shift)
}

// Closing goes by when each word was last heard, and those times follow the readings.
spec fn Call.times_words_by_readings(self, after: Settler) -> Bool {
  dropped = after.ledger.forgotten - @before.ledger.forgotten
  kept = @before.ledger.entries.size - dropped
  after.ledger.sums_up_forgotten(@before.ledger)
    and ledger.are_timed(@before.ledger.entries[dropped..], after.ledger.entries[..kept])
}

// Those times are never later than the guesses have reached, which would keep a segment from
// closing.
spec fn Call.invents_no_later_time(self, after: Settler) -> Bool {
  every time: Duration {
    if @before.is_over_by(time) and every each in @tokens { each.end <= time } {
      after.is_over_by(time)
    }
  }
}

// Whether all that has been heard ended by this time.
spec fn Settler.is_over_by(self, time: Duration) -> Bool {
  @ledger.forgotten_until <= time
    and (every entry in @ledger.entries { entry.heard_until <= time })
    and every each in @spelled() { each.end <= time }
}
