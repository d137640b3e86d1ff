// What an update releases and why, and how tokens and corrections earn their agreement.

part of settled

// What every update guarantees, where `before` is the state that it started from.
spec fn Settler.is_sound(self, before: Settler, update: Update, occasion: Occasion) -> Bool {
  dropped = @ledger.forgotten - before.ledger.forgotten
  kept = before.ledger.entries.size - dropped

  @policy == before.policy
    and @last_call_at == occasion.now
    and update.tentative == @tentative
    and update.held == @holding.held()
    and occasion.is_justified(update.committed)
    and occasion.holds_nothing_back(update.tentative)
    // The earlier tokens keep their texts and places, and the new ones are numbered after them.
    and dropped >= 0
    and kept >= 0
    and @ledger.entries.size == kept + update.committed.size
    and @ledger.boundaries == before.ledger.boundaries + boundaries_in(update.committed)
    and ledger.are_same_words(before.ledger.entries[dropped..], @ledger.entries[..kept])
    and every i, each in update.committed {
      entry = @ledger.entries[kept + i]
      each.index == @ledger.forgotten + kept + i
        and entry.token == each.token
        and entry.reading == [each.token]
        and entry.last_heard == each.token
        and entry.heard_until == each.token.end
        and entry.boundaries_before
          == before.ledger.boundaries + boundaries_in(update.committed[..i])
    }
}

spec fn boundaries_in(committed: [Committed]) -> Int {
  committed.map(each => each.token).count(each => each.is_boundary)
}

// No token that ends after `until` is released as final, by itself or in a correction.
spec fn is_final_only_until(update: Update, until: Duration?) -> Bool {
  (every each in update.committed {
    if each.reason == :final_guess { until is some(time) and each.token.end <= time }
  })
    and every each in update.corrections {
      if each.reason == :final_guess {
        until is some(time) and every token in each.reading { token.end <= time }
      }
    }
}

// A token's record grows by at most one guess, and only while its text stays the same.
spec fn Call.invents_no_agreement(self, update: Update) -> Bool {
  (every each in update.tentative {
    @before.accounts_for(each.token, each.guesses, each.since, @now)
  })
    and every each in update.committed {
      @before.accounts_for(each.token, each.guesses, each.since, @now)
    }
}

spec fn Settler.accounts_for(
  self,
  token: Token,
  guesses: Int,
  since: Duration,
  now: Duration,
) -> Bool {
  (guesses == 1 and since == now) or any was in @tentative {
    was.token.text == token.text and was.since == since and guesses <= was.guesses + 1
  }
}

// A token that hasn't changed keeps its age, and gains this guess unless the window has passed it.
spec fn Call.counts_unchanged_tokens(self, after: Settler, update: Update) -> Bool {
  survival.keep_records(@before.tentative, records(update), after.window, after.open_at(update))
}

// The corrections are counted, and then just those are released whose groups are due.
spec fn Call.releases_due_corrections(self, after: Settler, update: Update) -> Bool {
  was = @before.entries_left_in(after)
  entries = after.ledger.entries[..was.size]
  any counted: Holding {
    counted.follows(@before.holding, was, entries, after.ledger.forgotten, after.window, @now)
      and after.holding.is_left_of(counted, update.corrections, @occasion())
  }
}

// Holding loses no correction, and splits no phrase.
spec fn Call.holds_harmlessly(self, after: Settler, update: Update) -> Bool {
  was = @before.entries_left_in(after)
  after.holding.is_harmless(
    @before.holding,
    update.corrections,
    was,
    after.ledger.entries[..was.size],
    after.ledger.forgotten,
    @occasion(),
  )
}
