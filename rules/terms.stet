// The terms that the claims on `offer` and `tick` share. Each of the other files here spells out
// the claims on one subject.

part of settled

// One call of `offer`. A rule about it also takes the settler that it left, and maybe its update.
spec data Call {
  before: Settler,
  guess: Guess,
  // The guess without the tokens that are left out. The rules call these "the guess".
  tokens: List<Token>,
  now: Duration,
}

spec fn Call.occasion(self) -> Occasion {
  Occasion {
    policy: @before.policy,
    now: @now,
    is_final: @guess.is_final,
    final_until: @guess.final_until,
  }
}

// The text: the readings of the remembered words, and then the tentative tokens.
spec fn Settler.spelled(self) -> [Token] { @ledger.readings() + @tentative.map(each => each.token) }

// The tokens of an update that aren't in the reading of an earlier one.
spec fn open_tokens(update: Update) -> [Token] {
  update.committed.map(each => each.token) + update.tentative.map(each => each.token)
}

// The same tokens, with their counts and ages.
internal spec fn records(update: Update) -> [Tentative] {
  update.committed.map(each => Tentative {
    token: each.token,
    guesses: each.guesses,
    since: each.since,
  }) + update.tentative
}

// Where in the text the open tokens of this update begin.
spec fn Settler.open_at(self, update: Update) -> Int { @spelled().size - open_tokens(update).size }

// The entries that are still remembered in the state `after`, as they were.
spec fn Settler.entries_left_in(self, after: Settler) -> [Entry] {
  @ledger.entries[(after.ledger.forgotten - @ledger.forgotten).clamp(0, @ledger.entries.size)..]
}

// How many of the tokens that `before` spelled have been forgotten.
spec fn Settler.forgotten_since(self, before: Settler) -> Int {
  dropped = max(@ledger.forgotten - before.ledger.forgotten, 0)
  before.ledger.entries.first_items(dropped).flat_map(entry => entry.reading).size
}
