// Which tokens are left out at the front of a guess.

part of settled

// How many tokens `offer` would leave out at the front of the guess. This is for claims and tests.
fn Settler.left_out(self, guess: Guess) -> Size {
  claim result <= guess.tokens.size and (guess.from > 0s or result == 0)
  claim if guess.from >= @window.from and guess.tokens.get(result) is some(next) {
    not @is_in_closed_time(next, guess)
  }

  // What's left doesn't begin with a scrap, unless a word of the guess has moved.
  spec open = @ledger.without_first(@count_closed_by(guess) else 0)
  claim if guess.from > 0s
      and not @begins_segment(guess)
      and guess.tokens.get(result) is some(next)
      and scraps.is_plain_scrap(next, open, @tentative, guess.from) {
    scraps.has_a_moved_word(guess.tokens, open.readings() + @tentative.map(each => each.token))
  }

  // No new word is left out, and nor is one that's heard again.
  claim every each in guess.tokens[..result] {
    @is_in_closed_time(each, guess)
      or (not @begins_segment(guess)
        and each.start >= guess.from
        and (@cuts.scraps.has(each)
          or scraps.may_be_scrap(each, open, @tentative, guess.from, @policy.max_shift)))
  }

  var closed = copy self
  if guess.from > @window.from { closed.close(guess) }
  closed.stale_size(guess)
}

// Whether a token's middle is before the end of a word that's closed, by this guess or earlier.
spec fn Settler.is_in_closed_time(self, token: Token, guess: Guess) -> Bool {
  @closed_time(guess) is some(end) and token.is_mostly_before(end)
}
