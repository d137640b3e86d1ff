// Decides how many of the tentative tokens commit, and why.

import ./token { Token }

pub type Count = Int where it >= 1
pub type Wait = Duration where it >= 0s

pub data Policy {
  // A token has the required agreement once this many guesses in a row have had it,
  guesses: Count = 2,
  // and the first of them was at least this long ago.
  min_age: Wait = 500ms,
  // A token commits this long after the end of its span, with or without agreement. It's also the
  // longest that a word's correction is held.
  max_delay: Wait = 4s,
  // Where text alone can't tell whether a word has moved or has been said again, it's taken to have
  // moved if it's within this time of where it was.
  max_shift: Wait = 500ms,
  // A correction has the required agreement once this many guesses have heard its reading,
  correction_guesses: Count = 1,
  // and the first of them was at least this long ago.
  correction_age: Wait = 0s,
}

// A token that may still change. It has been in this many guesses in a row, of which the first came
// at the time `since`.
pub data Tentative { token: Token, guesses: Count, since: Duration }

// If several reasons apply to a token or a correction, it's given the first of them.
pub type Reason = agreement | final_guess | max_delay

// A token that has been released for good. The first has index 0. The other fields are as they were
// when it committed.
pub data Committed { index: Size, token: Token, reason: Reason, guesses: Count, since: Duration }

// All that the decision depends on, apart from the tokens.
pub data Occasion { policy: Policy, now: Duration, is_final: Bool, final_until: Duration? = none }

// Whether the guess is final for something that ends at this time.
pub fn Occasion.is_final_at(self, end: Duration) -> Bool {
  @is_final or (@final_until is some(until) and end <= until)
}

// Removes the tokens that commit from the front of `waiting`, and numbers them from first_index.
pub fn Occasion.release(self, edit waiting: List<Tentative>, first_index: Size) -> List<Committed> {
  claim is_front_of(result, old waiting, waiting)
  claim every i, each in result { each.index == first_index + i }
  claim @is_justified(result)
  claim @holds_nothing_back(waiting)

  count = @releasable_count(waiting)
  var released = List<Committed>()
  for i in 0..count {
    Tentative { token, guesses, since } = waiting[i]
    reason = @reason_for(waiting[i]) else panic("only tokens with a reason are releasable")
    released.push(Committed { index: first_index + i, token, reason, guesses, since })
  }

  waiting.remove_range(0, count)
  released
}

// The longest beginning in which every token has a reason, and after which a release may stop.
fn Occasion.releasable_count(self, waiting: [Tentative]) -> Size {
  ready = waiting.find_where(each => @reason_for(each) is none) else waiting.size
  last = waiting[..ready].find_last_where(each => @may_stop_after(each.token)) else return 0
  last + 1
}

fn Occasion.reason_for(self, waiting: Tentative) -> Reason? {
  if waiting.guesses >= @policy.guesses and @now - waiting.since >= @policy.min_age {
    :agreement
  } else if @is_final_at(waiting.token.end) {
    :final_guess
  } else if @is_overdue(waiting.token) {
    :max_delay
  } else {
    none
  }
}

fn Occasion.may_stop_after(self, token: Token) -> Bool {
  token.is_boundary or @is_final_at(token.end) or @is_overdue(token)
}

fn Occasion.is_overdue(self, token: Token) -> Bool { @now - token.end >= @policy.max_delay }

// The claims are written in these terms, which share nothing with the code above.

// Each token's reason is the first that's true, and the release stops at a boundary unless it was
// forced.
pub spec fn Occasion.is_justified(self, released: [Committed]) -> Bool {
  (every each in released {
    is_agreed = @has_agreement(each.guesses, each.since)
    match each.reason {
      :agreement => is_agreed
      :final_guess => @covers(each.token) and not is_agreed
      :max_delay => @has_run_out(each.token) and not @covers(each.token) and not is_agreed
    }
  }) and if released.last() is some(last) { last.token.is_boundary or @is_forced(last.token) }
}

// Nothing waits after a final guess. Otherwise, a token that ends by final_until, is overdue or is
// an agreed boundary waits only behind one that has no reason to commit.
pub spec fn Occasion.holds_nothing_back(self, waiting: [Tentative]) -> Bool {
  if @is_final { return waiting.size == 0 }
  every i, each in waiting {
    if @is_forced(each.token)
        or (each.token.is_boundary and @has_agreement(each.guesses, each.since)) {
      any earlier in waiting[..i] {
        not @has_agreement(earlier.guesses, earlier.since) and not @is_forced(earlier.token)
      }
    }
  }
}

// The released tokens are the first of those that were waiting, and the others are left as they
// were.
pub spec fn is_front_of(released: [Committed], before: [Tentative], after: [Tentative]) -> Bool {
  released.size <= before.size and after == before[released.size..] and every i, each in released {
    each.token == before[i].token
      and each.guesses == before[i].guesses
      and each.since == before[i].since
  }
}

spec fn Occasion.has_agreement(self, guesses: Int, since: Duration) -> Bool {
  guesses >= @policy.guesses and @now - since >= @policy.min_age
}

spec fn Occasion.is_forced(self, token: Token) -> Bool { @covers(token) or @has_run_out(token) }

// Whether the guess is final as far as the token's end.
spec fn Occasion.covers(self, token: Token) -> Bool {
  @is_final or (@final_until is some(until) and token.end <= until)
}

spec fn Occasion.has_run_out(self, token: Token) -> Bool { @now - token.end >= @policy.max_delay }
