// The steps that `offer` takes, in order, of which `tick` takes only `release`. Each claims what
// the rules in rules/ need of it.

part of settled

// Moves the window to where the guess starts, closing and forgetting the words that this leaves
// behind. Returns how many tokens at the front of the guess are left out.
fn Settler.move_window(edit self, guess: Guess) -> Size {
  proved require guess.from >= @window.from
  claim result == (old self).left_out(guess)
  claim if guess.from == (old @window).from { identical(self, old self) }

  spec was = old @ledger
  claim was.forgotten <= @ledger.forgotten <= was.forgotten + was.entries.size
    and @ledger.entries == was.entries[@ledger.forgotten - was.forgotten..]
  claim if (old self).begins_segment(guess) { @ledger.entries.size == 0 and @tentative.size == 0 }
  claim @ledger.sums_up_forgotten(was)
  claim every time: Duration {
    if (old self).is_over_by(time) { @is_over_by(time) }
  }

  claim @tentative == old @tentative and @window.from == guess.from
  claim if guess.from > (old @window).from { @window.seam == @window.behind }
  claim @forgotten_since(old self) <= (old self).spelled().size
    and @spelled() == (old self).spelled()[@forgotten_since(old self)..]
  claim @forgotten_since(old self) + @window.passed() >= (old self).passed_at(guess.from)
  claim if (old self).count_closed_by(guess) is none {
    every at in (old @window).edge()..(old self).spelled().size {
      if is_taken_up((old self).spelled()[at], guess.tokens[result..], guess.from) {
        @forgotten_since(old self) + @window.edge() <= at
      }
    }
  }

  claim if (old self).is_covered_by(guess) { @window.covers_all(@ledger) }
  spec closed = (old self).count_closed_by(guess)
  claim if closed is some(count) {
    @window.closed_words == was.forgotten + count and @ledger.forgotten >= @window.closed_words
  }

  claim if @ledger.forgotten != was.forgotten + (closed else 0) {
    was.entries[@ledger.forgotten - was.forgotten - 1].has_ended_by(guess.from - @policy.max_shift)
  }

  claim @window.closed_until == (old self).closed_time(guess)

  if guess.from == @window.from { return @stale_size(guess) }

  // Closing comes first, since a closed word has no scraps.
  @close(guess)
  front = @stale_size(guess)
  spec closed_size = @forgotten_since(old self)
  proof window.passing_goes_on(guess.from, (old self).spelled(), (old @window).behind, closed_size)
  @window.slide(edit @ledger, @heard(), guess.tokens[front..], guess.from, @policy.max_shift)
  prove was.entries[..@ledger.forgotten - was.forgotten]
    == was.entries[..closed else 0]
      + was.entries[(closed else 0)..@ledger.forgotten - was.forgotten]
  front
}

// Closes the words that the last guess was final for, if this one starts after them.
fn Settler.close(edit self, guess: Guess) {
  proved require guess.from > @window.from and guess.from > 0s
  spec was = old @ledger
  spec closed = (old self).count_closed_by(guess)
  claim @ledger.forgotten == was.forgotten + (closed else 0)
    and @ledger.entries == was.entries[(closed else 0)..]
  claim @ledger.sums_up_forgotten(was)
  claim @forgotten_since(old self) <= (old self).spelled().size
    and @spelled() == (old self).spelled()[@forgotten_since(old self)..]
  claim @window.behind == max((old @window).behind - @forgotten_since(old self), 0)
  claim @window.closed_until == (old self).closed_time(guess)
  claim if closed is none {
    identical(self, old self)
  } else {
    @window.closed_words == @ledger.forgotten
  }

  claim if (old self).begins_segment(guess) {
    @window.reached_words == 0 and @cuts.scraps == []
  } else {
    @window.reached_words == (old @window).reached_words and identical(@cuts, old @cuts)
  }

  closing = @finality.closing_at(guess.from, @ledger) else return
  if closing.begins_segment { (@window, @cuts) = (Window {}, Cuts {}) }
  size = @ledger.heard_size()
  @ledger.forget_first(closing.count)
  @window.close(@ledger, size - @ledger.heard_size(), guess.from)
}

// How many tokens at the front of the guess are left out, once its closing has been done.
fn Settler.stale_size(self, guess: Guess) -> Size {
  Guess { tokens, from, .. } = guess
  scraps.left_out(tokens, from, @window.closed_until, @cuts, @ledger, @tentative, @policy.max_shift)
}

// Remembers which words the window has cut, and the scraps that this guess had of them.
fn Settler.note_cuts(edit self, left_out: [Token]) {
  proved require @window.from > 0s
  claim @window == Window { ..old @window, reached_words: @window.reached_words }
  claim if has_no_scrap(left_out, @window.from) { @window == old @window }

  from = @window.from
  @cuts.note(@ledger, @tentative, from)
  @cuts.scraps = left_out.filter(each => each.start >= from)

  // A word that was first heard across `from` hasn't been reached, and would go with its scraps.
  if @cuts.scraps.filter_map(each => scraps.word_of(each, @cuts, @ledger, @tentative, from)).max()
      is some(last) {
    @window.reached_words = max(@window.reached_words, last + 1)
  }
}

// Makes a guess the latest one: its beginning stands for what's committed, and the rest is
// tentative. The flags are for the tokens at the end of the text.
fn Settler.absorb(edit self, tokens: [Token], in_last_guess: [Bool], now: Duration) {
  claim @ledger.forgotten == (old @ledger).forgotten
    and ledger.are_same_words((old @ledger).entries, @ledger.entries)
  claim @holding.follows(
    old @holding,
    (old @ledger).entries,
    @ledger.entries,
    @ledger.forgotten,
    @window,
    now,
  )
  claim @ledger.forgotten_until == (old @ledger).forgotten_until
    and ledger.are_timed((old @ledger).entries, @ledger.entries)
  spec was = (old self).spelled()
  claim is_woven(@spelled(), @window.seam, @window.kept, was, tokens)
  claim @window.is_placed() or (@window.kept == [] and @spelled() == was[..@window.seam] + tokens)
  claim if @window.is_placed() {
    @window.from > 0s
      and joining.may_go_by_places(
        (old @ledger).entries,
        old @tentative,
        tokens,
        @window.from,
        @policy.max_shift,
      )
  }

  claim @window.from == (old @window).from
    and @window.closed_until == (old @window).closed_until
    and @window.closed_words == (old @window).closed_words
  claim every time: Duration {
    if (old self).is_over_by(time) and every each in tokens { each.end <= time } {
      @is_over_by(time)
    }
  }

  claim @ledger.readings().size <= @window.seam
    or division.takes_no_more(
      (old @ledger).entries,
      (old @tentative).map(each => each.token),
      @spelled(),
      @ledger.readings().size,
    )
  claim every each in @tentative {
    (old self).accounts_for(each.token, each.guesses, each.since, now)
  }

  claim survival.keep_records(old @tentative, @tentative, @window, @ledger.readings().size)
  claim ledger.are_kept((old @ledger).entries, @ledger.entries, @window.seam)
  claim if @window.seam > (old @ledger).readings().size {
    @ledger.readings().size == (old @ledger).readings().size
      or ledger.is_any_back_in((old @ledger).entries, @spelled()[@window.seam..])
  }

  claim @window.is_placed()
    or division.is_open_from(
      (old @ledger).entries,
      old @tentative,
      @spelled(),
      @window.seam,
      @window.is_whole(@ledger),
      @ledger.readings().size,
    )
  claim @window.is_placed()
    or (@window.is_whole(@ledger) and ledger.are_confirmed((old @ledger).entries, tokens))
    or division.keeps_readings((old @ledger).entries, @spelled(), @ledger.readings().size)
  claim if @window.way == :all_places
      and places.stays_put(was, @window.seam, tokens, @window.from) {
    placed_division.end_in_place(
      (old @ledger).entries,
      (old @tentative).size,
      @spelled(),
      @window.seam,
      @ledger.readings().size,
    )
  }

  claim if @window.from > 0s and in_last_guess.size >= was.size and in_last_guess.last() == true {
    every first in 0..was.size {
      if plain.goes_on_plainly((old @ledger).entries, was, first, tokens, @window.from) {
        @window.kept == [] and @ledger.readings().size <= @window.seam + was.size - first
      }
    }
  }

  claim if (old @window).covers_all(old @ledger)
      and (was.size == 0 or every each in in_last_guess { each }) {
    @window.covers_all(@ledger)
  }

  claim @window.passed() >= (old @window).passed()
    or if @window.is_placed() {
      @window.passed() < was.size
        and is_anywhere_in(was[@window.passed()], tokens, @policy.max_shift)
    } else {
      is_heard_again(was, @window.passed(), tokens, @policy.max_shift)
    }

  claim every at in (old @window).edge()..was.size {
    if is_taken_up(was[at], tokens, @window.from) {
      @window.edge() <= at
        or (@window.is_placed() and places.is_taken_up_later(was, at, tokens, @window.from))
    }
  }

  claim if (old @ledger).entries.size == 0 and (old @tentative).size == 0 {
    @tentative.map(each => each.token) == tokens
      and ((old @holding).holds.size > 0 or @holding.holds.size == 0)
  }

  Joined { window: joined, text, parts } =
    take joining.join(@window, @ledger, @tentative, @cuts, in_last_guess, tokens, @policy.max_shift)
  @window = joined
  seam = @window.seam
  heirs =
    List.filled_by(@window.tentative_reached(@ledger), i => parts.heir_of(i, @tentative, text))
  @window.renumber(@ledger.count(), heirs)
  @cuts.renumber(@ledger.count(), i => parts.heir_of(i, @tentative, text))
  @finality = :not_final
  @tentative = survival.carry_over(@tentative, parts.partners, text, parts.open(), @window, now)
  changes = @ledger.revise(text, seam, parts.ends, parts.first_shift)
  @holding.hear(changes, @ledger, @window, now, proof_only((old @ledger).entries))

  // Without this step, it takes a long search to show that the passed readings are kept.
  proof ledger.sparing_keeps((old @ledger).entries, @ledger.entries, text, seam, parts.ends)
}

// Releases the tokens and the corrections that are due.
fn Settler.release(edit self, occasion: Occasion) -> Update {
  spec before = old self
  claim @is_sound(before, result, occasion)
  claim @ledger.forgotten == before.ledger.forgotten
    and @ledger.forgotten_until == before.ledger.forgotten_until
    and before.ledger.entries.is_prefix_of(@ledger.entries)
  claim @spelled() == before.spelled() and @open_at(result) == before.ledger.readings().size
  claim every time: Duration {
    if before.is_over_by(time) { @is_over_by(time) }
  }

  claim records(result) == before.tentative
  claim open_tokens(result) == before.tentative.map(each => each.token)
  claim release.is_front_of(result.committed, before.tentative, @tentative)
  claim @holding.is_left_of(before.holding, result.corrections, occasion)
  claim if occasion.is_final { @tentative.size == 0 and @holding.holds.size == 0 }
  claim if before.holding.holds.size == 0 { result.corrections == [] and result.held == [] }

  committed = occasion.release(edit @tentative, @ledger.count())
  @ledger.add(committed.map(each => each.token))
  corrections = @holding.release(occasion)
  @last_call_at = occasion.now
  Update { committed, tentative: @tentative, corrections, held: @holding.held() }
}

// The latest guess, together with what's still remembered from before its window.
fn Settler.heard(self) -> List<Token> { @ledger.heard() + @tentative.map(each => each.token) }
