// What the text is after a guess, and where that guess joins the old one.

part of settled

// Nothing is lost. A guess replaces the text from its seam on, and the text before that stays as it
// was. Only one that's joined by places can have old tokens kept among its own.
spec fn Call.spells_the_guess(self, after: Settler) -> Bool {
  (heard, gone) = (@before.spelled(), after.forgotten_since(@before))
  gone <= heard.size
    and is_woven(after.spelled(), after.window.seam, after.window.kept, heard[gone..], @tokens)
    and (after.window.is_placed() or after.window.kept == [])
    and if @guess.from == 0s { after.spelled() == @guess.tokens }
}

// Each guess of a segment stands for all of it, as a guess from 0s does for the whole input. Only a
// scrap can show that there's a word to keep from before it.
spec fn Call.covers_its_segment(self, after: Settler) -> Bool {
  left_out = @guess.tokens.first_items(max(@guess.tokens.size - @tokens.size, 0))
  if @before.is_covered_by(@guess) and has_no_scrap(left_out, @guess.from) {
    after.window.covers_all(after.ledger) and after.spelled() == @tokens
  }
}

// Whether the guess begins a segment, or goes on with one and has the same `from`.
spec fn Settler.is_covered_by(self, guess: Guess) -> Bool {
  is_blank = @ledger.entries.size == 0 and @tentative.size == 0
  @begins_segment(guess)
    or (@window.covers_all(@ledger) and (guess.from == @window.from or is_blank))
}

// Of the tokens that are left out, the scraps are those that start inside the window.
spec fn has_no_scrap(left_out: [Token], from: Duration) -> Bool {
  every each in left_out { each.start < from }
}

// A guess is joined by places only in a window, and only for a reason.
spec fn Call.is_placed_for_a_reason(self, after: Settler) -> Bool {
  if after.window.is_placed() {
    @guess.from > 0s
      and joining.may_go_by_places(
        @before.entries_left_in(after),
        @before.tentative,
        @tokens,
        @guess.from,
        @before.policy.max_shift,
      )
  }
}

// The seam is after all that the window has passed, unless the guess hears some of it again.
spec fn Call.keeps_passed_tokens(self, after: Settler) -> Bool {
  (heard, max_shift) = (@before.spelled(), @before.policy.max_shift)
  kept = after.forgotten_since(@before) + after.window.passed()
  kept >= @before.passed_at(@guess.from)
    or if after.window.is_placed() {
      kept < heard.size and is_anywhere_in(heard[kept], @tokens, max_shift)
    } else {
      is_heard_again(heard, kept, @tokens, max_shift)
    }
}

// How many of the spelled tokens are behind a window that starts at `from`.
spec fn Settler.passed_at(self, from: Duration) -> Int {
  if from > @window.from { passed_by(from, @spelled(), @window.behind) } else { @window.passed() }
}

// The seam is no later than a token inside the window with which the guess begins. If two old
// tokens have that place, going by places can take the later one.
spec fn Call.keeps_no_old_copy(self, after: Settler) -> Bool {
  heard = @before.spelled()
  if @before.count_closed_by(@guess) is none {
    every at in @before.window.edge()..heard.size {
      if is_taken_up(heard[at], @tokens, @guess.from) {
        after.forgotten_since(@before) + after.window.edge() <= at
          or (after.window.is_placed()
            and places.is_taken_up_later(heard, at, @tokens, @guess.from))
      }
    }
  }
}

// The readings before the seam are kept.
spec fn Call.keeps_passed_readings(self, after: Settler) -> Bool {
  entries = @before.entries_left_in(after)
  ledger.are_kept(entries, after.ledger.entries[..entries.size], after.window.seam)
}

// The tentative tokens before the seam stay open, unless the guess has a committed word that was
// missing, which would otherwise be repeated.
spec fn Call.keeps_passed_tokens_open(self, after: Settler, update: Update) -> Bool {
  entries = @before.entries_left_in(after)
  waiting = after.window.seam - ledger.readings_of(entries).size
  rest = after.spelled()[after.window.seam..]
  if waiting > 0 and not ledger.is_any_back_in(entries, rest) {
    open_tokens(update) == @before.tentative[..waiting].map(each => each.token) + rest
  }
}
