// Takes repeated, revised guesses at a growing sequence, and releases each token once it has stayed
// unchanged long enough to trust.
//
// Every time, including `now`, counts from the start of the input. The package reads no clock.

pub module

part steps

import ./core/closing { Finality }
import ./core/cuts { Cuts }
import ./core/division
import ./core/holding { Holding }
import ./core/joining { Joined }
import ./core/ledger { Entry, Ledger }
import ./core/places { is_anywhere_in, is_woven }
import ./core/release { Occasion }
import ./core/scraps
import ./core/survival
import ./core/token
import ./core/window { Window, is_heard_again, is_taken_up, passed_by, without }

pub type Token = token.Token
pub type Policy = release.Policy
pub type Count = release.Count
pub type Wait = release.Wait
pub type Tentative = release.Tentative
pub type Committed = release.Committed
pub type Reason = release.Reason
pub type Correction = holding.Correction
pub type Held = holding.Held

// What the recognizer now makes of the input, from the time `from` onward. That's 0s if it always
// gives the whole sequence, and otherwise the start of its current segment or window. A final guess
// commits all of its tokens. If the next one is from a later time, by which they have all ended,
// they're closed: never corrected again, and never taken for a token of a later guess. Tokens at
// the front of a guess are left out if their middles are before the end of a closed one, or if
// they're only scraps of a word that `from` has cut.
pub data Guess {
  tokens: List<Token>,
  from: Duration,
  is_final: Bool = false,
  // This call releases what ends at or before this time. If the next guess is from a later time
  // that's at or after this one, the committed tokens that end by this one are closed, up to the
  // first that doesn't.
  final_until: Duration? = none,
}

pub data Update {
  // These follow the tokens that earlier updates committed.
  committed: List<Committed>,
  // These replace the last update's tentative tokens.
  tentative: List<Tentative>,
  // These are released by this update, and are about tokens that earlier ones committed.
  corrections: List<Correction>,
  // These replace the last update's held corrections. Both lists are in order of index.
  held: List<Held>,
}

// A call that's refused changes nothing. A `token` is a position in the guess.
pub type Refusal =
  | time_went_back(latest: Duration)
  | window_went_back(latest: Duration)
  | span_is_backward(token: Size)
  | span_is_before_window(token: Size)

Refusal is Shown {
  fn text(self) -> Text {
    match self {
      :time_went_back(latest) => "the time is before {latest}, which an earlier call gave"
      :window_went_back(latest) => "the guess is from before {latest}, where the last one started"
      :span_is_backward(at) => "token {at} of the guess ends before it starts"
      :span_is_before_window(at) => "token {at} of the guess ends before the guess starts"
    }
  }
}

pub type Settler {
  pub readonly policy: Policy,
  pub readonly tentative: List<Tentative> = [],
  ledger: Ledger = Ledger {},
  window: Window = Window {},
  cuts: Cuts = Cuts {},
  holding: Holding = Holding {},
  // The `now` of the latest call.
  last_call_at: Duration = 0s,
  // How much of the latest guess was final.
  finality: Finality = :not_final,
}
  claim max(@window.seam, @window.behind) <= @ledger.readings().size + @tentative.size
  claim @window.from > 0s or (@window == Window {} and @ledger.forgotten == 0)
  claim if @finality == :whole { @tentative.size == 0 and @holding.holds.size == 0 }
  claim @holding.is_in_step(@ledger.entries, @ledger.forgotten)

pub fn Settler.new(policy: Policy = Policy {}) -> Settler {
  claim result.ledger == Ledger {}
    and result.tentative == []
    and result.holding == Holding {}
    and result.window.covers_all(result.ledger)

  Settler { policy }
}

// Takes the recognizer's next guess. Each call counts toward agreement, so pass a guess only once.
pub fn Settler.offer(edit self, guess: Guess, now: Duration) -> Update fails Refusal {
  spec before = old self
  spec this_call = Occasion {
    policy: before.policy,
    now,
    is_final: guess.is_final,
    final_until: guess.final_until,
  }

  claim fails
    == (now < before.last_call_at
      or guess.from < before.window.from
      or guess.tokens.any(each => each.end < each.start or each.end < guess.from))
  claim if fails { identical(self, before) }
  claim if succeeds { @is_sound(before, result, this_call) }

  // Nothing is passed off as final that the recognizer may still change.
  claim if succeeds and not guess.is_final { is_final_only_until(result, guess.final_until) }

  // From here on, "the guess" is these tokens. left_out's own claims say which it lacks.
  spec tokens = guess.tokens[before.left_out(guess)..]

  // Nothing is lost: the readings and the tentative tokens spell the guess.
  claim if succeeds {
    without(@spelled(), @window.kept).last_items(tokens.size) == tokens
      and if guess.from == 0s { @spelled() == guess.tokens }
  }

  // A guess replaces the text from its seam on, and the text before that stays as it was. Only one
  // that's joined by places can have old tokens kept among its own.
  spec heard = before.spelled()
  claim if succeeds {
    gone = @forgotten_since(before)
    gone <= heard.size
      and is_woven(@spelled(), @window.seam, @window.kept, heard[gone..], tokens)
      and (@window.is_placed or @window.kept == [])
  }

  // A guess is joined by places only in a window, and only for a reason.
  claim if succeeds and @window.is_placed {
    guess.from > 0s
      and joining.may_go_by_places(
        before.entries_left_in(self),
        before.tentative,
        tokens,
        guess.from,
        before.policy.max_shift,
      )
  }

  // The seam is after all that the window has passed, unless the guess begins by hearing some of it
  // again. It's no later than a token inside the window with which the guess begins.
  claim if succeeds {
    kept = @forgotten_since(before) + @window.passed()
    kept >= before.passed_at(guess.from)
      or if @window.is_placed {
        kept < heard.size and is_anywhere_in(heard[kept], tokens, before.policy.max_shift)
      } else {
        is_heard_again(heard, kept, tokens, before.policy.max_shift)
      }
  }

  claim if succeeds and before.count_closed_by(guess) is none and not @window.is_placed {
    every at in before.window.edge()..heard.size {
      if is_taken_up(heard[at], tokens, guess.from) {
        @forgotten_since(before) + @window.edge() <= at
      }
    }
  }

  // The readings before the seam are kept. So are the tentative tokens there, unless the guess has
  // a committed word that was missing, which would otherwise be repeated.
  claim if succeeds {
    entries = before.entries_left_in(self)
    ledger.are_kept(entries, @ledger.entries[..entries.size], @window.seam)
  }

  claim if succeeds {
    entries = before.entries_left_in(self)
    waiting = @window.seam - ledger.readings_of(entries).size
    rest = @spelled()[@window.seam..]
    if waiting > 0 and not ledger.is_any_back_in(entries, rest) {
      open_tokens(result) == before.tentative[..waiting].map(each => each.token) + rest
    }
  }

  // Each guess of a segment stands for all of it, as a guess from 0s does for the whole input. Only
  // a scrap can show that there's a word to keep from before it.
  claim if succeeds
      and before.is_covered_by(guess)
      and has_no_scrap(guess.tokens[..before.left_out(guess)], guess.from) {
    @window.covers_all(@ledger) and @spelled() == tokens
  }

  claim if succeeds { @window.from == guess.from }

  // Nothing is repeated: if a guess begins with what's committed, only the rest of it is new.
  claim if succeeds and guess.from == 0s and before.is_all_committed_in(tokens) {
    result.committed.map(each => each.token) + result.tentative.map(each => each.token)
      == tokens[before.ledger.entries.size..]
  }

  // New words don't vanish into corrections: in any segment or window, the readings end where the
  // rules say, and all that follows them is committed or tentative.
  claim if succeeds {
    open = @spelled().size - open_tokens(result).size
    open >= 0 and open_tokens(result) == @spelled()[open..]
  }

  claim if succeeds and not @window.is_placed {
    division.is_open_from(
      before.entries_left_in(self),
      before.tentative,
      @spelled(),
      @window.seam,
      @window.is_whole(@ledger),
      @spelled().size - open_tokens(result).size,
    )
  }

  // What came in a correction isn't released too: while the text has the words of the readings,
  // they stay there, whatever their times. Only a guess that's taken at its word can free one.
  claim if succeeds and not @window.is_placed {
    entries = before.entries_left_in(self)
    (@window.is_whole(@ledger) and ledger.are_confirmed(entries, tokens))
      or division.keeps_readings(entries, @spelled(), @spelled().size - open_tokens(result).size)
  }

  // Even where that's left to an alignment, the readings don't reach a word that's unlike theirs
  // and is later than they could have moved to, unless they have a reason to take one after it.
  claim if succeeds and not @window.is_placed {
    open = @spelled().size - open_tokens(result).size
    open <= @window.seam
      or division.takes_no_more(
        before.entries_left_in(self),
        before.tentative.map(each => each.token),
        @spelled(),
        open,
      )
  }

  // A guess that closes the earlier tokens is all new. They're forgotten, so they stay closed.
  claim if succeeds { @finality.is_that_of(guess.is_final, guess.final_until) }
  claim if succeeds and before.begins_segment(guess) {
    result.committed.map(each => each.token) + result.tentative.map(each => each.token) == tokens
      and result.corrections == []
      and result.held == []
      and @ledger.forgotten == before.ledger.forgotten + before.ledger.entries.size
  }

  // What it gives as new doesn't begin in the place of a word that it closes.
  claim if succeeds
      and before.begins_segment(guess)
      and open_tokens(result).first() is some(first) {
    every entry in before.ledger.entries { not first.is_mostly_before(entry.heard_until) }
  }

  // The words that it closes, by a final guess or by final_until, are counted as closed.
  spec closed = before.count_closed_by(guess)
  claim if succeeds and closed is some(count) {
    @window.closed_words == before.ledger.forgotten + count
      and @ledger.forgotten >= @window.closed_words
  }

  // No guess gives a forgotten word a new reading.
  claim if succeeds {
    before.holding.has_all_before(@ledger.forgotten, result.corrections, result.held)
  }

  // Later guesses go by the latest end of a closed word, until more words are closed.
  claim if succeeds { @window.closed_until == before.closed_time(guess) }

  // Closing goes by when each token was last heard, and those times follow the readings.
  claim if succeeds {
    dropped = @ledger.forgotten - before.ledger.forgotten
    kept = before.ledger.entries.size - dropped
    @ledger.sums_up_forgotten(before.ledger)
      and ledger.are_timed(before.ledger.entries[dropped..], @ledger.entries[..kept])
  }

  // So they're never later than the guesses have reached, which would keep a segment from closing.
  claim if succeeds {
    every time: Duration {
      if before.is_over_by(time) and every each in tokens { each.end <= time } { @is_over_by(time) }
    }
  }

  // Beyond those that it closes, a guess forgets tokens only up to one that ended max_shift before
  // its window, however it was spelled and wherever it has moved to.
  claim if succeeds {
    dropped = @ledger.forgotten - before.ledger.forgotten
    dropped == (closed else 0)
      or before.ledger.entries[dropped - 1].has_ended_by(guess.from - before.policy.max_shift)
  }

  // A token's record grows by at most one guess, and only while its text stays the same.
  claim if succeeds {
    (every each in result.tentative {
      before.accounts_for(each.token, each.guesses, each.since, now)
    })
      and every each in result.committed {
        before.accounts_for(each.token, each.guesses, each.since, now)
      }
  }

  // And it does grow: a token that hasn't changed keeps its age, and gains this guess unless the
  // window has passed it.
  claim if succeeds {
    open = @spelled().size - open_tokens(result).size
    survival.keep_records(before.tentative, records(result), @window, open)
  }

  // The corrections are counted, and then just those are released whose groups are due.
  claim if succeeds {
    was = before.entries_left_in(self)
    entries = @ledger.entries[..was.size]
    any counted: Holding {
      counted.follows(before.holding, was, entries, @ledger.forgotten, @window, now)
        and @holding.is_left_of(counted, result.corrections, this_call)
    }
  }

  // That loses no correction, and splits no phrase.
  claim if succeeds {
    was = before.entries_left_in(self)
    @holding.is_harmless(
      before.holding,
      result.corrections,
      was,
      @ledger.entries[..was.size],
      @ledger.forgotten,
      this_call,
    )
  }

  @check_time(now)
  @check_spans(guess)

  in_last_guess =
    List.filled_by(@ledger.heard_size() + @tentative.size, at => @window.is_from_guess(at))
  front = @move_window(guess)
  if guess.from > 0s { @note_cuts(guess.tokens[..front]) }
  spec remembered = @ledger.entries
  @absorb(guess.tokens[front..], in_last_guess, now)
  spec readings = @ledger.readings().size
  spec text = @spelled()
  spec is_whole = @window.is_whole(@ledger)
  spec revised = @ledger.entries
  spec counted = @holding
  occasion = Occasion {
    policy: @policy,
    now,
    is_final: guess.is_final,
    final_until: guess.final_until,
  }

  committed = @commit(occasion)

  // Without this step, it takes a long search to show where the readings end.
  prove before.entries_left_in(self) == remembered
    and @spelled().size - committed.size - @tentative.size == readings
    and @spelled() == text
    and @window.is_whole(@ledger) == is_whole

  // The same goes for carrying these over from before the commit.
  prove @window.is_placed
    or division.is_open_from(remembered, before.tentative, text, @window.seam, is_whole, readings)
  prove @window.is_placed
    or readings <= @window.seam
    or division.takes_no_more(remembered, before.tentative.map(each => each.token), text, readings)
  corrections = @holding.release(occasion)
  proof holding.hearing_shows_nothing(
    before.holding, counted, remembered, revised, @ledger.forgotten, @window, now,
  )
  proof holding.releasing_is_harmless(
    before.holding, counted, @holding, corrections, remembered, revised, @ledger.forgotten,
    occasion,
  )
  proof holding.forgotten_keep_readings(
    before.holding, counted, @holding, corrections, remembered, revised, @ledger.forgotten, @window,
    occasion,
  )
  prove if guess.is_final { @tentative.size == 0 and @holding.holds.size == 0 }
  prove if before.begins_segment(guess) { counted.holds.size == 0 }
  @finality = Finality.of(guess.is_final, guess.final_until)
  Update { committed, tentative: @tentative, corrections, held: @holding.held() }
}

// Lets time pass with no new guess. Call it regularly, or a recognizer that falls silent leaves its
// last tokens and corrections waiting past their maximum delay.
pub fn Settler.tick(edit self, now: Duration) -> Update fails Refusal {
  spec before = old self

  claim fails == (now < before.last_call_at)
  claim if fails { identical(self, before) }
  claim @finality == before.finality and @window == before.window
  claim every time: Duration {
    if before.is_over_by(time) { @is_over_by(time) }
  }

  claim @ledger.forgotten == before.ledger.forgotten
    and @ledger.forgotten_until == before.ledger.forgotten_until
    and before.ledger.entries.is_prefix_of(@ledger.entries)
  claim if succeeds {
    @is_sound(before, result, Occasion { policy: before.policy, now, is_final: false })
  }

  claim if succeeds {
    release.is_front_of(result.committed, before.tentative, result.tentative)
  }

  claim if succeeds {
    @holding.is_left_of(before.holding, result.corrections, Occasion {
      policy: before.policy,
      now,
      is_final: false,
    })
  }

  claim if succeeds {
    entries = before.ledger.entries
    occasion = Occasion { policy: before.policy, now, is_final: false }
    @holding.is_harmless(
      before.holding, result.corrections, entries, entries, @ledger.forgotten, occasion,
    )
  }

  @check_time(now)
  occasion = Occasion { policy: @policy, now, is_final: false }
  committed = @commit(occasion)
  corrections = @holding.release(occasion)
  Update { committed, tentative: @tentative, corrections, held: @holding.held() }
}

// A call from the past is probably a stale guess, which would undo a newer one.
fn Settler.check_time(self, now: Duration) fails Refusal {
  if now < @last_call_at { fail :time_went_back(@last_call_at) }
}

// The tokens from before the window have been forgotten, so a guess that reached back to them
// would have them released again.
fn Settler.check_spans(self, guess: Guess) fails Refusal {
  claim fails
    == (guess.from < @window.from
      or guess.tokens.any(each => each.end < each.start or each.end < guess.from))

  if guess.from < @window.from { fail :window_went_back(@window.from) }
  for at, each in guess.tokens {
    if each.end < each.start { fail :span_is_backward(at) }
    if each.end < guess.from { fail :span_is_before_window(at) }
  }
}

// The claims above are written in these terms.

spec fn Settler.spelled(self) -> [Token] { @ledger.readings() + @tentative.map(each => each.token) }

// The tokens of an update that aren't in the reading of an earlier one.
spec fn open_tokens(update: Update) -> [Token] {
  update.committed.map(each => each.token) + update.tentative.map(each => each.token)
}

// The same tokens, with their counts and ages.
internal spec fn records(update: Update) -> [Tentative] {
  update.committed.map(each => Tentative {
    token: each.token,
    guesses: each.guesses,
    since: each.since,
  }) + update.tentative
}

// The entries that are still remembered in the state `after`, as they were.
spec fn Settler.entries_left_in(self, after: Settler) -> [Entry] {
  @ledger.entries[(after.ledger.forgotten - @ledger.forgotten).clamp(0, @ledger.entries.size)..]
}

// How many of the tokens that `before` spelled have been forgotten.
spec fn Settler.forgotten_since(self, before: Settler) -> Int {
  dropped = max(@ledger.forgotten - before.ledger.forgotten, 0)
  before.ledger.entries.first_items(dropped).flat_map(entry => entry.reading).size
}

// How many of the spelled tokens are behind a window that starts at `from`.
spec fn Settler.passed_at(self, from: Duration) -> Int {
  if from > @window.from { passed_by(from, @spelled(), @window.behind) } else { @window.passed() }
}

// Whether the guess begins a segment, or goes on with one and has the same `from`.
spec fn Settler.is_covered_by(self, guess: Guess) -> Bool {
  is_blank = @ledger.entries.size == 0 and @tentative.size == 0
  @begins_segment(guess)
    or (@window.covers_all(@ledger) and (guess.from == @window.from or is_blank))
}

// What every update guarantees, where `before` is the state that it started from.
spec fn Settler.is_sound(self, before: Settler, update: Update, occasion: Occasion) -> Bool {
  dropped = @ledger.forgotten - before.ledger.forgotten
  kept = before.ledger.entries.size - dropped

  @policy == before.policy
    and @last_call_at == occasion.now
    and update.tentative == @tentative
    and update.held == @holding.held()
    and occasion.is_justified(update.committed)
    and occasion.holds_nothing_back(update.tentative)
    // The earlier tokens keep their texts and places, and the new ones are numbered after them.
    and dropped >= 0
    and kept >= 0
    and @ledger.entries.size == kept + update.committed.size
    and @ledger.boundaries == before.ledger.boundaries + boundaries_in(update.committed)
    and ledger.are_same_words(before.ledger.entries[dropped..], @ledger.entries[..kept])
    and every i, each in update.committed {
      entry = @ledger.entries[kept + i]
      each.index == @ledger.forgotten + kept + i
        and entry.token == each.token
        and entry.reading == [each.token]
        and entry.last_heard == each.token
        and entry.heard_until == each.token.end
        and entry.boundaries_before
          == before.ledger.boundaries + boundaries_in(update.committed[..i])
    }
}

// No token that ends after `until` is released as final, by itself or in a correction.
spec fn is_final_only_until(update: Update, until: Duration?) -> Bool {
  (every each in update.committed {
    if each.reason == :final_guess { until is some(time) and each.token.end <= time }
  })
    and every each in update.corrections {
      if each.reason == :final_guess {
        until is some(time) and every token in each.reading { token.end <= time }
      }
    }
}

spec fn boundaries_in(committed: [Committed]) -> Int {
  committed.map(each => each.token).count(each => each.is_boundary)
}

spec fn Settler.is_all_committed_in(self, guess: [Token]) -> Bool {
  ledger.are_confirmed(@ledger.entries, guess)
}

// Whether the last guess was final, and this one starts after all the committed words.
spec fn Settler.begins_segment(self, guess: Guess) -> Bool {
  @finality == :whole
    and guess.from > @window.from
    and guess.from >= @ledger.forgotten_until
    and every entry in @ledger.entries { guess.from >= entry.heard_until }
}

// How many of the remembered words the guess closes. That's none if it neither begins a segment nor
// closes a word, remembered or not.
spec fn Settler.count_closed_by(self, guess: Guess) -> Size? {
  if @begins_segment(guess) { return @ledger.entries.size }
  :until(until) = @finality else return none
  count =
    @ledger.entries.find_where(entry => not entry.heard_until <= until) else @ledger.entries.size
  is_any_closed = @ledger.forgotten_until <= until and (count > 0 or @ledger.forgotten > 0)
  if guess.from > @window.from and guess.from >= until and is_any_closed { count } else { none }
}

// The latest end of a word that's closed, by this guess or earlier.
spec fn Settler.closed_time(self, guess: Guess) -> Duration? {
  count = @count_closed_by(guess) else return @window.closed_until
  if @ledger.forgotten + count == 0 { return none }
  max(
    @ledger.forgotten_until,
    @ledger.entries[..count].map(entry => entry.heard_until).max() else @ledger.forgotten_until,
  )
}

// Whether a token's middle is before the end of a word that's closed, by this guess or earlier.
spec fn Settler.is_in_closed_time(self, token: Token, guess: Guess) -> Bool {
  @closed_time(guess) is some(end) and token.is_mostly_before(end)
}

// Of the tokens that are left out, the scraps are those that start inside the window.
spec fn has_no_scrap(left_out: [Token], from: Duration) -> Bool {
  every each in left_out { each.start < from }
}

// Whether all that has been heard ended by this time.
spec fn Settler.is_over_by(self, time: Duration) -> Bool {
  @ledger.forgotten_until <= time
    and (every entry in @ledger.entries { entry.heard_until <= time })
    and every each in @spelled() { each.end <= time }
}

spec fn Settler.accounts_for(
  self,
  token: Token,
  guesses: Int,
  since: Duration,
  now: Duration,
) -> Bool {
  (guesses == 1 and since == now) or any was in @tentative {
    was.token.text == token.text and was.since == since and guesses <= was.guesses + 1
  }
}
