// Takes repeated, revised guesses at a growing sequence, and releases each token once it has stayed
// unchanged long enough to trust.
//
// Every time, including `now`, counts from the start of the input. The package reads no clock.

pub module

part steps
part rules/terms, rules/releases, rules/left_out, rules/text, rules/new_words, rules/closing

import ./core/closing { Finality }
import ./core/cuts { Cuts }
import ./core/division
import ./core/holding { Holding }
import ./core/joining { Joined }
import ./core/ledger { Entry, Ledger }
import ./core/placed_division
import ./core/places { is_anywhere_in, is_woven }
import ./core/plain
import ./core/release { Occasion }
import ./core/scraps
import ./core/survival
import ./core/texts { is_heard_again }
import ./core/token
import ./core/window { Window, is_taken_up, passed_by, without }

pub type Token = token.Token
pub type Policy = release.Policy
pub type Count = release.Count
pub type Wait = release.Wait
pub type Tentative = release.Tentative
pub type Committed = release.Committed
pub type Reason = release.Reason
pub type Correction = holding.Correction
pub type Held = holding.Held

// What the recognizer now makes of the input, from the time `from` onward. That's 0s if it always
// gives the whole sequence, and otherwise the start of its current segment or window. A final guess
// commits all of its tokens. If the next one is from a later time, by which they have all ended,
// they're closed: never corrected again, and never taken for a token of a later guess. Tokens at
// the front of a guess are left out if their middles are before the end of a closed one, or if
// they're only scraps of a word that `from` has cut.
pub data Guess {
  tokens: List<Token>,
  from: Duration,
  is_final: Bool = false,
  // This call releases what ends at or before this time. If the next guess is from a later time
  // that's at or after this one, the committed tokens that end by this one are closed, up to the
  // first that doesn't.
  final_until: Duration? = none,
}

pub data Update {
  // These follow the tokens that earlier updates committed.
  committed: List<Committed>,
  // These replace the last update's tentative tokens.
  tentative: List<Tentative>,
  // These are released by this update, and are about tokens that earlier ones committed.
  corrections: List<Correction>,
  // These replace the last update's held corrections. Both lists are in order of index.
  held: List<Held>,
}

// A call that's refused changes nothing. A `token` is a position in the guess.
pub type Refusal =
  | time_went_back(latest: Duration)
  | window_went_back(latest: Duration)
  | span_is_backward(token: Size)
  | span_is_before_window(token: Size)

Refusal is Shown {
  fn text(self) -> Text {
    match self {
      :time_went_back(latest) => "the time is before {latest}, which an earlier call gave"
      :window_went_back(latest) => "the guess is from before {latest}, where the last one started"
      :span_is_backward(at) => "token {at} of the guess ends before it starts"
      :span_is_before_window(at) => "token {at} of the guess ends before the guess starts"
    }
  }
}

pub type Settler {
  pub readonly policy: Policy,
  pub readonly tentative: List<Tentative> = [],
  ledger: Ledger = Ledger {},
  window: Window = Window {},
  cuts: Cuts = Cuts {},
  holding: Holding = Holding {},
  // The `now` of the latest call.
  last_call_at: Duration = 0s,
  // How much of the latest guess was final.
  finality: Finality = :not_final,
}
  claim max(@window.seam, @window.behind) <= @ledger.readings().size + @tentative.size
  claim @window.from > 0s or (@window == Window {} and @ledger.forgotten == 0)
  claim if @finality == :whole { @tentative.size == 0 and @holding.holds.size == 0 }
  claim @holding.is_in_step(@ledger.entries, @ledger.forgotten)
  claim ledger.start_as_read(@ledger.entries)

pub fn Settler.new(policy: Policy = Policy {}) -> Settler {
  claim result.ledger == Ledger {}
    and result.tentative == []
    and result.holding == Holding {}
    and result.window.covers_all(result.ledger)

  Settler { policy }
}

// Takes the recognizer's next guess. Each call counts toward agreement, so pass a guess only once.
pub fn Settler.offer(edit self, guess: Guess, now: Duration) -> Update fails Refusal {
  spec before = old self
  spec call = Call { before, guess, tokens: guess.tokens[before.left_out(guess)..], now }

  claim fails
    == (now < before.last_call_at
      or guess.from < before.window.from
      or guess.tokens.any(each => each.end < each.start or each.end < guess.from))
  claim if fails { identical(self, before) }
  claim if succeeds {
    @window.from == guess.from and @finality.is_that_of(guess.is_final, guess.final_until)
  }

  // Releases, agreement and held corrections are in rules/releases.stet.
  claim if succeeds { @is_sound(before, result, call.occasion()) }
  claim if succeeds and not guess.is_final { is_final_only_until(result, guess.final_until) }
  claim if succeeds { call.invents_no_agreement(result) }
  claim if succeeds { call.counts_unchanged_tokens(self, result) }
  claim if succeeds { call.releases_due_corrections(self, result) }
  claim if succeeds { call.holds_harmlessly(self, result) }

  // The text is in rules/text.stet, and what's left out of the guess is in rules/left_out.stet.
  claim if succeeds { call.spells_the_guess(self) }
  claim if succeeds { call.covers_its_segment(self) }
  claim if succeeds { call.is_placed_for_a_reason(self) }
  claim if succeeds { call.keeps_passed_tokens(self) }
  claim if succeeds { call.keeps_no_old_copy(self) }
  claim if succeeds { call.keeps_passed_readings(self) }
  claim if succeeds { call.keeps_passed_tokens_open(self, result) }

  // Which words are new is in rules/new_words.stet.
  claim if succeeds { @ends_with_open_tokens(result) }
  claim if succeeds { call.repeats_nothing_from_0s(result) }
  claim if succeeds { call.leaves_later_words_open(self, result) }
  claim if succeeds { call.ends_readings_by_rule(self, result) }
  claim if succeeds { call.releases_no_reading(self, result) }
  claim if succeeds { call.ends_readings_in_place(self, result) }
  claim if succeeds { call.limits_the_readings(self, result) }

  // Closing and forgetting are in rules/closing.stet.
  claim if succeeds { call.closes_finished_words(self) }
  claim if succeeds { call.begins_segment_afresh(result) }
  claim if succeeds { call.rereads_no_forgotten_word(self, result) }
  claim if succeeds { call.forgets_only_old_words(self) }
  claim if succeeds { call.times_words_by_readings(self) }
  claim if succeeds { call.invents_no_later_time(self) }

  @check_time(now)
  @check_spans(guess)

  in_last_guess =
    List.filled_by(@ledger.heard_size() + @tentative.size, at => @window.is_from_guess(at))
  front = @move_window(guess)
  if guess.from > 0s { @note_cuts(guess.tokens[..front]) }
  spec remembered = @ledger.entries
  @absorb(guess.tokens[front..], in_last_guess, now)
  spec absorbed = self
  occasion = Occasion {
    policy: @policy,
    now,
    is_final: guess.is_final,
    final_until: guess.final_until,
  }

  update = @release(occasion)
  @finality = Finality.of(guess.is_final, guess.final_until)

  // Without these steps, it takes a long search to carry the claims of `absorb` past the release.
  prove call.tokens == guess.tokens[front..] and call.occasion() == occasion
  prove before.entries_left_in(self) == remembered
    and @ledger.entries[..remembered.size] == absorbed.ledger.entries
  proof holding.offering_is_harmless(
    before.holding, absorbed.holding, @holding, update.corrections, remembered,
    absorbed.ledger.entries, @ledger.forgotten, @window, occasion,
  )
  update
}

// Lets time pass with no new guess. Call it regularly, or a recognizer that falls silent leaves its
// last tokens and corrections waiting past their maximum delay.
pub fn Settler.tick(edit self, now: Duration) -> Update fails Refusal {
  spec before = old self
  spec this_tick = Occasion { policy: before.policy, now, is_final: false }

  claim fails == (now < before.last_call_at)
  claim if fails { identical(self, before) }
  claim @finality == before.finality and @window == before.window
  claim every time: Duration {
    if before.is_over_by(time) { @is_over_by(time) }
  }

  claim @ledger.forgotten == before.ledger.forgotten
    and @ledger.forgotten_until == before.ledger.forgotten_until
    and before.ledger.entries.is_prefix_of(@ledger.entries)

  claim if succeeds { @is_sound(before, result, this_tick) }
  claim if succeeds {
    release.is_front_of(result.committed, before.tentative, result.tentative)
  }

  claim if succeeds {
    @holding.is_left_of(before.holding, result.corrections, this_tick)
  }

  claim if succeeds {
    entries = before.ledger.entries
    @holding.is_harmless(
      before.holding, result.corrections, entries, entries, @ledger.forgotten, this_tick,
    )
  }

  @check_time(now)
  @release(Occasion { policy: @policy, now, is_final: false })
}

// A call from the past is probably a stale guess, which would undo a newer one.
fn Settler.check_time(self, now: Duration) fails Refusal {
  if now < @last_call_at { fail :time_went_back(@last_call_at) }
}

// The tokens from before the window have been forgotten, so a guess that reached back to them
// would have them released again.
fn Settler.check_spans(self, guess: Guess) fails Refusal {
  claim fails
    == (guess.from < @window.from
      or guess.tokens.any(each => each.end < each.start or each.end < guess.from))

  if guess.from < @window.from { fail :window_went_back(@window.from) }
  for at, each in guess.tokens {
    if each.end < each.start { fail :span_is_backward(at) }
    if each.end < guess.from { fail :span_is_before_window(at) }
  }
}
