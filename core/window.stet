// Keeps track of where the window starts, and of which remembered tokens and words it has passed.

import ./ledger { Ledger }
import ./token { Token, begins_with }

// The ways to join a guess, which joining.stet explains. Places are used for all the tokens of a
// guess that hasn't moved, or else just for those that `from` has reached.
pub type Way = texts | all_places | reached_places

// The fields count in two ways. A position in the text counts its tokens, from the first that's
// remembered, and a word's reading can have any number of those. A count of words starts at the
// very first one, forgotten or not, and has the tentative words after the committed ones.
pub data Window {
  // The time from which guesses cover the input.
  from: Duration = 0s,
  // How many tokens of the text are outside the window. They stay, unless a guess hears them again.
  behind: Size = 0,
  // How many tokens of the text come before the latest guess. The next one usually joins there too.
  seam: Size = 0,
  // The positions of the tokens after the seam that the latest guess didn't have. Like those before
  // it, they gain no agreement from that guess.
  kept: List<Size> = [],
  // How the latest guess was joined. If that was by places, so is the same guess when it's sent
  // again.
  way: Way = :texts,
  // How many words `from` has moved past the start of. A guess that lacks one doesn't delete it.
  reached_words: Size = 0,
  // How many words are closed. If no others are forgotten, a guess can be taken at its word.
  closed_words: Size = 0,
  // The latest end of a closed word. Tokens before that are left out of the front of a guess.
  closed_until: Duration? = none,
}

// Moves the start to `from`, where `guess` begins, and has the ledger forget the words that this
// leaves well behind.
pub fn Window.slide(
  edit self,
  edit ledger: Ledger,
  heard: [Token],
  guess: [Token],
  from: Duration,
  max_shift: Duration,
) {
  proved require max_shift >= 0s
  spec was = old ledger
  claim was.forgotten <= ledger.forgotten <= was.forgotten + was.entries.size
    and ledger.entries == was.entries[ledger.forgotten - was.forgotten..]
    and ledger.boundaries == was.boundaries
  claim ledger.sums_up_forgotten(was)
  claim if ledger.forgotten > was.forgotten {
    was.entries[ledger.forgotten - was.forgotten - 1].has_ended_by(from - max_shift)
  }

  claim @from == from and @seam == @behind and @kept == []
  claim @closed_words == old @closed_words and @closed_until == old @closed_until
  claim passed_by(from, heard, old @behind)
    <= ledger.dropped_since(was) + @behind
    <= max(old @behind, heard.size)
  claim every at in old @behind..heard.size {
    if is_taken_up(heard[at], guess, from) { ledger.dropped_since(was) + @behind <= at }
  }

  claim if was.entries.size == 0 and heard.size == 0 { @reached_words == old @reached_words }

  @advance(ledger, heard, guess, from, max_shift)
  @behind -= ledger.forget(@behind, from - max_shift, from)
  (@seam, @kept) = (@behind, [])
}

// Counts the tokens that are behind the new start, and the words that it has reached.
fn Window.advance(
  edit self,
  ledger: Ledger,
  heard: [Token],
  guess: [Token],
  from: Duration,
  max_shift: Duration,
) {
  proved require max_shift >= 0s
  claim @from == from
    and @seam == old @seam
    and old @behind <= @behind <= max(old @behind, heard.size)
  claim @behind >= passed_by(from, heard, old @behind)
  claim every at in old @behind..heard.size {
    if is_taken_up(heard[at], guess, from) { @behind <= at }
  }

  claim if ledger.entries.size == 0 and heard.size == 0 { @reached_words == old @reached_words }

  @from = from
  @reach(ledger, heard)

  // A token that the start cuts in two goes with its larger part.
  while @behind < heard.size and heard[@behind].middle() <= from { @behind += 1 }

  // If the guess has moved back, so have the tokens before it. A new segment has none.
  if heard.is_empty() { return }
  first = guess.first() else return
  shift = shift_at(@behind, heard, guess, max_shift)
  while heard.get(@behind) is some(next)
      and next.middle() + shift <= min(from, first.start)
      and not next.is_like(first) {
    @behind += 1
  }

  // Tokens that seemed to be just inside were really outside, if the guess begins right after them.
  for at in @behind..heard.size {
    if heard[at].could_be(first, max_shift) {
      @behind = at
      return
    }

    if heard[at].start >= from + max_shift { return }
  }
}

// Closes the words that the ledger has forgotten. Those that it has just dropped had `size` tokens.
pub fn Window.close(edit self, ledger: Ledger, size: Size, from: Duration) {
  @from = from
  (@behind, @seam) = (max(@behind - size, 0), max(@seam - size, 0))
  @closed_words = ledger.forgotten
  @closed_until = if ledger.forgotten > 0 { ledger.forgotten_until } else { none }
}

// Counts the words that start before the window as reached.
fn Window.reach(edit self, ledger: Ledger, heard: [Token]) {
  if heard[ledger.heard_size()..].find_last_where(each => each.start < @from) is some(last) {
    @reached_words = max(@reached_words, ledger.count() + last + 1)
  } else if ledger.entries.find_last_where(entry => entry.reading.any(each => each.start < @from))
      is some(last) {
    @reached_words = max(@reached_words, ledger.forgotten + last + 1)
  }
}

pub fn Window.tentative_reached(self, ledger: Ledger) -> Size {
  max(@reached_words - ledger.count(), 0)
}

// How many of the tokens that were heard are those of words that have been reached.
pub fn Window.reached_size(self, ledger: Ledger, heard: [Token]) -> Size {
  entries = ledger.entries.first_items(max(@reached_words - ledger.forgotten, 0))
  min(entries.sum(entry => entry.reading.size) + @tentative_reached(ledger), heard.size)
}

// Whether the token at this position of the text came from the latest guess.
pub fn Window.is_from_guess(self, at: Int) -> Bool {
  at >= @seam and not @kept.any(each => each == at)
}

pub fn Window.is_placed(self) -> Bool { @way != :texts }

// Sets the seam to one that the places of the tokens have shown.
pub fn Window.join_at(edit self, seam: Size, kept: [Size], way: Way) {
  (@seam, @kept, @way) = (seam, kept, way)
  @behind = min(@behind, seam)
}

// A guess can renumber the tentative words, which follow the `committed` ones. The heirs are the
// new positions of those that have been reached.
pub fn Window.renumber(edit self, committed: Size, heirs: [Size?]) {
  claim if heirs.size == 0 { @reached_words == min(old @reached_words, committed) }

  last = heirs.filter_map(heir => heir).max()
  @reached_words = if last is some(at) {
    committed + at + 1
  } else {
    min(@reached_words, committed)
  }
}

// Whether the latest guess stands for every token that isn't closed.
pub fn Window.is_whole(self, ledger: Ledger) -> Bool {
  @seam == 0 and ledger.forgotten == @closed_words
}

// So many words are enough to outvote a few that were misheard.
const shift_voters = 7

// How far a guess that begins at about heard[at] has moved. Unless it plainly begins just there,
// that's the median of how far its first words are from the nearest equal ones.
pub fn shift_at(at: Size, heard: [Token], guess: [Token], max_shift: Duration) -> Duration {
  claim if at < heard.size and begins_with(guess, heard[at..].first_items(3)) {
    result == heard[at].shift_to(guess[0])
  }

  if at < heard.size and begins_with(guess, heard[at..].first_items(3)) {
    return heard[at].shift_to(guess[0])
  }

  keys = heard.map(token => token.key())
  var shifts = List<Duration>()
  for token in guess.first_items(min(heard.size - at + 1, shift_voters)) {
    key = token.key()
    var nearest: Duration? = none
    for i, was in heard {
      if keys[i] != key or (i < at and not was.is_near(token, max_shift)) { continue }
      shift = was.shift_to(token)
      if shift.abs() <= (nearest else shift).abs() { nearest = shift }
    }

    if nearest is some(shift) { shifts.push(shift) }
  }

  if shifts.is_empty() { return 0s }
  shifts.sort()
  0s.clamp(shifts[(shifts.size - 1) / 2], shifts[shifts.size / 2])
}

// How many of the remembered tokens the window has passed, and the latest guess hasn't heard again.
pub spec fn Window.passed(self) -> Int { min(@seam, @behind) }

// The remembered tokens from here on are the latest guess's own, and aren't behind the window.
pub spec fn Window.edge(self) -> Int { max(@seam, @behind) }

// Whether a guess stands for all the remembered tokens, as it does from 0s and within a segment.
pub spec fn Window.covers_all(self, ledger: Ledger) -> Bool {
  @seam == 0 and @kept == [] and @behind == 0 and @reached_words <= ledger.forgotten
}

// How many tokens are passed if the window moves to `from`, when `behind` of them are already.
pub spec fn passed_by(from: Duration, heard: [Token], behind: Int) -> Int {
  if not 0 <= behind <= heard.size { return behind }
  rest = heard[behind..]
  behind + (rest.find_where(each => each.start > from or each.end > from) else rest.size)
}

// No fewer are passed if the first `gone` tokens are dropped beforehand.
pub proof fn passing_goes_on(from: Duration, heard: [Token], behind: Int, gone: Int) {
  require 0 <= behind <= heard.size and 0 <= gone <= heard.size
  claim gone + passed_by(from, heard[gone..], max(behind - gone, 0))
    >= passed_by(from, heard, behind)
}

// Whether the guess begins with an earlier token that's mostly inside the window, unchanged.
pub spec fn is_taken_up(was: Token, guess: [Token], from: Duration) -> Bool {
  guess.size > 0
    and guess[0].is_unchanged_from(was)
    and was.middle() > from
    and guess[0].start < was.end
    and was.start < guess[0].end
}

// The text without the tokens at these positions, which rise.
pub spec fn without(text: [Token], kept: [Size]) -> [Token] {
  last = kept.last() else return text
  if last >= text.size { return [] }
  without(text[..last], kept[..kept.size - 1]) + text[last + 1..]
}
