// Joins a guess that covers only the later part of the input to what was heard before it.

import ./align { Known }
import ./anchor
import ./ledger { Ledger }
import ./token { Token, begins_with, have_same_texts, place_tolerance }

// The fields count in two ways. A position in the text counts its tokens, from the first that's
// remembered, and a word's reading can have any number of those. A count of words starts at the
// very first one, forgotten or not, and has the tentative words after the committed ones.
pub data Window {
  // The time from which guesses cover the input.
  from: Duration = 0s,
  // How many tokens of the text are outside the window. They stay, unless a guess hears them again.
  behind: Size = 0,
  // How many tokens of the text come before the latest guess. The next one usually joins there too.
  seam: Size = 0,
  // The positions of the tokens after the seam that the latest guess didn't have. Like those before
  // it, they gain no agreement from that guess.
  kept: List<Size> = [],
  // Whether the latest guess was joined by its places. If it's sent again, it's joined the same
  // way.
  is_placed: Bool = false,
  // How many words `from` has moved past the start of. A guess that lacks one doesn't delete it.
  reached_words: Size = 0,
  // How many words are closed. If no others are forgotten, a guess can be taken at its word.
  closed_words: Size = 0,
  // The latest end of a closed word. Tokens before that are left out of the front of a guess.
  closed_until: Duration? = none,
}

// Moves the start to `from`, where `guess` begins, and has the ledger forget the words that this
// leaves well behind.
pub fn Window.slide(
  edit self,
  edit ledger: Ledger,
  heard: [Token],
  guess: [Token],
  from: Duration,
  max_shift: Duration,
) {
  proved require max_shift >= 0s
  spec was = old ledger
  claim was.forgotten <= ledger.forgotten <= was.forgotten + was.entries.size
    and ledger.entries == was.entries[ledger.forgotten - was.forgotten..]
    and ledger.boundaries == was.boundaries
  claim ledger.sums_up_forgotten(was)
  claim if ledger.forgotten > was.forgotten {
    was.entries[ledger.forgotten - was.forgotten - 1].has_ended_by(from - max_shift)
  }

  claim @from == from and @seam == @behind and @kept == []
  claim @closed_words == old @closed_words and @closed_until == old @closed_until
  claim passed_by(from, heard, old @behind)
    <= ledger.dropped_since(was) + @behind
    <= max(old @behind, heard.size)
  claim every at in old @behind..heard.size {
    if is_taken_up(heard[at], guess, from) { ledger.dropped_since(was) + @behind <= at }
  }

  claim if was.entries.size == 0 and heard.size == 0 { @reached_words == old @reached_words }

  @advance(ledger, heard, guess, from, max_shift)
  @behind -= ledger.forget(@behind, from - max_shift, from)
  (@seam, @kept) = (@behind, [])
}

// Counts the tokens that are behind the new start, and the words that it has reached.
fn Window.advance(
  edit self,
  ledger: Ledger,
  heard: [Token],
  guess: [Token],
  from: Duration,
  max_shift: Duration,
) {
  proved require max_shift >= 0s
  claim @from == from
    and @seam == old @seam
    and old @behind <= @behind <= max(old @behind, heard.size)
  claim @behind >= passed_by(from, heard, old @behind)
  claim every at in old @behind..heard.size {
    if is_taken_up(heard[at], guess, from) { @behind <= at }
  }

  claim if ledger.entries.size == 0 and heard.size == 0 { @reached_words == old @reached_words }

  @from = from
  @reach(ledger, heard)

  // A token that the start cuts in two goes with its larger part.
  while @behind < heard.size and heard[@behind].middle() <= from { @behind += 1 }

  // If the guess has moved back, so have the tokens before it.
  first = guess.first() else return
  shift = shift_at(@behind, heard, guess, max_shift)
  while heard.get(@behind) is some(next)
      and next.middle() + shift <= min(from, first.start)
      and not next.is_like(first) {
    @behind += 1
  }

  // Tokens that seemed to be just inside were really outside, if the guess begins right after them.
  for at in @behind..heard.size {
    if heard[at].could_be(first, max_shift) {
      @behind = at
      return
    }

    if heard[at].start >= from + max_shift { return }
  }
}

// Closes the words that the ledger has forgotten. Those that it has just dropped had `size` tokens.
pub fn Window.close(edit self, ledger: Ledger, size: Size, from: Duration) {
  @from = from
  (@behind, @seam) = (max(@behind - size, 0), max(@seam - size, 0))
  @closed_words = ledger.forgotten
  @closed_until = if ledger.forgotten > 0 { ledger.forgotten_until } else { none }
}

// Counts the words that start before the window as reached.
fn Window.reach(edit self, ledger: Ledger, heard: [Token]) {
  if heard[ledger.heard_size()..].find_last_where(each => each.start < @from) is some(last) {
    @reached_words = max(@reached_words, ledger.count() + last + 1)
  } else if ledger.entries.find_last_where(entry => entry.reading.any(each => each.start < @from))
      is some(last) {
    @reached_words = max(@reached_words, ledger.forgotten + last + 1)
  }
}

pub fn Window.tentative_reached(self, ledger: Ledger) -> Size {
  max(@reached_words - ledger.count(), 0)
}

// How many of the tokens that were heard are those of words that have been reached.
pub fn Window.reached_size(self, ledger: Ledger, heard: [Token]) -> Size {
  entries = ledger.entries.first_items(max(@reached_words - ledger.forgotten, 0))
  min(entries.sum(entry => entry.reading.size) + @tentative_reached(ledger), heard.size)
}

// Whether the token at this position of the text came from the latest guess.
pub fn Window.is_from_guess(self, at: Int) -> Bool {
  at >= @seam and not @kept.any(each => each == at)
}

// Sets the seam to one that the places of the tokens have shown.
pub fn Window.join_at(edit self, seam: Size, kept: [Size]) {
  (@seam, @kept, @is_placed) = (seam, kept, true)
  @behind = min(@behind, seam)
}

// A guess can renumber the tentative words, which follow the `committed` ones. The heirs are the
// new positions of those that have been reached.
pub fn Window.renumber(edit self, committed: Size, heirs: [Size?]) {
  claim if heirs.size == 0 { @reached_words == min(old @reached_words, committed) }

  last = heirs.filter_map(heir => heir).max()
  @reached_words = if last is some(at) {
    committed + at + 1
  } else {
    min(@reached_words, committed)
  }
}

// Sets the seam to how many of the tokens heard so far come before the guess.
pub fn Window.join(edit self, ledger: Ledger, heard: [Token], guess: [Token], max_shift: Duration) {
  proved require @seam <= heard.size and @behind <= heard.size
  claim @from == old @from and @seam <= heard.size and @behind <= @seam + guess.size
  claim @kept == [] and not @is_placed
  claim if old self == Window {} { self == Window {} }
  claim if (old self).covers_all(ledger) { @covers_all(ledger) }
  claim @passed() >= (old self).passed() or is_heard_again(heard, @passed(), guess, max_shift)
  claim every at in (old self).edge()..heard.size {
    if is_taken_up(heard[at], guess, @from) { @edge() <= at }
  }

  @seam = @seam_by_text(heard, guess, max_shift)
  (@kept, @is_placed) = ([], false)

  // A guess that begins with all of the committed texts is taken at its word. If there are none, it
  // can still lack a cut word.
  is_after_nothing = ledger.entries.is_empty() and @behind == 0
  if @is_whole(ledger) and ledger.is_confirmed_by(guess) and not is_after_nothing { return }

  if (@seam_by_place(ledger, heard, guess) else @seam_by_time(ledger, heard, guess, max_shift))
      is some(seam) {
    @seam = seam
    @behind = min(@behind, seam)
  } else if @seam >= @behind {
    @seam = @seam_after_cut_words(ledger, heard, guess, max_shift)
  }
}

// Whether the latest guess stands for every token that isn't closed.
pub fn Window.is_whole(self, ledger: Ledger) -> Bool {
  @seam == 0 and ledger.forgotten == @closed_words
}

// The seam usually follows all that's behind the window, but a recognizer often hears the last few
// of those tokens again, a little later. They can be much later, if the next one has moved along.
fn Window.seam_by_text(self, heard: [Token], guess: [Token], max_shift: Duration) -> Size {
  proved require @seam <= heard.size and @behind <= heard.size
  claim result <= max(@seam, @behind) and @behind <= result + guess.size
  claim result >= @passed() or is_heard_again(heard, result, guess, max_shift)

  if have_same_texts(guess, heard[@seam..]) { return @seam }
  first = guess.first() else return @behind

  // The first token inside the window competes too, so that "no no" can be cut in the middle.
  var seam = @behind, nearest: Duration? = none
  for at, token in heard.first_items(@behind + 1) {
    distance = token.distance_to(first)
    has_moved_along = at < @behind < heard.size and begins_with(guess, heard[at..@behind + 1])
    is_echo = token.could_be(first, max_shift) and begins_with(guess, heard[at..@behind])
    if distance <= (nearest else distance) and (is_echo or has_moved_along) {
      (seam, nearest) = (at, distance)
    }
  }

  seam
}

// Text misplaces the seam when the guess's first word is a respelling. Returns a better seam, if
// the places of the words show one.
fn Window.seam_by_place(self, ledger: Ledger, heard: [Token], guess: [Token]) -> Size? {
  claim if result is some(seam) { seam <= max(@seam, @behind) }
  claim if result is some(seam) { seam < heard.size and begins_in_time_of(heard[seam], guess) }

  for at in 0..=max(@seam, @behind) {
    if at == @seam or not is_in_place_from(at, ledger, heard, guess) { continue }
    has_only_moved = @seam < at and begins_with(guess, heard[@seam..])
    if has_only_moved or is_in_place_from(@seam, ledger, heard, guess) { return none }
    return at
  }

  none
}

// A token before the seam isn't kept if the guess begins by hearing it again, under any spelling. A
// scrap of a cut word's end doesn't show that by itself.
fn Window.seam_by_time(
  self,
  ledger: Ledger,
  heard: [Token],
  guess: [Token],
  max_shift: Duration,
) -> Size? {
  proved require @seam <= heard.size
  claim if result is some(seam) {
    seam < @seam and is_heard_again(heard, seam, guess, max_shift)
  }

  first = try guess.first()
  if @seam == 0 { return none }
  shift = shift_at(@seam, heard, guess, max_shift)
  placed = first.moved_by(-shift)
  if heard.get(@seam) is some(next) and next.is_like(first) and next.is_in_time_of(placed) {
    return none
  }

  if is_in_place_from(@seam, ledger, heard, guess) { return none }

  for at, was in heard[..@seam] {
    // Something may have been inserted before it.
    if was.end >= placed.start
        and guess.any(each => each.is_in_time_of(was) and each.is_like(was)) {
      return at
    }

    if not was.is_in_time_of(placed) { continue }
    if shift <= max_shift and was.could_be(first, max_shift) { return at }
    if was.is_in_time_of(first) and (was.has_place_of(placed) or placed.start <= was.middle()) {
      return at
    }
  }

  none
}

// So many words are enough to outvote a few that were misheard.
const shift_voters = 7

// How far a guess that begins at about heard[at] has moved. Unless it plainly begins just there,
// that's the median of how far its first words are from the nearest equal ones.
fn shift_at(at: Size, heard: [Token], guess: [Token], max_shift: Duration) -> Duration {
  if at < heard.size and begins_with(guess, heard[at..].first_items(3)) {
    return heard[at].shift_to(guess[0])
  }

  keys = heard.map(token => token.key())
  var shifts = List<Duration>()
  for token in guess.first_items(min(heard.size - at + 1, shift_voters)) {
    key = token.key()
    var nearest: Duration? = none
    for i, was in heard {
      if keys[i] != key or (i < at and not was.is_near(token, max_shift)) { continue }
      shift = was.shift_to(token)
      if shift.abs() <= (nearest else shift).abs() { nearest = shift }
    }

    if nearest is some(shift) { shifts.push(shift) }
  }

  if shifts.is_empty() { return 0s }
  shifts.sort()
  0s.clamp(shifts[(shifts.size - 1) / 2], shifts[shifts.size / 2])
}

// Whether the guess begins with heard[at..], changed only by respelling committed words.
fn is_in_place_from(at: Size, ledger: Ledger, heard: [Token], guess: [Token]) -> Bool {
  was = heard.get(at) else return false
  if guess.size < heard.size - at or not guess[0].is_in_time_of(was) { return false }

  open = ledger.heard_size()
  if anchor.only_respells(guess, heard[at..], open - at) { return true }

  joined = heard[..at] + guess
  tentative = heard[open..].map(token => Known { token, is_committed: false })
  (every i in open..heard.size { anchor.is_in_place(heard[i], joined[i]) })
    and anchor.is_respelled_in_place(joined, at, ledger, tentative)
}

// The seam goes after the words that the window has cut, and of which the guess shows nothing. The
// recognizer no longer hears all of such a word, so its absence isn't a deletion.
fn Window.seam_after_cut_words(
  self,
  ledger: Ledger,
  heard: [Token],
  guess: [Token],
  max_shift: Duration,
) -> Size {
  proved require @seam <= heard.size
  claim @seam <= result <= heard.size and (result == @seam or @reached_words > ledger.forgotten)
  claim every at in @seam..heard.size {
    if begins_in_time_of(heard[at], guess) { result <= at }
  }

  var at: Size = 0
  for entry in ledger.entries.first_items(max(@reached_words - ledger.forgotten, 0)) {
    for i in 0..entry.reading.size {
      token = heard[at]

      // The window may have cut only something that was inserted before the word. Nor is a part
      // out of hearing if the guess begins before it.
      is_in_hearing = i > 0
        and token.start >= @from
        and (token.is_like(entry.token)
          or (guess.first() is some(first) and first.end <= token.middle()))
      if at >= @seam
          and (is_in_hearing or @is_still_heard(entry.token, heard, at, guess, max_shift)) {
        return at
      }

      at += 1
    }
  }

  for word in heard[at..].first_items(@tentative_reached(ledger)) {
    if at >= @seam and @is_still_heard(word, heard, at, guess, max_shift) { return at }
    at += 1
  }

  max(at, @seam)
}

// Whether the guess has anything in the time of heard[at], or has that word at another time, either
// as it was heard or as it was committed.
fn Window.is_still_heard(
  self,
  committed: Token,
  heard: [Token],
  at: Size,
  guess: [Token],
  max_shift: Duration,
) -> Bool {
  word = heard[at]
  if guess.any(each => each.is_in_time_of(word)) { return true }
  found = guess.find_where(each => each.is_like(word) or each.is_like(committed)) else return false

  // It has moved if the words around it have moved along with it. If it's cut, it needs the next
  // one to move far.
  is_too_late = word.start - @from <= place_tolerance and guess[found].start - word.end > max_shift
  later = heard[at + 1..]
  has_same_lead = found <= at and begins_with(guess, heard[at - found..at])
  along = common_size(guess[found..], heard[at..])
  if has_same_lead
      and along > common_size(guess[found..], later)
      and (along > 1 or not is_too_late) {
    return true
  }

  // Otherwise it's another word if it's far away, or if the guess has already got to a later one.
  guess[found].is_near(word, max_shift)
    and not guess[..found + 1].any(
      each => later.any(was => each.has_place_of(was) and each.resembles(was))
    )
}

// How many tokens at the front of two lists are alike.
fn common_size(a: [Token], b: [Token]) -> Size {
  var size: Size = 0
  while size < min(a.size, b.size) and a[size].is_like(b[size]) { size += 1 }
  size
}

// How many of the remembered tokens the window has passed, and the latest guess hasn't heard again.
pub spec fn Window.passed(self) -> Int { min(@seam, @behind) }

// The remembered tokens from here on are the latest guess's own, and aren't behind the window.
pub spec fn Window.edge(self) -> Int { max(@seam, @behind) }

// Whether a guess stands for all the remembered tokens, as it does from 0s and within a segment.
pub spec fn Window.covers_all(self, ledger: Ledger) -> Bool {
  @seam == 0 and @kept == [] and @behind == 0 and @reached_words <= ledger.forgotten
}

// How many tokens are passed if the window moves to `from`, when `behind` of them are already.
pub spec fn passed_by(from: Duration, heard: [Token], behind: Int) -> Int {
  if not 0 <= behind <= heard.size { return behind }
  rest = heard[behind..]
  behind + (rest.find_where(each => each.start > from or each.end > from) else rest.size)
}

// No fewer are passed if the first `gone` tokens are dropped beforehand.
pub proof fn passing_goes_on(from: Duration, heard: [Token], behind: Int, gone: Int) {
  require 0 <= behind <= heard.size and 0 <= gone <= heard.size
  claim gone + passed_by(from, heard[gone..], max(behind - gone, 0))
    >= passed_by(from, heard, behind)
}

spec fn begins_in_time_of(was: Token, guess: [Token]) -> Bool {
  guess.size > 0 and guess[0].is_in_time_of(was)
}

// Whether the guess begins in the time of heard[at], or with the same word nearby, or at any time
// with that word and the next. Or else it has that word in its own time.
pub spec fn is_heard_again(heard: [Token], at: Int, guess: [Token], max_shift: Duration) -> Bool {
  0 <= at < heard.size
    and guess.size > 0
    and (begins_in_time_of(heard[at], guess)
      or heard[at].could_be(guess[0], max_shift)
      or (any each in guess { each.is_like(heard[at]) and each.is_in_time_of(heard[at]) })
      or (at + 1 < heard.size
        and guess.size > 1
        and guess[0].is_like(heard[at])
        and guess[1].is_like(heard[at + 1])))
}

// Whether the guess begins with an earlier token that's mostly inside the window, unchanged.
pub spec fn is_taken_up(was: Token, guess: [Token], from: Duration) -> Bool {
  guess.size > 0
    and guess[0].is_unchanged_from(was)
    and was.middle() > from
    and guess[0].start < was.end
    and was.start < guess[0].end
}

// The text without the tokens at these positions, which rise.
pub spec fn without(text: [Token], kept: [Size]) -> [Token] {
  last = kept.last() else return text
  if last >= text.size { return [] }
  without(text[..last], kept[..kept.size - 1]) + text[last + 1..]
}
