// Joins a guess that covers only the later part of the input to what was heard before it.

import ./ledger { Ledger }
import ./token { Token, have_same_texts }

// Guesses cover the input from the time `from`. The first `behind` of the tokens that are
// remembered come before that, and the latest guess began after the first `seam` of them.
// `from` has moved past the starts of the first `reached` of all the committed tokens.
pub data Window { from: Duration = 0s, behind: Size = 0, seam: Size = 0, reached: Size = 0 }

// Moves the start to `from`, where `guess` begins.
pub fn Window.advance(
  edit self,
  ledger: Ledger,
  heard: [Token],
  guess: [Token],
  from: Duration,
  max_shift: Duration,
) {
  claim @from == from
    and @seam == old @seam
    and old @behind <= @behind <= max(old @behind, heard.size)

  @from = from
  if ledger.entries.find_last_where(entry => (entry.reading.first()?.start else from) < from)
      is some(last) {
    @reached = max(@reached, ledger.forgotten + last + 1)
  }

  // A token that the start cuts in two goes with its larger part.
  while @behind < heard.size and heard[@behind].middle() <= from { @behind += 1 }

  // Tokens that seemed to be just inside were really outside, if the guess begins right after them.
  first = guess.first() else return
  for at in @behind..heard.size {
    if heard[at].could_be(first, max_shift) {
      @behind = at
      return
    }

    if heard[at].start >= from + max_shift { return }
  }
}

// Returns how many of the tokens heard so far come before the guess. That's usually all that are
// behind the window, but a recognizer often hears the last few of them again, a little later.
pub fn Window.seam_with(self, heard: [Token], guess: [Token], max_shift: Duration) -> Size {
  proved require @seam <= heard.size and @behind <= heard.size
  claim result <= max(@seam, @behind) and @behind <= result + guess.size

  if have_same_texts(guess, heard[@seam..]) { return @seam }
  first = guess.first() else return @behind

  // The first token inside the window competes too, so that "no no" can be cut in the middle.
  var seam = @behind, nearest: Duration? = none
  for at, token in heard.first_items(@behind + 1) {
    distance = token.distance_to(first)
    if distance <= (nearest else distance)
        and token.could_be(first, max_shift)
        and begins_with(guess, heard[at..@behind]) {
      (seam, nearest) = (at, distance)
    }
  }

  seam
}

// Moves the seam past the committed words that the window has cut, and of which the guess shows
// nothing. The recognizer no longer hears all of such a word, so its absence isn't a deletion.
pub fn Window.skip_cut_words(
  self,
  seam: Size,
  ledger: Ledger,
  heard: [Token],
  guess: [Token],
  max_shift: Duration,
) -> Size {
  proved require seam <= heard.size
  claim seam <= result <= heard.size and (result == seam or @reached > 0)

  if seam < @behind or (seam == 0 and ledger.is_confirmed_by(guess)) { return seam }

  var at: Size = 0
  for entry in ledger.entries.first_items(max(@reached - ledger.forgotten, 0)) {
    for i in 0..entry.reading.size {
      token = heard[at]

      // The window may have cut only something that was inserted before the word.
      is_whole = i > 0 and token.start >= @from and token.is_like(entry.token)
      if at >= seam and (is_whole or is_still_heard(entry.token, heard, at, guess, max_shift)) {
        return at
      }

      at += 1
    }
  }

  max(at, seam)
}

// Whether the guess has anything in the time of heard[at], or has that word at another time, either
// as it was heard or as it was committed.
fn is_still_heard(
  committed: Token,
  heard: [Token],
  at: Size,
  guess: [Token],
  max_shift: Duration,
) -> Bool {
  word = heard[at]
  if guess.any(each => each.is_in_time_of(word)) { return true }
  found = guess.find_where(each => each.is_like(word) or each.is_like(committed)) else return false

  // It has moved, however far, if the words around it have moved along with it.
  later = heard[at + 1..]
  has_same_lead = found <= at and begins_with(guess, heard[at - found..at])
  if has_same_lead
      and common_size(guess[found..], heard[at..]) > common_size(guess[found..], later) {
    return true
  }

  // Otherwise it's another word if it's far away, or if the guess has already got to a later one.
  guess[found].is_near(word, max_shift)
    and not guess[..found + 1].any(
      each => later.any(was => each.has_place_of(was) and each.resembles(was))
    )
}

// How many tokens at the front of two lists are alike.
fn common_size(a: [Token], b: [Token]) -> Size {
  var size: Size = 0
  while size < min(a.size, b.size) and a[size].is_like(b[size]) { size += 1 }
  size
}

fn begins_with(guess: [Token], echo: [Token]) -> Bool {
  echo.size <= guess.size and every i in 0..echo.size { guess[i].is_like(echo[i]) }
}
