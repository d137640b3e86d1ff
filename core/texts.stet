// Joins a guess by its texts. That keeps the old text as far as a seam, and puts the whole guess
// after it, so all that's to be found is the seam. The words' times only adjust it.

import ./align { Known }
import ./anchor
import ./cuts
import ./ledger { Ledger }
import ./plain { begins_unmistakably }
import ./token { Token, begins_with, have_same_texts }
import ./window { Window, is_taken_up, shift_at }

// Sets the seam to how many of the tokens heard so far come before the guess.
pub fn set_seam(
  edit window: Window,
  ledger: Ledger,
  heard: [Token],
  guess: [Token],
  max_shift: Duration,
) {
  proved require window.seam <= heard.size and window.behind <= heard.size and max_shift >= 0s
  claim window.from == (old window).from
    and window.seam <= heard.size
    and window.behind <= window.seam + guess.size
  claim window.kept == [] and not window.is_placed()
  claim if old window == Window {} { window == Window {} }
  claim if (old window).covers_all(ledger) { window.covers_all(ledger) }
  claim window.passed() >= (old window).passed()
    or is_heard_again(heard, window.passed(), guess, max_shift)
  claim every at in (old window).edge()..heard.size {
    if is_taken_up(heard[at], guess, window.from) { window.edge() <= at }
  }

  claim every first in 0..heard.size {
    if takes_up_all(heard, first, guess) and first <= (old window).passed() { window.seam == first }
  }

  window.seam = seam_by_text(window, heard, guess, max_shift)
  (window.kept, window.way) = ([], :texts)

  // A guess that begins with all of the committed texts is taken at its word. If there are none, it
  // can still lack a cut word.
  is_after_nothing = ledger.entries.is_empty() and window.behind == 0
  if window.is_whole(ledger) and ledger.is_confirmed_by(guess) and not is_after_nothing { return }

  if (seam_by_place(window, ledger, heard, guess)
        else seam_by_time(window, ledger, heard, guess, max_shift))
      is some(seam) {
    window.seam = seam
    window.behind = min(window.behind, seam)
  } else if window.seam >= window.behind {
    window.seam = seam_after_cut_words(window, ledger, heard, guess, max_shift)
  }
}

// The seam usually follows all that's behind the window, but a recognizer often hears the last few
// of those tokens again, a little later. They can be much later, if the next one has moved along.
fn seam_by_text(window: Window, heard: [Token], guess: [Token], max_shift: Duration) -> Size {
  proved require window.seam <= heard.size and window.behind <= heard.size
  claim result <= max(window.seam, window.behind) and window.behind <= result + guess.size
  claim result >= window.passed() or is_heard_again(heard, result, guess, max_shift)

  claim every at in 0..heard.size {
    if takes_up_all(heard, at, guess) and at <= window.passed() and max_shift >= 0s { result == at }
  }

  if have_same_texts(guess, heard[window.seam..]) { return window.seam }
  first = guess.first() else return window.behind

  // The first token inside the window competes too, so that "no no" can be cut in the middle.
  var seam = window.behind, nearest: Duration? = none
  for at, token in heard.first_items(window.behind + 1) {
    invariant every own in 0..heard.size {
      if takes_up_all(heard, own, guess) and own <= window.behind and max_shift >= 0s {
        if own < at {
          seam == own and nearest == heard[own].distance_to(first)
        } else {
          (nearest else heard[own].distance_to(first)) >= heard[own].distance_to(first)
        }
      }
    }

    distance = token.distance_to(first)
    has_moved_along =
      at < window.behind < heard.size and begins_with(guess, heard[at..window.behind + 1])
    is_echo = token.could_be(first, max_shift) and begins_with(guess, heard[at..window.behind])
    if distance <= (nearest else distance) and (is_echo or has_moved_along) {
      (seam, nearest) = (at, distance)
    }
  }

  seam
}

// Text misplaces the seam when the guess's first word is a respelling. Returns a better seam, if
// the places of the words show one.
fn seam_by_place(window: Window, ledger: Ledger, heard: [Token], guess: [Token]) -> Size? {
  claim if result is some(seam) { seam <= max(window.seam, window.behind) }
  claim if result is some(seam) { seam < heard.size and begins_in_time_of(heard[seam], guess) }

  claim result != window.seam

  for at in 0..=max(window.seam, window.behind) {
    if at == window.seam or not is_in_place_from(at, ledger, heard, guess) { continue }
    has_only_moved = window.seam < at and begins_with(guess, heard[window.seam..])
    if has_only_moved or is_in_place_from(window.seam, ledger, heard, guess) { return none }
    return at
  }

  none
}

// Whether the guess begins with heard[at..], changed only by respelling committed words.
fn is_in_place_from(at: Size, ledger: Ledger, heard: [Token], guess: [Token]) -> Bool {
  was = heard.get(at) else return false
  if guess.size < heard.size - at or not guess[0].is_in_time_of(was) { return false }

  open = ledger.heard_size()
  if anchor.only_respells(guess, heard[at..], open - at) { return true }

  joined = heard[..at] + guess
  tentative = heard[open..].map(token => Known { token, is_committed: false })
  (every i in open..heard.size { anchor.is_in_place(heard[i], joined[i]) })
    and anchor.is_respelled_in_place(joined, at, ledger, tentative)
}

// A token before the seam isn't kept if the guess begins by hearing it again, under any spelling. A
// scrap of a cut word's end doesn't show that by itwindow.
fn seam_by_time(
  window: Window,
  ledger: Ledger,
  heard: [Token],
  guess: [Token],
  max_shift: Duration,
) -> Size? {
  proved require window.seam <= heard.size
  claim if result is some(seam) {
    seam < window.seam and is_heard_again(heard, seam, guess, max_shift)
  }

  claim if takes_up_all(heard, window.seam, guess) { result is none }

  first = try guess.first()
  if window.seam == 0 { return none }
  shift = shift_at(window.seam, heard, guess, max_shift)
  placed = first.moved_by(-shift)
  if heard.get(window.seam) is some(next) and next.is_like(first) and next.is_in_time_of(placed) {
    return none
  }

  if is_in_place_from(window.seam, ledger, heard, guess) { return none }

  for at, was in heard[..window.seam] {
    // Something may have been inserted before it.
    if was.end >= placed.start
        and guess.any(each => each.is_in_time_of(was) and each.is_like(was)) {
      return at
    }

    if not was.is_in_time_of(placed) { continue }
    if shift <= max_shift and was.could_be(first, max_shift) { return at }
    if was.is_in_time_of(first) and (was.has_place_of(placed) or placed.start <= was.middle()) {
      return at
    }
  }

  none
}

// The seam goes after the words that the window has cut, and of which the guess shows nothing. The
// recognizer no longer hears all of such a word, so its absence isn't a deletion.
fn seam_after_cut_words(
  window: Window,
  ledger: Ledger,
  heard: [Token],
  guess: [Token],
  max_shift: Duration,
) -> Size {
  proved require window.seam <= heard.size
  claim window.seam <= result <= heard.size
    and (result == window.seam or window.reached_words > ledger.forgotten)
  claim every at in window.seam..heard.size {
    if begins_in_time_of(heard[at], guess) { result <= at }
  }

  var at: Size = 0
  for entry in ledger.entries.first_items(max(window.reached_words - ledger.forgotten, 0)) {
    for i in 0..entry.reading.size {
      token = heard[at]

      // The window may have cut only something that was inserted before the word. Nor is a part
      // out of hearing if the guess begins before it.
      is_in_hearing = i > 0
        and token.start >= window.from
        and (token.is_like(entry.token)
          or (guess.first() is some(first) and first.end <= token.middle()))
      if at >= window.seam
          and (is_in_hearing or is_still_heard(window, entry.token, heard, at, guess, max_shift)) {
        return at
      }

      at += 1
    }
  }

  for word in heard[at..].first_items(window.tentative_reached(ledger)) {
    if at >= window.seam and is_still_heard(window, word, heard, at, guess, max_shift) { return at }
    at += 1
  }

  max(at, window.seam)
}

// Whether the guess has anything in the time of heard[at], or has that word at another time, either
// as it was heard or as it was committed.
fn is_still_heard(
  window: Window,
  committed: Token,
  heard: [Token],
  at: Size,
  guess: [Token],
  max_shift: Duration,
) -> Bool {
  word = heard[at]
  if guess.any(each => each.is_in_time_of(word)) { return true }
  found = guess.find_where(each => each.is_like(word) or each.is_like(committed)) else return false

  // It has moved if the words around it have moved along with it. If it's cut, it needs the next
  // one to move far.
  is_too_late =
    cuts.may_be_cut(word.start, window.from) and guess[found].start - word.end > max_shift
  later = heard[at + 1..]
  has_same_lead = found <= at and begins_with(guess, heard[at - found..at])
  along = common_size(guess[found..], heard[at..])
  if has_same_lead
      and along > common_size(guess[found..], later)
      and (along > 1 or not is_too_late) {
    return true
  }

  // Otherwise it's another word if it's far away, or if the guess has already got to a later one.
  guess[found].is_near(word, max_shift)
    and not guess[..found + 1].any(
      each => later.any(was => each.has_place_of(was) and each.resembles(was))
    )
}

// How many tokens at the front of two lists are alike.
fn common_size(a: [Token], b: [Token]) -> Size {
  var size: Size = 0
  while size < min(a.size, b.size) and a[size].is_like(b[size]) { size += 1 }
  size
}

spec fn begins_in_time_of(was: Token, guess: [Token]) -> Bool {
  guess.size > 0 and guess[0].is_in_time_of(was)
}

// Whether the guess begins in the time of heard[at], or with the same word nearby, or at any time
// with that word and the next. Or else it has that word in its own time.
pub spec fn is_heard_again(heard: [Token], at: Int, guess: [Token], max_shift: Duration) -> Bool {
  0 <= at < heard.size
    and guess.size > 0
    and (begins_in_time_of(heard[at], guess)
      or heard[at].could_be(guess[0], max_shift)
      or (any each in guess { each.is_like(heard[at]) and each.is_in_time_of(heard[at]) })
      or (at + 1 < heard.size
        and guess.size > 1
        and guess[0].is_like(heard[at])
        and guess[1].is_like(heard[at + 1])))
}

// Whether the guess plainly begins at heard[first], and has the texts of all from there on.
pub spec fn takes_up_all(heard: [Token], first: Int, guess: [Token]) -> Bool {
  begins_unmistakably(heard, first, guess)
    and guess[0].is_unchanged_from(heard[first])
    and heard.size - first <= guess.size
    and every at in first..heard.size { guess[at - first].text == heard[at].text }
}
