// Joins a guess that covers only the later part of the input to what was heard before it.

import ./token { Token, have_same_texts }

// Guesses cover the input from the time `from`. The first `behind` of the tokens that are
// remembered come before that, and the latest guess began after the first `seam` of them.
pub data Window { from: Duration = 0s, behind: Size = 0, seam: Size = 0 }

// Moves the start to `from`, where `guess` begins.
pub fn Window.advance(
  edit self,
  heard: [Token],
  guess: [Token],
  from: Duration,
  max_shift: Duration,
) {
  claim @from == from
    and @seam == old @seam
    and old @behind <= @behind <= max(old @behind, heard.size)

  @from = from

  // A token that the start cuts in two goes with its larger part.
  while @behind < heard.size and heard[@behind].middle() <= from { @behind += 1 }

  // Tokens that seemed to be just inside were really outside, if the guess begins right after them.
  first = guess.first() else return
  for at in @behind..heard.size {
    if heard[at].could_be(first, max_shift) {
      @behind = at
      return
    }

    if heard[at].start >= from + max_shift { return }
  }
}

// Returns how many of the tokens heard so far come before the guess. That's usually all that are
// behind the window, but a recognizer often hears the last few of them again, a little later.
pub fn Window.seam_with(self, heard: [Token], guess: [Token], max_shift: Duration) -> Size {
  proved require @seam <= @behind <= heard.size
  claim result <= @behind <= result + guess.size

  if have_same_texts(guess, heard[@seam..]) { return @seam }
  first = guess.first() else return @behind

  // The first token inside the window competes too, so that "no no" can be cut in the middle.
  var seam = @behind, nearest: Duration? = none
  for at, token in heard.first_items(@behind + 1) {
    distance = token.distance_to(first)
    if distance <= (nearest else distance)
        and token.could_be(first, max_shift)
        and begins_with(guess, heard[at..@behind]) {
      (seam, nearest) = (at, distance)
    }
  }

  seam
}

fn begins_with(guess: [Token], echo: [Token]) -> Bool {
  echo.size <= guess.size and every i in 0..echo.size { guess[i].is_like(echo[i]) }
}
