// Joins a guess that covers only the later part of the input to what was heard before it.

import ./token { Token, have_same_texts }

// Guesses cover the input from the time `from`. The first `behind` of the tokens that are
// remembered come before that, and the latest guess began after the first `seam` of them.
pub data Window { from: Duration = 0s, behind: Size = 0, seam: Size = 0 }

// A token that the new start cuts in two goes with its larger part.
pub fn Window.advance(edit self, heard: [Token], from: Duration) {
  @from = from
  while @behind < heard.size and heard[@behind].middle() <= from { @behind += 1 }
}

// Returns how many of the tokens heard so far come before the guess. That's usually all that are
// behind the window, but a recognizer often hears the last few of them again, a little later.
pub fn Window.seam_with(self, heard: [Token], guess: [Token], max_shift: Duration) -> Size {
  if have_same_texts(guess, heard[@seam..]) { return @seam }
  first = guess.first() else return @behind

  // The first token inside the window competes too, so that "no no" can be cut in the middle.
  var seam = @behind, nearest: Duration? = none
  for at, token in heard.first_items(@behind + 1) {
    distance = token.distance_to(first)
    if token.gap_to(first) < max_shift
        and distance <= (nearest else distance)
        and token.key() == first.key()
        and begins_with(guess, heard[at..@behind]) {
      (seam, nearest) = (at, distance)
    }
  }

  seam
}

fn begins_with(guess: [Token], echo: [Token]) -> Bool {
  echo.size <= guess.size and every i in 0..echo.size { guess[i].key() == echo[i].key() }
}
