// Finds the earlier tokens in a window's guess by their places. Text alone can't tell equal words
// apart, and so mixes them up where `from` cuts one.

import ./ledger { Entry }
import ./token { Token, place_tolerance }
import ./window { Window }

// The new text, of which the first `seam` tokens are kept from before the guess.
pub data Placed {
  text: List<Token>,
  seam: Size,
  // Where in the text each of the first tokens of the old one is, if it's still there. They end
  // with a whole reading, and the later ones have yet to be looked for.
  places: List<Size?>,
  // The first token that the guess has in an old one's place. No later token is a word that `from`
  // has reached, unless it's in that word's own time.
  steady_from: Size,
}

// What a window's guess is compared with.
pub data Earlier {
  window: Window,
  entries: [Entry],
  // The text, which has the entries' readings and then the tentative tokens.
  heard: [Token],
  // Which of those `from` cuts, and which came from the last guess.
  are_cut: List<Bool>,
  are_latest: [Bool],
  // How many of the first tokens stay if the guess has nothing of them.
  staying: Size,
}

// Whether `from` cuts a word. One that ends at about `from` is as good as cut, if this guess begins
// with it or an earlier one of this window did.
fn Earlier.is_any_cut(self, guess: [Token]) -> Bool {
  from = @window.from
  @are_cut.has(true)
    or @entries.any(entry => entry.heard_from < from < entry.heard_until)
    or (guess.first() is some(first) and first.end - from <= place_tolerance)
    or (@heard.get(min(@window.seam, @window.behind)) is some(first) and first.start < from)
}

// Places a guess that hasn't moved, if `from` cuts a word. It hasn't if it has all that the last
// one had inside the window, unchanged.
pub fn Earlier.place_unmoved(self, guess: [Token], max_shift: Duration) -> Placed? {
  if not @is_any_cut(guess) { return none }

  inside = List
    .filled_by(@heard.size, at => Size(at))
    .filter(at => @are_latest[at] and @heard[at].start >= @window.from)

  // A cut word that was heard from the window's start only seems to be inside it.
  uncut = inside.filter(at => not @are_cut[at])
  partners = try (find_unchanged(@heard, inside, guess) else find_unchanged(@heard, uncut, guess))
  @place(partners, @heard.size, guess, max_shift)
}

// Places just the words that `from` has reached, in a guess that may have moved.
pub fn Earlier.place_reached(self, guess: [Token], max_shift: Duration) -> Placed {
  last = @heard.find_last_where(each => each.start < @window.from) else -1
  least = max(@staying, max(last, @are_cut.find_last_where(is_cut => is_cut) else -1) + 1)
  var size: Size = 0
  for entry in @entries {
    if size < least { size += entry.reading.size }
  }

  @place(List.filled<Size?>(@heard.size, none), max(size, least), guess, max_shift)
}

// Where the guess has the tokens of `heard` that are at these positions. That's none unless there
// are some, and it has them all, in order and unchanged.
fn find_unchanged(heard: [Token], positions: [Size], guess: [Token]) -> List<Size?>? {
  if positions.is_empty() { return none }

  var earliest = List<Size>()
  for at in positions {
    start = if earliest.last() is some(last) { last + 1 } else { 0 }
    earliest.push(start + try guess[start..].find_where(each => is_unchanged(heard[at], each)))
  }

  // Short tokens can be within 50 ms of each other, so the nearest of those that are free is taken.
  var partners = List.filled<Size?>(heard.size, none), stop = guess.size
  for i, at in reverse positions {
    was = heard[at]
    nearest = guess[earliest[i]..stop].find_min_by(
      each => (not is_unchanged(was, each), each.distance_to(was))
    )
    stop = earliest[i] + (nearest else panic("its earliest partner is free"))
    partners[at] = stop
  }

  partners
}

fn is_unchanged(was: Token, token: Token) -> Bool {
  token.text == was.text and token.has_place_of(was)
}

// Finds partners in the guess for the rest of the first `size` tokens, by the surest signs first. A
// token that has the place of a later one isn't among them.
fn Earlier.place(
  self,
  take partners: List<Size?>,
  size: Size,
  guess: [Token],
  max_shift: Duration,
) -> Placed {
  Earlier { heard, staying, .. } = self
  from = @window.from
  pair_up(edit partners, guess.size, (at, i) => is_in_own_place(heard[at], guess[i], from))
  pair_up(edit partners, guess.size, (at, i) => guess[i].has_place_of(heard[at]))
  steady_from = partners.filter_map(partner => partner).first() else guess.size

  committed = @entries.flat_map(entry => List.filled(entry.reading.size, entry.token))
  pair_up(edit partners, guess.size, (at, i) => {
    at < size
      and guess[i].is_in_time_of(heard[at])
      and (guess[i].is_like(heard[at])
        or (committed.get(at) is some(word) and guess[i].is_like(word)))
  })

  pair_up(edit partners, guess.size, (at, i) => {
    at < size
      and (i < steady_from or heard[at].start >= from)
      and has_slipped(heard[at..], guess[i..], from, max_shift)
  })

  pair_up(
    edit partners,
    guess.size,
    (at, i) => at < size and is_respelling(heard[at], guess[i], from),
  )

  seam = partners[..staying].find_where(partner => partner is not none) else staying
  Placed {
    text: heard[..seam] + guess,
    seam,
    places: List.filled_by(size, at => {
      if at < seam { some(Size(at)) } else { partners[at].map(i => Size(seam + i)) }
    }),
    steady_from: seam + steady_from,
  }
}

// Pairs each token of the guess that has no partner with the first old one that matches it, among
// those that keep the pairs in order.
fn pair_up(edit partners: List<Size?>, guess_size: Size, matches: fn(Size, Size) -> Bool) {
  var start: Size = 0, stop = next_paired(partners, 0)
  for i in 0..guess_size {
    if stop < partners.size and partners[stop] == i {
      start = stop + 1
      stop = next_paired(partners, start)
      continue
    }

    for at in start..stop {
      if matches(at, i) {
        partners[at] = i
        start = at + 1
        break
      }
    }
  }
}

fn next_paired(partners: [Size?], start: Size) -> Size {
  start
    + (partners[start..].find_where(partner => partner is not none) else (partners.size - start))
}

// Whether it's the same word, in the place of all of it or of what the window has left of it.
fn is_in_own_place(was: Token, token: Token, from: Duration) -> Bool {
  is_its_rest = was.start < from <= was.end
    and (token.start - from).abs() <= place_tolerance
    and (token.end - was.end).abs() <= place_tolerance
  (is_its_rest or token.has_place_of(was)) and token.is_like(was)
}

// Whether the guess begins with heard[0], nearby. If that's behind the window, and so is the next
// word, they have to come back together.
fn has_slipped(heard: [Token], guess: [Token], from: Duration, max_shift: Duration) -> Bool {
  heard[0].could_be(guess[0], max_shift)
    and if heard.get(1) is some(next) and max(heard[0].middle(), next.middle()) <= from {
      guess.get(1) is some(token) and token.is_like(next)
    } else {
      true
    }
}

// What the window hears of a word that's mostly behind it doesn't show that it has been respelled.
fn is_respelling(was: Token, token: Token, from: Duration) -> Bool {
  token.is_in_time_of(was)
    and (was.middle() > from or token.start <= was.middle() or token.start < from < was.end)
}
