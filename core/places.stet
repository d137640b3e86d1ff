// Joins a window's guess by its places. That pairs old tokens with those of the guess, and weaves
// the ones that stay back in among them. joining.stet says when it's used.

import ./align { are_in_order }
import ./anchor
import ./cuts
import ./ledger { Entry }
import ./pairing { are_in_line, are_one_for_one, pair_up }
import ./plain { has_window_unchanged }
import ./token { Token, begins_with, have_same_texts, place_tolerance }
import ./window { Window, is_taken_up, without }

// The new text, of which the first `seam` tokens are kept from before the guess.
pub data Placed {
  text: List<Token>,
  seam: Size,
  // The positions of any others that are kept.
  kept: List<Size>,
  // Where in the text each of the first tokens of the old one is, if it's still there. They end
  // with a whole reading, and the later ones have yet to be looked for.
  places: List<Size?>,
  // The first token that the guess has in an old one's place. No later token is a word that `from`
  // has reached, unless it's in that word's own time.
  steady_from: Size,
}

// What a window's guess is compared with.
pub data Earlier {
  window: Window,
  entries: [Entry],
  // The text, which has the entries' readings and then the tentative tokens.
  heard: [Token],
  // Which of those `from` cuts, and which came from the last guess.
  are_cut: List<Bool>,
  in_last_guess: [Bool],
  // How many of the first tokens stay if the guess has nothing of them.
  staying: Size,
}

// Places a guess that hasn't moved, if `from` cuts a word. It hasn't if it has all that the last
// one had inside the window, unchanged.
pub fn Earlier.place_unmoved(self, guess: [Token], max_shift: Duration) -> Placed? {
  proved require max_shift >= 0s
  claim if result is some(placed) {
    placed.is_made_of(self, guess, max_shift)
      and placed.follows_places(@heard, guess, @window.from)
      and has_a_place_of(@heard, guess)
  }

  claim if @in_last_guess.size == @heard.size
      and @in_last_guess.last() == true
      and cuts.is_any_cut(@are_cut, @entries, @heard, guess, @window) {
    every first in 0..@heard.size {
      if has_window_unchanged(@heard, first, guess, @window.from) { result is not none }
    }
  }

  // Going by texts could undo what the places of the very same guess showed.
  is_any_cut = cuts.is_any_cut(@are_cut, @entries, @heard, guess, @window)
  if @find_sent_again(guess, may_be_same: is_any_cut or @window.is_placed()) is some(partners) {
    return @place(partners, @heard.size, guess, max_shift)
  }

  if not is_any_cut { return none }

  // A cut word that was heard from the window's start only seems to be inside it.
  from = @window.from
  partners = try (@find_unchanged(at => @heard[at].start >= from and not @are_cut[at], guess)
    else @find_unchanged(at => @heard[at].start >= from, guess))
  @place(partners, @heard.size, guess, max_shift)
}

// Whether keeping just the first `seam` tokens would lose or repeat one, since the old ones don't
// end in order. It doesn't if the guess has moved, and begins with all that are out of order.
pub fn Earlier.is_out_of_order(self, seam: Size, guess: [Token]) -> Bool {
  claim if result { is_any_overtaken(@heard, @window.from) }

  last = @last_overtaken(at => at >= seam or @is_still_in_place(at, guess)) else return false
  is_repeated = any at in 0..seam { @is_still_in_place(at, guess) }
  is_repeated or not has_moved_whole(@heard[seam..last + 1], guess, @window.from)
}

// The position of the last token that starts before the window, and comes after one that ends
// later and is chosen.
fn Earlier.last_overtaken(self, is_chosen: pure fn(Size) -> Bool) -> Size? {
  claim if result is not none { is_any_overtaken(@heard, @window.from) }

  from = @window.from
  var furthest: Duration? = none, last: Size? = none
  for at, was in @heard {
    invariant if furthest is some(time) {
      any k in 0..at { @heard[k].end == time }
    }

    lead = (furthest else was.end) - was.end
    if (was.end <= from and lead > 0s) or (was.start < from and lead > place_tolerance) {
      last = at
    }

    if is_chosen(at) { furthest = max(furthest else was.end, was.end) }
  }

  last
}

// Whether heard[at] reaches the window, and the guess has it in its place. If an earlier guess left
// it there, another word may only have moved into its place, so it has to be the same word.
fn Earlier.is_still_in_place(self, at: Size, guess: [Token]) -> Bool {
  (was, from) = (@heard[at], @window.from)
  from - was.end <= place_tolerance
    and guess.any(
      each => is_in_own_place(was, each, from) or (@in_last_guess[at] and each.has_place_of(was))
    )
}

// Whether the guess begins with these words, and not in the place of any of them.
fn has_moved_whole(words: [Token], guess: [Token], from: Duration) -> Bool {
  begins_with(guess, words) and not words.any(was => is_in_own_place(was, guess[0], from))
}

// Places just the words that `from` has reached, in a guess that may have moved.
pub fn Earlier.place_reached(self, guess: [Token], max_shift: Duration) -> Placed {
  proved require max_shift >= 0s
  claim result.is_made_of(self, guess, max_shift)

  if @find_sent_again(guess, may_be_same: true) is some(partners) {
    return @place(partners, @heard.size, guess, max_shift)
  }

  last = @heard.find_last_where(each => each.start < @window.from) else -1
  least = max(@staying, max(last, @are_cut.find_last_where(is_cut => is_cut) else -1) + 1)
  var size: Size = 0
  for entry in @entries {
    if size < least { size += entry.reading.size }
  }

  @place(List.filled<Size?>(@heard.size, none), max(size, least), guess, max_shift)
}

// Where the guess has the last one's tokens, if it only respells a committed word, or is the very
// same and may be.
fn Earlier.find_sent_again(self, guess: [Token], may_be_same: Bool) -> List<Size?>? {
  claim if result is some(partners) {
    @are_in_place(partners, guess) and has_a_place_of(@heard, guess)
  }

  positions = @last_guess_where(_ => true)
  if guess.is_empty() or guess.size != positions.size { return none }

  last = positions.map(at => @heard[at])
  open = @entries.sum(entry => entry.reading.size)

  // Very short tokens are within 50 ms of their neighbors, but don't overlap them.
  is_respelled = (guess[0].start < last[0].end or guess[0].start == last[0].start)
    and anchor.only_respells(guess, last, positions.count(at => at < open))
    and not have_same_texts(guess, last)
  if not (is_respelled or (may_be_same and guess == last)) { return none }

  var partners = List.filled<Size?>(@heard.size, none)
  for i, at in positions {
    // What looks like a respelling can be a word that was kept beside it, and is heard again.
    start = if i == 0 { 0 } else { positions[i - 1] + 1 }
    beside = @heard[start..positions.get(i + 1) else @heard.size]
    again = if guess[i].text == last[i].text {
      none
    } else {
      beside.find_where(was => is_in_own_place(was, guess[i], @window.from))
    }

    partners[if again is some(k) { start + k } else { at }] = i
  }

  partners
}

// Where the guess has those of the last one's tokens whose positions are chosen. That's none unless
// there are some, and it has them all, in order and unchanged.
fn Earlier.find_unchanged(self, is_chosen: pure fn(Size) -> Bool, guess: [Token]) -> List<Size?>? {
  claim if result is some(partners) {
    @are_in_place(partners, guess) and has_a_place_of(@heard, guess)
  }

  spec last = @heard.size - 1
  spec are_inside = every at, was in @heard {
    if is_chosen(at) { was.start >= @window.from }
  }

  claim every first in 0..@heard.size {
    if has_window_unchanged(@heard, first, guess, @window.from)
        and are_inside
        and @in_last_guess.get(last) == true
        and is_chosen(last) {
      result is not none
    }
  }

  positions = @last_guess_where(is_chosen)
  if positions.is_empty() { return none }

  var earliest = List<Size>()
  for i, at in positions {
    invariant earliest.size == i and every k, found in earliest {
      found < guess.size and is_unchanged(@heard[positions[k]], guess[found])
    }

    invariant every first in 0..@heard.size {
      if has_window_unchanged(@heard, first, guess, @window.from) and are_inside and i > 0 {
        earliest[i - 1] <= positions[i - 1] - first
      }
    }

    start = if earliest.last() is some(found) { found + 1 } else { 0 }
    prove every first in 0..@heard.size {
      if has_window_unchanged(@heard, first, guess, @window.from) and are_inside {
        start <= at - first < guess.size
          and is_unchanged(@heard[at], guess[start..][at - first - start])
      }
    }

    earliest.push(start + try guess[start..].find_where(each => is_unchanged(@heard[at], each)))
  }

  // Several tokens can fit, so the nearest that's free is taken. Of several that are just alike,
  // the first ones can be the ends of cut words.
  var partners = List.filled<Size?>(@heard.size, none), stop = guess.size
  for i, at in reverse positions {
    invariant @are_in_place(partners, guess)

    was = @heard[at]
    free = guess[earliest[i]..stop]
    var nearest = free.find_min_by(each => (not is_unchanged(was, each), each.distance_to(was)))
      else panic("its earliest partner is free")
    if free[nearest + 1..].find_last_where(each => each == free[nearest]) is some(later)
        and any k, cut in @heard[..at] { @are_cut[k] and is_in_own_place(cut, was, @window.from) } {
      nearest += later + 1
    }

    stop = earliest[i] + nearest
    partners[at] = stop
  }

  partners
}

fn Earlier.last_guess_where(self, is_chosen: pure fn(Size) -> Bool) -> List<Size> {
  claim every i, at in result {
    at < @heard.size and is_chosen(at) and every k in 0..i { result[k] < at }
  }

  claim every at in 0..@heard.size {
    if @in_last_guess.get(at) == true and is_chosen(at) { result.size > 0 }
  }

  List.filled_by(@heard.size, at => Size(at)).filter(at => @in_last_guess[at] and is_chosen(at))
}

fn is_unchanged(was: Token, token: Token) -> Bool {
  token.text == was.text and token.has_place_of(was)
}

// Finds partners in the guess for the rest of the first `size` tokens, in six passes. The surest
// signs come first, since each pass keeps the order of the pairs that are made. The first three
// look at the later tokens too, so that a token in the place of one of those isn't taken for
// another.
fn Earlier.place(
  self,
  take partners: List<Size?>,
  size: Size,
  guess: [Token],
  max_shift: Duration,
) -> Placed {
  proved require @are_in_place(partners, guess) and max_shift >= 0s
  claim result.is_made_of(self, guess, max_shift)
  claim if size == @heard.size { result.follows_places(@heard, guess, @window.from) }

  (heard, from) = (@heard, @window.from)

  // Most new tokens start too late to be an old one, and needn't be compared with each.
  reach = (heard.max_by(each => each.end)?.end else from) + max(max_shift, place_tolerance)
  near = (guess.find_last_where(each => each.start <= reach) else -1) + 1

  // No token after all those that haven't moved is an old one, unless it has that one's place.
  end = if partners.filter_map(partner => partner).last() is some(last) { last + 1 } else { near }

  @pair_by_place(edit partners, guess, near)
  steady_from = partners.filter_map(partner => partner).first() else guess.size
  prove every first in 0..heard.size {
    if stays_put(heard, first, guess, from) { near >= heard.size - first and steady_from == 0 }
  }

  // 4. The same word, or the one that it corrected, with a new span in its old time.
  pair_up(edit partners, end, (at, i) => {
    at < size
      and guess[i].is_in_time_of(heard[at])
      and (guess[i].is_like(heard[at]) or @was_committed_as(at, guess[i]))
  })

  // 5. The same word, moved by less than max_shift. One from before the window can't have passed
  //    a token that kept its place.
  pair_up(edit partners, end, (at, i) => {
    at < size
      and (i < steady_from or heard[at].start >= from)
      and has_slipped(heard[at..], guess[i..], from, max_shift)
  })

  // 6. A respelling with a new span in the old token's time, which is the weakest sign.
  pair_up(edit partners, end, (at, i) => at < size and is_respelling(heard[..=at], guess[i], from))
  @weave(partners[..size], guess, steady_from)
}

// The first three passes, over the first `near` tokens of the guess. They find those that have kept
// their places.
fn Earlier.pair_by_place(self, edit partners: List<Size?>, guess: [Token], near: Size) {
  proved require @are_in_place(partners, guess) and near <= guess.size
  claim @are_in_place(partners, guess)
  claim every at, was in @heard {
    if near > 0
        and guess[0].has_place_of(was)
        and not is_taken_up_later(@heard, at, guess, @window.from) {
      any k in 0..=at { partners[k] is not none }
    }
  }

  claim every first in 0..@heard.size {
    if stays_put(@heard, first, guess, @window.from) and near >= @heard.size - first {
      are_one_for_one(partners, first)
    }
  }

  (heard, from) = (@heard, @window.from)

  // 1. The same word in its own place, with the very same end. This parts equal cut words whose
  //    ends are within 50 ms, and which the window has clipped to one start.
  pair_up(edit partners, near, (at, i) => {
    guess[i].end == heard[at].end and is_in_own_place(heard[at], guess[i], from)
  })

  // 2. The same word in its own place, either whole or heard from the start of the window.
  pair_up(edit partners, near, (at, i) => is_in_own_place(heard[at], guess[i], from))
  prove every first in 0..heard.size {
    if stays_put(heard, first, guess, from) and near >= heard.size - first {
      are_in_line(partners, first) and every at in first..heard.size {
        partners[at] is not none or guess[at - first].has_place_of(heard[at])
      }
    }
  }

  // 3. A respelling that has kept both of the old token's ends.
  pair_up(edit partners, near, (at, i) => guess[i].has_place_of(heard[at]))
}

// Whether heard[at] is in the reading of a word that's like this token.
fn Earlier.was_committed_as(self, at: Size, token: Token) -> Bool {
  var end = 0
  for entry in @entries {
    end += entry.reading.size
    if at < end { return token.is_like(entry.token) }
  }

  false
}

// Puts the old tokens that stay back among those of the guess, each as early as its order allows.
fn Earlier.weave(self, partners: [Size?], guess: [Token], steady_from: Size) -> Placed {
  proved require are_places_of(@heard, guess, partners)
  claim result.is_woven_of(@heard, guess)
  claim result.seam + result.kept.size <= @staying <= partners.size
  claim every at, partner in partners {
    if partner is not none { result.seam <= at }
  }

  claim every first in 0..partners.size {
    if are_one_for_one(partners, first) and steady_from == 0 and partners.size == @heard.size {
      result.is_one_for_one(@heard.size, first)
    }
  }

  claim result.seam == @staying or (result.seam < @staying and partners[result.seam] is not none)

  from = @window.from
  seam = partners[..@staying].find_where(partner => partner is not none) else @staying
  var text = copy @heard[..seam], places = List.filled_by(seam, at => some(Size(at)))
  var kept = List<Size>(), next: Size = 0

  // A token that's heard again takes the place of those after it, unless it ends later than they do
  // or hasn't changed its own.
  var furthest = 0s, is_in_place = false
  for at in seam..partners.size {
    invariant places.size == at and are_in_order(places, text.size) and next <= guess.size
    invariant are_places_of(@heard, text, places)
    invariant every first in 0..partners.size {
      if are_one_for_one(partners, first) {
        kept == []
          and next == max(at - first, 0)
          and text.size == seam + next
          and are_moved_up(places, seam, first)
      }
    }

    invariant without(text, kept) == @heard[..seam] + guess[..next]
    invariant every each in kept { seam <= each < text.size and @heard.has(text[each]) }

    was = @heard[at]
    may_stay = at < @staying and cuts.is_cut_or_passed(was, @are_cut[at], from)
    if partners[at] is some(partner) {
      text += guess[next..partner]
      places.push(text.size)
      text.push(guess[partner])
      next = partner + 1
      furthest = max(furthest, was.end)
      is_in_place = guess[partner].has_place_of(was) or is_in_own_place(was, guess[partner], from)
    } else if may_stay and (was.end < furthest or is_in_place) {
      kept.push(text.size)
      places.push(text.size)
      text.push(was)
    } else {
      places.push(none)
    }
  }

  text += guess[next..]
  Placed { text, seam, kept, places, steady_from: seam + steady_from }
}

// Whether it's the same word, and has the same place as far as the window shows.
fn is_in_own_place(was: Token, token: Token, from: Duration) -> Bool {
  (max(token.start, from) - max(was.start, from)).abs() <= place_tolerance
    and (token.end - was.end).abs() <= place_tolerance
    and token.is_like(was)
}

// Whether the guess begins with heard[0], nearby. If that's behind the window, and so is the next
// word, they have to come back together.
fn has_slipped(heard: [Token], guess: [Token], from: Duration, max_shift: Duration) -> Bool {
  heard[0].could_be(guess[0], max_shift)
    and if heard.get(1) is some(next) and max(heard[0].middle(), next.middle()) <= from {
      guess.get(1) is some(token) and token.is_like(next)
    } else {
      true
    }
}

// Whether the token can be the last of `heard` under another spelling. What the window hears of a
// word that's mostly behind it doesn't show that. Nor can a passed word be told from an earlier one
// that ends later.
fn is_respelling(heard: [Token], token: Token, from: Duration) -> Bool {
  was = heard[heard.size - 1]
  token.is_in_time_of(was)
    and (was.middle() > from or token.start <= was.middle() or token.start < from < was.end)
    and (was.end > from or heard.all(each => each.end <= was.end))
}

// The text is the old one as far as the seam, and then the guess, with old tokens among it just at
// the positions that are `kept`.
pub spec fn is_woven(
  text: [Token],
  seam: Int,
  kept: [Size],
  heard: [Token],
  guess: [Token],
) -> Bool {
  0 <= seam <= heard.size
    and text.size == seam + kept.size + guess.size
    and text[..seam] == heard[..seam]
    and without(text, kept) == heard[..seam] + guess
    and (every at in kept { seam <= at < text.size and heard.has(text[at]) })
    and every each in text { heard.has(each) or guess.has(each) }
}

pub spec fn Placed.is_woven_of(self, heard: [Token], guess: [Token]) -> Bool {
  is_woven(@text, @seam, @kept, heard, guess) and @is_of(heard)
}

// The places are in order, and are those of the old text's tokens.
pub spec fn Placed.is_of(self, heard: [Token]) -> Bool {
  @seam <= @text.size and are_in_order(@places, @text.size) and are_places_of(heard, @text, @places)
}

// Each place has the same word as its old token, or a token in that one's time.
pub spec fn are_places_of(heard: [Token], text: [Token], places: [Size?]) -> Bool {
  places.size <= heard.size and every at, place in places {
    if place is some(i) {
      i < text.size and (text[i].is_like(heard[at]) or text[i].is_in_time_of(heard[at]))
    }
  }
}

// The tokens that would stay are before the seam, up to one that the guess seems to have. The
// seam is no later than an old token with which the guess begins.
pub spec fn Placed.is_made_of(self, earlier: Earlier, guess: [Token], max_shift: Duration) -> Bool {
  @is_woven_of(earlier.heard, guess)
    and @seam + @kept.size <= earlier.staying
    and (@seam >= earlier.staying
      or (@seam < earlier.heard.size and is_anywhere_in(earlier.heard[@seam], guess, max_shift)))
    and every at, was in earlier.heard {
      from = earlier.window.from
      if is_taken_up(was, guess, from) {
        @seam <= at or is_taken_up_later(earlier.heard, at, guess, from)
      }
    }
}

// Whether the token has both of an old one's ends, or is that word as the window has clipped it.
pub spec fn is_in_place_of(was: Token, token: Token, from: Duration) -> Bool {
  token.has_place_of(was) or is_in_own_place(was, token, from)
}

// Whether the guess begins in the place of a token after heard[at].
pub spec fn is_taken_up_later(heard: [Token], at: Int, guess: [Token], from: Duration) -> Bool {
  guess.size > 0 and any k, was in heard { k > at and is_in_place_of(was, guess[0], from) }
}

pub spec fn has_a_place_of(heard: [Token], guess: [Token]) -> Bool {
  any was in heard {
    any each in guess { each.has_place_of(was) }
  }
}

// Whether a token that `from` has passed or cut comes after one that ends later.
pub spec fn is_any_overtaken(heard: [Token], from: Duration) -> Bool {
  any at, was in heard {
    (was.start < from or was.end <= from) and any k in 0..at { heard[k].end > was.end }
  }
}

// Whether the guess has a token in this one's time, or the same word within max_shift or with the
// same end.
pub spec fn is_anywhere_in(was: Token, guess: [Token], max_shift: Duration) -> Bool {
  any each in guess { may_stand_for(each, was, max_shift) }
}

spec fn may_stand_for(token: Token, was: Token, max_shift: Duration) -> Bool {
  token.is_in_time_of(was)
    or was.could_be(token, max_shift)
    or (token.is_like(was) and (token.end - was.end).abs() <= 50ms)
}

spec fn Earlier.are_in_place(self, partners: [Size?], guess: [Token]) -> Bool {
  partners.size == @heard.size and every at, partner in partners {
    if partner is some(i) {
      i < guess.size and is_in_place_of(@heard[at], guess[i], @window.from)
    }
  }
}

// The guess begins with heard[first..], one for one, each in its own place however it's spelled. No
// other token of the guess is in the place of an old one.
pub spec fn stays_put(heard: [Token], first: Int, guess: [Token], from: Duration) -> Bool {
  0 <= first < heard.size
    and heard.size - first <= guess.size
    and (every token in guess { token.start <= token.end })
    and every at, was in heard {
      every i, token in guess { is_in_place_of(was, token, from) == (at == first + i) }
    }
}

// If the guess stays put, its first tokens are taken for just those old ones.
pub spec fn Placed.follows_places(self, heard: [Token], guess: [Token], from: Duration) -> Bool {
  every first in 0..heard.size {
    if stays_put(heard, first, guess, from) { @is_one_for_one(heard.size, first) }
  }
}

// Of `size` old tokens, those from `first` on follow the seam, one for one.
pub spec fn Placed.is_one_for_one(self, size: Int, first: Int) -> Bool {
  @seam <= first < size
    and @places.size == size
    and @kept == []
    and @steady_from == @seam
    and are_moved_up(@places, @seam, first)
}

// The old tokens from the seam up to `first` are gone, and the others close the gap.
spec fn are_moved_up(places: [Size?], seam: Int, first: Int) -> Bool {
  every at, place in places {
    if at < seam {
      place == at
    } else if at < first {
      place is none
    } else {
      place == seam + at - first
    }
  }
}

// Where a stretch that ended at this position then ends.
pub spec fn moved_up(end: Int, seam: Int, first: Int) -> Int {
  if end <= seam { end } else { seam + max(end - first, 0) }
}
