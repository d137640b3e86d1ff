// Chooses how a guess is joined to what's kept from before it, and has the resulting text divided
// among the earlier words.
//
// Here and in the modules that this uses, the *guess* is just the recognizer's new tokens. `heard`
// is the old text: the committed words' readings, and then the tentative tokens. The new *text* is
// the guess together with what's kept of that, and the *seam* is where in it the guess begins.
//
// There are two ways to join. Going by texts (texts.stet) follows a guess however far it has moved,
// but it can't tell equal words apart, and can keep only a beginning of the old text. Going by
// places (places.stet) can do both, but only for tokens that are about where they were. So they're
// tried in this order:
// 1. A guess from 0s goes by texts, since no window has cut or passed anything.
// 2. A guess that plainly hasn't moved goes by places, if `from` cuts a word, or it only respells
//    one, or it repeats a guess that went by places. This comes first because texts would give an
//    answer too, and nothing in that would show that it had mixed up two equal words.
// 3. Any other guess may have moved, so it goes by texts.
// 4. That answer is thrown away if it would lose or repeat a passed token, or takes a far token for
//    a cut word. The words that `from` has reached then go by places, and the rest by texts.

import ./cuts { Cuts, has_a_late_word }
import ./division { Division, is_open_from, keeps_readings, takes_no_more }
import ./ledger { Entry, Ledger, are_confirmed, is_any_back_in, readings_of, start_as_read }
import ./placed_division { divide_placed, end_in_place }
import ./places {
  Earlier, Placed, has_a_place_of, is_anywhere_in, is_any_overtaken, is_woven, stays_put,
}
import ./plain { goes_on_plainly }
import ./release { Tentative, Wait }
import ./texts { is_heard_again }
import ./token { Token }
import ./window { Way, Window, is_taken_up }

pub data Joined { window: Window, text: List<Token>, parts: Division }

// in_last_guess has a flag for each token at the end of the old text.
pub fn join(
  window: Window,
  ledger: Ledger,
  tentative: [Tentative],
  cuts: Cuts,
  in_last_guess: [Bool],
  guess: [Token],
  max_shift: Wait,
) -> Joined {
  spec was = ledger.readings() + tentative.map(each => each.token)
  proved require max(window.seam, window.behind) <= was.size
  claim result.is_sound(window, ledger, tentative, was, guess)
  claim if result.window.is_placed() {
    window.from > 0s and may_go_by_places(ledger.entries, tentative, guess, window.from, max_shift)
  }

  claim if result.window.way == :all_places
      and stays_put(was, result.window.seam, guess, window.from) {
    end_in_place(
      ledger.entries,
      tentative.size,
      result.text,
      result.window.seam,
      result.parts.open(),
    )
  }

  // However a window's plainest guess is joined, the readings end before its new words.
  spec ends_with_last_guess = in_last_guess.size >= was.size and in_last_guess.last() == true
  claim if window.from > 0s and start_as_read(ledger.entries) and ends_with_last_guess {
    every first in 0..was.size {
      if goes_on_plainly(ledger.entries, was, first, guess, window.from) {
        result.window.kept == [] and result.parts.open() <= result.window.seam + was.size - first
      }
    }
  }

  claim if window == Window {} { result.window == window }
  claim if window.covers_all(ledger) and (was.size == 0 or every each in in_last_guess { each }) {
    result.window.covers_all(ledger)
  }

  claim if result.window.is_placed() {
    passed = result.window.passed()
    (passed >= window.passed()
        or (passed < was.size and is_anywhere_in(was[passed], guess, max_shift)))
      and every at, each in was {
        if is_taken_up(each, guess, window.from) {
          result.window.edge() <= at or places.is_taken_up_later(was, at, guess, window.from)
        }
      }
  } else {
    result.follows_texts(window, ledger, tentative, was, guess, max_shift)
  }

  heard = ledger.heard() + tentative.map(each => each.token)
  if window.from <= 0s {
    return by_texts(window, ledger, tentative, heard, guess, max_shift)
  }

  flags = in_last_guess.last_items(heard.size)
  earlier = Earlier {
    window,
    entries: ledger.entries,
    heard,
    are_cut: cuts.cut_tokens(ledger, tentative, window.from),
    in_last_guess: flags,
    staying: max(
      max(window.reached_size(ledger, heard), window.behind),
      (flags.find_last_where(is_in => not is_in) else -1) + 1,
    ),
  }

  // Without this step, it takes a long search to show that a segment keeps nothing from before it.
  prove if window.covers_all(ledger) and (was.size == 0 or every each in in_last_guess { each }) {
    earlier.staying == 0
  }

  proof plain.uncorrected_have_one_each(ledger.entries)
  if earlier.place_unmoved(guess, max_shift) is some(placed) {
    return by_places(window, ledger, tentative, placed, :all_places, max_shift)
  }

  // A plain guess gets this far only if no word is cut, and texts then find the right seam.
  prove if ends_with_last_guess {
    every first in 0..was.size {
      if goes_on_plainly(ledger.entries, was, first, guess, window.from) {
        not earlier.are_cut.has(true)
          and first <= window.passed()
          and heard[first].start >= window.from
      }
    }
  }

  joined = by_texts(window, ledger, tentative, heard, guess, max_shift)
  prove if ends_with_last_guess {
    every first in 0..was.size {
      if goes_on_plainly(ledger.entries, was, first, guess, window.from) {
        joined.window.seam == first and joined.parts.open() == ledger.entries.size
      }
    }
  } by {
    prove every first in 0..was.size {
      if goes_on_plainly(ledger.entries, was, first, guess, window.from) {
        texts.takes_up_all(was, first, guess) and joined.window.seam == first
      }
    }

    plain_readings_stay(
      ledger.entries,
      tentative,
      joined.window.seam,
      guess,
      window.from,
      joined.window.is_whole(ledger),
      joined.parts.open(),
    )
  }

  if earlier.is_out_of_order(joined.window.seam, guess)
      or cuts.is_any_too_late(
        joined.parts, joined.text, ledger, tentative, window.from, max_shift,
      ) {
    placed = earlier.place_reached(guess, max_shift)
    return by_places(window, ledger, tentative, placed, :reached_places, max_shift)
  }

  joined
}

fn by_texts(
  take window: Window,
  ledger: Ledger,
  tentative: [Tentative],
  heard: [Token],
  guess: [Token],
  max_shift: Wait,
) -> Joined {
  proved require max(window.seam, window.behind) <= heard.size
  claim result.is_sound(old window, ledger, tentative, heard, guess)
    and not result.window.is_placed()
  claim result.follows_texts(old window, ledger, tentative, heard, guess, max_shift)
  claim every first in 0..heard.size {
    if texts.takes_up_all(heard, first, guess) and first <= (old window).passed() {
      result.window.seam == first
    }
  }

  claim if old window == Window {} { result.window == Window {} }
  claim if (old window).covers_all(ledger) { result.window.covers_all(ledger) }

  texts.set_seam(edit window, ledger, heard, guess, max_shift)
  text = heard[..window.seam] + guess
  parts = division.divide(text, window.seam, window.is_whole(ledger), ledger, tentative, max_shift)
  Joined { window, text, parts }
}

fn by_places(
  take window: Window,
  ledger: Ledger,
  tentative: [Tentative],
  take placed: Placed,
  way: Way,
  max_shift: Wait,
) -> Joined {
  proved require placed.is_of(ledger.readings() + tentative.map(each => each.token))

  window.join_at(placed.seam, placed.kept, way)
  parts = divide_placed(placed, window.from, ledger, tentative, max_shift)
  Joined { window, text: placed.text, parts }
}

// The guess has a token in an old one's place, or the old ones end out of order before the window,
// or a cut word's text comes again too late.
pub spec fn may_go_by_places(
  entries: [Entry],
  tentative: [Tentative],
  guess: [Token],
  from: Duration,
  max_shift: Duration,
) -> Bool {
  opaque
  was = readings_of(entries) + tentative.map(each => each.token)
  has_a_place_of(was, guess)
    or is_any_overtaken(was, from)
    or has_a_late_word(was + guess, entries, tentative, from, max_shift)
}

// What holds however the guess was joined to the old text, `was`.
pub spec fn Joined.is_sound(
  self,
  before: Window,
  ledger: Ledger,
  tentative: [Tentative],
  was: [Token],
  guess: [Token],
) -> Bool {
  seam = @window.seam
  size = ledger.readings().size
  @window.from == before.from
    and @window.reached_words == before.reached_words
    and @window.closed_words == before.closed_words
    and @window.closed_until == before.closed_until
    and @window.behind <= @text.size
    and is_woven(@text, seam, @window.kept, was, guess)
    and (@window.is_placed() or (@window.kept == [] and @text == was[..seam] + guess))
    and @parts.fits(@text, seam, ledger.entries, tentative)
    and (@parts.open() <= seam
      or takes_no_more(ledger.entries, tentative.map(each => each.token), @text, @parts.open()))
    and (seam <= size or @parts.open() == size or is_any_back_in(ledger.entries, @text[seam..]))
}

// Where the seam and the end of the readings are, if the guess was joined by its texts.
pub spec fn Joined.follows_texts(
  self,
  before: Window,
  ledger: Ledger,
  tentative: [Tentative],
  was: [Token],
  guess: [Token],
  max_shift: Duration,
) -> Bool {
  (seam, open, is_whole) = (@window.seam, @parts.open(), @window.is_whole(ledger))
  (@window.passed() >= before.passed() or is_heard_again(was, @window.passed(), guess, max_shift))
    and (every at in before.edge()..was.size {
      if is_taken_up(was[at], guess, before.from) { @window.edge() <= at }
    })
    and is_open_from(ledger.entries, tentative, @text, seam, is_whole, open)
    and ((is_whole and are_confirmed(ledger.entries, guess))
      or keeps_readings(ledger.entries, @text, open))
}

// Once a plain guess has the right seam, the text begins with the committed texts, and so is taken
// at its word.
proof fn plain_readings_stay(
  entries: [Entry],
  tentative: [Tentative],
  seam: Int,
  guess: [Token],
  from: Duration,
  is_whole: Bool,
  open: Int,
) {
  spec heard = readings_of(entries) + tentative.map(each => each.token)
  claim if goes_on_plainly(entries, heard, seam, guess, from)
      and is_open_from(entries, tentative, heard[..seam] + guess, seam, is_whole, open) {
    open == entries.size
  }

  if not goes_on_plainly(entries, heard, seam, guess, from) { return }
}
