// Divides a new guess among the committed tokens and the tentative ones.

import ./align { Known, are_in_order }
import ./ledger { Ledger, are_ends }
import ./release { Tentative }
import ./token { Token, have_same_texts }

pub data Division {
  // Where in the guess each committed token's reading ends.
  ends: List<Size>,
  // Where in the guess each tentative token is.
  partners: List<Size?>,
  // How much later the first token that was found is now.
  first_shift: Duration = 0s,
}

// Where the tokens that aren't committed begin.
pub fn Division.open(self) -> Size { @ends.last() else 0 }

pub fn divide(
  guess: [Token],
  ledger: Ledger,
  tentative: [Tentative],
  max_shift: Duration,
) -> Division {
  claim result.ends.size == ledger.entries.size and are_ends(result.ends, guess.size)
  claim result.partners.size == tentative.size and are_in_order(result.partners, guess.size)
  claim if ledger.is_confirmed_by(guess) {
    every i, end in result.ends { end == i + 1 }
  }

  known = tentative.map(each => Known { token: each.token, is_committed: false })
  heard = ledger.heard() + tentative.map(each => each.token)
  if ledger.is_confirmed_by(guess) {
    after_committed(guess, ledger.entries.size, known, max_shift)
  } else if have_same_texts(guess, heard) {
    as_before(guess, ledger, heard)
  } else {
    by_alignment(guess, ledger, known, max_shift)
  }
}

// A guess that begins with all of the committed texts is taken at its word, whatever its times.
fn after_committed(
  guess: [Token],
  count: Size,
  tentative: [Known],
  max_shift: Duration,
) -> Division {
  partners = align.find_partners(tentative, guess[count..], max_shift)
  Division {
    ends: List.filled_by(count, i => Size(i + 1)),
    partners: partners.map(partner => partner.map(at => Size(count + at))),
  }
}

// Aligning the same words again could settle a close call the other way.
fn as_before(guess: [Token], ledger: Ledger, heard: [Token]) -> Division {
  ends = ledger.ends()
  open = ends.last() else 0
  Division {
    ends,
    partners: List.filled_by(heard.size - open, i => some(Size(open + i))),
    first_shift: if guess.is_empty() { 0s } else { guess[0].end - heard[0].end },
  }
}

fn by_alignment(
  guess: [Token],
  ledger: Ledger,
  tentative: [Known],
  max_shift: Duration,
) -> Division {
  known = ledger.known() + tentative
  partners = align.find_partners(known, guess, max_shift)
  first_shift = align.first_shift(known, guess, partners)
  var ends = ledger.ends_in(guess, partners, first_shift)
  ledger.take_in_strays(guess, edit ends, max_shift)
  Division { ends, partners: partners[ends.size..], first_shift }
}
