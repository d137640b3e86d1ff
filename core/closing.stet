// Decides which committed words a guess closes. A closed word is forgotten at once, so no later
// token is taken for it, and it's never given a new reading.

import ./ledger { Ledger }

// How much of a guess was final. Only the next guess can close words by that.
pub type Finality = not_final | until(Duration) | whole

pub fn Finality.of(is_final: Bool, final_until: Duration?) -> Finality {
  if is_final { return :whole }
  :until(final_until else return :not_final)
}

pub data Closing {
  // How many of the ledger's entries are closed, along with all the words that it has forgotten.
  count: Size,
  // Whether the guess begins a new segment, so that nothing is carried over from the last one.
  begins_segment: Bool,
}

// What the next guess closes, if it moves the start of the window on to `from`.
pub fn Finality.closing_at(self, from: Duration, ledger: Ledger) -> Closing? {
  match self {
    :not_final => none
    :until(time) => {
      if from < time { return none }
      Closing { count: try ledger.leading_over_by(time), begins_segment: false }
    }
    :whole => {
      if not ledger.is_over_by(from) { return none }
      Closing { count: ledger.entries.size, begins_segment: true }
    }
  }
}

pub spec fn Finality.is_that_of(self, is_final: Bool, final_until: Duration?) -> Bool {
  match self {
    :not_final => not is_final and final_until is none
    :until(time) => not is_final and final_until == time
    :whole => is_final
  }
}
