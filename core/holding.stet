// Holds each correction until it has settled. It follows the ledger's readings, and only decides
// when the user is told of them.

import ./ledger { Change, Ledger }
import ./release { Count, Occasion, Reason }
import ./token { Token, have_same_texts, place_tolerance }

// Says that the committed token at `index`, whose text is `committed`, should now show `reading`.
// That may be empty, or have several tokens. It replaces any earlier correction of that token, and
// is the committed text again if the recognizer has changed back. `guesses` and `since` are as they
// were when it was released.
pub data Correction {
  index: Size,
  committed: Text,
  reading: List<Token>,
  reason: Reason,
  guesses: Count,
  since: Duration,
}

// A correction that hasn't been released. The reading is the latest one. Its texts have been heard
// in this many guesses, of which the first came at the time `since`.
pub data Held {
  index: Size,
  committed: Text,
  reading: List<Token>,
  guesses: Count,
  since: Duration,
}

// A held correction can outlast its ledger entry, so this has all that it needs of that.
pub data Hold {
  held: Held,
  // The reading that the user has for the word.
  shown: List<Token>,
  // Since when the word has had a held correction without a break.
  began: Duration,
  // Where the word started when it was last heard.
  heard_from: Duration,
}

// The holds are in order of index.
pub data Holding { holds: List<Hold> = [] }

pub fn Holding.held(self) -> List<Held> { @holds.map(hold => hold.held) }

// Takes in a guess that has made these changes to the ledger. Its own tokens follow the first
// `seam` of the text.
pub fn Holding.hear(
  edit self,
  changes: [Change],
  ledger: Ledger,
  seam: Size,
  from: Duration,
  now: Duration,
) {
  if @holds.is_empty() and changes.is_empty() { return }

  ends = ledger.ends()
  var followed = List<Hold>()
  for hold in @holds {
    if hold.follow(ledger, ends, seam, from, now) is some(next) { followed.push(next) }
  }

  indexes = Set.of(@holds.map(hold => hold.held.index))
  for change in changes {
    if not indexes.has(change.index) { followed.push(Hold.begin(change, ledger, now)) }
  }

  followed.sort_by(hold => hold.held.index)
  @holds = followed
}

fn Hold.begin(change: Change, ledger: Ledger, now: Duration) -> Hold {
  Change { index, committed, was, reading } = change
  entry = ledger.entries[index - ledger.forgotten]
  Hold {
    held: Held { index, committed, reading, guesses: 1, since: now },
    shown: was,
    began: now,
    heard_from: entry.heard_from,
  }
}

// The hold after another guess, unless its word has changed back to what it shows.
fn Hold.follow(
  self,
  ledger: Ledger,
  ends: [Size],
  seam: Size,
  from: Duration,
  now: Duration,
) -> Hold? {
  var next = copy self
  at = @held.index - ledger.forgotten
  if at >= 0 {
    next.held.reading = ledger.entries[at].reading
    next.heard_from = ledger.entries[at].heard_from
  }

  if have_same_texts(next.held.reading, @shown) { return none }
  if not have_same_texts(next.held.reading, @held.reading) {
    (next.held.guesses, next.held.since) = (1, now)
  } else if next.is_heard_again(at >= 0 and ends[at] > seam, from) {
    next.held.guesses += 1
  }

  next
}

// A guess agrees that a word is missing only if it could have heard all of it.
fn Hold.is_heard_again(self, ends_in_guess: Bool, from: Duration) -> Bool {
  if @held.reading.is_empty() { from - @heard_from <= place_tolerance } else { ends_in_guess }
}

// Removes the corrections that have a reason to be released.
pub fn Holding.release(edit self, occasion: Occasion) -> List<Correction> {
  var released = List<Correction>()
  for hold in take replace(edit @holds, []) {
    if hold.reason(occasion) is some(reason) {
      Held { index, committed, reading, guesses, since } = take hold.held
      released.push(Correction { index, committed, reading, reason, guesses, since })
    } else {
      @holds.push(hold)
    }
  }

  released
}

fn Hold.reason(self, occasion: Occasion) -> Reason? {
  Occasion { policy, now, is_final } = occasion
  if @held.guesses >= policy.correction_guesses and now - @held.since >= policy.correction_age {
    :agreement
  } else if is_final {
    :final_guess
  } else if now - @began >= policy.max_delay {
    :max_delay
  } else {
    none
  }
}
