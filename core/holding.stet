// Holds each correction until it has settled. It follows the ledger's readings, and only decides
// when the user is told of them.

import ./ledger { Change, Ledger }
import ./release { Count, Occasion, Reason }
import ./token { Token, have_same_texts, place_tolerance }

// Says that the committed token at `index`, whose text is `committed`, should now show `reading`.
// That may be empty, or have several tokens. It replaces any earlier correction of that token, and
// is the committed text again if the recognizer has changed back. `guesses` and `since` are as they
// were when it was released.
pub data Correction {
  index: Size,
  committed: Text,
  reading: List<Token>,
  reason: Reason,
  guesses: Count,
  since: Duration,
}

// A correction that hasn't been released. The reading is the latest one. Its texts have been heard
// in this many guesses, of which the first came at the time `since`.
pub data Held {
  index: Size,
  committed: Text,
  reading: List<Token>,
  guesses: Count,
  since: Duration,
}

// A held correction can outlast its ledger entry, so this has all that it needs of that.
pub data Hold {
  held: Held,
  // The reading that the user has for the word.
  shown: List<Token>,
  // Since when the word has had a held correction without a break.
  began: Duration,
  // These are as in its entry.
  heard_from: Duration,
  boundaries_before: Size,
}

// The holds are in order of index.
pub data Holding { holds: List<Hold> = [] }

pub fn Holding.held(self) -> List<Held> { @holds.map(hold => hold.held) }

// Takes in a guess that has made these changes to the ledger. Its own tokens follow the first
// `seam` of the text.
pub fn Holding.hear(
  edit self,
  changes: [Change],
  ledger: Ledger,
  seam: Size,
  from: Duration,
  now: Duration,
) {
  if @holds.is_empty() and changes.is_empty() { return }

  ends = ledger.ends()
  var followed = List<Hold>()
  for hold in @holds {
    if hold.follow(ledger, ends, seam, from, now) is some(next) { followed.push(next) }
  }

  indexes = Set.of(@holds.map(hold => hold.held.index))
  for change in changes {
    if not indexes.has(change.index) { followed.push(Hold.begin(change, ledger, now)) }
  }

  followed.sort_by(hold => hold.held.index)
  @holds = followed
}

fn Hold.begin(change: Change, ledger: Ledger, now: Duration) -> Hold {
  Change { index, committed, was, reading } = change
  entry = ledger.entries[index - ledger.forgotten]
  Hold {
    held: Held { index, committed, reading, guesses: 1, since: now },
    shown: was,
    began: now,
    heard_from: entry.heard_from,
    boundaries_before: entry.boundaries_before,
  }
}

// The hold after another guess, unless its word has changed back to what it shows.
fn Hold.follow(
  self,
  ledger: Ledger,
  ends: [Size],
  seam: Size,
  from: Duration,
  now: Duration,
) -> Hold? {
  var next = copy self
  at = @held.index - ledger.forgotten
  if at >= 0 {
    next.held.reading = ledger.entries[at].reading
    next.heard_from = ledger.entries[at].heard_from
  }

  if have_same_texts(next.held.reading, @shown) { return none }
  if not have_same_texts(next.held.reading, @held.reading) {
    (next.held.guesses, next.held.since) = (1, now)
  } else if next.is_heard_again(at >= 0 and ends[at] > seam, from) {
    next.held.guesses += 1
  }

  next
}

// A guess agrees that a word is missing only if it could have heard all of it.
fn Hold.is_heard_again(self, ends_in_guess: Bool, from: Duration) -> Bool {
  if @held.reading.is_empty() { from - @heard_from <= place_tolerance } else { ends_in_guess }
}

// Removes the groups in which every correction has a reason to be released.
pub fn Holding.release(edit self, occasion: Occasion) -> List<Correction> {
  reasons = reasons_for(@holds, occasion)
  var released = List<Correction>()
  for at, hold in take replace(edit @holds, []) {
    if reasons[at] is some(reason) {
      Held { index, committed, reading, guesses, since } = take hold.held
      released.push(Correction { index, committed, reading, reason, guesses, since })
    } else {
      @holds.push(hold)
    }
  }

  released
}

// Why each hold is released, or none if its group has to wait.
fn reasons_for(holds: [Hold], occasion: Occasion) -> List<Reason?> {
  var reasons = List<Reason?>()
  while reasons.size < holds.size {
    group = holds[reasons.size..group_end(holds, reasons.size)]
    is_due = occasion.is_final
      or group.all(hold => hold.is_agreed(occasion))
      or group.any(hold => occasion.now - hold.began >= occasion.policy.max_delay)
    reasons.append(group.map(hold => if is_due { some(hold.reason(occasion)) } else { none }))
  }

  reasons
}

// Two holds in a written word are linked to any between them, so only neighbors need comparing.
fn group_end(holds: [Hold], start: Size) -> Size {
  var end = start + 1
  while end < holds.size and holds[end - 1].is_linked_to(holds[end]) { end += 1 }
  end
}

fn Hold.is_linked_to(self, later: Hold) -> Bool {
  later.held.index == @held.index + 1 or later.boundaries_before == @boundaries_before
}

// The first reason that applies to a hold whose group is due.
fn Hold.reason(self, occasion: Occasion) -> Reason {
  if @is_agreed(occasion) {
    :agreement
  } else if occasion.is_final {
    :final_guess
  } else {
    :max_delay
  }
}

fn Hold.is_agreed(self, occasion: Occasion) -> Bool {
  Occasion { policy, now, .. } = occasion
  @held.guesses >= policy.correction_guesses and now - @held.since >= policy.correction_age
}
