// Holds each correction until it has settled. It follows the ledger's readings, and only decides
// when the user is told of them.

import ./ledger { Change, Entry, Ledger, are_reported, are_same_words, end_as_before, readings_of }
import ./release { Count, Occasion, Reason }
import ./token { Token, have_same_texts, place_tolerance }
import ./window { Window }

// Says that the committed token at `index`, whose text is `committed`, should now show `reading`.
// That may be empty, or have several tokens. It replaces any earlier correction of that token, and
// is the committed text again if the recognizer has changed back. `guesses` and `since` are as they
// were when it was released.
pub data Correction {
  index: Size,
  committed: Text,
  reading: List<Token>,
  reason: Reason,
  guesses: Count,
  since: Duration,
}

// A correction that hasn't been released. The reading is the latest one. Its texts have been heard
// in this many guesses, of which the first came at the time `since`.
pub data Held {
  index: Size,
  committed: Text,
  reading: List<Token>,
  guesses: Count,
  since: Duration,
}

// A held correction can outlast its ledger entry, so this has all that it needs of that.
pub data Hold {
  held: Held,
  // The reading that the user has for the word.
  shown: List<Token>,
  // Since when the word has had a held correction without a break.
  began: Duration,
  // These are as in its entry.
  heard_from: Duration,
  heard_until: Duration,
  boundaries_before: Size,
}

// The holds are in order of index.
pub data Holding { holds: List<Hold> = [] }

pub fn Holding.held(self) -> List<Held> { @holds.map(hold => hold.held) }

// Takes in a guess that has made these changes to the ledger. The window says which tokens of
// the text are its own.
pub fn Holding.hear(
  edit self,
  changes: [Change],
  ledger: Ledger,
  window: Window,
  now: Duration,
  was: ProofOnly<List<Entry>>,
) {
  proved require @is_in_step(was, ledger.forgotten)
  proved require are_reported(was, ledger.entries, ledger.forgotten, changes)
  claim @follows(old self, was, ledger.entries, ledger.forgotten, window, now)

  @holds = merged(@followed(ledger, window, now, was), @begun(changes, ledger, now))
}

// The holds after a guess, without those whose words have changed back.
fn Holding.followed(
  self,
  ledger: Ledger,
  window: Window,
  now: Duration,
  was: ProofOnly<List<Entry>>,
) -> List<Hold> {
  proved require @is_in_step(was, ledger.forgotten) and are_same_words(was, ledger.entries)
  claim are_in_order(result)
  claim every hold in result {
    hold.is_in_step(ledger.entries, ledger.forgotten) and any earlier in @holds {
      hold.goes_on_from(earlier, ledger.entries, ledger.forgotten, window, now)
    }
  }

  claim every earlier in @holds {
    earlier.is_undone(ledger.entries, ledger.forgotten)
      or any hold in result { hold.held.index == earlier.held.index }
  }

  if @holds.is_empty() { return [] }
  ends = ledger.ends()
  var holds = @holds.map(hold => hold.follow(ledger, ends, window, now))
  spec all = holds
  prove are_in_order(all)
  holds.retain(hold => not have_same_texts(hold.held.reading, hold.shown))
  prove every i, earlier in @holds {
    all[i].held.index == earlier.held.index
      and (earlier.is_undone(ledger.entries, ledger.forgotten) or holds.has(all[i]))
  }

  holds
}

// New holds for the changed words that have none.
fn Holding.begun(self, changes: [Change], ledger: Ledger, now: Duration) -> List<Hold> {
  proved require every change in changes {
    0 <= change.index - ledger.forgotten < ledger.entries.size
  }

  proved require every i, change in changes {
    every k in 0..i { changes[k].index < change.index }
  }

  claim are_in_order(result)
  claim every hold in result {
    not @has(hold.held.index) and any change in changes { hold == Hold.begin(change, ledger, now) }
  }

  claim every change in changes {
    @has(change.index) or any hold in result { hold.held.index == change.index }
  }

  indexes = Set.of(@holds.map(hold => hold.held.index))
  var holds = changes.map(change => Hold.begin(change, ledger, now))
  spec all = holds
  prove are_in_order(all)
  holds.retain(hold => not indexes.has(hold.held.index))
  prove every i, change in changes {
    all[i].held.index == change.index and (@has(change.index) or holds.has(all[i]))
  }

  holds
}

fn merged(take a: List<Hold>, take b: List<Hold>) -> List<Hold> {
  proved require are_in_order(a) and are_in_order(b)
  proved require every x in a {
    every y in b { x.held.index != y.held.index }
  }

  claim are_in_order(result)
  claim every hold in result { (old a).has(hold) or (old b).has(hold) }
  claim (every hold in old a { result.has(hold) }) and every hold in old b { result.has(hold) }

  var holds = a + b
  holds.sort_by(hold => hold.held.index)
  holds
}

fn Hold.begin(change: Change, ledger: Ledger, now: Duration) -> Hold {
  proved require 0 <= change.index - ledger.forgotten < ledger.entries.size

  Change { index, committed, was, reading } = change
  entry = ledger.entries[index - ledger.forgotten]
  Hold {
    held: Held { index, committed, reading, guesses: 1, since: now },
    shown: was,
    began: now,
    heard_from: entry.heard_from,
    heard_until: entry.heard_until,
    boundaries_before: entry.boundaries_before,
  }
}

// The hold after another guess.
fn Hold.follow(self, ledger: Ledger, ends: [Size], window: Window, now: Duration) -> Hold {
  proved require end_as_before(ledger.entries, ends)
  claim result.goes_on_from(self, ledger.entries, ledger.forgotten, window, now)

  var next = copy self
  at = @held.index - ledger.forgotten
  if at >= 0 {
    next.held.reading = ledger.entries[at].reading
    next.heard_from = ledger.entries[at].heard_from
    next.heard_until = ledger.entries[at].heard_until
  }

  if not have_same_texts(next.held.reading, @held.reading) {
    (next.held.guesses, next.held.since) = (1, now)
  } else if next.is_heard_again(if at >= 0 { ends[at] } else { 0 }, window) {
    next.held.guesses += 1
  }

  next
}

// The reading ends at this position of the text. A guess agrees that a word is missing only if it
// could have heard all of it.
fn Hold.is_heard_again(self, end: Size, window: Window) -> Bool {
  if @held.reading.is_empty() { return window.from - @heard_from <= place_tolerance }
  any at in end - @held.reading.size..end { window.is_from_guess(at) }
}

// Removes the groups in which every correction has a reason to be released.
pub fn Holding.release(edit self, occasion: Occasion) -> List<Correction> {
  proved require are_in_order(@holds)
  claim @is_left_of(old self, result, occasion) and are_in_order(@holds)
  claim result.size + @holds.size == (old @holds).size

  reasons = reasons_for(@holds, occasion)
  var released = List<Correction>()
  for at, hold in take replace(edit @holds, []) {
    if reasons[at] is some(reason) {
      Held { index, committed, reading, guesses, since } = take hold.held
      released.push(Correction { index, committed, reading, reason, guesses, since })
    } else {
      @holds.push(hold)
    }
  }

  released
}

// Why each hold is released, or none if its group has to wait.
fn reasons_for(holds: [Hold], occasion: Occasion) -> List<Reason?> {
  claim result.size == holds.size and are_reasons(holds, result, occasion)

  var reasons = List<Reason?>()
  while reasons.size < holds.size {
    invariant if 0 < reasons.size < holds.size {
      not are_linked(holds[reasons.size - 1], holds[reasons.size])
    }

    group = holds[reasons.size..group_end(holds, reasons.size)]
    is_due = group.all(hold => hold.is_agreed(occasion) or occasion.is_final_at(hold.end()))
      or group.any(hold => occasion.now - hold.began >= occasion.policy.max_delay)
    reasons.append(group.map(hold => if is_due { some(hold.reason(occasion)) } else { none }))
  }

  reasons
}

// Two holds in a written word are linked to any between them, so only neighbors need comparing.
fn group_end(holds: [Hold], start: Size) -> Size {
  proved require start < holds.size
  claim start < result <= holds.size and are_grouped(holds, start, result - 1)
  claim result == holds.size or not are_linked(holds[result - 1], holds[result])

  var end = start + 1
  while end < holds.size and holds[end - 1].is_linked_to(holds[end]) { end += 1 }
  end
}

fn Hold.is_linked_to(self, later: Hold) -> Bool {
  later.held.index == @held.index + 1 or later.boundaries_before == @boundaries_before
}

// The first reason that applies to a hold whose group is due.
fn Hold.reason(self, occasion: Occasion) -> Reason {
  if @is_agreed(occasion) {
    :agreement
  } else if occasion.is_final_at(@end()) {
    :final_guess
  } else {
    :max_delay
  }
}

// The latest end in the reading. If that's empty, it's where the word was last heard to end.
fn Hold.end(self) -> Duration {
  @held.reading.max_by(each => each.end)?.end else @heard_until
}

fn Hold.is_agreed(self, occasion: Occasion) -> Bool {
  Occasion { policy, now, .. } = occasion
  @held.guesses >= policy.correction_guesses and now - @held.since >= policy.correction_age
}

// The claims are written in these terms, which share only have_same_texts with the code above.

// `released` has just those of the holds in `before` whose groups are due, and the rest are left.
pub spec fn Holding.is_left_of(
  self,
  before: Holding,
  released: [Correction],
  occasion: Occasion,
) -> Bool {
  holds = before.holds
  (every at, hold in holds {
    if is_due(holds, at, occasion) {
      any each in released { each.is_release_of(hold, occasion) }
    } else {
      @holds.has(hold)
    }
  })
    and (every each in released {
      any at, hold in holds {
        is_due(holds, at, occasion) and each.is_release_of(hold, occasion)
      }
    })
    and (every left in @holds {
      any at, hold in holds { not is_due(holds, at, occasion) and left == hold }
    })
    and every i, each in released {
      every k in 0..i { released[k].index < each.index }
    }
}

spec fn are_reasons(holds: [Hold], reasons: [Reason?], occasion: Occasion) -> Bool {
  reasons.size <= holds.size and every at, each in reasons {
    (each is not none) == is_due(holds, at, occasion)
      and if each is some(reason) { holds[at].is_first_reason(reason, occasion) }
  }
}

// Whether each correction in the group of holds[at] has a reason.
spec fn is_due(holds: [Hold], at: Int, occasion: Occasion) -> Bool {
  occasion.is_final
    or (every i, hold in holds {
      if are_grouped(holds, at, i) { hold.has_agreement(occasion) or hold.is_covered(occasion) }
    })
    or any i, hold in holds {
      are_grouped(holds, at, i) and occasion.now - hold.began >= occasion.policy.max_delay
    }
}

spec fn are_grouped(holds: [Hold], a: Int, b: Int) -> Bool {
  every k in 1..holds.size {
    if min(a, b) < k <= max(a, b) { are_linked(holds[k - 1], holds[k]) }
  }
}

spec fn are_linked(earlier: Hold, later: Hold) -> Bool {
  later.held.index - earlier.held.index == 1 or earlier.boundaries_before == later.boundaries_before
}

spec fn Hold.has_agreement(self, occasion: Occasion) -> Bool {
  @held.guesses >= occasion.policy.correction_guesses
    and occasion.now - @held.since >= occasion.policy.correction_age
}

// Whether the guess is final as far as the correction's end.
spec fn Hold.is_covered(self, occasion: Occasion) -> Bool {
  if occasion.is_final { return true }
  until = occasion.final_until else return false
  if @held.reading.size == 0 { return @heard_until <= until }
  every each in @held.reading { each.end <= until }
}

spec fn Correction.is_release_of(self, hold: Hold, occasion: Occasion) -> Bool {
  @index == hold.held.index
    and @committed == hold.held.committed
    and @reading == hold.held.reading
    and @guesses == hold.held.guesses
    and @since == hold.held.since
    and hold.is_first_reason(@reason, occasion)
}

// In a group that's due, a correction with neither of the other reasons is there by a maximum
// delay.
spec fn Hold.is_first_reason(self, reason: Reason, occasion: Occasion) -> Bool {
  match reason {
    :agreement => @has_agreement(occasion)
    :final_guess => @is_covered(occasion) and not @has_agreement(occasion)
    :max_delay => not @is_covered(occasion) and not @has_agreement(occasion)
  }
}

// The holds are in order. Each differs from what's shown, and has its word's latest reading.
// The entries are numbered from `first`.
pub spec fn Holding.is_in_step(self, entries: [Entry], first: Int) -> Bool {
  are_in_order(@holds) and every hold in @holds { hold.is_in_step(entries, first) }
}

spec fn are_in_order(holds: [Hold]) -> Bool {
  every i, hold in holds {
    every k in 0..i { holds[k].held.index < hold.held.index }
  }
}

spec fn Hold.is_in_step(self, entries: [Entry], first: Int) -> Bool {
  at = @held.index - first
  not have_same_texts(@held.reading, @shown)
    and at < entries.size
    and if at >= 0 {
      @held.committed == entries[at].token.text
        and @held.reading == entries[at].reading
        and @heard_from == entries[at].heard_from
        and @heard_until == entries[at].heard_until
        and @boundaries_before == entries[at].boundaries_before
    }
}

pub spec fn Holding.has(self, index: Int) -> Bool {
  any hold in @holds { hold.held.index == index }
}

// Whether this was already holding each of these corrections that's of a word before `first`.
pub spec fn Holding.has_all_before(self, first: Int, released: [Correction], held: [Held]) -> Bool {
  opaque
  (every each in released { each.index >= first or @reads(each.index, each.reading) })
    and every each in held { each.index >= first or @reads(each.index, each.reading) }
}

spec fn Holding.reads(self, index: Int, reading: [Token]) -> Bool {
  any hold in @holds { hold.held.index == index and hold.held.reading == reading }
}

// What's held after a guess that changed the entries from `was`, before any of it is released.
pub spec fn Holding.follows(
  self,
  before: Holding,
  was: [Entry],
  entries: [Entry],
  first: Int,
  window: Window,
  now: Duration,
) -> Bool {
  was.size == entries.size
    and @is_in_step(entries, first)
    and (every hold in @holds {
      at = hold.held.index - first
      if before.has(hold.held.index) {
        any earlier in before.holds { hold.goes_on_from(earlier, entries, first, window, now) }
      } else {
        0 <= at < was.size and hold.shown == was[at].reading and hold.is_new(now)
      }
    })
    and (every earlier in before.holds {
      @has(earlier.held.index) or earlier.is_undone(entries, first)
    })
    and every i, entry in entries {
      have_same_texts(entry.reading, was[i].reading) or before.has(first + i) or @has(first + i)
    }
}

spec fn Hold.is_new(self, now: Duration) -> Bool {
  @held.guesses == 1 and @held.since == now and @began == now
}

// Whether the word has changed back to what it shows.
spec fn Hold.is_undone(self, entries: [Entry], first: Int) -> Bool {
  at = @held.index - first
  0 <= at < entries.size and have_same_texts(entries[at].reading, @shown)
}

spec fn Hold.goes_on_from(
  self,
  earlier: Hold,
  entries: [Entry],
  first: Int,
  window: Window,
  now: Duration,
) -> Bool {
  at = @held.index - first
  is_heard = if @held.reading.size == 0 {
    window.from - @heard_from <= 50ms
  } else if 0 <= at < entries.size {
    end = readings_of(entries[..at + 1]).size
    any k in end - @held.reading.size..end {
      k >= window.seam and not window.kept.any(each => each == k)
    }
  } else {
    false
  }

  @held.index == earlier.held.index
    and @held.committed == earlier.held.committed
    and @shown == earlier.shown
    and @began == earlier.began
    and @boundaries_before == earlier.boundaries_before
    and (at >= 0
      or (@held.reading == earlier.held.reading
        and @heard_from == earlier.heard_from
        and @heard_until == earlier.heard_until))
    and if have_same_texts(@held.reading, earlier.held.reading) {
      @held.since == earlier.held.since
        and @held.guesses == earlier.held.guesses + if is_heard { 1 } else { 0 }
    } else {
      @held.since == now and @held.guesses == 1
    }
}

// The harm that holding must never do, whatever the rules above say. The call changed the entries
// from `was`, and released these corrections.
pub spec fn Holding.is_harmless(
  self,
  before: Holding,
  released: [Correction],
  was: [Entry],
  entries: [Entry],
  first: Int,
  occasion: Occasion,
) -> Bool {
  is_at_once = occasion.policy.correction_guesses == 1 and occasion.policy.correction_age == 0s

  // What a word shows changes by a correction and in no other way, so none is lost or needless.
  (every index: Int, shown: List<Token> {
    if before.shows(was, first, index, shown) {
      @shows_after(released, entries, first, index, shown)
    }
  })
    // Half of a phrase isn't released while the other half is held.
    and (every each in released {
      every hold in @holds { (each.index - hold.held.index).abs() > 1 }
    })
    and (every hold in @holds { occasion.now - hold.began < occasion.policy.max_delay })
    // A user who hasn't asked for holding gets every correction at once.
    and if is_at_once and before.holds.size == 0 {
      @holds.size == 0 and every each in released {
        each.reason == :agreement and each.guesses == 1 and each.since == occasion.now
      }
    }
}

// Whether the user may be showing these texts for a word. Of one that's forgotten and isn't held,
// nothing is known.
spec fn Holding.shows(self, entries: [Entry], first: Int, index: Int, shown: [Token]) -> Bool {
  at = index - first
  at < entries.size
    and (every hold in @holds {
      if hold.held.index == index { have_same_texts(hold.shown, shown) }
    })
    and (@has(index) or at < 0 or have_same_texts(entries[at].reading, shown))
}

// The same, once the user has applied any correction of that word.
spec fn Holding.shows_after(
  self,
  released: [Correction],
  entries: [Entry],
  first: Int,
  index: Int,
  shown: [Token],
) -> Bool {
  (@shows(entries, first, index, shown) or any each in released { each.index == index })
    and every each in released {
      if each.index == index {
        @shows(entries, first, index, each.reading) and not have_same_texts(each.reading, shown)
      }
    }
}

// Hearing a guess and then releasing what's due does no harm, and leaves the corrections of
// forgotten words as they were. `counted` is what's held just before the release.
pub proof fn offering_is_harmless(
  before: Holding,
  counted: Holding,
  after: Holding,
  released: [Correction],
  was: [Entry],
  entries: [Entry],
  first: Int,
  window: Window,
  occasion: Occasion,
) {
  require before.is_in_step(was, first)
    and counted.follows(before, was, entries, first, window, occasion.now)
  require after.is_left_of(counted, released, occasion)
  claim after.is_harmless(before, released, was, entries, first, occasion)
  claim before.has_all_before(first, released, after.held())

  releasing_is_harmless(before, counted, after, released, was, entries, first, occasion)
}

proof fn releasing_is_harmless(
  before: Holding,
  counted: Holding,
  after: Holding,
  released: [Correction],
  was: [Entry],
  entries: [Entry],
  first: Int,
  occasion: Occasion,
) {
  require counted.is_in_step(entries, first) and after.is_left_of(counted, released, occasion)
  require counted.shows_as(before, was, entries, first)
  require if before.holds.size == 0 {
    every hold in counted.holds { hold.is_new(occasion.now) }
  }

  claim after.is_harmless(before, released, was, entries, first, occasion)

  holds = counted.holds
  prove every a in 0..holds.size {
    every b in a + 1..holds.size { holds[b].held.index - holds[a].held.index > 1 or b == a + 1 }
  }

  prove every a in 1..holds.size {
    if are_linked(holds[a - 1], holds[a]) {
      is_due(holds, a - 1, occasion) == is_due(holds, a, occasion)
    }
  }

  prove every index: Int, shown: List<Token> {
    if counted.shows(entries, first, index, shown) {
      after.shows_after(released, entries, first, index, shown)
    }
  }
}

// Whether each word shows what it did before the entries changed from `was`.
pub spec fn Holding.shows_as(
  self,
  before: Holding,
  was: [Entry],
  entries: [Entry],
  first: Int,
) -> Bool {
  every index: Int, shown: List<Token> {
    if before.shows(was, first, index, shown) { @shows(entries, first, index, shown) }
  }
}
