// Remembers the committed tokens, and what the latest guess has in the place of each.

import ./align { Known, are_in_order }
import ./token { Token, begins_with, have_same_texts, place_tolerance }

// Says that the latest guess has `reading` in the place of the committed token at `index`, whose
// text is `committed`, and that the one before had other texts there. A reading may be empty, or
// have several tokens.
pub data Change { index: Size, committed: Text, was: List<Token>, reading: List<Token> }

// A committed word. It has four sets of times, which differ once a guess respells it or lacks it.
pub data Entry {
  // The committed text, where it's expected now. It keeps its length, and moves with the guesses,
  // even those that lack it. An alignment looks for the word and its respellings here.
  token: Token,
  // The word itself, from the latest guess that had it and didn't respell it. This shows whether a
  // missing word is back in its own place, and how far it has grown.
  last_heard: Token,
  // Where the word starts in its latest reading that wasn't empty, however that was spelled, and
  // after anything that was inserted before it. This shows whether `from` has passed a deleted
  // word.
  heard_from: Duration,
  // The latest end in that reading. Closing and final_until go by this.
  heard_until: Duration,
  // What the text now has in the word's place, with its times. A correction gives this to the user.
  reading: List<Token>,
  // How many of the earlier tokens were committed as boundaries. The letters of a word share this,
  // which links their held corrections.
  boundaries_before: Size,
}

fn Entry.known(self) -> Known {
  Known { token: @token, is_committed: true, alias: @reading.last() }
}

// The committed word, where it was last heard. If it has been respelled, that's where its reading
// is, apart from anything that was inserted before or after it.
pub fn Entry.as_last_heard(self) -> Token {
  if @reading.has(@last_heard) { return @last_heard }

  // The token can drift as it follows its neighbors, and last_heard stays behind if they move.
  own_start = max(@token.start, @last_heard.start)
  start = max(own_start, @reading.first()?.start else own_start)
  end = if @reading.is_empty() {
    min(@last_heard.end, @heard_until)
  } else {
    @reading.last_where(each => each.is_in_time_of(@last_heard))?.end else @heard_until
  }

  Token { ..@token, start, end }
}

// The entry with a new reading, and with its token `shift` later.
fn Entry.reread(self, reading: [Token], shift: Duration) -> Entry {
  claim result.token.text == @token.text and result.reading == reading
  claim result.is_timed_after(self)

  token = @token.moved_by(shift)
  found = reading.last_where(each => each.is_like(token))
  last_heard = found else @last_heard
  first = found else reading.first_where(each => each.is_in_time_of(token)) else reading.first()
  heard_from = first?.start else @heard_from
  heard_until = reading.max_by(each => each.end)?.end else @heard_until
  Entry {
    token,
    last_heard,
    heard_from,
    heard_until,
    reading,
    boundaries_before: @boundaries_before,
  }
}

// Whether the text has nothing in the token's time.
pub fn Entry.is_silent_in(self, text: [Token]) -> Bool {
  not text.any(each => each.is_in_time_of(@token))
}

// Whether this is the token, near where it was last heard or where it would be after `shift`.
pub fn Entry.could_be(self, token: Token, shift: Duration, max_shift: Duration) -> Bool {
  (token.is_near(@last_heard, max_shift) or token.is_near(@token.moved_by(shift), max_shift))
    and token.is_like(@last_heard)
}

// Whether a word that its new reading lacks is missing, and hasn't just been replaced. That's so if
// the text has nothing in its time, or `token` has the place where it was last heard and no part of
// the reading has.
pub fn Entry.is_unreplaced(self, reading: [Token], token: Token, text: [Token]) -> Bool {
  (reading.is_empty() and @is_silent_in(text))
    or (token.has_place_of(@last_heard) and not reading.any(each => each.has_place_of(@last_heard)))
}

// How many of these tokens, from the first on, fall within the word's time when it's `shift` later.
// is_first says that its reading has no token before them.
fn Entry.size_in_time(self, tokens: [Token], shift: Duration, is_first: Bool) -> Size {
  claim result <= tokens.size
  claim every each in tokens[..result] { each.middle() <= max(@token.end, @as_grown().end) + shift }

  size = tokens.find_where(each => each.middle() > @token.end + shift) else tokens.size
  next = tokens.get(size) else return size
  if not @is_respelled_by(next.moved_by(-shift), is_first and size == 0) { return size }

  until = max(@token.end, @as_grown().end)
  tokens.find_where(each => each.middle() > until + shift) else tokens.size
}

// The committed word, as long as it was last heard to be. A deleted one has moved on since then.
fn Entry.as_grown(self) -> Token {
  if not @reading.is_empty() { return @as_last_heard() }
  Token { ..@token, end: @token.start + (@last_heard.end - @last_heard.start) }
}

// Whether a token respells the word at the length that it has grown to since it committed, and
// isn't just a new word after it. It has to begin with the word, or be the first for it and cover
// most of it.
fn Entry.is_respelled_by(self, token: Token, is_first: Bool) -> Bool {
  last = @as_grown()
  overlap = min(token.end, last.end) - max(token.start, last.start)
  token.start <= @token.middle() or (is_first and overlap * 2 > last.end - last.start)
}

// Whether the text has the token, and its reading doesn't.
fn Entry.is_back_in(self, text: [Token]) -> Bool {
  not @reading.any(each => each.is_like(@token)) and text.any(each => each.is_like(@token))
}

// The entries are those of the latest committed tokens. Of the earlier ones, it keeps only how many
// there were, and the latest time until which one was heard. `boundaries` counts among them all.
pub data Ledger {
  forgotten: Size = 0,
  forgotten_until: Duration = 0s,
  entries: List<Entry> = [],
  boundaries: Size = 0,
}

pub fn Ledger.count(self) -> Size { @forgotten + @entries.size }

// Whether every committed token, as it was last heard, has ended by this time.
pub fn Ledger.is_over_by(self, time: Duration) -> Bool {
  @forgotten_until <= time and @entries.all(entry => entry.heard_until <= time)
}

// The committed tokens that were last heard to end by this time, up to the first that wasn't. This
// is how many of them have entries, or none if there are no such tokens or a forgotten one ends
// later.
pub fn Ledger.leading_over_by(self, time: Duration) -> Size? {
  count = @entries.find_where(entry => entry.heard_until > time) else @entries.size
  if @forgotten_until > time or @forgotten + count == 0 { none } else { count }
}

// Drops the entries that ended by the time `until`, as far as their readings lie within the first
// `behind` tokens that were heard. It stops at one that a guess from `from` could hear again in its
// place. Returns how many tokens the dropped readings had.
pub fn Ledger.forget(edit self, behind: Size, until: Duration, from: Duration) -> Size {
  claim old @forgotten <= @forgotten <= old @forgotten + (old @entries).size
  claim @entries == (old @entries)[@forgotten - old @forgotten..]
  claim result <= behind and result == (old self).readings().size - @readings().size
  claim @sums_up_forgotten(old self)
  claim if @forgotten > old @forgotten {
    (old @entries)[@forgotten - old @forgotten - 1].has_ended_by(until)
  }

  var passed: Size = 0, entries: Size = 0, tokens: Size = 0
  for i, entry in @entries {
    invariant passed == @entries[..i].flat_map(each => each.reading).size
    invariant tokens == @entries[..entries].flat_map(each => each.reading).size

    if entry.reading.size > behind - passed { break }
    passed += entry.reading.size
    end = max(entry.token.end, max(entry.last_heard.end, entry.heard_until))
    if end <= until {
      (entries, tokens) = (i + 1, passed)
    } else if entry.reading.any(each => from - each.end <= place_tolerance) {
      break
    }
  }

  @forget_first(entries)
  tokens
}

pub fn Ledger.without_first(self, count: Size) -> Ledger {
  claim result.forgotten == @forgotten + count and result.entries == @entries[count..]
  claim result.sums_up_forgotten(self)

  Ledger {
    forgotten: @forgotten + count,
    forgotten_until: @heard_until_first(count),
    entries: @entries[count..],
    boundaries: @boundaries,
  }
}

pub fn Ledger.forget_first(edit self, count: Size) {
  claim @forgotten == old @forgotten + count and @entries == (old @entries)[count..]
  claim @sums_up_forgotten(old self)

  @forgotten_until = @heard_until_first(count)
  @entries.remove_range(0, count)
  @forgotten += count
}

// The latest time until which a forgotten token, or one of the first `count` others, was heard.
fn Ledger.heard_until_first(self, count: Size) -> Duration {
  var until = @forgotten_until
  for entry in @entries[..count] { until = max(until, entry.heard_until) }
  until
}

pub fn Ledger.add(edit self, tokens: [Token]) {
  claim @readings() == (old self).readings() + tokens
  claim @has_added(old self, tokens)

  for token in tokens {
    @entries.push(Entry {
      token,
      last_heard: token,
      heard_from: token.start,
      heard_until: token.end,
      reading: [token],
      boundaries_before: @boundaries,
    })

    if token.is_boundary { @boundaries += 1 }
  }
}

pub fn Ledger.known(self) -> List<Known> { @entries.map(entry => entry.known()) }

// The committed part of the text.
pub fn Ledger.heard(self) -> List<Token> {
  claim result == @readings()

  @entries.flat_map(entry => entry.reading)
}

pub fn Ledger.heard_size(self) -> Size {
  claim result == @readings().size

  @entries.sum(entry => entry.reading.size)
}

pub fn Ledger.is_confirmed_by(self, text: [Token]) -> Bool {
  @entries.size <= text.size and every i, entry in @entries { text[i].text == entry.token.text }
}

// Whether the text begins with the words of the readings, at any times.
pub fn Ledger.are_readings_in(self, text: [Token]) -> Bool {
  claim result == has_readings(@entries, text)

  begins_with(text, @heard())
}

pub fn Ledger.has_any_back_in(self, text: [Token]) -> Bool {
  claim result == is_any_back_in(@entries, text)

  @entries.any(entry => entry.is_back_in(text))
}

// Whether the first `seam` tokens that were heard belong to one entry each. If they don't, a text
// that's joined to them has the committed texts only by chance.
pub fn Ledger.has_one_each_before(self, seam: Size) -> Bool {
  claim result == have_one_each(@entries, seam)

  every i, end in @ends() { min(end, seam) == min(i + 1, seam) }
}

// Where each entry's reading ends in the text.
pub fn Ledger.ends(self) -> List<Size> {
  claim result.size == @entries.size and are_ends(result, @readings().size)
  claim (result.last() else 0) == @readings().size
  claim end_as_before(@entries, result)

  var ends = List<Size>(), end: Size = 0
  for i, entry in @entries {
    invariant ends.size == i and are_ends(ends, end) and (ends.last() else 0) == end
    invariant end == @entries[..i].flat_map(each => each.reading).size

    end += entry.reading.size
    ends.push(end)
  }

  ends
}

// Where each entry's reading ends in a new text. The partners are those of the entries, and then
// those of the tentative tokens. first_shift is how far the first token from text[seam] on that
// has one has moved.
pub fn Ledger.ends_in(
  self,
  text: [Token],
  seam: Size,
  partners: [Size?],
  first_shift: Duration,
) -> List<Size> {
  proved require partners.size >= @entries.size and are_in_order(partners, text.size)
  claim result.size == @entries.size and are_ends(result, text.size)
  claim every i, end in result {
    if partners[i] is some(at) { at < end }
  }

  // What they take after the last partner is in the time of a word.
  claim every limit: Duration {
    if first_shift <= limit and move_at_most(@entries, text, limit) {
      may_end_after(partners[..@entries.size], @entries, text, result.last() else 0, limit)
    }
  }

  var ends = List<Size>(), end: Size = 0, shift = first_shift
  for i, entry in @entries {
    invariant every limit: Duration {
      if first_shift <= limit and move_at_most(@entries, text, limit) {
        shift <= limit and may_end_after(partners[..i], @entries, text, end, limit)
      }
    }

    invariant ends.size == i and end <= text.size and are_ends(ends, end)
    invariant every k in i..partners.size {
      if partners[k] is some(later) { end <= later }
    }

    if partners[i] is some(partner) {
      // This also takes any tokens that were inserted before it.
      end = partner + 1
      if partner >= seam { shift = entry.known().shift_to(text[partner]) else shift }
    }

    // An entry whose own text wasn't found takes the unknown tokens that fall within its time.
    if not (partners[i] is some(partner) and text[partner].is_like(entry.token)) {
      stop = next_partner(partners[i + 1..]) else text.size
      if end < stop {
        end += entry.size_in_time(text[end..stop], shift, is_first: end == (ends.last() else 0))
      }
    }

    ends.push(end)
  }

  ends
}

// The last defense against a repeat. Both ways of joining keep the order, so they can leave a
// committed word out of its reading while the same word, at about the same time, looks new. The
// last reading is then stretched to take that stray in. The entries are those of the first ends.
//
// For each such word, only the first open position that `could_be` it is tried. is_stray is given
// the entry, its new reading and that position.
pub fn take_in_strays(
  entries: [Entry],
  text: [Token],
  edit ends: List<Size>,
  could_be: pure fn(Entry, Size) -> Bool,
  is_stray: pure fn(Entry, [Token], Size) -> Bool,
) {
  proved require entries.size <= ends.size and are_ends(ends, text.size)
  claim ends.size == (old ends).size and are_ends(ends, text.size)
  claim every i, end in ends {
    end == (old ends)[i] or (end > (old ends)[i] and i == ends.size - 1)
  }

  claim ends == old ends
    or (ends.last() is some(end) and end > ((old ends).last() else 0) and any i, entry in entries {
      reading = piece(text, old ends, i)
      (every each in reading { not each.is_like(entry.token) })
        and could_be(entry, end - 1)
        and is_stray(entry, reading, end - 1)
    })

  open = ends.last() else return
  var stretched = open
  for i, entry in entries {
    reading = text[if i == 0 { 0 } else { ends[i - 1] }..ends[i]]
    if reading.any(token => token.is_like(entry.token)) { continue }
    for at in open..text.size {
      if not could_be(entry, at) { continue }
      if is_stray(entry, reading, at) { stretched = max(stretched, at + 1) }
      break
    }
  }

  ends[ends.size - 1] = stretched
}

// The tokens before text[seam] haven't been heard again, so an alignment mustn't move them from
// one reading to another, or in or out of the readings. Only a committed word that turns up again
// can take the last reading past tentative ones, since it would otherwise be repeated.
pub fn Ledger.keep_passed(self, text: [Token], seam: Size, edit ends: List<Size>) {
  proved require ends.size == @entries.size and are_ends(ends, text.size) and seam <= text.size
  claim ends.size == @entries.size and are_ends(ends, text.size)
  claim spare_passed(@entries, seam, ends)
  claim (ends.last() else 0) <= seam or ends.last() == (old ends).last()
  claim if seam <= @readings().size and ((old ends).last() else 0) >= seam {
    ends.last() == (old ends).last()
  }

  claim if seam > @readings().size and not is_any_back_in(@entries, text[seam..]) {
    (ends.last() else 0) == @readings().size
  }

  for i, was in @ends() {
    may_grow = was >= seam or (i == ends.size - 1 and @has_any_back_in(text[seam..]))
    ends[i] = if may_grow { max(ends[i], min(was, seam)) } else { was }
  }
}

// Gives each entry its reading in a new text, and reports those whose texts have changed.
pub fn Ledger.revise(
  edit self,
  text: [Token],
  seam: Size,
  ends: [Size],
  first_shift: Duration,
) -> List<Change> {
  proved require ends.size == @entries.size and are_ends(ends, text.size)
  claim @forgotten == old @forgotten and @entries.size == ends.size
  claim every i, entry in @entries { entry.reading == piece(text, ends, i) }
  claim are_reported(old @entries, @entries, @forgotten, result)
  claim @forgotten_until == old @forgotten_until and are_timed(old @entries, @entries)
  claim every i, entry in @entries {
    entry.heard_until == (old @entries)[i].heard_until
      or any each in text { each.end == entry.heard_until }
  }

  claim @readings() == text[..ends.last() else 0]

  var changes = List<Change>(), start: Size = 0, shift = first_shift
  for i, end in ends {
    invariant start == if i == 0 { 0 } else { ends[i - 1] }
    invariant every k in 0..i {
      @entries[k].token.text == (old @entries)[k].token.text
        and @entries[k].reading == piece(text, ends, k)
    }

    invariant @entries[..i].flat_map(each => each.reading) == text[..start]

    // The changes so far are those of the entries that are done, and the others are untouched.
    invariant are_reported((old @entries)[..i], @entries[..i], @forgotten, changes)
      and every k in i..ends.size { @entries[k] == (old @entries)[k] }

    spec done = @entries[..i]
    spec before = old @entries
    spec reported = changes
    was = @entries[i]
    reading = text[start..end]
    if not have_same_texts(reading, was.reading) {
      changes.push(Change {
        index: @forgotten + i,
        committed: was.token.text,
        was: was.reading,
        reading,
      })
    }

    // A token that wasn't found moves with its neighbor. If it followed whatever replaced it, it
    // could creep away from its place. One that was kept from before the seam stays where it is.
    if end > seam and reading.last() is some(last) { shift = was.known().shift_to(last) else shift }
    @entries[i] = was.reread(reading, if start < seam and end <= seam { 0s } else { shift })
    start = end

    // Without these steps, the search for this proof only succeeds now and then.
    proof report_one_more(before[..i], done, before[i], @entries[i], @forgotten, reported, changes)
    prove before[..i + 1] == before[..i] + [before[i]] and @entries[..i + 1] == done + [@entries[i]]
  }

  changes
}

pub fn next_partner(partners: [Size?]) -> Size? {
  try partners.first_where(each => each is not none)
}

pub spec fn Ledger.readings(self) -> [Token] { @entries.flat_map(entry => entry.reading) }

// How many tokens the readings have lost since `before`.
pub spec fn Ledger.dropped_since(self, before: Ledger) -> Int {
  before.readings().size - @readings().size
}

// The tokens have new entries, which read as they do and go on counting the boundaries.
pub spec fn Ledger.has_added(self, before: Ledger, tokens: [Token]) -> Bool {
  kept = before.entries.size
  @entries.size == kept + tokens.size
    and @entries[..kept] == before.entries
    and @boundaries == before.boundaries + tokens.count(each => each.is_boundary)
    and every i, token in tokens {
      entry = @entries[kept + i]
      entry.token == token
        and entry.reading == [token]
        and entry.last_heard == token
        and entry.heard_from == token.start
        and entry.heard_until == token.end
        and entry.boundaries_before
          == before.boundaries + tokens[..i].count(each => each.is_boundary)
    }
}

pub spec fn readings_of(entries: [Entry]) -> [Token] { entries.flat_map(entry => entry.reading) }

// Whether the text has a committed word that its own reading lacks.
pub spec fn is_any_back_in(entries: [Entry], text: [Token]) -> Bool {
  any entry in entries {
    (every each in entry.reading { not each.is_like(entry.token) })
      and any each in text { each.is_like(entry.token) }
  }
}

// Whether the text has a committed word whose reading is empty, or one in its own place.
pub spec fn is_any_stray_in(entries: [Entry], text: [Token]) -> Bool {
  any entry in entries {
    any each in text {
      each.is_like(entry.last_heard)
        and (entry.reading.size == 0 or each.has_place_of(entry.last_heard))
    }
  }
}

// Each reading ends where it did.
pub spec fn end_as_before(entries: [Entry], ends: [Size]) -> Bool {
  ends.size == entries.size and every i, end in ends { end == readings_of(entries[..i + 1]).size }
}

// Whether each reading that begins before the seam is a single token, as far as the seam.
pub spec fn have_one_each(entries: [Entry], seam: Int) -> Bool {
  every i in 0..entries.size {
    min(readings_of(entries[..i + 1]).size, seam) == min(i + 1, seam)
  }
}

// Whether the text begins with the committed texts.
pub spec fn are_confirmed(entries: [Entry], text: [Token]) -> Bool {
  text.size >= entries.size and every i, entry in entries { text[i].text == entry.token.text }
}

pub spec fn has_readings(entries: [Entry], text: [Token]) -> Bool {
  heard = readings_of(entries)
  heard.size <= text.size and every at, was in heard { text[at].is_like(was) }
}

// The readings that ended before the seam end where they did, and the others end no earlier than
// it. The last can also have grown, if it needs to take in a committed word.
pub spec fn spare_passed(entries: [Entry], seam: Int, ends: [Size]) -> Bool {
  ends.size == entries.size and every i, end in ends {
    was = readings_of(entries[..i + 1]).size
    end >= min(was, seam) and (end == was or was >= seam or i == ends.size - 1)
  }
}

// A reading that lies before the seam loses nothing. Only one that ends at the seam, or is the
// last, can gain anything.
pub spec fn are_kept(before: [Entry], after: [Entry], seam: Int) -> Bool {
  before.size == after.size and every i, entry in before {
    end = readings_of(before[..i + 1]).size
    if end <= seam {
      entry.reading.is_prefix_of(after[i].reading)
        and (entry.reading == after[i].reading or end == seam or i == before.size - 1)
    }
  }
}

// These cut the beginning of a text with `size` tokens into consecutive pieces.
pub spec fn are_ends(ends: [Size], size: Int) -> Bool {
  every i in 0..ends.size {
    ends[i] <= size and every k in 0..i { ends[k] <= ends[i] }
  }
}

spec fn piece(text: [Token], ends: [Size], i: Int) -> [Token] {
  require are_ends(ends, text.size) and 0 <= i < ends.size

  text[if i == 0 { 0 } else { ends[i - 1] }..ends[i]]
}

// Two states of the same entries have the same committed texts and boundaries.
pub spec fn are_same_words(before: [Entry], after: [Entry]) -> Bool {
  before.size == after.size and every i, entry in after {
    entry.token.text == before[i].token.text
      and entry.boundaries_before == before[i].boundaries_before
  }
}

// The entries are numbered from `first`. In order, there's a change for just those whose readings
// changed, and it gives the old reading and the new.
pub spec fn are_reported(before: [Entry], after: [Entry], first: Int, changes: [Change]) -> Bool {
  are_same_words(before, after)
    and (every i, each in changes {
      every k in 0..i { changes[k].index < each.index }
    })
    and (every i, entry in after {
      (reads_the_same(entry, before[i]) or any each in changes { each.index == first + i })
    })
    and every each in changes {
      i = each.index - first
      0 <= i < after.size
        and not reads_the_same(after[i], before[i])
        and each.committed == after[i].token.text
        and each.was == before[i].reading
        and each.reading == after[i].reading
    }
}

proof fn report_one_more(
  before: [Entry],
  after: [Entry],
  was: Entry,
  entry: Entry,
  first: Int,
  reported: [Change],
  changes: [Change],
) {
  require are_reported(before, after, first, reported)
    and entry.token.text == was.token.text
    and entry.boundaries_before == was.boundaries_before
  require if reads_the_same(entry, was) {
    changes == reported
  } else {
    changes.last() is some(last)
      and changes == reported + [last]
      and last.index == first + before.size
      and last.committed == entry.token.text
      and last.was == was.reading
      and last.reading == entry.reading
  }

  claim are_reported(before + [was], after + [entry], first, changes)
}

spec fn reads_the_same(a: Entry, b: Entry) -> Bool {
  a.reading.size == b.reading.size
    and every i, token in a.reading { token.text == b.reading[i].text }
}

// An entry was last heard at the latest end in its reading, or if that's empty, when it was before.
// Its last_heard only ever becomes a token of the reading that's the same word, and a reading of
// one token gives its start.
spec fn Entry.is_timed_after(self, before: Entry) -> Bool {
  is_its_own =
    @last_heard == before.last_heard or (@reading.has(@last_heard) and @last_heard.is_like(@token))
  if not is_its_own { return false }
  if @reading.size == 0 { return @heard_until == before.heard_until }
  if @reading.size == 1 and @heard_from != @reading[0].start { return false }
  (every each in @reading { each.end <= @heard_until })
    and any each in @reading { each.end == @heard_until }
}

pub spec fn Entry.has_ended_by(self, time: Duration) -> Bool {
  @token.end <= time and @last_heard.end <= time and @heard_until <= time
}

// A word whose reading is one token was last heard from that token's start.
pub spec fn start_as_read(entries: [Entry]) -> Bool {
  every entry in entries {
    if entry.reading.size == 1 { entry.heard_from == entry.reading[0].start }
  }
}

pub spec fn are_timed(before: [Entry], after: [Entry]) -> Bool {
  before.size == after.size and every i, entry in after { entry.is_timed_after(before[i]) }
}

// forgotten_until is the latest time until which any of the forgotten entries was heard.
pub spec fn Ledger.sums_up_forgotten(self, before: Ledger) -> Bool {
  gone = before.entries.first_items(max(@forgotten - before.forgotten, 0))
  @forgotten_until >= before.forgotten_until
    and (every entry in gone { entry.heard_until <= @forgotten_until })
    and (@forgotten_until == before.forgotten_until
      or any entry in gone { entry.heard_until == @forgotten_until })
}

// Whether a token is this entry's word, as it was committed, as it was last heard or as it's read.
pub spec fn Entry.is_known_as(self, token: Token) -> Bool {
  token.is_like(@token)
    or token.is_like(@last_heard)
    or any each in @reading { token.is_like(each) }
}

// Whether no word of the entries is in the text more than `limit` later than it was.
pub spec fn move_at_most(entries: [Entry], text: [Token], limit: Duration) -> Bool {
  limit >= 0s and every entry in entries {
    entry.token.moves_at_most(text, limit)
      and every each in entry.reading { each.moves_at_most(text, limit) }
  }
}

// Whether the readings have a reason to take in the token before text[end]: it's one of their
// words, or in the time of one, or no later than a committed word that has moved by `limit`, at
// the length that it committed with or has grown to.
pub spec fn may_end_at(entries: [Entry], text: [Token], end: Int, limit: Duration) -> Bool {
  end == 0
    or (0 < end <= text.size and any entry in entries {
      token = text[end - 1]
      entry.is_known_as(token)
        or (any each in entry.reading { token.is_in_time_of(each) })
        or token.middle() <= max(entry.token.end, entry.as_grown().end) + limit
    })
}

// They have a reason to end at any position up to `end` that's beyond those just after the
// partners.
pub spec fn may_end_after(
  partners: [Size?],
  entries: [Entry],
  text: [Token],
  end: Int,
  limit: Duration,
) -> Bool {
  every at in 0..end {
    may_end_at(entries, text, at + 1, limit)
      or any partner in partners { partner is some(later) and at <= later }
  }
}

// A token of the readings belongs to one of the entries.
pub proof fn is_in_a_reading(entries: [Entry], at: Int) {
  require 0 <= at < readings_of(entries).size
  claim any entry in entries { entry.reading.has(readings_of(entries)[at]) }
}

// Ends that spare the passed readings keep them, since the text has their tokens where they were.
pub proof fn sparing_keeps(
  before: [Entry],
  after: [Entry],
  text: [Token],
  seam: Int,
  ends: [Size],
) {
  spec heard = readings_of(before)

  require 0 <= seam <= text.size and every at in 0..min(seam, heard.size) { text[at] == heard[at] }
  require are_ends(ends, text.size) and spare_passed(before, seam, ends) and after.size == ends.size
  require every i, entry in after { entry.reading == piece(text, ends, i) }

  claim are_kept(before, after, seam)
}
