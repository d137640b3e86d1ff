// Short ways for the examples to offer a guess, and to write the update that comes back.

import settled { Correction, Guess, Policy, Settler, Token, Update }
import ../core/helpers { line_of, spoken, timed }
import ./viewer { Viewer }

// Two guesses in a row are enough.
pub const quick = Policy { guesses: 2, min_age: 0s }

// The same, but nothing is ever overdue.
pub const by_count = Policy { ..quick, max_delay: 1000h }

pub const on_the_mat = "on 0-300, the 300-600, mat 600-900"

// A settler, and what its user has made of the updates.
pub data Session { settler: Settler, viewer: Viewer = Viewer {} }

pub fn Session.new(policy: Policy = Policy {}) -> Session {
  Session { settler: Settler.new(policy) }
}

pub fn Session.offer(
  edit self,
  now: Duration,
  tokens: [Token],
  from: Duration = 0s,
  is_final: Bool = false,
  until: Duration? = none,
) -> Update {
  update = @settler.offer(Guess { from, tokens, is_final, final_until: until }, now)
  @viewer.apply(update)
  update
}

// Offers a line such as "the cat", whose words last 300 ms each and start at `from`.
pub fn Session.say(
  edit self,
  now: Duration,
  line: Str,
  from: Duration = 0s,
  is_final: Bool = false,
  until: Duration? = none,
) -> Update {
  @offer(now, spoken(line, from), from, is_final, until)
}

// Offers a line such as "the 0-300, cat 300-600", whose times are in ms.
pub fn Session.hear(
  edit self,
  now: Duration,
  line: Str,
  from: Duration = 0s,
  is_final: Bool = false,
  until: Duration? = none,
) -> Update {
  @offer(now, timed(line), from, is_final, until)
}

pub fn Session.tick(edit self, now: Duration) -> Update {
  update = @settler.tick(now)
  @viewer.apply(update)
  update
}

// A session that has committed some tokens by agreement, at `now` and 100 ms later. The second of
// those guesses also had the `next` ones.
pub fn agreed_on(
  tokens: [Token],
  next: [Token] = [],
  policy: Policy = quick,
  now: Duration = 900ms,
) -> Session {
  var session = Session.new(policy)
  _ = session.offer(now, tokens)
  update = session.offer(now + 100ms, tokens + next)
  expect update.committed.map(each => each.token) == tokens and update.corrections == []
  expect update.tentative.map(each => each.token) == next
  session
}

// The first `committed` of the words are committed, and the others have had one guess.
pub fn having_heard(words: [Token], committed: Int) -> Session {
  var session = Session.new()
  _ = session.offer(0s, words[..committed], is_final: true)
  if committed < words.size { _ = session.offer(0s, words) }
  session
}

// An update's committed and tentative words, and then its corrections. "agreement cat 2@600" has
// 2 guesses since 600 ms.
pub fn described(update: Update) -> List<Text> {
  update.committed.map(each => "{each.reason} {each.token.text} {record(each.guesses, each.since)}")
    + update.tentative.map(each => "tentative {each.token.text} {record(each.guesses, each.since)}")
    + corrections_in(update)
}

// The corrections that are released, and then the held ones. "1 cat>cap" reads word 1 as "cap".
pub fn corrections_in(update: Update) -> List<Text> {
  released = update.corrections.map(each => {
    Correction { index, committed, reading, reason, guesses, since } = each
    "{reason} {change(index, committed, reading)} {record(guesses, since)}"
  })

  released + update.held.map(each => {
    "held {change(each.index, each.committed, each.reading)} {record(each.guesses, each.since)}"
  })
}

fn change(index: Size, committed: Str, reading: [Token]) -> Text {
  "{index} {committed}>{line_of(reading)}"
}

fn record(guesses: Int, since: Duration) -> Text { "{guesses}@{since.ms()}" }

// An update as "committed | tentative", followed by any corrections.
pub fn shown(update: Update) -> Text {
  committed = line_of(update.committed.map(each => each.token))
  var text = "{committed} | {line_of(update.tentative.map(each => each.token))}"
  for each in update.corrections {
    text.add(" [{each.index} {each.committed}>{line_of(each.reading)}]")
  }

  text.words().list().join(" ")
}
