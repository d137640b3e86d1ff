// Guesses with no sense in them: a few words, at any times, in any order.

import settled { Correction, Guess, Held, Policy, Reason, Settler, Tentative, Token, Update }
import ./viewer { Viewer }

type Word = a | b | c
type Tenths = Int where 0 <= it <= 12
type Few = Int where 1 <= it <= 3

data Piece { word: Word, start: Tenths, length: Tenths, is_boundary: Bool }
data Step { wait: Tenths, slide: Tenths, pieces: List<Piece>?, is_final: Bool, until: Tenths? }
data Rules { guesses: Few, min_age: Tenths, max_delay: Tenths, max_shift: Tenths }

fn Rules.policy(self) -> Policy {
  Policy {
    guesses: @guesses,
    min_age: 100ms * @min_age,
    max_delay: 1s * @max_delay,
    max_shift: 100ms * @max_shift,
  }
}

fn tokens_of(pieces: [Piece], from: Duration) -> List<Token> {
  pieces.map(piece => {
    start = from + 300ms * piece.start
    end = start + 100ms * piece.length
    Token { text: piece.word.name, start, end, is_boundary: piece.is_boundary }
  })
}

fn Step.guess(self, from: Duration) -> Guess {
  Guess {
    from,
    tokens: tokens_of(@pieces else [], from),
    is_final: @is_final,
    final_until: @until.map(until => from + 400ms * (until - 1)),
  }
}

test "updates spell the guess, and their reasons are true" (rules: Rules, steps: List<Step>) {
  policy = rules.policy()
  var settler = Settler.new(policy), viewer = Viewer {}, now = 0s
  var history = List<(Duration, List<Text>)>()
  for step in steps {
    now += 100ms * step.wait
    update = if step.pieces is some(pieces) {
      history.push((now, pieces.map(piece => piece.word.name)))
      settler.offer(step.guess(0s), now)
    } else {
      settler.tick(now)
    }

    viewer.apply(update)
    if history.last() is some((_, texts)) { expect viewer.corrected() == texts }

    for each in update.committed {
      match each.reason {
        :final_guess => {
          expect step.pieces is not none
          expect step.is_final
            or (step.guess(0s).final_until is some(until) and each.token.end <= until)
        }
        :max_delay => expect now >= each.token.end + policy.max_delay
        :agreement => {
          run = history.last_items(each.guesses)
          expect run.size >= policy.guesses and now >= run[0].0 + policy.min_age
          expect run.all(((_, texts)) => texts.has(each.token.text))
        }
      }
    }
  }
}

// How many tokens at the front may be scraps. A cut word may have been last heard as another token.
fn most_scraps(tokens: [Token], earlier: [Token], from: Duration) -> Size {
  cut = earlier.filter(word => word.start + 50ms < from)
  if cut.is_empty() { return 0 }
  for at, token in tokens {
    around = earlier.filter(word => token.start < word.end and token.end <= word.end + 50ms)
    if around.is_empty() or (cut + around).all(word => word.text == token.text) { return at }
  }

  tokens.size
}

fn has_in_order(texts: [Text], tokens: [Token]) -> Bool {
  var found = 0
  for text in texts {
    if tokens.get(found)?.text == text { found += 1 }
  }

  found == tokens.size
}

test "moving windows lose nothing from a guess but scraps" (rules: Rules, steps: List<Step>) {
  var settler = Settler.new(rules.policy()), viewer = Viewer {}, now = 0s, from = 0s
  var earlier = List<Token>()
  for step in steps {
    now += 100ms * step.wait
    from += 100ms * step.slide
    tokens = tokens_of(step.pieces else [], from)
    viewer.apply(settler.offer(step.guess(from), now))

    rest = tokens[most_scraps(tokens, earlier, from)..]
    expect has_in_order(viewer.corrected(), rest)

    // Old tokens can be kept only after one of the guess that could be an earlier one.
    last_old = rest.find_last_where(token => {
      earlier.any(word => token.start <= word.end + 100ms * rules.max_shift + 50ms)
    })

    new = if earlier.any(word => word.start <= from + 50ms) {
      rest[(last_old else -1) + 1..]
    } else {
      rest
    }

    expect viewer.corrected().last_items(new.size) == new.map(token => token.text)
    earlier += tokens
  }
}

test "a window's guess at other words leaves the earlier ones as they were" (
  rules: Rules,
  drafts: List<List<Piece>>,
  later: List<Piece>,
) {
  var settler = Settler.new(rules.policy()), viewer = Viewer {}, from = 1ms
  for pieces in drafts {
    tokens = tokens_of(pieces, 0s)
    viewer.apply(settler.offer(Guess { from: 0s, tokens }, 0s))
    from = (tokens.map(token => token.end).max() else 0s) + 100ms
  }

  before = copy viewer
  tokens = tokens_of(later, from).map(token => Token { ..token, text: "new {token.text}" })
  viewer.apply(settler.offer(Guess { from, tokens, is_final: true }, 0s))

  // The window can cut only a committed word that the last draft deleted.
  scraps = before.corrected().size + tokens.size - viewer.corrected().size
  earlier = drafts.flat_map(pieces => tokens_of(pieces, 0s))
  expect scraps == 0
    or (before.readings.has([]) and 0 < scraps <= most_scraps(tokens, earlier, from))

  expect viewer.corrected() == before.corrected() + tokens[scraps..].map(token => token.text)
  for i, reading in before.readings {
    expect viewer.readings[i].first_items(reading.size) == reading
  }

  expect viewer.committed[before.committed.size..].first_items(before.tentative.size)
    == before.tentative
}

test "a final guess that's sent twice adds nothing" (rules: Rules, steps: List<Step>) {
  var settler = Settler.new(rules.policy()), now = 0s, from = 0s
  for step in steps {
    now += 100ms * step.wait
    from += 100ms * step.slide
    guess = step.guess(from)
    _ = settler.offer(guess, now)
    if step.is_final {
      again = settler.offer(guess, now)
      expect again.committed == [] and again.corrections == []
    }
  }
}

test "holding corrections loses nothing, and changes no other word" (
  rules: Rules,
  correction_guesses: Few,
  correction_age: Tenths,
  steps: List<Step>,
) {
  policy = Policy { ..rules.policy(), correction_guesses, correction_age: 100ms * correction_age }
  var settler = Settler.new(policy), viewer = Viewer {}, now = 0s, from = 0s
  var plain = Settler.new(rules.policy()), plain_viewer = Viewer {}
  slides = each(false, true)
  for step in steps {
    now += 100ms * step.wait
    if slides { from += 100ms * step.slide }
    guess = step.guess(from)
    (update, at_once) = if step.pieces is none {
      (settler.tick(now), plain.tick(now))
    } else {
      (settler.offer(guess, now), plain.offer(guess, now))
    }

    viewer.apply(update)
    plain_viewer.apply(at_once)
    expect update.committed == at_once.committed and update.tentative == at_once.tentative

    var latest = copy viewer.readings
    for each in update.held { latest[each.index] = each.reading.map(token => token.text) }
    expect latest == plain_viewer.readings
    if step.is_final and step.pieces is not none { expect update.held == [] }
  }
}

// The open tokens of an update, with their counts and ages.
fn open_records(update: Update) -> List<Tentative> {
  update.committed.map(each => Tentative {
    token: each.token,
    guesses: each.guesses,
    since: each.since,
  }) + update.tentative
}

// A slow model of which tokens commit after a guess that's final only until a time, and why.
fn modeled_reasons(
  open: [Tentative],
  policy: Policy,
  now: Duration,
  until: Duration,
) -> List<Reason> {
  var reasons = List<Reason>(), count = 0
  for Tentative { token, guesses, since } in open {
    is_agreed = guesses >= policy.guesses and now >= since + policy.min_age
    is_forced = token.end <= until or now >= token.end + policy.max_delay
    if not is_agreed and not is_forced { break }

    reasons.push(
      if is_agreed { :agreement } else if token.end <= until { :final_guess } else { :max_delay }
    )
    if is_forced or token.is_boundary { count = reasons.size }
  }

  reasons[..count]
}

// The corrections of an update, whether they're released or held.
fn all_corrections(update: Update) -> List<Held> {
  released = update.corrections.map(each => {
    Correction { index, committed, reading, guesses, since, .. } = each
    Held { index, committed, reading, guesses, since }
  })

  (released + update.held).sorted_by(each => each.index)
}

test "final_until changes only what its call releases" (
  rules: Rules,
  correction_guesses: Few,
  steps: List<Step>,
) {
  policy = Policy { ..rules.policy(), correction_guesses }
  var settler = Settler.new(policy), now = 0s, from = 0s
  slides = each(false, true)
  for step in steps {
    now += 100ms * step.wait
    if slides { from += 100ms * step.slide }
    guess = step.guess(from)
    var twin = copy settler
    usual = twin.offer(Guess { ..guess, final_until: none }, now)
    update = settler.offer(guess, now)

    expect open_records(update) == open_records(usual)
    expect all_corrections(update) == all_corrections(usual)
    expect update.held.all(each => usual.held.has(each))
    if guess.is_final {
      expect update == usual
    } else if guess.final_until is some(until) {
      expect update.committed.map(each => each.reason)
        == modeled_reasons(open_records(usual), policy, now, until)
    }
  }
}

data Segment { gap: Tenths, drafts: List<List<Piece>>, last: List<Piece> }

test "segments that don't overlap give just the updates that each would alone" (
  rules: Rules,
  segments: List<Segment>,
) {
  var settler = Settler.new(rules.policy()), now = 0s, end = 0s, released = 0
  for segment in segments {
    var alone = Settler.new(rules.policy())
    from = end + 100ms * segment.gap
    first_index = released
    end = from + 1ms
    for i, pieces in segment.drafts + [segment.last] {
      guess = Guess { from, tokens: tokens_of(pieces, from), is_final: i == segment.drafts.size }
      for token in guess.tokens { end = max(end, token.end) }

      var expected = alone.offer(guess, now)
      for edit each in expected.committed { each.index += first_index }
      for edit each in expected.corrections { each.index += first_index }
      expect settler.offer(guess, now) == expected

      now += 300ms
      overdue = alone.tick(now).committed.map(each => each.token)
      expect settler.tick(now).committed.map(each => each.token) == overdue
      released += expected.committed.size + overdue.size
    }
  }
}
