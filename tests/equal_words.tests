// A window that cuts one of several equal words. The times in the texts are in ms.

import settled { Guess, Settler, Token }
import ../core/helpers { spoken, timed }
import ./session { Session, having_heard, shown }
import ./viewer { Viewer }

// What a user has after these tokens have committed, and then a final guess.
fn after(committed: [Token], from: Duration, line: Str) -> Viewer {
  var settler = Settler.new(), viewer = Viewer {}
  for now in [1500ms, 2s] {
    viewer.apply(settler.offer(Guess { from: 0s, tokens: committed }, now))
  }

  viewer.apply(settler.offer(Guess { from, tokens: timed(line), is_final: true }, 4500ms))
  viewer
}

test "a digit isn't lost when the window cuts an equal one" {
  expect after(spoken("dial five five"), 400ms, "five 600-900, five 900-1200, six 1200-1500")
    .is_just("dial five five five six")
}

test "a digit isn't released twice when the window hears the end of an equal cut one" {
  committed = timed("dial 0-300, five 300-800, five 800-1000")
  expect after(committed, 700ms, "five 700-800, five 800-1000").is_just("dial five five")
}

test "a guess hasn't moved if its words are within 50 ms of where they were" {
  start = each(650, 651)
  viewer = after(spoken("dial five five"), 400ms, "five {start}-900, five 900-1200, six 1200-1500")
  expect viewer.is_just(if start == 650 { "dial five five five six" } else { "dial five five six" })
}

test "a guess that hasn't moved isn't taken at its word, though it has the committed texts" {
  expect after(spoken("five five"), 100ms, "five 300-600, five 600-900").is_just("five five five")
}

test "an equal word that's inserted among those that haven't moved is only a correction" {
  committed = timed("dial 0-300, five 300-600, five 900-1200")
  viewer = after(committed, 100ms, "five 300-600, five 600-900, five 900-1200")
  expect viewer.committed.size == 3 and viewer.readings[2] == ["five", "five"]
}

test "a respelled cut word doesn't take a later token with its old spelling" {
  viewer = after(spoken("dial five five"), 400ms, "hive 300-600, five 600-900, five 900-1200")
  expect viewer.committed == ["dial", "five", "five", "five"]
  expect viewer.readings == [["dial"], ["hive"], ["five"], ["five"]]
}

test "the end of a cut word isn't taken for a very short one after it" {
  committed = timed("dial 0-300, five 300-800, five 800-830")
  expect after(committed, 780ms, "five 780-800, five 800-830").is_just("dial five five")
}

test "a deleted word that comes back in a guess that hasn't moved isn't released again" {
  var settler = Settler.new(), viewer = Viewer {}
  viewer.apply(settler.offer(Guess { from: 0s, tokens: spoken("a b c d"), is_final: true }, 0s))
  (earlier, line) = each(
    ("a b _ d", "b 300-600, c 600-900, d 900-1200"),
    ("a b c", "b 300-600, c 600-900, d 900-1200"),
    ("a b c", "b 300-600, c 600-900, d 1800-2100"),
    ("a b _ d", "b 300-600, d 900-1200, c 1200-1500"),
    ("_ b c d", "a 100-300, b 300-600, c 600-900, d 900-1200"),
  )
  viewer.apply(settler.offer(Guess { from: 0s, tokens: spoken(earlier) }, 0s))
  viewer.apply(settler.offer(Guess { from: 100ms, tokens: timed(line), is_final: true }, 0s))
  expect viewer.committed == ["a", "b", "c", "d"] and viewer.corrected().size == 4
}

test "a digit that's said long after an equal cut one is new" {
  expect after(spoken("dial five"), 400ms, "five 3500-3800, six 3800-4100")
    .is_just("dial five five six")
}

type Digit = five | six
type Offset = Int where 1 <= it <= 299
type Gap = Int where 501 <= it <= 3000

// What the guesses make of the cut word, before the window cuts it and then.
type Fate = kept | deleted | respelled | heard_again

fn dictated(digits: [Digit], start: Duration) -> List<Token> {
  spoken(digits.map(digit => digit.name).join(" "), start)
}

test "whatever starts over max_shift after a cut word that has no next one is new" (
  earlier: List<Digit>,
  cut: Digit,
  fate: Fate,
  offset: Offset,
  gap: Gap,
  later: List<Digit>,
) {
  words = dictated(earlier + [cut], 0s)
  last = words[earlier.size]
  is_committed = each(false, true)
  var settler = Settler.new(), viewer = Viewer {}
  viewer.apply(settler.offer(Guess { from: 0s, tokens: words, is_final: is_committed }, 0s))
  if fate == :deleted {
    viewer.apply(settler.offer(Guess { from: 0s, tokens: words[..earlier.size] }, 0s))
  }

  var expected = copy viewer, tokens = dictated(later, last.end + 1ms * gap)
  if fate is :respelled | :heard_again {
    text = if fate == :respelled { "nine" } else { last.text }
    tokens.insert(0, Token { ..last, text })
    if is_committed {
      expected.readings[earlier.size] = [text]
    } else {
      expected.tentative[earlier.size] = text
    }
  }

  expected.tentative += later.map(digit => digit.name)
  viewer.apply(settler.offer(Guess { from: last.start + 1ms * offset, tokens }, 0s))
  expect viewer == expected
}

type Length = Int where 110 <= it <= 900
type Jitter = Int where -50 <= it <= 50
type Percent = Int where 0 <= it <= 99

data Said { digit: Digit, length: Length, start_jitter: Jitter, end_jitter: Jitter }

// A claim says this of the remembered words and of the guess without its scraps, and this checks
// that an ordinary window is such a guess.
test "after a window's words come unchanged, all the later ones are committed or tentative" (
  passed: List<Said>,
  cut: Said,
  inside: (Said, List<Said>),
  later: List<Said>,
  depth: Percent,
  committed: u8,
) {
  var words = List<Token>(), heard_again = List<Token>()
  for said in passed + [cut, inside.0] + inside.1 + later {
    start = words.last()?.end else 0s
    word = Token { text: said.digit.name, start, end: start + 1ms * said.length }
    words.push(word)
    heard_again.push(Token {
      ..word,
      start: start + 1ms * said.start_jitter,
      end: word.end + 1ms * said.end_jitter,
    })
  }

  heard = words[..words.size - later.size]
  var session = having_heard(heard, Int(committed) % (heard.size + 1))
  from = words[passed.size].end - 1ms * (cut.length * depth / 100)
  update = session.offer(0s, heard_again[passed.size + 1..], from)
  open = update.committed.map(each => each.token) + update.tentative.map(each => each.token)
  expect open.last_items(later.size) == heard_again[heard.size..]
}

// These show why two claims on `offer` leave out a guess that's joined by places.

test "by places, a text that begins with the committed texts needn't be taken at its word" {
  var session = having_heard(timed("dial 0-300, five 300-600, five 900-1200"), 3)
  update = session.hear(0s, "five 300-600, five 600-900, five 900-1200", from: 100ms)
  expect session.viewer.corrected()[..3] == session.viewer.committed
  expect shown(update) == "| [2 five>five five]"
}

test "by places, a text that begins with the words of the readings can have one as a new word" {
  var session = Session.new()
  _ = session.hear(0s, "five 300-600", from: 400ms, is_final: true)
  expect shown(session.hear(0s, "five 3500-3800", from: 400ms)) == "| five [0 five>]"
}
