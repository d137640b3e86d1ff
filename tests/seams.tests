// Where the guess of a window joins what was heard before it. The times in the texts are in ms.

import settled { Guess, Policy, Settler, Token }
import ../core/helpers { timed }
import ./session { Session, agreed_on, by_count, on_the_mat, quick, shown }
import ./viewer { Viewer }

test "a window can start among the committed words, and correct them by their index" {
  var session = Session.new(by_count)
  _ = session.say(0s, "a b c d e", is_final: true)
  expect shown(session.say(0s, "d x f", from: 900ms)) == "| f [4 e>x]"
  expect session.say(0s, "f", from: 1500ms).committed[0].index == 5
}

test "committed words that slip into the next window aren't repeated" {
  var session = Session.new(by_count)
  for _ in 0..2 { _ = session.say(0s, "on the mat") }
  expect shown(session.say(0s, "", from: 900ms)) == "|"
  expect shown(session.say(0s, each("mat today", "the mat today"), from: 900ms)) == "| today"
  expect shown(session.say(0s, "today", from: 900ms)) == "today |"
}

test "a word that slips out of the next window isn't taken to be deleted" {
  var session = Session.new(by_count)
  _ = session.say(0s, "on the mat", is_final: true)
  expect shown(session.say(0s, "mat today", from: 300ms)) == "| today"
}

test "a window can cut between two equal words" {
  var session = Session.new(by_count)
  _ = session.say(0s, "no no", is_final: true)
  expect shown(session.say(0s, "no no", from: 300ms)) == "| no"
}

test "with no max_shift, a word at the start of a window is always a new one" {
  var session = Session.new(Policy { ..by_count, max_shift: 0s })
  for _ in 0..2 { _ = session.say(0s, "no") }
  expect shown(session.say(0s, "no", from: 300ms)) == "| no"
}

test "a tentative word that the window leaves behind is kept, but gains no agreement" {
  var session = Session.new(by_count)
  _ = session.say(0s, "a b")
  expect shown(session.say(0s, "b c", from: 300ms)) == "| a b c"
  expect session.settler.tentative.map(each => each.guesses) == [1, 2, 1]
  expect shown(session.say(0s, "b c", from: 300ms, is_final: true)) == "a b c |"
}

test "a word in a reading before the window stays there, and isn't released again" {
  var session = Session.new(by_count)
  _ = session.say(0s, "well I really", is_final: true)
  expect shown(session.say(0s, "I really well")) == "| [0 well>] [2 really>really well]"
  expect shown(session.say(0s, "do", from: 900ms, is_final: true)) == "do |"
}

test "a reading before the window isn't taken for the committed word after it" {
  var session = Session.new(Policy { guesses: 1, min_age: 0s, max_delay: 0s, max_shift: 0s })
  expect shown(session.hear(0s, "c 0-300, b 0-0, c 0-0")) == "c b c |"
  for line in ["", "c 100-100"] { expect shown(session.hear(0s, line, from: 100ms)) == "|" }
  expect shown(session.hear(0s, "b 400-400, b 400-400", from: 100ms)) == "b b |"
  for expected in ["| [4 b>]", "|"] {
    expect shown(session.hear(0s, "b 500-500", from: 200ms, is_final: true)) == expected
  }
}

test "a word that's kept at the start of a window isn't released beside what replaces it" {
  var session = Session.new(quick)
  _ = session.hear(1s, "their 300-600, cat 600-900")
  expect shown(session.hear(1s, "cat 600-900", from: 300ms)) == "| their cat"
  expect shown(session.hear(1s, "there 300-600, cat 600-900", from: 300ms, is_final: true))
    == "there cat |"
}

test "the words before a window don't hide how far its guess has moved" {
  var session = agreed_on(timed("on 0-300, the 300-600"), timed("mat 600-900"))
  expect shown(session.hear(1s, "a 600-900, mat 900-1200", from: 300ms)) == "mat | [1 the>a]"
}

test "equal words that slip into the next window aren't taken for a respelling" {
  var session = agreed_on(timed("oh 0-300, yes 300-600, no 600-900"), timed("no 900-1200"))
  expect shown(session.hear(1s, "yes 600-900, no 900-1200, no 1200-1500", from: 600ms)) == "no |"
}

test "a window's guess is taken at its word only if it has every committed text that isn't closed" {
  is_closed = each(false, true)
  var session = Session.new(quick)
  for _ in 0..2 { _ = session.hear(0s, "well 0-300", is_final: is_closed) }
  _ = session.hear(0s, "two 2000-2100, to 2100-2300", from: 2s)
  _ = session.hear(0s, "two 2000-2100, to 2100-2300, to 2300-2700", from: 2s)
  expect shown(session.hear(0s, "two 2100-2300, to 2300-2700", from: 2100ms))
    == if is_closed { "|" } else { "to | [2 to>two]" }
}

test "a correction's words aren't released when those left in a window spell the committed ones" {
  var session = agreed_on(timed("well 0-300, I 300-900, really 900-1200"))
  _ = session.hear(1s, "I 300-900, really 900-1200, well 700-1500")
  expect shown(session.hear(1s, "really 900-1200, well 700-1500", from: 900ms, is_final: true))
    == "|"
}

test "a correction's words aren't released when a window's guess is only sent again" {
  var session = Session.new(Policy { guesses: 9, max_delay: 0s, max_shift: 0s })
  for line in ["b 0-0, c 0-0", "c 300-300", "b 0-0, b 300-300"] { _ = session.hear(0s, line) }
  _ = session.hear(0s, "", from: 100ms)
  _ = session.hear(0s, "b 100-100, b 400-400, c 400-400, b 100-100, c 100-100", from: 100ms)
  _ = session.hear(0s, "c 200-200", from: 200ms)
  _ = session.hear(0s, "b 300-300, c 300-300", from: 300ms, is_final: true)
  expect shown(session.hear(0s, "b 300-300, c 300-300", from: 300ms, is_final: true)) == "|"
}

test "a word that's dropped at the start of a window moves with the others" {
  var session = agreed_on(timed(on_the_mat))
  for line in ["the 300-600, mat 600-900", "mat 600-900", "mat 1600-1900"] {
    _ = session.hear(1s, line, from: 300ms)
  }

  expect shown(session.hear(1s, "the 1300-1600, map 1600-1900, today 1900-2200", from: 300ms))
    == "| today [1 the>the] [2 mat>map]"
}

test "words that a window hears again aren't repeated when the ones around them change" {
  (committed, from, line) = each(
    (on_the_mat, 800ms, "uh 800-820, mat 820-900"),
    ("out 0-300, of 300-400, the 400-500", 500ms, "of 500-600, a 600-700"),
    ("out 0-300, of 300-400, the 400-500", 500ms, "of 500-600"),
    ("on 0-900, the 0-900, mat 0-900", 500ms, "on 0-900, the 0-900, rug 0-900"),
  )
  var session = agreed_on(timed(committed))
  expect shown(session.hear(1s, "{line}, today 900-1200", from, is_final: true))
    .starts_with("today |")
}

test "tentative words aren't released twice when they all move far into the window" {
  var session = Session.new(by_count)
  _ = session.say(0s, "a b c d e f")
  expect shown(session.say(0s, "a b c d e f g", from: 900ms, is_final: true)) == "a b c d e f g |"
}

test "tentative words aren't lost when they move back out of the window" {
  var session = Session.new(by_count)
  _ = session.say(0s, "_ _ _ _ a b c d e f")
  first = each("d", "x")
  expect shown(session.say(0s, "{first} e f g", from: 900ms, is_final: true))
    == "a b c {first} e f g |"
}

test "a window's first word isn't kept as well when it's misheard as the next" {
  var session = Session.new(by_count)
  _ = session.say(0s, "one two six ten four")
  expect shown(session.say(0s, "six six ten four", from: 300ms, is_final: true))
    == "one six six ten four |"
}

test "a digit that's said again two words later is new, even with no final guess between" {
  var session = agreed_on(timed("four 0-300, five 300-600, six 600-900"))
  expect shown(session.hear(1s, "five 900-1200, nine 1200-1500", from: 900ms)) == "| five nine"
}

test "a word that was kept at the start of a window isn't repeated when it's back after a noise" {
  var session = Session.new(quick)
  _ = session.hear(1s, "the 330-600, cat 600-900")
  _ = session.hear(1s, "cat 600-900", from: 300ms)
  expect shown(
    session.hear(1s, "uh 300-320, the 330-600, cat 600-900", from: 300ms, is_final: true)
  ) == "uh the cat |"
}

test "a word isn't forgotten early because its guess had moved" {
  (committed, last) =
    each(("on 0-300, the 300-600, um 600-900", "the"), ("on 0-300, the 300-600", "a"))
  var session = agreed_on(timed(committed))
  _ = session.hear(1s, "on 2000-2300, {last} 2300-2600")
  expect shown(session.hear(1s, "{last} 2600-2900, mat 3200-3500", from: 2600ms, is_final: true))
    == "mat |"
}

type Length = Int where 120 <= it <= 900
type Percent = Int where 0 <= it <= 99
type Move = Int where -3000 <= it <= 0

fn moved(word: Token, move: Duration) -> Token {
  Token { ..word, start: word.start + move, end: word.end + move }
}

// The window starts anywhere among words of any lengths. Its guess may also move back, and mishear
// its first word, but it shares two more with the last guess.
test "each word comes once, and the corrected text has it as it was last heard" (
  before: List<Length>,
  shared_lengths: [Length; 3],
  cut: Percent,
  move: Move,
  is_misheard: Bool,
  committed: u8,
) {
  var words = List<Token>(), end = 10s
  for i, length in before + shared_lengths + [300] {
    words.push(Token { text: "w{i}", start: end, end: end + 1ms * length })
    end += 1ms * length
  }

  var settler = Settler.new(Policy { min_age: 0s, max_delay: 1000h }), viewer = Viewer {}
  heard = words[..words.size - 1]
  for tokens in [heard[..Int(committed) % words.size], heard] {
    viewer.apply(settler.offer(Guess { from: 0s, tokens }, 0s))
  }

  released = copy viewer.committed
  if is_misheard { words[before.size].text = "wrong" }
  tokens = words[before.size..].map(word => moved(word, 1ms * move))
  from = tokens[0].start + (tokens[0].end - tokens[0].start) * cut / 100
  viewer.apply(settler.offer(Guess { from, tokens, is_final: true }, 0s))

  texts = words.map(word => word.text)
  expect viewer.committed == released + texts[released.size..]
  expect viewer.corrected() == texts
}

type Fate = kept | respelled | dropped
type Jump = Int where 0 <= it <= 3000
type Gap = Int where 0 <= it <= 499

test "the last word is known when it slips into the window, whatever became of the others" (
  fates: List<Fate>,
  jump: Jump,
  gap: Gap,
) {
  words = List.filled_by(fates.size + 1, i => Token {
    text: "w{i}",
    start: 300ms * i,
    end: 300ms * (i + 1),
  })

  var revised = List<Token>()
  for i, fate in [Fate.kept] + fates {
    text = if fate == :respelled { "other{i}" } else { words[i].text }
    if fate != :dropped { revised.push(moved(Token { ..words[i], text }, 1ms * jump)) }
  }

  var settler = Settler.new()
  _ = settler.offer(Guess { from: 0s, tokens: words, is_final: true }, 0s)
  _ = settler.offer(Guess { from: 0s, tokens: revised }, 0s)
  again = moved(revised[revised.size - 1], 300ms + 1ms * gap)
  update = settler.offer(Guess { from: again.start, tokens: [again], is_final: true }, 0s)
  expect update.committed == [] and update.corrections == []
}
