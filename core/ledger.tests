import ./align
import ./helpers { line_of, spoken }

fn committed(line: Str) -> Ledger {
  var ledger = Ledger {}
  ledger.add(spoken(line))
  ledger
}

// Returns the changes, and the part of the guess that's still open.
fn Ledger.hear(edit self, line: Str, start: Duration = 0s) -> (Text, Text) {
  guess = spoken(line, start)
  known = @known()
  partners = align.find_partners(known, guess, 500ms)
  shift = align.first_shift(known, guess, 0, partners)
  ends = @ends_in(guess, 0, partners, shift)
  changes = @revise(guess, 0, ends, shift)
  size = ends.last() else 0
  expect @heard() == guess[..size] and @ends() == ends

  described = changes.map(each => "{each.committed}>{line_of(each.reading)}")
  (described.join(", "), line_of(guess[size..]))
}

test "a replaced word is corrected once, and again if it changes back" {
  var ledger = committed("the cat")
  expect ledger.hear("the bat sat") == ("cat>bat", "sat")
  expect ledger.hear("the bat sat on") == ("", "sat on")
  expect ledger.hear("the cat sat on") == ("cat>cat", "sat on")
}

test "a dropped word doesn't take the one that follows it" {
  var ledger = committed("the um")
  expect ledger.hear("the _ cat") == ("um>", "cat")
  expect ledger.hear("the um cat") == ("um>um", "cat")
}

test "an inserted word goes with the committed one after it" {
  var ledger = committed("the cat")
  expect ledger.hear("the big cat sat") == ("cat>big cat", "sat")
}

test "a word that's split keeps all of its parts" {
  var ledger = Ledger {}
  ledger.add([Token { text: "recognize", start: 0s, end: 900ms }])
  expect ledger.hear("wreck a nice beach") == ("recognize>wreck a nice", "beach")
}

test "replaced words at either end are placed by how far their neighbors moved" {
  var ledger = committed("the cat sat")
  expect ledger.hear("a cat spat on", each(0s, 200ms, 1h)) == ("the>a, sat>spat", "on")
}

test "new capitals and punctuation are corrections, and new times are not" {
  var ledger = committed("hello world")
  expect ledger.hear("_ hello _ world") == ("", "")
  expect ledger.hear("Hello _ _ _ _ world.") == ("hello>Hello, world>world.", "")
}

test "a word that's replaced again and again keeps its place in time" {
  var ledger = committed("a _ _ d")
  expect ledger.hear("a b") == ("d>b", "")
  expect ledger.hear("a b c") == ("d>b c", "")
  expect ledger.hear("a x") == ("d>x", "")
  expect ledger.hear("a y c _ e") == ("d>y c", "e")
}

test "a dropped first word moves with the others, so that its return doesn't look like a shift" {
  var ledger = committed("a b")
  expect ledger.hear("_ b", 1s) == ("a>", "")
  expect ledger.hear("a x c", 1s) == ("a>a, b>x", "c")
}
