import ./helpers { spoken }

fn committed(line: Str) -> List<Known> {
  spoken(line).map(token => Known { token, is_committed: true })
}

fn partners(known: [Known], line: Str, start: Duration = 0s) -> List<Size?> {
  find_partners(known, spoken(line, start), 500ms)
}

test "tokens are found around a replacement, an insertion and a deletion" {
  expect partners(committed("a b c d"), "a x c y d e") == [0, none, 2, 4]
  expect partners(committed("a b c"), "a c") == [0, none, 1]
  expect partners(committed("a b"), "") == [none, none]
  expect partners([], "a b") == []
}

test "tokens are found however far the guess has moved" {
  expect partners(committed("the cat sat"), "a cat sat on", each(0s, 1s, 100h)) == [none, 1, 2]
}

test "capitals and punctuation don't hide a token" {
  expect partners(committed("hello école ?"), "Hello, ÉCOLE. ! ?") == [0, 1, 3]
}

test "time chooses between equal words" {
  expect partners(committed("_ _ no"), "oh no no no") == [2]
}

test "time is ignored if the guess begins with all that's committed" {
  expect partners(committed("_ no"), "no no no") == [0]
}

test "a word that was replaced isn't paired with a much later one" {
  expect partners(committed("saw the"), "saw a cat sit down on the mat") == [0, none]
  expect partners(committed("went to"), "went all the way to town") == [0, 4]
}

test "a committed token has the first claim on a word" {
  known = committed("a") + [Known { token: spoken("_ a")[0], is_committed: false }]
  expect partners(known, "_ a") == [0, none]
}

test "a corrected token is found by its alias, unless its own text is back" {
  known = [Known { token: spoken("cat")[0], is_committed: true, alias: spoken("bat")[0] }]
  expect partners(known, "_ _ bat") == [0]
  expect partners(known, "bat cat") == [1]
  expect partners(known, "bat _ _ cat") == [0]
}
