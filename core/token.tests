// The claims lean on these comparisons, and don't prove them.

import ./helpers { timed }

fn are_alike(a: Str, b: Str) -> Bool { timed("{a} 0-300")[0].is_like(timed("{b} 900-1000")[0]) }

test are_alike {
  "cat", "cat"     => true
  "cat", "Cat."    => true
  "école", "ÉCOLE" => true
  "its", "it's"    => true
  "cat", "cats"    => false
  "1", "2"         => false
  "?", "?"         => true
  "?", "!"         => false
}

// The answer is the same whichever token comes first.
fn share_time(line: Str) -> Bool {
  [a, b] = timed(line) else panic("there are two tokens")
  expect a.is_in_time_of(b) == b.is_in_time_of(a)
  a.is_in_time_of(b)
}

test share_time {
  "a 0-300, b 0-300"   => true
  "a 0-300, b 150-450" => true
  "a 0-300, b 152-452" => false
  "a 0-300, b 300-600" => false
  "a 0-900, b 0-100"   => true
  "a 0-10, b 50-60"    => true
  "a 0-10, b 51-61"    => false
}

fn could_be_one(line: Str) -> Bool {
  [a, b] = timed(line) else panic("there are two tokens")
  expect a.could_be(b, 500ms) == b.could_be(a, 500ms)
  a.could_be(b, 500ms)
}

test could_be_one {
  "no 0-300, No 799-900" => true
  "no 0-300, no 800-900" => false
  "no 0-300, go 0-300"   => false
}

test "a token's middle is halfway along it" {
  expect timed("a 100-400, b 700-700").map(token => token.middle()) == [250ms, 700ms]
}
