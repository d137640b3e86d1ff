import ./helpers { spoken }

fn committed(line: Str) -> List<Known> {
  spoken(line).map(token => Known { token, is_committed: true })
}

fn partners(known: [Known], line: Str, start: Duration = 0s) -> List<Size?> {
  find_partners(known, spoken(line, start), 500ms)
}

test "tokens are found around a replacement, an insertion and a deletion" {
  expect partners(committed("a b c d"), "a x c y d e") == [0, none, 2, 4]
  expect partners(committed("a b c"), "a c") == [0, none, 1]
  expect partners(committed("a b"), "") == [none, none]
  expect partners([], "a b") == []
}

test "tokens are found however far the guess has moved" {
  expect partners(committed("the cat sat"), "a cat sat on", each(0s, 1s, 100h)) == [none, 1, 2]
}

test "capitals and punctuation don't hide a token" {
  expect partners(committed("hello école ?"), "Hello, ÉCOLE. ! ?") == [0, 1, 3]
}

test "time chooses between equal words" {
  expect partners(committed("_ _ no"), "oh no no no") == [2]
}

test "a word that was replaced isn't paired with a much later one" {
  expect partners(committed("saw the"), "saw a cat sit down on the mat") == [0, none]
  expect partners(committed("went to"), "went all the way to town") == [0, 4]
}

test "a committed token has the first claim on a word" {
  known = committed("a") + [Known { token: spoken("_ a")[0], is_committed: false }]
  expect partners(known, "_ a") == [0, none]
}

test "a corrected token is found by its alias, unless its own text is back" {
  known = [Known { token: spoken("cat")[0], is_committed: true, alias: spoken("bat")[0] }]
  expect partners(known, "_ _ bat") == [0]
  expect partners(known, "bat cat") == [1]
  expect partners(known, "bat _ _ cat") == [0]
}

type Word = a | b | c | d
type Beat = Int where 0 <= it <= 9

fn token_at(word: Word, beat: Beat) -> Token { spoken(word.name, 300ms * beat)[0] }

// The least penalty of any alignment, from a whole table and the rules as the comments give them.
fn plain_penalty(known: [Known], guess: [Token]) -> Int {
  var least = List.filled(known.size + 1, List.filled(guess.size + 1, 0))
  for i, each in reverse known {
    for j in reverse 0..=guess.size {
      var options: List<Int> = [least[i + 1][j] + if each.is_committed { 2 } else { 1 }]
      if guess.get(j) is some(token) {
        is_late = token.start > each.token.end + 500ms
        is_own = token.text == each.token.text
        is_alias = token.text == each.alias?.text
        options.push(least[i][j + 1] + if is_late { 1 } else { 0 })
        if is_own or is_alias { options.push(least[i + 1][j + 1] + 1) }
        if is_own and (each.alias is none or is_alias or not is_late) {
          options.push(least[i + 1][j + 1])
        }
      }

      least[i][j] = options.sorted()[0]
    }
  }

  least[0][0]
}

test "the narrow search finds what a full one does" (
  before: List<(Word, Beat, Bool, Word?)>,
  after: List<(Word, Beat)>,
) {
  known = before.map(((word, beat, is_committed, alias)) => {
    Known {
      token: token_at(word, beat),
      is_committed,
      alias: alias.map(each => token_at(each, beat)),
    }
  })

  guess = after.map(((word, beat)) => token_at(word, beat))
  full = search_band(known, guess, known.size + 1, 500ms, 0s)
  expect full.penalty == plain_penalty(known, guess)
  expect find_partners(known, guess, 500ms) == follow(full.rows, guess.size)
}

test "a long run of lost tokens is found by widening the search" {
  words = List.filled_by(200, i => "w{i}")
  new_words = List.filled_by(60, i => "x{i}")
  found = partners(committed(words.join(" ")), (words[..10] + words[60..] + new_words).join(" "))
  expect found[9] == 9 and found[59] is none and found[60] == 10 and found[199] == 149
}
