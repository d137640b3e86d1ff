import ./token { Token }

// The words of a line, each of which lasts 300 ms. A "_" is a silence of that length.
pub fn spoken(line: Str, start: Duration = 0s) -> List<Token> {
  var tokens = List<Token>()
  for i, word in line.words().list() {
    if word == "_" { continue }
    tokens.push(Token { text: word, start: start + 300ms * i, end: start + 300ms * (i + 1) })
  }

  tokens
}

pub fn line_of(tokens: [Token]) -> Text { tokens.map(token => token.text).join(" ") }

// The words of a line such as "want 0-300, to 300-400", whose times are in ms.
pub fn timed(line: Str) -> List<Token> {
  if line.is_empty() { return [] }
  line.split(',').map(part => {
    [text, span] = part.words().list() else panic("a word has a text and a span")
    [start, end] = span.split('-').filter_map(ms => ms.to_int()) else panic("a span has two ends")
    Token { text, start: 1ms * start, end: 1ms * end }
  })
}

// The letters of a written word, of which only the last is a boundary.
pub fn written(line: Str, start: Duration = 0s) -> List<Token> {
  var letters = spoken(line, start)
  for edit letter in letters[..letters.size - 1] { letter.is_boundary = false }
  letters
}

// The input is divided into slots of 300 ms, and this word fills one.
pub fn word_at(slot: Int, text: Str) -> Token {
  Token { text, start: 300ms * slot, end: 300ms * (slot + 1) }
}
