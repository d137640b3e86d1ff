import ./token { Token }

// The words of a line, each of which lasts 300 ms. A "_" is a silence of that length.
pub fn spoken(line: Str, start: Duration = 0s) -> List<Token> {
  var tokens = List<Token>()
  for i, word in line.words().list() {
    if word == "_" { continue }
    tokens.push(Token { text: word, start: start + 300ms * i, end: start + 300ms * (i + 1) })
  }

  tokens
}

pub fn line_of(tokens: [Token]) -> Text { tokens.map(token => token.text).join(" ") }
