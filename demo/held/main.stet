// Captions with held corrections, as in README.md.

import settled { Guess, Policy, Settler, Token }

fn words(line: Str) -> List<Token> {
  texts = line.words().list()
  List.filled_by(texts.size, i => Token { text: texts[i], start: 300ms * i, end: 300ms * (i + 1) })
}

fn main() {
  var settler = Settler.new(Policy { min_age: 0s, correction_guesses: 2, correction_age: 300ms })
  var caption = List<Text>()
  for i, line in ["I scream", "I scream", "", "ice scream", "ice cream is", "ice cream is best"] {
    update = settler.offer(Guess { from: 0s, tokens: words(line) }, 600ms + 300ms * i)
    for each in update.corrections {
      caption[each.index] = each.reading.map(token => token.text).join(" ")
    }

    for each in update.committed { caption.push(each.token.text) }
    tentative = update.tentative.map(each => " [{each.token.text}]").join("")
    Console.print("{caption.join(" ")}{tentative} ({update.held.size} held)".trim())
  }
}
