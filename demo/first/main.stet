// The first example in README.md.

import settled { Guess, Policy, Settler, Token, Update }

// Each word of the line lasts 300 ms.
fn words(line: Str) -> List<Token> {
  texts = line.words().list()
  List.filled_by(texts.size, i => Token { text: texts[i], start: 300ms * i, end: 300ms * (i + 1) })
}

fn show(update: Update) {
  for each in update.corrections {
    reading = each.reading.map(token => token.text).join(" ")
    Console.print("correct word {each.index} to {reading}")
  }

  for each in update.committed { Console.print("commit {each.token.text} ({each.reason})") }
  for each in update.tentative { Console.print("maybe {each.token.text}") }
}

fn main() {
  var settler = Settler.new(Policy { guesses: 2, min_age: 200ms, max_delay: 3s })
  show(settler.offer(Guess { from: 0s, tokens: words("the cap") }, 600ms))
  show(settler.offer(Guess { from: 0s, tokens: words("the cat") }, 900ms))

  // While no guess comes, tick regularly.
  show(settler.tick(4s))
  show(settler.offer(Guess { from: 0s, tokens: words("a cat sat"), is_final: true }, 4200ms))
}
