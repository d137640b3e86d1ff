// Live captions from a recognizer that keeps changing its mind. Committed words are printed as they
// are, and tentative ones in brackets.

import settled { Guess, Policy, Settler, Token, Update }

// Each guess has the time when it arrived, and the time of its first word.
const recording: List<(Duration, Duration, Text)> = [
  (600ms, 0s, "I scream"),
  (900ms, 0s, "I scream is"),
  (1200ms, 100ms, "ice cream is best"),
  (1500ms, 100ms, "ice cream is best surfed"),
  (1800ms, 200ms, "ice cream is best served"),
  (2100ms, 200ms, "ice cream is best serfed cold"),
]

fn words(line: Str, start: Duration) -> List<Token> {
  var tokens = List<Token>()
  for i, text in line.words().list() {
    tokens.push(Token { text, start: start + 300ms * i, end: start + 300ms * (i + 1) })
  }

  tokens
}

fn show(edit caption: List<Text>, now: Duration, update: Update) {
  for each in update.committed { caption.push(each.token.text) }
  tentative = update.tentative.map(each => "[{each.token.text}]")
  Console.print("{"{now}".pad_start(5)}  {(caption + tentative).join(" ")}")

  for each in update.corrections {
    reading = each.reading.map(token => token.text).join(" ")
    Console.print("         correction: word {each.index}, {each.committed}, is now {reading}")
  }

  for each in update.committed {
    Console.print("         committed: {each.token.text} ({each.reason})")
  }
}

fn main() {
  var settler = Settler.new(Policy { guesses: 2, min_age: 300ms, max_delay: 700ms })
  var caption = List<Text>()
  for (now, start, line) in recording {
    show(edit caption, now, settler.offer(Guess { tokens: words(line, start), from: 0s }, now))
  }

  // The recognizer pauses, and then gives its final answer.
  show(edit caption, 2400ms, settler.tick(2400ms))
  last = Guess { tokens: words("ice cream is best served cold", 200ms), from: 0s, is_final: true }
  show(edit caption, 2500ms, settler.offer(last, 2500ms))
}
