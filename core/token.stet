import unicode

// One piece of a guess, such as a word, a part of a word or a letter. Its times count from the
// start of the input. is_boundary says whether a release may stop after it.
pub data Token { text: Text, start: Duration, end: Duration, is_boundary: Bool = true }

// Recognizers often add capitals and punctuation late, so a token is recognized by its text without
// them. A token that has nothing but punctuation keeps it.
internal fn Token.key(self) -> Text {
  var bare = ""
  for c in @text.chars {
    if not unicode.is_punctuation_or_symbol(c) { bare.push_char(c) }
  }

  unicode.name_key(if bare.is_blank() { @text } else { bare })
}

internal fn Token.is_like(self, other: Token) -> Bool {
  @text == other.text or @key() == other.key()
}

// Whether two tokens begin and end with so many of the same letters that those are most of each, as
// "to" and "two" do.
internal fn Token.resembles(self, other: Token) -> Bool {
  claim if @text == other.text { result }

  a = @key().char_list()
  b = other.key().char_list()
  shorter = min(a.size, b.size)
  var front = 0, back = 0
  while front < shorter and a[front] == b[front] { front += 1 }
  while front + back < shorter and a[a.size - 1 - back] == b[b.size - 1 - back] { back += 1 }
  a == b or 2 * (front + back) > max(a.size, b.size)
}

// How far apart two spans are, counting both of their ends.
internal fn Token.distance_to(self, other: Token) -> Duration {
  (@start - other.start).abs() + (@end - other.end).abs()
}

// How much later `other` is. That's the move that both ends share, since one alone is only a change
// of length, as when a word takes in a pause.
internal fn Token.shift_to(self, other: Token) -> Duration {
  (at_start, at_end) = (other.start - @start, other.end - @end)
  0s.clamp(min(at_start, at_end), max(at_start, at_end))
}

internal fn Token.moved_by(self, shift: Duration) -> Token {
  Token { ..self, start: @start + shift, end: @end + shift }
}

// Whether two tokens have less than max_shift of silence between them.
internal fn Token.is_near(self, other: Token, max_shift: Duration) -> Bool {
  max(@start - other.end, other.start - @end) < max_shift
}

internal fn Token.could_be(self, other: Token, max_shift: Duration) -> Bool {
  @is_near(other, max_shift) and @is_like(other)
}

// A token has kept its place if neither of its ends has moved by more than this.
internal const place_tolerance = 50ms

internal fn Token.has_place_of(self, other: Token) -> Bool {
  (@start - other.start).abs() <= place_tolerance and (@end - other.end).abs() <= place_tolerance
}

// Whether two tokens are about the same part of the input, and aren't just neighbors that overlap.
internal fn Token.is_in_time_of(self, other: Token) -> Bool {
  @has_place_of(other) or @start <= other.middle() <= @end or other.start <= @middle() <= other.end
}

internal fn Token.middle(self) -> Duration { @start + (@end - @start) / 2 }

pub fn have_same_texts(a: [Token], b: [Token]) -> Bool {
  a.size == b.size and every i in 0..a.size { a[i].text == b[i].text }
}

pub fn begins_with(tokens: [Token], words: [Token]) -> Bool {
  // A caller's proof takes a long search to find this by itself.
  claim if result and words.size >= 2 {
    tokens.size >= 2 and tokens[0].is_like(words[0]) and tokens[1].is_like(words[1])
  }

  words.size <= tokens.size and every i in 0..words.size { tokens[i].is_like(words[i]) }
}

// Whether a token has an earlier one's text, and its times give or take 50 ms.
pub spec fn Token.is_unchanged_from(self, was: Token) -> Bool {
  @text == was.text and (@start - was.start).abs() <= 50ms and (@end - was.end).abs() <= 50ms
}

pub spec fn Token.is_mostly_before(self, time: Duration) -> Bool { @middle() < time }

// Whether each token of the text that's the same word as this one ends at most `limit` after it.
pub spec fn Token.moves_at_most(self, text: [Token], limit: Duration) -> Bool {
  every each in text {
    if each.is_like(self) { each.end - @end <= limit }
  }
}
