// One piece of a guess, such as a word, a part of a word or a letter. Its times count from the
// start of the input. is_boundary says whether a release may stop after it.
pub data Token { text: Text, start: Duration, end: Duration, is_boundary: Bool = true }
