# Notes

## Open questions about the spec
- **What if a token reaches its maximum delay where no boundary is permitted?** The delay wins, and the token commits. Otherwise input with no boundaries would be held back for ever. A final guess also commits up to its end.
- **When does a token's delay start?** At the end of its time span, and not when it was first guessed. Otherwise a word that changes with every guess would hold back all the words after it.
- **Does a guess always cover the whole sequence?** Many recognizers start afresh after a final guess, or slide a window along. So each guess says from what time it covers the input, and a final guess doesn't start a new sequence by itself.
- **Is a word the same one at a new time, or was it said twice?** Some guesses can be read either way. Where the word is close to a committed one that the guess would otherwise lack, it's taken to be that one, since the spec forbids repeats.

## Rules that must always hold
1. A word that I've been given is never taken back, and never changes its place.
2. I'm never given the same word twice, even if a later guess moves it in time.
3. A word is released only after enough agreement, a final guess or its maximum delay, and the reason that I'm given is true.
4. No word is released ahead of an earlier one that's still tentative.
5. A release stops at a permitted boundary, unless a final guess or the maximum delay forces it.
6. No word is held back once the rules allow its release.
7. Nothing that the recognizer says is lost: the committed words, with their corrections, and then the tentative ones, spell its latest guess.
