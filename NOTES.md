# Notes

There are no open questions about the spec.

## Rules that must always hold
README.md defines their terms, and its limits give the cases where the program falls short of them.

1. A word that I've been given is never taken back, and never changes its place.
2. I'm never given the same word twice, even if a later guess moves it in time, only respells it in the span where it was last heard, or begins by hearing it in its old place once it's closed.
3. A word is released only after enough agreement, a guess that's final as far as its end, or its maximum delay.
4. The reason that I'm given for a word or a correction is true. So nothing that ends after `final_until` is given `:final_guess`, unless the whole guess is final.
5. No word is released ahead of an earlier one that's still tentative.
6. A release stops at a permitted boundary, unless a final guess, `final_until` or the maximum delay forces it. A correction is released only with its whole group.
7. No word or correction is held back once the rules allow its release, and nothing is held after a final guess.
8. Nothing that the recognizer says is lost. The committed words, with their corrections and then their held readings put in, and then the tentative ones, spell its latest guess, together with what's kept from before its window. Only a closed word that's heard again (rule 2) and a scrap (rule 11) may be left out of the guess.
9. A word isn't lost because the window has cut it or passed it, whether it's committed or tentative. What's kept stays in its old order, so it comes before the guess unless that hears an earlier token again. Even then, a token that `from` has wholly passed keeps its place and its reading.
10. A word that the recognizer keeps in its place is released, even if a committed word before it is respelled.
11. A scrap of a word that the window cuts is never released, tentative or in a correction, held or not.
12. If my recognizer is never wrong, and each window has a whole word of the last guess, I get every word once and in order, wherever the window starts.
13. No token is taken for a closed word, and no guess gives one a new reading, though a correction that's already held for it is still released in its turn. So segments that each end in a final guess, and don't overlap, release just the words that each would release alone.
14. `final_until` releases words in its own call alone, never causes a refusal, and makes no difference with `is_final`. If the next guess has a later `from` that's at or after it, the committed words that end by it, as last heard, are closed, up to the first that doesn't.
15. Holding corrections changes nothing else. The committed and tentative words, and what's shown with the held readings put in, are always just those that the default `correction_guesses` and `correction_age` give.

## Other rules that a user would notice
**Guesses and tokens**
- Every call of `offer` counts as a guess, even if it's the same as the last.
- The order of a guess's list is the order of its tokens, and their times needn't be sorted. A committed token has the times of the guess that last had it, so they may overlap those of the token before it.
- Any change to a token's text, even a capital or a comma, starts its agreement again, or is a correction if it's committed. A change to its times or its boundary mark is neither.
- An empty guess deletes all that it covers: the tentative tokens go, and the committed ones get empty readings.

**Comparing tokens**
- Two spellings are close if the letters that they share at their beginnings and ends are more than half of the longer one.
- A token is in a word's time if either one's middle is within the other's span, or their spans are the same to within 50 ms. A neighbor that only overlaps it a little isn't.
- A word has moved only as far as both of its ends have. One that takes in a pause hasn't moved.
- A word that has grown since it committed is respelled by a token that starts by the middle of its committed length, or that's the first in its time and covers most of it. Other tokens in the time that it grew into are new.

**Corrections and closing**
- If the recognizer changes back after a correction was released, that's another correction, which gives the committed text again and has to settle in the same way.
- A held correction that's dropped is a break, as a release is, so its word's maximum delay starts again with the next one.
- For closing, `final_until` and counting a held deletion, a word was last heard in its latest reading that wasn't empty, however that was spelled. Words that were inserted before it aren't its start, and it doesn't move with the guesses that lack it.
- A tick between two guesses makes no difference to what the second closes. `final_until` closes nothing if it's before the end of a word that has been forgotten.

**What a window keeps**
- A tentative token that `from` has passed gains no more guesses. So unless it has enough, it waits for a final guess, a `final_until` that covers it or its maximum delay. It goes into a correction only if a committed word that was missing turns up after it.
- When `from` moves, words that start within `max_shift` after it are kept too, if the guess begins with the word that follows them. A later guess that begins with another word in the place of one of them replaces it.
- If a window's guess has moved back, the words before it are taken to have moved too, and are kept if that puts them before `from`.
- A part of a cut word's reading that's inside the window isn't kept if the guess begins before it.
- A cut token is kept like a passed one if a guess lacks it, and has an earlier token that ends over 50 ms later.
- A new token that a guess lists before one that it hears again stays before that one, and so before any passed tokens that follow it.

**Cut words and their scraps**
- For whether a guess has moved, a cut word that was heard from the window's start needn't come again. A word that ends at about `from` counts as cut, if a guess of that window begins with it.
- A cut word that's listed after the words that haven't moved is still known by its own place. So a new token that has just the span that the window leaves of it is taken for it, if the guess lacks it.
- For scraps, a word's start is the earliest that `from` has passed. So a word is cut by a window that moves in steps of under 50 ms, and it stays cut wherever it's heard later, and if it's respelled in its own time.
- A committed word has scraps even if it has been respelled, split or deleted. Words that were inserted beside it aren't part of its time, but each token of a reading can have scraps of its own.
- A scrap is still one if the next guess begins with the very same token.
