# Notes

## Open questions about the spec
- **Is a far-moved cut word new, even if the word before it has come along?** It is, since the rule asks for the next word. If "on the" is all that was heard, `from` cuts "the", and the guess has "on the" 3 s later, both are released again, as they are when `from` has passed them. Taking them for the old words would lose two digits of "five five … five five".
- **Is a recognizer wrong if it first hears a word across `from`, and then drops it while `from` stays?** It's taken to be, so rule 19 doesn't apply and the word is deleted, as a segment's first word can be. That takes a word that no earlier window had.

## Rules that must always hold
1. A word that I've been given is never taken back, and never changes its place.
2. I'm never given the same word twice, even if a later guess moves it in time.
3. A word is released only after enough agreement, a guess that's final as far as its end, or its maximum delay, and the reason that I'm given is true.
4. No word is released ahead of an earlier one that's still tentative.
5. A release stops at a permitted boundary, unless a final guess, `final_until` or the maximum delay forces it.
6. No word is held back once the rules allow its release.
7. Nothing that the recognizer says is lost: the committed words, with their corrections and then their held readings put in, and then the tentative ones, spell its latest guess, together with what's kept from before its window. That's the guess without the tokens that rules 10 and 12 leave out, and no other token may be left out. What's kept stays in its old order, so it comes before the guess unless that hears an earlier token again.
8. A word that the recognizer keeps in its place is released, even if a committed word before it is respelled.
9. Segments that each end in a final guess, and don't overlap, release just the words that each would release alone.
10. A closed word isn't released again when a later guess begins by hearing it in its old place.
11. A word isn't lost just because the window cuts it, whether it's committed or tentative.
12. A scrap of a word that the window cuts is never released, tentative or in a correction, held or not. README.md says what a scrap is.
13. A correction is released only with its whole group, for a reason that's true, and is never held once the rules allow its release. README.md gives the groups and the reasons.
14. Holding loses nothing: what's shown, with the held readings put in, is always just the corrected text that the default `correction_guesses` and `correction_age` give.
15. Holding corrections never changes the words that are committed or tentative.
16. No token is taken for a closed word, and no guess gives a closed word a new reading. Nothing is held after a final guess, but a correction that's held for a word when `final_until` closes it is still released in its turn.
17. Nothing that ends after `final_until` is given `:final_guess` as its reason, unless the whole guess is final.
18. `final_until` releases words in its own call alone, and never causes a refusal. If the next guess has a later `from` that's at or after it, the committed words that end by it, as last heard, are closed, up to the first that doesn't. With `is_final`, it makes no difference.
19. If my recognizer is never wrong, and each window has a whole word of the last guess, I get every word once and in order, wherever the window starts.
20. A token that `from` has wholly passed keeps its place and its reading, even if an earlier one in the list is heard again.
21. A guess that only respells a committed word, in the span where it was last heard, releases no word for it.

## Other rules that a user would notice
- Any change to a token's text, even a capital or a comma, starts its agreement again, or is a correction if it's committed. A change to its times or its boundary mark is neither.
- Capitals and punctuation are ignored when deciding whether two tokens are the same word.
- Every call of `offer` counts as a guess, even if it's the same as the last.
- If the recognizer changes back after a correction was released, that's another correction, which gives the committed text again and has to settle in the same way.
- A held correction that's dropped is a break, as a release is, so its word's maximum delay starts again with the next one.
- For counting a held deletion, a word was last heard in its latest reading that wasn't empty, however that was spelled. Words that were inserted before it aren't its start, and it doesn't move with the guesses that lack it.
- For `final_until`, a deleted word was last heard to end where its latest reading that wasn't empty did, as for closing. That doesn't move with the guesses that lack it.
- A word that's inserted among committed ones arrives in a correction, and is never committed.
- An empty guess deletes all that it covers: the tentative tokens go, and the committed ones get empty readings.
- A tentative token that `from` has passed is kept. It gains no more guesses, so unless it has enough, it waits for a final guess, a `final_until` that covers it or its maximum delay. It goes into a correction only if a committed word that was missing turns up after it.
- If several reasons apply, agreement is given first, and then a final guess.
- The order of a guess's list is the order of its tokens, and their times needn't be sorted. A committed token has the times of the guess that last had it, so they may overlap those of the token before it.
- Two spellings are close if the letters that they share at their beginnings and ends are more than half of the longer one.
- For closing, a respelled word was last heard where its reading ends, and a deleted one where its last reading did. A tick between the two guesses makes no difference.
- `final_until` closes nothing if it's before the end of a word that has been forgotten.
- A token is in the time of a word that the window cuts if either one's middle is within the other's span, or their spans are the same to within 50 ms. A neighbor that only overlaps it a little isn't.
- A cut tentative word that's respelled in its own time is still the cut word, though its agreement starts again.
- For scraps, a word's start is the earliest that `from` has passed. So a word is cut by a window that moves in steps of under 50 ms, and stays cut wherever it's heard later.
- A committed word has scraps even if it has been respelled, split or deleted. Words that were inserted beside it aren't part of its time, but each token of a reading can have scraps of its own.
- A scrap is still one if the next guess begins with the very same token.
- A word that was first heard across `from`, which hasn't moved since, is deleted by a guess that has nothing of it. Once a guess has had a scrap of it, it's kept like any cut word, since rule 11 would otherwise be broken.
- When `from` moves, words that start within `max_shift` after it are kept too, if the guess begins with the word that follows them. A later guess that begins with another word in the place of one of them replaces it.
- If a window's guess has moved back, the words before it are taken to have moved too, and are kept if that puts them before `from`.
- A word has moved only as far as both of its ends have. One that takes in a pause hasn't moved.
- A tentative token keeps its count and age however far it moves, if the tentative texts are all the same.
- For whether a guess has moved, a cut word that was heard from the window's start needn't come again. A word that ends at about `from` counts as cut, if a guess of that window begins with it.
- A cut word that's listed after the words that haven't moved is still known by its own place. So a new token that has just the span that the window leaves of it is taken for it, if the guess lacks it.
- A cut token is kept like a passed one if a guess lacks it, and has an earlier token that ends over 50 ms later.
- A new token that a guess lists before one that it hears again stays before that one, and so before any passed tokens that follow it.
- A word that has grown since it committed is respelled by a token that starts by the middle of its committed length, or that's the first in its time and covers most of it. Other tokens in the time that it grew into are new.
- A part of a cut word's reading that's inside the window isn't kept if the guess begins before it.
- A reading that the window has passed is never shortened, even if the text then happens to begin with the committed words.
