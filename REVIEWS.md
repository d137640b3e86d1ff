# Reviews

## 2027-01-08, of 975b16c
I called the package from a small program that isn't committed. I tried made-up recognizers with words of uneven length and pauses, whose truth is known: ones that are never wrong, through fixed windows, trimmed ones and `final_until`, and ones that respell, drop, split, join and stretch words. I also tried 3,000 words of prose and 3,000 digits, tokens of no length, odd text, huge times, and guesses of 12,000 words. Nothing panicked, the prose came out right in every run, and I found no fault in `final_until` or held corrections themselves.

Times are in ms, and the policy is the default. Every token is a boundary. "Commit" means offering the words from 0 at 1500 and again at 2000.

### Bugs, worst first
**1. A digit is lost when the window cuts the first half of an equal one.** Commit dial 0–300, five 300–600, five 600–900. At 2500, from 400, offer five 600–900, five 900–1200, six 1200–1500, as final.
- Right: "five six" commits, giving "dial five five five six". The cut word is kept (rule 11), the second "five" is just where it was, and the third is new. From 450, that's what happens.
- Seen: only "six" commits, with no correction. The same happens if the third "five" is at 2000–2300, with "six" after it.
- It happens at any distance. Commit dial 0–300, five 300–600. At 4500, from 400, offer five 3500–3800, six 3800–4100, as final. Only "six" commits, though the two fives are 2.9 s apart. README.md allows that only within `max_shift`, or with the next word. From 450, both commit.
- A recognizer that's never wrong, and leaves out the word that's cut, lost 7 of 3,000 digits through a 2 s window every 500 ms.

**2. A word is released twice when the window cuts the first of two equal ones.** Commit dial 0–300, five 300–800, five 800–1000. At 2500, from 700, offer five 700–800, five 800–1000, as final.
- Right: nothing commits. The first token is the end of the cut word, and the second is a committed word with the very same times (rule 2). From 600, with five 600–800, that's what happens.
- Seen: a third "five" commits, as index 3. If the guess isn't final, it's tentative, and the next guess commits it.

**3. Respelling a window's first word can lose a tentative word.** At 1000, offer dial 0–300, two 300–600, ten 600–1200. At 1500, offer those and ten 1200–1400, which is left tentative. At 2000, from 600, offer two 600–1200, ten 1200–1400, ten 1400–1700, as final.
- Right: index 2 is corrected to "two", and "ten ten" commits, by rule 8 and "A respelled word" in README.md. From 0, with "dial two" in front, that's what happens.
- Seen: one "ten" commits, and there's no correction. The text is "dial two ten ten", and should be "dial two two ten ten".

**4. One call takes over a minute after an empty guess.** From 0, offer 12,000 words of 300 ms each ("word0", "word1", …) as final. Offer an empty guess. Then offer 12,000 other words ("other0", …) with the same times, as when an hour is transcribed again in another language.
- Right: about 2 s, which is what it takes without the empty guess. README.md gives 1.5 s if every word differs.
- Seen: 69 s. For 6,000 words it's 14 s, and for 3,000 it's 3 s.

### For the owner to decide
README.md or NOTES.md allows each of these, but they could hurt a user.
1. **Should moving `from` up to `final_until` close the words before it?** It's a natural way to use it, and new words are then taken for old ones.
   - Offer "four five five" at 0–900, until 900. Then, from 900, offer "five five six" at 1000–1900. One "five" is lost, with no correction. A recognizer that's never wrong lost 13 to 18 of 3,000 digits that way.
   - Offer well 0–300, I 300–400, think 400–700, until 700. Then, from 700, offer I 700–800, know 800–1100, you 1100–1400. "I know" is never committed, and "think" is corrected to "know", though it's wholly before `from`. The same happens if the words committed by agreement.
2. **Should a word that ends too late silence what follows?** Offer thank 0–300, you 300–30000, as final, at 900. The final guesses "my name is Ann" from 1200 and "call me back" from 6000 then give empty updates, since every word is a scrap of "you". With you 300–1500, and then do 1200–1350, not 1350–1540, go 1540–1840 from 1200, the text is "thank you go".
3. **Should the next word replace a cut one that took in a pause?** Commit stop 0–1500. From 400, offer now 1300–1600, please 1600–1900. "stop" is corrected to "now", and "now" is never committed. A tentative word that's replaced like that is lost altogether.
4. **The three questions at the top of NOTES.md still stand.** I saw each: a group and a word that stay back despite `final_until`, and the repeat after spans drift.

I also saw limits that earlier tickets accepted: "recog" and then "recognize" are both released, a dropped "to" takes the words up to the next "to" into a correction, and a closed word of no length is released again.

## 2027-01-08, of 8b37b33
The code is the same as in the review above, so I looked where that didn't, through a caller that isn't committed. I tried handwriting and other tokens whose spans overlap, are out of order or are shared, and words whose length changes after they commit. I tried each single respelling, drop, insertion, split and join among repeated words, mixtures of those among different words, and repeating, extending or trimming the last guess. I also tried odd policies, symbols, 60,000 senseless runs, about 20 kinds of revision of 6,000 words, and 100,000 guesses through a window.

Nothing panicked, no call took a second, and memory stayed flat. A recognizer that's never wrong came out right in 300,000 short runs whose windows begin at a word's start, with letters, punctuation and digits.

Times are in ms, and the policy is the default. Every token is a boundary. Tokens are at 0–300, 300–600 and so on, and are offered from 0, unless it says otherwise.

### Bugs, worst first
**1. Tokens that are wholly before `from` are lost if an earlier one in the list reaches into the window.** That happens when a writer goes back to cross a t or add a word. At 1500, offer t 0–1500, e 300–700, n 700–1100. At 2500, from 1200, offer t 0–1500, s 2000–2400, as final.
- Right: "t e n s" commits. NOTES.md says that a tentative token that `from` has passed is kept, and that times needn't be sorted. The guess can't have "e" and "n", since it would be refused. Without its "t", all four commit.
- Seen: "t s" commits, and "e" and "n" are gone with no sign. If the first guess is offered again at 2000, so that all three commit, "n" is corrected to "t", and the text is "t e t s".
- With an added word: at 3500, offer the 0–500, big 2800–3300, cat 600–1200, sat 1300–1900. At 4200, from 2500, offer big 2800–3300, down 3600–4200, as final. "the big down" commits. If "the cat sat" had committed before "big" was added, "cat" and "sat" get empty readings.
- An overlap of 150 ms is enough, if the next token lasts only 100.

**2. New words are never committed if they fall where a word used to end, though that end has been put right.** At 1500, offer well 0–300, um 300–1500. At 2000, offer it with um 300–2000, so that both commit. At 2100, offer it with um 300–600. At 2500, offer well 0–300, call 1000–1300, me 1300–1600, back 1600–1900, as final.
- Right: "call me back" commits, and "um" gets an empty reading. It was last heard to end at 600, and the new words are nothing like it. That's what happens if "um" is at 300–600 throughout.
- Seen: nothing commits, and "um" is corrected to "call me back". A respelling does the same: with "I eight" for "well um", the final guess "I ate it all up" commits nothing.

**3. A word that's respelled where it stands is released twice, if it has grown since it committed.** Offer I 0–300, eight 300–500 at 500. Offer it with eight 300–1000 at 1000, so that both commit, and with eight 300–2000 at 2000. At 2500, offer I 0–300, ate 300–2000, as final.
- Right: index 1 is corrected to "ate", and nothing commits (rule 2). It has just the span that "eight" had in the last guess. That's what happens if "eight" is at 300–2000 throughout. README.md allows a repeat only if the middle is no longer in the word's old span, and here the respelling changes no time.
- Seen: "ate" commits as index 2, and "eight" gets an empty reading. The released text is "I eight ate".

**4. Joining committed words swallows a tentative word that keeps its place, if its text comes again.** At 900, offer "dial one two". At 1400, offer "dial one two one", which leaves the second "one" tentative. At 2500, offer dial 0–300, 12 300–900, one 900–1200, six 1200–1500, one 1500–1800, as final.
- Right: "one six one" commits (rule 8). README.md's limit on replaced words is for when no later word keeps its place, and here one does. With "nine" for the last "one", all three commit.
- Seen: only the last "one" commits, by agreement, though just this guess had it. Index 1 is corrected to "12 one", and index 2 to "six". The released text is "dial one two one".
- Likewise, with "dial one two one" committed and "five" tentative, "dial 121 five one five" commits a single "five".

### For the owner to decide
README.md or NOTES.md allows each of these, but they could hurt a user.
1. **Should a word that misses one guess still be committed?** Offer "please call" at 600, "please call me back" at 1200, the same without "me" at 1700, and all four as final at 2200. The released text is "please call back". "me" comes only in a correction, which README.md says can be ignored.
2. **Should signs and decimal points count when words are compared?** At 300, offer "1.5". At 900, from 300, offer 15 300–600, ok 600–900, as final. "1.5" is lost with no sign, though it's kept before "16". A committed "-5" is corrected to a "5" that follows it in that way, and "C++" to "C#". The same goes for two different emoji such as ❤️ and ☺️.
3. **Are recognizers that time only whole phrases supported?** Offer "call Ann", both at 0–1000, at 1000, and both at 0–1500, at 1500. At 2000, offer "call Anne at noon", all at 0–2000, as final. Nothing commits, and "Ann" is corrected to "Anne at noon".
4. **Should a word that stays in its place keep its record?** At 600, offer "five six". At 3000, offer nine 0–300, six 300–600, five 2400–2700, six 2700–3000. The unchanged "six" starts again, and the two new words have two guesses each. If that guess is final, they're said to commit by agreement.
