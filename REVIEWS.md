# Reviews

## 2027-01-08, of 975b16c
I called the package from a small program that isn't committed. I tried made-up recognizers with words of uneven length and pauses, whose truth is known: ones that are never wrong, through fixed windows, trimmed ones and `final_until`, and ones that respell, drop, split, join and stretch words. I also tried 3,000 words of prose and 3,000 digits, tokens of no length, odd text, huge times, and guesses of 12,000 words. Nothing panicked, the prose came out right in every run, and I found no fault in `final_until` or held corrections themselves.

Times are in ms, and the policy is the default. Every token is a boundary. "Commit" means offering the words from 0 at 1500 and again at 2000.

### Bugs, worst first
**1. A digit is lost when the window cuts the first half of an equal one.** Commit dial 0–300, five 300–600, five 600–900. At 2500, from 400, offer five 600–900, five 900–1200, six 1200–1500, as final.
- Right: "five six" commits, giving "dial five five five six". The cut word is kept (rule 11), the second "five" is just where it was, and the third is new. From 450, that's what happens.
- Seen: only "six" commits, with no correction. The same happens if the third "five" is at 2000–2300, with "six" after it.
- It happens at any distance. Commit dial 0–300, five 300–600. At 4500, from 400, offer five 3500–3800, six 3800–4100, as final. Only "six" commits, though the two fives are 2.9 s apart. README.md allows that only within `max_shift`, or with the next word. From 450, both commit.
- A recognizer that's never wrong, and leaves out the word that's cut, lost 7 of 3,000 digits through a 2 s window every 500 ms.

**2. A word is released twice when the window cuts the first of two equal ones.** Commit dial 0–300, five 300–800, five 800–1000. At 2500, from 700, offer five 700–800, five 800–1000, as final.
- Right: nothing commits. The first token is the end of the cut word, and the second is a committed word with the very same times (rule 2). From 600, with five 600–800, that's what happens.
- Seen: a third "five" commits, as index 3. If the guess isn't final, it's tentative, and the next guess commits it.

**3. Respelling a window's first word can lose a tentative word.** At 1000, offer dial 0–300, two 300–600, ten 600–1200. At 1500, offer those and ten 1200–1400, which is left tentative. At 2000, from 600, offer two 600–1200, ten 1200–1400, ten 1400–1700, as final.
- Right: index 2 is corrected to "two", and "ten ten" commits, by rule 8 and "A respelled word" in README.md. From 0, with "dial two" in front, that's what happens.
- Seen: one "ten" commits, and there's no correction. The text is "dial two ten ten", and should be "dial two two ten ten".

**4. One call takes over a minute after an empty guess.** From 0, offer 12,000 words of 300 ms each ("word0", "word1", …) as final. Offer an empty guess. Then offer 12,000 other words ("other0", …) with the same times, as when an hour is transcribed again in another language.
- Right: about 2 s, which is what it takes without the empty guess. README.md gives 1.5 s if every word differs.
- Seen: 69 s. For 6,000 words it's 14 s, and for 3,000 it's 3 s.

### For the owner to decide
README.md or NOTES.md allows each of these, but they could hurt a user.
1. **Should moving `from` up to `final_until` close the words before it?** It's a natural way to use it, and new words are then taken for old ones.
   - Offer "four five five" at 0–900, until 900. Then, from 900, offer "five five six" at 1000–1900. One "five" is lost, with no correction. A recognizer that's never wrong lost 13 to 18 of 3,000 digits that way.
   - Offer well 0–300, I 300–400, think 400–700, until 700. Then, from 700, offer I 700–800, know 800–1100, you 1100–1400. "I know" is never committed, and "think" is corrected to "know", though it's wholly before `from`. The same happens if the words committed by agreement.
2. **Should a word that ends too late silence what follows?** Offer thank 0–300, you 300–30000, as final, at 900. The final guesses "my name is Ann" from 1200 and "call me back" from 6000 then give empty updates, since every word is a scrap of "you". With you 300–1500, and then do 1200–1350, not 1350–1540, go 1540–1840 from 1200, the text is "thank you go".
3. **Should the next word replace a cut one that took in a pause?** Commit stop 0–1500. From 400, offer now 1300–1600, please 1600–1900. "stop" is corrected to "now", and "now" is never committed. A tentative word that's replaced like that is lost altogether.
4. **The three questions at the top of NOTES.md still stand.** I saw each: a group and a word that stay back despite `final_until`, and the repeat after spans drift.

I also saw limits that earlier tickets accepted: "recog" and then "recognize" are both released, a dropped "to" takes the words up to the next "to" into a correction, and a closed word of no length is released again.
