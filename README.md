# settled
A speech or handwriting recognizer keeps revising its latest output, which makes that output hard to read or act on. This Stet package takes each new guess and tells you which words have settled. You can show those for good, and show the rest as tentative. If the recognizer later changes its mind about a settled word, you get a separate correction, which you can apply or ignore.

## Getting started
Add the package to your program with `stet add PATH/TO/THIS/FOLDER local/settled`. Make one `Settler` for each stream, and give every guess to its `offer`, along with the current time. Call `tick` while no guess comes. Both return an update.

```stet
import local/settled { Guess, Policy, Settler, Token, Update }

// Each word of the line lasts 300 ms.
fn words(line: Str) -> List<Token> {
  texts = line.words().list()
  List.filled_by(texts.size, i => Token { text: texts[i], start: 300ms * i, end: 300ms * (i + 1) })
}

fn show(update: Update) {
  for each in update.corrections {
    reading = each.reading.map(token => token.text).join(" ")
    Console.print("correct word {each.index} to {reading}")
  }

  for each in update.committed { Console.print("commit {each.token.text} ({each.reason})") }
  for each in update.tentative { Console.print("maybe {each.token.text}") }
}

fn main() {
  var settler = Settler.new(Policy { guesses: 2, min_age: 200ms, max_delay: 3s })
  show(settler.offer(Guess { from: 0s, tokens: words("the cap") }, 600ms))
  show(settler.offer(Guess { from: 0s, tokens: words("the cat") }, 900ms))

  // While no guess comes, tick regularly.
  show(settler.tick(4s))
  show(settler.offer(Guess { from: 0s, tokens: words("a cat sat"), is_final: true }, 4200ms))
}
```

This prints:

```
maybe the
maybe cap
commit the (agreement)
maybe cat
commit cat (max_delay)
correct word 0 to a
commit sat (final_guess)
```

"the" commits because two guesses agree on it, "cat" because it has waited long enough, and "sat" because the last guess is final. To try it from this folder, run `stet run demo/first/main.stet`. demo/main.stet is a longer example.

Every time counts from the start of the input, since the package reads no clock. If your recognizer works in segments or slides a window along, set each guess's `from` to the time where it starts, as [the rules](#guesses-and-updates) explain.

## What you can rely on
The compiler proves these things for every call that returns:
- A committed word is never withdrawn, and never changes its text or its number.
- Words commit in order, so none gets ahead of an earlier tentative word.
- A word commits only for a true reason, which is agreement, a final guess or its maximum delay. It isn't kept waiting once the rules allow its release.
- With its corrections and the tentative words, the text holds the whole of the latest guess. Only tokens at the front of a segment's or a window's guess can be left out.
- No correction is lost while it waits to settle.
- If a guess from 0s begins with the committed words, spelled the same, just the rest of it is new, whatever its times.
- If no correction stands, and a window's guess has the last one's words from inside the window (at least one) unchanged and then only later words, those later words are committed or tentative. That's for words that don't overlap and last at least 110 ms. That none of the earlier ones has been forgotten or left out by then is only tested.

**It isn't proved that no word is ever repeated or lost.** That depends on telling which token of a new guess is which earlier word. Beyond plain cases such as the last two, that is only tested, with examples and with made-up recognizers whose true input is known. Sometimes it can only be a guess, and [the limits](#limits) give the known cases where it goes wrong. It's also only tested that holding corrections and `final_until` change nothing but what they should.

The rest of this page is for reference. It has [the limits](#limits), [the exact rules](#the-exact-rules), [exactly what's proved](#exactly-whats-proved), [what's only tested](#whats-only-tested) and [a map of the code](#the-code).

## Limits
These use the terms of [the exact rules](#the-exact-rules). In doubt, the package takes a repeat to be worse than a loss, so most of its mistakes put new words into a correction. tests/limits.tests has examples of many of these.

### A word can be lost
- A word that's really said twice, on both sides of a new `from`, is released once, unless the first was closed or the guess also has a word of the last one from inside the window.
- More generally, if no `final_until` or final guess has closed them, the words just before `from` can be taken for new ones just after it. After "well I think", the window "I know you" commits only "you", and corrects "think" to "know".
- If a window's first word is respelled as the word before it, a tentative word can be lost. With "dial two ten" committed and "ten" tentative, the window "two ten ten" from the first "ten" commits one "ten" and corrects nothing.
- A word that's given too late an end makes scraps of the words that follow it. If "you" is said to end at 30 s, windows that start inside that span release nothing that ends by then.
- If `from` cuts a word that took in a pause, the next word can replace it. That's a correction if the cut word was committed, and a tentative one is lost.
- A word that was first heard across `from` is deleted if a guess drops it while `from` stays, unless a guess has had a scrap of it.
- A word just inside a window is deleted if the guess lacks it and mishears the next.
- Signs and decimal points are ignored like other punctuation. So "15" can be taken for "1.5", "5" for "-5", "C#" for "C++" and one emoji for another, and the earlier word is then lost or corrected.

### A new word can arrive only in a correction
You won't see these words if you ignore corrections.
- A word that's inserted among committed ones is never committed. That includes a word that misses one guess while the next one commits, as when "please call me back" is released as "please call back".
- If a committed word is dropped, or is replaced and no word after it keeps its place, a later word with its text can be taken for it. The words up to that one then arrive as a correction. A close spelling in the word's own place, such as "two" for "to", prevents that, unless the old spelling comes right next.
- Joining committed words can do the same, even if a tentative word keeps its place. When "dial one two" and a tentative "one" become "dial 12 one six one", only the last "one" commits.
- If a word committed with too late an end, and is then dropped or respelled, new words in that old span go into its correction. That's so even if a guess had put its end right.
- A recognizer that times only whole phrases isn't well supported. If all the words share one span, "call Anne at noon" after "call Ann" commits nothing, and corrects "Ann" to "Anne at noon".

### A word can be released twice
- A window's first word can be released in both spellings, if it's respelled as the word after it. A tentative "hat that" that becomes "that that works" commits as "hat that that works".
- A respelled word can be released again if its middle is in neither the span that it committed with nor the one where it was last heard, as when "recog" grows into "recognize". Give an unfinished word `is_boundary: false`.
- Equal words that really move into each other's places can look as if they had stayed, and one can be released again. That happens where `from` cuts a word, or if the guess also revises committed words.
- A word that moves by more than `max_shift` while the words around it change too can look new, as when many words are inserted before it. A move of the whole guess doesn't count toward that, if it shows in a word that comes only once and keeps its position in the list.
- A word that has moved into a window can look new, if the guess has a new word before it.
- A closed word of no length that comes again at the same time is new, since it isn't before its own end.

### Other mistakes
- Scraps aren't left out of a guess whose other words show that it has moved, so one can be released or replace its word. If times wander, a last sliver can also start after its word was last heard to end, and is then a new word.
- A tentative word that stays in its place can lose its record to a later equal one. After "five six", the guess "nine six five six" starts the first "six" again, and gives the last two words two guesses each.
- If corrections are held, the text that's shown can lag behind new words. So "twenty" may still show after "$25" has replaced it, and both are then in the caption until the correction is released.

### How often it goes wrong
The tests count the errors on fixed runs, and fail if a count changes. The tables are at the ends of tests/recognizer.tests and tests/moved_digits.tests.
- A recognizer that mishears 15% of the words in every guess, and drops 15%, has 2 or 3 in 100 dictated digits released again or out of turn, and up to 5 in 100 of "yes" and "no". With words that are all different and also move, it's about 1 in 4,000.
- If that recognizer's words commit early, by `final_until` or a short `max_delay`, one can be released again in another spelling even though they're all different and stay in place. In a trial of 160,000 words that happened once. The remembered spans drift in a run of mistakes, and the tests have one such run.
- One guess that changes a digit to another and also moves, in a dictation with only three different digits, gets 0.3 to 1.2 words wrong on average.
- In a window whose guesses move later by up to 400 ms, a word that `from` seems not to have passed can look deleted. About 1 word in 11 then goes missing from the corrected text, or 1 in 7 digits, or over 1 in 4 of "yes" and "no", though at most about 3 in 100 are lost from what's released.

### Time and memory
Committed tokens are forgotten once `from` has passed them, and a held correction once it's released. A guess of 30 words takes 10 to 30 µs. bench/main.stet measures that, and all of these but the last:
- With `from` at 0s nothing is forgotten, and the cost is the length times the number of disagreements. For an hour of speech, a guess takes up to 15 ms with a few, 0.3 s with 1 word in 20, and 1.5 s and 150 MB if every word differs.
- A token that reaches into the window keeps all later ones from being forgotten. If it spans an hour of them, a guess can take 4 s.
- The costs for an hour don't hold after an empty guess has deleted every word. A guess of 12,000 different words then took 87 s.

## The exact rules
### Guesses and updates
Every time is a Duration **from the start of the input**, including the `now` that you pass to `offer` and `tick`. The package reads no clock. If you process a recording, let `now` be how much of it has been heard.

**A guess** has its tokens in order, `is_final`, an optional `final_until` ([below](#a-guess-thats-final-up-to-a-time)), and `from`, which is the time where it starts to cover the input.

| If the recognizer | `from` is |
|-|-|
| always gives the whole sequence | `0s` |
| starts afresh after each final guess | the start of the current segment |
| slides a window along | the start of the window |

A final guess doesn't start a new sequence by itself. If you leave `from` at 0s for the last two, the earlier words look deleted, and new ones may be mistaken for them.

**A token** commits when it has a reason, and all the tokens before it have one too. It's given the first that applies. The policy's defaults are in parentheses.

| Reason | When |
|-|-|
| `:agreement` | `policy.guesses` guesses in a row (2) have had it, and the first was at least `policy.min_age` ago (500 ms) |
| `:final_guess` | the guess is final, or the token ends by its `final_until` |
| `:max_delay` | its span ended at least `policy.max_delay` ago (4 s) |

**Boundaries.** Give a token `is_boundary: false` if a release shouldn't stop after it, as inside a word or a phrase. Only a final guess, `final_until` or the maximum delay overrides that.

**An update** has four lists.
- `committed` follows what you already have. Each has an `index`, a `token` and a `reason`.
- `tentative` replaces the last such list. Each says how many `guesses` it has survived, and `since` when.
- `corrections` each say that the committed token at `index` now has the `reading` of zero or more tokens. To show corrected text, keep a list for each index, and replace it with the reading. To show text that never changes, ignore them. They're the ones that this call released, in order of index, and each gives its `reason`, `guesses` and `since`.
- `held` replaces the last such list. It has the corrections that haven't settled, in order of index. Each has its `index`, the `committed` text, the latest `reading` with its latest times, `guesses` and `since`. With the default policy it's empty.

**Refusals.** A call fails, and changes nothing, if `now` or `from` goes back, or a token ends before it starts or before `from`. That goes by the guess as you gave it, including any tokens that would be left out.

### Which token is which
Tokens are recognized mainly by their text and order, so a whole guess can move by any amount. Capitals and punctuation are ignored in deciding whether two tokens are the same word. Words that `from` has passed can come back from further than `policy.max_shift` (500 ms) only with the next word, and only while they're remembered. Where neither that nor the rules below decide, a word that's within `max_shift` of a committed one that the guess lacks is taken to be that word.

**A respelled word.** If a guess respells a committed word where it stands, and still has the tentative words with the same texts and times (give or take 50 ms), that's a correction of that word alone. The tentative words keep their records and commit in their turn, even if a later word has the old spelling. But a guess that begins with all the committed texts is taken at its word. A guess that only respells a committed word, in the span where it was last heard, releases no word for it, however that span has changed since it committed.

**A new segment.** If the next guess after a final one has a later `from`, which is at or after the end of every committed word as it was last heard, the earlier words are closed. No token of that guess or a later one is taken for a closed word, and no closed word is corrected again. So segments that each end in a final guess, and don't overlap, release just the words that each would release alone.

A segment often begins by hearing the last closed word again. So the guess that closes words, and every later one, is taken as if it lacked the tokens at its front whose middles are before the latest end of a closed word, whatever their texts.

**A window from `final_until`.** Words are also closed if the next guess after one with `final_until` has a later `from` that's at or after that time ([below](#a-guess-thats-final-up-to-a-time)).

**A word that the window cuts.** When `from` moves past the start of a word, and the guess has neither that word nor anything in its time, the word is kept. A committed one keeps its reading. A tentative one gains no guess, and commits in its turn. If the guess has the word again, or another spelling that covers most of it and isn't a scrap, that takes its place.

Times can't always tell a cut word from an equal one, so two rules decide, ahead of all the others.
- If the last guess had words that start at or after this `from`, and this guess has them all, in order, with the same texts and times (give or take 50 ms), it hasn't moved. Those tokens are those words, and no token after them is the cut word or an earlier one.
- A token that starts more than `max_shift` after the cut word's end is that word only if it comes back with the next one. Otherwise it's new, even if the word before it has come along.

So if your recognizer is never wrong, and each window has a whole word of the last guess, you get every word once and in order, wherever the window starts.

**Going back to cross a t.** A token can end after later ones in the list. Those that `from` has wholly passed keep their places and readings when the earlier one is heard again, and new tokens come after them all. So if the "t" of "ten" ends last, and a window has just "t" and "s", the text is "t e n s". The "t" gains a guess, and the passed letters don't. If it's respelled, the new spelling takes the place of that one token, as a correction if it's committed, and the passed ones still stay.

**Scraps.** A window that begins late in "recognize" may hear "nice". A guess is taken as if it lacked such scraps. Take a word, committed or tentative, whose start `from` has passed by more than 50 ms, in this guess or an earlier one. A token is a scrap of it if all of these hold:
- It starts at or after `from`, and before the word's end as last heard.
- It ends no more than 50 ms after that end.
- It's not that word again, nor another remembered word within `max_shift`.
- Only scraps come before it in the guess.

Scraps aren't left out of a guess that has moved. It has if a would-be scrap is followed by a remembered word from inside the window, and no later token is a remembered word within 50 ms of where it was.

### Holding corrections
By default each correction is sent at once, so corrected captions flicker as much as the recognizer does. Raise `correction_guesses` or `correction_age` to hold each one until it has settled. This is demo/held/main.stet:

```stet
import local/settled { Guess, Policy, Settler, Token }

fn words(line: Str) -> List<Token> {
  texts = line.words().list()
  List.filled_by(texts.size, i => Token { text: texts[i], start: 300ms * i, end: 300ms * (i + 1) })
}

fn main() {
  var settler = Settler.new(Policy { min_age: 0s, correction_guesses: 2, correction_age: 300ms })
  var caption = List<Text>()
  for i, line in ["I scream", "I scream", "", "ice scream", "ice cream is", "ice cream is best"] {
    update = settler.offer(Guess { from: 0s, tokens: words(line) }, 600ms + 300ms * i)
    for each in update.corrections {
      caption[each.index] = each.reading.map(token => token.text).join(" ")
    }

    for each in update.committed { caption.push(each.token.text) }
    tentative = update.tentative.map(each => " [{each.token.text}]").join("")
    Console.print("{caption.join(" ")}{tentative} ({update.held.size} held)".trim())
  }
}
```

The empty guess doesn't blank the caption, and it never says "ice scream":

```
[I] [scream] (0 held)
I scream (0 held)
I scream (2 held)
I scream (1 held)
I scream [is] (2 held)
ice cream is [best] (0 held)
```

A committed word *shows* the reading of its last released correction, or else its committed text. While the texts of its latest reading differ from that, it has a held correction. If they change back, that's dropped, and nothing is sent.

**Counting.** A held correction starts with one guess, and starts again whenever its reading's texts change. A later guess that leaves them the same adds one, if it hears the word again. For that, a token of the reading has to come from that guess, and not be left out. If the reading is empty, `from` has to be at most 50 ms past the word's start, as last heard. A tick adds none.

**Groups.** Two held corrections are linked if their indexes are consecutive, or if the earlier word and every word between them was committed with `is_boundary: false`. Links join them into groups. A group is released whole, by the first offer or tick at which each of its corrections has a reason. Each is given the first that applies.

| Reason | When |
|-|-|
| `:agreement` | it has `policy.correction_guesses` guesses (1), and its `since` is at least `policy.correction_age` ago (0 s) |
| `:final_guess` | the guess is final, or the correction ends by its `final_until` |
| `:max_delay` | some word of its group has had a held correction for `policy.max_delay` without a break, however its reading changed |

A held correction keeps its record and its links however far `from` passes its word. Nothing is held after a final guess.

Everything else goes by the latest readings, whatever is shown, and new words don't wait for corrections.

### A guess that's final up to a time
If the recognizer says that the first part of a guess is final, pass the whole guess, with the time where that part ends as `final_until`.

```stet
// The tokens last 300 ms each. "the" and "cat" commit, and "sat" and "down" are tentative.
update = settler.offer(Guess { from: 0s, tokens: words("the cat sat down"), final_until: 600ms }, 1200ms)
```

The guess is taken in and counted as usual. Then that call releases what ends at or before that time, with no 50 ms allowance:
- Tentative tokens commit, whether or not they're boundaries. That includes those kept from before the window.
- Held corrections are released. One ends at the latest end in its reading, or if that's empty, where its word was last heard to end.

Each is given `:agreement` if it has that, and otherwise `:final_guess`. What ends later keeps its count and age, and goes by the usual rules, so it may be released in the same call, but not as `:final_guess`.

**Order and groups come first.** A token still waits behind an earlier one that ends after `final_until` and has no reason. A correction still waits for its whole group, so if "the cat" becomes "a cap", and only "a" ends by that time, both stay held unless "cap" has a reason too.

`final_until` releases words in its own call alone, so give it again with each guess that it's true of. It may be any time, even one before `from`, after `now` or earlier than the last, and never causes a refusal. With `is_final`, it makes no difference.

**Closing.** If the next guess has a later `from` that's at or after `final_until`, the committed words that end by it, as last heard, are closed, up to the first that doesn't. They're treated like the words before a new segment, except that a correction that's already held for one is still released in its turn. Later words keep their records, and can still be corrected. So can the words that `final_until` committed, until they're closed.

## Exactly what's proved
These hold for every call that returns. The claims are listed on `offer` and `tick` in settled.stet and spelled out in rules/, and one more is in proved.stet. They use these terms:
- *The guess* is the one that you gave, without the tokens that are left out of it.
- *The text* is the latest readings of the committed words, held or not, followed by the tentative tokens. Forgotten words aren't part of it.
- A token is *open* if the update gives it as committed or tentative. The rest of the text is in the readings of earlier words.
- A token is *unchanged* if it has the same text, and its times are within 50 ms of what they were.
- A guess is *joined by places* if it's a window's, and it hasn't moved and `from` cuts a word, or it only respells a committed word or repeats a guess that was joined that way, or going by its texts would lose a passed token or take a far one for a cut word. Other guesses are *joined by texts*.

**Releases**
- Committed tokens are numbered consecutively, and none is withdrawn or changes its text or its number.
- Each reason is the first that's true of the token's span, count and age, and a release stops at a boundary unless it was forced.
- Unless the whole guess is final, `:final_guess` is given only to a token that ends by that call's `final_until`, or a correction whose tokens all do.
- Nothing is tentative after a final guess. A token that ends by `final_until`, is overdue, or is agreed and at a boundary waits only behind a token that has no reason yet.
- A call is refused in just the cases under "Refusals", and then changes nothing.

**Agreement**
- A token either starts afresh, or takes its count and age from a tentative token with the same text. A guess adds at most one to that count, and a tick adds none.
- Tentative tokens that come back unchanged at the front of the open ones keep their `since`. Each gains exactly one guess, or none if it was kept from before the window. The same goes at any times, if the open tokens have just the texts that were tentative.
- If the policy needs at most two guesses, a new settler commits every word after two guesses with the same texts, `min_age` apart. That's for guesses from 0s whose tokens are all boundaries.

**Held corrections**
- A word has a held correction just while the texts of its latest reading differ from what it shows. The held correction has that reading.
- What a word shows changes only by a released correction, and every correction changes it. So holding loses no correction, even of a word that has been forgotten.
- Each is counted as "Counting" says, going by the start that's remembered for a deleted word.
- A group is released just when every correction in it has a reason, and each is given the first that's true. For `final_until`, a deleted word ends where it was last heard to end. Both lists are in order of index.
- No correction is released while its neighbor's is held. None stays held after a final guess, or after a call at which it has been held for `max_delay`.
- With the default `correction_guesses` and `correction_age`, nothing is held. Each reading whose texts change gets a correction at once, by agreement.

**The text, in segments and windows**
- The new text is a beginning of the old one, followed by exactly the guess. If that's joined by places, it can have tokens of the old text kept among its own. Tokens commit from its front, so none commits ahead of an earlier tentative one.
- A guess is joined by places only if `from` is after 0s, and it has a token in an old one's place, or a passed or cut token comes after one that ends later, or the text of a word that started by 50 ms after `from` comes more than `max_shift` after it.
- From 0s, the text is exactly the guess. So it is in a segment that closed the one before and keeps its `from`, until a guess has a scrap.
- Tokens at the front that `from` has wholly passed stay in the text, unless a guess seems to hear one of them again. Then that token, and all that follow it, can be replaced. A guess seems to hear a token again if it:
  - begins in the token's time, or has the same word in that time
  - begins with the same word within `max_shift`, even if that was really said again
  - begins with that word and the next, at any time
  - is joined by places, and anywhere has a token in its time, or the same word within `max_shift` or with the same end.
- A reading that stays from before the window loses no token. A tentative token that stays is still open, unless the text after it has a committed word that was missing from its own reading.
- If a guess is joined by texts, and the text begins with the words of the readings, at any times, those tokens aren't released as new words. The exception is a guess that begins with all the committed texts that aren't closed.
- If a guess begins with an unchanged token of the last one, the old copy doesn't stay as well. That's for a token that lasts some time, is mostly inside the window and wasn't passed by an earlier one, in a guess that closes nothing. If the guess is joined by places, no later token of the old text may have the same place.

**What's left out of a guess**
- Only tokens at its front are left out, and none from 0s.
- Once words are closed, what remains of a guess never begins with a token whose middle is before the latest end of one.
- What remains doesn't begin with a scrap, in the plainest case. That's when the scrap is like no remembered word, its word was last heard to start over 50 ms before `from`, and isn't closed. Also, no token of the guess may be like a word of the text that's over 50 ms away, so this often says nothing when words repeat.
- A token is left out only for one of these reasons:
  - Its middle is before the latest end of a closed word.
  - It's remembered as a scrap of the last guess.
  - It starts between `from` and the end of a different remembered word, ends at most 50 ms after that, and isn't a word of the text within `max_shift`.

**When new words stay out of corrections**

However a window's guess is joined, the tokens after the old ones in it are open if all of these hold:
- No correction stands, so every remembered word reads as it was committed.
- The guess begins with the end of the old text, one for one, and that ended with a token of the last guess. It has every token that starts inside the window, unchanged, and there's at least one. Before those it can have cut ones, whole or clipped.
- No token of the guess has the place of any old token but its own. Unless the first is a cut word, it overlaps its own, is nearer to that than to any other, and is in the time of no other.
- No token that `from` has passed or cut comes after one that ends later.

A lemma shows that words which don't overlap and last at least 110 ms meet the conditions on times.

Say that a guess is joined by places because it hasn't moved, only respells a word or is repeated. If it has the old tokens from where it joins, one for one in their own places and however they're spelled, and no other token in an old place, none of the readings' tokens is open. All that follows them is open too, except up to a committed word that was dropped or is back in its old place. That last part needs a tentative token to follow the readings, or the last of their tokens to be the same word as before.

In five more cases, the readings take just the committed words' part of the new text, and all the rest is open. That's if the guess is joined by texts, and no tentative token stays from before the window. The first case wins if another applies too.
1. The text begins with the committed texts, at any times. In a window, each reading that stays has to be a single word, and the text mustn't also begin with longer readings.
2. The text has just the same words as before, spelled the same, at any times.
3. The text is unchanged, but for one token of a reading that's respelled in its place.
4. The text has the readings word for word, each as it was or respelled in its own time, and then more. No word has taken another's old spelling. The first tentative word is unchanged, or else the last committed word is, and doesn't come twice in a row.
5. The text has the words of the readings, at any times, and none of them stays from before the window. They end with the last committed word, or the first tentative one follows them.

The last two don't cover a guess in which a missing committed word has come back, or a later token is a committed word in its old place. These cases aren't all true of a guess that's joined by places, as tests/equal_words.tests shows.

For any other guess, however it's joined, there's only a limit on how far the corrections reach, and it's loose when words repeat. The last token that they take from the guess is a committed word, is a word of a reading or in the time of one, or is no later than a committed word could have moved, at the length that it committed with or has grown to. That goes by the furthest that any word seems to have moved.

**Closing and forgetting**
- Beyond those that a guess closes, committed tokens are forgotten only up to one that ended at least `max_shift` before `from`, as did its latest reading.
- A guess that closes the earlier words after a final one is all open, and neither it nor a later one corrects them.
- `final_until` closes the words that "Closing" gives, and they're forgotten. No guess gives a forgotten word a new reading, so any correction of one was already held.
- For closing, a word was last heard where its latest reading that wasn't empty ends, even if the word has been forgotten.
- So after a final guess, one with a later `from` closes the words if every earlier guess's tokens had ended by that `from`. It doesn't if a token of the final guess ends later.

## What's only tested
- The comparisons that the proofs share with the code: whether two tokens are the same word, are near, or are in each other's time, and whether two readings have the same texts.
- That holding changes nothing else: the committed words, the tentative ones and the latest readings are just those that the defaults give. All that's proved of them holds for any policy, but no proof compares two policies.
- That `final_until` changes only what its call releases, and nothing with `is_final`. All that's proved holds with any `final_until` or none, but no proof compares two such calls.
- Where a word started when it was last heard, for counting a held deletion.
- Which token is which in any guess that the proofs don't cover, such as one that both revises committed words and moves them, or splits, joins or drops them. That includes that no word is repeated or lost there, and that a token keeps its record when it moves by more than 50 ms or one before it changes.
- Which token is which in a guess that's joined by places, beyond the cases above, and that a guess is joined that way when it should be. That includes the rest of the two rules for a cut word, that passed tokens stay after an earlier one that's heard again, and that a respelling in a window releases no word.
- That none of an ordinary window's unchanged words is forgotten or left out, which the proof about its later words takes as given.
- Just where a window's guess joins the text before it, even if it begins with an unchanged token. The proofs only set limits on that, and a wrong join can repeat or lose a word.
- The rest of the rule on scraps: that a word stays cut once it's heard from the window's start, that a word which isn't cut has none, that the tokens remembered as the last guess's scraps really were, and when a guess counts as moved.
- That a word which the window cuts in two is kept, that a segment goes on just as it would alone, and that old tokens do get forgotten.

The tests use examples, senseless generated guesses, and made-up recognizers that respell, mishear, drop and move words whose truth is known. With words that are all different and stay in place, they allow no repeated, reordered or lost word, and with inserted noises no text twice. If such words commit early, they allow one to come again respelled, as the limits say. Other tests start a window anywhere in a word, caption through a fixed window that hears scraps, begin a segment with a closed word, follow a recognizer that's never wrong through windows that start anywhere among equal words, cross and add letters, respell words whose spans keep changing, and offer the same revisions with and without jumps in time. Held corrections are compared with a slow model, and with a settler that holds nothing. What `final_until` releases is compared with slow models, and with the same call without it. After it closes words, a settler is compared with one that never heard them. Some indexes and counts are checked at run time.

## The code
| Where | What it does |
|-|-|
| settled.stet | It has the interface, and lists the claims on `offer` and `tick`. |
| steps.stet | It has the steps of a call, in order. |
| rules/ | It spells out the claims, with a file for each subject. |
| core/closing.stet, scraps.stet, cuts.stet, window.stet | They decide what a guess closes, what's left out of it, and which words the window has cut or passed. |
| core/joining.stet | It chooses how a guess joins the earlier words, and explains the two ways. Start here to learn which token is which. |
| core/texts.stet, division.stet, align.stet, anchor.stet | They join and divide a guess by its texts. |
| core/places.stet, pairing.stet, placed_division.stet | They do so by its places. |
| core/ledger.stet, survival.stet | They remember the committed words, and the records of the tentative ones. |
| core/release.stet, holding.stet | They decide which tokens and corrections are released. |
| tests/ | It has the tests, with a file for each subject. |
