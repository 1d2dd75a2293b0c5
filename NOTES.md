# Notes

## Rules that must always hold
1. No change of base, or series of them, alters any manuscript's words or gaps.
2. A quotation that occurs twice is never anchored without an occurrence number.
3. A damaged or missing leaf is never reported as an omission, or as agreement. Each change of base answers for the words that the notes it's given call lost.
4. A copy reads as the passage does, except where a note names it. A hand differs from what it corrects only where a note names it, so it's never shown as agreeing with, or omitting, a lost stretch that it didn't touch.
5. A note that can't be read, or that contradicts another, is refused with its line. It's never skipped.
6. A change of base never presents what the base has lost as something that it left out.
7. A word quoted with gershayim is never anchored at one without them.
8. Every accepted edition can be rewritten around any copy or hand, with every wording unchanged.
9. Trying one other base first never makes a copy omit a lost word that one reading moves, if that base's passage keeps it. README.md gives the two cases where this can still fail.
10. A hand that no note names is never named by fresh notes, around any base. That's about the hands that the fresh edition declares.
11. A fresh edition never lists, declares or names a siglum that was left out, and it's accepted as it stands.
12. Leaving sigla out never changes the fresh passage, and an empty list of them changes no answer.
13. A copy is never said to have lost a word that it omits and the new base leaves alone, unless a gap has to grow over a move.
14. A lost word that one reading of the new base moves is never shown as omitted, whatever its points, punctuation or case.
15. Saying that a plain copy agrees with the passage never changes a fresh edition.

## Other rules
- חסר is refused, since editors use it for both "omitted" and "lost". A quotation is shortened only as `first … last`: cut words (ברא׳) and וכו׳ aren't expanded.
- A word ends at white space. It also ends after a maqaf, a hyphen, a dash, a sof pasuq, a paseq or one of `, ; : ! ?`, if a letter is next, or brackets or quotation marks and then a letter. A full stop doesn't part two words. Punctuation belongs to its word, and is omitted or replaced with it. A mark that stands alone is a word. A quotation may leave out one that's between its words, and then covers it all the same. One that's quoted has to be there.
- A ligature or a wide letter, such as `ﭏ` or `ﬁ`, matches its plain letters, so it hides no occurrence. So do `װ`, `ױ` and `ײ`, but not `æ` or `œ`.
- Invisible direction marks aren't part of any word. A fresh passage doesn't keep them, or the old line breaks.
- A quoted word with a geresh or an apostrophe only matches a word that has one, however either is typed.
- A word quoted with gershayim only matches a word that has them. They are `״`, `"`, `”`, `“`, `″` or two geresh marks in a row, between two letters, with nothing else there but points, accents or invisible marks. Those match each other, and none is a geresh. Anywhere else the first five are punctuation, and geresh marks are a geresh, as in `‘ה׳’`.
- Occurrences that overlap each count.
- Notes may overlap, but not for the same copy. A copy can't have two additions on the same side of a word, or two variants of any kind on an empty passage.
- A note may name the base only to give it a reading that has a gap, or to repeat the passage's words exactly, as `txt.` does. The reading may have other words along with the gap, since that's how an editor records a partly legible word: `בראשית] A: ברא [פגום]`.
- A word is refused as a misplaced gap if it has `…` or `...`, has a square bracket and no letter or digit, has an opening square bracket with a dot or a word for a loss right after it (`[.a]`, `[חסר דף]`), or is a word for a loss with a closing one right after it (`[דף חסר]`). The words for a loss are חסר and the keywords for the two gaps, in any case and with any punctuation, as in `[דף חסר?]`. That holds in the passage and in readings, escaped or not, apart from a gap's exact mark in a reading.
- A blank reading is refused, and so is an unescaped keyword in one. A keyword counts in any case and with any punctuation, as in `פגום.` or `(Lac.)`, but not with vowel points or a maqaf. It also counts on either side of any other mark that ends a word, even with no letter next, as in `lac.-3`. A backslash anywhere between the same two spaces makes it text.
- Where brought-in words are matched with a copy's variant beside them, as README.md describes, what's left of the two places is noted together, apart from any gap. Each such pair is matched by itself, from left to right. A word that fits both ends goes to the first, or to the end that's away from a gap.
- A word in the middle of a stretch isn't matched. So where one reading of the new base covers a copy's variant, a word that the copy has, and then its gap or another variant, that word is noted as the copy's addition, and again as lost or omitted. It can be printed twice, and after more changes of base, another copy that lost it can be said to omit it.
- A word that a replacement keeps at either end of its quotation isn't brought in, and nor is one that it repeats from under the copy's gap. A variant that the new base shares isn't matched with the words beside it.
- A difference beside a copy's gap, in words that the copy legibly has, gets its own note. What the new base has in the gap, adds at its edge, or has for a word that the copy omits there, goes under the gap, unless it's matched so. The gap stops at the first omitted word that the new base leaves alone, and what's beyond that stays omitted.
- The new base leaves alone a word that one of its readings keeps at either end, unless the reading moves words across it. It doesn't leave alone a word in the middle.
- Where one reading of the new base crosses a gap's edge, it goes under the gap, and the copy's legible words there are noted as an addition. If it covers the gap and keeps no lost word, one note shows the gap among what can be read.
- Fresh notes leave agreed words off both ends of a reading that has a gap. If the gap then has no words under it, its note keeps those that other copies differ in.
- A fresh reading with a gap never repeats a lost word among the agreed ones at its ends. Enough of the copy's words are noted as an addition there to prevent it.
- The note on a gap that has nothing supplied takes in what other copies have for the base's legible words in that reading, what they add at either end, and a reading right beside the gap that's longer than what it replaces or has a gap of its own. It grows to cover those, even over agreed words.
- Where one variant covers both an unsupplied gap of the base's and other lost words, it shares the gap's note, though those words may then not be supplied later.
- If a copy's variant crosses the edge of the base's unsupplied gap, its words for the gap may stand right beside the gap's note.
- A copy doesn't share the note on the base's unsupplied gap if its one reading there would cover both a gap of its own and words that it omits. It has a variant on each side of the omission instead, inside that note's quotation.
- A word that a reading with a gap gives as legible isn't called lost by that note, wherever the quotation has it.
- A lost word that one reading of the new base keeps or moves stays under a gap, if the reading has it once and the quotation has it only where it's lost, as written or bare. Bare words have no vowel points, accents, punctuation or case, and have plain letters for a ligature. If need be the copy's nearest gap on this side of any omission grows to cover it, and the legible words in between are noted as an addition.
- A word isn't taken for lost if the copy's partly legible reading spells it just as the new base does. In any other spelling, it is.
- Moved words have no mark. If one reading moves a word that another copy has lost, fresh notes keep that move in one note, however long, around any base whose passage still has the word. A word is moved if the reading has it once, and the quotation has it only where it's lost, whether words are compared as they're written or bare. Either half of a transposition may have the lost word, but one that changes places with no other joins no notes.
- Around the copy that made such a move, the others have the move back in one note, unless it meets a gap of their own.
- If the new base has another word that's spelled like the moved one, or is the same when bare if the move respells it, the move's note ends short of it where it can, and the copy is said to omit or replace what's left.
- If the new base's reading carries the moved word across the moving copy's own gap, the move shares that gap's note, though the gap's words are then not supplied later.
- Fresh notes write any other move across three or more words as an omission and an addition. An omission and an addition that the editor wrote apart stay apart, so a copy that has lost that word can be said to omit it in its new place.
- A copy may be said to omit the repeat of a lost word that a move has doubled. This is an accepted limit. On `a b c`, take `a b c] B: c a b`, `b] C lac.` and `c] D lac.` Going to B and then D prints "b" twice, and C is damaged at one and omits the other.
- If the new base omits everything, the passage is empty, and its one note quotes nothing.
- Fresh notes shorten a quotation of more than five words. Going back to the first base restores the wordings, but may word the notes differently.
- The caller's JSON can't declare a hand twice.
- A `txt.` or a repeat of the passage's words is a variant like any other, so a later hand that covers only some of its words conflicts with it. Fresh notes divide a `txt.` where a later hand's variants begin and end.
- On an empty passage, a hand's addition sets aside only an addition, and conflicts with any other variant. Its other variants set aside whatever is there.
- In fresh notes, the `txt.` that sets an addition aside stands in that addition's note. An addition quotes the word before it, or the one after it if that saves naming a hand for a variant that it shares with what it corrects. Where neither word does, or the addition is in the note on the base's gap, the hand is named for that variant.
- Fresh notes may repeat a variant for a hand where only that can set an addition aside. This is an accepted limit, and there's no keyword for it. With `earth] B: land; B add.: below; B2: land` at the end of a passage, they name B2 for "land", since `txt.` would bring "earth" back. The same goes for an addition between two variants that the hand shares.
- Where the new base's words make a gap's note longer or shorter for a hand than for what it corrects, fresh notes name the hand for its gap. That happens beside the hand's own corrections.
- Fresh notes don't name a hand for legible words that it has just as what it corrects does, however the given notes divided them, unless it moves a lost word there, or omits words that the other's gap note covers.
- A hand that stays, when what it corrects is left out, becomes a plain copy, even if an earlier one stays. So B3 without B2 isn't declared to correct B.
- Sigla are left out after the base is changed, so the others' variants cover the same words as in the full fresh edition. A gap's note may still take in words that only a left-out copy differs in, and a move stays in one note though only a left-out copy lost its word. A note's variants are put in the order of the sigla that stay.
- In the caller, every argument after `without` is a siglum, even `hebrew` or `without`.
- Only the first mistake that's found is reported. A change of base looks at the edition, then the new base, then for an unknown siglum to leave out, and last for the base among those. Of several unknown ones it gives the first in Unicode order, so the list's order doesn't matter there either.
