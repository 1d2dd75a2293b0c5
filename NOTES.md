# Notes

## Rules that must always hold
1. Every accepted edition can be rewritten around any copy or hand, and no change of base, or series of them, alters any manuscript's words or gaps.
2. A quotation that occurs twice is never anchored without an occurrence number, and a word quoted with gershayim is never anchored at one without them.
3. A damaged or missing leaf, even the base's own, is never reported as an omission, or as agreement. Each change of base answers for the words that the notes it's given call lost. That includes a lost word that one reading moves, whatever its points, punctuation or case. It also holds for such a word if one other base is tried first and its passage keeps the word, apart from the two cases in README.md's limits.
4. A copy is never said to have lost a word that it omits and the new base leaves alone, unless a gap has to grow over a move.
5. A copy reads as the passage does, except where a note names it, and saying that a plain copy agrees never changes a fresh edition.
6. A hand differs from what it corrects only where a note names it, so it's never shown as agreeing with, or omitting, a lost stretch that it didn't touch. If no note names it, fresh notes never do, so long as they declare it.
7. A note that can't be read, or that contradicts another, is refused with its line. It's never skipped.
8. Leaving sigla out never changes the fresh passage. The fresh edition never lists, declares or names them, and it's accepted as it stands.

## Other rules
### Words and quotations
- A word ends at white space. It also ends after a maqaf, a hyphen, a dash, a sof pasuq, a paseq or one of `, ; : ! ?`, if a letter is next, or brackets or quotation marks and then a letter. Punctuation belongs to its word, and is omitted or replaced with it. Invisible direction marks aren't part of any word.
- A mark that stands alone is a word. A quotation may leave out one that's between its words, and then covers it all the same. One that's quoted has to be there.
- A ligature or a wide letter, such as `ﭏ`, `ﬁ` or `װ`, matches its plain letters, but `æ` and `œ` don't.
- A geresh matches an apostrophe, however either is typed. Gershayim are `״`, `"`, `”`, `“`, `″` or two geresh marks in a row, between two letters, with nothing else there but points, accents or invisible marks. Those match each other, and none is a geresh. Anywhere else the first five are punctuation, and geresh marks are a geresh, as in `‘ה׳’`.
- Occurrences that overlap each count. Cut words (ברא׳) and וכו׳ aren't expanded.

### Refusals
- Notes may overlap, but not for the same copy. A copy can't have two additions on the same side of a word, or two variants of any kind on an empty passage. A `txt.` or a repeat of the passage's words conflicts as any variant does, even with a later hand that covers only some of its words.
- A note may name the base only to repeat the passage's words exactly, or to give it a reading that has a gap. That may have other words too, as in `בראשית] A: ברא [פגום]`. If the base is a hand, what it takes over counts as if the note named it, also for `Anchor.BaseHasGap`.
- A blank reading is refused. So is חסר, since editors use it for both "omitted" and "lost". It and the keywords count in any case and with any punctuation, as in `פגום.`, `(Lac.)` or `lac.-3`, but not with vowel points. A backslash anywhere between the same two spaces makes one text.
- A word is refused as a misplaced gap if it has `…` or `...`, has a square bracket and no letter or digit, has an opening square bracket with a dot or a word for a loss right after it (`[.a]`, `[חסר דף]`), or is a word for a loss with a closing one right after it (`[דף חסר]`). The words for a loss are חסר and the keywords for the two gaps, in any case and with any punctuation. A gap's exact mark in a reading is the one exception.
- Only the first mistake that's found is reported, even if its note would be left out. A change of base looks at the edition, then the new base, then for an unknown siglum to leave out, and last for the base among those, which is refused as invalid. Of several unknown ones it gives the first in Unicode order, so neither the list's order nor a repeat matters.
- The caller's JSON can't declare a hand twice. In its arguments, everything after `without` is a siglum, even `hebrew` or `without`.

### Fresh editions
- A fresh passage doesn't keep direction marks or line breaks. If the new base omits everything, it's empty, and its one note quotes nothing.
- Fresh notes shorten a quotation of more than five words. Going back to the first base may word the notes differently.
- Sigla are left out after the base is changed, so the others' variants cover the same words as in the full fresh edition, even in a gap's note or a move that only a left-out copy called for. A note's variants are put in the order of the sigla that stay.

### A copy's gaps
- A difference beside a gap, in words that the copy legibly has, gets its own note. What the new base has in the gap, adds at its edge, or has for a word that the copy omits there, goes under the gap, unless it's agreed as a brought-in word. The gap stops at the first omitted word that the new base leaves alone. So with `beginning … heaven] B om.`, `and] B dam.` and `heaven] C: sky`, B is damaged for just "sky and" around C.
- The new base leaves alone a word that one of its readings keeps at either end, unless the reading moves words across it. It doesn't leave alone a word in the middle.
- Where one reading of the new base crosses a gap's edge, it goes under the gap, and the copy's legible words there are noted as an addition. If it covers the gap and keeps no lost word, one note shows the gap among what can be read.
- Fresh notes leave agreed words off both ends of a reading that has a gap. If the gap then has no words under it, its note keeps those that other copies differ in. Such a reading never repeats a lost word at its ends, since enough of the copy's words are noted as an addition to prevent it.
- A word isn't taken for lost if the copy's partly legible reading spells it just as the new base does. In any other spelling, it is.

### A gap of the base's that has nothing supplied
- Its note takes in what other copies have for the base's legible words in that reading, what they add at either end, and a reading right beside the gap that's longer than what it replaces or has a gap of its own. It grows to cover those, even over agreed words or other lost ones.
- If a copy's variant crosses the gap's edge, its words for the gap may stand right beside that note.
- A copy doesn't share that note if its one reading there would cover both a gap of its own and words that it omits. It has a variant on each side of the omission instead, inside that note's quotation.

### Brought-in words
- Where the new base brings in words, by an addition or a replacement, right beside a copy's own variant, the two places count as one stretch. A copy's addition at the edge of its gap is such a variant, and one that the new base shares isn't. The brought-in words at either end are agreed for as long as the copy has exactly the same ones there, and what's left is noted together, apart from any gap. So with `God] B add.: alone` and `created] C: alone made`, the notes around B are `alone] A om.` and `created] C: made`.
- Each stretch is matched by itself, from left to right. A word that fits both ends goes to the first, or to the end that's away from a gap. A word in the middle isn't matched.
- A word that a replacement keeps at either end of its quotation isn't brought in. Nor is one that the passage already had under the copy's gap, which stays lost.

### Moves
- A reading keeps or moves a lost word if it has it once, and its quotation has it only where it's lost. Words are compared as they're written, or else bare: without vowel points, accents, punctuation or case, and with plain letters for a ligature. A geresh or gershayim has to be in both or neither, and a mark that stands alone is compared as it's written. Only words that are written exactly alike are agreed.
- To cover such a word of the new base's, the copy's nearest gap on this side of any omission grows, and the legible words in between are noted as an addition.
- Fresh notes keep the move of a word that another copy has lost in one note, however long, around any base whose passage still has the word. Either half of a transposition may have the lost word, but one that changes places with no other joins no notes. Around the copy that made the move, the others have the move back in one note, unless it meets a gap of their own.
- If the new base has another word that's spelled like the moved one, or is the same when bare if the move respells it, the move's note ends short of it where it can, and the copy is said to omit or replace what's left.
- If the new base's reading carries the moved word across the moving copy's own gap, the move shares that gap's note.
- Fresh notes write any other move across three or more words as an omission and an addition.

### Hands
- An addition belongs to the last word that it quotes, or the first if it goes before. A hand's replacements, omissions, gaps and `txt.` set aside the earlier additions that belong to their words, as in `God] B add.: alone; B2 txt.` On an empty passage, they set aside whatever is there.
- A hand's addition sets aside only an earlier addition on the same side of the same word, or on an empty passage. It conflicts if it's between two words of a variant that the hand takes over, and with any other variant on an empty passage.
- In fresh notes, the `txt.` that sets an addition aside stands in that addition's note. An addition quotes the word before it, or the one after it if that saves naming a hand for a variant that it shares with what it corrects. Where neither word does, or the addition is in the note on the base's gap, the hand is named for that variant.
- Fresh notes divide a `txt.` where a later hand's variants begin and end.
- Fresh notes don't name a hand for legible words that it has just as what it corrects does, however the given notes divided them, unless it moves a lost word there, or omits words that the other's gap note covers.
