# Notes

## Open questions
- **What do the editors' notes really look like?** SPEC.md gives no sample, so the notation in README.md is ours. The copies come before their reading, because a Hebrew siglum can also be a word.
- **Does חסר mean "omitted" or "lost"?** Editors use it for both, so it's refused until they say.
- **What should the passage show where the new base is damaged?** It keeps the old passage's words, as editors supply them, under a note that the base has lost them.
- **Is a quotation ever shortened by cutting a word (ברא׳) or by וכו׳?** We take "shortened" to mean `first … last`, and guess at neither.

## Rules that must always hold
1. Changing the base leaves every manuscript's words exactly the same.
2. A quotation that occurs twice is never anchored without an occurrence number.
3. A damaged or missing leaf is never reported as an omission, or as agreement.
4. A copy reads as the passage does, except where a note names it.
5. A note that can't be read, or that contradicts another, is refused with its line. It's never skipped.

## Other rules
- A word ends at white space, or after a maqaf or hyphen that has a letter next. Punctuation belongs to its word, and is omitted or replaced with it. A mark that stands alone is a word.
- Invisible direction marks aren't part of any word. A fresh passage doesn't keep them, or the old line breaks.
- A quoted word with a geresh or an apostrophe only matches a word that has one.
- Occurrences that overlap each count.
- Notes may overlap, but not for the same copy. A copy can't have two additions on the same side of a word.
- A note may name the base only to give it a gap, or to repeat the passage's words exactly.
- `[lac.]` and `[dam.]` are refused in the passage, and `[...]` in the passage or a reading. A blank reading is refused too, and so is an unescaped keyword or ellipsis in one.
- Where the new base differs in or right beside a copy's gap, the fresh note covers both, and shows the gap among what can be read.
- Old words are supplied only where the new base's reading is nothing but gaps. If it's partly legible, the passage has just the legible words.
- If the new base omits everything, the passage is empty, and its one note quotes nothing.
- Fresh notes shorten a quotation of more than five words. Going back to the first base restores the wordings, but may word the notes differently.
- Only the first mistake that's found is reported.
