# Notes

## Open questions
- **What do the editors' notes really look like?** SPEC.md gives no sample, so the notation in README.md is ours. The copies come before their reading, because a Hebrew siglum can also be a word.
- **Does חסר mean "omitted" or "lost"?** Editors use it for both, so it's refused until they say.
- **What should the passage show where the new base is damaged?** It keeps the old passage's words, as editors supply them, under a note that the base has lost them.
- **Is a quotation ever shortened by cutting a word (ברא׳) or by וכו׳?** We take "shortened" to mean `first … last`, and guess at neither.

## Rules that must always hold
1. Changing the base leaves every manuscript's words exactly the same.
2. A quotation that occurs twice is never anchored without an occurrence number.
3. A damaged or missing leaf is never reported as an omission, or as agreement.
4. A copy reads as the passage does, except where a note names it.
5. A note that can't be read, or that contradicts another, is refused with its line. It's never skipped.
