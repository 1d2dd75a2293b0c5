# Reviews

## 2027-01-09, of commit 21e3552
Tried, through the Go package and the caller:
- About 130,000 generated editions with hands, each through four changes of base, with and without sigla left out. About 190,000 more had odd text: escapes, keywords, invisible marks and unusual spaces. No call panicked, and no wording changed. In the first set, no hand that no note named came to be named while it was still declared.
- Over a million small editions, following words into the fresh notes to see whether they stayed lost, omitted or agreed. Then moves, gaps and quotations by hand, with real punctuation and pointed Hebrew.
- Long gaps, omissions and moves at 40,000 words, which took up to 6 s. 600 copies took 2.5 s, and 300,000 words with many common ones took 9 s, on a busy machine. 64 goroutines at once got the same answers.

### Bugs
The sigla are A, B and C, and A is the base.

**1. A copy is said to omit a lost word, if the word's punctuation changes as it's moved.** The passage is `ברא אלהים את השמים ואת הארץ׃`, and the notes are:
```text
ברא … הארץ] B: הארץ ברא אלהים את השמים ואת׃
ואת הארץ] C dam.
```
- Right: around B, הארץ is under a gap of C's. C is damaged where it had that word, and SPEC.md says that damage is never treated as an omission. One reading moves the word, so rules 3 and 9 apply. It only leaves the sof pasuq behind, as any word does that's moved from the end of a verse.
- Seen: `rebase B` gives `הארץ] A C om.`
- The same in English: on `And Moses spoke to all the people today.`, take `Moses … today] B: today Moses spoke to all the people.` and `all … today] C lac.` `rebase B` gives `today] A C om.` Without the two full stops, "today" is under C's gap.
- With `today] C dam.` as the second note, going straight to B is right, but `rebase A` and then `rebase B` gives `today] A C om.` A change of case does it too: on `God created the heaven and the earth`, with `God … earth] B: Created the heaven and the earth god` and `God] C dam.`, that way gives `god] A C om.`

**2. A deliberate omission beside a gap is turned into damage.** The passage is `In the beginning God created the heaven and the earth`, and the notes are:
```text
beginning … heaven] B om.
and] B dam.
heaven] C: sky
```
- Right: around C, B still omits `beginning God created the`. Only "sky" may go under the gap, as what the new base has for an omitted word at its edge. C leaves the other four words alone, and README.md says that a gap's note covers no more than it has to. With `and] C: sky` as the third note, the omission is kept.
- Seen: `rebase C` gives `beginning God … sky and] B dam.`, and no note says that B omits anything. Going on to B prints `In the beginning God created the sky and the earth` as B's passage, with the omitted words supplied as if they were lost. Going straight to B prints `In the and the earth`.
- The length doesn't matter: an omission of 1,989 words became damage in the same way. It also happens with `heaven and] C: sky`, and going back to A then doesn't restore the omission.

**3. A keyword after a dash is taken as a word of the manuscript.** On that passage, the note is `created] B: made—lac.`, or `created] B: ברא–פגום`.
- Right: it's refused as an unclear word, as `made lac.` and `made,lac.` are. NOTES.md says that a word ends after a dash, and that an unescaped keyword in a reading is refused with any punctuation but a maqaf.
- Seen: it's accepted. B reads `made— lac.`, with no gap, and `rebase B` prints `made—lac.` in the passage.

### Known limits, for the owner to decide
README.md or NOTES.md gives each of these. Each was tried, and gives no warning. Unless it's given, the passage is that of bug 2.
- **Leaving out a copy credits its corrector with the scribe's variants.** If B2 corrects B, `created] B: made` without B gives `created] B2: made`, though B2 never touched the word. This is NOTES.md's open question.
- **Lost words drop out of the passage if a legible word shares their note.** Around B, `created … earth] B: made [lac.]` supplies nothing. On a pointed passage, nor does `ברא … הארץ] B: ברא [פגום]`, since the unpointed ברא isn't agreed. B's passage then has that word without its points.
- **A move that's written as two notes makes a copy omit a lost word.** Around B, `God] B om.`, `heaven] B add.: God` and `God] C dam.` give `God] A C om.`
- **A passage can repeat words that no manuscript repeats.** With `God … heaven] B: created the heaven God` and `God] C dam.`, going to B and then C prints "created the heaven" twice. The owner has accepted this.
- **A lost word that one base drops can come back as not lost.** On `a b c`, with a fourth copy D, take `a b] D: z`, `b c] B om.` and `c] C dam.` Going to B and then D gives `z c] B C: a`. Going straight to D gives `c] C dam.`
- **A word that's added at a gap's edge can be called omitted.** On `a b c`, `c] C lac.`, `c] B praem.: y x` and `b] C: x` give `b y] C om.` around B.
- **Some marks of damage are words,** which the other copies are shown as agreeing with. In a passage, that goes for `. . .`, `[lacuna]`, `(חסר דף)` and `]אב`. In a reading, it goes for `lac` without its full stop.
- **Punctuation can hide a second occurrence.** With no number, `light] B om.` is accepted on `light.And light`. So is `'light'] B om.` on `'light' and light`, since single quotation marks count as a geresh.
- **`Anchor.BaseHasGap` marks a note's whole quotation.** For `God] B add.: [lac.]` with B as the base, a page that brackets the anchor brackets "God", which B legibly has.
