# Reviews
Bugs 1 to 5 have been fixed since. The owner has accepted bugs 6 and 7, which README.md gives as limits.

## 2027-01-09, of commit 21e3552
Tried, through the Go package and the caller:
- About 130,000 generated editions with hands, each through four changes of base, with and without sigla left out. About 190,000 more had odd text: escapes, keywords, invisible marks and unusual spaces. No call panicked, and no wording changed. In the first set, no hand that no note named came to be named while it was still declared.
- Over a million small editions, following words into the fresh notes to see whether they stayed lost, omitted or agreed. Then moves, gaps and quotations by hand, with real punctuation and pointed Hebrew.
- Long gaps, omissions and moves at 40,000 words, which took up to 6 s. 600 copies took 2.5 s, and 300,000 words with many common ones took 9 s, on a busy machine. 64 goroutines at once got the same answers.

### Bugs
The sigla are A, B and C, and A is the base.

**1. A copy is said to omit a lost word, if the word's punctuation changes as it's moved.** The passage is `ברא אלהים את השמים ואת הארץ׃`, and the notes are:
```text
ברא … הארץ] B: הארץ ברא אלהים את השמים ואת׃
ואת הארץ] C dam.
```
- Right: around B, הארץ is under a gap of C's. C is damaged where it had that word, and SPEC.md says that damage is never treated as an omission. One reading moves the word, so rules 3 and 9 apply. It only leaves the sof pasuq behind, as any word does that's moved from the end of a verse.
- Seen: `rebase B` gives `הארץ] A C om.`
- The same in English: on `And Moses spoke to all the people today.`, take `Moses … today] B: today Moses spoke to all the people.` and `all … today] C lac.` `rebase B` gives `today] A C om.` Without the two full stops, "today" is under C's gap.
- With `today] C dam.` as the second note, going straight to B is right, but `rebase A` and then `rebase B` gives `today] A C om.` A change of case does it too: on `God created the heaven and the earth`, with `God … earth] B: Created the heaven and the earth god` and `God] C dam.`, that way gives `god] A C om.`

**2. A deliberate omission beside a gap is turned into damage.** The passage is `In the beginning God created the heaven and the earth`, and the notes are:
```text
beginning … heaven] B om.
and] B dam.
heaven] C: sky
```
- Right: around C, B still omits `beginning God created the`. Only "sky" may go under the gap, as what the new base has for an omitted word at its edge. C leaves the other four words alone, and README.md says that a gap's note covers no more than it has to. With `and] C: sky` as the third note, the omission is kept.
- Seen: `rebase C` gives `beginning God … sky and] B dam.`, and no note says that B omits anything. Going on to B prints `In the beginning God created the sky and the earth` as B's passage, with the omitted words supplied as if they were lost. Going straight to B prints `In the and the earth`.
- The length doesn't matter: an omission of 1,989 words became damage in the same way. It also happens with `heaven and] C: sky`, and going back to A then doesn't restore the omission.

**3. A keyword after a dash is taken as a word of the manuscript.** On that passage, the note is `created] B: made—lac.`, or `created] B: ברא–פגום`.
- Right: it's refused as an unclear word, as `made lac.` and `made,lac.` are. NOTES.md says that a word ends after a dash, and that an unescaped keyword in a reading is refused with any punctuation but a maqaf.
- Seen: it's accepted. B reads `made— lac.`, with no gap, and `rebase B` prints `made—lac.` in the passage.

### Known limits, for the owner to decide
README.md or NOTES.md gives each of these. Each was tried, and gives no warning. Unless it's given, the passage is that of bug 2.
- **Leaving out a copy credits its corrector with the scribe's variants.** If B2 corrects B, `created] B: made` without B gives `created] B2: made`, though B2 never touched the word. This is NOTES.md's open question.
- **Lost words drop out of the passage if a legible word shares their note.** Around B, `created … earth] B: made [lac.]` supplies nothing. On a pointed passage, nor does `ברא … הארץ] B: ברא [פגום]`, since the unpointed ברא isn't agreed. B's passage then has that word without its points.
- **A move that's written as two notes makes a copy omit a lost word.** Around B, `God] B om.`, `heaven] B add.: God` and `God] C dam.` give `God] A C om.`
- **A passage can repeat words that no manuscript repeats.** With `God … heaven] B: created the heaven God` and `God] C dam.`, going to B and then C prints "created the heaven" twice. The owner has accepted this.
- **A lost word that one base drops can come back as not lost.** On `a b c`, with a fourth copy D, take `a b] D: z`, `b c] B om.` and `c] C dam.` Going to B and then D gives `z c] B C: a`. Going straight to D gives `c] C dam.`
- **A word that's added at a gap's edge can be called omitted.** On `a b c`, `c] C lac.`, `c] B praem.: y x` and `b] C: x` give `b y] C om.` around B.
- **Some marks of damage are words,** which the other copies are shown as agreeing with. In a passage, that goes for `. . .`, `[lacuna]`, `(חסר דף)` and `]אב`. In a reading, it goes for `lac` without its full stop.
- **Punctuation can hide a second occurrence.** With no number, `light] B om.` is accepted on `light.And light`. So is `'light'] B om.` on `'light' and light`, since single quotation marks count as a geresh.
- **`Anchor.BaseHasGap` marks a note's whole quotation.** For `God] B add.: [lac.]` with B as the base, a page that brackets the anchor brackets "God", which B legibly has.

## 2027-01-09, a second review, of commit fdcd016
The code is the same as above, so bugs 1 to 3 stand, and the numbers go on from there. Tried, through the Go package and the caller:
- About 560,000 small generated editions, following words through up to three changes of base. They looked at what a hand is named for, whether omissions stay omissions, partly legible readings, and notes that say which copies agree. No call panicked.
- 13,000 editions around every base, against the library as it was before sigla could be left out. Every answer was the same.
- Other line endings, invisible characters, verse numbers, odd occurrence numbers, spacing, and odd JSON.
- From Go: text that isn't UTF-8, an unknown `Language`, and 400,000 calls and 10,000 short-lived threads under Go's strict pointer checks. Bad values gave errors, and memory stayed level.
- At 20,000 words, a wholly different recension, shuffled chapters and a note on every word took under 1 s, and a chain of overlapping damaged readings took 5 s. 99 fragments of 80,000 words took 2.4 s.

### Bugs
The passage is `In the beginning God created the heaven and the earth`, unless it's given, and A is the base.

**4. A deliberate omission becomes a gap, though the new base replaces none of its words.** The harm is bug 2's, but that needed a replacement, so mending it may leave this. The sigla are A, B and C:
```text
beginning] B lac.
God … heaven] B om.
beginning God] C om.
```
- Right: around C, B still omits `created the heaven`, which C leaves alone. NOTES.md says that a difference beside a gap gets its own note. With `beginning] C om.` or `God] C om.` as the third note, the omission is kept.
- Seen: `rebase C` gives `created the heaven] B lac.` The lacuna now covers only words that B left out, and no note says that B omits anything. Going on to B prints `In the created the heaven and the earth`, where going straight there prints `In the beginning and the earth`. Nearly 2,000 omitted words went the same way.
- It also happens when the new base has a partly legible reading. With a fourth copy D, take `God] B C: Lord [dam.]`, `created the heaven] B om.` and `God created the heaven] D: He made the sky`. `rebase C` gives B `Lord [dam.]` for `Lord created the heaven`. Going on to B prints those four words, with `created the heaven] B dam.` Going straight to B prints only "Lord" there.

**5. Saying that the base agrees credits a corrector with the scribe's variant.** The sigla are A, B, B2 and C, and B2 corrects B:
```text
God … heaven] C lac.; A txt.
God] B: Lord
heaven] B2: sky
```
- Right: `rebase A` gives `heaven] B2: sky`, as it does without `A txt.`, which says nothing new. README.md says that fresh notes don't name a hand for a variant that it would take over anyway. NOTES.md says the same of legible words that it has just as its copy does. No addition is set aside here.
- Seen: it gives `God created the heaven] B2: Lord created the sky; C lac.`, so the corrector is named for "Lord", which the scribe wrote. `rebase A without C` keeps that variant. Repeating the words in place of `txt.` does the same.
- The same `A txt.` can turn an omission into damage. With `created] B om.` and `created] B add.: [dam.]` after that first note, `rebase A` gives `created] B dam.`, and going on to B prints "created". Without `A txt.`, both notes are kept, and B's passage lacks the word.

**6. A fresh passage joins two words that stood apart.** The passage is `the first- and second-born sons`, with no notes. This one is minor.
- Right: `rebase A` gives the same passage. NOTES.md says only that direction marks and line breaks aren't kept.
- Seen: it gives `the first-and second-born sons`. Likewise `ואמר- ליה` becomes `ואמר-ליה`, which reads as one compound.

**7. A reading that looks blank is accepted.** The note is `created] B:` and then a zero-width space, U+200B. A zero-width joiner, a word joiner or a soft hyphen does the same. This one is minor too.
- Right: it's refused, as NOTES.md says a blank reading is, and as it is with only a direction mark. The editor can't see a difference.
- Seen: B has an invisible word. `rebase B` prints a passage that seems to omit "created", and a note that seems to quote nothing.

### More known limits, for the owner to decide
Each follows from a rule in README.md or NOTES.md, or from a test. Each was tried, and gives no warning.
- **Going to a copy and back turns its omission beside a gap into part of the gap.** With `God] B lac.` and `created the heaven] B om.`, going to B and back to A gives `God created the heaven] B lac.` Going to B again then prints the three omitted words. The second change sees them as added at the gap's edge.
- **A hand can be named for its scribe's gap when a third copy's variant stretches the note.** On `a b c d`, take `a b] B: x [lac.]`, `d] B2 om.` and `b c d] C om.` Around B, B2 is given `x [lac.] c`, though it only struck out "d".
- **The usual marks for lost letters are words, if they touch a letter.** `אב[ ]גד` and `אב[?]` are accepted, though README.md lists `[ ]` and `[?]` as refused. So are `[חסר־דף]` and `[דף חסר כאן]`, though `[דף־חסר]` isn't. In a passage, every copy is shown as agreeing with them.
- **A verse number or a zero-width space can hide a second occurrence.** With no number, `And] B om.` is accepted on `And God said ²And there was`, and `אור] B om.` on `יהי אור׃2 ויהי אור`.
- **A fresh passage puts a space after a comma or a colon between letters,** so the reference `ברכות ב,א` becomes `ברכות ב, א`.
