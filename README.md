# apparatus
A library, called from Go, for an edition's notes on how its manuscripts differ. It anchors each note's quotation in the passage, reconstructs each copy's wording, and writes fresh notes around another copy.

## Try it
You need Stet, Go 1.22 or later, and a C compiler. Build the library into the Go package, and run the small caller:
```sh
stet release apparatus.stet --lib c -o hosts/go/apparatus/native
cd hosts/go
go run ./cmd/variants reconstruct < light.json
go run ./cmd/variants rebase B < light.json
go run ./cmd/variants rebase B without A < light.json
go run ./cmd/variants rebase ב hebrew < genesis.json
go run ./cmd/variants rebase B2 < corrector.json
go test ./...
```
light.json has the copies A, B and C, with A as the base, and these notes:
```text
And (1)] B om.
light (1)] B C: a lamp
and there … light] C lac.
was] B add.: great
```
So the copies read:
```text
A: And God said let there be light and there was light
B: God said let there be a lamp and there was great light
C: And God said let there be a lamp [lac.]
```
With B as the base, the notes are as follows. C isn't said to omit "great", because its leaf is missing there.
```text
God] A C praem.: And
a lamp] A: light
and there was great light] C lac.
great] A om.
```

## Call it from Go
Copy the built folder hosts/go/apparatus into your module, and import it. It keeps no state, and any number of goroutines may call it.
```go
edition := apparatus.Edition{
	Sigla:   []string{"A", "B"},
	Base:    "A",
	Passage: "let there be light",
	Notes:   "light] B: a lamp",
}
wordings, err := apparatus.Reconstruct(edition)               // each copy's words and gaps
anchors, err := apparatus.Locate(edition)                     // each note's bytes in the passage
fresh, err := apparatus.Rebase(edition, "B", apparatus.Latin) // a new passage and notes
```
A mistake in an edition gives an `*apparatus.Problem`, with a reason, a line and a message for the editor.

Where the new base has lost a stretch, the fresh passage keeps the old words under a note that says so. It does that whichever bases came between, so long as each passage on the way kept those words. `Anchor.BaseHasGap` marks those places, so that the page can bracket them.

Where a reading with a gap begins or ends with exactly the words that its quotation does, those words are agreed. So `created … earth] B: created [dam.]` means the same as `the heaven and the earth] B dam.`, and those five words are supplied.

There's a limit. If other legible words remain with the gap, as in `created … earth] B: made [lac.]`, nothing says which old words they stand for, so the passage gets just "made". Two notes avoid that: `created] B: made` and `the heaven … earth] B lac.`

Where nothing is supplied for the base's gap, the other copies' words for that place stand in the gap's note, as in `made] A C: created the heaven and the earth; B: made [lac.]`. If a long variant stretches that note over other lost words, those may not be supplied afterward.

A word that a copy or hand omits, and that the new base leaves alone, never goes under its gap or its partly legible reading. What the new base adds at a gap's edge, or has for an omitted word there, does. So with `beginning … heaven] B om.`, `and] B dam.` and `heaven] C: sky`, B omits "beginning God created the" around C, and is damaged for "sky and". **Going to the copy itself and back can put its omission under its gap.** With `God] B lac.` and `created the heaven] B om.`, going to B and then A gives `God created the heaven] B lac.`, since A adds those words at the gap's edge. Going to B again then prints them. That's an accepted limit.

Each change of base answers for what the notes that it's given call lost. There's no notation for a lost word that the passage has dropped. So if a base drops words at a gap's edge, a later base may bring them back outside the gap, as words that the copy replaces or omits.

If one reading moves a word that another copy has lost, fresh notes keep that move in one note, however long, around any base whose passage still has the word. With `God … heaven] B: created the heaven God` and `God] C dam.`, C isn't said to omit "God" around B, even if another base came first. **The cost is that C's gap grows over the whole move, and C's own passage can then repeat words.** Around B, C is damaged for "created the heaven God" and adds "created the heaven", so going on to C prints those three words twice. A move that has to share the note on its own copy's gap keeps that gap's words from being supplied. Write a move as one reading, since an omission and an addition that are written apart stay apart.

A lost word also counts as kept or moved if it's the same without its vowel points, accents, punctuation and case, as when `today.` leaves its full stop behind. A geresh or gershayim has to be in both or neither, and a mark that stands alone is compared as it's written. Only words that are written exactly alike are agreed, and readings stay as written.

Where the new base brings in words, by an addition or a replacement, right beside a copy's own variant, the two places count as one stretch. A copy's addition at the edge of its gap is such a variant. The brought-in words at either end of the stretch are agreed for as long as the copy has exactly the same words at that end, and the copy's notes and its gap cover only the rest. So with `God] B add.: alone` and `created] C: alone made`, the notes around B are `alone] A om.` and `created] C: made`. A word that the passage already had under a gap stays lost, though the copy has one spelled alike beside it.

This goes by spelling, so it won't always find the editor's first notes. A word that's spelled alike by chance is agreed too, and a word in the middle of the stretch isn't matched. After several changes of base, a copy can then still be said to lack such a word and also to add it, and if it's beside that copy's gap, the copy's passage has it twice. **The surest notes come from changing base straight from the edition that the editor wrote.**

Rebasing one passage of 80,000 words, with 20 copies and 16,000 notes, took 0.2 s. With 300,000 words it took 1.3 s, and that test used 0.8 GB. The time grows with the square of the length if many quotations of several words begin with the same word, or if one reading covers many of another copy's gaps, or respells a long stretch that's partly legible in another copy. Tests of those took 1 to 4 s at 40,000 words, so pass a long work a chapter at a time.

## Correctors' hands
An edition may say which sigla are hands, and what each corrects: a copy, or another hand. In Go that's `Edition.Corrects`. A hand is listed after what it corrects. It's reconstructed like any copy, and can be the base. corrector.json has A as its base, and these hands and notes:
```json
"sigla": ["A", "B", "B2", "B3", "C"],
"corrects": {"B2": "B", "B3": "B2"},
```
```text
beginning] B: start
created] B: made; B2: formed
heaven] B om.; B3 txt.
and … earth] B lac.
```
A hand takes over every variant of what it corrects, gaps included, apart from those that its own set aside:
```text
A: In the beginning God created the heaven and the earth
B: In the start God made the [lac.]
B2: In the start God formed the [lac.]
B3: In the start God formed the heaven [lac.]
```
- A hand's replacements, omissions, gaps and `txt.` set aside an earlier variant if together they cover all its quoted words. If they cover only some, the notes conflict, at the hand's line.
- An addition belongs to the last word that it quotes, or the first if it goes before. Those same variants set aside the earlier additions that belong to their words, as in `God] B add.: alone; B2 txt.`
- A hand's addition sets aside only an earlier addition on the same side of the same word. It conflicts if it's between two words of a variant that the hand takes over.
- If the base is a hand, what it takes over counts as if the note named it, also for `Anchor.BaseHasGap`.

Fresh notes keep the declarations, and show what each corrector did. With B2 as the base, they are:
```text
start] A C: beginning
formed] A C: created; B: made; B2 txt.
the (2)] A B3 C add.: heaven
and the earth] B lac.
```
They don't name a hand for a variant that it would take over anyway, **unless that's the only way to set an addition aside,** as in `earth] B B2: land` and `earth] B add.: below`, where B2 has struck out "below" at the end of the passage. That's an accepted limit.

With 300,000 words and 20 sigla, rebasing took 2 s when nine were hands, and 7 s when 18 were, each correcting the last.

## Leaving copies out
A change of base may be given sigla to leave out, as for a reader's edition. The new base may be the present one. In the caller they come last, as in `rebase B without A D` or `rebase ב hebrew without ג`. In Go:
```go
fresh, err := apparatus.RebaseWithout(edition, "B", apparatus.Latin, []string{"A"})
```
For light.json, that lists B and C. The passage is the same as if nothing were left out, and the notes are:
```text
God] C praem.: And
and there was great light] C lac.
```
A variant that only left-out sigla had goes, and so does a note with no variant left. The list's order doesn't matter, nor does a repeat. A siglum that the edition doesn't list is refused as unknown, and the new base as invalid. A mistake in the edition is refused even if its note would go.

A hand can be left out too, and its declaration goes with it. **A hand that stays, when what it corrects is left out, becomes a plain copy,** and is named for all that it took over. That goes even if an earlier one stays. For corrector.json around A without B, only B3 is still declared a hand, and the notes are:
```text
beginning] B2: start
created] B2: formed
heaven] B2 om.; B3 txt.
and the earth] B2 lac.
```

## The notation
Each line is one note: a quotation, `]`, and variants with `;` between them. A variant begins with the sigla of its copies. A copy that isn't named agrees with the passage, unless another note covers that place. A hand that isn't named reads as what it corrects does.

| Variant | In Hebrew | The copies |
|-|-|-|
| `B C: words` | | have these words in place of the quotation |
| `B om.` | ליתא | omit it |
| `B add.: words` | נוסף | add words after it |
| `B praem.: words` | הוקדם | add words before it |
| `B lac.` | לקונה | are missing the leaf |
| `B dam.` | פגום | are too damaged to read |
| `B txt.` | כבפנים | have the quoted words as the passage does |

- A reading may have a gap among its words, as in `B: let [dam.] light`.
- For a copy that isn't a hand, `txt.` or an exact repeat of the quoted words changes no fresh edition. It still conflicts with that copy's other variants there.
- `light (2)` is the second "light" from the start of the passage.
- `first … last`, or `first ... last`, is a shortened quotation. Each end may have its own number, and exactly one stretch has to fit.
- Quotations match whatever their vowel points, accents, punctuation and case, so `אלהים את` also occurs in `אלהים ׀ את־האדם`. Readings are kept as written.
- A geresh or gershayim that's quoted has to be there, so `א"ל` fits `א״ל` and not `אל`. `אל` fits both. An occurrence number counts only the places that fit.
- A backslash makes notation into text, as in `\]`, `\;`, `\:` or `\ליתא`. A keyword in a reading is refused without one, even if a dash or another mark joins it to a word, as in `made—lac.` A maqaf makes it text.
- Damage goes in a note. In the passage or a reading, marks such as `…`, `אב...`, `[ ]`, `[?]` and `[דף חסר]` are refused as misplaced gaps, even with a backslash, so an ellipsis is never text. NOTES.md has the exact rule. **Other marks, as in `[אב]` or `(?)`, are words,** and a copy that no note names is shown as agreeing with them.

There are two small limits. A fresh passage drops the space after a hyphen or a dash that ends a word, so `first- and` becomes `first-and`. And a reading of only a zero-width character or a soft hyphen is accepted as a word, though it looks blank.

**Check stored readings for a keyword that's joined to a word,** such as `חסר-לב` with a hyphen. It needs a backslash now, or its note is refused.

**Check stored readings for `txt.` and `כבפנים`.** They're keywords now, so a reading with either word needs a backslash, as in `\כבפנים`, or its note is refused. Neither can be a siglum.

**Check the stored numbers on quotations that have gershayim or a Yiddish ligature's letters.** Earlier versions also counted the places without the gershayim, so such a number may now point to another place, with no error. So may one on a quotation with a geresh, if the passage has that word with `″` or two geresh marks, which used to count as a geresh. And `װ`, `ױ` and `ײ` now match `וו`, `וי` and `יי`. If a passage spells a word both ways, a number on it may have moved, and a quotation with no number may now be ambiguous.

## What's proved, and what's tested
The proofs cover the Stet library, for every call that doesn't panic. In Go, a panic is an error that isn't a `*Problem`.

Proved of reading an edition:
- A quotation is anchored when exactly one place fits it, and then at that place. Otherwise it's refused, as not found or as ambiguous, whichever is true.
- No note is skipped. Every line that isn't blank is parsed and anchored, or else the edition is refused.
- If the sigla and the passage are good, and every note is anchored, an edition is refused exactly when a note names an unknown copy, gives the base other words without a gap, or contradicts another. For a hand, that counts the variants that it takes over. The refusal gives a line that has that fault, and for a conflict it names the copy or hand.
- `Reconstruct`, `Locate` and `Rebase` refuse the same editions. `Rebase` also refuses a base that isn't one of the copies, and `RebaseWithout` a siglum to leave out that's unknown or is the new base. They refuse nothing else.
- Each copy's wording is the passage with the variants that name it, and no others. A hand also has those that it takes over, by the rules above. A `txt.` or a repeat of the passage's words leaves nothing for a change of base to see, apart from what it sets aside for a hand.
- A hand has no variants but its own and those of what it corrects. It takes over each of those, gaps included, unless its own cover all the same words. It takes over an addition unless one of its own variants is right beside it or in its place.

Proved of one change of base, where a hand counts as a copy:
- The fresh edition lists just the sigla that weren't left out, in their old order. Leaving some out changes neither the fresh passage nor how the others differ from it, and an empty list changes nothing.
- Every copy that stays has the same words and gaps, in the same order. Its gaps may come to cover other words of the passage.
- The fresh passage is the new base's wording, and has no gap in it. Where the base has nothing but gaps, apart from agreed words at a reading's ends, the passage keeps the old words.
- These words of the fresh passage are shown as lost in a copy that has a gap, and never as omitted or agreed. That goes for the new base too, so it never seems to have left out the words that are supplied to it.
  - A word that the given notes call lost, if the new base leaves it alone or has it supplied. A note with a gap doesn't call a word lost if its reading has the same word.
  - A lost word that a reading of the new base keeps or moves, if the reading has it once, and the quotation has it only where it's lost. That holds if it does so as words are written. It also holds if it does so without their points, punctuation and case, unless the copy's note on that place gives the new base's very spelling as legible.
  - What the new base has inside a wholly illegible gap, or adds at its edge, if that variant touches no other of the base's or the copy's.

Writing the fresh notes isn't proved, but is checked on every call. `Rebase` reads them back, and returns an error unless they're accepted as they stand and mean exactly what it worked out. So they never declare or name a siglum that was left out.

Only tested:
- Splitting text into words, dropping direction marks, and which spellings count as the same word, with their geresh and gershayim. The proofs about quotations and moved words start from those words.
- That saying a plain copy agrees gives the very same fresh edition. This is tried on generated editions, around every base.
- Which marks in the text are refused as gaps or keywords. To the proofs, any other is a word.
- Parsing one line, with all its variants and sigla, checking the sigla, the declared hands and the passage, and writing notes.
- That fresh notes name a hand only where they have to, never name one that no note named, and never say `txt.` for a plain copy. This is tried on generated editions, around every base, and for the hands that are still declared when sigla are left out.
- When sigla are left out: which hands are still declared, which refusal a bad list gets, and that among plain copies the notes are those of the full edition with the sigla deleted.
- That the words for a gap that has nothing supplied share its note, and so don't pass for another copy's addition. This is tried on generated copies. A copy that has both a gap and an omission there gets notes of its own inside that quotation.
- That a gap's note covers no more than it has to. The proofs would allow one that took in the whole passage.
- That an omitted word which the new base leaves alone stays out of the copy's gaps. This is tried on generated editions with moves and hands. A word in the middle of one of the new base's readings isn't left alone, and can go under the gap with it.
- That the new base's other words in and beside a gap go under it. This is tried on generated copies too. It can fail for a word that's spelled like one that the copy has nearby, or that an omission and an addition move.
- That a lost word stays lost through a series of bases. It can fail for a word that an earlier base dropped at the gap's edge, or that fresh notes come to move because the middle of a stretch isn't matched. That showed in about 1 of 350,000 dense, generated series, and the test has no excuse for it, so a long search may meet it.
- That the move of a lost word stays in one note, and that the word stays lost if one other base is tried first. This is tried on generated transpositions, with the words written in several ways. It can fail in two cases. If the first base's reading has the word and the second base has a gap there too, the second may note the word as its own addition, which the other copy then omits. That's an accepted limit, and NOTES.md has an example. And it can fail if the first base has another word that's spelled alike, which the move's note can't be kept clear of.
- Which brought-in words are agreed. On generated pairs of variants that overlap, going to another base and back has to leave each word agreed, different or lost as it was.
- That calls don't panic, that fresh notes do read back, what `Locate` returns, and the Go code.

## Where things are
apparatus.stet has the exports. core/ works on words and changes, notes/ reads and writes the notation, tests/ has more tests through the exports, and hosts/go/ has the Go package, the caller and their tests. `stet prove --list-claims` prints the claims, and Stet keeps the slower proofs in proofs/.
