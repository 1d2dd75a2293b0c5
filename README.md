# apparatus
The editors of a text record how its manuscripts differ in terse notes, such as `light] B: a lamp`. This library, which is called from Go, reads a passage and its notes. It finds the place that each note quotes, reconstructs what each copy reads, and can write a fresh passage and notes with another copy as the base. It keeps damage apart from deliberate omissions and from agreement.

## Try it
You need Stet, Go 1.22 or later, and a C compiler. These commands build the library into the Go package, and run the small caller on a sample:
```sh
stet release apparatus.stet --lib c -o hosts/go/apparatus/native
cd hosts/go
go run ./cmd/variants reconstruct < light.json
go run ./cmd/variants rebase B < light.json
```
In light.json, the copies have the sigla A, B and C, and A is the base. The passage is `And God said let there be light and there was light`, and the notes are:
```text
And (1)] B om.
light (1)] B C: a lamp
and there … light] C lac.
was] B add.: great
```
`reconstruct` prints what each copy reads:
```text
A: And God said let there be light and there was light
B: God said let there be a lamp and there was great light
C: And God said let there be a lamp [lac.]
```
`rebase B` prints a fresh edition as JSON, with B's words as its passage and the notes below. C isn't said to omit "great", because its leaf is missing there.
```text
God] A C praem.: And
a lamp] A: light
and there was great light] C lac.
great] A om.
```
The caller also has `locate`, which prints each note's place. For Hebrew keywords, try `rebase ב hebrew < genesis.json`.

## Call it from Go
Copy the built folder hosts/go/apparatus into your module, and import it. It keeps no state, and any number of goroutines may call it.
```go
edition := apparatus.Edition{
	Sigla:   []string{"A", "B"},
	Base:    "A",
	Passage: "let there be light",
	Notes:   "light] B: a lamp",
}
fresh, err := apparatus.Rebase(edition, "B", apparatus.Latin)
if err != nil {
	log.Fatal(err)
}
fmt.Println(fresh.Passage) // let there be a lamp
fmt.Print(fresh.Notes)     // a lamp] A: light
```
`Reconstruct(edition)` returns each copy's words and gaps, and `Locate(edition)` returns the bytes of the passage that each note quotes. A mistake in an edition gives an `*apparatus.Problem`, with a reason, a line and a message for the editor.

## The notation
Each line is one note: a quotation, `]`, and variants with `;` between them. A variant begins with the sigla of its copies. A copy that isn't named agrees with the passage, unless another note covers that place.

| Variant | In Hebrew | The copies |
|-|-|-|
| `B C: words` | | have these words in place of the quotation |
| `B om.` | ליתא | omit it |
| `B add.: words` | נוסף | add words after it |
| `B praem.: words` | הוקדם | add words before it |
| `B lac.` | לקונה | are missing the leaf |
| `B dam.` | פגום | are too damaged to read |
| `B txt.` | כבפנים | have the quoted words as the passage does |

- A missing or damaged stretch is a *gap*. A reading may have one among its words, as in `B: let [dam.] light`.
- `light (2)` is the second "light" from the start of the passage.
- `first … last`, or `first ... last`, is a shortened quotation. Each end may have its own number, and exactly one stretch has to fit.
- Quotations match whatever their vowel points, accents, punctuation and case, so `אלהים את` also occurs in `אלהים ׀ את־האדם`. Readings are kept as written.
- A geresh or gershayim that's quoted has to be there, so `א"ל` fits `א״ל` and not `אל`, while `אל` fits both. An occurrence number counts only the places that fit.
- A backslash makes notation into text, as in `\]`, `\;`, `\:` or `\ליתא`. A keyword in a reading is refused without one, even if a mark other than a maqaf joins it to a word, as in `made—lac.` A keyword can't be a siglum.
- Damage goes in a note. In the passage or a reading, marks such as `…`, `אב...`, `[ ]`, `[?]` and `[דף חסר]` are refused, even with a backslash. But `[ ]` and `[?]` are words when they touch a letter, as in `אב[ ]גד` and `אב[?]`. The first needs a letter on each side, and the second needs one before it. NOTES.md has the exact rule.

## Changing the base
Every copy keeps its words and its gaps. Where the new base has lost a stretch, the fresh passage is *supplied* with the old words, under a note that says so. That holds whichever bases came between, so long as each passage on the way kept those words. `Anchor.BaseHasGap` marks such notes, so that the page can bracket their words.

If a reading with a gap begins or ends with exactly the words that its quotation does, those words are agreed. So `created … earth] B: created [dam.]` means the same as `the heaven and the earth] B dam.`

Write a move as one reading, as in `God … heaven] B: created the heaven God`. If C has lost "God", it's then shown as lost in its new place too, and not as omitted.

**The surest notes come from changing base straight from the edition that the editor wrote.** NOTES.md has the fine points of where fresh notes begin and end.

### Correctors' hands
An edition may say which sigla are hands, and which copy or earlier hand each one corrects. In Go that's `Edition.Corrects`. A hand is listed after what it corrects, is reconstructed like any copy, and can be the base. In corrector.json, B2 corrects B and B3 corrects B2. The passage is `In the beginning God created the heaven and the earth`, and the notes are:
```text
beginning] B: start
created] B: made; B2: formed
heaven] B om.; B3 txt.
and … earth] B lac.
```
A hand takes over every variant of what it corrects, gaps included, apart from those that its own set aside. Its replacements, omissions, gaps and `txt.` set one aside if together they cover all its quoted words. If they cover only some, the notes conflict, at the hand's line. So these three read:
```text
B: In the start God made the [lac.]
B2: In the start God formed the [lac.]
B3: In the start God formed the heaven [lac.]
```
Fresh notes keep the declarations, and name a hand only for what it changed. `rebase B2 < corrector.json` gives:
```text
start] A C: beginning
formed] A C: created; B: made; B2 txt.
the (2)] A B3 C add.: heaven
and the earth] B lac.
```

### Leaving copies out
A change of base can leave sigla out, as for a reader's edition, and the new base may be the present one. In Go that's `RebaseWithout`. The passage is the same as if nothing were left out. A variant that only left-out sigla had goes, and so does a note with no variant left, so `rebase B without A < light.json` gives:
```text
God] C praem.: And
and there was great light] C lac.
```
A hand that's left out takes its declaration with it. A hand that stays, when what it corrects is left out, becomes a plain copy, even if an earlier one stays.

## Limits
None of these gives a warning. Unless an example has another passage, it's on that of corrector.json.

Reading an edition has these limits:
- **Some marks of damage are taken for words,** which a copy that no note names is shown as agreeing with. Besides those that touch a letter, they include `[אב]`, `]אב`, `(?)`, `. . .`, `[lacuna]`, `(חסר דף)`, `[חסר־דף]`, `[דף חסר כאן]`, and `lac` without its full stop.
- **A second occurrence can be hidden** by a full stop, a verse number or a zero-width space that joins it to other text, as in `light.And light` or `²And`. Single quotation marks count as a geresh, so `'light'` fits only once in `'light' and light`.
- A reading of only a zero-width character or a soft hyphen is a word, though it looks blank.
- `Anchor.BaseHasGap` marks a note's whole quotation. For `God] B add.: [lac.]` with B as the base, that's "God", which B legibly has.

One change of base has these:
- **Nothing is supplied for a gap whose reading has other legible words.** Around B, `created … earth] B: made [lac.]` gives the passage just "made", and the other copies' words stand in the gap's note. An unpointed word on a pointed passage counts as another word. Two notes avoid that: `created] B: made` and `the heaven … earth] B lac.`
- **A move that's written as two notes makes a copy omit a lost word.** Around B, `God] B om.`, `heaven] B add.: God` and `God] C dam.` give `God] A C om.`
- A word that's added at a gap's edge can be called omitted if other variants touch it. On `a b c`, the notes `c] C lac.`, `c] B praem.: y x` and `b] C: x` give `b y] C om.` around B.
- Words are matched by their spelling, and only at the ends of a stretch. So one that's spelled alike by chance can be agreed. One in the middle can be noted as both added and lacking, and then be printed twice in that copy's passage. After more changes of base, another copy that lost it can be said to omit it.
- A hand can be named for a variant that it only took over, if nothing else can set an addition aside. With `earth] B: land; B add.: below; B2: land`, it's named for "land". It's also named for a gap that it took over, if a variant near its own corrections makes the two notes on that gap differ in length.
- Leaving a copy out credits its corrector with all that it took over, so `created] B: made` becomes `created] B2: made`.
- A fresh passage drops the space after a hyphen or a dash that ends a word, so `first- and` becomes `first-and`. It puts one after a comma or a colon between letters, so `ב,א` becomes `ב, א`.

A series of bases has these too:
- **Going to a copy and back can put its omission under its gap.** With `God] B lac.` and `created the heaven] B om.`, going to B and then A gives `God created the heaven] B lac.` Going to B again then prints those words.
- **A passage can repeat words that no manuscript repeats,** since a gap grows over the whole move of a lost word. With `God … heaven] B: created the heaven God` and `God] C dam.`, going to B and then C prints "created the heaven" twice.
- A moved word that's lost can be called omitted in two cases. One is where the first base's reading has the word, and the second has a gap there too. On `a b c`, with `a b c] B: c a b`, `b] C lac.` and `c] D lac.`, going to B and then D prints "b" twice, and C omits one. The other is where the first base has another word that's spelled alike, which the move's note can't be kept clear of.
- There's no notation for a lost word that the passage has dropped. If one base drops words at a gap's edge, a later one may bring them back as words that the copy replaces or omits.
- Lost words may not be supplied again once a long variant or a move has made them share a note with legible ones.

Pass a long work a chapter at a time. With 20 copies, rebasing 80,000 words and 16,000 notes took 0.2 s. For 300,000 words it took 1.3 s, in a test that used 0.8 GB, and up to 7 s when 18 of the sigla were hands. The time grows with the square of the length if many quotations of several words begin with the same word, or if one reading covers many of another copy's gaps, or respells a long stretch that's partly legible in another copy. Tests of long readings and gaps took up to 6 s at 40,000 words.

## If you have notes from an earlier version
- Check stored readings for `txt.`, `כבפנים`, and any keyword that's joined to a word, such as `חסר-לב` with a hyphen. Their notes are now refused until they have a backslash.
- Check the stored numbers on quotations that have gershayim. Earlier versions also counted the places without them, so a number may now point to another place, with no error. So may one on a quotation with a geresh, if the passage has that word with `″` or two geresh marks.
- Check quotations that have `װ`, `ױ` or `ײ`, or the letters `וו`, `וי` or `יי`, which now match them. If the passage spells a word both ways, a number on it may have moved, and a quotation with no number may now be ambiguous.

## What's proved, and what's tested
The proofs cover the Stet library, for every call that doesn't panic. In Go, a panic is an error that isn't a `*Problem`.

This is proved of reading an edition:
- A quotation is anchored when exactly one place fits it, and then at that place. Otherwise it's refused, as not found or as ambiguous, whichever is true.
- No note is skipped. Every line that isn't blank is parsed and anchored, or else the edition is refused.
- If the sigla and the passage are good, and every note is anchored, an edition is refused exactly when a note names an unknown copy, gives the base other words without a gap, or contradicts another. For a hand, that counts the variants that it takes over. The refusal gives a line that has that fault, and for a conflict it names the copy or hand.
- `Reconstruct`, `Locate` and `Rebase` refuse the same editions. `Rebase` also refuses a base that isn't one of the copies, and `RebaseWithout` a siglum to leave out that's unknown or is the new base. They refuse nothing else.
- Each copy's wording is the passage with the variants that name it, and no others. A hand also has those that it takes over. A `txt.` or a repeat of the passage's words leaves nothing for a change of base to see, apart from what it sets aside for a hand.
- A hand takes over each variant of what it corrects, gaps included, unless its own cover all the same words. It takes over an addition unless one of its own variants is right beside it or in its place.

This is proved of one change of base, where a hand counts as a copy:
- The fresh edition lists just the sigla that weren't left out, in their old order. Leaving some out changes neither the fresh passage nor how the others differ from it, and an empty list changes nothing.
- Every copy that stays has the same words and gaps, in the same order. Its gaps may come to cover other words of the passage.
- The fresh passage is the new base's wording, and has no gap in it. Where the base has nothing but gaps, apart from agreed words at a reading's ends, the passage keeps the old words.
- These words of the fresh passage are shown as lost in a copy that has a gap, and never as omitted or agreed. That goes for the new base too, so it never seems to have left out the words that are supplied to it.
  - A word that the given notes call lost, if the new base leaves it alone or has it supplied. A note with a gap doesn't call a word lost if its reading has the same word.
  - A lost word that a reading of the new base keeps or moves, if the reading has it once, and the quotation has it only where it's lost. That holds if it does so as words are written. It also holds if it does so without their points, punctuation and case, unless the copy's note on that place gives the new base's very spelling as legible.
  - What the new base has inside a wholly illegible gap, or adds at its edge, if that variant touches no other of the base's or the copy's.

Writing the fresh notes isn't proved, but is checked on every call. `Rebase` reads them back, and returns an error unless they're accepted as they stand and mean exactly what it worked out. So they never declare or name a siglum that was left out.

The rest is only tested, mostly on generated editions as well as on examples:
- How text is split into words, which spellings count as the same word, and which marks are refused as gaps or keywords. The proofs start from those words.
- Parsing one line, and checking the sigla, the declared hands and the passage.
- That saying a plain copy agrees gives the very same fresh edition.
- That fresh notes name a hand only where they have to, never name one that no note named, and never say `txt.` for a plain copy.
- Which hands are still declared when sigla are left out, which refusal a bad list gets, and that among plain copies the notes are those of the full edition with the sigla deleted.
- That a gap's note covers no more than it has to. The proofs would allow one that took in the whole passage.
- That an omitted word which the new base leaves alone stays out of the copy's gaps.
- That the new base's other words in and beside a gap go under it, and that the words for a gap that has nothing supplied share its note.
- Which words that the new base brings in are agreed with a copy's variant beside them.
- That the move of a lost word stays in one note, and that a lost word stays lost through a series of bases, within the limits above. Words that aren't matched in the middle of a stretch break that in about 1 of 350,000 dense, generated series, so a long search may fail its test.
- That calls don't panic, that fresh notes do read back, what `Locate` returns, and the Go code.

## Where things are
apparatus.stet has the exports. notes/ reads and writes the notation, and core/ works on words and changes, where rebasing.stet lists the stages of a change of base. hosts/go/ has the Go package, the caller and their tests. tests/ has a file for each subject, and a module's own tests are beside it.

`stet test --scripts` runs all the tests. `stet prove --list-claims` prints the claims, and Stet keeps the slower proofs in proofs/.
