// The owner's cases for correctors' hands, through the library's exports.

import ../apparatus { explain, locate, rebase, reconstruct }
import ../core/problem { Problem }
import ../notes/edition { Edition }
import ../notes/hands { Hand }
import ../notes/quoting
import ./helpers/samples { corrected, corrections, genesis, hand, refusal }

fn wordings(edition: Edition) -> List<Text> {
  reconstruct(edition).map(wording => quoting.reading(wording.tokens, :latin))
}

fn for_created(words: Str) -> Text { genesis.replace("created", words) }

fn marks(edition: Edition) -> List<Bool> { locate(edition).map(anchor => anchor.base_has_gap) }

test "a hand takes over the variants and gaps that it doesn't set aside" {
  expect wordings(corrected(corrections.join("\n"))) == [
    genesis,
    "In the start God made the [lac.]",
    "In the start God formed the [lac.]",
    "In the start God formed the heaven [lac.]",
    genesis,
  ]
}

test "an addition goes with its word, and several variants may set one aside" {
  (notes, reading) = each(
    ("God] B add.: alone; B2 txt.", "God created"),
    ("God] B add.: alone; B2: Lord", "Lord created"),
    ("God] B add.: alone; B2 add.: himself", "God himself created"),
    ("God] B: Lord; B2 add.: alone", "Lord alone created"),
    ("God] B add.: alone\ncreated] B2: made", "God alone made"),
    ("God] B add.: alone\ncreated] B2 praem.: then", "God alone then created"),
    ("created] B2: formed\nGod] B2 txt.\nGod created] B: he made", "God formed"),
  )

  expected = "In the beginning {reading} the heaven and the earth"
  expect wordings(corrected(notes))[2..4] == [expected, expected]
}

test "a hand can't set aside just part of a variant, or add inside it" {
  (notes, subject) = each(
    ("God created] B: he made\ncreated] B2: formed", "B2"),
    ("and … earth] B lac.\nearth] B3: land", "B3"),
    ("and … earth] B lac.\nand] B2 add.: all", "B2"),
    ("God created] B2 txt.\ncreated] B3: formed", "B3"),
  )

  expect refusal(corrected(notes)) == Problem { reason: :conflicting_notes, subject, line: 2 }
  expect refusal(corrected(notes.lines().reversed().join("\n")))
    == Problem { reason: :conflicting_notes, subject, line: 1 }
}

test "a hand may add at the end of a gap that it takes over" {
  expect wordings(corrected("and … earth] B lac.\nearth] B2 add.: below"))[2]
    == "In the beginning God created the heaven [lac.] below"
}

test "a hand may have words where its copy is damaged" {
  expect wordings(corrected("created] B dam.; B2: made"))[1..4]
    == [for_created("[dam.]"), for_created("made"), for_created("made")]
}

test "what the base takes over counts as if the note named it" {
  expect refusal(corrected("created] B: made", "B2"))
    == Problem { reason: :base_differs, subject: "B2", line: 1 }
  expect refusal(corrected("earth] B2 om.\ncreated] B: made", "B3"))?.line == 1
  expect wordings(corrected("created] B: made; B2 txt.", "B2"))
    == [genesis, for_created("made"), genesis, genesis, genesis]

  damaged = corrected("created] B dam.", "B2")
  expect wordings(damaged)[1..4] == List.filled(3, for_created("[dam.]"))
  expect marks(damaged) == [true]
  expect marks(corrected("created] B dam.; B2 txt.", "B2")) == [false]
}

test "a hand and what it corrects are among the sigla, in that order" {
  with_hands = corrected("")
  for unknown in [hand("B2", "D"), hand("D", "B")] {
    expect refusal(Edition { ..with_hands, hands: [unknown] }) == Problem(:unknown_siglum, "D")
  }

  for early in [hand("B", "B2"), hand("B2", "B2")] {
    expect refusal(Edition { ..with_hands, hands: [early] }) is some(problem)
      and problem.reason == :invalid_siglum
      and explain(problem) == "\"{early.siglum}\": a hand has to be listed after what it corrects"
  }

  twice = Edition { ..with_hands, hands: [hand("B2", "B"), hand("B2", "A")] }
  expect refusal(twice) == Problem(:duplicate_siglum, "B2")
}

test "two hands that correct one copy don't take over each other's variants" {
  hands: List<Hand> = [hand("B2", "B"), hand("B3", "B")]
  edition = Edition { ..corrected("created] B: made; B2: formed"), hands }
  expect wordings(edition)[3] == for_created("made")
}

fn on_empty_passage(variants: Str) -> Edition {
  Edition { ..corrected("] {variants}"), passage: "" }
}

test "on an empty passage, a hand's addition sets aside only an addition" {
  (variants, reading) = each(
    ("B lac.", "[lac.]"),
    ("B lac.; B2: x", "x"),
    ("B add.: x; B2 txt.", ""),
    ("B add.: x; B2 praem.: y", "y"),
  )

  expect wordings(on_empty_passage(variants))[2] == reading
  expect refusal(on_empty_passage("B lac.; B2 add.: x"))?.reason == :conflicting_notes
}

fn fresh_notes(edition: Edition, base: Str) -> List<Text> {
  rebase(edition, base, :latin).notes.lines().map(line => copy line)
}

test "fresh notes show what each corrector did, around any base" {
  source = corrected(corrections.join("\n"))
  expect fresh_notes(source, "A") == corrections[..3] + ["and the earth] B lac."]

  around_b2 = rebase(source, "B2", :latin)
  expect around_b2.hands == source.hands
  expect around_b2.passage == "In the start God formed the and the earth"
  expect around_b2.notes.lines() == [
    "start] A C: beginning",
    "formed] A C: created; B: made; B2 txt.",
    "the (2)] A B3 C add.: heaven",
    "and the earth] B lac.",
  ]

  expect marks(around_b2) == [false, false, false, true]

  around_b = rebase(source, "B", :latin)
  expect around_b.passage == around_b2.passage.replace("formed", "made")
  expect around_b.notes
    == around_b2.notes.replace(around_b2.notes.lines()[1], "made] A C: created; B2: formed")
}

test "the txt. that sets an addition aside stands in the addition's note" {
  note = "God] B add.: alone; B2 txt."
  expect fresh_notes(corrected(note), "A") == [note]
  expect fresh_notes(corrected(note), "B") == ["alone] A B2 C om."]
}

test "a gap that the base sets aside isn't marked as its own" {
  source = corrected("created] B dam.; B2: made\n")
  expect rebase(source, "B", :latin) == Edition { ..source, base: "B" }

  fresh = rebase(source, "B2", :latin)
  expect fresh.passage == for_created("made")
  expect fresh.notes == "made] A C: created; B dam.; B2 txt.\n"
  expect marks(fresh) == [false]
}

test "fresh notes say txt. in the chosen language, and never for a plain copy" {
  source = Edition {
    sigla: ["א", "ב", "ב2"],
    base: "א",
    passage: "ויאמר אלהים יהי אור",
    notes: "אלהים] ב ליתא; ב2 כבפנים\n",
    hands: [hand("ב2", "ב")],
  }

  expect rebase(source, "א", :hebrew) == source
  expect rebase(source, "ב", :hebrew).notes == "ויאמר] א ב2 נוסף: אלהים\n"
  expect wordings(corrected("created] C txt.")) == wordings(corrected(""))
  expect fresh_notes(corrected("created] C txt."), each("A", "C")).is_empty()
}

test "a hand isn't named for a variant that the editor repeated for it" {
  expect fresh_notes(corrected("created] B B2 B3: made\nearth] B B3 lac."), "A")
    == ["created] B: made", "earth] B lac."]
}

test "a txt. is divided so that a later hand isn't named for the rest of it" {
  source = corrected("God created] B: he made; B2 txt.\nGod] B3 txt.\ncreated] B3: formed")
  expect fresh_notes(source, "A")
    == ["God] B2 txt.", "God created] B: he made", "created] B2 txt.; B3: formed"]
}

test "a hand may go back to an empty passage" {
  source = corrected("In … earth] B: x; B2 om.")
  expect fresh_notes(source, "B2") == ["] A C: {genesis}; B: x; B2 txt."]
}

test "a hand isn't named for a gap that it takes over, though the base's notes are divided differently" {
  source = corrected("God] B add.: [dam.]\nGod] C: the Lord\nearth] B2: land")
  expect fresh_notes(source, "B") == ["God] B: God [dam.]; C: the Lord", "earth] B2: land"]
}

test "a hand isn't named for the same words in other notes" {
  notes = each(
    "God created] B2: he made\nGod] B: he\ncreated] B: made",
    "created] B2: made\nGod] B2: he\nGod] B: he made\ncreated] B om.",
    "God] B: he; B add.: made; B2: he made\ncreated] B om.",
  )

  expect not rebase(corrected(notes), each("A", "B", "B2"), :latin).notes.contains("B2")
}

test "a hand's move of a lost word stays in one note, though its copy has the same words" {
  notes = "God] B om.; C dam.\nheaven] B: heaven God\nGod … heaven] B2: created the heaven God"
  expect fresh_notes(corrected(notes), "A")
    .has("God created the heaven] B2: created the heaven God")
}

test "a hand that calls other words lost is named, though it reads the same" {
  notes = ["God] B lac.", "God created] B2 lac.", "created] B om."]
  expect fresh_notes(corrected(notes.join("\n")), "A").join("\n") == notes.join("\n")
}

test "an addition quotes the next word, if that saves naming a hand for what it shares" {
  kept = ["God] B2: Lord", "created] B praem.: then"].join("\n")
  expect fresh_notes(corrected(kept), "A").join("\n") == kept

  expect fresh_notes(corrected("God] B add.: alone; B2 txt.; C: Lord"), "C")
    == ["Lord] A B: God", "created] B praem.: alone; B2 txt."]
  expect fresh_notes(corrected("In] B praem.: And; B add.: truth; B2 txt.; B2 praem.: And"), "A")
    == ["In] B praem.: And", "the (1)] B praem.: truth; B2 txt."]
}

// NOTES.md records this as an accepted limit.
test "a hand repeats a variant if nothing else can set an addition aside" {
  expect fresh_notes(corrected("earth] B: land; B add.: below; B2: land"), "A")
    == ["earth] B B2: land", "earth] B add.: below"]
  expect fresh_notes(corrected("God] B: he; B add.: alone; B2: he\ncreated] B lac."), "A")
    == ["God] B B2: he", "God] B add.: alone", "created] B lac."]
}

test "a hand's omission doesn't go under the gap of a copy that has the same words in one variant" {
  notes = [
    "beginning] B lac.",
    "God created the] B: he",
    "God] B2: he",
    "created the] B2 om.",
    "beginning God] C om.",
  ]

  expect fresh_notes(corrected(notes.join("\n")), "C")
    == ["the (1)] A add.: beginning God; B2 add.: [lac.] he", "created the] B: [lac.] he; B2 om."]
}
