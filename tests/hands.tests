// Which variants a corrector's hand takes over, and which editions with hands are refused.

import ../apparatus { explain, locate, reconstruct }
import ../core/problem { Problem }
import ../notes/edition { Edition }
import ../notes/hands { Hand }
import ./helpers/hands_model { Drawn, Scribe, drawn_edition, faults, held, plain_wording }
import ./helpers/samples {
  corrected, corrections, for_created, genesis, hand, marks, refusal, wordings,
}

test "a hand takes over the variants and gaps that it doesn't set aside" {
  expect wordings(corrected(corrections.join("\n"))) == [
    genesis,
    "In the start God made the [lac.]",
    "In the start God formed the [lac.]",
    "In the start God formed the heaven [lac.]",
    genesis,
  ]
}

test "an addition goes with its word, and several variants may set one aside" {
  (notes, reading) = each(
    ("God] B add.: alone; B2 txt.", "God created"),
    ("God] B add.: alone; B2: Lord", "Lord created"),
    ("God] B add.: alone; B2 add.: himself", "God himself created"),
    ("God] B: Lord; B2 add.: alone", "Lord alone created"),
    ("God] B add.: alone\ncreated] B2: made", "God alone made"),
    ("God] B add.: alone\ncreated] B2 praem.: then", "God alone then created"),
    ("created] B2: formed\nGod] B2 txt.\nGod created] B: he made", "God formed"),
  )

  expected = "In the beginning {reading} the heaven and the earth"
  expect wordings(corrected(notes))[2..4] == [expected, expected]
}

test "a hand can't set aside just part of a variant, or add inside it" {
  (notes, subject) = each(
    ("God created] B: he made\ncreated] B2: formed", "B2"),
    ("and … earth] B lac.\nearth] B3: land", "B3"),
    ("and … earth] B lac.\nand] B2 add.: all", "B2"),
    ("God created] B2 txt.\ncreated] B3: formed", "B3"),
  )

  expect refusal(corrected(notes)) == Problem { reason: :conflicting_notes, subject, line: 2 }
  expect refusal(corrected(notes.lines().reversed().join("\n")))
    == Problem { reason: :conflicting_notes, subject, line: 1 }
}

test "a hand may add at the end of a gap that it takes over" {
  expect wordings(corrected("and … earth] B lac.\nearth] B2 add.: below"))[2]
    == "In the beginning God created the heaven [lac.] below"
}

test "a hand may have words where its copy is damaged" {
  expect wordings(corrected("created] B dam.; B2: made"))[1..4]
    == [for_created("[dam.]"), for_created("made"), for_created("made")]
}

test "what the base takes over counts as if the note named it" {
  expect refusal(corrected("created] B: made", "B2"))
    == Problem { reason: :base_differs, subject: "B2", line: 1 }
  expect refusal(corrected("earth] B2 om.\ncreated] B: made", "B3"))?.line == 1
  expect wordings(corrected("created] B: made; B2 txt.", "B2"))
    == [genesis, for_created("made"), genesis, genesis, genesis]

  damaged = corrected("created] B dam.", "B2")
  expect wordings(damaged)[1..4] == List.filled(3, for_created("[dam.]"))
  expect marks(damaged) == [true]
  expect marks(corrected("created] B dam.; B2 txt.", "B2")) == [false]
}

test "a hand and what it corrects are among the sigla, in that order" {
  with_hands = corrected("")
  for unknown in [hand("B2", "D"), hand("D", "B")] {
    expect refusal(Edition { ..with_hands, hands: [unknown] }) == Problem(:unknown_siglum, "D")
  }

  for early in [hand("B", "B2"), hand("B2", "B2")] {
    expect refusal(Edition { ..with_hands, hands: [early] }) is some(problem)
      and problem.reason == :invalid_siglum
      and explain(problem) == "\"{early.siglum}\": a hand has to be listed after what it corrects"
  }

  twice = Edition { ..with_hands, hands: [hand("B2", "B"), hand("B2", "A")] }
  expect refusal(twice) == Problem(:duplicate_siglum, "B2")
}

test "two hands that correct one copy don't take over each other's variants" {
  hands: List<Hand> = [hand("B2", "B"), hand("B3", "B")]
  edition = Edition { ..corrected("created] B: made; B2: formed"), hands }
  expect wordings(edition)[3] == for_created("made")
}

fn on_empty_passage(variants: Str) -> Edition {
  Edition { ..corrected("] {variants}"), passage: "" }
}

test "on an empty passage, a hand's addition sets aside only an addition" {
  (variants, reading) = each(
    ("B lac.", "[lac.]"),
    ("B lac.; B2: x", "x"),
    ("B add.: x; B2 txt.", ""),
    ("B add.: x; B2 praem.: y", "y"),
  )

  expect wordings(on_empty_passage(variants))[2] == reading
  expect refusal(on_empty_passage("B lac.; B2 add.: x"))?.reason == :conflicting_notes
}

// Only the sound notes are kept, so that a fault also comes to be tried after many of those.
test "an edition with hands is refused at a line with a fault, or reads as the model does" (
  drawn: List<(Drawn, Bool)>,
  base: Scribe,
) {
  var notes = List<Drawn>()
  for (note, goes_first) in drawn {
    tried = if goes_first { [note].list() + notes } else { notes + [note] }
    source = drawn_edition(tried, base)
    found = faults(tried, base)
    if not found.is_empty() {
      expect reconstruct(source) fails problem and found.has((problem.reason, problem.line))
      continue
    }

    notes = tried
    expect reconstruct(source).map(wording => wording.tokens)
      == Scribe.all.map(scribe => plain_wording(notes, scribe))
    expect locate(source).map(anchor => anchor.base_has_gap)
      == List.filled_by(notes.size, at => notes[at].has_gap() and held(notes, base).notes.has(at))
  }
}
