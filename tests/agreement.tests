// Notes that say a plain copy agrees with the passage.

import ../apparatus { rebase, reconstruct }
import ../notes/edition { Edition }
import ./helpers/hands_model { Drawn, First, Scribe, drawn_edition, passage_letters, sound, spaced }
import ./helpers/samples { by_way_of, genesis, hand, of_four, of_sigla, reads, refusal, sample }

test "a note may say that copies agree" {
  expect reads(sample("a b", ["a] A B: a; C: x"]), ["ab", "ab", "xb"])
}

test "txt. says what repeating the quoted words would, and leaves no fresh note" {
  source = sample("a b, c", ["a b] A C {each("txt.", "כבפנים")}", "c] B: x"])
  expect source.collate() == sample("a b, c", ["a b] A C: a b,", "c] B: x"]).collate()
  expect rebase(source, "A", :latin).notes == "c] B: x\n"
  expect refusal(sample("a b", ["a b] C txt.", "b] C om."]))?.reason == :conflicting_notes
}

test "saying that a copy agrees doesn't credit a corrector with the scribe's variant" {
  base = each("A", "D")
  agrees = each("{base} txt.", "{base}: God created the heaven")
  notes = ["God … heaven] C lac.; {agrees}", "God] B: Lord", "heaven] B2: sky"]
  source = of_sigla("A B B2 C D", genesis, notes, [hand("B2", "B")])
  expect by_way_of(base, source).notes.lines()
    == ["God] B: Lord", "God created the heaven] C lac.", "heaven] B2: sky"]
}

test "saying that a copy agrees doesn't change another's omission and gap" {
  others = ["created] B om.", "created] B add.: [dam.]"].list()
  expect by_way_of("A", of_four(genesis, ["God … heaven] C lac.; A txt."].list() + others)).notes
      .lines()
    == ["God created the heaven] C lac."].list() + others
}

test "saying that a plain copy agrees with the passage never changes a fresh edition" (
  drawn: List<Drawn>,
  agreeing: List<(First, First, Scribe)>,
  is_spelled_out: Bool,
) {
  notes = sound(drawn.filter(note => note.kind is not :as_quoted or note.scribe.corrects != ""))
  source = drawn_edition(notes, :a)
  var longer = source
  for (first, last, scribe) in agreeing.filter(each => each.2.corrects == "") {
    quoted = spaced(passage_letters[min(first, last)..max(first, last) + 1])
    variant = if is_spelled_out { ": {quoted}" } else { " txt." }
    tried = Edition { ..longer, notes: "{quoted}] {scribe.siglum}{variant}\n{longer.notes}" }
    _ = reconstruct(tried) catch problem {
      expect problem.reason == :conflicting_notes
      continue
    }

    longer = tried
  }

  for base in Scribe.all {
    expect rebase(longer, base.siglum, :latin) == rebase(source, base.siglum, :latin)
  }
}
